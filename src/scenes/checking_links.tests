// Checking on a link types nothing, and changes no key or paste.
import exec { ScriptStep }
import server/scenarios { HostProcess }
import ./helpers/clients { attach_as, menu, paste_end, paste_start, press, with_ann_and_bob }
import ./helpers/links { Link, Remote, let_pass, with_remotes }
import ./helpers/session { logged, program_input, wait, with_options, with_session }

with scenarios

// Runs a scene in which ann has the keyboard, and her terminal is about to answer a check.
fn with_reply_owed(scene: fn(HostProcess, Text)) {
  with_ann_and_bob((ann, _) => {
    var link = Link { client: ann }
    press(ann, link.catch_up())
    wait(2s)
    reply = link.catch_up()
    expect not reply.is_empty()
    scene(ann, reply)
  })
}

test "no part of the reply to a check is typed, wherever a silence cuts it" {
  silence = each(0s, 4s, 20s)
  with_reply_owed((ann, reply) => {
    cut = each(1..reply.size)
    press(ann, reply[..cut])
    wait(silence)
    press(ann, reply[cut..] + "a")
    expect program_input() == "a"
  })
}

test "the reply to a check changes no key or paste that it comes before, inside or after" {
  input = each("\u{1b}[1;5A", "\u{1b}OP", "é", "{paste_start}x{paste_end}").bytes
  cut = each(0..=input.size)
  with_reply_owed((ann, reply) => {
    ann.type_bytes(concat([input[..cut], reply]))
    wait(10ms)
    ann.type_bytes(input[cut..])
    wait(200ms)
    expect program_input().bytes == input
  })
}

test "a paste that has a terminal's reply in it loses only its Esc, as any paste does" {
  with_reply_owed((ann, reply) => {
    press(ann, "{paste_start}\u{1b}[24;80R{paste_end}{reply}{paste_start}{reply}{paste_end}")
    expect program_input() == "{paste_start}[24;80R{paste_end}{paste_start}{reply[1..]}{paste_end}"
  })
}

test "an Esc that waits for the reply to a check is still a key of its own" {
  is_reply_first = each(false, true)
  with_reply_owed((ann, reply) => {
    press(ann, "\u{1b}")
    ann.type_text(if is_reply_first { reply + "j" } else { "j" + reply })
    wait(50ms)
    expect program_input() == "\u{1b}"
    wait(100ms)
    expect logged().last_items(2) == ["typed ann \u{1b}", "typed ann j"]
  })
}

test "a handover waits for an Esc that waits for the reply to a check" {
  with_options("--turn 3s", [:read_to_end], _ => {
    var bob = Remote("bob"), ann = Remote("ann")
    let_pass(1s, edit bob, edit ann)
    wait(1.2s)
    press(bob.link.client, "\u{1b}")
    wait(3s)
    let_pass(2s, edit bob, edit ann)
    expect program_input() == "\u{1b}"
  })
}

test "Esc still arrives after the reply to a check was lost" {
  with_remotes("", (edit bob, edit ann) => {
    wait(2s)
    expect not bob.link.catch_up().is_empty()
    bob.type_text("\u{1b}")
    let_pass(1.5s, edit bob, edit ann)
    expect program_input() == "\u{1b}"
  })
}

test "a check leaves the cursor where it was, and its reply isn't left for my shell" {
  with_session([:stdout("one\r\ntwo"), :read_to_end], _ => {
    var ann = Remote("ann")
    wait(2.2s)
    reply = ann.link.catch_up()
    expect not reply.is_empty() and ann.link.pane.frame(0).cursor == (3, 1)
    press(ann.link.client, "{menu}d")
    expect ann.link.client.wait_for_exit(3s) is none
    press(ann.link.client, reply)
    expect ann.link.client.exit_code() == 0
  })
}

test "a terminal that never answers is asked amid much output, and its Esc still isn't held up" {
  var steps = List<ScriptStep>()
  for filler in ["a", "b", "c", "d"] {
    steps.extend([:sleep(1s), :stdout((filler.repeat(70) + "\r\n").repeat(22))])
  }

  with_session(steps + [:read_to_end], _ => {
    ann = attach_as("ann")
    press(ann, "{menu}r")
    wait(5s)
    expect ann.terminal_output().contains("\u{1b}[1;1H\u{1b}[6n")
    press(ann, "\u{1b}")
    expect program_input() == "\u{1b}"
  })
}
