// With --idle, a holder who leaves the keyboard unused loses it on time, and no sooner.
import exec { ScriptStep }
import server/scenarios { HostProcess, run_command, set_disk_fault }
import ./helpers/clients {
  attach_as, menu, paste_end, paste_start, pasted, press, screen_of, type_and_pass, with_pair,
}
import ./helpers/links { Link, let_pass, with_remotes }
import ./helpers/session { logged, numbered_lines, program_input, times_logged, wait, with_options }

with scenarios

const idle_options = "--turn 1h --idle 6s"

fn turns_logged() -> List<Text> {
  logged().filter(entry => entry.starts_with("turn_") or entry.starts_with("went_idle"))
}

// Expects the current turn to end `time` from now, give or take half a second, with this entry.
fn expect_turn_end(time: Duration, entry: Str) {
  before = turns_logged().size
  wait(time - 300ms)
  expect turns_logged().size == before
  wait(800ms)
  expect turns_logged().get(before) == entry
}

fn bells_of(client: HostProcess) -> Int { client.terminal_output().count("\u{7}") }

test "an idle holder loses the keyboard and stays in the rotation, and the log says why" {
  with_pair(idle_options, (_, bob) => {
    expect_turn_end(6s, "went_idle ann")
    expect screen_of(bob).contains("YOUR TURN") and screen_of(bob).contains("next: ann")
    expect run_command("log s").stdout.contains("ann (turn 1) was idle for too long\n")
  })
}

test "an idle limit can be as short as 5 seconds" {
  with_pair("--idle 5s", (_, _) => expect_turn_end(5s, "went_idle ann"))
}

test "I'm only idle from when somebody starts waiting, and until they leave" {
  does_leave = each(false, true)
  with_options(idle_options, [:read_to_end], _ => {
    ann = attach_as("ann")
    bob = attach_as("bob")
    press(ann, "{menu}r")
    wait(10s)
    expect bells_of(ann) == 1 and not screen_of(ann).contains("idle")
    press(bob, "{menu}r")
    if not does_leave { return expect_turn_end(6s, "went_idle ann") }
    wait(4s)
    expect screen_of(ann).contains("idle: 2s left")
    press(bob, "{menu}w")
    expect not screen_of(ann).contains("idle")
    wait(1m)
    expect turns_logged() == ["turn_began ann"]
  })
}

test "if everyone is idle, the keyboard goes round in order" {
  with_pair(idle_options, (_, _) => {
    began_at = Clock.monotonic()
    press(attach_as("cat"), "{menu}r")
    for round, name in ["ann", "bob", "cat"] {
      expect_turn_end(began_at + (round + 1) * 6s - Clock.monotonic(), "went_idle {name}")
    }

    expect turns_logged().last() == "turn_began ann"
  })
}

test "--idle never makes a turn longer" {
  with_pair("--turn 2s --idle 1m", (ann, _) => {
    wait(1s)
    press(ann, "{menu}lk")
    expect_turn_end(400ms, "turn_expired ann")
  })
}

test "without --idle, I keep the keyboard however long I leave it" {
  with_pair("--turn 1h", (ann, _) => {
    wait(20s)
    expect turns_logged() == ["turn_began ann"] and not screen_of(ann).contains("idle")
    expect bells_of(ann) == 1
  })
}

test "typing and pointing each start the idle count again" {
  with_pair(idle_options, (ann, _) => {
    for keys in ["a", "b", "c", "{menu}l", "\u{1b}[A", "\u{1b}[A", "\u{1b}[A"] {
      wait(3.8s)
      expect screen_of(ann).contains("idle: ")
      press(ann, keys)
      expect not screen_of(ann).contains("idle")
    }

    expect_turn_end(6s, "went_idle ann")
    expect program_input() == "abc" and times_logged("went_idle ann") == 1
    expect bells_of(ann) == 1 + 8  // One is for her turn, and the rest are for each countdown.
  })
}

test "a key that does nothing, or that can't be logged, starts the idle count again" {
  (lead_in, key) = each(("", menu), (menu, "z"), ("{menu}l", "z"), ("", pasted("")), ("", "a"))
  with_pair(idle_options, (ann, _) => {
    press(ann, lead_in)
    wait(4s)
    if key == "a" { set_disk_fault(:full) }
    press(ann, key)
    set_disk_fault(:ok)
    expect_turn_end(6s, "went_idle ann")
  })
}

test "keys that the guard refuses start the idle count again" {
  with_pair(idle_options, (ann, bob) => {
    press(ann, "ab")
    expect_turn_end(6s, "went_idle ann")
    for _ in 0..3 {
      wait(3.8s)
      press(bob, "x")
    }

    expect_turn_end(6s, "went_idle bob")
    press(ann, "c")
    expect program_input() == "abc" and times_logged("refused bob ann") == 3
  })
}

test "I'm not idle while my paste is arriving, even if the guard will refuse it" {
  (line, pause) = each(("ab", 4s), ("ab\r", 4s), ("ab\r", 20s))
  with_pair(idle_options, (ann, bob) => {
    type_and_pass(ann, line)
    for piece in [paste_start, "one ", "two"] {
      press(bob, piece)
      wait(pause)
    }

    press(bob, paste_end)
    expect_turn_end(6s, "went_idle bob")
    expect program_input() == line + if line == "ab" { "" } else { pasted("one two") }
  })
}

test "if I wander off in the middle of a key or a paste, the others only wait for overtime too" {
  (front, rest) = each(("{paste_start}rm -rf ", "/{paste_end}"), ("\u{1b}[1;", "5A"))
  with_remotes("{idle_options} --overtime 4s", (edit bob, edit ann) => {
    bob.type_text(front)
    let_pass(9.75s, edit bob, edit ann)
    expect turns_logged() == ["turn_began bob"] and bob.screen().contains("idle: 0s left")
    let_pass(3s, edit bob, edit ann)
    bob.type_text(rest)
    let_pass(500ms, edit bob, edit ann)
    expect times_logged("went_idle bob") == 1 and program_input() == ""
  })
}

test "the program's output and other people's keys don't keep an idle holder's turn" {
  var steps = List<ScriptStep>()
  for line in 0..100 {
    steps.extend([numbered_lines(line, line + 1), :sleep(100ms)])
  }

  with_options(idle_options, steps, _ => {
    ann = attach_as("ann")
    bob = attach_as("bob")
    for client in [ann, bob] { press(client, "{menu}r") }
    for _ in 0..28 { press(bob, "x{menu}lk\r{menu}r") }
    expect turns_logged() == ["turn_began ann"]
    for _ in 0..3 { press(bob, "x{menu}lk\r{menu}r") }
    expect turns_logged() == ["turn_began ann", "went_idle ann", "turn_began bob"]
  })
}

test "from halfway, an idle holder gets one bell and a countdown, and nobody else does" {
  with_pair(idle_options, (ann, bob) => {
    wait(2.7s)
    expect bells_of(ann) == 1 and not screen_of(ann).contains("idle")
    wait(500ms)
    for seconds in [3, 2, 1] {
      expect screen_of(ann).contains("idle: {seconds}s left") and bells_of(ann) == 2
      expect screen_of(ann).contains("You're idle, and somebody is waiting.")
      expect not screen_of(bob).contains("idle") and bells_of(bob) == 0
      wait(1s)
    }

    expect bells_of(ann) == 2 and bells_of(bob) == 1
  })
}

test "I'm told that I was idle until my next key or turn, whoever has turns meanwhile" {
  does_press = each(false, true)
  reason = "You were idle while somebody was waiting, so the keyboard moved on."
  with_pair(idle_options, (ann, bob) => {
    press(attach_as("cat"), "{menu}r")
    wait(6s)
    expect screen_of(ann).contains(reason) and not screen_of(bob).contains("idle")
    wait(7s)
    expect screen_of(ann).contains(reason) and screen_of(ann).contains("Keyboard: cat")
    if does_press { press(ann, menu) } else { wait(6s) }
    expect not screen_of(ann).contains("idle")
    expect screen_of(ann).contains("YOUR TURN") == not does_press
  })
}

test "the idle countdown leaves room for whose line is guarded, and for word of a refusal" {
  with_pair(idle_options, (ann, bob) => {
    type_and_pass(ann, "ab")
    press(bob, "x")
    wait(4s)
    expect screen_of(bob).contains("idle: 2s left  |  ann left a line open")
    expect screen_of(bob).contains("Keys refused")
    wait(3s)
    expect screen_of(bob).contains("You were idle") and screen_of(bob).contains("keys refused")
  })
}

test "a holder whose connection drops isn't idle, and has the whole grace period" {
  with_pair(idle_options, (ann, _) => {
    wait(4s)
    ann.signal(:hup)
    wait(29s)
    _back = attach_as("ann")
    expect turns_logged() == ["turn_began ann"]
    expect_turn_end(6s, "went_idle ann")
  })
}

test "my terminal's replies aren't keys, so I'm idle on time, even after some were lost" {
  set_time_limit(120s)
  lead_in = each(0s, 750ms, 1.5s)
  lost = each(0, 2)
  with_remotes("--idle 20s", (edit bob, edit ann) => {
    let_pass(lead_in, edit bob, edit ann)
    bob.type_text(menu)
    bob.carry()
    for _ in 0..lost {
      wait(2.1s)
      expect not bob.link.catch_up().is_empty()
    }

    let_pass(15s, edit bob, edit ann)
    let_pass(4.9s - lost * 2.1s, edit bob, edit ann, step: 10ms)
    expect turns_logged() == ["turn_began bob"]
    let_pass(500ms, edit bob, edit ann, step: 10ms)
    expect times_logged("went_idle bob") == 1 and bob.screen().contains("You were idle")
    expect program_input() == ""
  })
}

test "a terminal's reply that a silence cuts in two isn't a key, so I'm still idle" {
  with_pair(idle_options, (ann, _) => {
    var link = Link { client: ann }
    press(ann, link.catch_up())
    for _ in 0..18 {
      replies = link.catch_up()
      press(ann, replies.first_bytes(3))
      press(ann, replies.trim_prefix(replies.first_bytes(3)))
    }

    expect times_logged("went_idle ann") == 1 and program_input() == ""
  })
}

test "a key that I press in time keeps my turn, however long a slow or stalled link holds it up" {
  set_time_limit(120s)
  (round_trip, stall) = each((4s, 0s), (0s, 4s), (4s, 4s), (0s, 9s))
  lead_in = each(2.5s, 4.25s, 5.25s)
  with_remotes(idle_options, (edit bob, edit ann) => {
    bob.round_trip = round_trip
    let_pass(lead_in, edit bob, edit ann)
    bob.type_text("a")
    bob.is_silent = true
    let_pass(stall, edit bob, edit ann)
    bob.is_silent = false
    let_pass(round_trip + 1s, edit bob, edit ann)
    expect program_input() == "a" and turns_logged() == ["turn_began bob"]
    let_pass(round_trip + 6s, edit bob, edit ann)
    expect times_logged("went_idle bob") == 1
  })
}

test "I'm not idle while my link is silent, and the count starts again when it's back" {
  silence = each(8s, 20s, 38s)
  with_remotes(idle_options, (edit bob, edit ann) => {
    bob.is_silent = true
    let_pass(silence, edit bob, edit ann)
    bob.is_silent = false
    let_pass(5.75s, edit bob, edit ann)
    expect turns_logged() == ["turn_began bob"]
    let_pass(1.25s, edit bob, edit ann)
    expect times_logged("went_idle bob") == 1
  })
}

test "with --idle, a dead link still holds nobody up beyond 15s and the grace" {
  lead_in = each(0s, 5.5s)
  with_remotes("{idle_options} --grace 1s", (edit bob, edit ann) => {
    let_pass(lead_in, edit bob, edit ann)
    bob.is_silent = true
    let_pass(16s, edit bob, edit ann)
    expect ann.screen().contains("YOUR TURN") and times_logged("went_idle bob") == 0
  })
}
