// Nobody types into somebody else's open line, and whoever has keys refused is told.
import exec { ScriptStep }
import extra/tui
import server/scenarios { run_command }
import ./helpers/clients {
  after_ann_types, attach_as, ctrl_c, menu, paste_start, pasted, press, screen_of, type_and_pass,
  with_ann_and_bob, with_pair,
}
import ./helpers/links { Link }
import ./helpers/probe { member }
import ./helpers/session { logged, program_input, times_logged, unguarded, wait, with_session }

with scenarios

test "a line is open until it's ended or erased, or the program switches screens" {
  (event, owner): (tui.Event, Text?) = each(
    (:key(:char('b'), :plain), "ann"),
    (:key(:enter, :plain), none),
    (:key(:backspace, :plain), none),
  )

  with_session([:sleep(1s), :stdout("\u{1b}[?1049h"), :read_to_end], _ => {
    var ann = member("ann")
    ann.say(:keys(1, [:key(:char('a'), :plain), :key(:char('a'), :super), event]))
    ann.listen()  // The status goes out once the log has been written.
    expect ann.status.open_line?.owner == owner
    wait(1s)
    ann.listen()
    expect ann.status.open_line is none
  })
}

test "however my turn ended, the next holder's keys are refused, and logged without their text" {
  (ending, delay) =
    each(("{menu}p", 1s), ("{menu}w", 1s), ("{menu}d", 1s), ("", 61s), ("drop", 31s))
  with_ann_and_bob((ann, bob) => {
    press(ann, "ab")
    if ending == "drop" { ann.signal(:hup) } else { press(ann, ending) }
    wait(delay)
    for keys in ["ls keep\r", pasted("x"), "\u{1b}[A", "\u{7f}\u{15}\u{4}\n"] { press(bob, keys) }
    expect program_input() == "ab" and screen_of(bob).contains("refused")
    expect logged().last_items(5) == ["turn_began bob"] + List.filled(4, Text("refused bob ann"))
  })
}

test "the guard passes on to the next holder, and the line's owner just carries on" {
  with_ann_and_bob((ann, bob) => {
    cat = attach_as("cat")
    press(cat, "{menu}r")
    type_and_pass(ann, "ab")
    type_and_pass(bob, pasted("x"))
    type_and_pass(cat, "y")
    press(ann, "c")
    expect program_input() == "abc" and times_logged("refused cat ann") == 1
  })
}

test "there's no guard once a line is ended or erased" {
  keys = each("ls\r", "ls\u{7f}\u{7f}", "ls\u{15}", "\u{c}")
  after_ann_types(keys, (_, bob) => {
    expect not screen_of(bob).contains("line")
    press(bob, "x")
    expect program_input() == keys + "x"
  })
}

test "Ctrl-C goes through the guard, with the keys behind it and none ahead of it" {
  after_ann_types("ab", (_, bob) => {
    press(bob, "x{ctrl_c}ls")
    expect program_input() == "ab{ctrl_c}ls"
    expect logged().last_items(3)
      == ["refused bob ann", "set_aside bob ann", "typed bob {ctrl_c}ls"]
    shown = run_command("log s").stdout
    expect shown.contains("bob (turn 2) had keys refused, to guard ann's line\n")
    expect shown.contains("bob (turn 2) set aside ann's line\n")
  })
}

test "Ctrl-C goes through the guard even right behind Esc" {
  after_ann_types("ab", (_, bob) => {
    press(bob, "\u{1b}{ctrl_c}")
    press(bob, "\u{1b}{ctrl_c}")
    expect program_input() == "ab{ctrl_c}\u{1b}{ctrl_c}"
  })
}

test "the rest of a key isn't typed if its front was refused, even once the guard has gone" {
  with_session([:sleep(5s), :stdout("\u{1b}[?1049h"), :read_to_end], _ => {
    ann = attach_as("ann")
    bob = attach_as("bob")
    for client in [ann, bob] { press(client, "{menu}r") }
    type_and_pass(ann, "ab")
    press(bob, "\u{1b}")
    wait(5s)
    press(bob, "[Ax")
    press(bob, "\u{1b}")
    press(bob, "[B")
    expect program_input() == "abx\u{1b}[B" and times_logged("refused bob ann") == 2
  })
}

test "refused keys don't delay a handover, and nor does a paste that will be refused" {
  keys = each("x", "{paste_start}x")
  after_ann_types("ab", (ann, bob) => {
    wait(59s)
    press(bob, keys)
    wait(1s)
    expect screen_of(ann).contains("YOUR TURN")
  })
}

test "on the alternate screen I'm only warned, and switching back closes the line" {
  steps: List<ScriptStep> = [
    :stdout("\u{1b}[?1049h"),
    :read_until("x"),
    :stdout("\u{1b}[?1049l"),
    :read_to_end,
  ]
  with_session(steps, _ => {
    ann = attach_as("ann")
    bob = attach_as("bob")
    for client in [ann, bob] { press(client, "{menu}r") }
    type_and_pass(ann, "ihello")
    expect screen_of(bob).contains("ann may have left a line half typed")
    type_and_pass(bob, "x")
    press(ann, "y")
    expect program_input() == "ihelloxy"
  })
}

test "with --no-guard I'm only warned" {
  with_pair(unguarded, (ann, bob) => {
    type_and_pass(ann, "ab")
    expect screen_of(bob).contains("ann may have left a line half typed")
    press(bob, "x")
    expect program_input() == "abx"
  })
}

test "a key that comes too soon doesn't hide the warning of a half-typed line" {
  with_pair(unguarded, (ann, bob) => {
    var link = Link { client: bob }
    press(bob, link.catch_up())
    press(ann, "rm -rf {menu}p")
    wait(500ms)
    press(bob, "l" + link.catch_up())
    expect screen_of(bob).contains("ann may have left a line half typed")
    expect screen_of(bob).contains("wasn't typed")
  })
}

test "I see whose line it is and my choices within 80 columns, and others see whose it is" {
  owner = each("ann", "a".repeat(20), "日".repeat(20))
  with_session([:read_to_end], _ => {
    var ann = member(owner)
    bob = attach_as("bob")
    cat = attach_as("cat")
    press(bob, "{menu}r")
    ann.type_in(1, "ab")
    ann.say(:pass(1))
    wait(1s)
    choices = "Ctrl-] c continues it, Ctrl-] s sets it aside, Ctrl-C cancels."
    expect screen_of(bob).contains("Choose first: {choices}")
    press(bob, "x")
    expect screen_of(bob).contains("Keys refused: {choices}")
    expect screen_of(bob).contains("{owner} left a line open")
    expect screen_of(cat).contains("{owner}'s line is holding things up")
    press(bob, "{menu}s")
    expect not screen_of(bob).contains("line") and not screen_of(cat).contains("holding")
  })
}

test "a key that comes too soon doesn't hide whose line is guarded" {
  with_ann_and_bob((ann, bob) => {
    var link = Link { client: bob }
    press(bob, link.catch_up())
    type_and_pass(ann, "rm -rf ")
    press(bob, "l" + link.catch_up())
    expect screen_of(bob).contains("ann left a line open")
    expect screen_of(bob).contains("wasn't typed")
  })
}

test "I'm told that my keys were refused, whatever I sent right behind them" {
  command = menu + each("", "p", "w", "w{menu}r", "d", "c", "s", "s{menu}s", "l")
  after_ann_types("ab", (_, bob) => {
    press(bob, "x" + each(command, ctrl_c))
    wait(2s)
    expect screen_of(bob).contains("refused")
  })
}
