// Every input that reaches the program is in the log, under its typist's name.
import json
import server/scenarios { CommandResult, read_file, run_command, set_disk_fault, write_file }
import /src/journal
import ./helpers/clients { attach_as, menu, press, screen_of }
import ./helpers/probe { member }
import ./helpers/session {
  logged, program_input, set_echo, unguarded, wait, with_options, with_session,
}

with scenarios

// Returns the lines that `ptk log` printed, without their times.
fn without_times(shown: CommandResult) -> List<Text> {
  shown.stdout.lines().map(line => Text(line.cut_text("  ").1 else ""))
}

test "the log says who typed what, and keeps nothing of discarded keys" {
  with_options(unguarded, [:read_until("b")], session => {
    var ann = member("ann"), bob = member("bob")
    ann.type_in(1, "a")
    ann.say(:pass(1))
    ann.type_in(1, "X")
    ann.say(:leave)
    wait(1s)
    bob.type_in(2, "b")
    expect session.wait_for_exit(1m) == 0
    expect logged().join(", ")
      == "started  shell, attached ann, requested ann, turn_began ann, "
        + "attached bob, requested bob, typed ann a, passed ann, discarded ann, withdrew ann, "
        + "left ann, turn_began bob, typed bob b, left bob, ended  the program exited with code 0"
  })
}

test "the log numbers each turn and its keys" {
  with_options(unguarded, [:read_to_end], _ => {
    var ann = member("ann"), bob = member("bob")
    ann.type_in(1, "a")
    wait(61s)
    ann.type_in(1, "X")
    bob.type_in(2, "b")
    bob.say(:pass(2))
    entries =
      (read_file("s/log.jsonl") else "").lines().map(line => json.decode<journal.Entry>(line))
    expect entries.filter_map(entry => "{entry.event} {try entry.name} {try entry.turn}").join(", ")
      == "turn_began ann 1, typed ann 1, turn_expired ann 1, turn_began bob 2, discarded ann 1, "
        + "typed bob 2, passed bob 2"
  })
}

test "a password is typed, but not logged" {
  with_session([:read_to_end], _ => {
    var ann = member("ann")
    set_echo(false)
    ann.type_in(1, "hunter2")
    expect program_input() == "hunter2" and logged().last() == "typed_hidden ann"
  })
}

test "keys that can't be logged aren't typed, and the session carries on" {
  with_session([:read_to_end], _ => {
    var ann = member("ann")
    set_disk_fault(:full)
    _bob = member("bob")
    ann.type_in(1, "X")
    set_disk_fault(:ok)
    ann.type_in(1, "a")
    expect program_input() == "a" and ann.refusals == [:log_failed]
    expect logged().last_items(3) == ["attached bob", "requested bob", "typed ann a"]
  })
}

test "a torn line in the log spoils nothing after it" {
  with_session([:read_to_end], _ => {
    write_file("s/log.jsonl", `{"at":"20`)
    var ann = member("ann")
    ann.type_in(1, "ls")
    shown = run_command("log s")
    expect without_times(shown) == [
      "ann attached",
      "ann asked for a turn",
      "ann (turn 1) got the keyboard",
      "ann (turn 1) typed: ls",
    ]
    expect shown.exit_code == 1 and shown.stderr == "ptk: skipped 1 of the log's lines as damaged\n"
  })
}

test "`ptk log` spells out keys, hides a password, and tells how each person's turn ended" {
  with_options("--turn 3s --overtime 0s --grace 1s", [:read_to_end], _ => {
    ann = attach_as("ann")
    press(ann, "{menu}r")
    press(ann, "a\tb\u{7f}\r")
    set_echo(false)
    press(ann, "pw\r")
    bob = attach_as("bob")
    press(bob, "{menu}r")
    wait(3s)
    expect screen_of(bob).contains("YOUR TURN")
    press(ann, "{menu}w")
    bob.signal(:kill)
    wait(2s)
    expect without_times(run_command("log s")).last_items(9) == [
      "ann (turn 1) typed: a<Tab>b<Backspace><Enter>",
      "ann (turn 1) typed a password, which wasn't logged",
      "bob attached",
      "bob asked for a turn",
      "ann (turn 1) ran out of time",
      "bob (turn 2) got the keyboard",
      "ann left the rotation",
      "bob lost the connection",
      "bob didn't come back in time",
    ]
  })
}
