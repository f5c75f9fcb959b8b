// Every input that reaches the program is in the log, under its typist's name.
import json
import server/scenarios { read_file, run_command, set_disk_fault, write_file }
import /src/journal
import ./helpers/probe { member }
import ./helpers/session {
  logged, program_input, set_echo, unguarded, wait, with_options, with_session,
}

with scenarios

test "the log says who typed what, and keeps nothing of discarded keys" {
  with_options(unguarded, [:read_until("b")], session => {
    var ann = member("ann"), bob = member("bob")
    ann.type_in(1, "a")
    ann.say(:pass(1))
    ann.type_in(1, "X")
    ann.say(:leave)
    wait(1s)
    bob.type_in(2, "b")
    expect session.wait_for_exit(1m) == 0
    expect logged().join(", ")
      == "started  shell, attached ann, requested ann, turn_began ann, "
        + "attached bob, requested bob, typed ann a, passed ann, discarded ann, withdrew ann, "
        + "left ann, turn_began bob, typed bob b, left bob, ended  the program exited with code 0"
  })
}

test "the log numbers each turn and its keys" {
  with_options(unguarded, [:read_to_end], _ => {
    var ann = member("ann"), bob = member("bob")
    ann.type_in(1, "a")
    wait(61s)
    ann.type_in(1, "X")
    bob.type_in(2, "b")
    bob.say(:pass(2))
    entries =
      (read_file("s/log.jsonl") else "").lines().map(line => json.decode<journal.Entry>(line))
    expect entries.filter_map(entry => "{entry.event} {try entry.name} {try entry.turn}").join(", ")
      == "turn_began ann 1, typed ann 1, turn_expired ann 1, turn_began bob 2, discarded ann 1, "
        + "typed bob 2, passed bob 2"
  })
}

test "a password is typed, but not logged" {
  with_session([:read_to_end], _ => {
    var ann = member("ann")
    set_echo(false)
    ann.type_in(1, "hunter2")
    expect program_input() == "hunter2" and logged().last() == "typed_hidden ann"
  })
}

test "keys that can't be logged aren't typed, and the session carries on" {
  with_session([:read_to_end], _ => {
    var ann = member("ann")
    set_disk_fault(:full)
    _bob = member("bob")
    ann.type_in(1, "X")
    set_disk_fault(:ok)
    ann.type_in(1, "a")
    expect program_input() == "a" and ann.refusals == [:log_failed]
    expect logged().last_items(3) == ["attached bob", "requested bob", "typed ann a"]
  })
}

test "a torn line in the log spoils nothing after it" {
  with_session([:read_to_end], _ => {
    write_file("s/log.jsonl", `{"at":"20`)
    var ann = member("ann")
    ann.type_in(1, "ls")
    shown = run_command("log s")
    expect shown.stdout.lines().map(line => Text(line.cut(' ').1 else "")) == [
      " ann attached",
      " ann asked for a turn",
      " ann (turn 1) got the keyboard",
      " ann (turn 1) typed: ls",
    ]
    expect shown.exit_code == 1 and shown.stderr == "ptk: skipped 1 of the log's lines as damaged\n"
  })
}
