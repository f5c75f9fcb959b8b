// Continuing a half-typed line, setting it aside and bringing it back.
import server/scenarios { run_command, set_disk_fault }
import /src/protocol { ToServer }
import ./helpers/clients {
  after_ann_types, attach_as, clear_line, ctrl_c, menu, pasted, press, screen_of, type_and_pass,
  with_ann_and_bob, with_pair,
}
import ./helpers/links { Link }
import ./helpers/probe { member }
import ./helpers/session { logged, program_input, set_echo, times_logged, wait, with_session }

with scenarios

test "I can continue a line, and the keys right behind my choice go through" {
  after_ann_types("git sta", (ann, bob) => {
    press(bob, "{menu}ctus\r")
    expect program_input() == "git status\r"
    expect logged().last_items(5) == [
      "typed ann git sta",
      "passed ann",
      "turn_began bob",
      "continued bob ann",
      "typed bob tus",
    ]
    expect run_command("log s").stdout.contains("bob (turn 2) continued ann's line\n")
    type_and_pass(bob, "")
    press(ann, "{menu}b")
    expect program_input() == "git status\r" and screen_of(ann).contains("No line is being kept")
  })
}

test "a line that I've continued is mine, text and all" {
  (keys, expected) = each(("\u{7f}", ""), ("\u{7f}\u{7f}", "y"))
  after_ann_types("ab", (ann, bob) => {
    type_and_pass(bob, "{menu}c{keys}")
    press(ann, "y")
    expect program_input() == "ab" + keys + expected
    expect logged().has("refused ann bob") == expected.is_empty()
  })
}

test "I can set a line aside, and what was refused before that is never sent" {
  after_ann_types("ab", (_, bob) => {
    press(bob, "x{menu}sy")
    expect program_input() == "ab{clear_line}y"
    expect logged().last_items(4)
      == ["refused bob ann", "set_aside bob ann", "typed bob {clear_line}", "typed bob y"]
  })
}

test "a line whose text isn't known can't be set aside, and stays guarded" {
  keys = each(
    "echo $(touch ran)\u{1b}",
    "touch ran\u{18}",
    "echo one two\u{1}\u{1b}",
    "echo ANN /usr/bin/\t\t",
    "echo ann \u{4}",
    "echo hi\u{1b}[D",
  )

  way_out = each(ctrl_c, "{menu}c")
  after_ann_types(keys, (_, bob) => {
    expect screen_of(bob).contains("Choose first: Ctrl-] c continues it, Ctrl-C cancels.")
    press(bob, "{menu}s")
    expect program_input() == keys and logged().last() == "turn_began bob"
    expect screen_of(bob).contains("That line's text isn't known")
    press(bob, "x")
    expect screen_of(bob).contains("Keys refused: Ctrl-] c continues it, Ctrl-C cancels.")
    press(bob, "{way_out}y")
    expect program_input() == keys + if way_out == ctrl_c { "{ctrl_c}y" } else { "y" }
  })
}

test "a choice changes nothing if it's a watcher's, or has no guard to answer" {
  choice = menu + each("c", "s")
  with_ann_and_bob((ann, bob) => {
    press(ann, "ab")
    before = logged()
    press(bob, choice)
    press(ann, choice)
    expect screen_of(bob).contains("wasn't during your turn")
    expect screen_of(ann).contains("No line is being guarded")
    expect program_input() == "ab" and logged() == before
  })
}

test "a choice or a Ctrl-C that can't be logged changes nothing" {
  keys = each("{menu}c", "{menu}s", ctrl_c)
  after_ann_types("ab", (_, bob) => {
    set_disk_fault(:full)
    press(bob, keys)
    expect screen_of(bob).contains("log can't be written")
    set_disk_fault(:ok)
    press(bob, "x")
    expect program_input() == "ab"
    expect logged().last_items(2) == ["turn_began bob", "refused bob ann"]
  })
}

test "a choice that a stalled link delivers after my turn changes nothing" {
  choice = menu + each("c", "s")
  with_pair("--turn 5s", (ann, bob) => {
    var link = Link { client: bob }
    press(bob, link.catch_up())
    type_and_pass(ann, "ab")
    press(bob, link.catch_up())
    wait(6s)
    press(bob, choice + link.catch_up())
    press(ann, "c")
    expect program_input() == "abc" and screen_of(bob).contains("wasn't during your turn")
  })
}

test "I'm told why a choice was refused, even if I passed right behind it" {
  with_ann_and_bob((ann, _) => {
    type_and_pass(ann, "{menu}s")
    expect screen_of(ann).contains("No line is being guarded")
  })
}

test "my kept line lasts through detaching, and comes back once, in my turn, on an empty line" {
  with_ann_and_bob((first, bob) => {
    press(first, "café\u{7f}e{pasted(" 日本")}{menu}d")
    wait(500ms)
    before = program_input()
    press(bob, "{ctrl_c}{menu}b")
    expect screen_of(bob).contains("No line is being kept")
    ann = attach_as("ann")
    press(ann, "{menu}r{menu}b")
    expect screen_of(ann).contains("wasn't during your turn")
    type_and_pass(bob, "")
    press(ann, "x{menu}b")
    expect screen_of(ann).contains("while another is open")
    press(ann, "\u{7f}{menu}b")
    expect logged().last() == "typed ann cafe 日本"
    press(ann, "\r{menu}b")
    expect screen_of(ann).contains("No line is being kept")
    expect program_input() == before + "{ctrl_c}x\u{7f}cafe 日本\r"
  })
}

test "a line that I bring back is guarded, and can be kept again" {
  after_ann_types("ab", (ann, bob) => {
    for _ in 0..2 {
      type_and_pass(bob, "x{menu}s")
      type_and_pass(ann, "{menu}b")
    }

    expect program_input() == "ab{clear_line}ab{clear_line}ab"
  })
}

test "my kept line isn't lost if bringing it back can't be logged, or comes too late" {
  with_session([:read_to_end], _ => {
    var ann = member("ann"), bob = member("bob")
    ann.type_in(1, "ab")
    ann.say(:pass(1))
    wait(1s)
    for message in [ToServer.choose(2, :set_aside), :pass(2)] { bob.say(message) }
    wait(1s)
    ann.say(:choose(1, :bring_back))
    set_disk_fault(:full)
    ann.say(:choose(3, :bring_back))
    set_disk_fault(:ok)
    expect program_input() == "ab{clear_line}"
    ann.say(:choose(3, :bring_back))
    expect program_input() == "ab{clear_line}ab"
    expect ann.refusals == [:choice_out_of_turn, :choice_not_logged]
  })
}

test "half a password is guarded, but never kept" {
  with_ann_and_bob((ann, bob) => {
    set_echo(false)
    type_and_pass(ann, "hunt")
    set_echo(true)
    type_and_pass(bob, "x" + each("{menu}s", ctrl_c))
    before = program_input()
    expect screen_of(ann).contains("wasn't kept")
    press(ann, "{menu}b")
    expect program_input() == before and not before.contains("x")
    expect not logged().any(entry => entry.contains("hunt"))
  })
}

test "in my next turn, and no later one, I'm told that my line was set aside and if it was kept" {
  (keys, choice, news) = each(
    ("ls", "{menu}s", "Your line was set aside, and kept. Ctrl-] b brings it back."),
    ("a".repeat(4001), "{menu}s", "Your line was set aside, and wasn't kept."),
    ("\u{1b}[A", ctrl_c, "Your line was set aside, and wasn't kept."),
    ("ls\t\u{15}", ctrl_c, "Your line was set aside, and wasn't kept."),
  )

  after_ann_types(keys, (ann, bob) => {
    type_and_pass(bob, "x{choice}")
    expect program_input() == keys + if choice == ctrl_c { ctrl_c } else { clear_line }
    expect screen_of(ann).contains(news) and not screen_of(bob).contains("set aside")
    type_and_pass(ann, "")
    type_and_pass(bob, "")
    expect screen_of(ann).contains("YOUR TURN") and not screen_of(ann).contains("set aside")
  })
}

test "I'm told of my own line while I'm guarded against another, until I bring mine back" {
  after_ann_types("ab", (ann, bob) => {
    type_and_pass(bob, "{menu}scd")
    expect screen_of(ann).contains("bob left a line open  |  your line: set aside, kept")
    press(ann, "{menu}s")
    expect screen_of(ann).contains("Your line was set aside, and kept")
    type_and_pass(ann, "{menu}b\r")
    press(bob, "{menu}b")
    expect program_input() == "ab{clear_line}cd{clear_line}ab\rcd"
    expect not screen_of(bob).contains("set aside")
  })
}

test "if I'm away for my next turn, I'm told of my line in the one after, and it's still kept" {
  after_ann_types("ab", (first, bob) => {
    first.signal(:hup)
    press(bob, "{menu}s{menu}w")
    wait(31s)
    ann = attach_as("ann")
    press(ann, "{menu}r")
    expect times_logged("turn_began ann") == 3 and screen_of(ann).contains("set aside, and kept")
    press(ann, "{menu}b")
    expect program_input() == "ab{clear_line}ab"
  })
}
