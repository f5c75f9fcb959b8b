// What the holder types reaches the program as it came, unless it's for the menu or the pointer.
import server/scenarios
import ./helpers/clients { clear_line, menu, press, type_and_pass, with_ann_and_bob, with_pair }
import ./helpers/probe { Probe, member }
import ./helpers/session { logged, program_input, unguarded, wait, with_options, with_session }

with scenarios

test "keys and pastes are sent as the program asked for them" {
  with_session([:stdout("\u{1b}[?1h\u{1b}[?2004h"), :read_to_end], _ => {
    var ann = member("ann")
    ann.say(:keys(1, [:key(:up, :plain), :paste("a\nb")]))
    expect program_input() == "\u{1b}OA\u{1b}[200~a\rb\u{1b}[201~"
  })
}

test "keys wait in order for a program that isn't reading, however many there are" {
  with_options(unguarded, [:sleep(10s), :read_to_end], _ => {
    var ann = member("ann"), bob = member("bob")
    long = "a".repeat(400_000)
    ann.say(:keys(1, [:paste(long)]))
    ann.say(:keys(1, [:paste(long)]))
    ann.say(:pass(1))
    wait(1s)
    bob.type_in(2, "b")
    wait(10s)
    expect program_input() == long + long + "b"
  })
}

test "mouse reports and bytes that aren't text are never typed" {
  with_ann_and_bob((ann, _) => {
    press(ann, "\u{1b}[<0;1;1Ma")
    var again = Probe("ann")
    again.say(:keys(1, [:unknown([0xff]), :key(:char('b'), :plain)]))
    expect program_input() == "ab"
  })
}

test "ordinary keys that arrive together all reach the program, and the log" {
  keys = "\u{1b}" + each("Ohello", "Oand", "O12 x", "[Mabc", "[[zz", "[I", "P1jj", "_Gx", "[E")
  with_ann_and_bob((ann, bob) => {
    press(bob, keys)
    press(ann, keys)
    expect program_input() == keys and logged().last() == "typed ann {keys}"
  })
}

test "Esc with an arrow right behind it, and Meta with an arrow, reach the program" {
  keys = each("\u{1b}\u{1b}[A", "\u{1b}[1;9A")
  with_ann_and_bob((ann, _) => {
    press(ann, keys)
    expect program_input() == keys
  })
}

test "Esc, Alt-[ and Alt-O reach the program by themselves, and [ isn't held up after Esc" {
  with_ann_and_bob((ann, _) => {
    press(ann, "\u{1b}")
    press(ann, "[")
    expect program_input() == "\u{1b}["
    key = each("\u{1b}[", "\u{1b}O")
    press(ann, key)
    wait(1s)
    expect program_input() == "\u{1b}[{key}"
  })
}

test "I can press Esc and then pass in my turn's last seconds" {
  with_pair(unguarded, (ann, bob) => {
    wait(58s)
    press(ann, "\u{1b}")
    press(ann, "{menu}p")
    wait(500ms)
    press(bob, "b")
    expect program_input() == "\u{1b}b" and logged().has("passed ann")
  })
}

test "no part of a key that has no name is typed from the menu, or while pointing" {
  with_ann_and_bob((ann, _) => {
    press(ann, "{menu}\u{1b}[E{menu}l\u{1b}[E\ra")
    expect program_input() == "a"
  })
}

test "the rest of an arrow isn't typed if a silence sends its front to the menu or the pointer" {
  with_ann_and_bob((ann, _) => {
    press(ann, each(menu, "{menu}l"))
    press(ann, "\u{1b}")
    wait(each(0s, 3s))
    press(ann, each("[A", "[5~", ""))
    press(ann, "[")
    press(ann, "a")
    expect program_input() == "[a"
  })
}

test "the rest of an arrow that ended pointing isn't typed if it's cut again, but [1 alone is" {
  with_ann_and_bob((ann, _) => {
    for keys in ["{menu}l\u{1b}", "[1;", "5A", "{menu}l\u{1b}", "[1"] { press(ann, keys) }
    wait(1s)
    expect program_input() == "[1"
  })
}

test "keys that arrive together after an Esc that ended pointing or closed the menu are all typed" {
  (command, pause, keys) = each(("{menu}l", 3s, "[ -d / ] && echo yes\r"), (menu, 10s, "[x] done"))
  with_pair("--turn 1h", (ann, _) => {
    press(ann, command)
    press(ann, "\u{1b}")
    wait(pause)
    press(ann, keys)
    expect program_input() == keys
  })
}

test "a line that's typed slowly after an Esc that ended pointing is kept when it's set aside" {
  with_pair("--turn 1h", (ann, bob) => {
    press(ann, "{menu}l\u{1b}")
    wait(3s)
    for char in "[ -d x ]".chars {
      press(ann, "{char}")
      wait(300ms)
    }

    type_and_pass(ann, "")
    type_and_pass(bob, "{menu}s")
    press(ann, "{menu}b")
    expect program_input() == "[ -d x ]{clear_line}[ -d x ]"
  })
}
