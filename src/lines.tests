import ./keyboard { Keyboard }

// Types what a terminal sends as these bytes.
fn Lines.type_in(edit self, name: Str, typed: Str, is_hidden: Bool = false) {
  var reader = Keyboard.new()
  pane = tui.Pane.new(20, 5, 0)
  for input in reader.read(typed, Clock.monotonic()) {
    @note_input(name, stroke_of(input.event, pane.encode_event(input.event, 0, 0)), is_hidden)
  }
}

fn line_after(typed: Str) -> Line? {
  var lines = Lines.new(has_guard: true)
  lines.type_in("ann", typed)
  lines.open
}

fn pasted(text: Str) -> Text { "\u{1b}[200~{text}\u{1b}[201~" }

test "no line is open once it's ended or erased, or after keys that don't open one" {
  expect line_after(each("ls\r", "ls\n", "ls\u{3}", "ls\t\r", "\u{4}\u{c}\u{1a}")) is none
  expect line_after(each("é日\u{7f}\u{7f}", "ls\u{15}", "\u{7f}", "\u{15}", pasted(""))) is none
}

test "of all keys and modifiers, only Enter, Ctrl-C and Ctrl-J are a clean end to a line" {
  pane = tui.Pane.new(20, 5, 0)
  named: List<tui.Key> = [:enter, :tab, :backspace, :escape, :up, :delete, :function(1)]
  for key in named + List.filled_by(224, code => tui.Key.char(Char(u8(32 + code)))) {
    for mods in tui.Mods.all {
      event = tui.Event.key(key, mods)
      expect is_clean_end(event, pane.encode_event(event, 0, 0))
        == (event is :key(:enter, :plain) | :key(:char('c' | 'j'), :ctrl))
    }
  }

  expect not is_clean_end(:paste("\r"), "\r")
}

test "a line's text is known through characters, pastes of those, Backspace and Ctrl-U" {
  (typed, text) = each(
    ("café\u{7f}e" + pasted(" 日本"), "cafe 日本"),
    ("rm\u{15}\u{c}\u{7f}ls", "ls"),
    ("\t\rA\u{a0}👩\u{200d}💻", "A\u{a0}👩\u{200d}💻"),
  )

  expect line_after(typed) == Line { owner: "ann", text }
}

test "a special key, a Tab or a pasted line break leaves a line unknown, even after Ctrl-U" {
  typed = each("\u{1b}[A", "ls\t", "\u{1b}b", "ls\u{c}", "ls\u{1b}\r", pasted("ls\r"), pasted("\t"))
  expect line_after(typed + each("", "\u{15}", "a\u{7f}")) == Line { owner: "ann", text: none }
}

test "a switch of screens closes the line, and asking for the same screen doesn't" {
  var lines = Lines.new(has_guard: true)
  for (output, is_switch) in [("l", false), ("h", true), ("h", false), ("l", true)] {
    lines.type_in("ann", "a")
    lines.note_output("\u{1b}[?1049{output}")
    expect (lines.owner() is none) == is_switch
  }
}

test "a line is kept if it has at most 4,000 characters by the time that it's set aside" {
  (count, erased) = each((4000, 0), (4001, 0), (4001, 1))
  var lines = Lines.new(has_guard: true)
  lines.type_in("ann", pasted("日".repeat(count)) + "\u{7f}".repeat(erased))
  expect (lines.set_aside() is :kept) == (count - erased == 4000)
  expect lines.kept.get("ann") == if count - erased == 4000 { "日".repeat(4000) } else { none }
}

test "only a newer kept line replaces mine, and one that had a hidden part is never kept" {
  var lines = Lines.new(has_guard: true)
  for text in ["one", "two"] {
    lines.type_in("ann", text)
    expect lines.set_aside() is :kept
  }

  lines.type_in("ann", "\t")
  expect lines.set_aside() is :not_kept
  lines.type_in("ann", "a")
  lines.type_in("ann", "b", is_hidden: true)
  lines.type_in("ann", each("c", "\u{7f}"))
  lines.hand_to(each("ann", "bob"))
  expect lines.set_aside() is :not_kept and lines.kept_text("ann") == "two"
  expect lines.kept_text("bob") fails :nothing_kept
}

test "a line can't be brought back on the alternate screen, and is still there afterwards" {
  var lines = Lines.new(has_guard: true)
  lines.type_in("ann", "ls")
  _ = lines.set_aside()
  lines.note_output("\u{1b}[?1049h")
  expect lines.kept_text("ann") fails :alternate_screen
  lines.note_output("\u{1b}[?1049l")
  expect lines.kept_text("ann") == "ls"
}

test "a line that's brought back at a password prompt isn't kept again" {
  var lines = Lines.new(has_guard: true)
  lines.type_in("ann", "ls")
  _ = lines.set_aside()
  lines.note_brought_back("ann", is_hidden: true)
  expect lines.set_aside() is :not_kept
}
