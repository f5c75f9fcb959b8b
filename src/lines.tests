import ./keyboard { Keyboard }

// Types what a terminal sends as these bytes.
fn Lines.type_in(edit self, name: Str, typed: Str) {
  var reader = Keyboard.new()
  pane = tui.Pane.new(20, 5, 0)
  for input in reader.read(typed, Clock.monotonic()) {
    @note_input(name, stroke_of(input.event, pane.encode_event(input.event, 0, 0)))
  }
}

fn line_after(typed: Str) -> Line? {
  var lines = Lines.new(has_guard: true)
  lines.type_in("ann", typed)
  lines.open
}

fn pasted(text: Str) -> Text { "\u{1b}[200~{text}\u{1b}[201~" }

test "these leave no line open" {
  expect line_after(each("ls\r", "ls\n", "ls\u{3}", "ls\t\r", "\u{4}\u{c}\u{1a}")) is none
  expect line_after(each("é日\u{7f}\u{7f}", "ls\u{15}", "\u{7f}", "\u{15}", pasted(""))) is none
}

test "a line's text is known through characters, pastes of those, Backspace and Ctrl-U" {
  (typed, text) = each(
    ("café\u{7f}e" + pasted(" 日本"), "cafe 日本"),
    ("rm\u{15}\u{c}\u{7f}ls", "ls"),
    ("\t\rA\u{a0}👩\u{200d}💻", "A\u{a0}👩\u{200d}💻"),
  )

  expect line_after(typed) == Line { owner: "ann", text }
}

test "anything else leaves a line open and unknown, even after Ctrl-U" {
  typed = each("\u{1b}[A", "ls\t", "\u{1b}b", "ls\u{c}", "ls\u{1b}\r", pasted("ls\r"), pasted("\t"))
  expect line_after(typed + each("", "\u{15}", "a\u{7f}")) == Line { owner: "ann", text: none }
}

test "a switch of screens closes the line, and asking for the same screen doesn't" {
  var lines = Lines.new(has_guard: true)
  for (output, is_switch) in [("l", false), ("h", true), ("h", false), ("l", true)] {
    lines.type_in("ann", "a")
    lines.note_output("\u{1b}[?1049{output}")
    expect (lines.owner() is none) == is_switch
  }
}
