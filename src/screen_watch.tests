import extra/tui

// A pane turns the wheel into arrow keys on the alternate screen, unless the mouse is in use.
fn is_on_alternate_screen(pane: tui.Pane) -> Bool {
  wheel = tui.MouseEvent { act: :scroll_up, column: 0, row: 0, mods: :plain }
  not pane.encode_event(:mouse(wheel), 0, 0).is_empty()
}

const outputs: List<Text> = [
  "\u{1b}[?1049h",
  "\u{1b}[?1049l",
  "\u{1b}[?47h",
  "\u{1b}[?1047l",
  "\u{1b}[?1;01047;25h",
  "\u{1b}[?1048h",
  "\u{1b}[?66585h",
  "\u{1b}[1049h",
  "\u{1b}c",
  "\u{1b}[!p",
]

test "a pane agrees on which screen is showing, whatever interrupts a sequence" {
  output = outputs[each(0..outputs.size)]
  cut = each(0..output.size)
  stray = each("", "\n", "\u{7f}", "\u{18}", "\u{1a}", "\u{1b}]", "é", ":", ";", "?", "$", "(")
  for start in ["", "\u{1b}[?1049h", "\u{1b}]0;title"] {
    var watch = ScreenWatch.new(), pane = tui.Pane.new(20, 5, 0)
    for piece in [start, output[..cut], stray, output[cut..]] {
      was_alternate = watch.is_alternate
      _ = pane.push(piece)
      expect watch.push(piece) == (is_on_alternate_screen(pane) != was_alternate)
      expect watch.is_alternate == is_on_alternate_screen(pane)
    }
  }
}

test "going there and back in one read is a switch" {
  var watch = ScreenWatch.new()
  expect watch.push("a\u{1b}[?1049hb\u{1b}[?1049lc") and not watch.is_alternate
}
