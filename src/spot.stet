// Where a pointer is, in a way that a change of the screen's size can't turn into other text.
import extra/tui

// How many times the screen has changed size, and which change last gave its lines new numbers.
pub data Resizes { count: Int = 0, last_renumbering: Int = 0 }

pub fn Resizes.add(edit self, renumbers: Bool) {
  @count += 1
  if renumbers { @last_renumbering = @count }
}

// A line, as it was after this many `resizes`. It's numbered as a Snapshot's `top_line` is.
pub data Spot { line: Size, text: Text, resizes: Int }

// Returns the text of the line that this pane gives this number.
pub fn text_of(pane: tui.Pane, number: Int) -> Text {
  if number < 0 { "" } else { pane.row(number).map(run => run.text).join("").trim_end() }
}

// Call this just before a resize, with what the line has on it by then.
pub fn Spot.refresh(edit self, resizes: Resizes, text: Str) {
  if @resizes == resizes.count { @text = text }
}

// Whether it's still the line that was pointed at, given what that number has on it now. Even if a
// resize keeps the numbers, a program such as `less -X` then draws its lines in other places.
pub fn Spot.is_in_place(self, resizes: Resizes, text: Str) -> Bool {
  @resizes == resizes.count or (@resizes >= resizes.last_renumbering and text == @text)
}
