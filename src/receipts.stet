// Asks the terminal to confirm that it has had all that was written so far. It uses no ports.
//
// Each request has a number, which the terminal reads back as a few positions of its cursor: one
// for the start, and one for each digit. A window may be smaller than it's said to be, so they're
// all near the top left, where a `tui.Receipt` needs the frame's far corner.
import extra/tui
import ./questions { Questions }

const base = 4

// A reply about the first row would read as F3. The digits' columns come after the start's.
const row = 1
const start_column = 0

pub type Receipts {
  pub readonly questions: Questions,
  heard: Size? = none,  // What the digits since the last start come to.
}

pub fn Receipts.new() -> Receipts { Receipts { questions: Questions.new() } }

// Whether a terminal with these columns and rows can read a number back.
pub fn fit_in(size: (Int, Int)) -> Bool { size.0 > base and size.1 > row }

// Returns what to write to the terminal, which moves its cursor.
pub fn Receipts.ask(edit self, now: MonotonicTime) -> Text {
  claim @questions.asked == old @questions.asked + 1
    and @questions.answered == old @questions.answered

  @questions.note_asked(now)
  var request = questions.about((start_column, row))
  for digit in @questions.asked.to_radix(base, 1).bytes {
    request.add(questions.about((Int(digit - '0') + 1, row)))
  }

  request
}

// Call this with every event, in order.
pub fn Receipts.hear(edit self, event: tui.Event) {
  claim @questions.asked == old @questions.asked
  claim if event is not :answer(..) { self == old self }

  :answer(column, answer_row) = event else return
  if answer_row != row or not (start_column <= column <= base) { return }
  number = if column == start_column { 0 } else { (@heard else return) * base + column - 1 }

  // A number that hasn't been asked for can only come of replies that were lost in part.
  @heard = if number <= @questions.asked { number } else { none }
  if @heard is not none { @questions.note_answered(number) }
}

test "a request is confirmed by its own last reply and no earlier one, in any window that fits" {
  (columns, rows) = each((5, 2), (80, 24))
  var receipts = Receipts.new(), pane = tui.Pane.new(columns, rows, 0)
  var parser = tui.InputParser.new(1 << 16)
  for _ in 0..300 { parser.push(pane.push(receipts.ask(Clock.monotonic()))) }
  for number in 1..=300 {
    while receipts.questions.answered < number {
      receipts.hear(parser.next() else panic("a request wasn't confirmed"))
    }

    expect receipts.questions.answered == number
  }

  expect parser.next() is none and fit_in((columns, rows))
}
