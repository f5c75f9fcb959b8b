// Asks the terminal where its cursor is, and counts the replies. It uses no ports.
//
// A reply comes behind every key that was pressed before the question was shown. There are two
// kinds of question, and each has its own `Questions`:
// - A link check (link_check.stet) always gets the same reply, so its replies can only be counted.
//   They're taken out of the terminal's bytes, and so can come even in the middle of a paste.
// - A receipt (receipts.stet) reads its own number back, so a lost one can't be mistaken for
//   another. Its reply is read as keys are, and so is lost inside a paste.

// Returns a question whose reply is this column and row. It leaves the cursor there.
pub fn about(cell: (Int, Int)) -> Text { move_to(cell) + "\u{1b}[6n" }

// Returns what puts the cursor at this column and row, unless it's hidden.
pub fn move_to(cursor: (Int, Int)?) -> Text {
  (column, row) = cursor else return ""
  "\u{1b}[{row + 1};{column + 1}H"
}

// The questions of one kind, which are numbered from 1. The first `answered` are no longer owed.
pub type Questions {
  pub readonly asked: Size = 0,
  pub readonly answered: Size = 0,
  pub readonly asked_at: MonotonicTime = MonotonicTime.distant_past(),
}
  claim @answered <= @asked

pub fn Questions.new() -> Questions { Questions {} }

// Returns the number of the first question that has yet to be asked.
pub fn Questions.next_number(self) -> Size { @asked + 1 }

// Other claims rest on this count, so it has one of its own.
pub fn Questions.owed(self) -> Size {
  claim @answered + result == @asked

  @asked - @answered
}

pub fn Questions.oldest_owed(self) -> Size? {
  if @owed() > 0 { @answered + 1 } else { none }
}

pub fn Questions.is_answered(self, number: Size) -> Bool { number <= @answered }

pub fn Questions.note_asked(edit self, now: MonotonicTime) {
  @asked += 1
  @asked_at = now
}

// Records the reply to this question, after which none is owed to an earlier one.
pub fn Questions.note_answered(edit self, number: Size) {
  proved require number <= @asked

  @answered = max(@answered, number)
}
