// Confirms each change of turn with the terminal, before keys are stamped with the new one.
//
// Keys can be held up on their way here, as by a stalled SSH link. Any key that comes ahead of the
// receipt for the frame that shows the change was typed by somebody who hadn't seen it.
part of keyboard

// A reply that hasn't come in this long may have been lost, as it is inside a paste.
const receipt_time = 1s

// A reply that seemed lost may only be late, so every request from `first_receipt` on counts.
data Unconfirmed { turn: Int?, first_receipt: Size }

// Call this on drawing a frame that changes whether, or in which turn, this person may type.
// Returns the request to write after that frame, which moves the cursor.
pub fn Keyboard.set_turn(edit self, turn: Int?, can_ask: Bool, now: MonotonicTime) -> Text {
  // What has begun to arrive keeps its turn, and a terminal that replies has to confirm a new one.
  claim @cutter == old @cutter
  claim @turn == if old @has_confirmed_a_turn and can_ask { old @turn } else { turn }
  claim if @unconfirmed is some(waiting) { waiting.turn == turn }

  // A reply about another turn can't confirm this one.
  claim if @unconfirmed is some(waiting) and (old @unconfirmed)?.turn != turn {
    waiting.first_receipt > old @receipts.questions.asked
  }

  if not can_ask or not @has_confirmed_a_turn { @turn = turn }
  if not can_ask {
    @unconfirmed = none
    return ""
  }

  if @unconfirmed is none or @unconfirmed?.turn != turn {
    @unconfirmed = Unconfirmed { turn, first_receipt: @receipts.questions.next_number() }
  }

  @receipts.ask(now)
}

// Returns a request for a receipt that no turn depends on. Writing it moves the cursor.
pub fn Keyboard.ask_for_receipt(edit self, now: MonotonicTime) -> Text { @receipts.ask(now) }

// Returns when to take the receipt for lost, if a change of turn is waiting for one.
pub fn Keyboard.receipt_lost_at(self) -> MonotonicTime? {
  if @unconfirmed is none { none } else { @receipts.questions.asked_at + receipt_time }
}

// Whether the terminal, which does reply, should be asked again.
pub fn Keyboard.has_lost_receipt(self, now: MonotonicTime) -> Bool {
  @has_confirmed_a_turn
    and not @cutter.is_mid_input()
    and @receipt_lost_at() is some(due)
    and now >= due
}

fn Keyboard.check_for_reply(edit self, event: tui.Event) {
  // Only the terminal's reply changes the turn that new keys get.
  claim @cutter == old @cutter
  claim if @turn != old @turn {
    event is :answer(..) and old @unconfirmed is some(waiting) and @turn == waiting.turn
  }

  @receipts.hear(event)
  waiting = @unconfirmed else return
  if not @receipts.questions.is_answered(waiting.first_receipt) { return }
  @turn = waiting.turn
  @has_confirmed_a_turn = true
  @unconfirmed = none
}
