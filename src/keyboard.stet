// Cuts a terminal's bytes into whole keys and pastes, and stamps each with the turn in which its
// first byte came. The server goes by the stamp, so a paste that straddles a handover is never
// typed in part, nor in a later turn.
//
// Keys can also be held up on their way here, as by a stalled SSH link. So the stamp only changes
// once the terminal has confirmed the frame that shows the change. Any key that comes before that
// reply was typed by somebody who hadn't seen it.
import system
import extra/tui

// `turn` is none if this person didn't hold the keyboard.
pub data Input { event: tui.Event, turn: Int? }

// A reply that hasn't come in this long may have been lost, as it is inside a paste.
const reply_time = 1s

data Unconfirmed { turn: Int?, receipt: tui.Receipt, asked_at: MonotonicTime }

pub type Keyboard {
  parser: tui.InputParser,
  turn: Int? = none,
  unconfirmed: Unconfirmed? = none,
  has_replied: Bool = false,  // A terminal that has never replied isn't waited for.
  began_in: Int? = none,  // The stamp for the input that's under way.
  pub readonly flush_at: MonotonicTime? = none,  // When to stop waiting for the rest of a key.
}

// With a limit, the parser would give a long paste in pieces.
pub fn Keyboard.new() -> Keyboard { Keyboard { parser: tui.InputParser.new(system.no_limit) } }

// Call this on drawing a frame that changes whether, or in which turn, this person may type.
pub fn Keyboard.set_turn(edit self, turn: Int?, take receipt: tui.Receipt?, now: MonotonicTime) {
  if receipt is none or not @has_replied { @turn = turn }
  @unconfirmed = receipt.map(asked => Unconfirmed { turn, receipt: asked, asked_at: now })
}

// Returns when the terminal's reply will be overdue, if one is awaited.
pub fn Keyboard.reply_due_at(self) -> MonotonicTime? { (try @unconfirmed).asked_at + reply_time }

// Whether the terminal, which does reply, should be asked again.
pub fn Keyboard.has_lost_reply(self, now: MonotonicTime) -> Bool {
  @has_replied and not @is_mid_input() and @reply_due_at() is some(due) and now >= due
}

fn Keyboard.check_for_reply(edit self, event: tui.Event) {
  edit waiting = @unconfirmed else return
  waiting.receipt.handle_event(event)
  if not waiting.receipt.is_confirmed() { return }
  @turn = waiting.turn
  @has_replied = true
  @unconfirmed = none
}

fn Keyboard.is_mid_input(self) -> Bool {
  @parser.next_timeout() is not none or @parser.bytes_to_end_paste() is not none
}

// Returns the turn that an unfinished key or paste belongs to, if there is one.
pub fn Keyboard.unfinished_turn(self) -> Int? {
  if @is_mid_input() { @began_in } else { none }
}

pub fn Keyboard.read(edit self, bytes: [u8], now: MonotonicTime) -> List<Input> {
  if not @is_mid_input() { @began_in = @turn }
  @parser.push(bytes)
  @take_inputs(now)
}

// Returns a key such as Esc, once it's clear that it isn't the start of a longer one.
pub fn Keyboard.read_silence(edit self, now: MonotonicTime) -> List<Input> {
  if @flush_at is some(time) and now >= time {
    @parser.flush()
    return @take_inputs(now)
  }

  []
}

fn Keyboard.take_inputs(edit self, now: MonotonicTime) -> List<Input> {
  var inputs = List<Input>()
  while @parser.next() is some(event) {
    @check_for_reply(event)
    inputs.push(Input { event, turn: @began_in })
    @began_in = @turn
  }

  @flush_at = @parser.next_timeout().map(wait => now + wait)
  inputs
}
