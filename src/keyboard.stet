// Cuts a terminal's bytes into whole keys and pastes, and stamps each with the turn in which its
// first byte came. The server goes by the stamp, so a paste that straddles a handover is never
// typed in part, nor in a later turn.
import system
import extra/tui

// `turn` is none if this person didn't hold the keyboard.
pub data Input { event: tui.Event, turn: Int? }

pub type Keyboard {
  parser: tui.InputParser,
  turn: Int? = none,
  began_in: Int? = none,                         // The stamp for the input that's under way.
  pub readonly flush_at: MonotonicTime? = none,  // When to stop waiting for the rest of a key.
}

// With a limit, the parser would give a long paste in pieces.
pub fn Keyboard.new() -> Keyboard { Keyboard { parser: tui.InputParser.new(system.no_limit) } }

pub fn Keyboard.set_turn(edit self, turn: Int?) { @turn = turn }

fn Keyboard.is_mid_input(self) -> Bool {
  @parser.next_timeout() is not none or @parser.bytes_to_end_paste() is not none
}

// Returns the turn that an unfinished key or paste belongs to, if there is one.
pub fn Keyboard.unfinished_turn(self) -> Int? {
  if @is_mid_input() { @began_in } else { none }
}

pub fn Keyboard.read(edit self, bytes: [u8], now: MonotonicTime) -> List<Input> {
  if not @is_mid_input() { @began_in = @turn }
  @parser.push(bytes)
  @take_inputs(now)
}

// Returns a key such as Esc, once it's clear that it isn't the start of a longer one.
pub fn Keyboard.read_silence(edit self, now: MonotonicTime) -> List<Input> {
  if @flush_at is some(time) and now >= time {
    @parser.flush()
    return @take_inputs(now)
  }

  []
}

fn Keyboard.take_inputs(edit self, now: MonotonicTime) -> List<Input> {
  var inputs = List<Input>()
  while @parser.next() is some(event) {
    inputs.push(Input { event, turn: @began_in })
    @began_in = @turn
  }

  @flush_at = @parser.next_timeout().map(wait => now + wait)
  inputs
}
