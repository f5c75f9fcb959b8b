// Reads a terminal's bytes as whole keys and pastes, each stamped with the turn in which its
// first byte came. The server goes by the stamp, so a paste that straddles a handover is never
// typed in part, nor in a later turn.
import extra/tui
import ./cutter { Cutter, Piece }
import ./key_names
import ./protocol { TurnClock }
import ./receipts { Receipts }

part keyboard_silence, keyboard_turns

// `turn` is none if this person didn't hold the keyboard.
pub data Input { event: tui.Event, turn: Int? }

// Whether it's a key or a paste, and not a report from the terminal.
pub fn Input.is_pressed(self) -> Bool { @event is :key(..) | :paste(_) | :unknown(_) }

// A terminal that has never confirmed a turn isn't waited for. That takes more than answering, as
// `LinkCheck.has_answered` has it, since a window may be too small to read a receipt's number back.
pub type Keyboard {
  cutter: Cutter,
  pub readonly receipts: Receipts,
  turn: Int? = none,
  unconfirmed: Unconfirmed? = none,
  has_confirmed_a_turn: Bool = false,
  pub readonly read_at: MonotonicTime = MonotonicTime.distant_past(),
}
  claim if @unconfirmed is some(waiting) { @receipts.questions.answered < waiting.first_receipt }

pub fn Keyboard.new() -> Keyboard { Keyboard { cutter: Cutter.new(), receipts: Receipts.new() } }

pub fn Keyboard.is_mid_input(self) -> Bool { @cutter.is_mid_input() }

pub fn Keyboard.is_pasting(self) -> Bool { @cutter.is_pasting() }

pub fn Keyboard.abandon_paste(edit self) { @cutter.abandon_paste() }

// Returns the turn that an unfinished key or paste belongs to, if there is one.
pub fn Keyboard.unfinished_turn(self) -> Int? {
  if @cutter.is_mid_input() { @cutter.began_in } else { none }
}

pub fn Keyboard.read(edit self, bytes: [u8], now: MonotonicTime) -> List<Input> {
  // Each byte is read once, in order.
  claim before Keyboard.read_byte(_, byte, _) { bytes.get(Keyboard.read_byte.calls.size) == byte }
  claim Cutter.push_pasted.calls.size == 1 and @read_at == now
  claim last Cutter.push_pasted(_, pasted) returned is_taken
    and pasted == bytes
    and Keyboard.read_byte.calls.size == if is_taken { 0 } else { bytes.size }

  var inputs = List<Input>()
  if not @cutter.push_pasted(bytes) {
    for byte in bytes { @read_byte(byte, edit inputs) }
  }

  @read_at = now
  inputs
}

fn Keyboard.read_byte(edit self, byte: u8, edit inputs: List<Input>) {
  // The byte is stamped with the confirmed turn, and each input with the turn of its piece.
  claim Cutter.push.calls.size == 1
  claim last Cutter.push(_, pushed, turn) returned pieces
    and pushed == byte
    and turn == old @turn
    and inputs == old inputs + pieces.flat_map(piece => inputs_of(piece))

  for input in take @cutter.push(byte, @turn).flat_map(piece => inputs_of(piece)) {
    @check_for_reply(input.event)
    inputs.push(input)
  }
}

fn inputs_of(piece: Piece) -> List<Input> {
  claim every input in result { input.turn == piece.turn }

  key_names.events_of(piece).map(event => Input { event, turn: piece.turn })
}
