// Reads a terminal's bytes as whole keys and pastes, each stamped with the turn in which its
// first byte came. The server goes by the stamp, so a paste that straddles a handover is never
// typed in part, nor in a later turn.
//
// Keys can also be held up on their way here, as by a stalled SSH link. So the stamp only changes
// once the terminal has confirmed the frame that shows the change. Any key that comes before that
// reply was typed by somebody who hadn't seen it.
import system
import extra/tui
import ./cutter { Cutter, Piece }
import ./link_check
import ./protocol { TurnClock }
import ./receipts { Receipts }

// `turn` is none if this person didn't hold the keyboard. An `unknown` event is typed as its bytes,
// which may be a special key that has no name here, or ordinary keys that came right behind Esc.
// If it doesn't begin with Esc, it's the rest of a special key whose front a silence ended.
pub data Input { event: tui.Event, turn: Int? }

// Whether it's a key or a paste, and not a report from the terminal.
pub fn Input.is_pressed(self) -> Bool { @event is :key(..) | :paste(_) | :unknown(_) }

// A reply that hasn't come in this long may have been lost, as it is inside a paste.
const receipt_time = 1s

// A reply that seemed lost may only be late, so every request from `first_receipt` on counts.
data Unconfirmed { turn: Int?, first_receipt: Size }

// A terminal that has never confirmed a turn isn't waited for. That takes more than answering, as
// `LinkCheck.has_answered` has it, since a window may be too small to read a receipt's number back.
pub type Keyboard {
  cutter: Cutter,
  pub readonly receipts: Receipts,
  turn: Int? = none,
  unconfirmed: Unconfirmed? = none,
  has_confirmed_a_turn: Bool = false,
  pub readonly read_at: MonotonicTime = MonotonicTime.distant_past(),
}
  claim if @unconfirmed is some(waiting) { @receipts.questions.answered < waiting.first_receipt }

pub fn Keyboard.new() -> Keyboard { Keyboard { cutter: Cutter.new(), receipts: Receipts.new() } }

// Call this on drawing a frame that changes whether, or in which turn, this person may type.
// Returns the request to write after that frame, which moves the cursor.
pub fn Keyboard.set_turn(edit self, turn: Int?, can_ask: Bool, now: MonotonicTime) -> Text {
  // What has begun to arrive keeps its turn, and a terminal that replies has to confirm a new one.
  claim @cutter == old @cutter
  claim @turn == if old @has_confirmed_a_turn and can_ask { old @turn } else { turn }
  claim if @unconfirmed is some(waiting) { waiting.turn == turn }

  // A reply about another turn can't confirm this one.
  claim if @unconfirmed is some(waiting) and (old @unconfirmed)?.turn != turn {
    waiting.first_receipt > old @receipts.questions.asked
  }

  if not can_ask or not @has_confirmed_a_turn { @turn = turn }
  if not can_ask {
    @unconfirmed = none
    return ""
  }

  if @unconfirmed is none or @unconfirmed?.turn != turn {
    @unconfirmed = Unconfirmed { turn, first_receipt: @receipts.questions.next_number() }
  }

  @receipts.ask(now)
}

// Returns a request for a receipt that no turn depends on. Writing it moves the cursor.
pub fn Keyboard.ask_for_receipt(edit self, now: MonotonicTime) -> Text { @receipts.ask(now) }

// Returns when to take the receipt for lost, if a change of turn is waiting for one.
pub fn Keyboard.receipt_lost_at(self) -> MonotonicTime? {
  if @unconfirmed is none { none } else { @receipts.questions.asked_at + receipt_time }
}

// Whether the terminal, which does reply, should be asked again.
pub fn Keyboard.has_lost_receipt(self, now: MonotonicTime) -> Bool {
  @has_confirmed_a_turn
    and not @cutter.is_mid_input()
    and @receipt_lost_at() is some(due)
    and now >= due
}

fn Keyboard.check_for_reply(edit self, event: tui.Event) {
  // Only the terminal's reply changes the turn that new keys get.
  claim @cutter == old @cutter
  claim if @turn != old @turn {
    event is :answer(..) and old @unconfirmed is some(waiting) and @turn == waiting.turn
  }

  @receipts.hear(event)
  waiting = @unconfirmed else return
  if not @receipts.questions.is_answered(waiting.first_receipt) { return }
  @turn = waiting.turn
  @has_confirmed_a_turn = true
  @unconfirmed = none
}

pub fn Keyboard.is_mid_input(self) -> Bool { @cutter.is_mid_input() }

pub fn Keyboard.is_pasting(self) -> Bool { @cutter.is_pasting() }

pub fn Keyboard.abandon_paste(edit self) { @cutter.abandon_paste() }

// Returns the turn that an unfinished key or paste belongs to, if there is one.
pub fn Keyboard.unfinished_turn(self) -> Int? {
  if @cutter.is_mid_input() { @cutter.began_in } else { none }
}

pub fn Keyboard.read(edit self, bytes: [u8], now: MonotonicTime) -> List<Input> {
  // Each byte is read once, in order.
  claim before Keyboard.read_byte(_, byte, _) { bytes.get(Keyboard.read_byte.calls.size) == byte }
  claim Cutter.push_pasted.calls.size == 1 and @read_at == now
  claim last Cutter.push_pasted(_, pasted) returned is_taken
    and pasted == bytes
    and Keyboard.read_byte.calls.size == if is_taken { 0 } else { bytes.size }

  var inputs = List<Input>()
  if not @cutter.push_pasted(bytes) {
    for byte in bytes { @read_byte(byte, edit inputs) }
  }

  @read_at = now
  inputs
}

fn Keyboard.read_byte(edit self, byte: u8, edit inputs: List<Input>) {
  // The byte is stamped with the confirmed turn, and each input with the turn of its piece.
  claim Cutter.push.calls.size == 1
  claim last Cutter.push(_, pushed, turn) returned pieces
    and pushed == byte
    and turn == old @turn
    and inputs == old inputs + pieces.flat_map(piece => inputs_of(piece))

  for input in take @cutter.push(byte, @turn).flat_map(piece => inputs_of(piece)) {
    @check_for_reply(input.event)
    inputs.push(input)
  }
}

// What the bytes that are being held would be, if no more came.
type Front =
  | escape
  | typing     // It's Alt-[, Alt-O, or some keys that follow Esc and could spell a special key.
  | late_keys  // They came after a silence that ended Esc, Alt-[ or Alt-O.
  | fragment   // It's nothing that anybody types.

fn Keyboard.front(self) -> Front? {
  if not @cutter.is_mid_input() or @cutter.is_pasting() { return none }
  if @cutter.given == 1 and @cutter.front is [0x1b, '[', '1'..='9', ..] { return :typing }
  if @cutter.given > 0 { return :late_keys }
  match cutter.without_alt(@cutter.front) {
    [0x1b] => :escape
    [0x1b, '[', '0'..='9', ..] => :fragment
    [0x1b, '[' | 'O', ..] => :typing
    else => :fragment
  }
}

// How long a silence it takes to end a key, or none if only the next byte does. Once the front of
// a special key has gone to the program, a handover would cut off the rest, so the wait is longer
// when one is near. Esc is pressed too often to wait for long.
table patience(front: Front, clock: TurnClock) -> Duration? {
  :escape    | :running(0..=2) or :overtime(0..=2) => 1s
  :escape    | _                                   => 50ms
  :typing    | :running(0..=15) or :overtime(_)    => none
  :typing    | _                                   => 1s
  :late_keys | _                                   => 50ms
  :fragment  | _                                   => none
}

// Returns when to stop waiting for the rest of a key. `clock` is that of this person's turn.
pub fn Keyboard.flush_at(self, clock: TurnClock) -> MonotonicTime? {
  @read_at + try patience(try @front(), clock)
}

// Returns a key such as Esc, once it's unlikely to be the start of a longer one.
pub fn Keyboard.read_silence(edit self, clock: TurnClock, now: MonotonicTime) -> List<Input> {
  spec held = old @cutter
  spec front = cutter.without_alt(held.front)

  claim every input in result { input.turn == held.began_in }
  claim if @cutter == held {
    result.is_empty()
  } else {
    last Cutter.give_up returned some(piece) and result == inputs_of(piece)
  }

  // No silence ends a paste, or a special key once its numbers have begun.
  claim if held.is_pasting() or (held.given == 0 and front is [0x1b, '[', '0'..='9', ..]) {
    @cutter == held
  }

  // Near a handover it only ends Esc, and in the last two seconds that takes a whole second.
  claim if @cutter != held and held.given == 0 and clock is :running(0..=15) | :overtime(_) {
    front == [0x1b] and if clock is :running(0..=2) | :overtime(0..=2) { now >= @read_at + 1s }
  }

  // Esc is never held for longer than that.
  claim if front == [0x1b] and now >= old @read_at + 1s { not @cutter.is_mid_input() }

  if @flush_at(clock) is some(time) and now >= time and @cutter.give_up() is some(piece) {
    return inputs_of(piece)
  }

  []
}

fn inputs_of(piece: Piece) -> List<Input> {
  claim every input in result { input.turn == piece.turn }

  events_of(piece).map(event => Input { event, turn: piece.turn })
}

fn events_of(piece: Piece) -> List<tui.Event> {
  // An extra Esc may be rxvt's Alt, but it may be the Esc key too, so it's left to the program.
  var events = List<tui.Event>()
  if piece.bytes is [0x1b, 0x1b, ..] { events.push(:key(:escape, :plain)) }

  rest = piece.bytes[piece.given..]
  if piece.pasted() is some(pasted) {
    events.push(:paste(pasted.utf8_lossy()))
  } else if piece.given > 0 and piece.bytes.size > 2 {
    // The terminal's reply is still a reply if a silence has ended its front.
    whole = keys_of(piece.bytes)
    events.append(
      if whole is [:answer(..)] {
        whole
      } else if is_xterm_key(piece.bytes) {
        [:unknown(rest)]
      } else {
        keys_of(rest)
      }
    )
  } else {
    events.append(keys_of(cutter.without_alt(rest)))
  }

  events
}

// Whether xterm sends these bytes for a special key, in any of its modes. Modifiers are 2 to 16.
fn is_xterm_key(bytes: [u8]) -> Bool {
  [0x1b, '[' | 'O', .., last] = bytes else return false
  middle = bytes[2..bytes.size - 1]
  if middle.is_empty() {
    return (if bytes[1] == '[' { "ABCDEFHZ" } else { "ABCDEFHPQRS" }).has(last)
  }

  match middle.split(';').map(digits => digits.parse_digits(10) else 0) {
    [1, 2..=16] if last != '~' => "ABCDEFHPQRS".has(last)
    [1..=8 | 11..=34] | [1..=8 | 11..=34, 2..=16] | [27, 2..=16, _] =>
      bytes[1] == '[' and last == '~'
    else => false
  }
}

// Whether these bytes are likelier to be Esc and some typing, as in vim, than the special key or
// the report that some terminal sends in this way. Naming them would change or lose them.
fn is_likely_typing(bytes: [u8]) -> Bool {
  match bytes {
    [0x1b, '[', last] => not "ABCDFHZ".bytes.has(last)
    [0x1b, 'O', last] => not "ABCDFHPQRS".bytes.has(last)
    [0x1b, '[', '0'..='9' | '[' | '<', ..] | [0x1b, 'O', '1', ';', '1'..='9', ..] => false
    [0x1b, '[' | 'O', _, ..] => true
    else => false
  }
}

fn keys_of(bytes: [u8]) -> List<tui.Event> {
  if bytes == link_check.reply { return [:answer(0, 0)] }  // The parser would take it for F3.
  if is_likely_typing(bytes) { return [:unknown(bytes)] }
  var parser = tui.InputParser.new(system.no_limit), events = List<tui.Event>()
  parser.push(bytes)
  parser.flush()
  while parser.next() is some(event) { events.push(event) }

  // xterm's Meta is parsed as Super, for which a pane would send the program nothing.
  if events is [:key(_, mods)] and mods.has_super { [:unknown(bytes)] } else { events }
}
