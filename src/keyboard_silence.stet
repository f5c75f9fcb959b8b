// Times the silence after bytes such as Esc, which may be a key or just the front of a longer one.
part of keyboard

// What the bytes that are being held would be, if no more came.
type Front =
  | escape
  | typing     // It's Alt-[, Alt-O, or some keys that follow Esc and could spell a special key.
  | late_keys  // They came after a silence that ended Esc, Alt-[ or Alt-O.
  | fragment   // It's nothing that anybody types.

fn Keyboard.front(self) -> Front? {
  if not @cutter.is_mid_input() or @cutter.is_pasting() { return none }

  // Only the Esc has been sent, and what followed may be the rest of a key such as Page Up. It
  // waits as Alt-[ does, since a second short silence would otherwise turn that rest into typing.
  if @cutter.given == 1 and @cutter.front is [0x1b, '[', '1'..='9', ..] { return :typing }
  if @cutter.given > 0 { return :late_keys }
  match cutter.without_alt(@cutter.front) {
    [0x1b] => :escape
    [0x1b, '[', '0'..='9', ..] => :fragment
    [0x1b, '[' | 'O', ..] => :typing
    else => :fragment
  }
}

// How long a silence it takes to end a key, or none if only the next byte does. Once the front of
// a special key has gone to the program, a handover would cut off the rest, so the wait is longer
// when one is near. Esc is pressed too often to wait for long.
table patience(front: Front, clock: TurnClock) -> Duration? {
  :escape    | :running(0..=2) or :overtime(0..=2) => 1s
  :escape    | _                                   => 50ms
  :typing    | :running(0..=15) or :overtime(_)    => none
  :typing    | _                                   => 1s
  :late_keys | _                                   => 50ms
  :fragment  | _                                   => none
}

// Returns when to stop waiting for the rest of a key. `clock` is that of this person's turn.
pub fn Keyboard.flush_at(self, clock: TurnClock) -> MonotonicTime? {
  @read_at + try patience(try @front(), clock)
}

// Returns a key such as Esc, once it's unlikely to be the start of a longer one.
pub fn Keyboard.read_silence(edit self, clock: TurnClock, now: MonotonicTime) -> List<Input> {
  spec held = old @cutter
  spec front = cutter.without_alt(held.front)

  claim every input in result { input.turn == held.began_in }
  claim if @cutter == held {
    result.is_empty()
  } else {
    last Cutter.give_up returned some(piece) and result == inputs_of(piece)
  }

  // No silence ends a paste, or a special key once its numbers have begun.
  claim if held.is_pasting() or (held.given == 0 and front is [0x1b, '[', '0'..='9', ..]) {
    @cutter == held
  }

  // Near a handover it only ends Esc, and in the last two seconds that takes a whole second.
  claim if @cutter != held and held.given == 0 and clock is :running(0..=15) | :overtime(_) {
    front == [0x1b] and if clock is :running(0..=2) | :overtime(0..=2) { now >= @read_at + 1s }
  }

  // Esc is never held for longer than that.
  claim if front == [0x1b] and now >= old @read_at + 1s { not @cutter.is_mid_input() }

  if @flush_at(clock) is some(time) and now >= time and @cutter.give_up() is some(piece) {
    return inputs_of(piece)
  }

  []
}
