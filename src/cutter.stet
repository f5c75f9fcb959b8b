// Cuts a terminal's bytes into pieces, each of which is one key, paste or reply, and stamps each
// with the turn in which its first byte came. It doesn't say which key a piece is.

part cutter_rules

const escape: u8 = 0x1b
const menu_key: u8 = 0x1d
pub const ctrl_c: u8 = 0x03
const paste_start: [u8] = "\u{1b}[200~"
const paste_end: [u8] = "\u{1b}[201~"

// The first `given` bytes were in an earlier piece too, which a silence ended.
pub data Piece { bytes: List<u8>, given: Size, turn: Int? } where given < bytes.size

// `front` is the start of a key or a paste, which began in the turn `began_in`. Its first `given`
// bytes have been given out already, and are only kept in case the rest is still coming.
pub type Cutter {
  pub readonly front: List<u8> = [],
  pub readonly given: Size = 0,
  pub readonly began_in: Int? = none,
} where given <= front.size
  claim @front is not [0x1b, 0x1b, 0x1b, ..]
  claim if is_paste(@front) { @given < @front.size }

pub fn Cutter.new() -> Cutter { Cutter {} }

pub fn Cutter.is_mid_input(self) -> Bool { @given < @front.size }

pub fn Cutter.is_pasting(self) -> Bool { is_paste(@front) }

// Takes a byte that came in this turn, and returns the pieces that it ends.
pub fn Cutter.push(edit self, byte: u8, turn: Int?) -> List<Piece> {
  // No byte is lost, repeated or moved.
  claim result.flat_map(piece => piece.bytes[piece.given..]) + @front[@given..]
    == (old @front)[old @given..] + [byte]

  // Whatever began with this byte has this turn, and whatever began earlier keeps its own.
  claim every piece in result {
    is_stamped_right(piece.bytes, piece.turn, old self, byte, turn)
  }

  claim if not @front.is_empty() { is_stamped_right(@front, @began_in, old self, byte, turn) }

  var pieces = List<Piece>()
  if not @is_continued_by(byte) {
    if @take_front() is some(piece) { pieces.push(piece) }
    @began_in = turn
  }

  @front.push(byte)
  if is_whole(@front) and @take_front() is some(piece) { pieces.push(piece) }
  pieces
}

// A faster way to push bytes that can only be the middle of a paste. Returns whether they were.
pub fn Cutter.push_pasted(edit self, bytes: [u8]) -> Bool {
  claim @given == old @given and @began_in == old @began_in
  claim @front == if result { old @front + bytes } else { old @front }
  claim if result {
    (old self).is_pasting()
      and every size in 1..=bytes.size { not (old @front + bytes[..size]).ends_with(paste_end) }
  }

  if not @is_pasting() or bytes.has('~') { return false }
  @front.extend(bytes)
  true
}

// Stops waiting for the rest of a key, and returns what there is of it. A paste goes on waiting.
pub fn Cutter.give_up(edit self) -> Piece? {
  claim (result is not none) == ((old self).is_mid_input() and not (old self).is_pasting())
  claim if result is some(piece) {
    piece.bytes == old @front
      and piece.given == old @given
      and piece.turn == old @began_in
      and not @is_mid_input()
  } else {
    self == old self
  }

  if not @is_mid_input() or @is_pasting() { return none }
  piece = Piece { bytes: @front, given: @given, turn: @began_in }
  @front = copy without_alt(@front)
  @given = @front.size
  piece
}

// Stops waiting for the closing mark of a paste, and forgets what has come of it.
pub fn Cutter.abandon_paste(edit self) {
  claim if (old self).is_pasting() { @front.is_empty() } else { self == old self }

  if @is_pasting() { _ = @take_front() }
}

fn Cutter.take_front(edit self) -> Piece? {
  given = replace(edit @given, 0)
  bytes = replace(edit @front, [])
  if given < bytes.size { Piece { bytes, given, turn: @began_in } } else { none }
}

fn Cutter.is_continued_by(self, byte: u8) -> Bool {
  if @is_pasting() { return true }
  match without_alt(@front) {
    [] => false
    [0x1b] if @given > 0 => byte == '['  // Any other key after Esc mustn't be held up.
    [0x1b] if byte == menu_key => false  // It opens the menu even while Esc is being held.
    [0x1b] if byte == ctrl_c => false    // It gets past the guard, though Esc doesn't.
    [0x1b] => byte != escape or @front.size == 1
    [0x1b, '[' | 'O', ..] => ' ' <= byte <= '~'
    else => 0x80 <= byte < 0xc0  // It's the next byte of a character.
  }
}

fn is_whole(bytes: [u8]) -> Bool {
  if is_paste(bytes) { return bytes.ends_with(paste_end) }
  key = without_alt(bytes)
  match key {
    [] | [0x1b] | [0x1b, '[' | 'O'] => false
    [0x1b, '[', '['] => false  // The Linux console's F1 to F5 begin like this.
    [0x1b, '[' | 'O', ..] => not ('0' <= key[key.size - 1] <= '?')
    [0x1b, first, ..] => key.size > char_size(first)
    [first, ..] => key.size >= char_size(first)
  }
}

fn is_paste(bytes: [u8]) -> Bool { without_alt(bytes).starts_with(paste_start) }

// Returns what's between the marks, if this is a paste.
pub fn Piece.pasted(self) -> [u8]? {
  (try without_alt(@bytes).strip_prefix(paste_start)).strip_suffix(paste_end)
}

// Some terminals send Alt with a special key as an extra Esc in front of it.
pub fn without_alt(bytes: [u8]) -> [u8] {
  if bytes is [0x1b, 0x1b, ..] { bytes[1..] } else { bytes }
}

table char_size(first_byte: u8) -> Int {
  0xc2..=0xdf => 2
  0xe0..=0xef => 3
  0xf0..=0xf4 => 4
  else        => 1
}
