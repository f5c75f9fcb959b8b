// Notices the program's switches to and from the alternate screen, which a pane doesn't report.
// It reads the output as a pane does, and uses no ports.

const escape: u8 = 0x1b

// Stands for a mode's number that's garbled, or too large to be one.
const no_mode = 10_000

// How far the output has got into a sequence that could switch screens.
type Position =
  | outside
  | after_escape
  | after_bracket
  | in_modes(number: Int, names_screen: Bool)  // It has had `Esc [ ?` and some modes' numbers.

pub type ScreenWatch { pub readonly is_alternate: Bool = false, position: Position = :outside }

pub fn ScreenWatch.new() -> ScreenWatch { ScreenWatch {} }

// Reads output, which may be split anywhere. Returns whether it switched screens, even there and
// back.
pub fn ScreenWatch.push(edit self, bytes: [u8]) -> Bool {
  claim if @is_alternate != old @is_alternate { result }

  var has_switched = false, at = 0
  while at < bytes.size {
    if @position is :outside { at += bytes[at..].find(escape) else break }
    was_alternate = @is_alternate
    @position = @step(bytes[at])
    if @is_alternate != was_alternate { has_switched = true }
    at += 1
  }

  has_switched
}

// Acts on a byte, and returns the position after it.
fn ScreenWatch.step(edit self, byte: u8) -> Position {
  match (@position, byte) {
    (_, 0x1b) => :after_escape
    (_, 0x18 | 0x1a) => :outside             // These cancel a sequence.
    (position, 0..=0x1f | 0x7f) => position  // Other control characters don't disturb one.
    (:after_escape, '[') => :after_bracket
    (:after_escape, 'c') => @switch_to(is_alternate: false)  // It resets the terminal.
    (:after_bracket, '?') => :in_modes(0, false)
    (:in_modes(number, names_screen), '0'..='9') =>
      :in_modes(min(number * 10 + Int(byte - '0'), no_mode), names_screen)
    (:in_modes(number, names_screen), ';') => :in_modes(0, names_screen or is_screen_mode(number))
    (:in_modes(_, names_screen), ' '..='?') => :in_modes(no_mode, names_screen)
    (:in_modes(number, names_screen), 'h' | 'l') if names_screen or is_screen_mode(number) =>
      @switch_to(is_alternate: byte == 'h')
    else => :outside
  }
}

fn ScreenWatch.switch_to(edit self, is_alternate: Bool) -> Position {
  @is_alternate = is_alternate
  :outside
}

fn is_screen_mode(number: Int) -> Bool { number is 47 | 1047 | 1049 }
