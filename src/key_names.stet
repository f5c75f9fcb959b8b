// Works out which key, paste or reply a piece of a terminal's bytes is. It uses no ports.
//
// An `unknown` event is typed as its bytes, which may be a special key that has no name here,
// ordinary keys that came right behind Esc, or the rest of a key that was cut.
import system
import extra/tui
import ./cutter { Piece }
import ./link_check

pub fn events_of(piece: Piece) -> List<tui.Event> {
  // An extra Esc may be rxvt's Alt, but it may be the Esc key too, so it's left to the program.
  var events = List<tui.Event>()
  if piece.bytes is [0x1b, 0x1b, ..] { events.push(:key(:escape, :plain)) }

  rest = piece.bytes[piece.given..]
  if piece.pasted() is some(pasted) {
    events.push(:paste(pasted.utf8_lossy()))
  } else if piece.given > 0 and piece.bytes.size > 2 {
    // The terminal's reply is still a reply if a silence has ended its front.
    whole = keys_of(piece.bytes)
    events.append(
      if whole is [:answer(..)] {
        whole
      } else if is_xterm_key(piece.bytes) {
        [rest_of_key(rest)]
      } else {
        keys_of(rest)
      }
    )
  } else {
    events.append(keys_of(cutter.without_alt(rest)))
  }

  events
}

// The rest of a special key whose front a silence ended. It's typed only if that front was.
fn rest_of_key(bytes: [u8]) -> tui.Event { :unknown(bytes) }

// Any other unknown event that can be typed begins with Esc.
pub fn is_rest_of_key(event: tui.Event) -> Bool {
  event is :unknown(bytes) and bytes is not [0x1b, ..]
}

// Whether xterm sends these bytes for a special key, in any of its modes. Modifiers are 2 to 16.
fn is_xterm_key(bytes: [u8]) -> Bool {
  [0x1b, '[' | 'O', .., last] = bytes else return false
  middle = bytes[2..bytes.size - 1]
  if middle.is_empty() {
    return (if bytes[1] == '[' { "ABCDEFHZ" } else { "ABCDEFHPQRS" }).has(last)
  }

  match middle.split(';').map(digits => digits.parse_digits(10) else 0) {
    [1, 2..=16] if last != '~' => "ABCDEFHPQRS".has(last)
    [1..=8 | 11..=34] | [1..=8 | 11..=34, 2..=16] | [27, 2..=16, _] =>
      bytes[1] == '[' and last == '~'
    else => false
  }
}

// Whether these bytes are likelier to be Esc and some typing, as in vim, than the special key or
// the report that some terminal sends in this way. Naming them would change or lose them.
fn is_likely_typing(bytes: [u8]) -> Bool {
  match bytes {
    [0x1b, '[', last] => not "ABCDFHZ".bytes.has(last)
    [0x1b, 'O', last] => not "ABCDFHPQRS".bytes.has(last)
    [0x1b, '[', '0'..='9' | '[' | '<', ..] | [0x1b, 'O', '1', ';', '1'..='9', ..] => false
    [0x1b, '[' | 'O', _, ..] => true
    else => false
  }
}

fn keys_of(bytes: [u8]) -> List<tui.Event> {
  if bytes == link_check.reply { return [:answer(0, 0)] }  // The parser would take it for F3.
  if is_likely_typing(bytes) { return [:unknown(bytes)] }
  var parser = tui.InputParser.new(system.no_limit), events = List<tui.Event>()
  parser.push(bytes)
  parser.flush()
  while parser.next() is some(event) { events.push(event) }

  // xterm's Meta is parsed as Super, for which a pane would send the program nothing.
  if events is [:key(_, mods)] and mods.has_super { [:unknown(bytes)] } else { events }
}
