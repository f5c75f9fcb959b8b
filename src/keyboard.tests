table Sample | sent: Str {
  letter     | "a"
  emoji      | "🎹"
  arrow      | "\u{1b}[1;5A"
  alt        | "\u{1b}b"
  function   | "\u{1b}OP"
  alt_emoji  | "\u{1b}🎹"
  esc_arrow  | "\u{1b}\u{1b}[A"
  console_f2 | "\u{1b}[[B"
  rxvt_ins   | "\u{1b}[2$"
  paste      | "\u{1b}[200~ls\r\u{1d}d\u{1b}[201~"
}

fn Sample.events(self) -> List<tui.Event> {
  match self {
    :letter => [:key(:char('a'), :plain)]
    :emoji => [:key(:char('🎹'), :plain)]
    :arrow => [:key(:up, :ctrl)]
    :alt => [:key(:char('b'), :alt)]
    :function => [:key(:function(1), :plain)]
    :alt_emoji => [:key(:char('🎹'), :alt)]
    :esc_arrow => [:key(:escape, :plain), :key(:up, :plain)]
    :console_f2 => [:key(:function(2), :plain)]
    :rxvt_ins => [:key(:insert, :shift)]
    :paste => [:paste("ls\r\u{1d}d")]
  }
}

test "however reads and turns cut them, inputs are whole and have their first byte's turn" (
  samples: List<Sample>,
  reads: List<(u8, Int?)>,
) {
  bytes = samples.map(sample => sample.sent).join("").bytes
  var keyboard = Keyboard.new(), inputs = List<Input>(), turn_of_byte = List<Int?>()
  for (size, turn) in reads + [(255, none)] {
    piece = bytes[turn_of_byte.size..].first_items(if size == 255 { bytes.size } else { size % 8 })
    _ = keyboard.set_turn(turn, false, Clock.monotonic())
    inputs.append(keyboard.read(piece, Clock.monotonic()))
    turn_of_byte.grow_by(piece.size, turn)
  }

  var start = 0, expected = List<Input>()
  for sample in samples {
    for event in sample.events() { expected.push(Input { event, turn: turn_of_byte[start] }) }
    start += sample.sent.size
  }

  expect inputs == expected
}

test "Esc arrives after a silence, but no silence ends a paste" {
  var keyboard = Keyboard.new()
  now = Clock.monotonic()
  _ = keyboard.set_turn(1, false, now)
  expect keyboard.read("\u{1b}", now) == [] and keyboard.unfinished_turn() == 1
  expect keyboard.read_silence(:unlimited, now + 50ms)
    == [Input { event: :key(:escape, :plain), turn: 1 }]
  expect keyboard.read("\u{1b}[200~ls", now) == []
    and keyboard.read_silence(:unlimited, now + 1h) == []
  expect keyboard.unfinished_turn() == 1
}

test "a paste is one paste, of its first byte's turn, even if a silence ends its opening mark" {
  var keyboard = Keyboard.new()
  now = Clock.monotonic()
  cut = each(1..6)
  _ = keyboard.set_turn(1, false, now)
  _ = keyboard.read(Sample.paste.sent[..cut], now)
  early = keyboard.read_silence(:unlimited, now + 1h)
  expect early.size == if cut <= 2 { 1 } else { 0 }  // Esc and Alt-[ are keys too.
  _ = keyboard.set_turn(3, false, now + 1h)
  inputs = keyboard.read(Sample.paste.sent[cut..], now + 1h)
  expect inputs == [Input { event: Sample.paste.events()[0], turn: 1 }]
}

test "Esc is still a key if a paste or the terminal's reply comes right behind it" {
  (sent, event) =
    each((Sample.paste.sent, Sample.paste.events()[0]), ("\u{1b}[5;7R", :answer(6, 4)))
  var keyboard = Keyboard.new()
  events = keyboard.read("\u{1b}{sent}", Clock.monotonic()).map(input => input.event)
  expect events == [:key(:escape, :plain), event]
}

// Returns what a program gets for these bytes, if it uses the arrows' other form, as vim does.
fn typed_by(bytes: [u8], pane: tui.Pane) -> List<u8> {
  var keyboard = Keyboard.new()
  keyboard.read(concat([bytes, "\r"]), Clock.monotonic()).flat_map(input => match input.event {
    :unknown(raw) => raw
    else => pane.encode_event(input.event, 0, 0)
  })
}

test "Esc and any keys behind it are typed as they came, unless they spell a special key" {
  set_time_limit(120s)
  var pane = tui.Pane.new(80, 24, 0)
  _ = pane.push("\u{1b}[?1h")
  front = each("\u{1b}", "\u{1b}\u{1b}", "\u{1b}O", "\u{1b}[", "\u{1b}P", "\u{1b}]", "\u{1b}_")
  for first in 0..128 {
    for second in "\r\u{1b} 1;?ADMPadhu~".bytes {
      sent = concat([front.bytes, [u8(first), second]])
      if not spells_special_key(sent) { expect typed_by(sent, pane) == concat([sent, "\r"]) }
    }
  }
}

// These are sent in the form that the program has asked for.
fn spells_special_key(sent: [u8]) -> Bool {
  sent is [0x1b, '[', 'A'..='D' | 'F' | 'H', ..]
    | [0x1b, '[', '[', 'A'..='E']
    | [0x1b, '[', '0'..='9', _]
    | [0x1b, 0x1b, '[', 'A'..='D']
}

fn xterm_keys() -> List<Text> {
  var keys: List<Text> = []
  for letter in "ABCDEFHZ".chars { keys.push("\u{1b}[{letter}") }
  for letter in "PQRS".chars { keys.push("\u{1b}O{letter}") }
  for modifiers in 1..=16 {
    suffix = if modifiers == 1 { "" } else { ";{modifiers}" }
    for number in [2, 3, 5, 6] + List.filled_by(20, at => 15 + at) {
      keys.push("\u{1b}[{number}{suffix}~")
    }

    if modifiers == 1 { continue }
    for letter in "ABCDEFHPQRS".chars { keys.push("\u{1b}[1{suffix}{letter}") }
  }

  keys
}

test "each of xterm's special keys is typed as it came, with any modifiers, and so is Esc before it" {
  pane = tui.Pane.new(80, 24, 0)
  front = each("", "\u{1b}", "\u{1b}\u{1b}", "a\u{1b}")
  for key in xterm_keys() {
    expect typed_by(front + key, pane).utf8_lossy() == front + key + "\r"
  }
}

test "a key that may be the front of a longer one waits longer near a handover" {
  (sent, clock, wait): (Str, TurnClock, Duration?) = each(
    ("\u{1b}", :running(3), 50ms),
    ("\u{1b}", :overtime(3), 50ms),
    ("\u{1b}", :running(2), 1s),
    ("\u{1b}", :overtime(2), 1s),
    ("\u{1b}[", :unlimited, 1s),
    ("\u{1b}O", :running(16), 1s),
    ("\u{1b}O1", :running(16), 1s),
    ("\u{1b}[", :running(15), none),
    ("\u{1b}O", :overtime(20), none),
    ("\u{1b}[1;", :unlimited, none),
  )

  var keyboard = Keyboard.new()
  now = Clock.monotonic()
  expect keyboard.read(sent, now) == []
  expect keyboard.read_silence(clock, now + (wait else 1h) - 1ms) == []
  expect keyboard.read_silence(clock, now + (wait else 24h)).size
    == if wait is none { 0 } else { 1 }
}

// These are only sent in some of xterm's modes.
const other_xterm_keys: List<Text> = [
  "\u{1b}[1~",
  "\u{1b}[1;5~",
  "\u{1b}[4~",
  "\u{1b}[11~",
  "\u{1b}[27;2;13~",
]

// Returns the events for reads that follow a key, with a long silence before and after each.
fn events_after(key: Str, reads: [Text]) -> List<tui.Event> {
  var keyboard = Keyboard.new(), inputs = List<Input>()
  now = Clock.monotonic()
  _ = keyboard.read(key, now)
  _ = keyboard.read_silence(:unlimited, now + 3s)
  for bytes in reads {
    inputs.append(keyboard.read(bytes, now))
    inputs.append(keyboard.read_silence(:unlimited, now + 3s))
  }

  inputs.map(input => input.event)
}

test "what comes after a silence is ordinary keys, unless it spells the rest of a special key" {
  set_time_limit(120s)
  (key, opening) = each(("\u{1b}", "["), ("\u{1b}[", ""), ("\u{1b}O", ""))
  middle =
    each("", "0", "1", "5", "9", "20", "99", "1;", "1;5", "3;5", "1;99", "1;2;3", "[", "<", "?")
  special_keys = xterm_keys() + other_xterm_keys
  for last in u8(' ')..='~' {
    typed = "{opening}{middle}{Char(last)}"
    sent = key + typed

    // Some keys have a form with O too, and the terminal's reply isn't typing either.
    is_other_form = key.ends_with("O") and last != '~' and special_keys.has("\u{1b}[{typed}")
    if special_keys.has(sent) or is_other_form or sent == "\u{1b}[3;5R" { continue }
    expected = typed.char_list().map(char => tui.Event.key(:char(char), :plain))
    expect events_after(key, [typed]) == expected
    expect events_after(key, typed.char_list().map(char => "{char}")) == expected
  }
}

test "the rest of each of xterm's special keys is known as that, after its Esc or its Esc [" {
  for key in (xterm_keys() + other_xterm_keys).filter(key => key.starts_with("\u{1b}[")) {
    for cut in 1..=2 {
      expect events_after(key[..cut], [key[cut..]]) == [:unknown(key.bytes[cut..])]
    }
  }
}
