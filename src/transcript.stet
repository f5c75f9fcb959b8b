// Turns the session log into lines for people to read.
import time
import ./journal { Entry, Event }

// Keys are logged as they come, so this joins one turn's keys up to each Enter.
pub type Transcript { typing: Entry? = none }

pub fn Transcript.new() -> Transcript { Transcript {} }

// Returns the lines that this entry completes.
pub fn Transcript.add(edit self, take entry: Entry) -> Text {
  if edit @typing is some(earlier) and continues(earlier, entry) {
    if edit earlier.text is some(keys) { keys.add(entry.text else "") }
    return ""
  }

  lines = @finish()
  if entry.event is not :typed | :typed_hidden { return lines + describe(entry) }
  @typing = entry
  lines
}

pub fn Transcript.finish(edit self) -> Text { @typing.take().map(entry => describe(entry)) else "" }

fn continues(earlier: Entry, entry: Entry) -> Bool {
  // One person's keys are never shown as another's.
  claim if result { earlier.name == entry.name and earlier.turn == entry.turn }

  is_line_ended = earlier.text is some(keys) and keys.ends_with("\r")
  earlier.event == entry.event
    and earlier.name == entry.name
    and earlier.turn == entry.turn
    and not is_line_ended
}

table phrase(event: Event) -> Str {
  :started       => "session started"
  :ended         => "session ended"
  :attached      => "attached"
  :left          => "left"
  :dropped       => "lost the connection"
  :grace_expired => "didn't come back in time"
  :requested     => "asked for a turn"
  :withdrew      => "left the rotation"
  :passed        => "passed"
  :turn_began    => "got the keyboard"
  :turn_expired  => "ran out of time"
  :typed         => "typed"
  :typed_hidden  => "typed a password, which wasn't logged"
  :discarded     => "sent keys too late, which were discarded"
  :refused       => "had keys refused, to guard"
  :continued     => "continued"
  :set_aside     => "set aside"
  :went_idle     => "was idle for too long"
}

fn describe(entry: Entry) -> Text {
  var line = time.format(Moment.from_ms(entry.at.ms())) + "  "
  if entry.name is some(name) { line.add("{visible(name)} ") }
  if entry.turn is some(turn) { line.add("(turn {turn}) ") }
  line.add(phrase(entry.event))
  if entry.owner is some(owner) { line.add(" {visible(owner)}'s line") }
  if entry.text is some(text) { line.add(": {visible(text)}") }
  line + "\n"
}

// Spells out control characters, which would otherwise act on the reader's terminal.
fn visible(text: Str) -> Text {
  var shown = ""
  for char in text.chars {
    match Int(char) {
      9 => shown.add("<Tab>")
      13 => shown.add("<Enter>")
      27 => shown.add("<Esc>")
      127 => shown.add("<Backspace>")
      code if code < 32 => shown.add("<Ctrl-{Char(u8(code + 64))}>")
      code if char.is_unsafe_to_print() => shown.add("<U+{code.hex(4)}>")
      else => shown.push_char(char)
    }
  }

  shown
}

expect visible("é\u{3}\u{1b}[A\u{9b}\r") == "é<Ctrl-C><Esc>[A<U+009b><Enter>"

test "keys are joined up to Enter, and never across turns" {
  var transcript = Transcript.new(), shown = ""
  for (name, turn, text) in [("ann", 1, "l"), ("ann", 1, "s\r"), ("ann", 1, "c"), ("bob", 2, "d")] {
    shown.add(transcript.add(Entry { at: Moment.epoch(), event: :typed, name, turn, text }))
  }

  expect (shown + transcript.finish()).lines() == [
    "1970-01-01T00:00:00.000Z  ann (turn 1) typed: ls<Enter>",
    "1970-01-01T00:00:00.000Z  ann (turn 1) typed: c",
    "1970-01-01T00:00:00.000Z  bob (turn 2) typed: d",
  ]
}
