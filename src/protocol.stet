// What a session's server and its viewers say to each other. Each message is a line of JSON.
import error
import json { Json }
import streams
import system
import unicode
import extra/tui
import ./goodbye { Goodbye }
import ./spot { Resizes, Spot }

// Both sides keep the same number, so that their copies of the screen stay alike.
pub const scrollback_lines = 2000

pub type Name = Text where is_name(it), "has to be one word of up to 20 characters"

fn is_name(text: Str) -> Bool {
  1 <= text.char_count() <= 20
    and text.chars.all(char => unicode.is_printable(char) and not char.is_space())
}

// The shared screen's size. Below this range a resize would shred everyone's scrollback.
pub data ScreenSize { columns: Columns, rows: Rows }
type Columns = Int where 20 <= it <= 1000
type Rows = Int where 5 <= it <= 1000

pub fn ScreenSize.nearest(columns: Int, rows: Int) -> ScreenSize {
  ScreenSize { columns: columns.clamp(20, 1000), rows: rows.clamp(5, 1000) }
}

pub type ToServer =
  | hello(name: Name, room: ScreenSize)
  | resize(room: ScreenSize)
  | alive      // The terminal has sent something, and is one that answers queries.
  | active     // A key or a paste has come, or part of one, whatever it's for.
  | caught_up  // No key that was pressed before the idle countdown reached 0 is still on its way.
  | request
  | pass(turn: Int)
  | withdraw
  | leave  // A connection that closes without this has dropped, and gets the grace period.
  | keys(turn: Int, events: List<tui.Event>)  // An event is a whole key or a whole paste.
  | choose(turn: Int, choice: Choice)
  | mid_input(turn: Int, is_mid_input: Bool)
  | point(Spot?)
  | stop

// What the holder can do about a half-typed line.
pub type Choice = continue_line | set_aside | bring_back

pub type ToViewer =
  | snapshot(Snapshot)
  | output(List<u8>)
  | status(Status)
  | refused(Refusal)
  | went_idle  // That's why this person's turn has just ended.
  | goodbye(Goodbye)

// `top_line` is the number of the screen's top row among all the lines that the program has shown.
pub data Snapshot { size: ScreenSize, resizes: Resizes, top_line: Size, bytes: List<u8> }

pub data Status {
  turn: TurnStatus? = none,
  waiting: List<Text> = [],  // These are in the order of their turns.
  watching: List<Text> = [],
  away: List<Text> = [],
  lost_place: List<Text> = [],  // Their links were silent for longer than the grace period.
  open_line: OpenLine? = none,
  set_aside: Fate? = none,  // What became of the holder's own line, if that was set aside.
  pointers: List<Pointer> = [],
  has_idle_limit: Bool = false,
}

// `is_guarded` is whether it's guarded against the holder's keys, and `is_known` is about its text.
pub data OpenLine { owner: Text, is_guarded: Bool, is_known: Bool }

pub type Fate = kept | not_kept

// Each viewer only shows it while its spot is in place.
pub data Pointer { name: Text, spot: Spot }

// `idle_countdown` is the seconds that an idle holder has left, from halfway on.
pub data TurnStatus { number: Int, holder: Text, clock: TurnClock, idle_countdown: Int? = none }

// A turn is unlimited while nobody is waiting. The numbers are the seconds that are left.
pub type TurnClock = unlimited | running(Int) | overtime(Int)

pub type Refusal =
  | late_keys
  | guarded
  | log_failed
  | not_holder
  | nobody_waiting
  | choice_out_of_turn
  | choice_not_logged
  | no_guard
  | unknown_line
  | alternate_screen
  | line_open
  | nothing_kept

pub ToServer is Json
pub ToViewer is Json

pub fn encode<T: Json>(message: T) -> Text { json.encode(message) + "\n" }

// Collects what a connection receives, and gives it back as whole messages.
pub type Inbox { lines: streams.LineReader, unread: List<u8> = [] }

pub fn Inbox.new() -> Inbox { Inbox { lines: streams.LineReader.new(system.no_limit) } }

pub fn Inbox.push(edit self, bytes: [u8]) { @unread.extend(bytes) }

pub fn Inbox.next<T: Json + Owned>(edit self) -> T? {
  has_line = @lines.next_from_buffer(edit @unread, false) catch _ { panic("lines have no limit") }
  if not has_line { return none }
  json.decode<T>(@lines.line()) catch _ { fail error.other("got a message that makes no sense") }
}

test "messages arrive whole, however the reads are split" (sent: List<ToServer>, read_size: u8) {
  var inbox = Inbox.new(), received = List<ToServer>()
  wire = sent.map(message => encode(message)).join("")
  for piece in wire.bytes.chunks(Int(read_size) + 1) {
    inbox.push(piece)
    while inbox.next<ToServer>() is some(message) { received.push(message) }
  }

  expect received == sent
}

expect is_name("Zoë") and not is_name("") and not is_name("a b") and not is_name("a\u{1b}[2J")
