// The session log: log.jsonl in the session's folder, with one JSON object on each line.
import io
import json { Json }

pub type Event =
  | started
  | ended
  | attached
  | left
  | dropped
  | grace_expired
  | requested
  | withdrew
  | passed
  | turn_began
  | turn_expired
  | typed
  | typed_hidden
  | discarded
  | refused
  | continued
  | set_aside
  | went_idle

pub data Entry {
  at: Moment,
  event: Event,
  name: Text? = none,
  turn: Int? = none,
  text: Text? = none,   // The keys as the program got them, the command, or why the session ended.
  owner: Text? = none,  // Whose open line it's about.
}

pub Entry is Json { is_saved = true }

// An entry is read back as it was written.
claim every entry: Entry { json.try_decode<Entry>(json.encode(entry)) == entry }

pub fn path(folder: Path) -> Path { "{folder}/log.jsonl" }

// `unwritten` waits for the next flush that succeeds, so a full disk only delays those entries.
pub type Journal { path: Path, unwritten: Text = "" }

// Fails if the log can't be written. An earlier session's entries are kept.
pub fn Journal.open(folder: Path) -> Journal {
  journal = Journal { path: path(folder) }
  journal.append("")
  journal
}

pub fn Journal.note(
  edit self,
  event: Event,
  name: Str? = none,
  turn: Int? = none,
  text: Str? = none,
  owner: Str? = none,
) {
  claim last json.encode<Entry>(entry) returned line
    and entry == Entry { at: entry.at, event, name, turn, text, owner }
    and @unwritten == old @unwritten + line + "\n"

  @unwritten.add(json.encode(Entry { at: Clock.now(), event, name, turn, text, owner }) + "\n")
}

// Writes an input to the log now, or fails and forgets it. A password's keys are left out.
// If the keys set somebody's line aside, `owner` is whose, and that's logged with them or not at
// all.
pub fn Journal.record_input(
  edit self,
  name: Str,
  turn: Int,
  keys: [u8],
  is_hidden: Bool,
  owner: Str?,
) {
  claim if succeeds { io.Appender.add returned _ }

  // The log's new last line has this name, this turn and these keys.
  claim if succeeds {
    last json.encode<Entry>(entry) returned line
      and entry.name == name
      and entry.turn == turn
      and entry.event == (if is_hidden { :typed_hidden } else { :typed })
      and entry.text == (if is_hidden { none } else { keys.utf8_lossy() })
      and last io.Appender.add(_, added) returned _
      and if owner is some(whose) {
        last choice_line(event, chooser, chosen_in, named) returned choice
          and event is :set_aside
          and chooser == name
          and chosen_in == turn
          and named == whose
          and added == (old @unwritten + choice + line + "\n").bytes
      } else {
        added == (old @unwritten + line + "\n").bytes
      }
  }

  // Keys that weren't typed are never logged later, and no other entry is lost or repeated.
  claim @unwritten == if succeeds { "" } else { old @unwritten }

  choice: Text = if owner is some(whose) { choice_line(:set_aside, name, turn, whose) } else { "" }
  entry = Entry {
    at: Clock.now(),
    event: if is_hidden { :typed_hidden } else { :typed },
    name,
    turn,
    text: if is_hidden { none } else { keys.utf8_lossy() },
  }

  @append(@unwritten + choice + json.encode(entry) + "\n")
  @unwritten.clear()
}

// Writes to the log now that `name` has continued the line of `owner`, or fails and forgets it.
pub fn Journal.record_continuing(edit self, name: Str, turn: Int, owner: Str) {
  claim if succeeds { io.Appender.add returned _ }
  claim @unwritten == if succeeds { "" } else { old @unwritten }

  @append(@unwritten + choice_line(:continued, name, turn, owner))
  @unwritten.clear()
}

fn choice_line(event: Event, name: Str, turn: Int, owner: Str) -> Text {
  json.encode(Entry { at: Clock.now(), event, name, turn, owner }) + "\n"
}

pub fn Journal.flush(edit self) {
  claim @unwritten == if succeeds { "" } else { old @unwritten }
  claim if succeeds and not (old @unwritten).is_empty() {
    last io.Appender.add(_, added) returned _ and added == (old @unwritten).bytes
  }

  if @unwritten.is_empty() { return }
  @append(@unwritten)
  @unwritten.clear()
}

// Only the end of a session syncs the log, since a sync for each key would make typing lag.
pub fn Journal.close(edit self) {
  @flush()
  io.sync(@path)
}

fn Journal.append(self, lines: Str) {
  var log = io.open_appender(@path, wait: 0s)
  is_torn = log.size > 0 and log.file.read_exact(log.size - 1, 1) != ['\n']
  if is_torn { log.add("\n") }
  log.add(lines)
}
