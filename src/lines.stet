// Follows the line that's being typed, and whose it is. It can't see inside the program, so it goes
// by simple rules about the keys. It uses no ports, and knows people only by name.
import extra/tui
import ./protocol { Fate, Refusal }
import ./screen_watch { ScreenWatch }

// What a key or a paste does to a line.
pub type Stroke =
  | text(Text)  // These are printable characters.
  | backspace
  | clear      // Ctrl-U
  | enter      // Enter or Ctrl-J
  | interrupt  // Ctrl-C
  | command    // Ctrl-D, Ctrl-L or Ctrl-Z, which leave nothing on an empty line
  | other

// `keys` is what the program is sent for the event.
pub fn stroke_of(event: tui.Event, keys: [u8]) -> Stroke {
  match (event, keys) {
    (:paste(text), _) if is_printable(text) => :text(text)
    (:key(..), [0x7f]) => :backspace
    (:key(..), [0x15]) => :clear
    (:key(..), ['\r' | '\n']) => :enter
    (:key(..), [0x03]) => :interrupt
    (:key(..), [0x04 | 0x0c | 0x1a]) => :command
    (:key(..), _) if keys.utf8() is some(text) and is_printable(text) => :text(text)
    else => :other
  }
}

fn is_printable(text: Str) -> Bool { text.chars.all(char => not char.is_unsafe_to_print()) }

const max_kept_characters = 4000

// `text` is none if it isn't known. `was_hidden` is whether the log hid any of it as a password.
data Line { owner: Text, text: Text?, was_hidden: Bool = false }

pub type Lines {
  has_guard: Bool,
  screen: ScreenWatch,
  open: Line? = none,
  kept: Map<Text, Text> = Map(),  // This has the text of each owner's kept line.
}

pub fn Lines.new(has_guard: Bool) -> Lines { Lines { has_guard, screen: ScreenWatch.new() } }

// Returns whose line is open, if one is.
pub fn Lines.owner(self) -> Text? { @open?.owner }

// Returns whose line is guarded against the keys of `name`, if one is.
pub fn Lines.guarded_owner(self, name: Str) -> Text? {
  if @has_guard and not @screen.is_alternate and @owner() != name { @owner() } else { none }
}

// Makes the open line somebody else's, text and all.
pub fn Lines.hand_to(edit self, name: Str) {
  edit line = @open else panic("only an open line is continued")
  line.owner = name
}

// Closes the open line, and returns whether it was kept for its owner.
pub fn Lines.set_aside(edit self) -> Fate {
  line = @open.take() else panic("only an open line is set aside")
  text = line.text else return :not_kept
  if line.was_hidden or text.char_count() > max_kept_characters { return :not_kept }
  @kept[line.owner] = text
  :kept
}

// Returns the line that's kept for `name`, or fails with why it can't be brought back now.
pub fn Lines.kept_text(self, name: Str) -> Text {
  if @screen.is_alternate { fail Refusal.alternate_screen }
  if @open is not none { fail Refusal.line_open }
  @kept.get(name) else fail Refusal.nothing_kept
}

// Records that the line which was kept for `name` has gone to the program.
pub fn Lines.note_brought_back(edit self, name: Str, is_hidden: Bool) {
  text = @kept.swap_remove(name) else panic("only a kept line is brought back")
  @open = Line { owner: name, text, was_hidden: is_hidden }
}

pub fn Lines.note_output(edit self, bytes: [u8]) {
  if @screen.push(bytes) { @open = none }
}

// Records that a key or a paste from `name` has gone to the program.
pub fn Lines.note_input(edit self, name: Str, stroke: Stroke, is_hidden: Bool) {
  if stroke is :command and @open is none { return }
  var line = @open.take() else Line { owner: name, text: "" }
  line.owner = name
  if is_hidden { line.was_hidden = true }
  match stroke {
    :text(added) => if edit line.text is some(text) { text.add(added) }
    :backspace => if edit line.text is some(text) { _ = text.pop() }
    :clear => if edit line.text is some(text) { text.clear() }
    :enter | :interrupt => return
    :command | :other => line.text = none
  }

  if line.text != "" { @open = line }
}
