// Follows the line that's being typed, and whose it is. It can't see inside the program, so it goes
// by simple rules about the keys. It uses no ports, and knows people only by name.
import extra/tui
import ./cutter { ctrl_c }
import ./protocol { Fate, Refusal }
import ./screen_watch { ScreenWatch }

// What a key or a paste does to a line.
pub type Stroke =
  | text(Text)  // These are printable characters.
  | backspace
  | clear      // Ctrl-U
  | enter      // Enter or Ctrl-J
  | interrupt  // Ctrl-C
  | command    // Ctrl-D, Ctrl-L or Ctrl-Z, which leave nothing on an empty line
  | other

// `keys` is what the program is sent for the event.
pub fn stroke_of(event: tui.Event, keys: [u8]) -> Stroke {
  claim if result is :text(text) { is_inert(text) }
  claim (result is :enter) == (event is :key(..) and (keys == [0x0d] or keys == [0x0a]))
  claim (result is :interrupt) == (event is :key(..) and keys == [0x03])

  match (event, keys) {
    (:paste(text), _) if is_printable(text) => :text(text)
    (:key(..), [0x7f]) => :backspace
    (:key(..), [0x15]) => :clear
    (:key(..), ['\r' | '\n']) => :enter
    (:key(..), [byte]) if byte == ctrl_c => :interrupt
    (:key(..), [0x04 | 0x0c | 0x1a]) => :command
    (:key(..), _) if keys.utf8() is some(text) and is_printable(text) => :text(text)
    else => :other
  }
}

// Whether it ends a line with the usual key, after which a handover needs only the shorter pause.
// Shift-Enter, Ctrl-M and Ctrl-Shift-C send the same bytes, but a few terminals tell them apart.
pub fn is_clean_end(event: tui.Event, keys: [u8]) -> Bool {
  is_usual_key = event is :key(_, :plain) | :key(:char('a'..='l' | 'n'..='z'), :ctrl)
  is_usual_key and stroke_of(event, keys) is :enter | :interrupt
}

fn is_printable(text: Str) -> Bool { text.chars.all(char => not char.is_unsafe_to_print()) }

// Whether it has no control character, so that typing it can't end a line or edit one.
spec fn is_inert(text: Str) -> Bool {
  every byte in text.bytes { byte >= 0x20 and byte != 0x7f }
}

const max_kept_characters = 4000

// `text` is none if it isn't known. `was_hidden` is whether the log hid any of it as a password.
data Line { owner: Text, text: Text?, was_hidden: Bool = false }

pub type Lines {
  has_guard: Bool,
  pub readonly screen: ScreenWatch,
  open: Line? = none,
  pub readonly kept: Map<Text, Text> = Map(),  // This has the text of each owner's kept line.
}
  // A line whose known text is empty is closed, and nothing that's known or kept could run itself.
  claim if @open?.text is some(text) { not text.is_empty() and is_inert(text) }
  claim every _, text in @kept { not text.is_empty() and is_inert(text) }
  // Nothing else keeps a line, changes a kept one or loses it.
  claim every pub method except [set_aside, note_brought_back] { identical(@kept, old @kept) }
  claim every pub method { @has_guard == old @has_guard }

pub fn Lines.new(has_guard: Bool) -> Lines { Lines { has_guard, screen: ScreenWatch.new() } }

// Returns whose line is open, if one is.
pub fn Lines.owner(self) -> Text? { @open?.owner }

// Whether a line is open that has had a key whose effect on its text can't be known.
pub fn Lines.is_unknown(self) -> Bool {
  claim result == (@open is some(line) and line.text is none)

  @open is not none and @open?.text is none
}

// Returns whose line is guarded against the keys of `name`, if one is.
pub fn Lines.guarded_owner(self, name: Str) -> Text? {
  claim (result is not none)
    == (@has_guard and not @screen.is_alternate and @open is some(line) and line.owner != name)
  claim if result is some(owner) { @open?.owner == owner }

  if @has_guard and not @screen.is_alternate and @owner() != name { @owner() } else { none }
}

// Makes the open line somebody else's, text and all.
pub fn Lines.hand_to(edit self, name: Str) {
  claim old @open is some(before) and @open == Line { ..before, owner: name }

  edit line = @open else panic("only an open line is continued")
  line.owner = name
}

// Closes the open line, and returns whether it was kept for its owner.
pub fn Lines.set_aside(edit self) -> Fate {
  claim @open is none
  claim old @open is some(line)
    and (result is :kept)
      == (line.text is some(text) and text.char_count() <= 4000 and not line.was_hidden)

  // It's kept as it was, for its owner, and nobody else's kept line changes.
  claim every name: Text {
    if result is :kept and (old @open)?.owner == name {
      @kept.get(name) == (old @open)?.text
    } else {
      @kept.get(name) == (old @kept).get(name)
    }
  }

  line = @open.take() else panic("only an open line is set aside")
  text = line.text else return :not_kept
  if line.was_hidden or text.char_count() > max_kept_characters { return :not_kept }
  @kept[line.owner] = text
  :kept
}

// Returns the line that's kept for `name`, or fails with why it can't be brought back now.
pub fn Lines.kept_text(self, name: Str) -> Text {
  claim succeeds == (not @screen.is_alternate and @open is none and @kept.has(name))
  claim if succeeds { @kept.get(name) == result and is_inert(result) }

  if @screen.is_alternate { fail Refusal.alternate_screen }
  if @open is not none { fail Refusal.line_open }
  @kept.get(name) else fail Refusal.nothing_kept
}

// Records that the line which was kept for `name` has gone to the program.
pub fn Lines.note_brought_back(edit self, name: Str, is_hidden: Bool) {
  claim @open == Line { owner: name, text: (old @kept).get(name), was_hidden: is_hidden }
  claim every other: Text {
    @kept.get(other) == if other == name { none } else { (old @kept).get(other) }
  }

  text = @kept.swap_remove(name) else panic("only a kept line is brought back")
  @open = Line { owner: name, text, was_hidden: is_hidden }
}

pub fn Lines.note_output(edit self, bytes: [u8]) {
  claim last ScreenWatch.push returned has_switched
    and @open == if has_switched { none } else { old @open }

  if @screen.push(bytes) { @open = none }
}

// Records that a key or a paste from `name` has gone to the program.
pub fn Lines.note_input(edit self, name: Str, stroke: Stroke, is_hidden: Bool) {
  proved require @guarded_owner(name) is none
  proved require if stroke is :text(added) { is_inert(added) }

  claim if @open is some(line) { line.owner == name }
  claim if stroke is :enter | :interrupt { @open is none }

  // A line that may have something on it is never taken to be empty.
  claim if stroke is :other or (stroke is :text(added) and not added.is_empty()) {
    @open is not none
  }

  claim if old @open is some(before) and before.text is none and stroke is not :enter | :interrupt {
    @open is some(line) and line.text is none
  }

  // No later key makes a password fit to keep.
  claim if @open is some(line) and (is_hidden or (old @open)?.was_hidden == true) {
    line.was_hidden
  }

  if stroke is :command and @open is none { return }
  var line = @open.take() else Line { owner: name, text: "" }
  line.owner = name
  if is_hidden { line.was_hidden = true }
  match stroke {
    :text(added) => if edit line.text is some(text) { text.add(added) }
    :backspace => if edit line.text is some(text) { _ = text.pop() }
    :clear => if edit line.text is some(text) { text.clear() }
    :enter | :interrupt => return
    :command | :other => line.text = none
  }

  if line.text != "" { @open = line }
}
