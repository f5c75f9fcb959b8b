// Attaches people with the real client, types at their terminals and reads their screens.
import extra/tui
import server/scenarios { HostProcess, start_command }
import ./session { wait, with_options }

pub const menu = "\u{1d}"
pub const ctrl_c = "\u{3}"
pub const clear_line = "\u{5}\u{15}"  // This is what Ctrl-] s types.
pub const paste_start = "\u{1b}[200~"
pub const paste_end = "\u{1b}[201~"

pub fn pasted(text: Str) -> Text { paste_start + text + paste_end }

// Attaches the real client, on a terminal of its own.
pub fn attach_as(name: Str) -> HostProcess {
  client = start_command("attach s {name}", has_terminal: true)
  wait(200ms)
  client
}

pub fn press(client: HostProcess, keys: Str) {
  client.type_text(keys)
  wait(200ms)
}

pub fn type_and_pass(client: HostProcess, keys: Str) {
  press(client, "{keys}{menu}p")
  wait(500ms)
}

pub fn screen_of(client: HostProcess) -> Text {
  var pane = tui.Pane.new(80, 24, 0)
  _ = pane.push(client.terminal_output().bytes)
  pane.frame(0).text()
}

// Runs a scene in which ann's turn of 60s has just begun, and bob is waiting.
pub fn with_ann_and_bob(scene: fn(HostProcess, HostProcess)) { with_pair("--turn 60s", scene) }

pub fn with_pair(options: Str, scene: fn(HostProcess, HostProcess)) {
  with_options(options, [:stdout("\u{1b}[?2004h"), :read_to_end], _ => {
    ann = attach_as("ann")
    bob = attach_as("bob")
    press(ann, "{menu}r")
    press(bob, "{menu}r")
    scene(ann, bob)
  })
}

// Runs a scene in which ann has typed these keys and passed, and bob's turn has begun.
pub fn after_ann_types(keys: Str, scene: fn(HostProcess, HostProcess)) {
  with_ann_and_bob((ann, bob) => {
    type_and_pass(ann, keys)
    scene(ann, bob)
  })
}
