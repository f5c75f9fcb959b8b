// Starts a session whose program is a script, and reads back what that got and what was logged.
import exec { Script, ScriptStep }
import json
import tasks
import server/scenarios { HostProcess, read_file, start_command }
import /src/journal
import /src/main { with_machine }

with scenarios

// These options are for tests in which people take turns typing on one line.
pub const unguarded = "--turn 60s --no-guard"

// Runs a scene beside a session in the folder s, whose program takes these steps.
pub fn with_session(steps: [ScriptStep], scene: fn(HostProcess)) {
  with_options("--turn 60s", steps, scene)
}

pub fn with_options(options: Str, steps: [ScriptStep], scene: fn(HostProcess)) {
  with_machine(() => {
    Exec.register("shell", Script { steps })
    session = start_command("serve {options} s shell")
    _ = tasks.sleep(100ms)
    scene(session)
  })
}

pub fn wait(time: Duration) { _ = tasks.sleep(time) }

pub fn numbered_lines(from: Int, to: Int) -> ScriptStep {
  var lines = ""
  for number in from..to { lines.add("line {number}\r\n") }
  :stdout(lines)
}

// Does what a program does at a password prompt, and after it.
pub fn set_echo(is_on: Bool) {
  var modes = exec.TerminalModes {}
  modes.set([:echo], is_on)
  Exec.terminal = modes
}

pub fn program_input() -> Text {
  _ = tasks.sleep(10ms)
  Exec.stdin_of(0)
}

// Returns the log's entries, without their times.
pub fn logged() -> List<Text> {
  (read_file("s/log.jsonl") else "").lines().map(line => {
    entry = json.decode<journal.Entry>(line)
    [entry.event.name, entry.name else "", entry.text else entry.owner else ""].join(" ").trim()
  })
}

pub fn times_logged(entry: Str) -> Int { logged().count(line => line == entry) }
