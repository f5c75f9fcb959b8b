// Starts the shared program on a pseudo-terminal, and reads what it prints there.
import error
import exec
import net
import tasks
import ./goodbye { Goodbye }
import ./protocol { ScreenSize }

pub fn start(command: [Text], size: ScreenSize) -> exec.Child {
  require not command.is_empty()

  name = command[0]
  options = exec.Start {
    input: :terminal,
    output: :terminal,
    error: :terminal,
    columns: size.columns,
    rows: size.rows,
    settings: [
      // The program talks to our emulator, whatever terminals the viewers have.
      exec.EnvVar { name: "TERM", value: "xterm-256color" },
      exec.EnvVar { name: "PTK_SESSION", value: "1" },
    ],
  }

  match exec.start(exec.any_program(name, command[1..]), options) {
    :started(child) => child
    :not_runnable => fail error.other("can't run {name}: it isn't a program")
    :failed(cause) => fail error.other("can't run {name}: {cause}")
  }
}

// Waits for output, or returns none if the wait is canceled or nobody has the terminal open.
pub fn read_output(terminal: net.ConnId) -> List<u8>? {
  var bytes = List<u8>()
  if Net.read(terminal, edit bytes, 1 << 16) is :ok(_) { bytes } else { none }
}

// Waits for output from a terminal that may be closed for now, or returns none if it's canceled.
// Nothing announces that a terminal has been opened again, so this keeps trying.
pub fn wait_for_output(terminal: net.ConnId) -> List<u8>? {
  loop {
    if read_output(terminal) is some(bytes) { return bytes }
    if tasks.sleep(100ms) is not :woke { return none }
  }
}

// Returns none if the program is still running.
pub fn goodbye_for(end: exec.StopResult) -> Goodbye? {
  match end {
    :exited(code) => :program_exited(code)
    :killed(signal) => :program_killed(signal)
    :gone => panic("nothing else waits for the program")
    :timed_out => none
  }
}
