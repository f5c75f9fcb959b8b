// Starts the shared program on a pseudo-terminal.
import error
import exec
import ./protocol { ScreenSize }

pub fn start(command: [Text], size: ScreenSize) -> exec.Child {
  require not command.is_empty()

  name = command[0]
  options = exec.Start {
    input: :terminal,
    output: :terminal,
    error: :terminal,
    columns: size.columns,
    rows: size.rows,
    settings: [
      // The program talks to our emulator, whatever terminals the viewers have.
      exec.EnvVar { name: "TERM", value: "xterm-256color" },
      exec.EnvVar { name: "PTK_SESSION", value: "1" },
    ],
  }

  match exec.start(exec.any_program(name, command[1..]), options) {
    :started(child) => child
    :not_runnable => fail error.other("can't run {name}: it isn't a program")
    :failed(cause) => fail error.other("can't run {name}: {cause}")
  }
}

pub fn describe_end(end: exec.StopResult) -> Text? {
  match end {
    :exited(code) => "the program exited with code {code}"
    :killed(signal) => "the program was killed by signal {signal}"
    :gone => panic("nothing else waits for the program")
    :timed_out => none
  }
}
