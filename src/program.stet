// Starts the shared program on a pseudo-terminal.
import error
import exec
import system
import ./protocol { ScreenSize }

pub fn start(name: Setting, arguments: [Text], size: ScreenSize) -> exec.Child {
  options = exec.Start {
    input: :terminal,
    output: :terminal,
    error: :terminal,
    columns: size.columns,
    rows: size.rows,
    // The program talks to our emulator, whatever terminals the viewers have.
    settings: [exec.EnvVar { name: "TERM", value: "xterm-256color" }],
  }

  match exec.start(exec.any_program(name, arguments), options) {
    :started(child) => child
    :not_runnable => fail error.other("can't run {name}: it isn't a program")
    :failed(cause) => fail error.other("can't run {name}: {cause}")
  }
}

pub fn describe_end(end: exec.StopResult) -> Text? {
  match end {
    :exited(code) => "the program exited with code {code}"
    :killed(signal) => "the program was killed by signal {signal}"
    :gone => panic("nothing else waits for the program")
    :timed_out => none
  }
}
