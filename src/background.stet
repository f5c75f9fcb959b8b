// Starts a session's server as a process of its own, so that it outlives the host's connection.
import error
import exec
import streams
import system
import ./launch { Launch }

// The server prints this once viewers can attach.
pub const ready_line = "ptk: the session is ready"

// Returns once the server is ready, or fails with the reason that it gave.
pub fn start_server(folder: Path, launch: Launch) {
  options = exec.Start { output: :pipe, error: :same_as_output, group: :new_session }
  words = ["serve"] + launch.options() + ["--", exec.path_argument(folder)] + launch.command
  server = match exec.start_detached(exec.any_program("/proc/self/exe", words), options) {
    :started(child) => child
    :not_runnable => fail error.other("can't start the server")
    :failed(cause) => fail error.other("can't start the server: {cause}")
  }

  output = Exec.stream(server, :output) else panic("the output is a pipe")
  var lines = streams.LineReader.new(system.no_limit), complaint = "the server ended at once"
  while output.next_line(edit lines) {
    if lines.line() == ready_line.bytes { return }
    complaint = lines.line().utf8_lossy().trim_prefix("ptk: ")
  }

  fail error.other("{system.unquoted_line(complaint)}")
}
