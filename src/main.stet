// The command line of ptk, which is short for Pass the Keyboard.
import cli
import error
import io
import json
import sockets
import system
import unix
import ./background
import ./client
import ./folder
import ./journal
import ./launch { Launch }
import ./protocol { Inbox, Name, ToServer, ToViewer }
import ./server
import ./transcript { Transcript }

// Shares one terminal session among teammates, who take turns at the keyboard.
type Action =
  | host(folder: cli.File, name: Name, Launch)  // start a session, and take the first turn
  | attach(folder: cli.File, name: Name)  // join a session, as a watcher at first
  | serve(folder: cli.File, Launch)  // run a session in the foreground, without attaching
  | log(folder: cli.File)  // show who typed what
  | stop(folder: cli.File)  // hang up on a session's program, and end the session

Action is cli.Cli

fn check_terminal() {
  if not Terminal.is_terminal(:input) or not Terminal.is_terminal(:output) {
    fail error.other("this needs a terminal")
  }

  // A session that showed itself would redraw without end, and shrink everyone's screen.
  if Env.get("PTK_SESSION") is not none {
    fail error.other("this terminal is already in a session")
  }
}

fn host(place: Path, name: Name, launch: Launch) {
  check_terminal()
  background.start_server(place, launch)
  attach(place, name, wants_turn: true)
}

fn attach(place: Path, name: Name, wants_turn: Bool) {
  check_terminal()
  reason = client.run(folder.connect(place), name, wants_turn)
  Log.line("ptk: {system.unquoted_line(reason)}")
}

fn serve(place: Path, launch: Launch) {
  _ = sockets.until_signal([:term, :int, :hup], server.shutdown_time, () => {
    server.run(place, launch, () => io.write_stdout(background.ready_line + "\n"))
  })
}

// A crash can leave part of a line in the log, so this reads on past one, and fails at the end.
fn show_log(place: Path) {
  var transcript = Transcript.new(), damaged = 0
  io.open(journal.path(place)).each_line(line => {
    entry = json.decode<journal.Entry>(line) catch _ {
      damaged += 1
      return
    }

    Stdout.write(transcript.add(entry))
  })

  Stdout.write(transcript.finish())
  if damaged > 0 {
    fail error.other("skipped {damaged} of the log's lines as damaged")
  }
}

fn stop(place: Path) {
  connection = folder.connect(place)
  connection.add(protocol.encode(ToServer.stop))
  var inbox = Inbox.new()
  while connection.next() is some(bytes) { inbox.push(bytes) }
  _ = take connection
  folder.wait_until_free(place)
  if inbox.next<ToViewer>() is some(:goodbye(reason)) and reason is :stopped_by_force(_) {
    Log.line("ptk: {system.unquoted_line(reason.text())}")
  }
}

fn run(action: Action) {
  match action {
    :host(place, name, launch) => host(place.path(), name, launch)
    :attach(place, name) => attach(place.path(), name, wants_turn: false)
    :serve(place, launch) => serve(place.path(), launch)
    :log(place) => show_log(place.path())
    :stop(place) => stop(place.path())
  }
}

fn main() -> u8 {
  action = cli.read<Action>("ptk") catch e { return cli.report(e) }
  run(action) catch e { return io.report(1, "ptk: {e}") }
  0
}
