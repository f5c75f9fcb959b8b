// The command line of ptk, which is short for Pass the Keyboard.
import cli
import error
import io
import json
import sockets
import system
import ./client
import ./folder
import ./journal
import ./protocol { Name, ToServer }
import ./rotation { Timing }
import ./server
import ./transcript { Transcript }

// Shares one terminal session among teammates, who take turns at the keyboard.
type Action =
  | attach(folder: cli.File, name: Name)  // join a session, as a watcher at first
  | serve(Serve)  // run a session in the foreground, without attaching to it
  | log(folder: cli.File)  // show who typed what
  | stop(folder: cli.File)  // hang up on a session's program, and end the session

data Serve {
  folder: cli.File,
  program: cli.Setting?,  // $SHELL, unless you name one
  arguments: cli.Rest,
  turn: TurnLength = 5m,      // how long a turn lasts if somebody is waiting
  overtime: Allowance = 20s,  // how much longer it may last while its holder is typing
  grace: Allowance = 30s,     // how long a dropped connection keeps its turn or its place
}

type TurnLength = Duration where it >= 1s, "has to be at least 1s"
type Allowance = Duration where it >= 0s, "can't be negative"

Action is cli.Cli

Serve is cli.Cli {
  folder as "FOLDER", program as "PROGRAM", arguments as "ARGUMENT"
}

fn attach(place: Path, name: Name) {
  reason = client.run(folder.connect(place), name)
  Log.line("ptk: {system.unquoted_line(reason)}")
}

fn serve(options: Serve) {
  command = options.program?.setting() else Env.get("SHELL") else "sh"
  timing = Timing { turn: options.turn, overtime: options.overtime, grace: options.grace }
  _ = sockets.until_signal([:term, :int, :hup], 10s, () => {
    server.run(options.folder.path(), command, options.arguments.texts(), timing)
  })
}

// A crash can leave part of a line in the log, so this reads on past one, and fails at the end.
fn show_log(place: Path) {
  var transcript = Transcript.new(), damaged = 0
  io.open(journal.path(place)).each_line(line => {
    entry = json.decode<journal.Entry>(line) catch _ {
      damaged += 1
      return
    }

    Stdout.write(transcript.add(entry))
  })

  Stdout.write(transcript.finish())
  if damaged > 0 {
    fail error.other("skipped {damaged} of the log's lines as damaged")
  }
}

fn stop(place: Path) {
  connection = folder.connect(place)
  connection.add(protocol.encode(ToServer.stop))
  while connection.next() is not none {}
  _ = take connection
  folder.wait_until_free(place)
}

fn run(action: Action) {
  match action {
    :attach(place, name) => attach(place.path(), name)
    :serve(options) => serve(options)
    :log(place) => show_log(place.path())
    :stop(place) => stop(place.path())
  }
}

fn main() -> u8 {
  action = cli.read<Action>("ptk") catch e { return cli.report(e) }
  run(action) catch e { return io.report(1, "ptk: {e}") }
  0
}
