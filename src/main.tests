// These tests run the real main on a simulated machine. The shared program is a script.
import exec { Script, ScriptStep }
import net
import tasks
import extra/tui
import server/scenarios { CommandResult, HostProcess, run_command, start_command }
import ./protocol { Inbox, ScreenSize, ToViewer }

with scenarios

// Runs a scene beside a session in the folder s, whose program takes these steps.
fn with_session(steps: [ScriptStep], scene: fn(HostProcess)) {
  scenarios.run(main, autostart: false, () => {
    Exec.register("shell", Script { steps })
    session = start_command("serve s shell")
    _ = tasks.sleep(100ms)
    scene(session)
  })
}

// A viewer that speaks the protocol itself, so that it can say what the real one wouldn't.
type Probe {
  connection: net.Conn,
  inbox: Inbox,
  pane: tui.Pane,
  snapshots: Int = 0,
  goodbye: Text? = none,
}

fn Probe.new(name: Str, columns: Int = 80, rows: Int = 24) -> Probe {
  connection = net.connect_at("s/socket")
  var probe = Probe { connection, inbox: Inbox.new(), pane: tui.Pane.new(1, 1, 0) }
  probe.say(:hello(name, ScreenSize { columns, rows }))
  probe
}

fn Probe.say(edit self, message: ToServer) {
  @connection.add(protocol.encode(message))
  @listen()
}

// Takes in what has arrived, until there's a short silence.
fn Probe.listen(edit self) {
  var bytes = List<u8>()
  while tasks.limit_waits(10ms, () => Net.read(@connection, edit bytes, 1 << 16)) is :ok(_) {}
  @inbox.push(bytes)
  while @inbox.next<ToViewer>() is some(message) {
    match message {
      :snapshot(snapshot) => {
        @pane = tui.Pane.new(snapshot.size.columns, snapshot.size.rows, 0)
        _ = @pane.push(snapshot.bytes)
        @snapshots += 1
      }
      :output(output) => _ = @pane.push(output)
      :goodbye(reason) => @goodbye = reason
    }
  }
}

fn Probe.screen(edit self) -> Text {
  @listen()
  @pane.frame(0).text().trim()
}

test "a late viewer sees the same screen, up to the program's last words" {
  with_session([:stdout("one"), :sleep(1s), :stdout(" two"), :sleep(9s), :stdout("!")], session => {
    var ann = Probe("ann")
    _ = tasks.sleep(2s)
    var bob = Probe("bob")
    expect ann.screen() == "one two" and bob.screen() == "one two"
    expect session.wait_for_exit(1m) == 0
    expect ann.screen() == "one two!" and ann.goodbye == "the program exited with code 0"
  })
}

test "the screen fits the smallest viewer" {
  with_session([:read_to_end], _ => {
    var ann = Probe("ann", 100, 20), bob = Probe("bob", 90, 30)
    ann.listen()
    expect (ann.pane.columns, ann.pane.rows) == (90, 20)
    _ = take bob
    ann.listen()
    expect ann.pane.columns == 100 and Exec.resize.calls.last()?.args.columns == 100
  })
}

test "a stuck viewer holds up nobody, and then catches up" {
  flood = ("\u{0}".repeat(4000) + "0123456789\r\n").repeat(100)
  with_session([:sleep(1s), :stdout(flood), :stdout("done"), :read_to_end], _ => {
    var ann = Probe("ann"), stuck = Probe("bob")
    _ = tasks.sleep(2s)
    expect ann.screen().ends_with("9\ndone")
    expect stuck.screen() == ann.screen() and stuck.snapshots == 2
  })
}

test "a bad message ends only its own connection" {
  with_session([:read_to_end], _ => {
    var ann = Probe("ann"), bob = Probe("bob")
    bob.connection.add(each("nonsense\n", `{"resize":{"columns":0,"rows":0}}` + "\n"))
    bob.listen()
    ann.listen()
    expect bob.goodbye == "the server got a bad message" and ann.goodbye is none
  })
}

test "a folder has one session, until it's stopped" {
  with_session([:read_to_end], session => {
    expect run_command("serve s shell") == CommandResult {
      exit_code: 1,
      stderr: "ptk: a session is already running in that folder\n",
    }

    expect run_command("stop s") == CommandResult {}
    expect session.wait_for_exit(1m) == 0 and Exec.signals.has(:hup)
    expect run_command("stop s")
      == CommandResult { exit_code: 1, stderr: "ptk: no session is running in that folder\n" }
  })
}
