// Attaches people without a terminal or a client, for tests of the server alone.
import net
import tasks
import extra/tui
import /src/protocol { Inbox, Refusal, ScreenSize, Status, ToServer, ToViewer }

// A viewer that speaks the protocol itself, so that it can say what the real one wouldn't.
pub data Probe {
  connection: net.Conn,
  inbox: Inbox,
  pane: tui.Pane,
  snapshots: Int = 0,
  last_snapshot: protocol.Snapshot? = none,
  status: Status = Status {},
  refusals: List<Refusal> = [],
  goodbye: Text? = none,
}

pub fn Probe.new(name: Str, columns: Int = 80, rows: Int = 24) -> Probe {
  connection = net.connect_at("s/socket")
  var probe = Probe { connection, inbox: Inbox.new(), pane: tui.Pane.new(1, 1, 0) }
  probe.say(:hello(name, ScreenSize { columns, rows }))
  probe
}

// Returns a viewer who has asked for a turn.
pub fn member(name: Str) -> Probe {
  var probe = Probe(name)
  probe.say(:request)
  probe
}

pub fn Probe.say(edit self, message: ToServer) {
  @connection.add(protocol.encode(message))
  @listen()
}

pub fn Probe.type_in(edit self, turn: Int, text: Str) {
  @say(:keys(turn, text.char_list().map(char => tui.Event.key(:char(char), :plain))))
}

// Takes in what has arrived, until there's a short silence.
pub fn Probe.listen(edit self) {
  var bytes = List<u8>()
  while tasks.limit_waits(10ms, () => Net.read(@connection, edit bytes, 1 << 16)) is :ok(_) {}
  @inbox.push(bytes)
  while @inbox.next<ToViewer>() is some(message) {
    match message {
      :snapshot(snapshot) => {
        @pane = tui.Pane.new(snapshot.size.columns, snapshot.size.rows, 0)
        _ = @pane.push(snapshot.bytes)
        @snapshots += 1
        @last_snapshot = snapshot
      }
      :output(output) => _ = @pane.push(output)
      :status(status) => @status = status
      :refused(refusal) => @refusals.push(refusal)
      :went_idle => {}
      :goodbye(reason) => @goodbye = reason.text()
    }
  }
}

pub fn Probe.screen(edit self) -> Text {
  @listen()
  @pane.frame(0).text().trim()
}

pub fn Probe.holder(edit self) -> Text? {
  @listen()
  @status.turn?.holder
}
