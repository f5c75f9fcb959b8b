// The session's server: one loop that owns the program's terminal and every viewer's connection.
// It never waits for one peer, so neither a stuck viewer nor a busy program holds up the rest.
import conns { Conns }
import exec
import net
import system
import tasks
import extra/tui
import ./folder
import ./program
import ./protocol { Inbox, Name, ScreenSize, Snapshot, ToServer, ToViewer }

const first_size = ScreenSize { columns: 80, rows: 24 }

// A viewer with more than this waiting skips ahead, and a program gets no more replies to queries.
const max_backlog_bytes = 256 << 10
const max_connections = 1000

type Peer = program | viewer(id: Int)

type Viewer {
  inbox: Inbox,
  person: Person? = none,   // It's none until they've said hello.
  is_behind: Bool = false,  // They've missed a message, and get a snapshot once they catch up.
}

data Person { name: Name, room: ScreenSize }

type Server {
  peers: Conns<Peer>,
  terminal: net.ConnId,
  pane: tui.Pane,
  viewers: Map<Int, Viewer> = Map(),
  next_id: Int = 0,
  has_output_ended: Bool = false,
  is_stopping: Bool = false,
}

// Runs a session until its program ends, somebody stops it or this task is canceled.
pub fn run(place: Path, command: Setting, arguments: [Text]) {
  _lock = folder.reserve(place)
  listener = folder.listen(place)
  child = program.start(command, arguments, first_size)
  var server = Server.new(Exec.stream(child, :input) else panic("the program has a terminal"))

  var reason: Text? = none
  while reason is none and not server.is_stopping and not tasks.is_canceled() {
    (_, end) = tasks.race(
      () => server.peers.wait_and_accept([listener.id()]),
      () => exec.wait_for_end(child),
    )

    server.handle_events()
    reason = program.describe_end(end)
  }

  _ = take listener
  if reason is none { _ = exec.stop(child, :hup, 2s) }
  tasks.uncanceled(forever, () => server.finish(reason else "the session was stopped"))
}

fn Server.new(terminal: net.ConnId) -> Server {
  var peers = Conns<Peer>.new(conns.Limits {
    max_unsent_bytes: max_backlog_bytes,
    max_connections,
    idle_timeout: forever,
    write_timeout: forever,
  })

  if not peers.add(:program, terminal.into_owner()) { panic("it's the first connection") }
  peers.set_max_unsent(:program, system.no_limit)
  pane = tui.Pane.new(first_size.columns, first_size.rows, protocol.scrollback_lines)
  Server { peers, terminal, pane }
}

fn Server.handle_events(edit self) {
  while @peers.next() is some(event) {
    match take event {
      :accepted(connection, _) => @accept(connection)
      :data(:program, bytes) => @show_output(bytes)
      :data(:viewer(id), bytes) => @receive(id, bytes)
      :read_closed(:program) | :closed(:program, _) => @has_output_ended = true
      :read_closed(:viewer(id)) | :closed(:viewer(id), _) => @drop_viewer(id)
      :writable(:viewer(id)) => @catch_up(id)
      :writable(:program) => {}
    }
  }
}

// Shows the program's last output, and says goodbye. Each wait is limited, since a process that
// the program left behind may keep its terminal open, and a viewer may be stuck.
fn Server.finish(edit self, reason: Str) {
  @serve_until(500ms, server => server.has_output_ended)
  for id in @viewers.keys() { @dismiss(id, reason) }
  @peers.abort(:program)
  @serve_until(2s, server => server.peers.is_empty())
}

fn Server.serve_until(edit self, limit: Duration, is_done: fn(Server) -> Bool) {
  deadline = Clock.monotonic() + limit
  while not is_done(self) and Clock.monotonic() < deadline {
    tasks.limit_waits(deadline - Clock.monotonic(), () => @peers.wait())
    @handle_events()
  }
}

fn Server.show_output(edit self, take bytes: List<u8>) {
  replies = @pane.push(bytes)
  if not replies.is_empty() and @peers.unsent_bytes(:program) < max_backlog_bytes {
    _ = @peers.send(:program, replies)
  }

  @broadcast(:output(bytes))
}

fn Server.accept(edit self, take connection: net.Conn) {
  if folder.is_same_user(connection) and @peers.add(:viewer(@next_id), connection) {
    @viewers[@next_id] = Viewer { inbox: Inbox.new() }
    @next_id += 1
  }
}

fn Server.receive(edit self, id: Int, bytes: [u8]) {
  if edit @viewers.get(id) is some(viewer) { viewer.inbox.push(bytes) }
  loop {
    edit viewer = @viewers.get(id) else return
    next = viewer.inbox.next<ToServer>() catch _ {
      return @dismiss(id, "the server got a bad message")
    }

    @handle_message(id, next else return)
  }
}

fn Server.handle_message(edit self, id: Int, message: ToServer) {
  edit viewer = @viewers.get(id) else panic("only a viewer's messages are read")
  match (viewer.person?.name, message) {
    (_, :stop) => @is_stopping = true
    (none, :hello(name, room)) => {
      viewer.person = Person { name, room }
      @welcome(id)
    }
    (some(name), :resize(room)) => {
      viewer.person = Person { name, room }
      _ = @fit_screen()
    }
    (none, _) | (some(_), :hello(..)) => @dismiss(id, "the server got a message out of order")
  }
}

fn Server.welcome(edit self, id: Int) {
  if not @fit_screen() { @send(id, protocol.encode(@snapshot())) }
}

// Closes a viewer's connection, after telling them why.
fn Server.dismiss(edit self, id: Int, reason: Str) {
  @peers.set_max_unsent(:viewer(id), system.no_limit)
  @catch_up(id)
  @send(id, protocol.encode(ToViewer.goodbye(reason)))
  @drop_viewer(id)
}

fn Server.drop_viewer(edit self, id: Int) {
  @peers.close(:viewer(id))
  if @viewers.swap_remove(id) is not none { _ = @fit_screen() }
}

// Makes the screen as large as every viewer has room for. If that changes it, this sends them all
// a snapshot and returns true.
fn Server.fit_screen(edit self) -> Bool {
  rooms = @viewers.filter_map((_, viewer) => viewer.person?.room)
  columns = rooms.map(room => room.columns).min() else return false
  rows = rooms.map(room => room.rows).min() else return false
  if columns == @pane.columns and rows == @pane.rows { return false }

  @pane.resize(columns, rows)
  _ = Exec.resize(@terminal, rows, columns)  // It only fails once the terminal has closed.
  @broadcast(@snapshot())
  true
}

fn Server.snapshot(self) -> ToViewer {
  :snapshot(Snapshot {
    size: ScreenSize { columns: @pane.columns, rows: @pane.rows },
    top_line: @pane.lines_scrolled,
    bytes: @pane.snapshot(protocol.scrollback_lines),
  })
}

fn Server.catch_up(edit self, id: Int) {
  edit viewer = @viewers.get(id) else return
  if replace(edit viewer.is_behind, false) { @send(id, protocol.encode(@snapshot())) }
}

fn Server.broadcast(edit self, message: ToViewer) {
  line = protocol.encode(message)
  ids = @viewers.filter_map((id, viewer) => if viewer.person is none { none } else { id })
  for id in ids { @send(id, line) }
}

fn Server.send(edit self, id: Int, lines: Str) {
  edit viewer = @viewers.get(id) else panic("only a viewer is sent anything")
  if not viewer.is_behind { viewer.is_behind = @peers.send(:viewer(id), lines) is :full }
}
