// The session's server: one loop that owns the program's terminal and every viewer's connection.
// It never waits for one peer, so neither a stuck viewer nor a busy program holds up the rest.
import conns { Conns }
import exec
import io
import net
import system
import tasks
import extra/tui
import ./cutter
import ./folder
import ./goodbye { Goodbye }
import ./journal { Journal }
import ./key_names
import ./launch { Launch }
import ./lines { Lines }
import ./program
import ./protocol {
  Choice, Fate, Inbox, Name, Refusal, ScreenSize, Snapshot, Status, ToServer, ToViewer,
}
import ./reading { Reading }
import ./rotation { Rotation }
import ./spot { Resizes, Spot }

part server_guard, server_keys, server_links, server_pointers, server_screen
part server_shutdown, server_status, server_turns, server_viewers

// A viewer with more than this waiting skips ahead, and a program gets no more replies to queries.
const max_backlog_bytes = 256 << 10
const max_connections = 1000

// How often the clocks are looked at, while anybody is in the rotation or is pointing.
const tick = 100ms

type Peer = program | viewer(id: Int)

type Server {
  peers: Conns<Peer>,
  terminal: net.ConnId,
  pane: tui.Pane,
  resizes: Resizes = Resizes {},
  rotation: Rotation,
  lines: Lines,
  journal: Journal,
  status: Status = Status {},  // This is what the viewers were last told.
  viewers: Map<Int, Viewer> = Map(),
  pointers: Map<Text, LitPointer> = Map(),  // Where each person is pointing.
  links: Map<Text, Link> = Map(),           // This has the people whose terminals have answered.
  fates: Map<Text, Fate> = Map(),           // These are of lines whose owners have yet to be told.
  refused_for: Text? = none,                // Whose line the last key was refused for, if it was.
  next_id: Int = 0,
  was_terminal_closed: Bool = false,  // The program closed it, so `peers` no longer reads it.
  is_stopping: Bool = false,
}
  // A new connection never takes the number of an earlier one.
  claim every id, _ in @viewers { id < @next_id }
  // A name has one connection.
  claim every id, viewer in @viewers {
    every other_id, other in @viewers {
      if viewer.person is some(person) and other.person?.name == person.name { other_id == id }
    }
  }
  // Only a hello changes a connection's name. These are the methods that lead to one.
  claim every method except [
    welcome,
    handle_message,
    receive,
    handle_event,
    handle_events,
    hang_up,
    serve_until_empty,
    finish,
  ] {
    every id, _ in @viewers { @name_of(id) == (old self).name_of(id) }
  }
  // Only the clocks, a pass or leaving the rotation ends a turn. These methods lead to those.
  claim every method except [
    keep_time,
    end_idle_turn,
    pass,
    withdraw,
    handle_message,
    receive,
    handle_event,
    handle_events,
    hang_up,
    serve_until_empty,
    finish,
  ] { @keeps_turn_of(old self) }

// Returns the name that a connection has said hello with.
spec fn Server.name_of(self, id: Int) -> Name? { @viewers.get(id)?.person?.name }

// Whether every connection that's left is the same person's, with the same bytes to be read.
spec fn only_loses_viewers(before: Server, after: Server) -> Bool {
  every id, viewer in after.viewers {
    before.viewers.get(id) is some(earlier)
      and viewer.person == earlier.person
      and identical(viewer.inbox, earlier.inbox)
  }
}

spec fn Server.keeps_turn_of(self, before: Server) -> Bool {
  @rotation.turn?.number == before.rotation.turn?.number
}

spec fn turn_named_by(message: ToServer) -> Int? {
  if message is :keys(turn, _) | :choose(turn, _) | :mid_input(turn, _) | :pass(turn) {
    turn
  } else {
    none
  }
}

// Runs a session until its program ends, somebody stops it or this task is canceled.
pub fn run(place: Path, launch: Launch, announce: fn() fails io.Error) {
  // The program is sent nothing but the emulator's replies to its queries, and keys that were
  // logged under the name and turn that the rotation has just admitted.
  claim before Conns<Peer>.send(_, peer, bytes) {
    if peer is :program {
      (last tui.Pane.push returned replies and replies.bytes == bytes)
        or (last Journal.record_input(_, name, turn, keys, _, _) returned _
          and keys == bytes
          and last Rotation.admits(_, name, turn) returned true)
    }
  }

  // Keys and names have no other way in than the one that `handle_event` has claims about.
  claim never uses Journal.record_input except [Server.type_keys, Server.choose]
  claim never uses Journal.record_input except [Server.deliver]
  claim never uses Lines.hand_to except [Server.carry_out]
  claim never uses Server.type_keys except [Server.handle_event]
  claim never uses Server.choose except [Server.handle_event]
  claim never uses Server.welcome except [Server.handle_event]

  _lock = folder.reserve(place)
  var log = Journal.open(place)
  listener = folder.listen(place)
  command = launch.command_or_shell()
  child = program.start(command, first_size)
  terminal = Exec.stream(child, :input) else panic("the program has a terminal")
  log.note(:started, text: command.join(" "))
  var server = Server.new(terminal, launch, log)
  announce()

  var reason: Goodbye? = none, reading = Reading.new(Clock.monotonic())
  while reason is none and not server.is_stopping and not tasks.is_canceled() {
    server.journal.flush() catch _ {}  // The next round tries again, and no key gets by meanwhile.
    next_tick = if server.rotation.members.is_empty() and server.pointers.is_empty() {
      forever
    } else {
      tick
    }

    read_at = reading.begin_round(Clock.monotonic())
    (_, end, _) = tasks.race(
      () => server.wait([listener.id()]),
      () => exec.wait_for_end(child),
      () => tasks.sleep(next_tick),
    )

    // This comes first, so that keys are too late once their turn is due to end.
    server.keep_time()
    server.handle_events()
    server.drop_silent_links(read_at)
    server.end_idle_turn(read_at)
    server.keep_time()
    server.publish_status()
    reason = program.goodbye_for(end)
  }

  _ = take listener
  tasks.uncanceled(forever, () => {
    was_killed = reason is none and server.hang_up(child)
    server.finish(if was_killed { :stopped_by_force(hangup_time) } else { reason else :stopped })
  })
}

fn Server.new(terminal: net.ConnId, launch: Launch, take journal: Journal) -> Server {
  var peers = Conns<Peer>.new(conns.Limits {
    max_unsent_bytes: max_backlog_bytes,
    max_connections,
    idle_timeout: forever,
    write_timeout: forever,
  })

  if not peers.add(:program, terminal.into_owner()) { panic("it's the first connection") }
  peers.set_max_unsent(:program, system.no_limit)
  pane = tui.Pane.new(first_size.columns, first_size.rows, protocol.scrollback_lines)
  Server {
    peers,
    terminal,
    pane,
    rotation: Rotation.new(launch.timing()),
    lines: Lines.new(has_guard: not launch.no_guard),
    journal,
  }
}

// Waits for news from a peer or a listener. The program may open a terminal that it has closed, so
// that's read for as long as the session lasts.
fn Server.wait(edit self, listeners: [net.ConnId]) {
  if not @was_terminal_closed { return @peers.wait_and_accept(listeners) }
  terminal = @terminal
  (_, output) =
    tasks.race(() => @peers.wait_and_accept(listeners), () => program.wait_for_output(terminal))
  if output is some(bytes) { @show_output(bytes) }
}

fn Server.handle_events(edit self) {
  while @peers.next() is some(event) { @handle_event(event) }
}

fn Server.handle_event(edit self, take event: conns.Event<Peer>) {
  // Keys are offered under the name of the connection that sent them, just as its message has them.
  claim before Server.type_keys(server, id, name, turn, events) {
    old event is :data(:viewer(sender), _)
      and sender == id
      and server.name_of(id) == name
      and last Server.next_message(_, id) returned some(:keys(sent_turn, sent_events))
      and sent_turn == turn
      and sent_events == events
  }

  // So is a choice about a line.
  claim before Server.choose(server, id, name, turn, choice) {
    old event is :data(:viewer(sender), _)
      and sender == id
      and server.name_of(id) == name
      and last Server.next_message(_, id) returned some(:choose(sent_turn, sent_choice))
      and sent_turn == turn
      and sent_choice == choice
  }

  // A connection only gets a name once, and from its own hello.
  claim before Server.welcome(server, id, person) {
    old event is :data(:viewer(sender), _)
      and sender == id
      and server.name_of(id) is none
      and last Server.next_message(_, id) returned some(:hello(name, _))
      and name == person.name
  }

  match take event {
    :accepted(connection, _) => @accept(connection)
    :data(:program, bytes) => @show_output(bytes)
    :data(:viewer(id), bytes) => @receive(id, bytes)
    :read_closed(:program) | :closed(:program, _) => @was_terminal_closed = true
    :read_closed(:viewer(id)) | :closed(:viewer(id), _) => @remove_viewer(id, :dropped)
    :writable(:viewer(id)) => @resend_if_behind(id)
    :writable(:program) => {}
  }
}

fn Server.handle_message(edit self, id: Int, message: ToServer) {
  // Nobody can ask for, pass, give up or prolong a turn in somebody else's name.
  spec sender = (old self).name_of(id)
  claim before Rotation.request(_, name) { sender is some(own) and own == name }
  claim before Rotation.pass(_, name, _) { sender is some(own) and own == name }
  claim before Rotation.withdraw(_, name) { sender is some(own) and own == name }
  claim before Rotation.reset_idle_count(_, name) { sender is some(own) and own == name }
  claim before Rotation.note_mid_input(_, name, _, is_mid_input) {
    if is_mid_input { sender is some(own) and own == name }
  }

  // Short of leaving the rotation, no message ends a turn that it doesn't name.
  claim if message is not :withdraw | :leave
      and turn_named_by(message) != (old @rotation).turn?.number {
    @keeps_turn_of(old self)
  }

  // No message renames a connection, or puts anything in its inbox.
  claim every other, viewer in @viewers {
    (old @viewers).get(other) is some(before)
      and identical(viewer.inbox, before.inbox)
      and (viewer.person?.name == before.person?.name
        or (other == id
          and before.person is none
          and message is :hello(name, _)
          and viewer.person?.name == name))
  }

  edit viewer = @viewers.get(id) else panic("only a viewer's messages are read")
  match (viewer.person?.name, message) {
    (_, :stop) => @is_stopping = true
    (none, :hello(name, room)) => @welcome(id, Person { name, room })
    (some(name), :resize(room)) => {
      viewer.person = Person { name, room }
      @fit_screen()
    }
    (some(name), :alive) => if not @links.has(name) {
      @links[name] = Link { heard_at: Clock.monotonic() }
    }
    (some(name), :active) => @rotation.reset_idle_count(name)
    (some(name), :caught_up) => @note_caught_up(name)
    (some(name), :request) => @request(name)
    (some(name), :pass(turn)) => @pass(id, name, turn)
    (some(name), :withdraw) => @withdraw(name)
    (some(name), :leave) => {
      @withdraw(name)
      @dismiss(id, :detached)
    }
    (some(name), :keys(turn, events)) => @type_keys(id, name, turn, events)
    (some(name), :choose(turn, choice)) => @choose(id, name, turn, choice)
    (some(name), :mid_input(turn, is_mid_input)) =>
      @rotation.note_mid_input(name, turn, is_mid_input and @lines.guarded_owner(name) is none)
    (some(name), :point(some(pointed))) => @light_pointer(name, pointed)
    (some(name), :point(none)) => @clear_pointer(name)
    (none, _) | (some(_), :hello(..)) => @dismiss(id, :message_out_of_order)
  }
}
