// Connects this terminal to a session, and runs a Seat on it.
import conns { Conns }
import error
import io
import net
import system
import tasks
import terminal
import extra/tui
import ./keyboard { Input, Keyboard }
import ./link_check { LinkCheck }
import ./protocol { Inbox, Name, ToViewer }
import ./questions { Questions }
import ./receipts
import ./seat { Seat }

part client_leaving

const bell = "\u{7}"
const frame_time = 16ms

// How long a draw waits for a program that says it's in the middle of an update.
const update_time = 150ms

// A program reads Esc and a key right behind it as one key, so two that were held are kept apart.
const held_key_gap = 100ms

type Peer = server

type Client {
  link: Conns<Peer>,
  inbox: Inbox,
  seat: Seat,
  keyboard: Keyboard,
  link_check: LinkCheck,
  display: tui.Display,
  cursor: (Int, Int)? = none,  // Where the last frame left it.
  drawn_turn: Int? = none,     // This person's turn, if the last frame showed one.
  was_idle: Bool = false,      // The last frame showed the idle countdown.
  needs_receipt: Bool = true,
  drawn_at: MonotonicTime = MonotonicTime.distant_past(),
  changed_at: MonotonicTime? = none,  // When the first change came that hasn't been drawn.
  failure: error.Error? = none,       // Why the session was lost, if it didn't say goodbye.
}

// Shows the session until it says goodbye, and returns the reason that it gave.
pub fn run(take connection: net.Conn, name: Name, wants_turn: Bool) -> Text {
  var link = Conns<Peer>.new(conns.Limits {
    max_unsent_bytes: system.no_limit,
    max_connections: 1,
    idle_timeout: forever,
    write_timeout: forever,
  })

  if not link.add(:server, connection) { panic("it's the first connection") }
  var client = Client {
    link,
    inbox: Inbox.new(),
    seat: Seat.new(name),
    keyboard: Keyboard.new(),
    link_check: LinkCheck.new(),
    display: tui.Display.new(tui.Modes { palette: terminal.palette(:output) }),
  }

  // The keys stay raw for a while after the session's screen has gone.
  (_, signal) = terminal.in_place(2s, shell_screen => {
    shell_screen.with_full_screen(screen => {
      client.seat.greet(screen.size(), wants_turn)
      while not client.has_ended() and not tasks.is_canceled() { client.run_round(screen) }
      if not client.must_discard_typing() { client.absorb_replies() }
      Stdout.write(client.display.restore())
    })

    if client.must_discard_typing() { client.discard_typing() }
  })

  if signal is some(kind) { Signals.exit_with_signal(kind) }
  client.seat.parting?.text else fail client.failure else error.other("interrupted")
}

fn Client.has_ended(self) -> Bool { @seat.parting is not none or @failure is not none }

fn Client.run_round(edit self, screen: terminal.Screen) {
  @send_outbox()
  times = [@keyboard.flush_at(@seat.own_clock()), @draw_at(), @link_check.ask_at()]
  wake_at = times.filter_map(time => time).min()
  wait = wake_at.map(time => time - Clock.monotonic()) else forever
  (_, _, is_resized, read) = tasks.race(
    () => @link.wait(),
    () => tasks.sleep(wait),
    () => screen.wait_for_resize(),
    () => Stdin.read(1 << 16),
  )

  now = Clock.monotonic()
  @changed_at = @changed_at else now
  @read_messages()
  if @seat.idle_countdown() == 0 { @link_check.catch_up() } else { @link_check.stop_catching_up() }
  match read {
    :ok(bytes) => @read_input(bytes, now)
    :timed_out | :canceled => {
      @press(@keyboard.read_silence(@seat.own_clock(), now))
      @report_unfinished()
    }
    :closed | :failed(_) | :malformed => fail error.other("the terminal has closed")
  }

  if is_resized {
    @seat.resize(screen.size())
    @display.invalidate()
    if @keyboard.has_lost_receipt(now) { @needs_receipt = true }
  }

  if @draw_at() is some(time) and now >= time { @draw(screen.size()) }
  if @link_check.ask_at() is some(time) and Clock.monotonic() >= time {
    @write(@link_check.ask(@cursor, Clock.monotonic()))
  }
}

fn Client.send_outbox(edit self) {
  for message in @seat.take_outbox() { _ = @link.send(:server, protocol.encode(message)) }
}

// Only a wait writes to the server, and it wouldn't if an earlier one had left a message to read.
fn Client.send_outbox_now(edit self) {
  @send_outbox()
  @link.pause(:server, true)
  tasks.limit_waits(0s, () => @link.wait())
  @link.pause(:server, false)
}

// Bytes that the link check held are read as of when they came, with the silence that followed.
fn Client.read_input(edit self, bytes: [u8], now: MonotonicTime) {
  bursts = @link_check.sift(bytes, now)
  for index, burst in bursts {
    @press(@keyboard.read(burst.bytes, burst.at))
    if burst.at == now { continue }
    ended = @keyboard.read_silence(@seat.own_clock(), bursts.get(index + 1)?.at else now)
    if ended.is_empty() { continue }
    @press(ended)
    @send_outbox_now()
    _ = tasks.sleep(held_key_gap)
  }

  if not bursts.is_empty() and @keyboard.has_lost_receipt(now) { @needs_receipt = true }
  if not bursts.is_empty() and @keyboard.is_mid_input() { @report_active() }
  @report_unfinished()
  if @link_check.has_answered { @seat.report_alive() }
  if @link_check.is_caught_up() { @seat.report_caught_up() }
}

fn Client.report_active(edit self) {
  @link_check.stop_catching_up()
  @seat.report_active()
}

fn Client.report_unfinished(edit self) {
  held_turn = if @link_check.is_holding() { @seat.own_turn() } else { none }
  @seat.report_unfinished(@keyboard.unfinished_turn() else held_turn)
}

fn Client.press(edit self, take inputs: List<Input>) {
  if inputs.any(input => input.is_pressed()) { @report_active() }
  for input in take inputs {
    if input.event is :answer(..) { @link_check.note_answer() }
    @seat.press(input)
  }
}

fn Client.read_messages(edit self) {
  if @has_ended() { return }
  @pass_on_messages() catch e { @failure = e }

  // A server that's ending needn't wait for this terminal.
  if @has_ended() { @link.abort(:server) }
}

fn Client.pass_on_messages(edit self) {
  while @seat.parting is none and @link.next() is some(event) {
    match event {
      :data(_, bytes) => {
        @changed_at = @changed_at else Clock.monotonic()
        @inbox.push(bytes)
        while @inbox.next<ToViewer>() is some(message) { @seat.receive(message) }
      }
      :read_closed(_) | :closed(..) => fail error.other("lost the connection to the session")
      :accepted(..) | :writable(_) => {}
    }
  }
}

fn Client.draw_at(self) -> MonotonicTime? {
  changed_at = try @changed_at
  if @seat.is_mid_update() { changed_at + update_time } else { @drawn_at + frame_time }
}

fn Client.draw(edit self, size: (Int, Int)) {
  frame = @seat.frame(size)
  @seat.note_drawn()
  @cursor = frame.cursor
  var output = @display.draw(frame)
  turn = @seat.own_turn()
  is_idle = @seat.idle_countdown() is not none
  if (turn != @drawn_turn and turn is not none) or (is_idle and not @was_idle) { output.add(bell) }
  @was_idle = is_idle
  if turn != @drawn_turn or @needs_receipt {
    output.add(@keyboard.set_turn(turn, receipts.fit_in(size), Clock.monotonic()))
    output.add(questions.move_to(@cursor))
    @drawn_turn = turn
    @needs_receipt = false
  }

  @changed_at = none
  @write(output)
  @link_check.note_drawn(output.size)
  @drawn_at = Clock.monotonic()
}

// A slow link can block a write for long. Meanwhile it mustn't seem silent, nor hold up a goodbye.
fn Client.write(edit self, output: Str) {
  (_, failure) = tasks.race(() => @read_until_canceled(), () => try_to_write(output))
  if failure is some(cause) { fail cause }
}

fn Client.read_until_canceled(edit self) {
  while not tasks.is_canceled() {
    @send_outbox()
    (_, read) = tasks.race(() => @wait_for_server(), () => Stdin.read(1 << 16))
    @read_messages()
    match read {
      :ok(bytes) => {
        @changed_at = @changed_at else Clock.monotonic()
        @read_input(bytes, Clock.monotonic())
      }
      :timed_out | :canceled => {}
      // The write or the next round says that the terminal has closed.
      :closed | :failed(_) | :malformed => _ = tasks.sleep(forever)
    }
  }
}

fn Client.wait_for_server(edit self) {
  if @has_ended() { _ = tasks.sleep(forever) } else { @link.wait() }
}

fn try_to_write(output: Str) -> io.Error? {
  io.write_stdout(output) catch e { return e }
  none
}
