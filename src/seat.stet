// One person's side of a session: their copy of the screen, and what their keys mean.
// It uses no ports. What it has to tell the server collects in `outbox`.
import extra/tui
import ./goodbye { Goodbye }
import ./key_names
import ./keyboard { Input }
import ./notices { Notice, Notices }
import ./protocol {
  Choice, Fate, Name, Pointer, Refusal, ScreenSize, Status, ToServer, ToViewer, TurnClock,
}
import ./spot { Resizes, Spot }

part seat_drawing, seat_messages, seat_pointing

// The rows below the shared screen.
const bar_rows = 2

// Commands always follow the menu key, so that keys which overrun a turn can't act as commands.
type Mode = normal | menu | pointing(Pointing)

// The server's goodbye, and what to print once the session's screen has gone.
pub data Parting { reason: Goodbye, text: Text }

pub type Seat {
  name: Name,
  pane: tui.Pane = tui.Pane.new(1, 1, 0),
  first_line: Int = 0,  // The server's number for the line that this pane numbers 0.
  resizes: Resizes = Resizes {},
  status: Status = Status {},
  mode: Mode = :normal,
  notices: Notices = Notices.new(),
  unfinished_turn: Int? = none,  // The server knows that an input of this turn is under way.
  was_command: Bool = false,     // The last key went to the menu or the pointer.
  outbox: List<ToServer> = [],
  pub readonly parting: Parting? = none,
}

fn room_in(terminal: (Int, Int)) -> ScreenSize {
  ScreenSize.nearest(terminal.0, terminal.1 - bar_rows)
}

pub fn Seat.new(name: Name) -> Seat { Seat { name } }

pub fn Seat.greet(edit self, terminal: (Int, Int), wants_turn: Bool) {
  @outbox.push(:hello(@name, room_in(terminal)))
  if wants_turn { @outbox.push(:request) }
}

pub fn Seat.take_outbox(edit self) -> List<ToServer> { replace(edit @outbox, []) }

pub fn Seat.resize(edit self, terminal: (Int, Int)) { @outbox.push(:resize(room_in(terminal))) }

// Returns the number of the current turn, if it's this person's.
pub fn Seat.own_turn(self) -> Int? {
  if @status.turn is some(turn) and turn.holder == @name { turn.number } else { none }
}

// Returns how long this person's turn has left. Somebody who has none has no handover to fear.
pub fn Seat.own_clock(self) -> TurnClock {
  if @status.turn is some(turn) and turn.holder == @name { turn.clock } else { :unlimited }
}

// Returns the seconds that this person has left, if they're the holder and are idle.
pub fn Seat.idle_countdown(self) -> Int? {
  if @own_turn() is none { none } else { @status.turn?.idle_countdown }
}

pub fn Seat.receive(edit self, take message: ToViewer) {
  claim @status == if old message is :status(status) { status } else { old @status }
  claim @outbox == old @outbox

  match take message {
    :snapshot(snapshot) => {
      @refresh_pointing()
      @resizes = snapshot.resizes
      @pane = tui.Pane.new(snapshot.size.columns, snapshot.size.rows, protocol.scrollback_lines)
      _ = @pane.push(snapshot.bytes)
      @first_line = snapshot.top_line - @pane.lines_scrolled
    }
    :output(bytes) => _ = @pane.push(bytes)  // The server's pane answers the program's queries.
    :status(status) => {
      if status.turn is some(turn) and turn.number != @status.turn?.number {
        if turn.holder == @name { @notices.dismiss() }
        @notices.note_new_turn()
      }

      @status = status
    }
    :refused(refusal) => @notices.post(:refused(refusal))
    :went_idle => @notices.post(:went_idle)
    :goodbye(reason) => {
      var text = reason.text()
      if @notices.has_refused_keys() { text.add(". {Notice.refused(:guarded).text()}") }
      @parting = Parting { reason, text }
    }
  }
}

// Whether the goodbye is one that this person asked for.
pub fn Seat.has_detached(self) -> Bool { @parting?.reason is some(:detached) }

// Call this on drawing a frame.
pub fn Seat.note_drawn(edit self) { @notices.note_drawn() }

fn is_menu_key(event: tui.Event) -> Bool { event is :key(:char(']'), :ctrl) }

// Returns the keys and pastes in these messages, each with the turn that it's sent under.
spec fn keys_in(messages: [ToServer]) -> [Input] {
  messages.flat_map(message => {
    if message is :keys(turn, events) { events.map(event => Input { event, turn }) } else { [] }
  })
}

spec fn is_typed(seat: Seat, input: Input) -> Bool {
  input.turn is not none
    and if input.event is :key(:char(']'), :ctrl) {
      seat.mode is :menu
    } else {
      seat.mode is :normal and match input.event {
        :key(..) | :paste(_) => true
        :unknown(bytes) => bytes is [0x1b, ..] or not seat.was_command
        else => false
      }
    }
}

pub fn Seat.press(edit self, take input: Input) {
  // Nothing is typed by a watcher, and keys, choices and passes keep the turn of their input.
  claim every message in @outbox {
    if message is :keys(turn, _) | :choose(turn, _) | :pass(turn)
        and not (old @outbox).has(message) {
      turn == (old input).turn
    }
  }

  // What the holder types is sent as it is, after what came before, and nothing else is.
  claim keys_in(@outbox)
    == keys_in(old @outbox) + if is_typed(old self, old input) { [old input] } else { [] }

  // Nothing is typed by somebody who's pointing, even in their own turn.
  claim if old @mode is :pointing(_) {
    every message in @outbox { message is :point(_) or (old @outbox).has(message) }
  }

  if not input.is_pressed() { return }
  event = input.event

  // A silence can cut an arrow so that its Esc ends the pointing. The rest of it isn't typing.
  if @was_command and key_names.is_rest_of_key(event) { return }
  @was_command = @mode is not :normal
  @notices.dismiss()
  match @mode {
    :normal => if is_menu_key(event) { @mode = :menu } else { @send_keys(input) }
    :pointing(_) => @move_pointer(event)
    :menu => {
      @mode = :normal
      if is_menu_key(event) { @send_keys(input) } else { @choose(input) }
    }
  }
}

// Keys that came together go in one message, in case they're a paste that the terminal didn't mark.
fn Seat.send_keys(edit self, take input: Input) {
  turn = input.turn else {
    @notices.post(:not_typed)
    return
  }

  if edit @outbox.last() is some(:keys(last_turn, events)) and last_turn == turn {
    events.push(input.event)
  } else {
    @outbox.push(:keys(turn, [input.event]))
  }
}

// Tells the server when a key or a paste is partway here, so that a handover waits for it.
pub fn Seat.report_unfinished(edit self, turn: Int?) {
  if turn == @unfinished_turn { return }
  if @unfinished_turn is some(finished) { @outbox.push(:mid_input(finished, false)) }
  if turn is some(begun) { @outbox.push(:mid_input(begun, true)) }
  @unfinished_turn = turn
}

// Tells the server that the link works. It forgets an unfinished input if it had counted the link
// as dropped, so that's repeated.
pub fn Seat.report_alive(edit self) {
  @outbox.push(:alive)
  if @unfinished_turn is some(turn) { @outbox.push(:mid_input(turn, true)) }
}

// Tells the server that this person isn't idle. It may be their turn even if no status has said so
// yet, so that's left to the server.
pub fn Seat.report_active(edit self) {
  if @status.has_idle_limit { @outbox.push(:active) }
}

pub fn Seat.report_caught_up(edit self) { @outbox.push(:caught_up) }

fn Seat.choose(edit self, input: Input) {
  :key(:char(letter), :plain) = input.event else return
  match letter {
    'r' => @outbox.push(:request)
    'p' if input.turn is some(turn) => @outbox.push(:pass(turn))
    'p' => @notices.post(:refused(:not_holder))
    'l' => @start_pointing()
    'w' => @outbox.push(:withdraw)
    'd' => @outbox.push(:leave)
    'c' => @send_choice(input.turn, :continue_line)
    's' => @send_choice(input.turn, :set_aside)
    'b' => @send_choice(input.turn, :bring_back)
    else => {}
  }
}

fn Seat.send_choice(edit self, turn: Int?, choice: Choice) {
  match turn {
    some(number) => @outbox.push(:choose(number, choice))
    none => @notices.post(:refused(:choice_out_of_turn))
  }
}
