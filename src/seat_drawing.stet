// Draws the shared screen, with two rows below it: a bar about the turn, and one message.
part of seat

const watching_style = tui.Style { color: :numbered(255), background: :numbered(238) }
const holding_style = tui.Style { color: :numbered(16), background: :numbered(78) }
const ending_style = tui.Style { color: :numbered(16), background: :numbered(214) }

// The holder's bar changes color this long before their time is up.
const warning_seconds = 15

// Whether the program has asked for its half-drawn screen not to be shown yet.
pub fn Seat.is_mid_update(self) -> Bool { @pane.is_updating() }

pub fn Seat.frame(self, terminal: (Int, Int)) -> tui.Frame {
  (columns, rows) = terminal
  var screen = @pane.frame(@live_top() - @view_top())
  @draw_pointers(edit screen)
  var frame = tui.Frame.new(terminal)
  frame.cursor = if @mode is :pointing(_) { none } else { screen.cursor }
  frame.put_frame(0, 0, screen)

  messages = @messages()
  is_bold = messages.any(message => is_urgent(message))
  blank = " ".repeat(columns)
  frame.put(0, rows - 2, blank, @bar_style())
  frame.put(1, rows - 2, @bar_text(last_row: messages[0]), @bar_style())
  frame.put(0, rows - 1, blank, tui.Style {})
  frame.put(1, rows - 1, @words_for(messages[0]), tui.Style { dim: not is_bold, bold: is_bold })
  frame
}

fn Seat.bar_style(self) -> tui.Style {
  if @own_turn() is none { return watching_style }
  if @idle_countdown() is not none { return ending_style }
  match @status.turn?.clock {
    some(:overtime(_)) => ending_style
    some(:running(seconds)) if seconds <= warning_seconds => ending_style
    else => holding_style
  }
}

// Some messages move up here, in fewer words, while the last row has something else to say.
fn Seat.bar_text(self, last_row: Message) -> Text {
  var parts: List<Text> = [@turn_text()]
  if @idle_countdown() is some(seconds) { parts.push("idle: {seconds}s left") }
  if @unguarded_owner() is some(name) and last_row is not :unguarded_line(_) {
    parts.push(warn_of_open_line(name))
  }

  if @has_lost_place() and last_row is not :lost_place | :pointer_above(_) {
    parts.push(lost_place_reason)
  }

  if @notices.has_refused_keys() and last_row is not :keys_refused | :at_guard {
    parts.push("keys refused")
  }

  if @guarded_owner() is some(name) { parts.push("{name} left a line open") }
  if @own_fate() is some(fate) and last_row is not :set_aside(_) {
    parts.push("your line: set aside, {if fate is :kept { "kept" } else { "not kept" }}")
  }

  if not @status.waiting.is_empty() { parts.push("next: {@labels(@status.waiting)}") }
  if @mode is :menu { parts.push("Ctrl-] types itself") }  // The menu's own row is full.
  if not @status.watching.is_empty() { parts.push("watching: {@labels(@status.watching)}") }
  parts.join("  |  ")
}

fn Seat.turn_text(self) -> Text {
  turn = @status.turn else {
    return if @status.waiting.is_empty() { "The keyboard is free" } else { "Handing over" }
  }

  who = if turn.holder == @name { "YOUR TURN" } else { "Keyboard: {@label(turn.holder)}" }
  match turn.clock {
    :unlimited => who
    :running(seconds) => "{who} {seconds / 60}:{(seconds % 60).zero_pad(2)}"
    :overtime(seconds) => "{who}, ending at a pause or in {seconds}s"
  }
}

fn Seat.label(self, name: Str) -> Text {
  if name == @name { "you" } else if @status.away.has(name) { "{name} (away)" } else { name }
}

fn Seat.labels(self, names: [Text]) -> Text { names.map(name => @label(name)).join(", ") }
