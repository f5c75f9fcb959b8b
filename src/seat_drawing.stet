// Draws the shared screen, with two rows below it: whose turn it is, and a hint or a notice.
part of seat

const watching_style = tui.Style { color: :numbered(255), background: :numbered(238) }
const holding_style = tui.Style { color: :numbered(16), background: :numbered(78) }
const ending_style = tui.Style { color: :numbered(16), background: :numbered(214) }

// The holder's bar changes color this long before their time is up.
const warning_seconds = 15

const lost_place_reason = "You lost the connection for too long"

// Whether the program has asked for its half-drawn screen not to be shown yet.
pub fn Seat.is_mid_update(self) -> Bool { @pane.is_updating() }

pub fn Seat.frame(self, terminal: (Int, Int)) -> tui.Frame {
  (columns, rows) = terminal
  var screen = @pane.frame(@live_top() - @view_top())
  @draw_pointers(edit screen)
  var frame = tui.Frame.new(terminal)
  frame.cursor = if @mode is :pointing(_) { none } else { screen.cursor }
  frame.put_frame(0, 0, screen)

  blank = " ".repeat(columns)
  frame.put(0, rows - 2, blank, @bar_style())
  frame.put(1, rows - 2, @bar_text(), @bar_style())
  frame.put(0, rows - 1, blank, tui.Style {})
  is_quiet = not (@is_hint_hidden() or @is_at_guard() or @has_lost_place())
    and @unguarded_owner() is none
    and @own_fate() is none
    and @idle_countdown() is none
  frame.put(1, rows - 1, @last_row(), tui.Style { dim: is_quiet, bold: not is_quiet })
  frame
}

fn Seat.last_row(self) -> Text { @notices.latest().map(notice => notice.text()) else @hint() }

fn Seat.bar_style(self) -> tui.Style {
  if @own_turn() is none { return watching_style }
  if @idle_countdown() is not none { return ending_style }
  match @status.turn?.clock {
    some(:overtime(_)) => ending_style
    some(:running(seconds)) if seconds <= warning_seconds => ending_style
    else => holding_style
  }
}

fn Seat.bar_text(self) -> Text {
  var parts: List<Text> = [@turn_text()]
  if @idle_countdown() is some(seconds) { parts.push("idle: {seconds}s left") }

  // These move up here while their own row has something else to say.
  if @is_hint_hidden() {
    if @unguarded_owner() is some(name) { parts.push(warn_of_open_line(name)) }
    if @has_lost_place() { parts.push(lost_place_reason) }
  }

  if @notices.has_refused_keys() and (@notices.latest() is not none or @mode is not :normal) {
    parts.push("keys refused")
  }

  if @guarded_owner() is some(name) { parts.push("{name} left a line open") }
  if @own_fate() is some(fate) and @last_row() != describe_fate(fate) {
    parts.push("your line: set aside, {if fate is :kept { "kept" } else { "not kept" }}")
  }

  if not @status.waiting.is_empty() { parts.push("next: {@labels(@status.waiting)}") }
  if @mode is :menu { parts.push("Ctrl-] types itself") }  // The menu's own row is full.
  if not @status.watching.is_empty() { parts.push("watching: {@labels(@status.watching)}") }
  parts.join("  |  ")
}

fn Seat.turn_text(self) -> Text {
  turn = @status.turn else {
    return if @status.waiting.is_empty() { "The keyboard is free" } else { "Handing over" }
  }

  who = if turn.holder == @name { "YOUR TURN" } else { "Keyboard: {@label(turn.holder)}" }
  match turn.clock {
    :unlimited => who
    :running(seconds) => "{who} {seconds / 60}:{(seconds % 60).zero_pad(2)}"
    :overtime(seconds) => "{who}, ending at a pause or in {seconds}s"
  }
}

fn Seat.label(self, name: Str) -> Text {
  if name == @name { "you" } else if @status.away.has(name) { "{name} (away)" } else { name }
}

fn Seat.labels(self, names: [Text]) -> Text { names.map(name => @label(name)).join(", ") }

// Returns whose unfinished line this person's keys would be added to, since there's no guard.
fn Seat.unguarded_owner(self) -> Text? {
  line = try @status.open_line
  if @own_turn() is none or line.is_guarded or line.owner == @name { none } else { line.owner }
}

// Returns whose line is holding things up.
fn Seat.guarded_owner(self) -> Text? {
  if @status.open_line is some(line) and line.is_guarded { line.owner } else { none }
}

// Whether it's this person's keys that the guard refuses.
fn Seat.is_at_guard(self) -> Bool { @guarded_owner() is not none and @own_turn() is not none }

fn Seat.guard_choices(self) -> Text {
  set_aside = if @status.open_line?.is_known == true { "Ctrl-] s sets it aside, " } else { "" }
  "Ctrl-] c continues it, {set_aside}Ctrl-C cancels."
}

fn Seat.own_fate(self) -> Fate? {
  if @own_turn() is none { none } else { @status.set_aside }
}

table describe_fate(fate: Fate) -> Str {
  :kept     => "Your line was set aside, and kept. Ctrl-] b brings it back."
  :not_kept => "Your line was set aside, and wasn't kept."
}

fn warn_of_open_line(name: Str) -> Text { "{name} may have left a line half typed" }

fn Seat.has_lost_place(self) -> Bool { @status.lost_place.has(@name) }

fn Seat.is_hint_hidden(self) -> Bool {
  @notices.latest() is not none or @notices.has_refused_keys() or @mode is not :normal
}

fn Seat.hint(self) -> Text {
  match @mode {
    :menu => "r request  p pass  l point  w watch  d detach  c continue  s set aside  b back"
    :pointing(_) if @pointed_line() is none =>
      "The screen changed size, so your pointer went out. Arrows point, Esc leaves."
    :pointing(_) => "Arrows move, Tab finds others' lines, Enter leaves it lit, Esc clears."
    :normal if @is_at_guard() and not @notices.has_refused_keys() =>
      "Choose first: {@guard_choices()}"
    :normal if @is_at_guard() => "Keys refused: {@guard_choices()}"
    :normal if @notices.has_refused_keys() => Notice.refused(:guarded).text()
    :normal if @unguarded_owner() is some(name) => "Check the screen: {warn_of_open_line(name)}."
    :normal if @pointer_above() is some(name) =>
      "{name} is pointing above the screen. Ctrl-] l, then Tab, goes there."
    :normal if @has_lost_place() => "{lost_place_reason}, so you're watching. Ctrl-] r rejoins."
    :normal if @own_fate() is some(fate) => describe_fate(fate)
    :normal if @guarded_owner() is some(name) =>
      "{name}'s line is holding things up. Ctrl-] shows the menu."
    :normal if @idle_countdown() is not none =>
      "You're idle, and somebody is waiting. Any key keeps your turn."
    :normal if @own_turn() is not none => "Ctrl-] p passes the keyboard. Ctrl-] shows the menu."
    :normal if @status.waiting.has(@name) => "You're in line. Ctrl-] shows the menu."
    :normal => "Ctrl-] r requests a turn. Ctrl-] shows the menu."
  }
}
