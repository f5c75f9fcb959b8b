// Decides what there is to tell this person, and which message has the last row.
part of seat

type Message =
  | notice(Notice)
  | menu
  | pointing
  | pointer_cleared
  | at_guard
  | keys_refused
  | unguarded_line(owner: Text)
  | pointer_above(name: Text)
  | lost_place
  | set_aside(Fate)
  | held_up(owner: Text)
  | idle
  | holding
  | waiting
  | watching

// Returns every message that applies, most pressing first. The first has the last row.
fn Seat.messages(self) -> List<Message> {
  claim not result.is_empty()

  var messages = List<Message>()
  if @notices.latest() is some(notice) { messages.push(:notice(notice)) }
  match @mode {
    :menu => messages.push(:menu)
    :pointing(_) =>
      messages.push(if @pointed_line() is none { :pointer_cleared } else { :pointing })
    :normal => {}
  }

  if @is_at_guard() { messages.push(:at_guard) }
  if @notices.has_refused_keys() { messages.push(:keys_refused) }
  if @unguarded_owner() is some(owner) { messages.push(:unguarded_line(owner)) }
  if @pointer_above() is some(name) { messages.push(:pointer_above(name)) }
  if @has_lost_place() { messages.push(:lost_place) }
  if @own_fate() is some(fate) { messages.push(:set_aside(fate)) }
  if @guarded_owner() is some(owner) { messages.push(:held_up(owner)) }
  if @idle_countdown() is not none { messages.push(:idle) }
  is_waiting = @status.waiting.has(@name)
  messages.push(
    if @own_turn() is not none { :holding } else if is_waiting { :waiting } else { :watching }
  )
  messages
}

// The last row is bold while an urgent message applies, even one that it has no room for.
fn is_urgent(message: Message) -> Bool {
  message is not :pointer_above(_) | :held_up(_) | :holding | :waiting | :watching
}

fn Seat.words_for(self, message: Message) -> Text {
  match message {
    :notice(notice) => notice.text()
    :menu => "r request  p pass  l point  w watch  d detach  c continue  s set aside  b back"
    :pointing => "Arrows move, Tab finds others' lines, Enter leaves it lit, Esc clears."
    :pointer_cleared =>
      "The screen changed size, so your pointer went out. Arrows point, Esc leaves."
    :at_guard if @notices.has_refused_keys() => "Keys refused: {@guard_choices()}"
    :at_guard => "Choose first: {@guard_choices()}"
    :keys_refused => Notice.refused(:guarded).text()
    :unguarded_line(owner) => "Check the screen: {warn_of_open_line(owner)}."
    :pointer_above(name) => "{name} is pointing above the screen. Ctrl-] l, then Tab, goes there."
    :lost_place => "{lost_place_reason}, so you're watching. Ctrl-] r rejoins."
    :set_aside(:kept) => "Your line was set aside, and kept. Ctrl-] b brings it back."
    :set_aside(:not_kept) => "Your line was set aside, and wasn't kept."
    :held_up(owner) => "{owner}'s line is holding things up. Ctrl-] shows the menu."
    :idle => "You're idle, and somebody is waiting. Any key keeps your turn."
    :holding => "Ctrl-] p passes the keyboard. Ctrl-] shows the menu."
    :waiting => "You're in line. Ctrl-] shows the menu."
    :watching => "Ctrl-] r requests a turn. Ctrl-] shows the menu."
  }
}

const lost_place_reason = "You lost the connection for too long"

fn warn_of_open_line(name: Str) -> Text { "{name} may have left a line half typed" }

fn Seat.guard_choices(self) -> Text {
  set_aside = if @status.open_line?.is_known == true { "Ctrl-] s sets it aside, " } else { "" }
  "Ctrl-] c continues it, {set_aside}Ctrl-C cancels."
}

// Returns whose unfinished line this person's keys would be added to, since there's no guard.
fn Seat.unguarded_owner(self) -> Text? {
  line = try @status.open_line
  if @own_turn() is none or line.is_guarded or line.owner == @name { none } else { line.owner }
}

// Returns whose line is holding things up.
fn Seat.guarded_owner(self) -> Text? {
  if @status.open_line is some(line) and line.is_guarded { line.owner } else { none }
}

// Whether it's this person's keys that the guard refuses.
fn Seat.is_at_guard(self) -> Bool { @guarded_owner() is not none and @own_turn() is not none }

fn Seat.own_fate(self) -> Fate? {
  if @own_turn() is none { none } else { @status.set_aside }
}

fn Seat.has_lost_place(self) -> Bool { @status.lost_place.has(@name) }
