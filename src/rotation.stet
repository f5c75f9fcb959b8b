// Decides who holds the keyboard. It uses no ports, and knows people only by name.

// How long the holder has to stop typing before a turn that's due to end does.
const pause_after_line = 1s
const pause_inside_line = 5s

// The least time between one turn's keys and the next one's. A program reads Esc and a key that
// follows it closely as one key, with Alt.
const handover_gap = 500ms

// `overtime` is how long a turn that's due to end may wait for a pause in the typing, and
// `grace` is how long a dropped connection keeps its turn or its place. `idle` is how long the
// holder may leave the keyboard unused while somebody is waiting, if that's limited.
pub data Timing { turn: Duration, overtime: Duration, grace: Duration, idle: Duration? = none }

// `away_until` is the end of the grace period, if their connection has dropped.
pub data Member { name: Text, away_until: MonotonicTime? = none }

pub data Turn {
  number: Int,
  holder: Text,
  due_at: MonotonicTime,
  busy_until: MonotonicTime,      // The holder counts as typing until then.
  is_mid_input: Bool = false,     // A paste or a special key has begun to arrive, and hasn't ended.
  cutoff: MonotonicTime? = none,  // When overtime ends, once it has begun.
}

// `members` are the people who want turns, in the order that they asked, including the holder.
// `holders` has the holder of every turn so far, so turn n was held by `holders[n - 1]`.
pub type Rotation {
  pub readonly timing: Timing,
  pub readonly members: List<Member> = [],
  pub readonly holders: List<Text> = [],
  pub readonly turn: Turn? = none,
  pub readonly last_input_at: MonotonicTime = MonotonicTime.distant_past(),
  pub readonly idle_since: MonotonicTime? = none,  // When the idle count began, if it's running.
}
  // The current turn is the latest one, and its holder wants it.
  claim if @turn is some(turn) {
    turn.number == @holders.size
      and @holders.last() == turn.holder
      and @members.any(member => member.name == turn.holder)
  }
  // Nobody has two places.
  claim every i in 0..@members.size {
    every j in 0..i { @members[j].name != @members[i].name }
  }
  // Whatever happens, I stay ahead of somebody until I get a turn or one of us leaves.
  claim every pub method {
    every first: Text {
      every second: Text {
        if (old self).is_ahead(first, second) and @has(first) and @has(second) {
          @is_ahead(first, second) or (old @turn is none and @is_held_by(first))
        }
      }
    }
  }
  // Only `start_turn` hands out the keyboard, and a turn that has ended never comes back.
  claim every pub method except [start_turn] {
    @holders == old @holders and (@turn is none or old @turn is not none)
  }
  // Nothing that the holder does, such as typing or reconnecting, buys them more time.
  claim every pub method except [start_turn, end_due_turn] {
    if @turn is some(turn) and old @turn is some(before) {
      turn.due_at == before.due_at and turn.cutoff == before.cutoff
    }
  }
  // The idle count only runs while the holder is connected, and so is somebody who's waiting.
  claim if @idle_since is not none {
    @turn is some(turn)
      and @members.any(member => member.name == turn.holder and member.away_until is none)
      and @members.any(member => member.name != turn.holder and member.away_until is none)
  }
  // Nothing moves its start, so one that has stopped begins from nothing.
  claim every pub method except [start_idle_count] {
    @idle_since is none or @idle_since == old @idle_since
  }

pub fn Rotation.new(timing: Timing) -> Rotation { Rotation { timing } }

pub fn Rotation.has(self, name: Str) -> Bool { @members.any(member => member.name == name) }

pub fn Rotation.is_held_by(self, name: Str) -> Bool {
  claim result == (@turn is not none and @holders.last() == name)

  @turn is some(turn) and turn.holder == name
}

// Whether keys that `name` typed during turn `number` may reach the program.
pub fn Rotation.admits(self, name: Str, number: Int) -> Bool {
  claim result == (@turn is not none and number == @holders.size and @holders.last() == name)

  @turn is some(turn) and turn.number == number and turn.holder == name
}

// Returns the number of the last turn that `name` had, or 0 if there wasn't one.
fn last_turn(holders: [Text], name: Str) -> Size {
  claim result <= holders.size
  claim if result > 0 { holders[result - 1] == name }
  claim every i in result..holders.size { holders[i] != name }

  if holders.find_last_where(holder => holder == name) is some(index) { index + 1 } else { 0 }
}

// Whether `first` has gone longer without a turn than `second`, or as long and asked earlier.
spec fn Rotation.is_ahead(self, first: Str, second: Str) -> Bool {
  any i in 0..@members.size {
    any j in 0..@members.size {
      @members[i].name == first
        and @members[j].name == second
        and (last_turn(@holders, first) < last_turn(@holders, second)
          or (last_turn(@holders, first) == last_turn(@holders, second) and i < j))
    }
  }
}

// Returns the people who are waiting, in the order that they'll get the keyboard.
pub fn Rotation.waiting(self) -> List<Text> {
  claim every name: Text { result.has(name) == (@has(name) and not @is_held_by(name)) }
  claim every j in 0..result.size {
    every i in 0..j { @is_ahead(result[i], result[j]) }
  }

  @members
    .filter(member => not @is_held_by(member.name))
    .sorted_by(member => last_turn(@holders, member.name))
    .map(member => member.name)
}

// Adds `name` to the rotation. Asking again changes nothing.
pub fn Rotation.request(edit self, name: Str) {
  claim @has(name) and @turn == old @turn
  claim every member in old @members { @members.has(member) }

  if not @has(name) { @members.push(Member { name }) }
}

// Takes `name` out of the rotation, and ends their turn if they have one.
pub fn Rotation.withdraw(edit self, name: Str) {
  claim @members == (old @members).filter(member => member.name != name)
  claim @turn == if (old self).is_held_by(name) { none } else { old @turn }

  if @is_held_by(name) { @turn = none }
  @members.retain(member => member.name != name)
  if not can_be_idle(@turn, @members) { @idle_since = none }
}

// Starts the grace period of `name`. Whatever they were partway through sending is gone.
pub fn Rotation.disconnect(edit self, name: Str, now: MonotonicTime) {
  claim @is_held_by(name) == (old self).is_held_by(name) and (@turn is none) == (old @turn is none)
  claim @members == (old @members).map(member => {
    if member.name == name { Member { name, away_until: now + @timing.grace } } else { member }
  })

  @note_mid_input(name, @holders.size, false)
  @set_away_until(name, now + @timing.grace)
}

// Ends the grace period of `name`, who has a new connection.
pub fn Rotation.reconnect(edit self, name: Str) {
  claim @is_held_by(name) == (old self).is_held_by(name) and (@turn is none) == (old @turn is none)
  claim @members
    == (old @members).map(member => if member.name == name { Member { name } } else { member })

  @note_mid_input(name, @holders.size, false)
  @set_away_until(name, none)
}

fn Rotation.set_away_until(edit self, name: Str, away_until: MonotonicTime?) {
  @members = @members.map(member => {
    if member.name == name { Member { name, away_until } } else { member }
  })

  if not can_be_idle(@turn, @members) { @idle_since = none }
}

// Returns somebody whose grace period is over, for the caller to withdraw.
pub fn Rotation.first_overdue(self, now: MonotonicTime) -> Text? {
  claim (result is not none)
    == any member in @members { member.away_until is some(end) and now >= end }
  claim if result is some(name) {
    any member in @members {
      member.name == name and member.away_until is some(end) and now >= end
    }
  }

  @members.first_where(member => member.away_until is some(end) and now >= end)?.name
}

pub type PassResult = passed | not_holder | nobody_waiting

// Ends turn `number` early, if `name` still has it. They stay in the rotation.
pub fn Rotation.pass(edit self, name: Str, number: Int) -> PassResult {
  claim @members == old @members
  claim (result is :passed) == ((old self).admits(name, number) and (old self).is_anyone_waiting())
  claim if result is :passed {
    (old self).is_held_by(name) and @turn is none
  } else {
    @turn == old @turn
  }

  if not @admits(name, number) { return :not_holder }
  if not @is_anyone_waiting() { return :nobody_waiting }
  _ = @end_turn()
  :passed
}

fn Rotation.end_turn(edit self) -> Turn? {
  @idle_since = none
  @turn.take()
}

// Records that the holder's keys have gone to the program.
pub fn Rotation.note_input(edit self, ends_line: Bool, now: MonotonicTime) {
  require @turn is not none

  claim @members == old @members and @last_input_at == now and @idle_since is none
  claim @turn is some(turn) and turn.busy_until == now + if ends_line { 1s } else { 5s }

  edit turn = @turn else panic("somebody holds the keyboard")
  turn.busy_until = now + if ends_line { pause_after_line } else { pause_inside_line }
  @last_input_at = now
  @idle_since = none
}

// Records whether `name` is partway through a paste or a special key of turn `number`.
pub fn Rotation.note_mid_input(edit self, name: Str, number: Int, is_mid_input: Bool) {
  claim @members == old @members
  claim if (old self).admits(name, number) {
    @turn is some(turn) and turn.is_mid_input == is_mid_input
  } else {
    @turn == old @turn
  }

  if @admits(name, number) and edit @turn is some(turn) { turn.is_mid_input = is_mid_input }
}

// Whether somebody is waiting and connected. No turn is ended for somebody who may not come back.
pub fn Rotation.is_anyone_waiting(self) -> Bool {
  claim result
    == any member in @members { member.away_until is none and not @is_held_by(member.name) }

  @members.any(member => member.away_until is none and not @is_held_by(member.name))
}

// Ends a turn whose time is up, if somebody is waiting and it's a good moment or overtime is over.
// Returns the turn that ended.
pub fn Rotation.end_due_turn(edit self, now: MonotonicTime) -> Turn? {
  claim @members == old @members
  claim (result is not none) == (old @turn is not none and @turn is none)
  claim if @turn is some(turn) {
    old @turn is some(before) and turn == Turn { ..before, cutoff: turn.cutoff }
  }

  // Nobody loses the keyboard early, or to nobody.
  claim if old @turn is some(turn) and @turn is none {
    now >= turn.due_at and (old self).is_anyone_waiting()
  }

  // Nobody is interrupted as they type or paste, until their overtime is over.
  claim if old @turn is some(turn) and @turn is none {
    if turn.is_mid_input or now < turn.busy_until {
      now >= (turn.cutoff else now + @timing.overtime)
    }
  }

  // Typing doesn't put off the end of overtime, and a pause ends the turn sooner.
  claim if old @turn is some(turn) and now >= turn.due_at and (old self).is_anyone_waiting() {
    if @turn is some(after) {
      after.cutoff is some(cutoff)
        and now < cutoff
        and cutoff == (turn.cutoff else now + @timing.overtime)
        and (turn.is_mid_input or now < turn.busy_until)
    }
  }

  is_wanted = @is_anyone_waiting()
  edit turn = @turn else return none
  if now < turn.due_at or not is_wanted {
    turn.cutoff = none
    return none
  }

  cutoff = turn.cutoff else now + @timing.overtime
  turn.cutoff = cutoff
  is_typing = turn.is_mid_input or now < turn.busy_until
  if is_typing and now < cutoff { none } else { @end_turn() }
}

// Whether the holder is keeping somebody waiting. One who's away hasn't chosen to, and has the
// grace period instead.
fn can_be_idle(turn: Turn?, members: [Member]) -> Bool {
  holder = turn?.holder else return false
  members.any(member => member.away_until is none and member.name == holder)
    and members.any(member => member.away_until is none and member.name != holder)
}

// Starts the idle count, if it should be running and isn't.
pub fn Rotation.start_idle_count(edit self, now: MonotonicTime) {
  claim @members == old @members and @turn == old @turn
  claim if @idle_since is not none {
    @idle_since == (old @idle_since else now)
  } else {
    not @is_anyone_waiting()
      or not @members.any(member => @is_held_by(member.name) and member.away_until is none)
  }

  if can_be_idle(@turn, @members) { @idle_since = @idle_since else now }
}

// Drops the idle count so far, if `name` is the holder.
pub fn Rotation.reset_idle_count(edit self, name: Str) {
  claim @members == old @members and @turn == old @turn
  claim @idle_since == if @is_held_by(name) { none } else { old @idle_since }

  if @is_held_by(name) { @idle_since = none }
}

// Returns how much longer the holder may be idle, from halfway on.
pub fn Rotation.idle_countdown(self, now: MonotonicTime) -> Duration? {
  limit = try @timing.idle
  idle = now - try @idle_since
  if idle * 2 >= limit { max(limit - idle, 0s) } else { none }
}

// Ends the turn of a holder who has been idle for too long, and returns it. Every key that they
// pressed before `known_until` has to have been noted.
pub fn Rotation.end_idle_turn(edit self, known_until: MonotonicTime) -> Turn? {
  claim @members == old @members
  claim if result is none { @turn == old @turn } else { result == old @turn and @turn is none }
  claim (result is not none)
    == (@timing.idle is some(limit)
      and old @idle_since is some(since)
      and known_until - since >= limit
      and old @turn is some(turn)
      and (not turn.is_mid_input or known_until - since >= limit + @timing.overtime))

  // Nobody loses the keyboard to nobody, or while they're away.
  claim if result is some(turn) {
    (old self).is_anyone_waiting()
      and every member in @members { member.name != turn.holder or member.away_until is none }
  }

  limit = try @timing.idle
  idle = known_until - try @idle_since
  is_waiting_for_rest = @turn?.is_mid_input == true and idle < limit + @timing.overtime
  if idle < limit or is_waiting_for_rest { none } else { @end_turn() }
}

// Gives a free keyboard to whoever has gone longest without it, and returns the new turn.
pub fn Rotation.start_turn(edit self, now: MonotonicTime) -> Turn? {
  claim @members == old @members
  claim (result is not none)
    == (old @turn is none and not @members.is_empty() and now - @last_input_at >= 500ms)
  claim if result is some(turn) {
    @turn == turn and @holders == old @holders + [turn.holder] and turn.due_at == now + @timing.turn
  } else {
    @turn == old @turn and @holders == old @holders
  }

  // The turn goes to whoever was shown first among the waiting, and nobody was ahead of them.
  claim if result is some(turn) {
    (old self).waiting().first() == turn.holder
      and every name: Text { not (old self).is_ahead(name, turn.holder) }
  }

  // Nobody gets another turn until everyone who's waiting has had one since.
  claim if result is some(turn) {
    every earlier in 0..old @holders.size {
      if @holders[earlier] == turn.holder {
        every member in @members {
          any since in earlier..old @holders.size { @holders[since] == member.name }
        }
      }
    }
  }

  if @turn is not none or now - @last_input_at < handover_gap { return none }
  next = try @members.min_by(member => last_turn(@holders, member.name))
  turn = Turn {
    number: @holders.size + 1,
    holder: next.name,
    due_at: now + @timing.turn,
    busy_until: now,
  }

  @holders.push(turn.holder)
  @turn = turn
  turn
}
