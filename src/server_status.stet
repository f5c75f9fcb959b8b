// What the viewers are told about the turn, the rotation, the open line and the pointers.
part of server

fn Server.publish_status(edit self) {
  // Viewers are told the rotation's own order and turn, whenever those have changed.
  claim @status.waiting == (old @rotation).waiting()
  claim @status.turn?.number == (old @rotation).turn?.number
    and @status.turn?.holder == (old @rotation).turn?.holder
  claim if @status != old @status {
    last Server.broadcast(_, message) returned _ and message == :status(@status)
  }

  @forget_told_fate()
  status = Status {
    turn: @rotation.turn.map(turn => protocol.TurnStatus {
      number: turn.number,
      holder: turn.holder,
      clock: @turn_clock(turn, Clock.monotonic()),
      idle_countdown: @rotation.idle_countdown(Clock.monotonic())
        .map(left => left.round_up(1s).seconds()),
    }),
    waiting: @rotation.waiting(),
    watching: @present()
      .map(person => Text(person.name))
      .filter(name => not @rotation.has(name))
      .sorted(),
    away: @rotation.members
      .filter(member => member.away_until is not none)
      .map(member => member.name),
    lost_place: @links.keys().filter(name => @links[name].has_lost_place),
    open_line: @lines.owner().map(owner => protocol.OpenLine {
      owner,
      is_guarded: @rotation.turn is some(turn) and @lines.guarded_owner(turn.holder) is not none,
      is_known: not @lines.is_unknown(),
    }),
    set_aside: if @rotation.turn is some(turn) { @fates.get(turn.holder) } else { none },
    pointers: @pointers.map((name, lit) => protocol.Pointer { name, spot: lit.spot }),
    has_idle_limit: @rotation.timing.idle is not none,
  }

  if status == @status { return }
  @status = status
  @broadcast(:status(status))
}

fn Server.turn_clock(self, turn: rotation.Turn, now: MonotonicTime) -> protocol.TurnClock {
  if not @rotation.is_anyone_waiting() { return :unlimited }
  seconds_left = ((turn.cutoff else turn.due_at) - now).round_up(1s).seconds()
  if turn.cutoff is none { :running(seconds_left) } else { :overtime(seconds_left) }
}

// An owner is told for a whole turn that their line was set aside. They're told for another if they
// were away at the end of that one, or still at a guard, which leaves little room for other news.
fn Server.forget_told_fate(edit self) {
  shown = @status.turn else return
  is_told = not @status.away.has(shown.holder) and @status.open_line?.is_guarded != true
  if is_told and shown.number != @rotation.turn?.number { _ = @fates.swap_remove(shown.holder) }
}
