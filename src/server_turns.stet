// How the server applies the rotation: who is in it, and when the keyboard moves on.
part of server

fn Server.keep_time(edit self) {
  now = Clock.monotonic()
  @clear_old_pointers(now)
  while @rotation.first_overdue(now) is some(name) {
    @rotation.withdraw(name)
    @journal.note(:grace_expired, name)
    @set_lost_place(name, true)
  }

  if @rotation.end_due_turn(now) is some(turn) {
    @journal.note(:turn_expired, turn.holder, turn.number)
  }

  if @rotation.start_turn(now) is some(turn) {
    @journal.note(:turn_began, turn.holder, turn.number)
  }

  @rotation.start_idle_count(now)
}

// This doesn't go by the clock, since a key may be unread, or held up by a slow or dead link. If
// the holder's terminal answers queries, it has to show that none is.
fn Server.end_idle_turn(edit self, read_at: MonotonicTime) {
  claim if @rotation.timing.idle is none { @keeps_turn_of(old self) }

  holder = @rotation.turn?.holder else return
  known_until = @links.get(holder)?.caught_up_at else read_at
  turn = @rotation.end_idle_turn(known_until) else return
  @journal.note(:went_idle, turn.holder, turn.number)
  for id in @viewers.keys() {
    if @viewers[id].person?.name == turn.holder { @tell(id, :went_idle) }
  }
}

fn Server.request(edit self, name: Str) {
  if not @rotation.has(name) { @journal.note(:requested, name) }
  @rotation.request(name)
  @set_lost_place(name, false)
}

fn Server.withdraw(edit self, name: Str) {
  if @rotation.has(name) { @journal.note(:withdrew, name) }
  @rotation.withdraw(name)
  @set_lost_place(name, false)
}

fn Server.pass(edit self, id: Int, name: Str, turn: Int) {
  match @rotation.pass(name, turn) {
    :passed => @journal.note(:passed, name, turn)
    :not_holder => @tell(id, :refused(:not_holder))
    :nobody_waiting => @tell(id, :refused(:nobody_waiting))
  }
}
