// How the server applies the rotation: whose keys go through, and when the keyboard moves on.
part of server

fn Server.keep_time(edit self) {
  now = Clock.monotonic()
  @clear_old_pointers(now)
  while @rotation.first_overdue(now) is some(name) {
    @rotation.withdraw(name)
    @journal.note(:grace_expired, name)
    @set_lost_place(name, true)
  }

  if @rotation.end_due_turn(now) is some(turn) {
    @journal.note(:turn_expired, turn.holder, turn.number)
  }

  if @rotation.start_turn(now) is some(turn) {
    @journal.note(:turn_began, turn.holder, turn.number)
  }

  @rotation.start_idle_count(now)
}

// This doesn't go by the clock, since a key may be unread, or held up by a slow or dead link. If
// the holder's terminal answers queries, it has to show that none is.
fn Server.end_idle_turn(edit self, read_at: MonotonicTime) {
  claim if @rotation.timing.idle is none { @keeps_turn_of(old self) }

  holder = @rotation.turn?.holder else return
  known_until = @links.get(holder)?.caught_up_at else read_at
  turn = @rotation.end_idle_turn(known_until) else return
  @journal.note(:went_idle, turn.holder, turn.number)
  for id in @viewers.keys() {
    if @viewers[id].person?.name == turn.holder { @tell(id, :went_idle) }
  }
}

fn Server.request(edit self, name: Str) {
  if not @rotation.has(name) { @journal.note(:requested, name) }
  @rotation.request(name)
  @set_lost_place(name, false)
}

fn Server.withdraw(edit self, name: Str) {
  if @rotation.has(name) { @journal.note(:withdrew, name) }
  @rotation.withdraw(name)
  @set_lost_place(name, false)
}

fn Server.pass(edit self, id: Int, name: Str, turn: Int) {
  match @rotation.pass(name, turn) {
    :passed => @journal.note(:passed, name, turn)
    :not_holder => @tell(id, :refused(:not_holder))
    :nobody_waiting => @tell(id, :refused(:nobody_waiting))
  }
}

// The events are queued for the program in one piece or not at all, so no handover can split one.
// At somebody else's open line, that's only those from a Ctrl-C on.
fn Server.type_keys(edit self, id: Int, name: Str, turn: Int, events: [tui.Event]) {
  claim before Journal.record_input(_, logged_name, logged_turn, keys, _, _) {
    logged_name == name
      and logged_turn == turn
      and keys == events[(old self).count_refused(name, events)..].flat_map(
        event => (old self).encode(event)
      )
  }

  claim Conns<Peer>.send(key: :program).calls.size <= 1

  // If anything but Ctrl-C meets the guard, its sender is told.
  claim if (old @rotation).admits(name, turn)
      and (old @lines).guarded_owner(name) is not none
      and events is [first, ..]
      and (old self).encode(first) != [0x03] {
    Server.tell(id: id, message: :refused(:guarded)) called
  }

  // What the log hid is noted as hidden.
  claim before Lines.note_input(_, typist, _, is_noted_hidden) {
    last Journal.record_input(_, _, _, _, is_logged_hidden, _) returned _
      and is_noted_hidden == is_logged_hidden
      and typist == name
  }

  if not @rotation.admits(name, turn) {
    @journal.note(:discarded, name, turn)
    return @tell(id, :refused(:late_keys))
  }

  refused = @count_refused(name, events)
  if refused > 0 {
    @refused_for = @lines.guarded_owner(name) else @refused_for
    @journal.note(:refused, name, turn, owner: @refused_for)
    @tell(id, :refused(:guarded))
  }

  typed = events[refused..]
  last = typed.last() else return
  @refused_for = none
  encoded = typed.map(event => @encode(event))
  keys = encoded.flat_map(bytes => bytes)
  proof flat_map_same(encoded, bytes => bytes, typed, event => (old self).encode(event))
  prove keys == typed.flat_map(event => (old self).encode(event))
  prove keys.starts_with(encoded[0])
  if keys.is_empty() { return }

  is_line_ended = lines.is_clean_end(last, encoded[encoded.size - 1])
  is_hidden = @deliver(name, turn, keys, is_line_ended) catch _ {
    return @tell(id, :refused(:log_failed))
  }

  for at, bytes in encoded {
    if not bytes.is_empty() {
      @lines.note_input(name, lines.stroke_of(typed[at], bytes), is_hidden)
    }
  }
}

// Returns how many of the first events the guard refuses.
fn Server.count_refused(self, name: Str, events: [tui.Event]) -> Size {
  claim result <= events.size
  claim if @lines.guarded_owner(name) is not none {
    (every event in events[..result] { @encode(event) != [0x03] })
      and if result < events.size { @encode(events[result]) == [0x03] }
  } else {
    result == 0 or (result == 1 and @refused_for is not none and events[0] is :unknown(_))
  }

  if @lines.guarded_owner(name) is not none {
    return events.find_where(event => @encode(event) == [cutter.ctrl_c]) else events.size
  }

  // A switch of screens can lift the guard in a silence inside a key, whose rest mustn't be typed.
  is_rest_of_key = events is [first, ..] and key_names.is_rest_of_key(first)
  if is_rest_of_key and @refused_for is not none { 1 } else { 0 }
}

// Logs the holder's keys and queues them, or fails and changes nothing. The only keys that get
// past the guard are ones that set its line aside. Returns whether the log hid them.
fn Server.deliver(edit self, name: Str, turn: Int, keys: [u8], is_line_ended: Bool) -> Bool {
  // After a key such as Esc or Ctrl-X, Ctrl-E could run the line.
  proved require @lines.guarded_owner(name) is none
    or keys is [0x03, ..]
    or (keys == [0x05, 0x15] and not @lines.is_unknown())

  claim Conns<Peer>.send.calls.size <= 1
  claim if fails {
    identical(@lines, old @lines) and Conns<Peer>.send never called
  } else {
    @lines.guarded_owner(name) is none
  }

  owner = @lines.guarded_owner(name)
  is_password = Exec.modes(@terminal) is :ok(modes) and modes.hides_lines()
  @journal.record_input(name, turn, keys, is_password, owner)
  if owner is some(other) { @fates[other] = @lines.set_aside() }
  @write_keys(keys)
  @rotation.note_input(is_line_ended, Clock.monotonic())
  is_password
}

// Returns what the program is sent for an event. Bytes that aren't text couldn't be logged.
fn Server.encode(self, event: tui.Event) -> List<u8> {
  if event is :unknown(bytes) and bytes.is_ascii() { return bytes }
  @pane.encode_event(event, 0, 0)
}

// The queue has no limit for keys, so they're only lost if the program has closed its terminal.
fn Server.write_keys(edit self, keys: [u8]) { _ = @peers.send(:program, keys) }

fn Server.publish_status(edit self) {
  // Viewers are told the rotation's own order and turn, whenever those have changed.
  claim @status.waiting == (old @rotation).waiting()
  claim @status.turn?.number == (old @rotation).turn?.number
    and @status.turn?.holder == (old @rotation).turn?.holder
  claim if @status != old @status {
    last Server.broadcast(_, message) returned _ and message == :status(@status)
  }

  @forget_told_fate()
  status = Status {
    turn: @rotation.turn.map(turn => protocol.TurnStatus {
      number: turn.number,
      holder: turn.holder,
      clock: @turn_clock(turn, Clock.monotonic()),
      idle_countdown: @rotation.idle_countdown(Clock.monotonic())
        .map(left => left.round_up(1s).seconds()),
    }),
    waiting: @rotation.waiting(),
    watching: @present()
      .map(person => Text(person.name))
      .filter(name => not @rotation.has(name))
      .sorted(),
    away: @rotation.members
      .filter(member => member.away_until is not none)
      .map(member => member.name),
    lost_place: @links.keys().filter(name => @links[name].has_lost_place),
    open_line: @lines.owner().map(owner => protocol.OpenLine {
      owner,
      is_guarded: @rotation.turn is some(turn) and @lines.guarded_owner(turn.holder) is not none,
      is_known: not @lines.is_unknown(),
    }),
    set_aside: if @rotation.turn is some(turn) { @fates.get(turn.holder) } else { none },
    pointers: @pointers.map((name, lit) => protocol.Pointer { name, spot: lit.spot }),
    has_idle_limit: @rotation.timing.idle is not none,
  }

  if status == @status { return }
  @status = status
  @broadcast(:status(status))
}

fn Server.turn_clock(self, turn: rotation.Turn, now: MonotonicTime) -> protocol.TurnClock {
  if not @rotation.is_anyone_waiting() { return :unlimited }
  seconds_left = ((turn.cutoff else turn.due_at) - now).round_up(1s).seconds()
  if turn.cutoff is none { :running(seconds_left) } else { :overtime(seconds_left) }
}
