// How the holder's keys get into the log, and then to the program.
part of server

// The events are queued for the program in one piece or not at all, so no handover can split one.
// At somebody else's open line, that's only those from a Ctrl-C on.
fn Server.type_keys(edit self, id: Int, name: Str, turn: Int, events: [tui.Event]) {
  claim before Journal.record_input(_, logged_name, logged_turn, keys, _, _) {
    logged_name == name
      and logged_turn == turn
      and keys == events[(old self).count_refused(name, events)..].flat_map(
        event => (old self).encode(event)
      )
  }

  claim Conns<Peer>.send(key: :program).calls.size <= 1

  // If anything but Ctrl-C meets the guard, its sender is told.
  claim if (old @rotation).admits(name, turn)
      and (old @lines).guarded_owner(name) is not none
      and events is [first, ..]
      and (old self).encode(first) != [0x03] {
    Server.tell(id: id, message: :refused(:guarded)) called
  }

  // What the log hid is noted as hidden.
  claim before Lines.note_input(_, typist, _, is_noted_hidden) {
    last Journal.record_input(_, _, _, _, is_logged_hidden, _) returned _
      and is_noted_hidden == is_logged_hidden
      and typist == name
  }

  if not @rotation.admits(name, turn) {
    @journal.note(:discarded, name, turn)
    return @tell(id, :refused(:late_keys))
  }

  refused = @count_refused(name, events)
  if refused > 0 {
    @refused_for = @lines.guarded_owner(name) else @refused_for
    @journal.note(:refused, name, turn, owner: @refused_for)
    @tell(id, :refused(:guarded))
  }

  typed = events[refused..]
  last = typed.last() else return
  @refused_for = none
  encoded = typed.map(event => @encode(event))
  keys = encoded.flat_map(bytes => bytes)
  proof flat_map_same(encoded, bytes => bytes, typed, event => (old self).encode(event))
  prove keys == typed.flat_map(event => (old self).encode(event))
  prove keys.starts_with(encoded[0])
  if keys.is_empty() { return }

  is_line_ended = lines.is_clean_end(last, encoded[encoded.size - 1])
  is_hidden = @deliver(name, turn, keys, is_line_ended) catch _ {
    return @tell(id, :refused(:log_failed))
  }

  for at, bytes in encoded {
    if not bytes.is_empty() {
      @lines.note_input(name, lines.stroke_of(typed[at], bytes), is_hidden)
    }
  }
}

// Logs the holder's keys and queues them, or fails and changes nothing. The only keys that get
// past the guard are ones that set its line aside. Returns whether the log hid them.
fn Server.deliver(edit self, name: Str, turn: Int, keys: [u8], is_line_ended: Bool) -> Bool {
  // After a key such as Esc or Ctrl-X, Ctrl-E could run the line.
  proved require @lines.guarded_owner(name) is none
    or keys is [0x03, ..]
    or (keys == [0x05, 0x15] and not @lines.is_unknown())

  claim Conns<Peer>.send.calls.size <= 1
  claim if fails {
    identical(@lines, old @lines) and Conns<Peer>.send never called
  } else {
    @lines.guarded_owner(name) is none
  }

  owner = @lines.guarded_owner(name)
  is_password = Exec.modes(@terminal) is :ok(modes) and modes.hides_lines()
  @journal.record_input(name, turn, keys, is_password, owner)
  if owner is some(other) { @fates[other] = @lines.set_aside() }
  @write_keys(keys)
  @rotation.note_input(is_line_ended, Clock.monotonic())
  is_password
}

// Returns what the program is sent for an event. Bytes that aren't text couldn't be logged.
fn Server.encode(self, event: tui.Event) -> List<u8> {
  if event is :unknown(bytes) and bytes.is_ascii() { return bytes }
  @pane.encode_event(event, 0, 0)
}

// The queue has no limit for keys, so they're only lost if the program has closed its terminal.
fn Server.write_keys(edit self, keys: [u8]) { _ = @peers.send(:program, keys) }
