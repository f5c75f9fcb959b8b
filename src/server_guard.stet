// The guard on a half-typed line: which keys it refuses, and the holder's choices about that line.
part of server

// Ctrl-E and Ctrl-U, which go to the end of a shell's line and erase it.
const clearing_keys: [u8] = "\u{5}\u{15}"

// Returns how many of the first events the guard refuses.
fn Server.count_refused(self, name: Str, events: [tui.Event]) -> Size {
  claim result <= events.size
  claim if @lines.guarded_owner(name) is not none {
    (every event in events[..result] { @encode(event) != [0x03] })
      and if result < events.size { @encode(events[result]) == [0x03] }
  } else {
    result == 0 or (result == 1 and @refused_for is not none and events[0] is :unknown(_))
  }

  if @lines.guarded_owner(name) is not none {
    return events.find_where(event => @encode(event) == [cutter.ctrl_c]) else events.size
  }

  // A switch of screens can lift the guard in a silence inside a key, whose rest mustn't be typed.
  is_rest_of_key = events is [first, ..] and key_names.is_rest_of_key(first)
  if is_rest_of_key and @refused_for is not none { 1 } else { 0 }
}

fn Server.choose(edit self, id: Int, name: Str, turn: Int, choice: Choice) {
  @carry_out(name, turn, choice) catch e {
    @tell(id, :refused(match e {
      Refusal(reason) => reason
      io.Error(_) => :choice_not_logged
    }))
  }
}

fn Server.carry_out(edit self, name: Str, turn: Int, choice: Choice) {
  claim if succeeds { (old @rotation).admits(name, turn) }
  claim if fails {
    identical(@lines, old @lines) and Conns<Peer>.send never called
  }

  // A line only becomes mine if I choose that, and it's logged.
  claim before Lines.hand_to(_, heir) {
    choice is :continue_line and heir == name and Journal.record_continuing returned _
  }

  // Continuing types nothing, and a line comes back just as it was kept for this person, once.
  claim Conns<Peer>.send.calls.size <= 1
  claim before Journal.record_input(_, logged_name, logged_turn, keys, _, _) {
    logged_name == name and logged_turn == turn and match choice {
      :continue_line => false
      :set_aside => keys == [0x05, 0x15]
      :bring_back => (old @lines).kept.get(name) is some(text) and keys == text.bytes
    }
  }

  claim if succeeds and choice is :bring_back { not @lines.kept.has(name) }
  claim before Lines.note_brought_back(_, _, is_noted_hidden) {
    last Journal.record_input(_, _, _, _, is_logged_hidden, _) returned _
      and is_noted_hidden == is_logged_hidden
  }

  if not @rotation.admits(name, turn) { fail Refusal.choice_out_of_turn }
  match choice {
    :continue_line => {
      owner = @lines.guarded_owner(name) else fail Refusal.no_guard
      @journal.record_continuing(name, turn, owner)
      @lines.hand_to(name)
    }
    :set_aside => {
      if @lines.guarded_owner(name) is none { fail Refusal.no_guard }
      if @lines.is_unknown() { fail Refusal.unknown_line }
      _ = @deliver(name, turn, clearing_keys, is_line_ended: false)
    }
    :bring_back => {
      text = @lines.kept_text(name)
      is_hidden = @deliver(name, turn, text, is_line_ended: false)
      @lines.note_brought_back(name, is_hidden)
      _ = @fates.swap_remove(name)
    }
  }
}
