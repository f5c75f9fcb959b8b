// How the server carries out the holder's choices about a half-typed line.
part of server

// Ctrl-E and Ctrl-U, which go to the end of a shell's line and erase it.
const clearing_keys: [u8] = "\u{5}\u{15}"

fn Server.choose(edit self, id: Int, name: Str, turn: Int, choice: Choice) {
  @carry_out(name, turn, choice) catch e {
    @tell(id, :refused(match e {
      Refusal(reason) => reason
      io.Error(_) => :choice_not_logged
    }))
  }
}

fn Server.carry_out(edit self, name: Str, turn: Int, choice: Choice) {
  if not @rotation.admits(name, turn) { fail Refusal.choice_out_of_turn }
  owner = @lines.guarded_owner(name) else fail Refusal.no_guard
  match choice {
    :continue_line => {
      @journal.record_continuing(name, turn, owner)
      @lines.hand_to(name)
    }
    :set_aside => @deliver(name, turn, clearing_keys, is_line_ended: false)
  }
}
