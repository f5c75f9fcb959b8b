// A dropped or silent link keeps its place for the grace period, and one that works isn't dropped.
import server/scenarios
import /src/protocol { ToServer }
import /src/spot { Spot }
import ./helpers/clients { attach_as, menu, paste_end, paste_start, press }
import ./helpers/links { Remote, let_pass, with_remotes }
import ./helpers/probe { Probe, member }
import ./helpers/session { logged, program_input, times_logged, wait, with_options, with_session }

with scenarios

test "a dropped holder can come back, and is passed over if they don't" {
  with_session([:read_to_end], _ => {
    var ann = member("ann"), bob = member("bob")
    _ = take ann
    wait(29s)
    expect bob.holder() == "ann" and bob.status.away == ["ann"]
    var back = Probe("ann")
    back.type_in(1, "a")
    _ = take back
    wait(30.2s)
    expect bob.holder() == "bob" and bob.status.waiting == [] and program_input() == "a"
  })
}

test "somebody who drops while waiting keeps their place for as long as --grace says" {
  with_options("--grace 10s", [:read_to_end], _ => {
    var ann = member("ann"), bob = member("bob"), cy = member("cy")
    (absence, next) = each((9.9s, "bob"), (10.2s, "cy"))
    _ = take bob
    wait(absence)
    _back = member("bob")
    ann.say(:pass(1))
    expect cy.holder() == next
  })
}

test "somebody whose link goes silent as they wait is away, and then out of the rotation" {
  with_options("--grace 5s", [:read_to_end], _ => {
    var ann = Remote("ann"), bob = Remote("bob")
    bob.is_silent = true
    let_pass(14s, edit ann, edit bob)
    expect ann.screen().contains("next: bob (away)") and times_logged("dropped bob") == 1
    ann.type_text("{menu}p")
    let_pass(1s, edit ann, edit bob)
    expect ann.screen().contains("Nobody is waiting")
    let_pass(4s, edit ann, edit bob)
    expect ann.screen().contains("YOUR TURN") and not ann.screen().contains("bob")
    expect logged().last_items(2) == ["dropped bob", "grace_expired bob"]
      and times_logged("turn_began ann") == 1
  })
}

test "whenever my link dies, and whatever I was sending, I hold nobody up beyond 15s and the grace" {
  set_time_limit(120s)
  (round_trip, lead_in) = each((0s, 0s), (0s, 1.75s), (4s, 3s), (4s, 6.25s))
  last_keys = each("", "a", "\u{1b}", "\u{1b}[1;", "{paste_start}a")
  with_remotes("--grace 1s", (edit bob, edit ann) => {
    bob.round_trip = round_trip
    let_pass(lead_in, edit bob, edit ann)
    bob.link.client.type_text(last_keys)
    bob.is_silent = true
    let_pass(15s, edit bob, edit ann)
    expect times_logged("dropped bob") == 1 and times_logged("dropped ann") == 0
    let_pass(1s, edit bob, edit ann)
    expect ann.screen().contains("YOUR TURN")
  })
}

test "a link that works is never dropped, however quiet it is, and nor is one that never answers" {
  set_time_limit(120s)
  (round_trip, stall) = each((0s, 0s), (4s, 0s), (0s, 4s), (4s, 4s))
  with_remotes("", (edit bob, edit ann) => {
    cat = attach_as("cat")
    press(cat, "{menu}r")
    before = logged()
    bob.round_trip = round_trip
    ann.round_trip = round_trip
    for step in 0..6 {
      let_pass(10s - stall + step * 250ms, edit bob, edit ann)
      ann.is_silent = true
      let_pass(stall, edit bob, edit ann)
      ann.is_silent = false
      expect bob.screen().contains("next: ann, cat") and not bob.screen().contains("away")
    }

    expect program_input() == "" and logged() == before
  })
}

test "a slow paste arrives as it was, and never counts as a drop" {
  (letters, pause) = each(("abcdefghij".repeat(4), 500ms), ("ab", 16s))
  with_remotes("", (edit bob, edit ann) => {
    bob.type_text(paste_start)
    for letter in letters.chars {
      let_pass(pause, edit bob, edit ann)
      bob.type_text("{letter}")
    }

    bob.type_text(paste_end)
    let_pass(500ms, edit bob, edit ann)
    expect program_input() == paste_start + letters + paste_end and times_logged("dropped bob") == 0
  })
}

test "if my link is back within the grace period, I have my turn, and its keys are typed once" {
  with_remotes("", (edit bob, edit ann) => {
    bob.is_silent = true
    bob.type_text("ls")
    let_pass(20s, edit bob, edit ann)
    expect ann.screen().contains("Keyboard: bob (away)")
    bob.is_silent = false
    let_pass(30s, edit bob, edit ann)
    expect ann.screen().contains("Keyboard: bob 4:") and program_input() == "ls"
    expect logged().last_items(4)
      == ["requested ann", "dropped bob", "attached bob", "typed bob ls"]
  })
}

test "if my link is back too late, I'm a watcher, and am told why until I ask for a turn" {
  keys = each("", "late", "{menu}p")
  with_remotes("--grace 5s", (edit bob, edit ann) => {
    bob.is_silent = true
    bob.type_text(keys)
    let_pass(21s, edit bob, edit ann)
    bob.is_silent = false
    let_pass(1s, edit bob, edit ann)
    expect bob.screen().contains("lost the connection for too long")
    expect ann.screen().contains("YOUR TURN  |  watching: bob")
    expect program_input() == "" and times_logged("attached bob") == 2
    bob.type_text("{menu}r")
    let_pass(1s, edit bob, edit ann)
    expect bob.screen().contains("next: you") and not bob.screen().contains("too long")
  })
}

test "a silent link whose ptk then ends, or is replaced, has dropped just once" {
  is_replaced = each(false, true)
  with_remotes("--grace 10s", (edit bob, edit ann) => {
    bob.is_silent = true
    let_pass(18s, edit bob, edit ann)
    if is_replaced { _ = attach_as("bob") } else { bob.link.client.signal(:hup) }
    let_pass(7s, edit bob, edit ann)
    expect logged()[6..]
      == if is_replaced {
        ["dropped bob", "attached bob"]
      } else {
        ["dropped bob", "grace_expired bob", "turn_began ann"]
      }
  })
}

test "a handover still waits for my paste if my link was silent in the middle of it" {
  with_remotes("--turn 25s", (edit bob, edit ann) => {
    bob.type_text("{paste_start}one")
    let_pass(1s, edit bob, edit ann)
    bob.is_silent = true
    let_pass(20s, edit bob, edit ann)
    bob.is_silent = false
    let_pass(10s, edit bob, edit ann)
    bob.type_text(" two{paste_end}")
    let_pass(500ms, edit bob, edit ann)
    expect program_input() == "{paste_start}one two{paste_end}" and times_logged("dropped bob") == 1
  })
}

test "a watcher's silent link isn't a drop, and doesn't count against their next request" {
  with_remotes("", (edit bob, edit ann) => {
    ann.type_text("{menu}w")
    let_pass(1s, edit bob, edit ann)
    ann.is_silent = true
    ann.type_text("{menu}r")
    let_pass(20s, edit bob, edit ann)
    ann.is_silent = false
    let_pass(1s, edit bob, edit ann)
    expect logged().last_items(2) == ["withdrew ann", "requested ann"]
  })
}

test "somebody whose link is silent neither limits the screen nor points, until it's back" {
  with_session([:read_to_end], _ => {
    var ann = member("ann"), bob = Probe("bob", 40, 10)
    first_line = Spot { line: 0, text: "", resizes: 0 }
    for message in [ToServer.alive, :request, :point(first_line)] { bob.say(message) }
    wait(13s)
    ann.listen()
    expect ann.pane.columns == 80 and ann.status.pointers == [] and ann.status.away == ["bob"]
    bob.say(:alive)
    ann.listen()
    expect ann.pane.columns == 40 and ann.status.away == []
  })
}
