// Only the holder's keys are typed, and the keyboard moves on in order, at a pause.
import extra/tui
import server/scenarios
import /src/keyboard { Input }
import /src/protocol { ToServer }
import /src/seat { Seat }
import ./helpers/clients { attach_as, menu, press, screen_of, with_ann_and_bob, with_pair }
import ./helpers/probe { Probe, member }
import ./helpers/session { logged, program_input, unguarded, wait, with_options, with_session }

with scenarios

test "only the holder's keys of this turn reach the program" {
  with_options(unguarded, [:read_to_end], _ => {
    var ann = member("ann"), bob = member("bob"), cy = Probe("cy")
    ann.type_in(1, "a")
    bob.type_in(each(1, 2), "X")
    cy.type_in(1, "X")
    expect cy.status.waiting == ["bob"] and cy.status.watching == ["cy"]
    wait(61s)
    ann.type_in(1, "X")
    bob.type_in(2, "b")
    bob.say(:pass(2))
    wait(1s)
    ann.type_in(1, "X")
    ann.type_in(3, "c")
    expect program_input() == "abc" and ann.refusals == [:late_keys, :late_keys]
  })
}

test "the holder types, and a watcher doesn't" {
  with_pair(unguarded, (ann, bob) => {
    press(ann, "l{menu}{menu}\u{1b}[A")
    press(bob, "X{menu}{menu}")
    expect program_input() == "l{menu}\u{1b}[A" and screen_of(bob).contains("wasn't typed")
    press(ann, "{menu}p")
    wait(1s)
    expect screen_of(bob).contains("ann may have left a line half typed")
  })
}

test "viewers see the program and the rotation, and use the menu" {
  with_session([:stdout("hello"), :read_to_end], _ => {
    ann = attach_as("ann")
    bob = attach_as("bob")
    expect screen_of(bob).starts_with("hello")
    expect screen_of(bob).contains("The keyboard is free  |  watching: ann, you")
    press(ann, "{menu}r")
    press(bob, "{menu}r")
    expect screen_of(ann).contains("YOUR TURN 1:00  |  next: bob")
    press(ann, "{menu}p")
    expect screen_of(ann).contains("Keyboard: bob 1:00  |  next: you")
    press(bob, "{menu}d")
    expect bob.wait_for_exit(1s) == 0 and screen_of(ann).contains("YOUR TURN")
    press(ann, "{menu}p")
    expect screen_of(ann).contains("Nobody is waiting")
  })
}

test "the menu shows every command within 80 columns" {
  with_ann_and_bob((ann, _) => {
    press(ann, menu)
    expect screen_of(ann).contains("r request  p pass  l point  w watch  d detach")
    expect screen_of(ann).contains("c continue  s set aside  b back")
    expect screen_of(ann).contains("Ctrl-] types itself")
  })
}

test "turns are given in the order that the bar shows" {
  with_session([:read_to_end], _ => {
    ann = attach_as("ann")
    di = attach_as("di")
    bob = attach_as("bob")
    cy = attach_as("cy")
    for client in [ann, di] { press(client, "{menu}r") }
    press(ann, "{menu}p")
    for client in [cy, bob] { press(client, "{menu}r") }
    expect screen_of(di).contains("next: cy, bob, ann")
    wait(3m)
    expect logged().filter(entry => entry.starts_with("turn_began")).last_items(3)
      == ["turn_began cy", "turn_began bob", "turn_began ann"]
  })
}

test "somebody who leaves on purpose gets no grace period" {
  with_session([:read_to_end], _ => {
    var ann = member("ann"), bob = member("bob")
    ann.say(each(ToServer.leave, ToServer.withdraw))
    expect bob.holder() == "bob"
  })
}

test "nobody else can pass my turn, or hold up its end" {
  with_session([:read_to_end], _ => {
    var ann = member("ann"), bob = member("bob")
    bob.say(:pass(1))
    bob.say(:mid_input(1, true))
    expect ann.holder() == "ann" and bob.refusals == [:not_holder]
    wait(60.1s)
    expect ann.holder() == "bob"
  })
}

// A client that's stuck writing to a stalled terminal reads its keys before the server's news.
test "a pass that was meant for my last turn doesn't end this one" {
  with_session([:read_to_end], _ => {
    var ann = member("ann"), bob = member("bob"), seat = Seat.new("ann")
    seat.receive(:status(ann.status))
    wait(61s)
    bob.say(:pass(2))
    seat.press(Input { event: :key(:char(']'), :ctrl), turn: 1 })
    seat.press(Input { event: :key(:char('p'), :plain), turn: 1 })
    for message in seat.take_outbox() { ann.say(message) }
    ann.listen()  // The refusal goes out once the log has been written.
    expect bob.holder() == "ann" and ann.refusals == [:not_holder]
  })
}

test "a key is too late once my turn is due to end, even before the clock's next tick" {
  with_session([:read_to_end], _ => {
    var ann = Probe("ann")
    asked_at = Clock.monotonic()
    ann.say(:request)
    _bob = member("bob")
    wait(asked_at + 59.97s - Clock.monotonic())
    ann.say(:point(none))  // The next tick is 100ms after this.
    wait(asked_at + 60.02s - Clock.monotonic())
    ann.type_in(1, "X")
    ann.listen()  // The refusal goes out once the log has been written.
    expect program_input() == "" and ann.refusals == [:late_keys]
  })
}

test "the keyboard moves on a second after Enter or Ctrl-C, and five after any other input" {
  (event, pause): (tui.Event, Duration) = each(
    (:key(:enter, :plain), 1s),
    (:key(:char('c'), :ctrl), 1s),
    (:key(:char('j'), :ctrl), 1s),
    (:key(:char('c'), :plain), 5s),
    (:key(:enter, :shift), 5s),
    (:key(:char('m'), :ctrl), 5s),
    (:key(:char('C'), :ctrl), 5s),
    (:paste("ls\n"), 5s),
  )

  with_session([:read_to_end], _ => {
    var ann = member("ann"), bob = member("bob")
    wait(59.5s)
    ann.say(:keys(1, [event]))
    wait(pause - 100ms)
    expect bob.holder() == "ann"
    wait(200ms)
    expect bob.holder() == "bob"
  })
}

test "names that differ only in case are two people" {
  with_session([:read_to_end], _ => {
    lower = attach_as("ann")
    press(lower, "{menu}r")
    upper = attach_as("Ann")
    press(upper, "{menu}r")
    expect lower.exit_code() is none and upper.exit_code() is none
    expect screen_of(lower).contains("next: Ann")
    press(upper, "x")
    press(lower, "y")
    expect program_input() == "y"
  })
}
