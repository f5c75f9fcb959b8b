// Who may connect, and what ends a connection.
import sockets { Credentials }
import server/scenarios
import ./helpers/clients { attach_as, menu, press, screen_of }
import ./helpers/probe { Probe, member }
import ./helpers/session { logged, program_input, wait, with_session }

with scenarios

test "another user's connection is shown nothing, and can't type" {
  with_session([:stdout("hello"), :read_to_end], _ => {
    Sockets.peer_credentials.answer_next(each(:unknown, :known(Credentials {
      process: 1,
      user: 4242,
      group: 0,
    })))

    var stranger = Probe("eve")
    expect stranger.snapshots == 0 and logged() == ["started  shell"]
  })
}

test "a bad message ends only its own connection" {
  with_session([:read_to_end], _ => {
    var ann = Probe("ann"), bob = Probe("bob")
    bob.connection.add(each("nonsense\n", `{"resize":{"columns":0,"rows":0}}` + "\n"))
    bob.listen()
    ann.listen()
    expect bob.goodbye == "the server got a bad message" and ann.goodbye is none
  })
}

test "attaching again takes over from the old connection" {
  with_session([:read_to_end], _ => {
    var stale = member("ann"), fresh = Probe("ann")
    stale.type_in(1, "X")
    fresh.type_in(1, "a")
    expect program_input() == "a" and stale.goodbye == "you attached from somewhere else"
    expect fresh.status.away == []
  })
}

test "a viewer whose terminal hangs up is away, and one whose server dies says so" {
  with_session([:read_to_end], session => {
    ann = attach_as("ann")
    bob = attach_as("bob")
    press(ann, "{menu}r")
    ann.signal(:hup)
    wait(200ms)
    expect screen_of(bob).contains("Keyboard: ann (away)")
    session.signal(:kill)
    expect bob.wait_for_exit(1s) == 1 and screen_of(bob).contains("lost the connection")
  })
}
