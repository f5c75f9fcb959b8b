// Everyone sees the same screen, and no viewer holds up another.
import tasks
import server/scenarios
import ./helpers/clients { attach_as, menu, press }
import ./helpers/probe { Probe }
import ./helpers/session { program_input, wait, with_session }

with scenarios

test "a late viewer sees the same screen, up to the program's last words" {
  with_session([:stdout("one"), :sleep(1s), :stdout(" two"), :sleep(9s), :stdout("!")], session => {
    var ann = Probe("ann")
    _ = tasks.sleep(2s)
    var bob = Probe("bob")
    expect ann.screen() == "one two" and bob.screen() == "one two"
    expect session.wait_for_exit(1m) == 0
    expect ann.screen() == "one two!" and ann.goodbye == "the program exited with code 0"
  })
}

test "the screen fits the smallest viewer" {
  with_session([:read_to_end], _ => {
    var ann = Probe("ann", 100, 20), bob = Probe("bob", 90, 30)
    ann.listen()
    expect (ann.pane.columns, ann.pane.rows) == (90, 20)
    _ = take bob
    ann.listen()
    expect ann.pane.columns == 100 and Exec.resize.calls.last()?.args.columns == 100
  })
}

test "a terminal of any size can be drawn on" {
  with_session([:stdout("hello"), :read_to_end], _ => {
    ann = attach_as("ann")
    ann.resize(each(1, 1200), each(1, 3))
    wait(200ms)
    expect ann.exit_code() is none
  })
}

test "a stuck viewer holds up nobody, and then catches up" {
  flood = ("\u{0}".repeat(4000) + "0123456789\r\n").repeat(100)
  with_session([:sleep(1s), :stdout(flood), :stdout("done"), :read_to_end], _ => {
    var ann = Probe("ann"), stuck = Probe("bob")
    _ = tasks.sleep(2s)
    expect ann.screen().ends_with("9\ndone")
    expect stuck.screen() == ann.screen() and stuck.snapshots == 2
  })
}

test "the program's query gets one reply, however many people are watching" {
  with_session([:sleep(1s), :stdout("ab\u{1b}[6n"), :read_to_end], _ => {
    ann = attach_as("ann")
    _bob = attach_as("bob")
    press(ann, "{menu}r")
    wait(1s)
    expect program_input() == "\u{1b}[1;3R"
  })
}
