const timing = Timing { turn: 60s, overtime: 20s, grace: 15s }

// The simulated clock stands still in these tests.
fn at(time: Duration) -> MonotonicTime { Clock.monotonic() + time }

fn rotation_of(names: [Str]) -> Rotation {
  var rotation = Rotation.new(timing)
  for name in names { rotation.request(name) }
  rotation
}

// Has the holder pass, if there is one, and returns who's next.
fn Rotation.next_holder(edit self) -> Text? {
  if @turn is some(turn) { _ = @pass(turn.holder, turn.number) }
  @start_turn(at(0s))?.holder
}

test "turns go round in the order of the requests" {
  var rotation = rotation_of(["ann", "bob", "cy", "bob"])
  for name in ["ann", "bob", "cy", "ann", "bob"] { expect rotation.next_holder() == name }
  expect rotation.waiting() == ["cy", "ann"]
}

test "a newcomer goes before anyone's second turn" {
  var rotation = rotation_of(["ann", "bob"])
  expect rotation.next_holder() == "ann" and rotation.next_holder() == "bob"
  rotation.request("cy")
  expect rotation.next_holder() == "cy"
}

test "leaving and asking again doesn't jump the line" {
  var rotation = rotation_of(["ann", "bob", "cy"])
  for _ in 0..3 { _ = rotation.next_holder() }
  rotation.withdraw("bob")
  rotation.request("bob")
  expect rotation.waiting() == ["ann", "bob"]
}

test "only the holder can pass, and only to somebody" {
  var rotation = rotation_of(["ann"])
  _ = rotation.start_turn(at(0s))
  expect rotation.pass("ann", 1) == :nobody_waiting
  rotation.request("bob")
  expect rotation.pass("bob", 1) == :not_holder
  expect rotation.pass("ann", 1) == :passed
}

test "keys from my last turn are refused in my next one" {
  var rotation = rotation_of(["ann", "bob"])
  for _ in 0..3 { _ = rotation.next_holder() }
  expect rotation.admits("ann", 3)
  expect not rotation.admits("ann", 1) and not rotation.admits("bob", 3)
}

// Returns a rotation in which ann's turn began at 0s, and bob is waiting.
fn ann_then_bob() -> Rotation {
  var rotation = rotation_of(["ann", "bob"])
  _ = rotation.start_turn(at(0s))
  rotation
}

// Expects the current turn to last until exactly this time.
fn Rotation.expect_end(edit self, time: Duration) {
  expect @end_due_turn(at(time - 1ms)) is none
  expect @end_due_turn(at(time)) is not none
}

test "an idle holder hands over on time" {
  var rotation = ann_then_bob()
  rotation.expect_end(60s)
}

test "a turn goes on while nobody is waiting, and overtime starts with the request" {
  var rotation = rotation_of(["ann"])
  _ = rotation.start_turn(at(0s))
  expect rotation.end_due_turn(at(1h)) is none
  rotation.note_input(false, at(1h))
  rotation.request("bob")
  rotation.expect_end(1h + 5s)
}

test "a handover waits for a pause, and longer inside a line" {
  (ends_line, pause) = each((true, 1s), (false, 5s))
  var rotation = ann_then_bob()
  rotation.note_input(ends_line, at(59.5s))
  rotation.expect_end(59.5s + pause)
}

test "a handover waits for the rest of a paste" {
  var rotation = ann_then_bob()
  rotation.note_mid_input("ann", 1, true)
  expect rotation.end_due_turn(at(60s)) is none and rotation.end_due_turn(at(70s)) is none
  rotation.note_mid_input("ann", 1, false)
  rotation.note_input(false, at(70s))
  rotation.expect_end(75s)
}

test "somebody who never pauses still hands over" {
  var rotation = ann_then_bob()
  for second in 0..80 {
    rotation.note_input(false, at(second * 1s))
    expect rotation.end_due_turn(at(second * 1s)) is none
  }

  rotation.expect_end(80s)
}

test "the next person's key can't run into my Esc" {
  var rotation = ann_then_bob()
  rotation.note_input(false, at(10s))
  _ = rotation.pass("ann", 1)
  expect rotation.start_turn(at(10.499s)) is none
  expect rotation.start_turn(at(10.5s))?.holder == "bob"
}

test "a dropped holder keeps the turn for the grace period" {
  var rotation = ann_then_bob()
  rotation.disconnect("ann", at(10s))
  expect rotation.first_overdue(at(24.999s)) is none and rotation.first_overdue(at(25s)) == "ann"
  rotation.reconnect("ann")
  expect rotation.first_overdue(at(1h)) is none and rotation.admits("ann", 1)
}

test "a paste that was cut off doesn't hold up the handover" {
  var rotation = ann_then_bob()
  rotation.note_mid_input("ann", 1, true)
  rotation.disconnect("ann", at(59s))
  rotation.expect_end(60s)
}

test "somebody who has dropped keeps their place, but ends nobody's turn" {
  var rotation = ann_then_bob()
  rotation.disconnect("bob", at(59s))
  expect rotation.end_due_turn(at(60s)) is none and rotation.pass("ann", 1) == :nobody_waiting
  rotation.request("cy")
  expect rotation.next_holder() == "bob"
}

// Returns a rotation with an idle limit of 6s, in which ann's turn began at 0s and bob is waiting.
fn idle_ann_then_bob() -> Rotation {
  var rotation = Rotation.new(Timing { ..timing, idle: 6s })
  for name in ["ann", "bob"] { rotation.request(name) }
  _ = rotation.start_turn(at(0s))
  rotation.start_idle_count(at(0s))
  rotation
}

// Expects the current turn to end for idleness at exactly this time.
fn Rotation.expect_idle_end(edit self, time: Duration) {
  expect @end_idle_turn(at(time - 1ms)) is none
  expect @end_idle_turn(at(time)) is not none
}

test "an idle holder is counted down from halfway, and then goes to the back of the line" {
  var rotation = idle_ann_then_bob()
  expect [2.999s, 3s, 7s].map(time => rotation.idle_countdown(at(time))) == [none, 3s, 0s]
  rotation.expect_idle_end(6s)
  expect rotation.waiting() == ["bob", "ann"]
  _ = rotation.start_turn(at(6s))
  rotation.start_idle_count(at(6s))
  rotation.expect_idle_end(12s)
}

test "the idle count starts again at the holder's key, and at nobody else's key or request" {
  (name, end) = each(("ann", 11s), ("bob", 6s))
  var rotation = idle_ann_then_bob()
  rotation.reset_idle_count(name)
  rotation.request("cy")
  rotation.withdraw("bob")
  rotation.start_idle_count(at(5s))
  rotation.expect_idle_end(end)
}

test "the idle count starts again if nobody was waiting, even for an instant" {
  var rotation = idle_ann_then_bob()
  rotation.withdraw("bob")
  rotation.request("bob")
  rotation.start_idle_count(at(5s))
  rotation.expect_idle_end(11s)
}

test "the idle count stops while the holder is away, or everyone who's waiting is" {
  name = each("ann", "bob")
  var rotation = idle_ann_then_bob()
  rotation.disconnect(name, at(5s))
  rotation.start_idle_count(at(5s))
  expect rotation.idle_countdown(at(19s)) is none and rotation.end_idle_turn(at(19s)) is none
  rotation.reconnect(name)
  rotation.start_idle_count(at(19s))
  rotation.expect_idle_end(25s)
}

test "a paste that has stalled holds up an idle holder's handover for no longer than overtime" {
  var rotation = idle_ann_then_bob()
  rotation.note_mid_input("ann", 1, true)
  rotation.expect_idle_end(26s)
}

test "with no limit, nobody is idle" {
  var rotation = ann_then_bob()
  rotation.start_idle_count(at(0s))
  expect rotation.idle_countdown(at(1h)) is none and rotation.end_idle_turn(at(1h)) is none
}

type Person = ann | bob | cy | di | ed

type Step =
  | request(Person)
  | withdraw(Person)
  | pass(Person)
  | drop(Person)
  | come_back(Person)
  | type_key
  | wait(seconds: u8)

test "however people come and go, nobody overtakes a waiting person twice" (steps: List<Step>) {
  var rotation = Rotation.new(timing), now = at(0s)
  var overtaken_by = Map<Text, Set<Text>>()
  for step in steps {
    match step {
      :request(person) => rotation.request(person.name)
      :withdraw(person) => rotation.withdraw(person.name)
      :pass(person) => _ = rotation.pass(person.name, rotation.holders.size)
      :drop(person) => rotation.disconnect(person.name, now)
      :come_back(person) => rotation.reconnect(person.name)
      :type_key => if rotation.turn is not none { rotation.note_input(false, now) }
      :wait(seconds) => now += Int(seconds) * 1s
    }

    while rotation.first_overdue(now) is some(name) { rotation.withdraw(name) }
    _ = rotation.end_due_turn(now)
    overtaken_by.retain((name, _) => rotation.has(name))

    shown_as_next = copy rotation.waiting().first()
    turn = rotation.start_turn(now) else continue
    expect turn.holder == shown_as_next
    _ = overtaken_by.swap_remove(turn.holder)
    for name in rotation.waiting() {
      expect overtaken_by.get_or_insert(name, Set()).add(turn.holder)
    }
  }
}
