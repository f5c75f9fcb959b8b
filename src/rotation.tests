fn rotation_of(names: [Str]) -> Rotation {
  var rotation = Rotation.new()
  for name in names { rotation.request(name) }
  rotation
}

// Has the holder pass, if there is one, and returns who's next.
fn Rotation.next_holder(edit self) -> Text? {
  if @turn is some(turn) { _ = @pass(turn.holder) }
  @start_turn()?.holder
}

test "turns go round in the order of the requests" {
  var rotation = rotation_of(["ann", "bob", "cy", "bob"])
  for name in ["ann", "bob", "cy", "ann", "bob"] { expect rotation.next_holder() == name }
  expect rotation.waiting() == ["cy", "ann"]
}

test "a newcomer goes before anyone's second turn" {
  var rotation = rotation_of(["ann", "bob"])
  expect rotation.next_holder() == "ann" and rotation.next_holder() == "bob"
  rotation.request("cy")
  expect rotation.next_holder() == "cy"
}

test "leaving and asking again doesn't jump the line" {
  var rotation = rotation_of(["ann", "bob", "cy"])
  for _ in 0..3 { _ = rotation.next_holder() }
  rotation.withdraw("bob")
  rotation.request("bob")
  expect rotation.waiting() == ["ann", "bob"]
}

test "only the holder can pass, and only to somebody" {
  var rotation = rotation_of(["ann"])
  _ = rotation.start_turn()
  expect rotation.pass("ann") == :nobody_waiting
  rotation.request("bob")
  expect rotation.pass("bob") == :not_holder
  expect rotation.pass("ann") == :passed
}

test "keys from my last turn are refused in my next one" {
  var rotation = rotation_of(["ann", "bob"])
  for _ in 0..3 { _ = rotation.next_holder() }
  expect rotation.admits("ann", 3)
  expect not rotation.admits("ann", 1) and not rotation.admits("bob", 3)
}
