// Decides who holds the keyboard. It uses no ports, and knows people only by name.

pub data Member { name: Text }

pub data Turn { number: Int, holder: Text }

// `members` are the people who want turns, in the order that they asked, including the holder.
// `holders` has the holder of every turn so far, so turn n was held by `holders[n - 1]`.
pub type Rotation {
  pub readonly members: List<Member> = [],
  pub readonly holders: List<Text> = [],
  pub readonly turn: Turn? = none,
}
  // The current turn is the latest one, and its holder wants it.
  claim if @turn is some(turn) {
    turn.number == @holders.size
      and @holders.last() == turn.holder
      and @members.any(member => member.name == turn.holder)
  }
  // Only `start_turn` hands out the keyboard, and a turn that has ended never comes back.
  claim every pub method except [start_turn] {
    @holders == old @holders and (@turn is none or old @turn is not none)
  }

pub fn Rotation.new() -> Rotation { Rotation {} }

pub fn Rotation.has(self, name: Str) -> Bool { @members.any(member => member.name == name) }

pub fn Rotation.is_held_by(self, name: Str) -> Bool { @turn is some(turn) and turn.holder == name }

// Whether keys that `name` typed during turn `number` may reach the program.
pub fn Rotation.admits(self, name: Str, number: Int) -> Bool {
  claim result == (@turn is not none and number == @holders.size and @holders.last() == name)

  @turn is some(turn) and turn.number == number and turn.holder == name
}

// Returns the number of the last turn that `name` had, or 0 if there wasn't one.
fn last_turn(holders: [Text], name: Str) -> Size {
  claim result <= holders.size
  claim if result > 0 { holders[result - 1] == name }
  claim every i in result..holders.size { holders[i] != name }

  if holders.find_last_where(holder => holder == name) is some(index) { index + 1 } else { 0 }
}

// Returns the people who are waiting, in the order that they'll get the keyboard.
pub fn Rotation.waiting(self) -> List<Text> {
  @members
    .filter(member => not @is_held_by(member.name))
    .sorted_by(member => last_turn(@holders, member.name))
    .map(member => member.name)
}

// Adds `name` to the rotation. Asking again changes nothing.
pub fn Rotation.request(edit self, name: Str) {
  claim @has(name) and @turn == old @turn
  claim every member in old @members { @members.has(member) }

  if not @has(name) { @members.push(Member { name }) }
}

// Takes `name` out of the rotation, and ends their turn if they have one.
pub fn Rotation.withdraw(edit self, name: Str) {
  claim @members == (old @members).filter(member => member.name != name)
  claim @turn == if (old self).is_held_by(name) { none } else { old @turn }

  if @is_held_by(name) { @turn = none }
  @members.retain(member => member.name != name)
}

pub type PassResult = passed | not_holder | nobody_waiting

// Ends the turn of `name` early. They stay in the rotation.
pub fn Rotation.pass(edit self, name: Str) -> PassResult {
  claim @members == old @members
  claim if result is :passed {
    (old self).is_held_by(name) and @turn is none
  } else {
    @turn == old @turn
  }

  if not @is_held_by(name) { return :not_holder }
  if @members.all(member => member.name == name) { return :nobody_waiting }
  @turn = none
  :passed
}

// Gives a free keyboard to whoever has gone longest without it, and returns the new turn.
pub fn Rotation.start_turn(edit self) -> Turn? {
  claim @members == old @members
  claim (result is not none) == (old @turn is none and not @members.is_empty())
  claim if result is some(turn) {
    @turn == turn and @holders == old @holders + [turn.holder]
  } else {
    @turn == old @turn and @holders == old @holders
  }

  // Nobody gets another turn until everyone who's waiting has had one since.
  claim if result is some(turn) {
    every earlier in 0..old @holders.size {
      if @holders[earlier] == turn.holder {
        every member in @members {
          any since in earlier..old @holders.size { @holders[since] == member.name }
        }
      }
    }
  }

  if @turn is not none { return none }
  next = try @members.min_by(member => last_turn(@holders, member.name))
  turn = Turn { number: @holders.size + 1, holder: next.name }
  @holders.push(turn.holder)
  @turn = turn
  turn
}
