// Keeps a working link from ever being silent for long, by asking the terminal a question, and
// takes the replies out of its bytes again. So the keyboard reads just what was typed, even if a
// reply is cut by a silence or lands inside a paste. It uses no ports.
import ./questions { Questions }

// Every terminal gives the same reply about its first cell, and no key sends that.
const first_cell: (Int, Int) = (0, 0)
pub const reply: [u8] = "\u{1b}[1;1R"

const quiet_time = 2s

// A slow link delays a query by the output ahead of it, so there's never much between two, even
// before the first answer has come.
const max_unchecked_bytes = 4 << 10

// A reply takes this long at most on a link with a round trip of 4 seconds.
const slowest_reply = 5s

// Bytes that came together.
pub data Burst { bytes: List<u8>, at: MonotonicTime }

data Arrival { byte: u8, at: MonotonicTime }

pub type LinkCheck {
  pub readonly has_answered: Bool = false,  // It has sent a reply, to either kind of question.
  questions: Questions,
  awaited: Size? = none,     // While it's catching up, the question whose reply it needs.
  held: List<Arrival> = [],  // These may be the front of a reply, or of a key such as Esc.
  unchecked_bytes: Size = 0,
  heard_at: MonotonicTime = MonotonicTime.distant_past(),
}
  // Nothing is held unless it could be a reply that's on its way.
  claim @held.size < reply.size and (@questions.owed() > 0 or @held.is_empty())
  claim every i in 0..@held.size { @held[i].byte == reply[i] }

pub fn LinkCheck.new() -> LinkCheck { LinkCheck { questions: Questions.new() } }

pub fn LinkCheck.note_answer(edit self) { @has_answered = true }

pub fn LinkCheck.note_drawn(edit self, size: Size) { @unchecked_bytes += size }

pub fn LinkCheck.is_holding(self) -> Bool { not @held.is_empty() }

// Starts to wait for the reply to a question that has yet to be asked. Every key that has been
// pressed so far is ahead of that reply, however slow the link is.
pub fn LinkCheck.catch_up(edit self) { @awaited = @awaited else @questions.next_number() }

pub fn LinkCheck.stop_catching_up(edit self) { @awaited = none }

pub fn LinkCheck.is_caught_up(self) -> Bool {
  @awaited is some(number) and @questions.is_answered(number)
}

// Returns when to ask next. A reply may have been lost, so asking goes on while one is owed, and
// is quicker while a key may be waiting for it.
pub fn LinkCheck.ask_at(self) -> MonotonicTime? {
  // A terminal that has answered is never left in silence for over 2 seconds without a question.
  claim if @has_answered {
    result is some(time) and time <= max(@heard_at, @questions.asked_at) + 2s
  }

  asked_at = @questions.asked_at
  if @unchecked_bytes >= max_unchecked_bytes { return asked_at }
  if not @has_answered { return none }

  // It takes an extra reply to make up for each that was lost, so each one prompts a question.
  if @awaited is some(number) and not @is_caught_up() {
    if number == @questions.next_number() or @heard_at > asked_at { return asked_at }
  }

  if @is_holding() { return max(@heard_at + 50ms, asked_at + 1s) }
  max(@heard_at, asked_at) + quiet_time
}

// Returns what to write to the terminal, which leaves its cursor at this column and row.
pub fn LinkCheck.ask(edit self, cursor: (Int, Int)?, now: MonotonicTime) -> Text {
  @questions.note_asked(now)
  @unchecked_bytes = 0
  questions.about(first_cell) + questions.move_to(cursor)
}

// Returns when even a slow link will have brought every reply, if any is expected.
pub fn LinkCheck.all_replies_by(self) -> MonotonicTime? {
  if @has_answered and @questions.owed() > 0 { @questions.asked_at + slowest_reply } else { none }
}

// Takes the terminal's bytes, and returns those that are now known not to be a reply.
pub fn LinkCheck.sift(edit self, bytes: [u8], now: MonotonicTime) -> List<Burst> {
  claim if (old @questions).owed() == 0 { result == [Burst { bytes, at: now }] }

  // No key waits for a terminal that may never answer.
  claim if not @has_answered { @held.is_empty() }

  @heard_at = now
  if not @is_holding() and (@questions.owed() == 0 or not bytes.has(reply[0])) {
    return [Burst { bytes, at: now }]
  }

  var typed = List<Arrival>()
  for byte in bytes { typed.append(@push(Arrival { byte, at: now })) }
  if not @has_answered { typed.append(replace(edit @held, [])) }
  typed
    .chunks_by(arrival => arrival.at)
    .map(together => Burst { bytes: together.map(arrival => arrival.byte), at: together[0].at })
}

fn LinkCheck.push(edit self, arrival: Arrival) -> List<Arrival> {
  // Only a whole reply that was owed is taken out. No other byte is lost, added, moved or retimed.
  spec all = old @held + [arrival]
  claim if (old @questions).owed() > 0 and all.map(each => each.byte) == reply {
    result.is_empty() and @held.is_empty() and @questions.owed() == (old @questions).owed() - 1
  } else {
    result + @held == all and @questions.owed() == (old @questions).owed()
  }

  // No part of such a reply is let through.
  claim if (old @questions).owed() > 0 and arrival.byte == reply[old @held.size] {
    result.is_empty()
  }

  claim if (old @questions).owed() > 0 and arrival.byte == 0x1b { @held == [arrival] }

  var typed = if arrival.byte == reply[@held.size] {
    List<Arrival>()
  } else {
    replace(edit @held, [])
  }

  if @questions.owed() == 0 or arrival.byte != reply[@held.size] {
    typed.push(arrival)
  } else if @held.size + 1 < reply.size {
    @held.push(arrival)
  } else {
    @held.clear()
    @questions.note_answered(@questions.answered + 1)
  }

  typed
}
