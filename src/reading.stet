// Follows how far the server has read what was sent to it, so that a server which was held up
// itself takes nobody to be idle or silent. It uses no ports.
//
// A round's wait can end with a key unread, if it has news of another connection. That's soon made
// up for, but after a holdup the key may be old, so the server gets a moment to catch up.

// Rounds are much closer than this while anybody is in the rotation.
const holdup = 1s
const recovery_time = 100ms

pub type Reading { round_at: MonotonicTime, read_at: MonotonicTime, recovered_at: MonotonicTime }

pub fn Reading.new(now: MonotonicTime) -> Reading {
  Reading { round_at: now, read_at: now, recovered_at: now }
}

// Returns a time by which all that had been sent will have been read, once this round has waited.
pub fn Reading.begin_round(edit self, now: MonotonicTime) -> MonotonicTime {
  if now - @round_at > holdup { @recovered_at = now + recovery_time }
  @round_at = now
  if now >= @recovered_at { @read_at = now }
  @read_at
}

test "the time that has been read up to is each round's own, except just after a holdup" {
  var reading = Reading.new(Clock.monotonic())
  start = Clock.monotonic()
  for (now, read) in [(100, 100), (1100, 1100), (7000, 1100), (7001, 1100), (7100, 7100)] {
    expect reading.begin_round(start + now * 1ms) == start + read * 1ms
  }
}
