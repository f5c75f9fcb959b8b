// Gives the terminal back to the shell, without anything that was meant for this program.
part of client

// A reply may have been lost, so the terminal is asked again this often.
const asking_time = 1s

// How long to wait for more from a terminal that has shown that its link works.
const lingering_time = 5s

const save_cursor = "\u{1b}7"
const restore_cursor = "\u{1b}8"

// Whether this person may still be typing for the session, at a terminal that can show when they've
// seen its end.
fn Client.must_discard_typing(self) -> Bool {
  @has_ended() and @link_check.has_answered and not @seat.has_detached()
}

fn Client.receipts(self) -> Questions { @keyboard.receipts.questions }

// Reads until the terminal has confirmed a request, however long that takes. Call it after leaving
// the session's screen, so that whatever was typed at that screen is ahead of the reply.
fn Client.discard_typing(edit self) {
  first_receipt = @receipts().next_number()
  @link_check.stop_catching_up()
  while not @receipts().is_answered(first_receipt) and not tasks.is_canceled() {
    @write(save_cursor + @next_question(Clock.monotonic()) + restore_cursor)
    tasks.limit_waits(asking_time, () => @read_until_confirmed(first_receipt))
  }

  // The later requests' replies would be typed at the shell too, but the last may have been lost.
  while @receipts().oldest_owed() is some(next) {
    tasks.limit_waits(lingering_time, () => @read_until_confirmed(next))
    if not @receipts().is_answered(next) { return }
  }
}

// A receipt can't come until a paste has ended. One whose closing mark never comes is given up on,
// once the link check has shown that it isn't the link that's holding it up.
fn Client.next_question(edit self, now: MonotonicTime) -> Text {
  if @link_check.is_caught_up() { @keyboard.abandon_paste() }
  if not @keyboard.is_pasting() { return @keyboard.ask_for_receipt(now) }
  if now < @keyboard.read_at + lingering_time { return "" }
  @link_check.catch_up()
  @link_check.ask(none, now)
}

fn Client.read_until_confirmed(edit self, receipt: Size) {
  while not @receipts().is_answered(receipt) {
    match Stdin.read(1 << 16) {
      :ok(bytes) => @read_input(bytes, Clock.monotonic())
      :timed_out | :canceled => return
      :closed | :failed(_) | :malformed => fail error.other("the terminal has closed")
    }
  }
}

// A reply that came after this program had exited would be typed at the shell.
fn Client.absorb_replies(edit self) {
  loop {
    times = [@keyboard.receipt_lost_at(), @link_check.all_replies_by()]
    due = times.filter_map(time => time).max() else return
    :ok(bytes) = tasks.limit_waits(due - Clock.monotonic(), () => Stdin.read(1 << 16)) else return
    for burst in @link_check.sift(bytes, Clock.monotonic()) {
      _ = @keyboard.read(burst.bytes, burst.at)
    }
  }
}
