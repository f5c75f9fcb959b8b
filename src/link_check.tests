type Step = letter | escape | arrow_front | near_miss | ask | answer

table keys_of(step: Step) -> Str {
  :letter      => "a"
  :escape      => "\u{1b}"
  :arrow_front => "\u{1b}[1;"
  :near_miss   => "\u{1b}[1;10R"
  else         => ""
}

test "wherever the replies fall and reads cut them, what's left is what was typed, when it was" (
  steps: List<(Step, u8)>,
) {
  var check = LinkCheck.new(), now = Clock.monotonic(), unanswered = 0
  var typed = List<Arrival>(), sifted = List<Arrival>()
  check.note_answer()
  for (step, read_size) in steps + [(:letter, 0)] {
    if step is :ask {
      _ = check.ask(none, now)
      unanswered += 1
    }

    is_reply = step is :answer and unanswered > 0
    if is_reply { unanswered -= 1 }
    sent = if is_reply { reply } else { keys_of(step).bytes }
    for piece in sent.chunks(Int(read_size % 8) + 1) {
      now += 1s
      if not is_reply { typed.append(piece.map(byte => Arrival { byte, at: now })) }
      for burst in check.sift(piece, now) {
        sifted.append(burst.bytes.map(byte => Arrival { byte, at: burst.at }))
      }
    }
  }

  expect sifted == typed and (check.all_replies_by() is none) == (unanswered == 0)
}

test "a terminal is asked after much output, and once it has answered, after a silence" {
  var check = LinkCheck.new()
  now = Clock.monotonic()
  _ = check.sift("a", now)
  check.note_drawn(4095)
  expect check.ask_at() is none
  check.note_answer()
  expect check.ask_at() == now + 2s
  check.note_drawn(1)
  expect check.ask_at() is some(time) and time <= now
  expect check.ask((4, 2), now + 1s) == "\u{1b}[1;1H\u{1b}[6n\u{1b}[3;5H"
  expect check.ask_at() == now + 3s
}

test "catching up takes the reply to a new question, whether earlier ones were late or lost" {
  var check = LinkCheck.new(), now = Clock.monotonic()
  earlier = each(0..4)
  check.note_answer()
  for _ in 0..earlier { _ = check.ask(none, now) }
  for _ in 0..=earlier {
    check.catch_up()
    expect not check.is_caught_up() and check.ask_at() is some(time) and time <= now
    _ = check.ask(none, now)
    expect check.ask_at() == now + 2s
    now += 10ms
    _ = check.sift(reply, now)
  }

  expect check.is_caught_up() and check.ask_at() == now + 2s
}
