// Keys only count for a turn once the typist's terminal has confirmed showing it.
import random
import server/scenarios
import ./helpers/clients {
  menu, pasted, press, screen_of, type_and_pass, with_ann_and_bob, with_pair,
}
import ./helpers/links { Link }
import ./helpers/session { logged, program_input, wait }

with scenarios

// Changes the size of a window, and of its pseudo-terminal.
fn Link.resize(edit self, columns: Int, rows: Int) {
  @pane.resize(columns, rows)
  @client.resize(columns, rows)
  wait(200ms)
}

fn random_size(edit rng: random.Rng) -> (Int, Int) {
  ([5, 20, 79, 80, 100][rng.below(5)], [2, 7, 23, 24, 30][rng.below(5)])
}

test "keys that a stalled link delivers in my next turn are discarded" {
  stall = each(6s, 61s)  // The longer one counts as a drop, and nobody can pass to me then.
  with_pair("--turn 5s --grace 5m --no-guard", (ann, bob) => {
    var link = Link { client: ann }
    press(ann, link.catch_up() + "a")
    wait(stall)
    press(bob, if stall < 10s { "b{menu}p" } else { "b{menu}w" })
    wait(1s)
    press(ann, "X{menu}p" + link.catch_up() + "c")
    expect program_input() == "abc" and logged().has("discarded ann")
    expect screen_of(ann).contains("YOUR TURN")
  })
}

test "a terminal whose reply was lost is asked again" {
  with_ann_and_bob((ann, bob) => {
    var link = Link { client: bob }
    press(bob, link.catch_up())
    press(ann, "{menu}p")
    _ = link.catch_up()
    wait(1s)
    press(bob, "X")
    press(bob, link.catch_up() + "b")
    expect program_input() == "b"
  })
}

test "a terminal's reply still counts if it has been asked again meanwhile" {
  with_ann_and_bob((ann, bob) => {
    var link = Link { client: bob }
    press(bob, link.catch_up())
    press(ann, "{menu}p")
    reply = link.catch_up()
    wait(1s)
    press(bob, "X")
    press(bob, reply + "b")
    expect program_input() == "b"
  })
}

test "the rest of my terminal's reply isn't typed if a silence cuts off its Esc" {
  with_ann_and_bob((ann, _) => {
    var link = Link { client: ann }
    replies = link.catch_up()
    press(ann, replies[..1])
    press(ann, replies[1..] + "a")
    expect program_input() == "\u{1b}a"
  })
}

test "wherever a silence cuts my terminal's reply, it confirms my turn and isn't typed or refused" {
  silence = each(0s, 2s)
  with_ann_and_bob((ann, bob) => {
    var link = Link { client: bob }
    press(bob, link.catch_up())
    press(ann, "{menu}p")
    reply = link.catch_up()
    cut = each(1..reply.size)
    press(bob, reply[..cut])
    wait(silence)
    press(bob, reply[cut..] + "b")
    expect program_input() == "b" and not logged().has("discarded bob")
  })
}

test "however slow my link is, my keys count from my terminal's first reply on, and no sooner" {
  // These are in ticks of 200ms.
  round_trip = each(0, 4, 6, 13, 24)
  key_interval = each(1, 3, 8)
  loses_reply = each(false, true)

  with_ann_and_bob((ann, bob) => {
    var link = Link { client: bob }
    press(bob, link.catch_up())
    press(ann, "{menu}p")
    if loses_reply { _ = link.catch_up() }

    var replies = List<Text>(), has_replied = false, expected = ""
    for tick in 0..45 {
      replies.push(link.catch_up())
      reply = if tick < round_trip { "" } else { replies[tick - round_trip] }
      has_replied = has_replied or not reply.is_empty()
      key = if tick % key_interval == 0 { "b" } else { "" }
      press(bob, reply + key)
      if has_replied { expected.add(key) }
    }

    expect program_input() == expected and not expected.is_empty()
  })
}

test "if my window shrinks as my turn begins, all that I type once I've seen it arrives" {
  keys = each("echo hi".char_list().map(char => "{char}"), [pasted("echo pasted")])
  with_pair("--turn 1h", (ann, bob) => {
    var link = Link { client: bob }
    link.resize(100, 30)
    press(bob, link.catch_up())
    type_and_pass(ann, "")
    type_and_pass(bob, link.catch_up())
    press(bob, link.catch_up())

    link.pane.resize(80, 24)
    press(ann, "{menu}p")
    press(bob, "X" + link.catch_up())
    wait(600ms)
    link.resize(80, 24)
    for _ in 0..50 { press(bob, link.catch_up()) }
    for key in keys {
      press(bob, key + link.catch_up())
      expect not screen_of(bob).contains("wasn't typed")
    }

    expect program_input() == keys.join("")
  })
}

test "whatever sizes my window has and is said to have, keys count just from my seeing my turn" {
  set_time_limit(120s)
  var rng = random.new(each(0..4))
  with_pair("--turn 1h --no-guard", (ann, bob) => {
    var link = Link { client: bob }, expected = ""
    press(bob, link.catch_up())
    for _ in 0..20 {
      (columns, rows) = random_size(edit rng)
      link.pane.resize(columns, rows)
      type_and_pass(ann, "")
      if rng.below(2) == 0 {
        (said_columns, said_rows) = random_size(edit rng)
        bob.resize(said_columns, said_rows)
        wait(200ms)
      }

      press(bob, "X" + link.catch_up() + "b")
      expected.add("b")
      expect program_input() == expected
      type_and_pass(bob, link.catch_up())

      // If the end of this turn goes unseen, its confirmation comes along with the next one's.
      if rng.below(2) == 0 { press(bob, link.catch_up()) }
    }
  })
}

test "a window that was too small to confirm my turn is asked again when it grows" {
  with_ann_and_bob((ann, bob) => {
    var link = Link { client: bob }
    press(bob, link.catch_up())
    link.pane.resize(1, 24)
    type_and_pass(ann, "")
    press(bob, link.catch_up())
    wait(1s)
    link.resize(80, 24)
    press(bob, link.catch_up() + "b")
    expect program_input() == "b"
  })
}
