// What one person's bottom two rows say, whatever the server sends.
import ./keyboard { Keyboard }
import ./scenes/helpers/clients { menu }

// Presses the keys that a terminal sends as these bytes, as somebody who doesn't hold the keyboard.
pub fn press_keys(edit seat: Seat, keys: Str) {
  var reader = Keyboard.new()
  for input in take reader.read(keys, Clock.monotonic()) { seat.press(input) }
}

test "whatever else I'm told, I'm warned of a half-typed line for as long as I could add to it" {
  refusal = each(Refusal.all)
  keys = each("", menu, "{menu}l", "{menu}l\r")
  var seat = Seat.new("bob")
  seat.receive(:status(Status {
    turn: protocol.TurnStatus { number: 2, holder: "bob", clock: :overtime(20) },
    waiting: ["cy", "di", "ed", "ann"],
    open_line: protocol.OpenLine { owner: "ann", is_guarded: false, is_known: true },
  }))

  press_keys(edit seat, keys)
  expect seat.frame((80, 24)).text().contains("ann may have left a line half typed")
  seat.receive(:refused(refusal))
  expect seat.frame((80, 24)).text().contains("ann may have left a line half typed")
}

test "my next key doesn't take away word of a refusal until that has been drawn" {
  var seat = Seat.new("bob")
  seat.receive(:refused(:guarded))
  for is_shown in [true, false] {
    seat.press(Input { event: :key(:char('x'), :plain), turn: 2 })
    expect seat.frame((80, 24)).text().contains("refused") == is_shown
    seat.note_drawn()
  }
}

test "whatever else I'm told, the idle countdown is within 80 columns" {
  clock: protocol.TurnClock = each(:running(86_400), :overtime(20))
  keys = each("", menu, "{menu}l")
  var seat = Seat.new("bob")
  seat.receive(:status(Status {
    turn: protocol.TurnStatus { number: 2, holder: "bob", clock, idle_countdown: 1800 },
    waiting: ["cy", "di", "ed", "ann"],
    open_line: protocol.OpenLine {
      owner: "日".repeat(20),
      is_guarded: each(false, true),
      is_known: true,
    },
    set_aside: :kept,
  }))

  press_keys(edit seat, keys)
  expect seat.frame((80, 24)).text().contains("idle: 1800s left")
  seat.receive(:refused(each(:guarded, :no_guard)))
  expect seat.frame((80, 24)).text().contains("idle: 1800s left")
}

test "the last row has the most pressing message, and is bold unless it's only a hint" {
  (keys, fate, words, is_bold): (Str, Fate?, Str, Bool) = each(
    ("", none, "Ctrl-] p passes the keyboard", false),
    ("", :kept, "Your line was set aside, and kept", true),
    (menu, :kept, "r request", true),
    ("x", :kept, "You didn't have the keyboard", true),
  )

  var seat = Seat.new("bob")
  seat.receive(:status(Status {
    turn: protocol.TurnStatus { number: 2, holder: "bob", clock: :unlimited },
    set_aside: fate,
  }))

  press_keys(edit seat, keys)
  frame = seat.frame((80, 24))
  expect frame.runs()[23].any(run => run.text.contains(words) and run.style.bold == is_bold)
  expect frame.text().contains("your line: set aside, kept") == not keys.is_empty()
}
