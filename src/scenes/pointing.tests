// A pointer marks the same text for everyone, or none, and types nothing.
import exec { ScriptStep }
import random
import server/scenarios { HostProcess }
import /src/protocol { ScreenSize }
import /src/seat { Seat, press_keys }
import ./helpers/clients { attach_as, menu, press, screen_of }
import ./helpers/probe { Probe }
import ./helpers/session { numbered_lines, program_input, wait, with_session }

with scenarios

// Returns the text of the line that a screen shows a pointer on.
fn marked_text(screen: Str) -> Text? {
  screen.lines()
    .first_where(line => line.contains("  < "))
    .map(line => Text(line.cut_text("  < ").0))
}

// Returns each line that has a pointer on it, with the names beside it.
fn marked_lines(client: HostProcess) -> List<Text> {
  screen_of(client).lines().filter(line => line.contains("  < ")).map(line => Text(line.trim()))
}

// Draws a page of lines from the top of the screen, as less does whenever its size changes.
fn page_of(rows: Int) -> List<ScriptStep> {
  [:stdout("\u{1b}[H\u{1b}[2J"), numbered_lines(1001, 1000 + rows)]
}

type Showing = shell | full_screen | redrawn_in_place

// The program has its lines on the screen by 1s, and may draw them again at 2.5s, 3.5s and so on.
fn script_showing(showing: Showing, heights: [Int]) -> List<ScriptStep> {
  wide: ScriptStep = :stdout("{"w".repeat(70)}\r\n".repeat(30))
  var steps: List<ScriptStep> = [:sleep(300ms), wide, numbered_lines(0, 30)]
  if showing is :full_screen { steps.push(:stdout("\u{1b}[?1049h")) }
  if showing is not :shell {
    steps.extend(page_of(22) + [:sleep(2.2s)])
    for rows in heights { steps.extend(page_of(rows) + [:sleep(1s)]) }
  }

  steps + [:read_to_end]
}

test "a pointer marks the same text for everyone, follows it, and types nothing" {
  steps: List<ScriptStep> = [
    numbered_lines(0, 2100),
    :sleep(5s),
    numbered_lines(2100, 2105),
    :sleep(5s),
    numbered_lines(2105, 2150),
    :read_to_end,
  ]

  with_session(steps, _ => {
    ann = attach_as("ann")
    press(ann, "{menu}r")
    press(ann, "{menu}l\u{1b}[Akx\r")
    bob = attach_as("bob")
    expect screen_of(ann).contains("line 2098  < you")
      and screen_of(bob).contains("line 2098  < ann")
    wait(5s)
    expect screen_of(bob).contains("line 2098  < ann") and screen_of(bob).contains("line 2104")
    wait(5s)
    expect screen_of(bob).contains("ann is pointing above the screen")
    press(bob, "{menu}l\t")
    expect screen_of(bob).starts_with("line 2098  < ann, you")
    press(bob, "\u{1b}")
    wait(1m)
    expect screen_of(bob).contains("line 2149") and not screen_of(bob).contains("pointing")
    expect program_input() == ""
  })
}

test "a pointer stops at the first line and the last, and Enter lights it however late" {
  with_session([numbered_lines(0, 30), :read_to_end], _ => {
    ann = attach_as("ann")
    press(ann, "{menu}l" + "\u{1b}[5~".repeat(5))
    expect screen_of(ann).starts_with("line 0  < you")
    press(ann, "\u{1b}[6~".repeat(5) + "k")
    expect screen_of(ann).contains("line 29  < you")
    wait(61s)
    press(ann, "\r")
    expect screen_of(ann).contains("line 29  < you")
  })
}

test "in a full-screen program, a change of height clears a pointer for everyone" {
  rows = each(16, 6)
  start: List<ScriptStep> = [:sleep(300ms), numbered_lines(0, 100), :stdout("\u{1b}[?1049h")]
  with_session(start + page_of(22) + [:sleep(1s)] + page_of(rows) + [:read_to_end], _ => {
    ann = attach_as("ann")
    bob = attach_as("bob")
    press(bob, "{menu}l" + "k".repeat(12) + "\r")
    expect marked_text(screen_of(ann)) == "line 1010"
    cat = Probe("cat", 80, rows)
    wait(1s)
    expect marked_text(screen_of(ann)) is none and marked_text(screen_of(bob)) is none
    _ = take cat
    wait(200ms)
    expect marked_text(screen_of(ann)) is none and marked_text(screen_of(bob)) is none
  })
}

test "if the width changes while I'm pointing, my pointer is cleared, and my keys still type nothing" {
  (keys, marked) = each(("\r", none), ("x\u{1b}", none), ("kk\r", "line 98"))
  wide: ScriptStep = :stdout("{"w".repeat(70)}\r\n".repeat(50))
  with_session([:sleep(300ms), wide, numbered_lines(0, 100), :read_to_end], _ => {
    ann = attach_as("ann")
    bob = attach_as("bob")
    press(bob, "{menu}r{menu}lkkkk")
    expect marked_text(screen_of(ann)) == "line 96"
    _cat = Probe("cat", 60, 22)
    wait(200ms)
    expect marked_text(screen_of(ann)) is none and marked_text(screen_of(bob)) is none
    expect screen_of(bob).contains("line 99") and screen_of(bob).contains("changed size")
    press(bob, keys)
    expect marked_text(screen_of(ann)) == marked and marked_text(screen_of(bob)) == marked
    expect program_input() == ""
  })
}

test "on the main screen, a change of height leaves a pointer on a line that has grown meanwhile" {
  keys = each("", "\r")
  steps: List<ScriptStep> = [numbered_lines(0, 30), :stdout("$ l"), :sleep(1s), :stdout("s")]
  with_session(steps + [:read_to_end], _ => {
    ann = attach_as("ann")
    bob = attach_as("bob")
    press(bob, "{menu}l{keys}")
    wait(1s)
    _cat = Probe("cat", 80, 10)
    wait(200ms)
    expect marked_text(screen_of(ann)) == "$ ls" and marked_text(screen_of(bob)) == "$ ls"
  })
}

test "a pointer that's on its way to the server as the width changes is never shown" {
  with_session([numbered_lines(0, 30), :read_to_end], _ => {
    ann = attach_as("ann")
    var bob = Probe("bob"), seat = Seat.new("bob")
    bob.listen()
    seat.receive(:snapshot(bob.last_snapshot else panic("he has attached")))
    press_keys(edit seat, "{menu}lk\r")
    is_resized = each(false, true)
    if is_resized { bob.say(:resize(ScreenSize { columns: 60, rows: 22 })) }
    for message in seat.take_outbox() { bob.say(message) }
    wait(200ms)
    expect marked_text(screen_of(ann)) == if is_resized { none } else { "line 29" }
  })
}

test "however the size changes, every screen marks the text that I pointed at, or none marks any" {
  set_time_limit(120s)
  showing = each(Showing.all)
  var rng = random.new(each(0..8))
  sizes = List.filled_by(4, _ => ([80, 80, 80, 60][rng.below(4)], 8 + rng.below(15)))
  with_session(script_showing(showing, sizes.map(size => size.1)), _ => {
    started_at = Clock.monotonic()
    ann = attach_as("ann")
    bob = attach_as("bob")
    var cat = Probe("cat"), is_pointing = true, has_rewrapped = false
    press(bob, "{menu}l" + "k".repeat(1 + rng.below(20)))
    text = marked_text(screen_of(ann)) else panic("bob is pointing")
    for step, (columns, rows) in sizes {
      wait(started_at + 2.2s + step * 1s - Clock.monotonic())
      cat.say(:resize(ScreenSize { columns, rows }))
      has_rewrapped = has_rewrapped or columns != 80
      wait(400ms)
      if is_pointing and rng.below(3) == 0 {
        press(bob, "\r")
        is_pointing = false
      }

      // A line that has scrolled off the top is only in the view of somebody who's pointing.
      (own, other) = (marked_text(screen_of(bob)), marked_text(screen_of(ann)))
      is_above = screen_of(ann).contains("pointing above")
      expect own is none or own == text
      expect if is_above { (own == text) == is_pointing } else { other == own }
      if showing is :shell and not has_rewrapped { expect other == text or is_above }
    }
  })
}

test "Tab goes round the others' pointers, q clears only mine, and I can pass while pointing" {
  with_session([numbered_lines(1, 11), :read_to_end], _ => {
    ann = attach_as("ann")
    bob = attach_as("bob")
    cat = attach_as("cat")
    for client in [ann, bob] { press(client, "{menu}r") }
    press(bob, "{menu}l" + "k".repeat(8) + "\r")
    press(cat, "{menu}l" + "k".repeat(4) + "\r")
    press(ann, "{menu}l")
    for (key, number) in [("\t", 7), ("\t", 3), ("\t", 7), ("j", 8)] {
      press(ann, key)
      own = marked_lines(ann).filter(line => line.contains("you"))
      expect own is [line] and line.starts_with("line {number}  < ")
    }

    press(ann, "q")
    expect marked_lines(ann) == ["line 3  < bob", "line 7  < cat"]
    expect marked_lines(bob) == ["line 3  < you", "line 7  < cat"]
    press(ann, "{menu}lk{menu}p")
    expect screen_of(bob).contains("YOUR TURN") and program_input() == ""
    expect marked_lines(bob) == ["line 3  < you", "line 7  < cat", "line 10  < ann"]
  })
}
