// A handover never splits a paste or a special key, even if a silence or a stall cuts it.
import server/scenarios { HostProcess }
import ./helpers/clients {
  menu, paste_end, paste_start, press, screen_of, with_ann_and_bob, with_pair,
}
import ./helpers/links { Link }
import ./helpers/session { logged, program_input, unguarded, wait }

with scenarios

// Returns something that takes several bytes, and a place to cut it. A paste is cut in either mark.
fn each_cut_input() -> (List<u8>, Int) {
  input = each("\u{1b}[A", "\u{1b}[1;5A", "\u{1b}OP", "\u{1b}b", "é", "{paste_start}x{paste_end}")
  (copy input.bytes, each(1..input.size))
}

// Runs a scene that begins 100ms before ann's turn is cut off, with bob waiting.
fn just_before_cutoff(scene: fn(HostProcess, HostProcess)) {
  with_pair("--turn 1s --overtime 0s", (ann, bob) => {
    wait(500ms)
    scene(ann, bob)
  })
}

test "a handover waits for a slow paste, in which the menu key means nothing" {
  with_pair(unguarded, (ann, bob) => {
    wait(58s)
    press(ann, "{paste_start}one {menu}d")
    wait(10s)
    press(bob, "X")
    press(ann, " two{paste_end}")
    wait(6s)
    press(bob, "b")
    expect program_input() == "{paste_start}one d two{paste_end}b"
  })
}

test "a paste that outlasts overtime is discarded whole, even in the paster's next turn" {
  with_pair(unguarded, (ann, bob) => {
    press(ann, "{paste_start}rm -rf ")
    wait(81s)
    press(bob, "b{menu}p")
    wait(1s)
    press(ann, "/{paste_end}")
    expect screen_of(ann).contains("discarded")
    press(ann, "a")
    expect program_input() == "ba"
  })
}

test "a paste that began before my turn isn't typed in it" {
  with_ann_and_bob((ann, bob) => {
    press(bob, "{paste_start}one")
    press(ann, "{menu}p")
    press(bob, "two{paste_end}b")
    expect program_input() == "b"
  })
}

test "no part of a key or a paste is typed if my turn ends in a silence inside it" {
  (input, cut) = each_cut_input()
  just_before_cutoff((ann, bob) => {
    ann.type_bytes(input[..cut])
    wait(300ms)
    ann.type_bytes(input[cut..])
    wait(400ms)
    press(bob, "b")
    expect program_input() == "b" and logged().has("discarded ann")
  })
}

test "no part of a key or a paste is typed if my turn begins in a silence inside it" {
  (input, cut) = each_cut_input()

  // This is Esc and then typing, for all that a terminal which never replies can show.
  if input[..cut] == "\u{1b}".bytes and input[cut] != '[' { return }
  just_before_cutoff((_, bob) => {
    bob.type_bytes(input[..cut])
    wait(300ms)
    bob.type_bytes(input[cut..])
    press(bob, "b")
    expect program_input() == "b"
  })
}

test "a handover waits out a silence inside a key or a paste" {
  (input, cut) = each_cut_input()
  with_pair(unguarded, (ann, bob) => {
    wait(59s)
    ann.type_bytes(input[..cut])
    wait(if cut == 1 { 500ms } else { 15s })
    press(bob, "X")
    ann.type_bytes(input[cut..])
    wait(6s)
    press(bob, "b")

    // Esc goes ahead, since overtime has begun and has long to run. A paste is still a paste.
    extra = if cut == 1 and input.starts_with(paste_start) { "\u{1b}" } else { "" }
    expect program_input().bytes == concat([extra.bytes, input, "b"])
  })
}

test "no part of a key or a paste is typed if a link stalls inside it until my turn" {
  (input, cut) = each_cut_input()
  stall = each(5s, 70s)  // The longer one counts as a drop.
  with_pair("--grace 5m", (ann, bob) => {
    var link = Link { client: bob }
    press(bob, link.catch_up())
    bob.type_bytes(input[..cut])
    wait(stall)
    press(ann, "{menu}w")
    bob.type_bytes(input[cut..])
    press(bob, link.catch_up())
    wait(1s)
    press(bob, "[")
    expect program_input() == "["
  })
}
