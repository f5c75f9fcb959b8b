// What's typed at ptk's screen never reaches the shell that started it.
import random
import server/scenarios { CommandResult, run_command }
import ./helpers/clients { attach_as, menu, paste_end, paste_start, press }
import ./helpers/links { Link, Remote, let_pass, with_remotes }
import ./helpers/session { program_input, wait, with_session }

with scenarios

fn Link.shows_ptk(self) -> Bool {
  not @client.terminal_output().bytes[..@shown].contains("\u{1b}[?1049l")
}

// Types for as long as ptk's screen shows, over a link that carries a little at a time and stalls
// in either direction. A paste takes a few steps, so the terminal's replies can land inside it.
fn Remote.type_blindly(edit self, edit rng: random.Rng) {
  var paste_steps = 0
  while @link.shows_ptk() or paste_steps > 0 {
    if paste_steps > 0 {
      paste_steps -= 1
      @type_text(if paste_steps == 0 { "k{paste_end}" } else { "k" })
    } else if rng.below(5) == 0 {
      paste_steps = 1 + rng.below(6)
      @type_text(paste_start)
    } else {
      @type_text(["k", "k\r", "\u{1b}", "{menu}d"][rng.below(4)])
    }

    @type_text(@link.catch_up(max_bytes: [0, 5, 20, 80][rng.below(4)]))
    for _ in 0..rng.below(4) { @deliver_next() }
    wait([10ms, 10ms, 10ms, 1s, 7s][rng.below(5)])
  }
}

type Ending = attached_elsewhere | stopped | server_killed

test "what I type at a stalled screen doesn't reach my shell when I attach from elsewhere" {
  stall = each(8s, 60s)
  with_remotes("--turn 1h", (edit bob, edit ann) => {
    bob.is_silent = true
    bob.type_text("touch blind\r")
    press(attach_as("bob"), "a")
    expect program_input() == "a"
    let_pass(stall, edit bob, edit ann)
    bob.is_silent = false
    let_pass(1s, edit bob, edit ann)
    expect bob.shell_input == "" and program_input() == "a"
    expect bob.link.client.exit_code() == 0
    expect bob.screen().trim() == "ptk: you attached from somewhere else"
  })
}

test "what I type at a stalled screen doesn't reach my shell, or delay `ptk stop`" {
  with_remotes("--turn 1h", (edit bob, edit ann) => {
    bob.is_silent = true
    bob.type_text("touch blind\r")
    stopped_at = Clock.monotonic()
    expect run_command("stop s") == CommandResult {} and Clock.monotonic() - stopped_at < 200ms
    let_pass(500ms, edit bob, edit ann)
    expect ann.has_shell() and ann.shell_input == ""
    let_pass(8s, edit bob, edit ann)
    bob.is_silent = false
    let_pass(1s, edit bob, edit ann)
    expect bob.has_shell() and bob.shell_input == ""
  })
}

test "however ptk is ended and my link stalls, nothing that I typed at its screen reaches my shell" {
  set_time_limit(120s)
  ending = each(Ending.all)
  var rng = random.new(each(0..12))
  with_session([:read_to_end], session => {
    var ann = Remote("ann")
    wait(rng.below(3) * 2.1s)
    if rng.below(2) == 0 { _ = ann.link.catch_up() }  // Its replies are lost.
    if rng.below(2) == 0 { ann.link.pane.resize(40, 10) }
    match ending {
      :attached_elsewhere => _ = attach_as("ann")
      :stopped => _ = run_command("stop s")
      :server_killed => session.signal(:kill)
    }

    wait(10ms)
    ann.type_blindly(edit rng)
    for _ in 0..200 {
      ann.carry()
      wait(10ms)
    }

    expect ann.has_shell() and not ann.shell_input.has('k')
  })
}

test "a paste that never ends doesn't keep me from my shell, but a link that stalls in one does" {
  with_remotes("", (edit bob, edit ann) => {
    bob.type_text("{paste_start}k")
    ann.type_text("{paste_start}k")
    let_pass(250ms, edit bob, edit ann)
    ann.is_silent = true
    ann.type_text("k{paste_end}")
    _ = run_command("stop s")
    let_pass(8s, edit bob, edit ann)
    expect bob.has_shell() and bob.shell_input == ""
    let_pass(30s, edit bob, edit ann)
    ann.is_silent = false
    let_pass(2s, edit bob, edit ann)
    expect ann.has_shell() and ann.shell_input == ""
  })
}

test "my ptk ends if my stalled terminal closes, and doesn't wait for one that never answered" {
  is_signaled = each(false, true)
  with_session([:read_to_end], _ => {
    ann = Remote("ann").link.client
    bob = attach_as("bob")
    _ = run_command("stop s")
    expect bob.wait_for_exit(1s) == 0 and ann.wait_for_exit(1m) is none
    if is_signaled { ann.signal(:hup) } else { ann.close_input() }
    expect ann.wait_for_exit(1s) is not none
  })
}

test "no reply is left for my shell if my link is slow to carry a long stall's questions" {
  with_session([:read_to_end], _ => {
    var ann = Remote("ann")
    _ = run_command("stop s")
    wait(1m)
    for _ in 0..120 {
      ann.type_text(ann.link.catch_up(max_bytes: 50))
      ann.deliver_next()
      wait(250ms)
    }

    expect ann.has_shell() and ann.shell_input == ""
  })
}

test "I have my shell back at once, with no reply left for it, even if earlier ones were lost" {
  with_remotes("", (edit bob, edit ann) => {
    wait(2.1s)
    expect not bob.link.catch_up().is_empty()
    _ = run_command("stop s")
    let_pass(250ms, edit bob, edit ann)
    expect bob.has_shell() and ann.has_shell() and bob.shell_input + ann.shell_input == ""
  })
}
