// Terminals that answer the client's questions, over links that a test can slow down or stall.
import extra/tui
import server/scenarios { HostProcess }
import ./clients { attach_as, menu }
import ./session { wait, with_options }

// Plays a terminal that replies to what it's shown, at the far end of a link that may stall.
pub data Link { client: HostProcess, pane: tui.Pane = tui.Pane.new(80, 24, 0), shown: Size = 0 }

// Shows the terminal what the client has drawn, and returns its replies.
pub fn Link.catch_up(edit self, max_bytes: Size = 1 << 30) -> Text {
  output = @client.terminal_output()
  unseen = output.bytes[@shown..].first_items(max_bytes)
  @shown += unseen.size
  @pane.push(unseen)
}

// Somebody whose terminal answers by itself, over a link that may be slow or silent. A silent link
// delivers what it held once it's back.
pub data Remote {
  link: Link,
  round_trip: Duration = 0s,
  is_silent: Bool = false,
  in_transit: Deque<(MonotonicTime, Text)> = Deque(),
  shell_input: Text = "",  // This came once their ptk had ended.
}

// Attaches somebody, and has them ask for a turn.
pub fn Remote.new(name: Str) -> Remote {
  var remote = Remote { link: Link { client: attach_as(name) } }
  remote.type_text("{menu}r")
  remote.carry()
  wait(200ms)
  remote.carry()
  remote
}

pub fn Remote.type_text(edit self, text: Str) {
  if not text.is_empty() {
    @in_transit.push_back((Clock.monotonic() + @round_trip, text))
  }
}

pub fn Remote.carry(edit self) {
  if @is_silent { return }
  @type_text(@link.catch_up())
  while @in_transit.first() is some((due, _)) and due <= Clock.monotonic() { @deliver_next() }
}

pub fn Remote.deliver_next(edit self) {
  (_, text) = @in_transit.pop_front() else return
  if @has_shell() { @shell_input.add(text) } else { @link.client.type_text(text) }
}

pub fn Remote.has_shell(self) -> Bool { @link.client.exit_code() is not none }

pub fn Remote.screen(self) -> Text { @link.pane.frame(0).text() }

// Lets time pass, while two people's links carry what they can after each `step`.
pub fn let_pass(time: Duration, edit first: Remote, edit second: Remote, step: Duration = 250ms) {
  for _ in 0..time.ms() / step.ms() {
    first.carry()
    second.carry()
    wait(step)
  }
}

// Runs a scene in which bob's turn has just begun, and ann is waiting.
pub fn with_remotes(options: Str, scene: fn(edit Remote, edit Remote)) {
  with_options(options, [:stdout("\u{1b}[?2004h"), :read_to_end], _ => {
    var bob = Remote("bob"), ann = Remote("ann")
    scene(edit bob, edit ann)
  })
}
