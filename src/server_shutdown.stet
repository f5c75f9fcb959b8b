// How a session ends: hanging up on the program, and saying goodbye.
part of server

// How long the program has to end after a hangup, before it's killed.
const hangup_time = 10s

// How long a canceled session may take to end, which leaves time for goodbyes after a kill.
pub const shutdown_time = hangup_time + 10s

// Gives the program time to end, and goes on reading its terminal so that it can. What it was
// running is left to finish saving, where `exec.stop` would kill that as soon as a script exits.
// Returns whether the program had to be killed.
fn Server.hang_up(edit self, child: exec.Child) -> Bool {
  _ = Exec.signal(child, :hup, true)  // It only fails once the program has ended.
  deadline = Clock.monotonic() + hangup_time
  while Clock.monotonic() < deadline {
    (_, end) = tasks.limit_waits(deadline - Clock.monotonic(), () => {
      tasks.race(() => @wait([]), () => exec.wait_for_end(child))
    })

    @handle_events()
    if end is not :timed_out { return false }
  }

  exec.stop(child, :kill, 0s) is not :exited(_)
}

// Shows the program's last output, and says goodbye. Each wait is limited, since a process that
// the program left behind may keep its terminal open, and a viewer may be stuck.
fn Server.finish(edit self, reason: Goodbye) {
  tasks.limit_waits(500ms, () => {
    while program.read_output(@terminal) is some(bytes) { @show_output(bytes) }
  })

  for id in @viewers.keys() { @dismiss(id, reason) }
  @peers.abort(:program)
  @serve_until_empty(2s)
  @journal.note(:ended, text: reason.text())
  @journal.close()
}

fn Server.serve_until_empty(edit self, limit: Duration) {
  deadline = Clock.monotonic() + limit
  while not @peers.is_empty() and Clock.monotonic() < deadline {
    tasks.limit_waits(deadline - Clock.monotonic(), () => @peers.wait())
    @handle_events()
  }
}
