// These tests run the real main on a simulated machine. The shared program is a script.
import server/scenarios { run_command }
import ./scenes/helpers/session { logged }

with scenarios

// Runs a scene on a machine that has ptk installed, and no session yet.
pub fn with_machine(scene: fn()) { scenarios.run(main, autostart: false, scene) }

test "an idle limit under 5 seconds is a wrong command line" {
  command = each("serve s", "host s ann")
  (time, reason) = each(("4s", "at least 5s"), ("0s", "at least 5s"), ("soon", "a length of time"))
  with_machine(() => {
    result = run_command("{command} --idle {time}")
    expect result.exit_code == 2 and result.stderr.contains("--idle")
    expect result.stderr.contains(reason) and logged() == []
  })
}
