// A folder has one session, and stopping it gives its program time to end.
import exec { Script }
import server/scenarios { CommandResult, run_command, start_command }
import /src/main { with_machine }
import ./helpers/clients { attach_as, screen_of }
import ./helpers/session { logged, wait, with_session }

with scenarios

test "a folder has one session, until it's stopped" {
  with_session([:read_to_end], session => {
    expect run_command("serve s shell") == CommandResult {
      exit_code: 1,
      stderr: "ptk: a session is already running in that folder\n",
    }

    expect run_command("stop s") == CommandResult {}
    expect session.wait_for_exit(1m) == 0 and Exec.signals.has(:hup)
    expect run_command("stop s")
      == CommandResult { exit_code: 1, stderr: "ptk: no session is running in that folder\n" }
  })
}

test "a stopped program gets 10 seconds, and whoever stopped it is told just when it's killed" {
  needs = each(100ms, 2.5s, 6s, 9.8s, 10.3s, 1h)
  is_by_command = each(true, false)
  with_machine(() => {
    Exec.register("shell", Script { steps: [:sleep(1s + needs)], ignores_signals: true })
    session = start_command("serve s shell")
    wait(1s)
    stopped_at = Clock.monotonic()
    is_killed = needs > 10s
    reason = "the session was stopped"
      + if is_killed { ", and its program was killed since it hadn't ended in 10s" } else { "" }

    if is_by_command {
      expect run_command("stop s")
        == CommandResult { stderr: if is_killed { "ptk: {reason}\n" } else { "" } }
    } else {
      session.signal(:term)
    }

    expect session.wait_for_exit(1m) == 0
    expect -100ms <= Clock.monotonic() - stopped_at - min(needs, 10s) <= 200ms
    expect Exec.signals.has(:kill) == is_killed and logged().last() == "ended  {reason}"
  })
}

test "nobody can attach to a session that's stopping, or stop it again" {
  with_machine(() => {
    Exec.register("shell", Script { steps: [:sleep(5s)], ignores_signals: true })
    _session = start_command("serve s shell")
    wait(1s)
    first = start_command("stop s")
    wait(1s)
    complaint = "ptk: no session is running in that folder"
    expect run_command("stop s") == CommandResult { exit_code: 1, stderr: "{complaint}\n" }
    cat = attach_as("cat")
    expect cat.exit_code() == 1 and screen_of(cat).contains(complaint)
    expect first.wait_for_exit(2.5s) is none
    expect first.wait_for_exit(1s) == 0
  })
}
