#!/usr/bin/env python3
"""Stops sessions whose programs have work to save when they're hung up on, or won't end."""
import itertools
import os
import signal
import subprocess
import sys
import time

sys.dont_write_bytecode = True
from terminals import PROGRAM, Terminal, cleaning_up, log_of, wait_for

DIRECTLY, FROM_A_SCRIPT = 'exec sh -c "$0"', 'sh -c "$0"; true'


def host(folder, launcher, on_hangup):
    """Returns the ids of the server and the program, once that's at work."""
    script = f"trap '{on_hangup}' HUP; echo working; while :; do sleep 0.1; done"
    command = f"echo $PPID $$ > ids; {launcher}"
    Terminal("host", folder, "ann", "--", "sh", "-c", command, script).wait_to_show("working")
    with open("ids") as ids:
        return [int(word) for word in ids.read().split()]


def stop_by_command(folder, _server):
    subprocess.run([PROGRAM, "stop", folder], check=True, timeout=30)


def timed_stop(folder):
    started = time.monotonic()
    stopped = subprocess.run(
        [PROGRAM, "stop", folder], check=True, timeout=30, capture_output=True, text=True
    )
    return stopped, time.monotonic() - started


def stop_by_signal(_folder, server):
    os.kill(server, signal.SIGTERM)


cases = [
    *itertools.product(
        [DIRECTLY, FROM_A_SCRIPT], ["sleep 0.2", "seq 50000"], [stop_by_command, stop_by_signal]
    ),
    (FROM_A_SCRIPT, "sleep 3", stop_by_command),  # It outlasts the server.
]

for number, case in enumerate(cases):
    launcher, last_words, stop = case
    folder = f"s{number}"
    with cleaning_up(folder):
        # A script's exit sends a second hangup, as on any terminal.
        server, _ = host(folder, launcher, f'trap "" HUP; {last_words}; touch saved; exit')
        stop(folder, server)
        wait_for(f"the work to be saved in {case}", lambda: os.path.exists("saved"), 20)
        os.remove("saved")

with cleaning_up("slow"):
    host("slow", DIRECTLY, "sleep 3; echo ok > saved; exit")
    stopped, seconds = timed_stop("slow")
    assert os.path.exists("saved"), "a program that needs 3 seconds gets to save"
    assert (stopped.stdout, stopped.stderr) == ("", "") and 3 <= seconds < 9, (stopped, seconds)

with cleaning_up("stubborn"):
    _, program = host("stubborn", DIRECTLY, "")
    stopped, seconds = timed_stop("stubborn")
    assert not os.path.exists(f"/proc/{program}"), "a program that ignores the hangup is killed"
    assert 10 <= seconds < 16 and stopped.stdout == "" and "killed" in stopped.stderr, stopped
    assert "killed" in log_of("stubborn")[-1]["text"]
