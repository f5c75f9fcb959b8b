#!/usr/bin/env python3
"""Stops sessions whose programs have work to save when they're hung up on, or won't end."""
import itertools
import os
import signal
import subprocess
import sys

sys.dont_write_bytecode = True
from terminals import PROGRAM, Terminal, cleaning_up, wait_for

WORK = "echo working; while :; do sleep 0.1; done"
LAUNCHERS = ['exec sh -c "$0"', 'sh -c "$0"; true']
LAST_WORDS = ["sleep 0.2", "seq 50000"]


def host(launcher, script):
    """Returns the ids of the server and the program, once that's at work."""
    command = f"echo $PPID $$ > ids; {launcher}"
    Terminal("host", "s", "ann", "--", "sh", "-c", command, script).wait_to_show("working")
    with open("ids") as ids:
        return [int(word) for word in ids.read().split()]


def stop_by_command(_server):
    subprocess.run([PROGRAM, "stop", "s"], check=True, timeout=30)


def stop_by_signal(server):
    os.kill(server, signal.SIGTERM)


for case in itertools.product(LAUNCHERS, LAST_WORDS, [stop_by_command, stop_by_signal]):
    launcher, last_words, stop = case
    with cleaning_up("s"):
        # A script's exit sends a second hangup, as on any terminal.
        server, _ = host(launcher, f"trap 'trap \"\" HUP; {last_words}; touch saved; exit' HUP; {WORK}")
        stop(server)
        wait_for(f"the work to be saved in {case}", lambda: os.path.exists("saved"), 20)
        os.remove("saved")

with cleaning_up("s"):
    server, program = host(LAUNCHERS[0], f"trap '' HUP; {WORK}")
    stop_by_command(server)
    assert not os.path.exists(f"/proc/{program}"), "a program that ignores the hangup is killed"
