#!/usr/bin/env python3
"""Stops sessions whose programs have work to save when they're hung up on, or won't end."""
import itertools
import os
import signal
import sys

sys.dont_write_bytecode = True
from terminals import cleaning_up, host, log_of, server_of, stop, wait_for

DIRECTLY, FROM_A_SCRIPT = 'exec sh -c "$0"', 'sh -c "$0"; true'


def start_work(folder, launcher, on_hangup):
    """Returns the id of the program, once that's at work."""
    script = f"trap '{on_hangup}' HUP; echo working; while :; do sleep 0.1; done"
    host(folder, "ann", "--", "sh", "-c", f"echo $$ > id; {launcher}", script, greeting="working")
    with open("id") as file:
        return int(file.read())


def stop_by_signal(folder):
    os.kill(server_of(folder), signal.SIGTERM)


cases = [
    *itertools.product([DIRECTLY, FROM_A_SCRIPT], ["sleep 0.2", "seq 50000"], [stop, stop_by_signal]),
    (FROM_A_SCRIPT, "sleep 3", stop),  # It outlasts the server.
]

for number, case in enumerate(cases):
    launcher, last_words, end = case
    folder = f"s{number}"
    with cleaning_up(folder):
        # A script's exit sends a second hangup, as on any terminal.
        start_work(folder, launcher, f'trap "" HUP; {last_words}; touch saved; exit')
        end(folder)
        wait_for(f"the work to be saved in {case}", lambda: os.path.exists("saved"), 20)
        os.remove("saved")

with cleaning_up("slow"):
    start_work("slow", DIRECTLY, "sleep 3; echo ok > saved; exit")
    stopped, seconds = stop("slow")
    assert os.path.exists("saved"), "a program that needs 3 seconds gets to save"
    assert (stopped.stdout, stopped.stderr) == ("", "") and 3 <= seconds < 9, (stopped, seconds)

with cleaning_up("stubborn"):
    program = start_work("stubborn", DIRECTLY, "")
    stopped, seconds = stop("stubborn")
    assert not os.path.exists(f"/proc/{program}"), "a program that ignores the hangup is killed"
    assert 10 <= seconds < 16 and stopped.stdout == "" and "killed" in stopped.stderr, stopped
    assert "killed" in log_of("stubborn")[-1]["text"]
