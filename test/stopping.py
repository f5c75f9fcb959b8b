#!/usr/bin/env python3
"""Stops sessions whose programs have work to save when they're hung up on."""
import os
import subprocess
import sys

sys.dont_write_bytecode = True
from terminals import PROGRAM, Terminal, cleaning_up, wait_for

with cleaning_up("s"):
    saver = "trap 'sleep 0.2; touch saved; exit' HUP; echo working; while :; do sleep 0.1; done"
    ann = Terminal("host", "s", "ann", "--", "sh", "-c", 'sh -c "$0"; true', saver)
    ann.wait_to_show("working")
    subprocess.run([PROGRAM, "stop", "s"], check=True, timeout=30)
    wait_for("the program to save its work", lambda: os.path.exists("saved"), 20)
