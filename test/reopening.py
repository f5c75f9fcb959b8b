#!/usr/bin/env python3
"""Hosts programs that close every handle to their terminal, and open it again."""
import os
import sys
import time

sys.dont_write_bytecode = True
from terminals import Terminal, cleaning_up, wait_for

CLOSE = "exec >/dev/null 2>&1 </dev/null"

with cleaning_up("shell"):
    script = f"{CLOSE}; sleep 1; exec sh -i </dev/tty >/dev/tty 2>&1"
    ann = Terminal("host", "shell", "ann", "--", "sh", "-c", script)
    ann.wait_to_show("\a")
    bob = Terminal("attach", "shell", "bob")
    time.sleep(2)
    ann.type(b"echo sho''wn; touch ran\r")
    wait_for("the command to run", lambda: os.path.exists("ran"))
    ann.wait_to_show("shown")
    bob.wait_to_show("shown")
