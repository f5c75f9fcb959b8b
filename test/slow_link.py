#!/usr/bin/env python3
"""Links that work are never dropped, if they're far slower than the output or the server is stuck."""
import os
import signal
import sys
import time

sys.dont_write_bytecode = True
from terminals import MENU, RemoteTerminal, cleaning_up, log_of, recorded, wait_for

FLOOD = """
    echo $PPID > server; stty raw -echo opost; cat </dev/tty >got &
    while :; do head -c 500 /dev/urandom | od; sleep 0.01; done
"""

with cleaning_up("s"):
    ann = RemoteTerminal("host", "s", "ann", "--", "sh", "-c", FLOOD)
    ann.wait_to_show("\a")
    bob = RemoteTerminal("attach", "s", "bob", bytes_per_second=2000)
    cy = RemoteTerminal("attach", "s", "cy", bytes_per_second=4000, window=1 << 16)
    bob.type(MENU + b"r")
    cy.type(MENU + b"r")
    wait_for("the requests", lambda: [entry["event"] for entry in log_of("s")].count("requested") == 3)
    before = log_of("s")
    time.sleep(20)

    with open("server") as file:
        server = int(file.read())
    os.kill(server, signal.SIGSTOP)
    try:
        time.sleep(13)
    finally:
        os.kill(server, signal.SIGCONT)
    time.sleep(2)
    assert log_of("s") == before and recorded() == b"", log_of("s")
