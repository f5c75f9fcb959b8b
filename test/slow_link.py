#!/usr/bin/env python3
"""Links that work are never dropped, if they're far slower than the output or the server is stuck."""
import sys
import time

sys.dont_write_bytecode = True
from terminals import (
    MENU, RemoteTerminal, cleaning_up, entries, flood, frozen, log_of, recorded, server_of,
    wait_for,
)

with cleaning_up("s"):
    ann = RemoteTerminal("host", "s", "ann", "--", "sh", "-c", flood(pause=0.01))
    ann.wait_to_show("\a")
    server = server_of("s")
    bob = RemoteTerminal("attach", "s", "bob", bytes_per_second=2000)
    cy = RemoteTerminal("attach", "s", "cy", bytes_per_second=4000, window=1 << 16)
    bob.type(MENU + b"r")
    cy.type(MENU + b"r")
    wait_for("the requests", lambda: len(entries("s", "requested")) == 3)
    before = log_of("s")
    time.sleep(20)

    with frozen(server):
        time.sleep(13)
    time.sleep(2)
    assert log_of("s") == before and recorded() == b"", log_of("s")
