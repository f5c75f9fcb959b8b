#!/usr/bin/env python3
"""A holder's link goes silent in a flood of output, so that their ptk is stuck in a write."""
import sys
import time

sys.dont_write_bytecode = True
from terminals import MENU, RemoteTerminal, cleaning_up, flood, join, log_of, recorded, wait_for


def story(name):
    return [entry["event"] for entry in log_of("s") if entry.get("name") == name]


with cleaning_up("s"):
    bob = RemoteTerminal("host", "s", "bob", "--grace", "5s", "--", "sh", "-c", flood())
    bob.wait_to_show("\a")
    join("s", "ann", "Keyboard: bob", kind=RemoteTerminal)
    time.sleep(1)

    bob.is_silent = True
    bob.type(b"late")
    wait_for("ann's turn", lambda: "turn_began" in story("ann"), 21)

    bob.come_back()
    wait_for("bob's keys to be refused", lambda: "discarded" in story("bob"))
    bob.wait_to_show("long")  # "you lost the connection for too long"
    bob.type(MENU + b"r")
    wait_for("bob's request", lambda: story("bob")[-1] == "requested")
    assert story("bob")[3:] == ["dropped", "grace_expired", "attached", "discarded", "requested"]
    assert story("ann") == ["attached", "requested", "turn_began"] and recorded() == b""
