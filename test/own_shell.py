#!/usr/bin/env python3
"""Keys typed at a stalled screen never reach the shell that started ptk, however ptk is ended."""
import itertools
import os
import sys
import time

sys.dont_write_bytecode = True
from terminals import RemoteTerminal, Terminal, cleaning_up, flood, recorded, stop, wait_for

OWN_SHELL = ["setsid", "-wc", "env", "PS1=own$ ", "HISTFILE=", "INPUTRC=/dev/null", "bash", "--norc"]

QUIET = "stty raw -echo; printf recording; exec cat >got"
FLOOD = flood()  # With this, a stalled link soon leaves ptk stuck in a write.


def stall(folder, script):
    """Returns the terminal of a holder who has typed a command at her frozen screen."""
    ann = RemoteTerminal(command=OWN_SHELL)
    ann.wait_to_show("own$")
    ann.type(f"\"$PROGRAM\" host {folder} ann -- sh -c '{script}'\r".encode())
    ann.wait_to_show("\a")
    time.sleep(1)
    ann.is_silent = True
    ann.type(b"touch blind\r")
    time.sleep(3 if script == FLOOD else 0)
    return ann


def attach_again(folder):
    again = Terminal("attach", folder, "ann")
    again.wait_to_show("\a")
    again.type(b"a")
    wait_for("her key from the new terminal", lambda: recorded() == b"a")
    return "you attached from somewhere else"


def stop_at_once(folder):
    _, seconds = stop(folder)
    assert seconds < 1.9, "the server gives up on a viewer after 2 s"
    return "the session was stopped"


cases = itertools.product([QUIET, FLOOD], [attach_again, stop_at_once])
for number, (script, end) in enumerate(cases):
    folder = f"s{number}"
    with cleaning_up(folder):
        ann = stall(folder, script)
        reason = end(folder)
        time.sleep(6)
        ann.come_back()
        wait_for("her prompt", lambda: ann.output.count(b"own$") > 1)
        ann.type(f"touch {folder}.own\r".encode())
        wait_for("her own command", lambda: os.path.exists(f"{folder}.own"), 10)
        assert not os.path.exists("blind") and recorded() in (b"", b"a")
        ann.wait_to_show(f"ptk: {reason}")

with cleaning_up("closed"):
    ann = RemoteTerminal("host", "closed", "ann", "--", "sh", "-c", QUIET)
    ann.wait_to_show("\a")
    time.sleep(1)
    ann.is_silent = True
    stop_at_once("closed")
    time.sleep(2)  # By now nothing is reading the terminal, which would keep it open.
    assert ann.process.poll() is None
    os.dup2(os.open(os.devnull, os.O_RDONLY), ann.master)
    ann.process.wait(5)
