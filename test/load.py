#!/usr/bin/env python3
"""A very large paste, and a flood of output while one watcher is frozen."""
import os
import signal
import sys
import time

sys.dont_write_bytecode = True
from terminals import (
    MENU, PASTE_END, PASTE_START, RECORDER, Terminal, cleaning_up, host, recorded, stop, wait_for,
)

with cleaning_up("paste"):
    ann = host("paste", "ann", "--", *RECORDER, greeting="recording")
    paste = PASTE_START + "a line with an é\r".encode() * 1_000_000 + PASTE_END
    started = time.monotonic()
    ann.type(paste + b"!")
    wait_for("the paste", lambda: os.path.exists("got") and os.path.getsize("got") > len(paste))
    assert recorded() == paste + b"!"
    print(f"pasted {len(paste)} bytes in {time.monotonic() - started:.1f} s")

with cleaning_up("flood"):
    # The flood includes queries, whose replies nobody reads.
    script = r"""
        printf ready; read go; stty -echo
        trap 'printf "\033cinterrupted"; exec sleep 600' INT
        seq 1000000; touch counted; yes "$(printf 'y\033[6n')"
    """
    ann = Terminal("host", "flood", "ann", "--", "sh", "-c", script, columns=200, rows=60)
    ann.wait_to_show("\a")
    bob = Terminal("attach", "flood", "bob", columns=200, rows=60)
    bob.wait_to_show("ready")
    bob.process.send_signal(signal.SIGSTOP)

    started = time.monotonic()
    ann.type(b"\r")
    wait_for("a million lines", lambda: os.path.exists("counted"))
    print(f"showed a million lines in {time.monotonic() - started:.1f} s")

    time.sleep(1)
    started = time.monotonic()
    ann.type(b"\x03")
    ann.wait_to_show("interrupted")
    print(f"Ctrl-C took {time.monotonic() - started:.2f} s")
    bob.process.send_signal(signal.SIGCONT)
    bob.wait_to_show("interrupted")

with cleaning_up("jam"):
    # Outside line mode, unread replies fill the kernel's queue, and then even Ctrl-C has to wait,
    # as on any terminal. The rotation still has to turn, and the session can still be stopped.
    script = r"""stty -icanon -echo; yes "$(printf 'jammed\033[6n')" """
    ann = Terminal("host", "jam", "ann", "--turn", "2s", "--", "sh", "-c", script)
    ann.wait_to_show("jammed")
    bob = Terminal("attach", "jam", "bob")
    bob.wait_to_show("jammed")
    bob.type(MENU + b"r")
    bob.wait_to_show("\a")
    stop("jam")
    bob.wait_to_show("the session was stopped")
