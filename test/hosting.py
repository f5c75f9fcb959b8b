#!/usr/bin/env python3
"""Hosts real programs: starting up, losing the host, passwords, sizes and shutting down."""
import fcntl
import os
import signal
import subprocess
import sys
import time

sys.dont_write_bytecode = True
from terminals import (
    MENU, PROGRAM, RECORDER, Terminal, cleaning_up, host, join, log_of, recorded, server_of,
    wait_for,
)


def wait_until_free(folder):
    """A server keeps its folder locked until it has synced the log, which is after its goodbyes."""
    descriptor = os.open(folder, os.O_RDONLY)
    fcntl.flock(descriptor, fcntl.LOCK_EX)
    os.close(descriptor)


with cleaning_up("s"):
    failed = Terminal("host", "s", "ann", "no-such-program")
    failed.wait_to_show("ptk: can't run no-such-program")
    assert failed.process.wait(30) == 1

    ann = host("s", "ann", "--turn", "1h", "--grace", "1h", "--", *RECORDER, greeting="recording")
    ann.type(b"a")
    wait_for("the first key", lambda: log_of("s")[-1]["event"] == "typed")

    second = Terminal("host", "s", "bob")
    second.wait_to_show("already running")

    # The session outlives the host's connection, and the host comes back to the same turn.
    ann.process.send_signal(signal.SIGHUP)
    wait_for("the drop", lambda: log_of("s")[-1]["event"] == "dropped")
    ann = Terminal("attach", "s", "ann")
    ann.wait_to_show("\a")  # The bell rings when a turn begins.
    ann.type(b"b")
    wait_for("both keys", lambda: recorded() == b"ab")
    assert {entry["turn"] for entry in log_of("s") if entry["event"] == "typed"} == {1}

with cleaning_up("brief"):
    # The background server gets the host's --grace, and not the usual 30 seconds.
    ann = Terminal("host", "brief", "ann", "--grace", "1s", "--overtime", "1h", "--", *RECORDER)
    ann.wait_to_show("\a")
    ann.process.kill()
    wait_for("the grace period to end", lambda: log_of("brief")[-1]["event"] == "grace_expired", 25)

with cleaning_up("secret"):
    script = f"stty -echo; '{PROGRAM}' attach secret bob; read word; test $word = hunter2 && exit 7"
    ann = Terminal("host", "secret", "ann", "--", "sh", "-c", script)
    ann.wait_to_show("already")  # A session can't be attached from inside itself.
    ann.wait_to_show("\a")
    ann.type(b"hunter2\r")
    ann.wait_to_show("ptk: the program exited with code 7")
    assert ann.process.wait(30) == 0
    assert {entry["event"] for entry in log_of("secret")} & {"typed", "typed_hidden"} == {"typed_hidden"}

with cleaning_up("crash"):
    # A server that's killed as keys go through has logged them all, and the folder can be used again.
    ann = host("crash", "ann", "--", *RECORDER, greeting="recording")
    server = server_of("crash")
    for number in range(200):
        ann.type(b"%d," % number)
        time.sleep(0.001)
    wait_for("some of the keys", lambda: recorded().startswith(b"0,1,"))
    os.kill(server, signal.SIGKILL)
    ann.wait_to_show("lost the connection")
    logged = "".join(entry["text"] for entry in log_of("crash") if entry["event"] == "typed")
    assert logged.encode().startswith(recorded())
    Terminal("host", "crash", "ann", "--", *RECORDER).wait_to_show("\a")

with cleaning_up("twice"):
    # A later session adds to the folder's log, and numbers its turns from 1 again.
    for _ in range(2):
        ann = Terminal("host", "twice", "ann", "--", "sh", "-c", "read x; kill -9 $$")
        ann.wait_to_show("\a")
        ann.type(b"\r")
        ann.wait_to_show("ptk: the program was killed by signal 9")
        assert ann.process.wait(30) == 0
        wait_until_free("twice")
    shown = subprocess.run([PROGRAM, "log", "twice"], check=True, capture_output=True, text=True)
    sessions = shown.stdout.split("session started")[1:]
    assert [text.count("ann (turn 1) got the keyboard") for text in sessions] == [1, 1], shown

with cleaning_up("sizes"):
    # The screen is never under 20 by 5, and grows again when its smallest viewer leaves.
    shell = ["env", "PS1=ready$ ", "HISTFILE=", "bash", "--norc"]
    ann = host("sizes", "ann", "--", *shell, greeting="ready$", columns=100, rows=24)
    join("sizes", "bob", "ready$", wants_turn=False, columns=100, rows=24)
    cat = Terminal("attach", "sizes", "cat", columns=10, rows=4)
    ann.wait_on_screen("watching: bob, cat")
    ann.type(b"stty size\r")
    ann.wait_on_screen(" 5 20 ")
    cat.type(MENU + b"d")
    assert cat.process.wait(30) == 0
    ann.type(b"stty size\r")
    ann.wait_on_screen(" 22 100 ")
