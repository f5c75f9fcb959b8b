#!/usr/bin/env python3
"""Idle holders on real terminals and a real clock, with a stuck server and a very large paste."""
import datetime
import os
import sys
import time

sys.dont_write_bytecode = True
from terminals import (
    PASTE_END, PASTE_START, RECORDER, RemoteTerminal, cleaning_up, entries, frozen, host, join,
    recorded, server_of, wait_for,
)


def seconds_between(earlier, later):
    start, end = (datetime.datetime.fromisoformat(entry["at"]) for entry in (earlier, later))
    return (end - start).total_seconds()


with cleaning_up("coffee"):
    # The background server gets the host's --idle. Only bob's terminal never answers a query.
    options = ["--turn", "1h", "--idle", "6s"]
    host("coffee", "ann", *options, "--", *RECORDER, greeting="recording", kind=RemoteTerminal)
    bob = join("coffee", "bob", "recording")
    cat = join("coffee", "cat", "recording", kind=RemoteTerminal)
    wait_for("a whole round", lambda: len(entries("coffee", "turn_began")) == 4)

    turns = entries("coffee", "turn_began")
    assert [turn["name"] for turn in turns] == ["ann", "bob", "cat", "ann"]
    starts = [entries("coffee", "requested")[1], *turns[1:3]]
    waits = [seconds_between(*pair) for pair in zip(starts, entries("coffee", "went_idle"))]
    print(f"idle turns ended after {waits} s")
    assert len(waits) == 3 and all(5.9 <= wait <= 7 for wait in waits)
    assert bob.output.count(b"\a") == 2 and recorded() == b""

with cleaning_up("stuck"):
    ann = host("stuck", "ann", "--turn", "1h", "--idle", "5s", "--", *RECORDER, greeting="recording")
    join("stuck", "bob", "recording")

    # A key that's pressed in time counts, however late the server reads it. Finding the server
    # connects to it, so it's usually frozen in the middle of taking on a connection.
    with frozen(server_of("stuck")):
        time.sleep(3)
        ann.type(b"a")
        time.sleep(3)

    paste = PASTE_START + "a line with an é\r".encode() * 1_000_000 + PASTE_END
    started = time.monotonic()
    ann.type(paste)
    wait_for("the paste", lambda: os.path.getsize("got") > len(paste))
    print(f"pasted {len(paste)} bytes in {time.monotonic() - started:.1f} s")
    assert recorded() == b"a" + paste
    wait_for("ann to be idle", lambda: entries("stuck", "went_idle"))
    assert seconds_between(entries("stuck", "typed")[-1], entries("stuck", "went_idle")[0]) >= 4.99
