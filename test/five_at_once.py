#!/usr/bin/env python3
"""Five people type and paste at once without a pause, so that every handover is a forced one."""
import random
import re
import sys
import threading
import time

sys.dont_write_bytecode = True
from terminals import (
    PASTE_END, PASTE_START, RECORDER, cleaning_up, entries, host, join, log_of, recorded, wait_for,
)

NAMES = ["ann", "bob", "cy", "di", "ed"]


def inputs_of(name):
    """Returns a letter, a special key and a paste that nobody else sends."""
    letter = name[0].encode()
    control_arrow = b"\x1b[1;%dA" % (2 + NAMES.index(name))
    return [letter, control_arrow, PASTE_START + letter * 500 + PASTE_END]


def hammer(terminal, name, done):
    choices = random.Random(name)
    while not done.is_set():
        keys = choices.choice(inputs_of(name))
        cut = choices.choice([1, 2, choices.randrange(len(keys))]) % len(keys)
        terminal.type(keys[:cut])
        time.sleep(choices.choice([0.01, 0.01, 0.1]))  # The longer silence usually ends an Esc.
        terminal.type(keys[cut:])


with cleaning_up("s"):
    options = ["--turn", "1s", "--overtime", "100ms", "--no-guard"]  # They all type on one line.
    terminals = [host("s", "ann", *options, "--", *RECORDER, greeting="recording")]
    terminals += [join("s", name, "recording") for name in NAMES[1:]]

    # Until somebody is waiting, a silence may send a key's front ahead of the rest.
    wait_for("the first handover", lambda: len(entries("s", "turn_began")) > 1)

    done = threading.Event()
    typists = [
        threading.Thread(target=hammer, args=(terminal, name, done), daemon=True)
        for terminal, name in zip(terminals, NAMES)
    ]
    for typist in typists:
        typist.start()
    wait_for("two rounds", lambda: len(entries("s", "turn_began")) > 11, seconds=120)
    done.set()
    for typist in typists:
        typist.join()

    wait_for(
        "the program to have just what was logged",
        lambda: recorded() == "".join(entry["text"] for entry in entries("s", "typed")).encode(),
    )

holders = [entry["name"] for entry in entries("s", "turn_began")]
for start in range(len(holders) - 4):
    assert sorted(holders[start : start + 5]) == NAMES, holders

current = None
for entry in log_of("s"):
    if entry["event"] == "turn_began":
        current = (entry["name"], entry["turn"])
    elif entry["event"] == "turn_expired":
        current = None
    elif entry["event"] == "typed":
        assert (entry["name"], entry["turn"]) == current, entry
        whole_inputs = b"(%s)+" % b"|".join(map(re.escape, inputs_of(entry["name"])))
        assert re.fullmatch(whole_inputs, entry["text"].encode()), entry

assert {entry["name"] for entry in entries("s", "typed")} == set(NAMES)
assert entries("s", "discarded"), "no input straddled a handover, so this showed little"
