#!/usr/bin/env python3
"""The guard with a real bash, with the longest lines, and with three people typing at once."""
import os
import random
import sys
import threading
import time

sys.dont_write_bytecode = True
from terminals import (
    MENU, PASTE_END, PASTE_START, RECORDER, cleaning_up, entries, host, join, log_of, recorded,
    wait_for,
)

BASH = ["env", "PS1=ready$ ", "HISTFILE=", "INPUTRC=/dev/null", "EDITOR=true", "bash", "--norc"]
DASH = ["env", "PS1=ready$ ", "dash"]
CTRL_C, CLEAR_LINE = b"\x03", b"\x05\x15"


def wait_for_turn(terminal, count):
    wait_for("a turn's bell", lambda: terminal.output.count(b"\a") >= count)


def contents(path):
    if not os.path.exists(path):
        return None
    with open(path) as file:
        return file.read()


with cleaning_up("splice"):
    options = ["--turn", "5s", "--overtime", "0s"]
    ann = host("splice", "ann", *options, "--", *BASH, greeting="ready$")
    bob = join("splice", "bob", "ready$")
    ann.type(b"echo rm -rf build/ > ran")
    wait_for_turn(bob, 1)
    bob.type(b"ls keep\r")
    bob.wait_on_screen("Keys refused")
    bob.type(MENU + b"secho hel''lo\r" + MENU + b"p")
    bob.wait_on_screen("hello")
    wait_for_turn(ann, 2)
    ann.wait_on_screen("set aside, and kept")
    ann.type(MENU + b"b")
    wait_for("the line", lambda: log_of("splice")[-1].get("text") == "echo rm -rf build/ > ran")
    time.sleep(0.5)
    assert contents("ran") is None and "ls keep" not in contents("splice/log.jsonl")
    ann.type(b"\r")
    wait_for("ann's own command", lambda: contents("ran") == "rm -rf build/\n")

UNKNOWN_LINES = [
    (BASH, b"echo $(touch made)\x1b"),
    (BASH, b"touch made\x18"),
    (BASH, b"echo one two\x01\x1b"),
    (BASH, b"echo ANN /usr/bin/\t\t"),
    (DASH, b"echo ann \x04"),
]

for number, (shell, line) in enumerate(UNKNOWN_LINES):
    folder = f"unknown{number}"
    with cleaning_up(folder):
        ann = host(folder, "ann", "--", *shell, greeting="ready$")
        bob = join(folder, "bob", "ready$")
        ann.type(line + MENU + b"p")
        wait_for_turn(bob, 1)
        bob.type(MENU + b"sx")
        wait_for("bob's keys", lambda: log_of(folder)[-1]["event"] in ("refused", "typed"))
        assert not entries(folder, "set_aside"), line
        bob.type(CTRL_C)
        time.sleep(1)
        bob.type(f"echo bob > {folder}.out\r".encode())
        wait_for(f"bob's own command after {line}", lambda: contents(f"{folder}.out") == "bob\n")
        assert contents("made") is None, line

with cleaning_up("secret"):
    ann = host("secret", "ann", "--", *BASH, greeting="ready$")
    bob = join("secret", "bob", "ready$")
    ann.type(b"""read -s -p Pass''word pw; echo "got $pw" > answer\r""")
    ann.wait_on_screen("Password")
    time.sleep(0.5)
    ann.type(b"hunt" + MENU + b"p")
    wait_for_turn(bob, 1)
    bob.type(b"x")
    bob.wait_on_screen("Keys refused")
    bob.type(MENU + b"sabc\r" + MENU + b"p")
    wait_for("the password", lambda: contents("answer") == "got abc\n")
    wait_for_turn(ann, 2)
    ann.type(MENU + b"becho end > answer\r")
    wait_for("ann's next command", lambda: contents("answer") == "end\n")
    assert b"hunt" not in ann.output + bob.output and "hunt" not in contents("secret/log.jsonl")

with cleaning_up("long"):
    ann = host("long", "ann", "--", *RECORDER, greeting="recording")
    bob = join("long", "bob", "recording")
    longest = "𝄞".encode() * 4000
    huge = PASTE_START + "é".encode() * 8_000_000 + PASTE_END
    started = time.monotonic()
    ann.type(longest + MENU + b"p")
    wait_for_turn(bob, 1)
    bob.type(huge + MENU + b"s" + huge + MENU + b"p")
    wait_for_turn(ann, 2)
    ann.type(MENU + b"s" + MENU + b"b" + MENU + b"p")
    wait_for_turn(bob, 2)
    bob.type(CTRL_C + MENU + b"b!")
    expected = longest + CLEAR_LINE + huge + CLEAR_LINE + longest + CTRL_C + b"!"
    wait_for("the last key", lambda: os.path.getsize("got") >= len(expected))
    assert recorded() == expected
    print(f"refused, typed and set aside {len(huge)} bytes in {time.monotonic() - started:.1f} s")

with cleaning_up("crowd"):
    names = ["ann", "bob", "cy"]
    options = ["--turn", "1s", "--overtime", "0s"]
    terminals = [host("crowd", "ann", *options, "--", *RECORDER, greeting="recording")]
    terminals += [join("crowd", name, "recording") for name in names[1:]]
    done = threading.Event()

    def hammer(terminal, name):
        choices = random.Random(name)
        letter = name[0].encode()
        starts = [b""] * 20 + [b"\r", CTRL_C, MENU + b"s", b"\r" + MENU + b"b"]
        while not done.is_set():
            terminal.type(choices.choice(starts) + letter)
            time.sleep(0.01)

    typists = [
        threading.Thread(target=hammer, args=pair, daemon=True) for pair in zip(terminals, names)
    ]
    for typist in typists:
        typist.start()
    wait_for("two rounds", lambda: len(entries("crowd", "turn_began")) > 7)
    done.set()
    for typist in typists:
        typist.join()

    # Nobody chose to continue a line, so none has two people's letters in it.
    lines = recorded().replace(CTRL_C, b"\r").replace(CLEAR_LINE, b"\r").split(b"\r")
    assert all(len(set(line)) <= 1 for line in lines), lines
    assert {line[0] for line in lines if line} == set(b"abc")
    assert entries("crowd", "refused") and entries("crowd", "set_aside")
