#!/usr/bin/env python3
"""A pointer stays on its text or is cleared when somebody with a shorter window comes and goes."""
import os
import re
import shutil
import sys
import time

sys.dont_write_bytecode = True
from terminals import MENU, cleaning_up, host, join, wait_for

if not (shutil.which("less") and shutil.which("vim")):
    with open(os.environ["SKIP_FILE"], "w") as reason:
        reason.write("it needs less and vim")
    sys.exit()

GREETING = "file line 14"

with open("f", "w") as file:
    file.writelines(f"file line {number}\n" for number in range(1, 200))


def marked_text(terminal):
    found = re.search(r"(file line \d+)? < (bob|you)", terminal.screen())
    return found and (found[1] or "other text")


def check(program, must_stay, *terminals):
    time.sleep(1)
    marked = {marked_text(terminal) for terminal in terminals}
    assert marked == {"file line 10"} or (marked == {None} and not must_stay), (program, marked)


# Each has the keys that take a pointer from the cursor to line 10, and whether it has to stay there.
PROGRAMS = [
    ("less f", b"k" * 28, False),
    ("less -X f", b"k" * 28, False),  # It draws its lines again on the main screen.
    ("vim -u NONE -n f", b"j" * 9, False),
    ("head -14 f; cat", b"k" * 5, True),
]

for number, (program, keys, must_stay) in enumerate(PROGRAMS):
    folder = f"s{number}"
    with cleaning_up(folder):
        script = f"sleep 1; seq 100; export LESS= LESSHISTFILE=-; {program}"
        ann = host(folder, "ann", "--", "sh", "-c", script, greeting=GREETING, columns=100, rows=40)
        bob = join(folder, "bob", GREETING, wants_turn=False, columns=100, rows=40)
        time.sleep(0.5)
        bob.type(MENU + b"l" + keys + b"\r")
        wait_for(f"the pointer in {program}", lambda: marked_text(ann) == "file line 10", 20)
        for rows in (34, 24):
            cat = join(folder, "cat", GREETING, wants_turn=False, columns=100, rows=rows)
            check(program, must_stay, ann, bob, cat)
            cat.type(MENU + b"d")
            cat.process.wait(20)
            check(program, must_stay, ann, bob)
