#!/usr/bin/env python3
"""Hosts programs that close every handle to their terminal, and open it again."""
import base64
import json
import os
import socket
import sys
import time

sys.dont_write_bytecode = True
from terminals import PASTE_END, PASTE_START, Terminal, cleaning_up, recorded, stop, wait_for

CLOSE = "exec >/dev/null 2>&1 </dev/null"

with cleaning_up("shell"):
    script = f"{CLOSE}; sleep 1; exec sh -i </dev/tty >/dev/tty 2>&1"
    ann = Terminal("host", "shell", "ann", "--", "sh", "-c", script)
    ann.wait_to_show("\a")
    bob = Terminal("attach", "shell", "bob")
    time.sleep(2)
    ann.type(b"echo sho''wn; touch ran\r")
    wait_for("the command to run", lambda: os.path.exists("ran"))
    ann.wait_to_show("shown")
    bob.wait_to_show("shown")

# However the terminal is reopened, and however often, what's printed on it is shown. Each word has
# letters that the others lack, since only the cells that change are drawn.
printers = {
    "briefly": "echo {} >/dev/tty",
    "by_name": "echo {} >$name",
    "for_a_while": "(sleep 0.3; echo {}; sleep 0.3) >/dev/tty",
    "after_a_flood": "(seq 100000; echo {}) >/dev/tty",
}

for folder, printer in printers.items():
    with cleaning_up(folder):
        first, second, on_hangup = (printer.format(word) for word in ["AAA", "BBB", "CCC"])
        script = f"""
            name=$(tty); {CLOSE}; trap '{on_hangup}; sleep 1; exit' HUP
            sleep 0.5; {first}; sleep 0.5; {second}; while :; do sleep 0.1; done
        """
        ann = Terminal("host", folder, "ann", "--", "sh", "-c", script)
        ann.wait_to_show("BBB")
        stop(folder)
        ann.wait_to_show("CCC")

with cleaning_up("last"), socket.socket(socket.AF_UNIX) as viewer:
    # A real viewer leaves its screen as the session ends, so this one reads the messages itself.
    script = f"read go; {CLOSE}; sleep 0.55; printf farewell >/dev/tty"
    ann = Terminal("host", "last", "ann", "--", "sh", "-c", script)
    ann.wait_to_show("\a")
    viewer.settimeout(60)
    viewer.connect("last/socket")
    viewer.send(b'{"hello":["bob",{"columns":80,"rows":24}]}\n')
    ann.wait_to_show("bob")
    ann.type(b"\r")
    messages = [json.loads(line) for line in viewer.makefile()]
    output = b"".join(base64.b64decode(message.get("output", "")) for message in messages)
    assert output.endswith(b"farewell"), output

with cleaning_up("paste"):
    # More is pasted than the closed terminal holds. It waits for the program, like any unread input.
    script = f"""
        stty raw -echo; {CLOSE}; touch closed; sleep 2
        exec </dev/tty; head -c 300000 > got; echo finished >/dev/tty; sleep 600
    """
    ann = Terminal("host", "paste", "ann", "--", "sh", "-c", script)
    ann.wait_to_show("\a")
    wait_for("the terminal to be closed", lambda: os.path.exists("closed"))
    ann.type(PASTE_START + b"abc" * 100_000 + PASTE_END)
    ann.wait_to_show("finished")
    assert recorded() == b"abc" * 100_000
