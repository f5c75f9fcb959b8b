"""Helpers that run the built program on real pseudo-terminals."""
import contextlib
import fcntl
import json
import os
import re
import struct
import subprocess
import termios
import threading
import time

PROGRAM = os.environ["PROGRAM"]
MENU = b"\x1d"
PASTE_START, PASTE_END = b"\x1b[200~", b"\x1b[201~"

# A program that asks for pastes to be marked, and saves all its input in the file "got".
RECORDER = ["sh", "-c", r"stty raw -echo; printf '\033[?2004hrecording'; exec cat > got"]


def wait_for(what, is_true, seconds=60):
    deadline = time.monotonic() + seconds
    while not is_true():
        assert time.monotonic() < deadline, f"timed out waiting for {what}"
        time.sleep(0.02)


class Terminal:
    """One person's terminal, with the program running on it."""

    opened = []

    def __init__(self, *arguments, columns=80, rows=24, command=(PROGRAM,)):
        self.master, slave = os.openpty()
        fcntl.ioctl(slave, termios.TIOCSWINSZ, struct.pack("HHHH", rows, columns, 0, 0))
        self.process = subprocess.Popen(
            [*command, *arguments], stdin=slave, stdout=slave, stderr=slave, start_new_session=True,
            env={**os.environ, "TERM": "xterm-256color"},
        )
        os.close(slave)
        self.output = bytearray()
        Terminal.opened.append(self)
        threading.Thread(target=self._read, daemon=True).start()

    def _read(self):
        with contextlib.suppress(OSError):  # The read fails once the program has exited.
            while piece := os.read(self.master, 1 << 16):
                self.output += piece

    def type(self, keys):
        rest = memoryview(keys)
        while rest:
            rest = rest[os.write(self.master, rest[: 1 << 16]) :]

    def wait_to_show(self, text):
        wait_for(f"{text!r} on the screen", lambda: text.encode() in self.output)


class RemoteTerminal(Terminal):
    """A terminal that answers queries, over a link that can be slow or go silent."""

    def __init__(self, *arguments, bytes_per_second=None, window=1, **options):
        """The link takes `window` bytes at a time, as sshd does once its buffers are full."""
        self.bytes_per_second, self.window = bytes_per_second, window
        self.is_silent = False
        self.held_keys = b""
        self.answered = 0
        self.lock = threading.Lock()
        super().__init__(*arguments, **options)

    def _read(self):
        taken = b""
        with contextlib.suppress(OSError):
            while piece := os.read(self.master, 1 << 16):
                taken += piece
                if len(taken) >= self.window:
                    for start in range(0, len(taken), 1024):
                        self._show(taken[start : start + 1024])
                    taken = b""

    def _show(self, piece):
        while self.is_silent:
            time.sleep(0.02)
        if self.bytes_per_second:
            time.sleep(len(piece) / self.bytes_per_second)
        self.output += piece
        start = self.answered
        for query in re.finditer(rb"\x1b\[(\d+;\d+)H\x1b\[6n", self.output[start:]):
            self.answered = start + query.end()
            self.type(b"\x1b[%sR" % query[1])

    def type(self, keys):
        with self.lock:
            self.held_keys += keys
            if not self.is_silent:
                super().type(self.held_keys)
                self.held_keys = b""

    def come_back(self):
        self.is_silent = False
        self.type(b"")


@contextlib.contextmanager
def cleaning_up(folder):
    """Leaves no process behind, however the block ends."""
    try:
        yield
    finally:
        for terminal in Terminal.opened:
            terminal.process.kill()
            terminal.process.wait()
        subprocess.run([PROGRAM, "stop", folder], capture_output=True, timeout=30)


def log_of(folder):
    with open(f"{folder}/log.jsonl") as log:
        return [json.loads(line) for line in log if line.endswith("\n")]


def recorded():
    with open("got", "rb") as got:
        return got.read()
