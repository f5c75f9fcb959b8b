"""Helpers that run the built program on real pseudo-terminals."""
import contextlib
import fcntl
import json
import os
import re
import signal
import socket
import struct
import subprocess
import termios
import threading
import time

PROGRAM = os.environ["PROGRAM"]
MENU = b"\x1d"
PASTE_START, PASTE_END = b"\x1b[200~", b"\x1b[201~"
CLEAR_SCREEN, END_OF_FRAME = b"\x1b[2J", b"\x1b[?2026l"

# A program that asks for pastes to be marked, and saves all its input in the file "got".
RECORDER = ["sh", "-c", r"stty raw -echo; printf '\033[?2004hrecording'; exec cat > got"]


def flood(pause=None):
    """Returns a script that prints without end, and saves all its input in the file "got"."""
    burst = "head -c 500 /dev/urandom | od" + (f"; sleep {pause}" if pause else "")
    return f"stty raw -echo opost; cat </dev/tty >got & while :; do {burst}; done"


def wait_for(what, is_true, seconds=60):
    deadline = time.monotonic() + seconds
    while not is_true():
        assert time.monotonic() < deadline, f"timed out waiting for {what}"
        time.sleep(0.02)


class Terminal:
    """One person's terminal, with the program running on it."""

    opened = []

    def __init__(self, *arguments, columns=80, rows=24, command=(PROGRAM,)):
        self.master, slave = os.openpty()
        fcntl.ioctl(slave, termios.TIOCSWINSZ, struct.pack("HHHH", rows, columns, 0, 0))
        self.process = subprocess.Popen(
            [*command, *arguments], stdin=slave, stdout=slave, stderr=slave, start_new_session=True,
            env={**os.environ, "TERM": "xterm-256color"},
        )
        os.close(slave)
        self.output = bytearray()
        Terminal.opened.append(self)
        threading.Thread(target=self._read, daemon=True).start()

    def _read(self):
        with contextlib.suppress(OSError):  # The read fails once the program has exited.
            while piece := os.read(self.master, 1 << 16):
                self.output += piece

    def type(self, keys):
        rest = memoryview(keys)
        while rest:
            rest = rest[os.write(self.master, rest[: 1 << 16]) :]

    def wait_to_show(self, text):
        wait_for(f"{text!r} on the screen", lambda: text.encode() in self.output)

    def screen(self):
        """Only the cells that change are drawn, so this has the whole screen drawn again."""
        wait_for("the first frame", lambda: END_OF_FRAME in self.output)
        start = len(self.output)
        self.process.send_signal(signal.SIGWINCH)

        def drawn():
            return self.output[start:].partition(CLEAR_SCREEN)[2]

        wait_for("a whole screen", lambda: END_OF_FRAME in drawn())
        return " ".join(re.sub(rb"\x1b\[[\d;]*[mH]", b" ", drawn()).decode().split())

    def wait_on_screen(self, text):
        """Unlike `wait_to_show`, this finds text that was drawn over other text."""
        wait_for(f"{text!r} on the screen", lambda: text in self.screen())


class RemoteTerminal(Terminal):
    """A terminal that answers queries, over a link that can be slow or go silent."""

    def __init__(self, *arguments, bytes_per_second=None, window=1, **options):
        """The link takes `window` bytes at a time, as sshd does once its buffers are full."""
        self.bytes_per_second, self.window = bytes_per_second, window
        self.is_silent = False
        self.held_keys = b""
        self.answered = 0
        self.lock = threading.Lock()
        super().__init__(*arguments, **options)

    def _read(self):
        taken = b""
        with contextlib.suppress(OSError):
            while piece := os.read(self.master, 1 << 16):
                taken += piece
                if len(taken) >= self.window:
                    for start in range(0, len(taken), 1024):
                        self._show(taken[start : start + 1024])
                    taken = b""

    def _show(self, piece):
        while self.is_silent:
            time.sleep(0.02)
        if self.bytes_per_second:
            time.sleep(len(piece) / self.bytes_per_second)
        self.output += piece
        start = self.answered
        for query in re.finditer(rb"\x1b\[(\d+;\d+)H\x1b\[6n", self.output[start:]):
            self.answered = start + query.end()
            self.type(b"\x1b[%sR" % query[1])

    def type(self, keys):
        with self.lock:
            self.held_keys += keys
            if not self.is_silent:
                super().type(self.held_keys)
                self.held_keys = b""

    def come_back(self):
        self.is_silent = False
        self.type(b"")


def host(folder, name, *arguments, greeting, kind=Terminal, **options):
    """Starts a session. Returns the host's terminal, once it shows their turn and the greeting."""
    terminal = kind("host", folder, name, *arguments, **options)
    terminal.wait_to_show("\a")
    terminal.wait_on_screen(greeting)
    return terminal


def join(folder, name, greeting, wants_turn=True, kind=Terminal, **options):
    """Attaches somebody. Returns their terminal once it shows the greeting, and any request is in."""
    terminal = kind("attach", folder, name, **options)
    terminal.wait_on_screen(greeting)
    if wants_turn:
        terminal.type(MENU + b"r")
        wait_for(f"{name}'s request", lambda: entries(folder, "requested")[-1]["name"] == name)
    return terminal


def stop(folder, check=True):
    """Runs `ptk stop`, and returns its result and how many seconds it took."""
    started = time.monotonic()
    result = subprocess.run([PROGRAM, "stop", folder], capture_output=True, text=True, timeout=30)
    assert result.returncode == 0 or not check, result
    return result, time.monotonic() - started


def server_of(folder):
    """Returns the id of the process that's listening on the session's socket."""
    with socket.socket(socket.AF_UNIX) as connection:
        connection.connect(f"{folder}/socket")
        credentials = connection.getsockopt(socket.SOL_SOCKET, socket.SO_PEERCRED, 12)
    return struct.unpack("3i", credentials)[0]


@contextlib.contextmanager
def frozen(process_id):
    os.kill(process_id, signal.SIGSTOP)
    try:
        yield
    finally:
        os.kill(process_id, signal.SIGCONT)


@contextlib.contextmanager
def cleaning_up(folder):
    """Leaves no process behind, however the block ends."""
    try:
        yield
    finally:
        for terminal in Terminal.opened:
            terminal.process.kill()
            terminal.process.wait()
        stop(folder, check=False)


def log_of(folder):
    with open(f"{folder}/log.jsonl") as log:
        return [json.loads(line) for line in log if line.endswith("\n")]


def entries(folder, event):
    return [entry for entry in log_of(folder) if entry["event"] == event]


def recorded():
    with open("got", "rb") as got:
        return got.read()
