# A real terminal for the scripts to type at, with the debugger or a shell running on it.
import contextlib
import os
import pty
import re
import select
import signal
import termios
import time

from .programs import PIPDB

CTRL_C, CTRL_D, CTRL_Z = "\x03", "\x04", "\x1a"
PROMPT = r"\(pipdb\) "
SHELL_PROMPT = r"shell> "
SHELLS = {"bash": ["bash", "--norc", "--noprofile", "-i"], "dash": ["dash", "-i"]}


def wait_until(is_so, what):
    deadline = time.monotonic() + 30
    while not is_so():
        assert time.monotonic() < deadline, f"gave up waiting until {what}"
        time.sleep(0.001)


class Terminal:
    """Runs a command in a session of its own. `redirect` maps its descriptors to ones of ours.

    A slow terminal shows 4 KB a millisecond at most, so it's always behind a program that prints a
    lot, and has output that Ctrl-C or Ctrl-Z could throw away. Any other keeps up while it's read.
    """

    def __init__(self, command, redirect={}, is_slow=True):
        self.pid, self.fd = pty.fork()
        if self.pid == 0:
            for theirs, ours in redirect.items():
                os.dup2(ours, theirs)
            signal.signal(signal.SIGPIPE, signal.SIG_DFL)
            settings = {"PS1": SHELL_PROMPT, "TERM": "dumb", "HISTFILE": "", "ENV": ""}
            os.execvpe(command[0], command, os.environ | settings)
        self.is_slow = is_slow
        self.unread = ""
        self.everything = bytearray()
        self.groups = {self.pid}

    def __enter__(self):
        return self

    def __exit__(self, *_):
        for group in self.groups:
            with contextlib.suppress(ProcessLookupError):
                os.killpg(group, signal.SIGKILL)
        os.close(self.fd)
        with contextlib.suppress(ChildProcessError):
            os.waitpid(self.pid, 0)

    def type(self, keys):
        os.write(self.fd, keys.encode())

    def modes(self):
        return termios.tcgetattr(self.fd)

    def keeps_output(self):
        return bool(self.modes()[3] & termios.NOFLSH)

    def read_some(self):
        if select.select([self.fd], [], [], 0.01)[0]:
            piece = os.read(self.fd, 4096 if self.is_slow else 65536)
            self.everything += piece
            self.unread += piece.decode("latin-1").replace("\r", "")
            if self.is_slow:
                time.sleep(0.001)

    def read_until(self, pattern):
        """Returns what's shown up to the end of the pattern, without the CRs."""
        pattern, start, deadline = re.compile(pattern), 0, time.monotonic() + 30
        while not (found := pattern.search(self.unread, start)):
            assert time.monotonic() < deadline, f"no {pattern.pattern!r} after {self.unread[-200:]!r}"
            start = max(len(self.unread) - 5000, 0)
            self.read_some()
        shown, self.unread = self.unread[:found.end()], self.unread[found.end():]
        return shown


class Debugger(Terminal):
    """Debugs p.s with no shell, and begins at the first prompt."""

    def __init__(self, is_slow=True):
        super().__init__([PIPDB, "debug", "p.s"], is_slow=is_slow)
        self.read_until(PROMPT)

    def reply_to(self, command):
        """Returns what's shown up to the next prompt, which begins with the command's echo."""
        self.type(command + "\n")
        return self.read_until(PROMPT)

    def expect_clean_exit(self):
        assert os.waitpid(self.pid, 0)[1] == 0


class Shell(Terminal):
    def __init__(self, name):
        super().__init__(SHELLS[name])
        self.read_until(SHELL_PROMPT)

    def answer(self, command):
        """Returns what a shell command prints."""
        self.type(f'echo "<$({command})>"\n')
        shown = self.read_until(r"<[^$<>]*>")
        self.read_until(SHELL_PROMPT)
        return shown[shown.rindex("<") + 1:-1]

    def start(self, command):
        """Starts a job in the foreground."""
        self.type(command + "\n")
        self.read_until("\n")
        wait_until(lambda: os.tcgetpgrp(self.fd) != self.pid, "the job has the terminal")
        self.job = os.tcgetpgrp(self.fd)
        self.groups.add(self.job)
