# A real terminal for the scripts to type at, which shows output more slowly than a program prints it.
import contextlib
import os
import pty
import re
import select
import signal
import termios
import time

PROMPT = r"\(pipdb\) "
SHELL_PROMPT = r"shell> "
SHELLS = {"bash": ["bash", "--norc", "--noprofile", "-i"], "dash": ["dash", "-i"]}

# This prints the numbers from 1 on, one to a line, and wraps at 65,536.
COUNT = "main: add r1, 1\nputn r1\nputc 10\njmp main\n"
SILENT = "main: jmp main\n"


def write_program(source):
    with open("p.s", "w") as file:
        file.write(source)


def wait_until(is_so, what):
    deadline = time.monotonic() + 30
    while not is_so():
        assert time.monotonic() < deadline, f"gave up waiting until {what}"
        time.sleep(0.001)


class Terminal:
    """Runs a command in a session of its own. `redirect` maps its descriptors to ones of ours."""

    def __init__(self, command, redirect={}):
        self.pid, self.fd = pty.fork()
        if self.pid == 0:
            for theirs, ours in redirect.items():
                os.dup2(ours, theirs)
            signal.signal(signal.SIGPIPE, signal.SIG_DFL)
            settings = {"PS1": SHELL_PROMPT, "TERM": "dumb", "HISTFILE": "", "ENV": ""}
            os.execvpe(command[0], command, os.environ | settings)
        self.unread = ""
        self.everything = bytearray()
        self.groups = {self.pid}

    def __enter__(self):
        return self

    def __exit__(self, *_):
        for group in self.groups:
            with contextlib.suppress(ProcessLookupError):
                os.killpg(group, signal.SIGKILL)
        os.close(self.fd)
        with contextlib.suppress(ChildProcessError):
            os.waitpid(self.pid, 0)

    def type(self, keys):
        os.write(self.fd, keys.encode())

    def modes(self):
        return termios.tcgetattr(self.fd)

    def keeps_output(self):
        return bool(self.modes()[3] & termios.NOFLSH)

    def read_some(self):
        if select.select([self.fd], [], [], 0.01)[0]:
            piece = os.read(self.fd, 4096)
            self.everything += piece
            self.unread += piece.decode("latin-1").replace("\r", "")
            time.sleep(0.001)

    def read_until(self, pattern):
        """Returns what's shown up to the end of the pattern, without the CRs."""
        pattern, start, deadline = re.compile(pattern), 0, time.monotonic() + 30
        while not (found := pattern.search(self.unread, start)):
            assert time.monotonic() < deadline, f"no {pattern.pattern!r} after {self.unread[-200:]!r}"
            start = max(len(self.unread) - 5000, 0)
            self.read_some()
        shown, self.unread = self.unread[:found.end()], self.unread[found.end():]
        return shown


class Shell(Terminal):
    def __init__(self, name):
        super().__init__(SHELLS[name])
        self.read_until(SHELL_PROMPT)

    def answer(self, command):
        """Returns what a shell command prints."""
        self.type(f'echo "<$({command})>"\n')
        shown = self.read_until(r"<[^$<>]*>")
        self.read_until(SHELL_PROMPT)
        return shown[shown.rindex("<") + 1:-1]

    def start(self, command):
        """Starts a job in the foreground."""
        self.type(command + "\n")
        self.read_until("\n")
        wait_until(lambda: os.tcgetpgrp(self.fd) != self.pid, "the job has the terminal")
        self.job = os.tcgetpgrp(self.fd)
        self.groups.add(self.job)
