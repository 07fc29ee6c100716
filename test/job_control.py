#!/usr/bin/env python3
# Suspends the built $PROGRAM in real shells, and checks that no output is lost, and that the shell
# always gets the terminal back with the user's settings.
import os
import random
import re
import signal
import time
from contextlib import suppress
from pathlib import Path

from helpers.programs import COUNT, MANY, write_program
from helpers.terminal import CTRL_C, CTRL_Z, PROMPT, SHELL_PROMPT, Debugger, Shell, wait_until

DEBUG = '"$PROGRAM" debug p.s'


def check_counting():
    some_numbers = r"(\d+\n){300}"
    write_program(COUNT)
    with Shell("bash") as shell:
        shell.start(DEBUG)
        shell.read_until(PROMPT)
        shell.type("continue\n")
        shown = shell.read_until(some_numbers)
        shell.type(CTRL_Z)
        shown += shell.read_until(SHELL_PROMPT)
        shell.type("fg\n")
        shown += shell.read_until(some_numbers)

        time.sleep(0.1)  # The terminal falls behind.
        shell.type("print 'a'\n" + CTRL_C)
        shown += shell.read_until("Interrupted.")

        # An echo may land in the middle of a number, so this only compares the digits.
        digits = re.sub(r"\[1\]|\D", "", shown)
        expected = "".join(str(n % 65536) for n in range(1, len(digits)))
        assert expected.startswith(digits), "some numbers were lost"
        shell.read_until(r"97 \(0x0061\)")


# This counts in r1, and prints each count as two bytes above 127. Nothing else shows any of those,
# so they can be picked out from among the shell's messages. It prints more than a terminal and a
# pipe can hold between two of the machine's pauses.
MARKS = """
        call count
never:  halt
count:  add r1, 1
        mov r2, r1
        shr r2, 7
        or r2, 128
        putc r2
        mov r2, r1
        or r2, 128
        putc r2
printed: jmp count
"""
ONE_ROUND = bytes(byte for n in range(1, 16385) for byte in [n >> 7 & 127 | 128, n & 127 | 128])
MOTIONS = ["continue", f"step {MANY}", f"next {MANY}", "finish", "until never"]


def let_run(terminal):
    """Reads more than was on its way, which shows that the program is running, and then lags."""
    terminal.unread = ""
    for _ in range(40):
        terminal.read_until(r"(?s)^.{4096}")
    time.sleep(0.05)


def interrupt(terminal):
    terminal.type("print 'a'\n" + CTRL_C)
    terminal.read_until(r"Interrupted\.")
    terminal.read_until(r"97 \(0x0061\)\n")
    terminal.read_until(PROMPT)


def expect_all_marks(terminal):
    terminal.type("until printed\nprint r1\n")
    count = int(re.search(r"(\d+) \(0x", terminal.read_until(r"\d+ \(0x"))[1])
    marks = bytes(terminal.everything).translate(None, bytes(range(128)))
    assert marks == (ONE_ROUND * (len(marks) // len(ONE_ROUND) + 1))[:len(marks)], "output was lost"
    assert len(marks) % 131072 == 2 * count, "the last of the output was lost"


def is_stopped(job):
    states = []
    for stat in Path("/proc").glob("[0-9]*/stat"):
        with suppress(OSError):
            state, _, group = stat.read_text().rpartition(")")[2].split()[:3]
            states += [state] * (int(group) == job)
    return set(states) == {"T"}


class Job:
    def __init__(self, shell, command):
        self.shell, self.usual = shell, shell.answer("stty -g")
        shell.start(command)
        shell.read_until(PROMPT)

    def expect_usual_settings(self):
        assert self.shell.answer("stty -g") == self.usual, "the shell got the terminal back changed"

    def wait_for_shell(self):
        self.shell.read_until(SHELL_PROMPT)
        wait_until(lambda: is_stopped(self.shell.job), "all of the job has stopped")

    def suspend(self):
        self.shell.type(CTRL_Z)
        self.wait_for_shell()
        self.expect_usual_settings()

    def to_foreground(self):
        self.shell.type("fg\n")
        wait_until(self.has_terminal, "the job is in the foreground")

    def has_terminal(self):
        self.shell.read_some()
        return os.tcgetpgrp(self.shell.fd) == self.shell.job

    # These are the ways to be away. Each ends with the job in the foreground.

    def briefly(self):
        self.suspend()
        self.to_foreground()

    def in_the_background(self):
        self.suspend()
        self.shell.type("bg\n")
        let_run(self.shell)
        self.shell.type("stty -a | grep -q -e -noflsh; echo flushes=$?\n")
        assert self.shell.read_until(r"flushes=\d").endswith("0"), "it changed the shell's terminal"
        self.shell.read_until(SHELL_PROMPT)
        self.to_foreground()

    def changing_the_settings(self):
        self.suspend()
        self.shell.type("stty -a | grep -q -e -echoke && stty echoke || stty -echoke\n")
        self.shell.read_until(SHELL_PROMPT)
        self.usual = self.shell.answer("stty -g")
        self.to_foreground()

    def with_no_warning(self):
        os.killpg(self.shell.job, signal.SIGSTOP)
        self.wait_for_shell()
        self.to_foreground()


def check_session(name, command, ways, draw):
    with Shell(name) as shell:
        job = Job(shell, command)
        shell.type("step\n")
        shell.read_until(PROMPT)

        # Each way is the last before a Ctrl-C once, and any others may come before it.
        for last in draw.sample(ways, len(ways)):
            motion, absences = draw.choice(MOTIONS), [*draw.choices(ways, k=draw.randrange(3)), last]
            print(name, command, motion, [absence.__name__ for absence in absences], flush=True)
            if draw.random() < 0.5:
                job.briefly()  # This is at the prompt.
            shell.type(motion + "\n")
            let_run(shell)
            for absence in absences:
                absence(job)
                let_run(shell)
            interrupt(shell)

        expect_all_marks(shell)
        shell.type("quit\n")
        shell.read_until(SHELL_PROMPT)
        job.expect_usual_settings()


def check_silent_program(name):
    write_program("putc '!'\nspin: jmp spin")
    with Shell(name) as shell:
        job = Job(shell, DEBUG)
        shell.type("continue\n")
        shell.read_until("!")
        for _ in range(3):
            job.briefly()
            wait_until(shell.keeps_output, "it's running again")
        interrupt(shell)


def check_ending_in_the_background(name):
    write_program("putc '!'\nmov r2, 5000\nspin: add r1, 1\nbne r1, r0, spin\nsub r2, 1\nbne r2, r0, spin\nhalt")
    with Shell(name) as shell:
        job = Job(shell, DEBUG)
        shell.type("continue\n")
        shell.read_until("!")
        job.suspend()
        shell.type("bg\n")
        shell.read_until(r"Halted.*\n=>.*\n")
        wait_until(lambda: is_stopped(shell.job), "it has stopped to wait for the terminal")
        job.expect_usual_settings()
        job.to_foreground()
        shell.type("print 'a'\nquit\n")
        shell.read_until(r"97 \(0x0061\)\n")
        shell.read_until(SHELL_PROMPT)
        job.expect_usual_settings()


def check_with_no_shell():
    """Nothing could resume it, so Ctrl-Z mustn't stop it."""
    with Debugger() as terminal:
        usual = terminal.modes()
        terminal.type("continue\n")
        let_run(terminal)
        terminal.type(CTRL_Z)
        let_run(terminal)
        interrupt(terminal)
        expect_all_marks(terminal)
        terminal.read_until(PROMPT)
        wait_until(lambda: terminal.modes() == usual, "the settings are back")


check_counting()
for name in ["bash", "dash"]:
    check_silent_program(name)
    check_ending_in_the_background(name)
write_program(MARKS)
check_with_no_shell()

draw = random.Random(1)
stops = [Job.briefly, Job.changing_the_settings, Job.with_no_warning]
for name in ["bash", "dash"]:
    for command in [DEBUG, f"{DEBUG} | tee -i log"]:
        check_session(name, command, [*stops, Job.in_the_background], draw)

# A script stops before the debugger does, so the shell may take the terminal at any moment. If that's
# just as the debugger is putting the setting back, it waits for the terminal, and `bg` can't run it.
check_session("bash", f"dash -c 'trap : INT; {DEBUG}; exit'", stops, draw)
