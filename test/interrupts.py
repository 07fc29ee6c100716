#!/usr/bin/env python3
# Presses Ctrl-C on a real terminal, and checks that the built $PROGRAM loses and repeats no output.
import os
import pty
import re
import select
import signal
import termios
import time

# Each prints the numbers from 1 on, one to a line, and wraps at 65,536.
COUNT = "main: add r1, 1\nputn r1\nputc 10\n"
PROGRAMS = {"slow": COUNT + "wait: add r2, 1\nbne r2, r0, wait\njmp main\n", "fast": COUNT + "jmp main\n"}
MANY = 10 ** 12


def read_until(terminal, is_enough):
    seen = bytearray()
    while not is_enough(seen):
        assert select.select([terminal], [], [], 30)[0], f"nothing came after {seen[-200:]!r}"
        seen += os.read(terminal, 65536)
    return bytes(seen)


def is_prompt(seen):
    return seen.endswith(b"(pipdb) ")


def interrupt(terminal, command, lag):
    """Returns what the program printed. The terminal shows nothing for `lag` seconds around Ctrl-C."""
    os.write(terminal, command.encode() + b"\n")
    seen = read_until(terminal, lambda seen: len(seen) > 300)
    time.sleep(lag)
    os.write(terminal, b"\x03")
    time.sleep(lag)
    seen += read_until(terminal, is_prompt)

    # The terminal echoes the command, and Ctrl-C.
    text = seen.decode().replace("^C", "").replace("\r\n", "\n")
    found = re.fullmatch(rf"{command}\n([\d\n]*\n)Interrupted\.\n=> [^\n]*\n\(pipdb\) ", text)
    assert found, text[-200:]
    return found[1]


def check(name, lag):
    with open("count.s", "w") as source:
        source.write(PROGRAMS[name] + "never: halt\n")
    pid, terminal = pty.fork()
    if pid == 0:
        os.execv(os.environ["PROGRAM"], ["pipdb", "debug", "count.s"])

    try:
        read_until(terminal, is_prompt)
        modes = termios.tcgetattr(terminal)
        commands = ["continue", "continue", f"step {MANY}", f"next {MANY}", "until never", "continue"]
        # If it stops between a number and its newline, the debugger adds one, so blank lines are skipped.
        numbers = [int(word) for command in commands for word in interrupt(terminal, command, lag).split()]
        for count, number in enumerate(numbers, 1):
            assert number == count % 65536, f"{name}: {number} came in place of {count % 65536}"

        # At the prompt the terminal is as it was, so Ctrl-C still erases a half-typed command.
        assert termios.tcgetattr(terminal) == modes
        os.write(terminal, b"fly\x03print 7\n")
        assert b"7 (0x0007)" in read_until(terminal, is_prompt)
        os.write(terminal, b"quit\n")
    except BaseException:
        os.kill(pid, signal.SIGKILL)
        raise

    assert os.waitpid(pid, 0)[1] == 0


for name in PROGRAMS:
    check(name, lag=0)
    check(name, lag=0.4)
