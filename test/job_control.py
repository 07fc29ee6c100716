#!/usr/bin/env python3
# Suspends the built $PROGRAM in real shells, and checks that Ctrl-C then loses nothing.
import re
import time

from slow_terminal import COUNT, PROMPT, SHELL_PROMPT, Shell, write_program

DEBUG = '"$PROGRAM" debug p.s'


def check_counting():
    some_numbers = r"(\d+\n){300}"
    write_program(COUNT)
    with Shell("bash") as shell:
        shell.start(DEBUG)
        shell.read_until(PROMPT)
        shell.type("continue\n")
        shown = shell.read_until(some_numbers)
        shell.type("\x1a")
        shown += shell.read_until(SHELL_PROMPT)
        shell.type("fg\n")
        shown += shell.read_until(some_numbers)

        time.sleep(0.1)  # The terminal falls behind.
        shell.type("print 'a'\n\x03")
        shown += shell.read_until("Interrupted.")

        # An echo may land in the middle of a number, so this only compares the digits.
        digits = re.sub(r"\[1\]|\D", "", shown)
        expected = "".join(str(n % 65536) for n in range(1, len(digits)))
        assert expected.startswith(digits), "some numbers were lost"
        shell.read_until(r"97 \(0x0061\)")


check_counting()
