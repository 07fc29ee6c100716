#!/usr/bin/env python3
# Checks that no instruction, when it's in a loop, makes the built $PROGRAM hold back the output
# before it, or take longer because of code that it never reaches.
import select
import subprocess

from helpers.programs import PIPDB, write_program
from helpers.timing import timed

# Between them they have every instruction but `halt`.
BODIES = [
    *[f"{op} r3, 3" for op in "mov add sub mul div mod and or xor shl shr".split()],
    *[f"{op} r3, [0xfff0]" for op in "load loadb store storeb".split()],
    *[f"{op} r1, r2, on" for op in "beq bne blt bge blts bges".split()],
    "push 1\npop r3", "jmp on", "call leaf", "putc 32", "putn 1", "trap",
]


def write_loop(body, ending, padding=0):
    """The program prints a line, runs the body about four million times, and then the ending."""
    write_program("putc '!'", "putc 10", "mov r2, 60", f"top: {body}", "on: add r1, 1", "bne r1, r0, top",
                  "sub r2, 1", "bne r2, r0, top", ending, "leaf: ret", *["halt"] * padding)


def shows_output(mode, body):
    write_loop(body, "jmp top")
    with subprocess.Popen([PIPDB, mode, "p.s"], stdin=subprocess.PIPE, stdout=subprocess.PIPE) as child:
        try:
            child.stdin.write(b"continue\n")
            child.stdin.close()
            return select.select([child.stdout], [], [], 30)[0] and child.stdout.readline() == b"!\n"
        finally:
            child.kill()


def seconds(mode, body, padding):
    write_loop(body, "halt", padding)
    return timed(mode, ["continue"], stdout=subprocess.DEVNULL)[1]


def ignores_padding(mode, body):
    # These runs are too short for `expect_as_fast`, since assembling the padding takes about as long.
    # A busy machine can slow either run of a pair.
    return any(seconds(mode, body, 16000) < 2 * seconds(mode, body, 0) + 0.1 for _ in range(5))


problems = []
for mode in ["run", "debug"]:
    for body in BODIES:
        if not shows_output(mode, body):
            problems.append(f"{mode}: `{body}` holds back the output")
        if not ignores_padding(mode, body):
            problems.append(f"{mode}: `{body}` is slower in a large program")
assert not problems, problems
