#!/usr/bin/env python3
# Checks that a loop in the built program, $PROGRAM, neither holds back the output before it, nor
# is slowed by code that it never reaches.
import os
import resource
import select
import subprocess

PROGRAM = os.environ["PROGRAM"]


def write_loop(body, ending, padding=0):
    """The program prints a line, runs the body about four million times, and then the ending."""
    with open("loop.s", "w") as source:
        source.write("\n".join(["putc '!'", "putc 10", "mov r2, 60", f"top: {body}",
                                "on: add r1, 1", "bne r1, r0, top", "sub r2, 1", "bne r2, r0, top",
                                ending, *["halt"] * padding]))


def shows_output(body):
    write_loop(body, "jmp top")
    with subprocess.Popen([PROGRAM, "run", "loop.s"], stdout=subprocess.PIPE) as child:
        try:
            return select.select([child.stdout], [], [], 30)[0] and child.stdout.readline() == b"!\n"
        finally:
            child.kill()


def seconds(body, padding):
    write_loop(body, "halt", padding)
    before = resource.getrusage(resource.RUSAGE_CHILDREN).ru_utime
    subprocess.run([PROGRAM, "run", "loop.s"], stdout=subprocess.DEVNULL, check=True)
    return resource.getrusage(resource.RUSAGE_CHILDREN).ru_utime - before


def ignores_padding(body):
    # The padding takes a moment to assemble, and a busy machine can slow either run of a pair.
    return any(seconds(body, 16000) < 2 * seconds(body, 0) + 0.1 for _ in range(5))


problems = []
if not shows_output("trap"):
    problems.append("`trap` holds back the output")
if not ignores_padding("trap"):
    problems.append("`trap` is slower in a large program")
assert not problems, problems
