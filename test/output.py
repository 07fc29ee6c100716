#!/usr/bin/env python3
# Checks that the built $PROGRAM passes on all that a program prints, once and in order, and that the
# debugger ends just the lines that are left unfinished.
import re
import subprocess
import time

from helpers.programs import MANY, PIPDB, write_program

# Each of these is some lines of source, and what they print. `name` is a label for them to use.


def numbers(name, laps):
    """Prints as fast as a program can, which is over 4 MB between two pauses."""
    source = [f"mov r2, {laps}", f"{name}: add r1, 1", *["putn r1"] * 15, f"bne r1, r0, {name}",
              "sub r2, 1", f"bne r2, r0, {name}"]
    return source, b"".join(b"%d" % (n % 65536) * 15 for n in range(1, 65537)) * laps


def every_byte(name):
    return [f"{name}: putc r1", "add r1, 1", f"bne r1, r0, {name}"], bytes(range(256)) * 256


def trickle(name, count):
    """Prints one number in every few pauses."""
    wait, _ = quiet(f"{name}_wait")
    source = [f"mov r3, {count}", f"{name}: putn r3", *wait, "sub r3, 1", f"bne r3, r0, {name}"]
    return source, b"".join(b"%d" % n for n in range(count, 0, -1))


def quiet(name):
    return ["mov r2, 20", f"{name}: add r1, 1", f"bne r1, r0, {name}", "sub r2, 1", f"bne r2, r0, {name}"], b""


def text(printed):
    return [f"putc {byte}" for byte in printed], printed


PROGRAMS = {
    "nothing": [quiet("a")],
    "a whole line, long ago": [text(b"hi\n"), quiet("a")],
    "part of a line, long ago": [text(b"hi\nho"), quiet("a")],
    "a line that's finished late": [text(b"hi"), quiet("a"), text(b"\n"), quiet("b")],
    "a carriage return": [text(b"hi\n\r"), quiet("a")],
    "every byte": [every_byte("a"), quiet("b"), every_byte("c")],
    "a flood": [numbers("a", 3)],
    "floods and lulls": [numbers("a", 1), quiet("b"), numbers("c", 1), text(b"\n"), quiet("d")],
    "a long run": [trickle("a", 120)],
}

# The last instruction, the exit code of `run`, and the debugger's explanation.
ENDINGS = [("halt", 0, rb"Halted after [\d,]+ instructions\.\n"), ("div r1, 0", 1, rb"Fault: division by zero\.\n")]
POSITION = rb"=>[ *] 0x[^\n]*\n"


def pipdb(mode, commands=(), delay=0):
    """Returns the exit code and the output, of which none is read until after the delay."""
    with open("script", "w") as script:
        script.write("\n".join(commands))
    with open("script") as script, subprocess.Popen([PIPDB, mode, "p.s"], stdin=script,
                                                    stdout=subprocess.PIPE, stderr=subprocess.DEVNULL) as child:
        time.sleep(delay)
        output = child.stdout.read()
        return child.wait(), output


def write_pieces(pieces, last):
    """The pieces are a function, which returns to `last`. Returns what they print."""
    write_program("call work", f"last: {last}", "work:", *[line for lines, _ in pieces for line in lines], "ret")
    return b"".join(printed for _, printed in pieces)


def check_session(name, commands, before, printed, after, delay=0):
    """The replies before and after the program's output are patterns."""
    code, output = pipdb("debug", commands, delay)
    ended = printed + b"\n" if printed and not printed.endswith(b"\n") else printed
    rest = output[re.match(before, output).end():]
    assert code == 0 and rest.startswith(ended), f"{name}, by {commands}: the output is wrong"
    assert re.fullmatch(after, rest[len(ended):]), f"{name}, by {commands}: {rest[len(ended):][:200]}"


for name, pieces in PROGRAMS.items():
    for last, exit_code, explanation in ENDINGS:
        printed = write_pieces(pieces, last)
        assert pipdb("run") == (exit_code, printed), f"{name}, by run: the output is wrong"

        # Resuming after the end mustn't print any of it again.
        check_session(name, ["continue", "continue"], b"", printed, (explanation + POSITION) * 2)

    check_session(name, [f"step {MANY}"], b"", printed, explanation + POSITION)
    check_session(name, ["next", "restart", "quit"], b"", printed, POSITION * 2)
    check_session(name, ["until last"], b"", printed, POSITION)
    check_session(name, ["step", "finish"], POSITION, printed, POSITION)
    check_session(name, ["break last", "continue"], rb"Set [^\n]*\n", printed, rb"Breakpoint, hit 1\.\n" + POSITION)
    if name != "a long run":  # That would take 300 million stops.
        check_session(name, ["step", f"next {MANY}"], POSITION, printed, explanation + POSITION)

# A reader that's slow loses nothing.
printed = write_pieces(PROGRAMS["a flood"], "halt")
assert pipdb("run", delay=3) == (0, printed)
check_session("a slow reader", ["next"], b"", printed, POSITION, delay=3)
