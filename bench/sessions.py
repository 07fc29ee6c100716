#!/usr/bin/env python3
# Times builds of pipdb on piped sessions over rounds.s, and checks that they print the same.
#
#   bench/sessions.py [--only WORD] [--runs N] PROGRAM...
import argparse
import hashlib
import os
import subprocess
import tempfile
import time

SOURCE = os.path.join(os.path.dirname(os.path.abspath(__file__)), "rounds.s")

SESSIONS = {
    # These are the common kinds of work, which the debugger was tuned for.
    "continue": [f"break unused+{4 * i}" for i in range(36)] + ["continue"],
    "conditions": ["break strike if r6 == 29999 && r2 > 300",
                   "break shift hit 1000000000",
                   "break fib if depth > 30 || [sp+2] == 9999 && r1 == 77",
                   "continue", "breaks"],
    "next": ["break recurse"] + ["continue", "next", "continue", "step 5", "next", "finish"] * 200,
    "step": ["step 100000000", "regs"],
    "stops": ["break first"] + ["continue", "regs", "list", "mem numbers", "calls"] * 200_000,
    # These show whether anything else has paid for that.
    "tiny": ["step", "regs"],
    "odd-conditions": ["break mix if (r1 * r2 + byte[pc]) % 1000 == 1000",
                       "break compare hit 1000000000 if [r3] s< [r3+2]",
                       "break crc_bit if !(r5 - 9)", "step 200000000", "breaks"],
    "many-nexts": ["break hash", "continue", "clear", "next 250000", "restart"] * 20,
    "many-steps": ["step"] * 500_000,
}


def run(program, script):
    """Returns the seconds that it took, with its output going to a pipe."""
    with open(script) as commands:
        start = time.perf_counter()
        child = subprocess.Popen([program, "debug", SOURCE], stdin=commands, stdout=subprocess.PIPE)
        subprocess.run(["cat"], stdin=child.stdout, stdout=subprocess.DEVNULL, check=True)
        assert child.wait() == 0
        return time.perf_counter() - start


def digest(program, script):
    with open(script) as commands:
        child = subprocess.Popen([program, "debug", SOURCE], stdin=commands, stdout=subprocess.PIPE)
        found = hashlib.sha256()
        while piece := child.stdout.read(1 << 16):
            found.update(piece)
        assert child.wait() == 0
        return found.digest()


parser = argparse.ArgumentParser()
parser.add_argument("--only", default="")
parser.add_argument("--runs", type=int, default=3)
parser.add_argument("programs", nargs="+")
options = parser.parse_args()

for name, lines in SESSIONS.items():
    if options.only not in name:
        continue
    with tempfile.NamedTemporaryFile("w") as script:
        script.write("\n".join(lines) + "\n")
        script.flush()
        assert len({digest(program, script.name) for program in options.programs}) == 1, name
        rounds = [[run(program, script.name) for program in options.programs] for _ in range(options.runs)]
    print(f"{name:15}" + "".join(f"{min(times):9.3f} s" for times in zip(*rounds)), flush=True)
