#!/usr/bin/env python3
# Checks that a script of `step N` takes the built $PROGRAM no longer in a large program.
import os
import resource
import subprocess


def seconds(lines, commands):
    with open("p.s", "w") as source:
        source.write("\n".join(lines))
    before = resource.getrusage(resource.RUSAGE_CHILDREN).ru_utime
    result = subprocess.run([os.environ["PROGRAM"], "debug", "p.s"], input="\n".join(commands),
                            text=True, capture_output=True, check=True)
    assert all(line.startswith("=>") for line in result.stdout.splitlines()), result.stdout[-200:]
    return resource.getrusage(resource.RUSAGE_CHILDREN).ru_utime - before


def expect_as_fast(name, slow, fast):
    # A busy machine can slow either run of a pair, so this asks for two good pairs in twelve.
    ratios = []
    while sum(ratio < 1.5 for ratio in ratios) < 2:
        assert len(ratios) < 12, f"{name}: slower by factors of {ratios}"
        ratios.append(seconds(*slow) / seconds(*fast))
    print(f"{name}: {ratios[-1]:.2f} of the time")


SMALL = ["main: mov r2, 0xff00", "fill: storeb r1, [r2]", "add r2, 1", "bne r2, r0, fill", "add r1, 1", "jmp main"]
STEPS = ["step 10000"] * 50_000
expect_as_fast("large.s", (SMALL + ["halt"] * 16_000, STEPS), (SMALL, STEPS))
