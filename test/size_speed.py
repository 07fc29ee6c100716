#!/usr/bin/env python3
# Checks that a script of `step N` takes the built $PROGRAM no longer in a large program.
import os
import resource
import subprocess


def seconds(lines, commands):
    with open("p.s", "w") as source:
        source.write("\n".join(lines))
    before = resource.getrusage(resource.RUSAGE_CHILDREN).ru_utime
    result = subprocess.run([os.environ["PROGRAM"], "debug", "p.s"], input="\n".join(commands),
                            text=True, capture_output=True, check=True)
    assert all(line.startswith("=>") for line in result.stdout.splitlines()), result.stdout[-200:]
    return resource.getrusage(resource.RUSAGE_CHILDREN).ru_utime - before


def expect_as_fast(name, slow, fast):
    # A busy machine can slow either run of a pair, so this asks for two good pairs in twelve.
    ratios = []
    while sum(ratio < 1.5 for ratio in ratios) < 2:
        assert len(ratios) < 12, f"{name}: slower by factors of {ratios}"
        ratios.append(seconds(*slow) / seconds(*fast))
    print(f"{name}: {ratios[-1]:.2f} of the time")


SMALL = ["main: mov r2, 0xff00", "fill: storeb r1, [r2]", "add r2, 1", "bne r2, r0, fill", "add r1, 1", "jmp main"]
STEPS = ["step 10000"] * 50_000
expect_as_fast("large.s", (SMALL + ["halt"] * 16_000, STEPS), (SMALL, STEPS))

# Each loop is in two halves, and never ends. The last branch is always taken, though only a run can
# tell, so the code after it looks as if it could be reached.
LOOPS = {
    "a walk": (["main: mov r2, 0xffc0", "fill: storeb r1, [r2]", "add r2, 1", "bne r2, r0, fill", "jmp far"],
               ["far: add r1, 1", "beq r2, r0, main"]),
    "arithmetic": (["main: add r1, 1", "xor r3, r1", "mul r3, 5", "beq r2, r0, far"],
                   ["far: add r4, r3", "shr r4, 1", "beq r2, r0, main"]),
    "calls": (["main: add r1, 1", "call far", "beq r2, r0, main"], ["far: xor r3, r1", "ret"]),
}

PADDING = ["add r5, 1"] * 16_000

for name, (first, second) in LOOPS.items():
    for place, large in {"before": [*PADDING, *first, *second], "inside": [*first, *PADDING, *second],
                         "after": [*first, *second, *PADDING]}.items():
        for count, times in [(100, 400_000), (10_000, 20_000)]:
            steps = [f"step {count}"] * times
            expect_as_fast(f"step {count} on {name}, with padding {place}",
                           (["jmp main", *large], steps), (["jmp main", *first, *second], steps))

# Nor may it matter that the code is reached, and has no jump for longer than a step lasts.
STRAIGHT = ["main:", *["add r1, 1", "xor r3, r1"] * 8000, "jmp main"]
expect_as_fast("straight code", (STRAIGHT, ["step 5000"] * 40_000), (STRAIGHT, ["step 200000000"]))
