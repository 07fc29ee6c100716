#!/usr/bin/env python3
# Checks that a script of `step N` takes the built $PROGRAM no longer in a large program.
from helpers.programs import write_program
from helpers.timing import expect_as_fast, time_motions


def time_steps(lines, count, times):
    write_program(*lines)
    return time_motions([f"step {count}"] * times)


def compare(name, large, small, count, times):
    expect_as_fast(name, lambda: time_steps(large, count, times), lambda: time_steps(small, count, times))


SMALL = ["main: mov r2, 0xff00", "fill: storeb r1, [r2]", "add r2, 1", "bne r2, r0, fill", "add r1, 1", "jmp main"]
compare("large.s", SMALL + ["halt"] * 16_000, SMALL, 10_000, 50_000)

# Each loop is in two halves, and never ends. The last branch is always taken, though only a run can
# tell, so the code after it looks as if it could be reached.
LOOPS = {
    "a walk": (["main: mov r2, 0xffc0", "fill: storeb r1, [r2]", "add r2, 1", "bne r2, r0, fill", "jmp far"],
               ["far: add r1, 1", "beq r2, r0, main"]),
    "arithmetic": (["main: add r1, 1", "xor r3, r1", "mul r3, 5", "beq r2, r0, far"],
                   ["far: add r4, r3", "shr r4, 1", "beq r2, r0, main"]),
    "calls": (["main: add r1, 1", "call far", "beq r2, r0, main"], ["far: xor r3, r1", "ret"]),
}

PADDING = ["add r5, 1"] * 16_000

for name, (first, second) in LOOPS.items():
    for place, large in {"before": [*PADDING, *first, *second], "inside": [*first, *PADDING, *second],
                         "after": [*first, *second, *PADDING]}.items():
        for count, times in [(100, 400_000), (10_000, 20_000)]:
            compare(f"step {count} on {name}, with padding {place}",
                    ["jmp main", *large], ["jmp main", *first, *second], count, times)

# Nor may it matter that the code is reached, and has no jump for longer than a step lasts.
STRAIGHT = ["main:", *["add r1, 1", "xor r3, r1"] * 8000, "jmp main"]
expect_as_fast("straight code", lambda: time_steps(STRAIGHT, 5000, 40_000),
               lambda: time_steps(STRAIGHT, 200_000_000, 1))
