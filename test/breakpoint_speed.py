#!/usr/bin/env python3
# Checks that breakpoints which aren't reached cost the built debugger no time, however many there are.
from helpers.programs import write_largest_program
from helpers.timing import timed

unreached = [f"break {label} if r1 == 1" for label in write_largest_program(is_loop_first=True)]

# This has only one case, so it can afford to compare the best of five runs of each. That's stricter
# than `expect_as_fast`, which two slow runs with no debugger would satisfy.
alone, debugged = [], []
for _ in range(5):
    alone.append(timed("run")[1])
    lines, seconds = timed("debug", unreached + ["continue"])
    assert lines[-2] == "Halted after 262,150,001 instructions."
    debugged.append(seconds)
print(f"{min(alone):.2f} s alone, and {min(debugged):.2f} s with {len(unreached)} breakpoints")
assert min(debugged) < 1.5 * min(alone)
