#!/usr/bin/env python3
# Checks that the built $PROGRAM steps over a call, or out of one, as fast as it continues.
from timing import expect_as_fast


def check(name, source):
    """Nearly all of the program's work is inside the first call from `site`."""
    lines = source.splitlines()
    for commands in [["next"], ["step", "finish"]]:
        expect_as_fast(f"{commands[-1]}, with {name}", (lines, ["until site", *commands]),
                       (lines, ["until site", "continue"]))


check("rec.s", """
main:   mov r1, 2000
        call f
        halt
f:      mov r2, 4096
        beq r1, r0, out
        sub r1, 1
site:   call f
fill:   storeb r1, [r2]
        add r2, 1
        bne r2, r0, fill
        mov r2, 4096
out:    ret
""")
