#!/usr/bin/env python3
# Checks that the built $PROGRAM steps over a call, or out of one, as fast as it continues.
from helpers.programs import write_program
from helpers.timing import expect_as_fast, time_motions


def check(name, source):
    """Nearly all of the program's work is inside the first call from `site`."""
    write_program(source)
    for commands in [["next"], ["step", "finish"]]:
        expect_as_fast(f"{commands[-1]}, with {name}", lambda: time_motions(["until site", *commands]),
                       lambda: time_motions(["until site", "continue"]))


check("rec.s", """
main:   mov r1, 2000
        call f
        halt
f:      mov r2, 4096
        beq r1, r0, out
        sub r1, 1
site:   call f
fill:   storeb r1, [r2]
        add r2, 1
        bne r2, r0, fill
        mov r2, 4096
out:    ret
""")

# Each of these comes straight after the call, runs about 60,000 laps, and leaves r2 at 0.
AFTERWARDS = {
    "a search": "top: loadb r3, [r2+4096]\nadd r2, 1\nbne r2, r6, top\nmov r2, 0",
    "a copy": "top: loadb r3, [0xfff0]\nstoreb r3, [0xfff1]\nadd r2, 1\nbne r2, r0, top",
    "arithmetic": "top: add r2, 1\nbne r2, r0, top",
    "a loop that's tested at its top": "top: add r2, 1\nbeq r2, r0, out\nxor r3, r2\njmp top",
    "a loop of calls": "top: call out\nadd r2, 1\nbne r2, r0, top",
    "a loop through a register": "top: add r2, 1\nbeq r2, r0, out\nmov r4, top\njmp r4",
}

# These are the ways for the calls inside to come to that code, which goes in place of {}.
SHAPES = {
    "recursion": "call f\nhalt\nf: beq r1, r0, out\nsub r1, 1\nsite: call f\n{}\nout: ret",
    "recursion through a register": "mov r5, f\ncall f\nhalt\nf: beq r1, r0, out\nsub r1, 1\nsite: call r5\n{}\nout: ret",
    "mutual recursion": "call f\nhalt\ng: call f\nret\nf: beq r1, r0, out\nsub r1, 1\nsite: call g\n{}\nout: ret",
    "shared code": "call g\nhalt\nf: call top\nsub r1, 1\nbne r1, r0, f\nret\ng:\nsite: call f\n{}\nout: ret",
}

for shape, frame in SHAPES.items():
    for kind, code in AFTERWARDS.items():
        check(f"{shape} and {kind}", "mov r1, 300\nmov r6, 60000\n" + frame.format(code))
