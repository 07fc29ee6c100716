#!/usr/bin/env python3
# Checks that each way to resume runs a program as fast as the built $PROGRAM does with no debugger.
from helpers.programs import MANY, write_program
from helpers.timing import expect_as_fast, timed

# Each is the body of a function, and takes about a tenth of a second in all its rounds.
WORK = {
    "arithmetic": (600, ["mov r1, 0", "top: add r1, 1", "xor r3, r1", "bne r1, r0, top"]),
    "a walk": (3000, ["mov r1, 4096", "top: storeb r2, [r1]", "add r1, 1", "bne r1, r0, top"]),
    "calls": (200, ["mov r1, 0", "top: call leaf", "add r1, 1", "bne r1, r0, top"]),
}

# These are never reached, though they're right beside the code that runs.
UNREACHED = ["break before", "break after if r1 == 1"]

# The commands, and the label where they should leave the program.
MOTIONS = {
    "continue": (["continue"], "end"),
    "next": (["next"], "back"),
    "next 2": (["next 2"], "end"),
    "finish": (["step", "finish"], "back"),
    "until": (["until back"], "back"),
    "step N": ([f"step {MANY}"], "end"),
    # A trap cuts the groups and walks around it, and lifting it has to put them back.
    "delete": (["break top+4", "break top+8", "continue", "delete top+4", "delete top+8", "continue"], "end"),
}


def expect_full_speed(name, commands, label):
    def time_debugged():
        lines, seconds = timed("debug", UNREACHED + commands)
        assert lines[-1].startswith("=>") and f"<{label}>" in lines[-1], lines
        return seconds

    expect_as_fast(name, time_debugged, lambda: timed("run")[1])


for work, (rounds, body) in WORK.items():
    write_program("call work", "back: mov r1, 1", "end: halt", "before: halt", f"work: mov r2, {rounds}",
                  "round:", *body, "sub r2, 1", "bne r2, r0, round", "leaf: ret", "after: halt")
    for motion, (commands, label) in MOTIONS.items():
        expect_full_speed(f"{motion}, on {work}", commands, label)

# The trap of an `until` may be right after a hot loop, or in an arm of one that's seldom taken.
BESIDE = {
    "after a walk": ["mov r1, 4096", "mov r2, 3000", "top: storeb r2, [r1]", "add r1, 1", "bne r1, r0, top",
                     "mov r1, 4096", "sub r2, 1", "bne r2, r0, top", "goal: mov r1, 1"],
    "inside a loop": ["mov r2, 600", "top: add r1, 1", "mov r3, r2", "bne r3, r0, on", "goal: mov r4, 1",
                      "halt", "on: bne r1, r0, top", "sub r2, 1", "jmp top"],
}

for place, body in BESIDE.items():
    write_program("jmp main", "before: halt", "main:", *body, "halt", "after: halt")
    expect_full_speed(f"until, {place}", ["until goal"], "goal")
