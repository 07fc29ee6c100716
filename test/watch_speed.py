#!/usr/bin/env python3
# Checks what watchpoints cost in the built debugger.
from helpers.programs import MANY, write_sweep
from helpers.timing import expect_as_fast, expect_within, timed


def time_to_halt(*commands):
    lines, seconds = timed("debug", [*commands, "continue"])
    assert lines[-2].startswith("Halted"), lines[-5:]
    return seconds


def expect_full_speed(name, *commands):
    expect_as_fast(name, lambda: time_to_halt(*commands), time_to_halt)


# A write is timed against passing a breakpoint. Looking at each watchpoint would take thousands of
# times as long.
write_sweep(1000, "store r3, [r1+buf]")
for name, commands in {
    "one elsewhere": ["watch 50000"],
    "one large": ["watch buf 60000 if r5 == 1"],
    "many small": [f"watch buf+{at} if r5 == 1" for at in range(0, 40000, 2)],
    "many that overlap": [f"watch buf+{at} {39000 - at} hit {MANY}" for at in range(5000)],
    "many that start just after": [f"watch buf+{40000 + at} 10000" for at in range(5000)],
}.items():
    expect_within(5, name, lambda: time_to_halt(*commands), lambda: time_to_halt("break top if r5 == 1"))

# This loop is a walk, which is many times quicker than passing a trap.
write_sweep(20000, "store r3, [r1+buf]")
expect_full_speed("after unwatch", "watch buf", "watch buf+2", "unwatch buf", "unwatch buf+2")
expect_full_speed("after clear", "watch buf", "continue", "clear")

write_sweep(5000, "xor r6, r1")
expect_full_speed("no writes", "watch buf 60000")
