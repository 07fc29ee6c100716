#!/usr/bin/env python3
# Checks what watchpoints cost in the built $PROGRAM, and sets as many as there can be.
import os
import resource
import subprocess

NEVER = 10 ** 12


def write_program(rounds, body):
    """The body runs 20,000 times in each round, with r1 going up in twos and r3 changed."""
    with open("work.s", "w") as source:
        source.write("\n".join([f"mov r2, {rounds}", "mov r4, 40000", "round: mov r1, 0", "add r3, 257",
                                f"top: {body}", "add r1, 2", "bne r1, r4, top", "sub r2, 1",
                                "bne r2, r0, round", "halt", "unused: push r1", ".data", "buf: .zero 1"]))


def debug(commands):
    """Returns the lines printed, and the processor time that it took."""
    before = resource.getrusage(resource.RUSAGE_CHILDREN).ru_utime
    result = subprocess.run([os.environ["PROGRAM"], "debug", "work.s"], input="\n".join(commands),
                            text=True, capture_output=True, check=True)
    return result.stdout.splitlines(), resource.getrusage(resource.RUSAGE_CHILDREN).ru_utime - before


def time_to_halt(commands):
    lines, seconds = debug(commands + ["continue"])
    assert lines[-2].startswith("Halted"), lines[-5:]
    return seconds


def expect_within(factor, name, commands, others):
    # A busy machine can slow either run of a pair, so this asks for two good pairs in twelve.
    ratios = []
    while sum(ratio < factor for ratio in ratios) < 2:
        assert len(ratios) < 12, f"{name} is slower by factors of {ratios}"
        ratios.append(time_to_halt(commands) / time_to_halt(others))
    print(f"{name}: {ratios[-1]:.2f} of the time")


# A write is timed against passing a breakpoint. Looking at each watchpoint would take thousands of
# times as long.
write_program(1000, "store r3, [r1+buf]")
for name, commands in {
    "one elsewhere": ["watch 50000"],
    "one large": ["watch buf 60000 if r5 == 1"],
    "many small": [f"watch buf+{at} if r5 == 1" for at in range(0, 40000, 2)],
    "many that overlap": [f"watch buf+{at} {39000 - at} hit {NEVER}" for at in range(5000)],
    "many that start just after": [f"watch buf+{40000 + at} 10000" for at in range(5000)],
}.items():
    expect_within(5, name, commands, ["break top if r5 == 1"])

# This loop is a walk, which is many times quicker than passing a trap.
write_program(20000, "store r3, [r1+buf]")
expect_within(1.5, "after unwatch", ["watch buf", "watch buf+2", "unwatch buf", "unwatch buf+2"], [])
expect_within(1.5, "after clear", ["watch buf", "continue", "clear"], [])

write_program(5000, "xor r6, r1")
expect_within(1.5, "no writes", ["watch buf 60000"], [])

# Every address of the data starts a watchpoint that reaches the end of memory.
write_program(50, "store r3, [r1+buf]")
starts = range(44, 65536)
lines, _ = debug([f"watch {at} {65536 - at} hit {NEVER}" for at in starts] + ["continue", "breaks", "clear"])
hits = [int(line.split()[-2].replace(",", "")) for line in lines if line.startswith("watch ")]
assert hits == [50 * max(20000 - (at - 44) // 2, 0) for at in starts]
assert lines[-1] == "Removed 0 breakpoints and 65,492 watchpoints."

# One write stops all that cover it, and they're given in order.
write_program(1, "storeb r3, [0xffff]")
lines, _ = debug([f"watch {at} {65536 - at}" for at in reversed(starts)] + ["continue"])
assert [int(line.split()[2][:6], 16) for line in lines if line.startswith("Watchpoint")] == list(starts)
