#!/usr/bin/env python3
# Runs the largest inputs through the built debugger: the most code, breakpoints, calls and watchpoints.
import subprocess

from helpers.programs import MANY, PIPDB, write_largest_program, write_program, write_sweep


def debug(commands, file="p.s"):
    return subprocess.run([PIPDB, "debug", file], input="\n".join(commands), text=True,
                          capture_output=True, check=True).stdout.splitlines()


def check_a_breakpoint_on_every_instruction():
    """The listing of all 64 KiB is the image, before and after each displaced instruction has run."""
    write_largest_program(is_loop_first=False)
    subprocess.run([PIPDB, "assemble", "p.s", "-o", "p.pip"], check=True)
    with open("p.pip", "rb") as file:
        image = file.read()[6:]
    assert len(image) == 65536
    everywhere = [f"break {address} hit 2" for address in range(0, 65532, 4)]
    lines = debug(everywhere + ["mem 0 65536", "continue", "mem 0 65536", "list 0 16383", "breaks", "clear",
                                "mem 0 65536"], "p.pip")
    assert b"".join(bytes.fromhex(line[8:56]) for line in lines if line[:2] == "0x" and line[6:8] == "  ") == image * 3
    assert "Breakpoint, hit 2." in lines and "Removed 16,383 breakpoints." in lines
    assert not any("trap" in line for line in lines)


def check_the_deepest_recursion():
    """Stepping over it passes 65,534 returns to the same address."""
    write_program("mov r1, 65534", "call down", "halt", "down: beq r1, r0, back", "sub r1, 1", "call down", "back: ret")
    lines = debug(["step 4", "next", "print depth"])
    assert lines[1].startswith("=>  0x0018 <back>") and lines[2] == "1 (0x0001)", lines


def check_a_watchpoint_on_every_address():
    """Every address of the data starts a watchpoint that reaches the end of memory."""
    write_sweep(50, "store r3, [r1+buf]")
    starts = range(44, 65536)
    lines = debug([f"watch {at} {65536 - at} hit {MANY}" for at in starts] + ["continue", "breaks", "clear"])
    hits = [int(line.split()[-2].replace(",", "")) for line in lines if line.startswith("watch ")]
    assert hits == [50 * max(20000 - (at - 44) // 2, 0) for at in starts]
    assert lines[-1] == "Removed 0 breakpoints and 65,492 watchpoints."

    # One write stops all that cover it, and they're given in order.
    write_sweep(1, "storeb r3, [0xffff]")
    lines = debug([f"watch {at} {65536 - at}" for at in reversed(starts)] + ["continue"])
    assert [int(line.split()[2][:6], 16) for line in lines if line.startswith("Watchpoint")] == list(starts)


check_a_breakpoint_on_every_instruction()
check_the_deepest_recursion()
check_a_watchpoint_on_every_address()
