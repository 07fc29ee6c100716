#!/usr/bin/env python3
# Runs the largest program through the built debugger, $PROGRAM, with a breakpoint on every
# instruction, and checks that breakpoints which aren't reached cost no time.
import os
import resource
import subprocess

HOT = ["mov r2, 2000", "outer: mov r1, 0", "inner: add r1, 1", "bne r1, r0, inner", "sub r2, 1",
       "bne r2, r0, outer", "halt"]
COLD = [f"cold{i}: add r1, {i}" for i in range(16383 - len(HOT))]


def write_program(name, instructions):
    with open(name, "w") as source:
        source.write("\n".join(instructions + [".data", ".word 1, 2"]))


def pipdb(*arguments, commands=()):
    """Returns the lines printed, and the processor time that it took."""
    before = resource.getrusage(resource.RUSAGE_CHILDREN).ru_utime
    result = subprocess.run([os.environ["PROGRAM"], *arguments], input="\n".join(commands),
                            text=True, capture_output=True, check=True)
    return result.stdout.splitlines(), resource.getrusage(resource.RUSAGE_CHILDREN).ru_utime - before


# The listing of all 64 KiB is the image, before and after each displaced instruction has run.
write_program("full.s", COLD + HOT)
pipdb("assemble", "full.s", "-o", "full.pip")
with open("full.pip", "rb") as file:
    image = file.read()[6:]
assert len(image) == 65536
everywhere = [f"break {address} hit 2" for address in range(0, 65532, 4)]
lines, _ = pipdb("debug", "full.pip", commands=everywhere + [
    "mem 0 65536", "continue", "mem 0 65536", "list 0 16383", "breaks", "clear", "mem 0 65536"])
assert b"".join(bytes.fromhex(line[8:56]) for line in lines if line[:2] == "0x" and line[6:8] == "  ") == image * 3
assert "Breakpoint, hit 2." in lines and "Removed 16,383 breakpoints." in lines
assert not any("trap" in line for line in lines)

# Stepping over the deepest recursion passes 65,534 returns to the same address.
write_program("deep.s", ["mov r1, 65534", "call down", "halt", "down: beq r1, r0, back", "sub r1, 1",
                         "call down", "back: ret"])
lines, _ = pipdb("debug", "deep.s", commands=["step 4", "next", "print depth"])
assert lines[1].startswith("=>  0x0018 <back>") and lines[2] == "1 (0x0001)", lines

# The best of several runs leaves out the noise of a busy machine.
write_program("hot.s", HOT + COLD)
unreached = [f"break cold{i} if r1 == 1" for i in range(len(COLD))]
alone, debugged = [], []
for _ in range(5):
    alone.append(pipdb("run", "hot.s")[1])
    lines, seconds = pipdb("debug", "hot.s", commands=unreached + ["continue"])
    assert lines[-2] == "Halted after 262,150,001 instructions."
    debugged.append(seconds)
print(f"{min(alone):.2f} s alone, and {min(debugged):.2f} s with {len(COLD)} breakpoints")
assert min(debugged) < 1.5 * min(alone)
