# The built pipdb, and the Pip-16 program that a script gives it, which is always in p.s.
import os

PIPDB = os.environ["PROGRAM"]

# This prints the numbers from 1 on, one to a line, and wraps at 65,536.
COUNT = "main: add r1, 1\nputn r1\nputc 10\njmp main\n"
SILENT = "main: jmp main\n"

# No script runs for this many steps or hits.
MANY = 10 ** 12


def write_program(*lines):
    with open("p.s", "w") as file:
        file.write("\n".join(lines))


def write_largest_program(is_loop_first):
    """It fills memory with a hot loop that ends at a halt, and straight code. Returns that code's labels."""
    loop = ["mov r2, 2000", "outer: mov r1, 0", "inner: add r1, 1", "bne r1, r0, inner", "sub r2, 1",
            "bne r2, r0, outer", "halt"]
    labels = [f"cold{i}" for i in range(16383 - len(loop))]
    straight = [f"{label}: add r1, {i}" for i, label in enumerate(labels)]
    write_program(*(loop + straight if is_loop_first else straight + loop), ".data", ".word 1, 2")
    return labels


def write_sweep(rounds, body):
    """The body runs 20,000 times in each round, with r1 going up in twos and r3 changed."""
    write_program(f"mov r2, {rounds}", "mov r4, 40000", "round: mov r1, 0", "add r3, 257", f"top: {body}",
                  "add r1, 2", "bne r1, r4, top", "sub r2, 1", "bne r2, r0, round", "halt", "unused: push r1",
                  ".data", "buf: .zero 1")
