# The built pipdb, and the Pip-16 program that a script gives it, which is always in p.s.
import os

PIPDB = os.environ["PROGRAM"]

# This prints the numbers from 1 on, one to a line, and wraps at 65,536.
COUNT = "main: add r1, 1\nputn r1\nputc 10\njmp main\n"
SILENT = "main: jmp main\n"

# No script runs for this many steps or hits.
MANY = 10 ** 12


def write_program(*lines):
    with open("p.s", "w") as file:
        file.write("\n".join(lines))
