#!/usr/bin/env python3
# Checks that the built program, $PROGRAM, doesn't hold back replies that someone is waiting for.
import select
import subprocess

from helpers.programs import PIPDB, write_program

write_program("main: add r1, 1", "bne r1, r0, main", "lap: jmp main")


def start():
    return subprocess.Popen([PIPDB, "debug", "p.s"], bufsize=0,
                            stdin=subprocess.PIPE, stdout=subprocess.PIPE, stderr=subprocess.STDOUT)


def reply(child):
    assert select.select([child.stdout], [], [], 30)[0], "no reply came"
    return child.stdout.readline().decode()


# A reply comes before the next command does, or the rest of it.
with start() as child:
    child.stdin.write(b"print 1\nprint")
    assert reply(child) == "1 (0x0001)\n"
    child.stdin.write(b" 2\n")
    assert reply(child) == "2 (0x0002)\n"

# Replies and errors keep their order.
with start() as child:
    lines = child.communicate(b"print 1\nfly\nprint 2\nquit\nprint 3\n")[0].decode().splitlines()
    assert lines == ["1 (0x0001)", "error: fly isn't a command; try help", "2 (0x0002)",
                     "pipdb: refused 1 command"], lines

# Replies come while a repeated step runs for ever, though each of its steps is short.
with start() as child:
    try:
        child.stdin.write(b"print 1\nnext 1000000000000000\n")
        assert reply(child) == "1 (0x0001)\n"
    finally:
        child.kill()
