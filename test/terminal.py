#!/usr/bin/env python3
# Drives the built program, $PROGRAM, on a real terminal, and presses Ctrl-C.
import os
import pty
import select
import signal
import time

with open("spin.s", "w") as source:
    source.write("main: call spin\nhalt\nspin: putc '!'\nagain: add r1, 1\njmp again\n")

pid, terminal = pty.fork()
if pid == 0:
    os.execv(os.environ["PROGRAM"], ["pipdb", "debug", "spin.s"])


def expect(text):
    seen = b""
    while text.encode() not in seen:
        assert select.select([terminal], [], [], 30)[0], f"expected {text!r}, but got {seen!r}"
        seen += os.read(terminal, 4096)
    return seen.decode()


def command(line):
    os.write(terminal, line.encode() + b"\n")
    return expect("(pipdb) ")


def interrupt(line):
    os.write(terminal, line.encode() + b"\n")
    expect("!")  # The program's output shows that it has started.
    os.write(terminal, b"\x03")
    assert "Interrupted." in expect("(pipdb) ")
    assert "<main>" in command("restart")


try:
    expect("(pipdb) ")
    interrupt("continue")
    interrupt("next")
    interrupt("step 1000000000000")

    # A trap that's hit all the time, and never stops the program.
    command("break again if 0")
    interrupt("continue")

    # Ctrl-C at the prompt neither quits nor interrupts the next command, which takes several slices.
    os.write(terminal, b"\x03")
    time.sleep(0.2)
    command("break again hit 2000000")
    assert "Breakpoint, hit 2000000." in command("continue")

    assert "error: fly isn't a command" in command("fly")
    os.write(terminal, b"\x04")
    expect("\n")
except BaseException:
    os.kill(pid, signal.SIGKILL)
    raise

assert os.waitpid(pid, 0)[1] == 0
