#!/usr/bin/env python3
# Presses Ctrl-C on a real terminal, and checks that it stops the program, never the built debugger,
# and that no output is lost or repeated.
import re
import time

from helpers.programs import COUNT, MANY, write_program
from helpers.terminal import CTRL_C, CTRL_D, PROMPT, Debugger


def check_each_way_to_resume():
    def interrupt(command):
        debugger.type(command + "\n")
        debugger.read_until("!")  # The program's output shows that it has started.
        debugger.type(CTRL_C)
        assert "Interrupted." in debugger.read_until(PROMPT)
        assert "<main>" in debugger.reply_to("restart")

    write_program("main: call spin", "halt", "spin: putc '!'", "again: add r1, 1", "jmp again")
    with Debugger(is_slow=False) as debugger:
        interrupt("continue")
        interrupt("next")
        interrupt(f"step {MANY}")

        # A trap that's hit all the time, and never stops the program.
        debugger.reply_to("break again if 0")
        interrupt("continue")

        # Ctrl-C at the prompt neither quits nor interrupts the next command, which takes several slices.
        debugger.type(CTRL_C)
        time.sleep(0.2)
        debugger.reply_to("break again hit 2000000")
        assert "Breakpoint, hit 2000000." in debugger.reply_to("continue")

        assert "error: fly isn't a command" in debugger.reply_to("fly")
        debugger.type(CTRL_D)
        debugger.read_until("\n")
        debugger.expect_clean_exit()


def printed_until_ctrl_c(debugger, command, lag):
    """The terminal shows nothing for `lag` seconds before Ctrl-C, and again after it."""
    debugger.type(command + "\n")
    shown = debugger.read_until(r"(?s).{300}")
    time.sleep(lag)
    debugger.type(CTRL_C)
    time.sleep(lag)
    shown += debugger.read_until(PROMPT)

    # The terminal echoes the command, and Ctrl-C.
    found = re.fullmatch(rf"{command}\n([\d\n]*\n)Interrupted\.\n=> [^\n]*\n{PROMPT}", shown.replace("^C", ""))
    assert found, shown[-200:]
    return found[1]


def check_output(name, source, lag):
    write_program(source + "never: halt")
    with Debugger(is_slow=False) as debugger:
        usual = debugger.modes()
        commands = ["continue", "continue", f"step {MANY}", f"next {MANY}", "until never", "continue"]
        # If it stops between a number and its newline, the debugger adds one, so blank lines are skipped.
        words = [word for command in commands for word in printed_until_ctrl_c(debugger, command, lag).split()]
        for count, word in enumerate(words, 1):
            assert int(word) == count % 65536, f"{name}: {word} came in place of {count % 65536}"

        # At the prompt the terminal is as it was, so Ctrl-C still erases a half-typed command.
        assert debugger.modes() == usual
        assert "7 (0x0007)" in debugger.reply_to(f"fly{CTRL_C}print 7")
        debugger.type("quit\n")
        debugger.expect_clean_exit()


check_each_way_to_resume()

SLOW_COUNT = "main: add r1, 1\nputn r1\nputc 10\nwait: add r2, 1\nbne r2, r0, wait\njmp main\n"
for name, source in {"slow": SLOW_COUNT, "fast": COUNT}.items():
    check_output(name, source, lag=0)
    check_output(name, source, lag=0.4)
