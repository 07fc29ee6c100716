#!/usr/bin/env python3
# Checks that the built $PROGRAM ends quietly once nothing reads its replies, and leaves the
# terminal's settings as they were.
import time

from slow_terminal import COUNT, PROMPT, SHELL_PROMPT, SILENT, Shell, wait_until, write_program


def press_ctrl_c(shell):
    shell.read_until(PROMPT)
    shell.type("continue\n")
    wait_until(shell.keeps_output, "the command has begun")
    shell.type("\x03")

    # The reply may be written just before tee ends, and then it's the next prompt that finds it gone.
    time.sleep(0.3)
    shell.type("\n")


def check_pipeline(source, reader, end_reader):
    write_program(source)
    # Unlike bash, dash doesn't mend the terminal after a job that a signal has ended.
    with Shell("dash") as shell:
        usual = shell.modes()
        shell.start(f'(trap : INT; "$PROGRAM" debug p.s 2> errors; echo $? > code) | {reader}')
        end_reader(shell)
        shell.read_until(SHELL_PROMPT)
        assert shell.answer("cat code errors") == "141"
        assert shell.modes() == usual, f"{reader} left the terminal changed"


check_pipeline(COUNT, "head -5", lambda shell: shell.type("continue\n"))
check_pipeline(SILENT, "tee log", press_ctrl_c)
