#!/usr/bin/env python3
# Checks that the built $PROGRAM ends quietly once nothing reads its replies, and leaves the
# terminal's settings as they were.
import itertools
import os
import select
import subprocess
import time
from pathlib import Path

from helpers.programs import COUNT, MANY, PIPDB, SILENT, write_program
from helpers.terminal import CTRL_C, CTRL_D, PROMPT, SHELL_PROMPT, Shell, Terminal, wait_until


def press_ctrl_c(shell):
    shell.read_until(PROMPT)
    shell.type("continue\n")
    wait_until(shell.keeps_output, "the command has begun")
    shell.type(CTRL_C)

    # On a busy machine tee may outlast the reply, and then it's the next prompt that finds it gone.
    time.sleep(0.3)
    shell.type("\n")


def check_pipeline(source, reader, end_reader):
    write_program(source)
    # Unlike bash, dash doesn't mend the terminal after a job that a signal has ended.
    with Shell("dash") as shell:
        usual = shell.modes()
        shell.start(f'(trap : INT; "$PROGRAM" debug p.s 2> errors; echo $? > code) | {reader}')
        end_reader(shell)
        shell.read_until(SHELL_PROMPT)
        assert shell.answer("cat code errors") == "141"
        assert shell.modes() == usual, f"{reader} left the terminal changed"


check_pipeline(COUNT, "head -5", lambda shell: shell.type("continue\n"))
check_pipeline(SILENT, "tee log", press_ctrl_c)


# What's typed after the reader has gone, and what the program is. Each of these leads to a write.
AFTERWARDS = [
    ("print 1\n", SILENT), ("step\n", SILENT), ("mem 0 65536\n", SILENT), ("\n", SILENT), ("; hi\n", SILENT),
    (CTRL_D, SILENT), ("continue\n", COUNT), (f"next {MANY}\n", COUNT), ("continue\n", "putn 1\nhalt"),
]


def read_reply(reader, ending):
    seen = b""
    while not seen.endswith(ending):
        assert select.select([reader], [], [], 30)[0], f"nothing came after {seen[-200:]!r}"
        seen += os.read(reader, 65536)


def check_terminal(keys, source, had_ctrl_c, shares_pipe, had_noflsh):
    """Without `keys`, the reader goes while the program runs. `shares_pipe` is as for 2>&1."""
    write_program(source)
    reader, writer = os.pipe()
    start = "stty noflsh; " * had_noflsh + 'stty -g > before; trap : INT; "$PROGRAM" debug p.s'
    script = f"{start} {'2>&1' if shares_pipe else '2> errors'}; echo $? > code; stty -g > after"
    with Terminal(["dash", "-c", ": > errors; " + script], redirect={1: writer}) as terminal:
        os.close(writer)
        read_reply(reader, b"(pipdb) ")
        if had_ctrl_c:
            terminal.type(CTRL_C)
        if not keys:
            terminal.type("continue\n")
            os.read(reader, 1)
        os.close(reader)

        # It would refuse this, if it took another command.
        terminal.type(keys + "fly\n")
        wait_until(lambda: os.waitpid(terminal.pid, os.WNOHANG)[0], f"it has ended, after {keys!r}")

    code, errors, before, after = [Path(name).read_text() for name in ["code", "errors", "before", "after"]]
    assert (code, errors, after) == ("141\n", "", before), (keys, had_ctrl_c, shares_pipe, had_noflsh, code, errors)


for case, *circumstances in itertools.product([*AFTERWARDS, ("", COUNT)], *[[False, True]] * 3):
    check_terminal(*case, *circumstances)


def ends_with_a_reader_that_takes_a_moment():
    write_program(SILENT)
    reader, writer = os.pipe()
    with Terminal([PIPDB, "debug", "p.s"], redirect={1: writer}) as terminal:
        os.close(writer)
        read_reply(reader, b"(pipdb) ")
        terminal.type("continue\n")
        wait_until(terminal.keeps_output, "the command has begun")
        terminal.type(CTRL_C)
        time.sleep(0.01)
        os.close(reader)
        time.sleep(0.5)
        return os.waitpid(terminal.pid, os.WNOHANG)[1] == 141 << 8


# One Ctrl-C should end both, with nothing more typed. A busy machine can make either of them late.
assert any(ends_with_a_reader_that_takes_a_moment() for _ in range(10))


def check_script(commands, source):
    write_program(source)
    reader, writer = os.pipe()
    os.close(reader)
    result = subprocess.run(["dash", "-c", '"$PROGRAM" debug p.s; exit $?'], input=commands, text=True,
                            stdout=writer, stderr=subprocess.PIPE, timeout=30)
    os.close(writer)
    assert (result.returncode, result.stderr) == (141, ""), (commands, result)


for commands in ["print 1", "print 1\nfly\n", "print 1\nquit\n", "print 1\ncontinue\ncontinue\n"]:
    for source in [SILENT, COUNT]:
        check_script(commands, source)
