// The subcommands, and the files that they read and write.
import server/scenarios {
  CommandResult, check_all_or_nothing, read_file_bytes, run_command, write_file,
}
import ../main { fib_source, refused, run_on, with_tool }
import ./stepping { recursive_sum }

test "a program runs from its source and from its image" with scenarios {
  with_tool(() => {
    expect run_command("run fib.s") == CommandResult { stdout: "fib(10) = 55\n" }
    expect run_command("assemble fib.s -o fib.pip") == CommandResult {}
    expect run_command("run fib.pip") == CommandResult { stdout: "fib(10) = 55\n" }
  })
}

test "an image is debugged with no labels" with scenarios {
  with_tool(() => {
    write_file("p.s", recursive_sum)
    expect run_command("assemble p.s -o p.pip") == CommandResult {}
    commands = [
      "break 0x24 if depth == 3",
      "continue",
      "calls 2",
      "list",
      "mem 0x20 11",
      "clear",
      "continue",
      "print sum",
    ]

    result = run_command("debug p.pip", input: commands.join("\n"))
    expect result.exit_code == 1 and result.stderr.contains("sum isn't a register or a label")
    expect result.stdout.lines() == [
      "Set the breakpoint at 0x0024 if depth == 3.",
      "Breakpoint, hit 1.",
      "=>* 0x0024  32 00 00 00  ret",
      "at 0x0024",
      "called from 0x0020",
      "called from 0x0020",
      "and 1 more",
      "    0x0018  11 21 00 00  add r2, r1",
      "    0x001c  12 10 01 00  sub r1, 1",
      "    0x0020  31 00 14 00  call 0x0014",
      "=>* 0x0024  32 00 00 00  ret",
      "0x0020  31 00 14 00 32 00 00 00 68 69 0a                 1...2...hi.",
      "Removed 1 breakpoint.",
      "6",
      "Halted after 21 instructions.",
      "=>  0x0010  01 00 00 00  halt",
    ]
  })
}

test "with no debugger, a trap does nothing and a fault ends the run" with scenarios {
  expect run_on("main: trap\nputc 'a'\ndiv r1, 0", "run")
    == CommandResult { ..refused(1, "fault at 0x0008 <main+8>: division by zero"), stdout: "a" }
  expect run_on("main: putc 'a'\ntrap\nputn -1\nload r1, [main]\nhalt\n", "run") == CommandResult {
    ..refused(1, "fault at 0x000c <main+12>: access outside the data, at 0x0000"),
    stdout: "a65535",
  }
}

test "a file that isn't a program is refused" with scenarios {
  with_tool(() => {
    write_file("typo.s", "halt\nhlat")
    write_file("short.pip", [0x7f, 'P', 'I', 'P', 4, 0])
    write_file("noise", [0xff])
    expect run_command("run x") == refused(2, "x: no such file or folder")
    expect run_command("run typo.s") == refused(2, "typo.s:2: hlat isn't an instruction")
    expect run_command("run short.pip")
      == refused(2, "short.pip: the image ends before its code does")
    expect run_command("run noise") == refused(2, "noise: not an image, nor UTF-8 source")
  })
}

test "an image never replaces its source" with scenarios {
  with_tool(() => {
    expect run_command("assemble fib.s -o ./fib.s")
      == refused(2, "the image would replace its own source")
    expect read_file_bytes("fib.s") == fib_source
  })
}

test "whatever fails, an image is saved whole or not at all" with scenarios {
  with_tool(() => check_all_or_nothing("assemble fib.s -o fib.pip"))
}
