// The subcommands, and the files that they read and write.
import server/scenarios { CommandResult, check_all_or_nothing, run_command, write_file }
import ../main { refused, run_on, with_tool }

test "a program runs from its source and from its image" with scenarios {
  with_tool(() => {
    expect run_command("run fib.s") == CommandResult { stdout: "fib(10) = 55\n" }
    expect run_command("assemble fib.s -o fib.pip") == CommandResult {}
    expect run_command("run fib.pip") == CommandResult { stdout: "fib(10) = 55\n" }
  })
}

test "with no debugger, a trap does nothing and a fault ends the run" with scenarios {
  expect run_on("main: trap\nputc 'a'\ndiv r1, 0", "run")
    == CommandResult { ..refused(1, "fault at 0x0008 <main+8>: division by zero"), stdout: "a" }
}

test "a file that isn't a program is refused" with scenarios {
  with_tool(() => {
    write_file("typo.s", "halt\nhlat")
    write_file("short.pip", [0x7f, 'P', 'I', 'P', 4, 0])
    write_file("noise", [0xff])
    expect run_command("run x") == refused(2, "x: no such file or folder")
    expect run_command("run typo.s") == refused(2, "typo.s:2: hlat isn't an instruction")
    expect run_command("run short.pip")
      == refused(2, "short.pip: the image ends before its code does")
    expect run_command("run noise") == refused(2, "noise: not an image, nor UTF-8 source")
  })
}

test "an image never replaces its source" with scenarios {
  with_tool(() => {
    expect run_command("assemble fib.s -o ./fib.s")
      == refused(2, "the image would replace its own source")
  })
}

test "whatever fails, an image is saved whole or not at all" with scenarios {
  with_tool(() => check_all_or_nothing("assemble fib.s -o fib.pip"))
}
