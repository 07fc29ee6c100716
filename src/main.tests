// These tests run the real main on a simulated machine.
import random
import server/scenarios { CommandResult, check_all_or_nothing, run_command, write_file }
import ./long_samples { long_source }
import ./plain_session { random_transcript }
import ./samples { random_image }

const fib_source: [u8] = embed "../examples/fib.s"

fn with_tool(scene: fn()) {
  scenarios.run(main, autostart: false, files: [("fib.s", fib_source)], scene)
}

fn refused(exit_code: Int, message: Str) -> CommandResult {
  CommandResult { exit_code, stderr: "pipdb: {message}\n" }
}

test "a program runs from its source and from its image" with scenarios {
  with_tool(() => {
    expect run_command("run fib.s") == CommandResult { stdout: "fib(10) = 55\n" }
    expect run_command("assemble fib.s -o fib.pip") == CommandResult {}
    expect run_command("run fib.pip") == CommandResult { stdout: "fib(10) = 55\n" }
  })
}

test "with no debugger, a trap does nothing and a fault ends the run" with scenarios {
  with_tool(() => {
    write_file("bad.s", "main: trap\nputc 'a'\ndiv r1, 0")
    expect run_command("run bad.s")
      == CommandResult { ..refused(1, "fault at 0x0008 <main+8>: division by zero"), stdout: "a" }
  })
}

test "a file that isn't a program is refused" with scenarios {
  with_tool(() => {
    write_file("typo.s", "halt\nhlat")
    write_file("short.pip", [0x7f, 'P', 'I', 'P', 4, 0])
    write_file("noise", [0xff])
    expect run_command("run x") == refused(2, "x: no such file or folder")
    expect run_command("run typo.s") == refused(2, "typo.s:2: hlat isn't an instruction")
    expect run_command("run short.pip")
      == refused(2, "short.pip: the image ends before its code does")
    expect run_command("run noise") == refused(2, "noise: not an image, nor UTF-8 source")
  })
}

test "an image never replaces its source" with scenarios {
  with_tool(() => {
    expect run_command("assemble fib.s -o ./fib.s")
      == refused(2, "the image would replace its own source")
  })
}

test "whatever fails, an image is saved whole or not at all" with scenarios {
  with_tool(() => check_all_or_nothing("assemble fib.s -o fib.pip"))
}

fn debug_with(file: Str, commands: [Str]) -> CommandResult {
  run_command("debug {file}", input: commands.join("\n"))
}

// Checks a session, in which the lines that start with "> " are typed and the others are printed.
fn expect_session(file: Str, transcript: Str) {
  lines = transcript.lines()
  typed = lines.filter_map(line => line.strip_prefix("> "))
  printed = lines.filter(line => not line.starts_with("> "))
  expect debug_with(file, typed) == CommandResult { stdout: printed.join("\n") + "\n" }
}

test "a session stops on a condition, looks around and steps over a recursive call" with scenarios {
  with_tool(
    () => expect_session(
      "fib.s",
      """
        > break first if r1 == 7
        Set the breakpoint at 0x002c <first> if r1 == 7.
        > continue
        Breakpoint, hit 1.
        =>* 0x002c <first>  31 00 1c 00  call fib
        > calls
        at 0x002c <first>
        called from 0x002c <first>
        called from 0x002c <first>
        called from 0x0004 <main+4>
        > calls 1
        at 0x002c <first>
        called from 0x002c <first>
        and 2 more
        > mem first 4
        0x002c  31 00 1c 00                                      1...
        > next
        =>  0x0030 <first+4>  25 20 00 00  pop r2
        > print r1
        13 (0x000d)
        > finish
        =>  0x0030 <first+4>  25 20 00 00  pop r2
        > print r1
        21 (0x0015)
        > clear
        Removed 1 breakpoint.
        > continue
        fib(10) = 55
        Halted after 1,382 instructions.
        =>  0x0018 <main+24>  01 00 00 00  halt
        """,
    )
  )
}

test "breakpoints are counted, replaced, kept by a restart and removed" with scenarios {
  with_tool(
    () => expect_session(
      "fib.s",
      """
        > b fib
        Set the breakpoint at 0x001c <fib>.
        > b fib hit 177
        Replaced the breakpoint at 0x001c <fib> from hit 177.
        > n 5
        Breakpoint, hit 177.
        =>* 0x001c <fib>  10 20 02 00  mov r2, 2
        > restart
        =>  0x0000 <main>  10 10 0a 00  mov r1, 10
        > s 2
        =>* 0x001c <fib>  10 20 02 00  mov r2, 2
        > breaks
        0x001c <fib> from hit 177: 1 hit
        > d pc
        Removed the breakpoint at 0x001c <fib>.
        > breaks
        No breakpoints.
        > quit
        > continue
        """,
    )
  )
}

test "each other kind of stop is explained" with scenarios {
  with_tool(() => {
    write_file("odd.s", "putc 'a'\ntrap\nmov r1, -2")
    expect_session(
      "odd.s",
      """
        > b 8 if 1 / r1
        Set the breakpoint at 0x0008 if 1 / r1.
        > c
        a
        Stopped at the program's own trap.
        =>  0x0004  cc 00 00 00  trap
        > c
        Breakpoint, whose condition failed: division by zero.
        =>* 0x0008  10 10 fe ff  mov r1, 0xfffe
        > c
        Fault: ran off the end of the code.
        =>  0x000c
        > list
            0x0000  50 00 61 00  putc 97
            0x0004  cc 00 00 00  trap
          * 0x0008  10 10 fe ff  mov r1, 0xfffe
        > p r1
        65534 (0xfffe, signed -2)
        """,
    )
  })
}

const three_laps = "main: add r1, 1\nmov r2, 3\nblt r1, r2, main\nhalt\n"

test "starting is an arrival at the first instruction, in each run" with scenarios {
  with_tool(() => {
    write_file("p.s", three_laps)
    expect_session(
      "p.s",
      """
        > break main
        Set the breakpoint at 0x0000 <main>.
        > continue
        Breakpoint, hit 1.
        =>* 0x0000 <main>  11 10 01 00  add r1, 1
        > print r1
        0 (0x0000)
        > continue
        Breakpoint, hit 2.
        =>* 0x0000 <main>  11 10 01 00  add r1, 1
        > print r1
        1 (0x0001)
        > restart
        =>* 0x0000 <main>  11 10 01 00  add r1, 1
        > breaks
        0x0000 <main>: 0 hits
        > continue
        Breakpoint, hit 1.
        =>* 0x0000 <main>  11 10 01 00  add r1, 1
        > breaks
        0x0000 <main>: 1 hit
        """,
    )
  })
}

test "starting counts towards a hit number, and isn't a step" with scenarios {
  with_tool(() => {
    write_file("p.s", three_laps)
    expect_session(
      "p.s",
      """
        > break main hit 3
        Set the breakpoint at 0x0000 <main> from hit 3.
        > step
        =>  0x0004 <main+4>  10 20 03 00  mov r2, 3
        > breaks
        0x0000 <main> from hit 3: 1 hit
        > continue
        Breakpoint, hit 3.
        =>* 0x0000 <main>  11 10 01 00  add r1, 1
        > print r1
        2 (0x0002)
        > continue
        Halted after 9 instructions.
        =>  0x000c <main+12>  01 00 00 00  halt
        > breaks
        0x0000 <main> from hit 3: 3 hits
        """,
    )
  })
}

test "a refused command doesn't use up the start, where a condition may fail" with scenarios {
  with_tool(() => {
    write_file("p.s", three_laps)
    commands = ["break main if 6 / r1 == 3", "finish", "next 2", "breaks", "continue", "print r1"]
    result = debug_with("p.s", commands)
    expect result.exit_code == 1
      and result.stdout.lines() == [
        "Set the breakpoint at 0x0000 <main> if 6 / r1 == 3.",
        "Breakpoint, whose condition failed: division by zero.",
        "=>* 0x0000 <main>  11 10 01 00  add r1, 1",
        "0x0000 <main> if 6 / r1 == 3: 0 hits",
        "Breakpoint, hit 1.",
        "=>* 0x0000 <main>  11 10 01 00  add r1, 1",
        "2 (0x0002)",
      ]
  })
}

test "a run only starts once, even if nothing has run and the breakpoint is new" with scenarios {
  with_tool(() => {
    write_file("p.s", three_laps)
    expect_session(
      "p.s",
      """
        > break main
        Set the breakpoint at 0x0000 <main>.
        > step 2
        Breakpoint, hit 1.
        =>* 0x0000 <main>  11 10 01 00  add r1, 1
        > break main
        Replaced the breakpoint at 0x0000 <main>.
        > step
        =>  0x0004 <main+4>  10 20 03 00  mov r2, 3
        > breaks
        0x0000 <main>: 0 hits
        > continue
        Breakpoint, hit 1.
        =>* 0x0000 <main>  11 10 01 00  add r1, 1
        > print r1
        1 (0x0001)
        """,
    )
  })
}

test "starting meets the program's own trap" with scenarios {
  with_tool(() => {
    write_file("p.s", "main: trap\nputn 7\nhalt\n")
    expect_session(
      "p.s",
      """
        > continue
        Stopped at the program's own trap.
        =>  0x0000 <main>  cc 00 00 00  trap
        > continue
        7
        Halted after 2 instructions.
        =>  0x0008 <main+8>  01 00 00 00  halt
        > restart
        =>  0x0000 <main>  cc 00 00 00  trap
        > break main
        Set the breakpoint at 0x0000 <main>.
        > next
        Breakpoint, hit 1.
        =>* 0x0000 <main>  cc 00 00 00  trap
        > next
        =>  0x0004 <main+4>  51 00 07 00  putn 7
        """,
    )
  })
}

const counter = """
  main: mov r2, 6
  loop: add r1, 1
  save: store r1, [count]
  test: blt r1, r2, loop
  halt
  .data
  count: .word 0
  """

test "watchpoints are set, replaced, listed and removed" with scenarios {
  with_tool(() => {
    write_file("p.s", counter)
    expect_session(
      "p.s",
      """
        > watch count+2 1 hit 1000 if r1
        Set the watchpoint at 0x0016 (1 byte) from hit 1000 if r1.
        > w count+1
        Set the watchpoint at 0x0015 <count+1> (2 bytes).
        > w count+1 2000
        Replaced the watchpoint at 0x0015 <count+1> (2,000 bytes).
        > break test
        Set the breakpoint at 0x000c <test>.
        > breaks
        0x000c <test>: 0 hits
        watch 0x0015 <count+1> (2,000 bytes): 0 hits
        watch 0x0016 (1 byte) from hit 1000 if r1: 0 hits
        > unwatch count+2
        Removed the watchpoint at 0x0016.
        > clear
        Removed 1 breakpoint and 1 watchpoint.
        > clear
        Removed 0 breakpoints.
        > breaks
        No breakpoints.
        """,
    )
  })
}

test "only the data can be watched, and only a watchpoint's start removes it" with scenarios {
  with_tool(() => {
    write_file("p.s", counter)
    outside = each("w count-1", "w 0xffff", "w count 65517", "w count 0x7fffffffffffffff")
    result = debug_with("p.s", [
      outside,
      "w count 65516",
      "unwatch count+1",
      "delete count",
      "unwatch count",
      "unwatch count",
    ])
    expect result.exit_code == 1
      and result.stdout.lines() == [
        "Set the watchpoint at 0x0014 <count> (65,516 bytes).",
        "Removed the watchpoint at 0x0014 <count>.",
      ]
    expect result.stderr.lines() == [
      "error: only the data can be watched, from 0x0014 to 0xffff",
      "error: no watchpoint starts at 0x0015 <count+1>",
      "error: there's no breakpoint at 0x0014 <count>",
      "error: no watchpoint starts at 0x0014 <count>",
      "pipdb: refused 4 commands",
    ]
  })
}

// These take more than two time slices.
const long_wait = "mov r3, 20\nwait: add r4, 1\nbne r4, r0, wait\nsub r3, 1\nbne r3, r0, wait"

test "output from before a pause arrives whole, with or without the debugger" with scenarios {
  with_tool(() => {
    counting = "main: putn r1\nputc 32\nadd r1, 1\nmov r2, 0x04b0\nblt r1, r2, main"
    write_file("p.s", "{counting}\n{long_wait}\nputc 46\nputc 10\nhalt\n")
    numbers = List.filled_by(1200, number => "{number} ").join("")
    expect run_command("run p.s") == CommandResult { stdout: "{numbers}.\n" }
    expect_session(
      "p.s",
      """
        > continue
        {numbers}.
        Halted after 2,627,483 instructions.
        =>  0x0030 <wait+24>  01 00 00 00  halt
        """,
    )
  })
}

test "a line that the program left unfinished long ago is ended" with scenarios {
  with_tool(() => {
    write_file("p.s", "main: putc 104\nputc 105\n{long_wait}\nhalt\n")
    expect_session(
      "p.s",
      """
        > continue
        hi
        Halted after 2,621,483 instructions.
        =>  0x001c <wait+16>  01 00 00 00  halt
        """,
    )
  })
}

test "a script carries on past a refused command, and then fails" with scenarios {
  with_tool(() => {
    result =
      debug_with("fib.s", ["b fib+1", "b banner", "d fib", "finish", "p 1/0", "fly", "breaks"])
    expect result.exit_code == 1 and result.stdout == "No breakpoints.\n"
    expect result.stderr.lines() == [
      "error: no instruction starts at 0x001d",
      "error: no instruction starts at 0x0064",
      "error: there's no breakpoint at 0x001c <fib>",
      "error: there's no call to step out of",
      "error: division by zero",
      "error: fly isn't a command; try help",
      "pipdb: refused 6 commands",
    ]
  })
}

test "a script may have a byte-order mark, CR LF and no last line ending" with scenarios {
  with_tool(() => {
    result = run_command("debug fib.s", input: "\u{feff}p 1\r\np 2\r\np '\r\np 3")
    expect result.stdout.lines() == ["1 (0x0001)", "2 (0x0002)", "3 (0x0003)"]
    expect result.stderr.lines()[0] == "error: the quote isn't closed"
  })
}

test "the largest counts show all that there is" with scenarios {
  with_tool(() => {
    most = Int.max_value()
    result = debug_with("fib.s", ["x 0xffe0 {most}", "l end {most}", "bt {most}", "s {most}"])
    expect result.exit_code == 0 and result.stdout.lines().size == 2 + 1 + 1 + 3
  })
}

// Checks all that's printed for a random script. The file holds the program.
fn expect_plain_replies(edit rng: random.Rng, file: [u8], program: Program) {
  transcript = random_transcript(edit rng, program)
  count = transcript.refusals.size
  var stderr = transcript.refusals.map(message => "error: {message}\n").join("")
  if count > 0 {
    stderr.add("pipdb: refused {count.with_noun("command", "commands")}\n")
  }

  with_tool(() => {
    write_file("program", file)
    expect run_command("debug program", input: transcript.typed)
      == CommandResult { exit_code: min(count, 1), stdout: transcript.printed, stderr }
  })
}

test "a random script gets the plain debugger's replies, on a long program" (seed: u32)
    with scenarios {
  var rng = random.new(seed)
  source = long_source(edit rng)
  expect_plain_replies(edit rng, source, assembler.assemble(source))
}

test "a random script gets the plain debugger's replies, on random instructions" (seed: u32)
    with scenarios {
  var rng = random.new(seed)
  program = Program { image: random_image(edit rng), labels: Labels.new() }
  expect_plain_replies(edit rng, program.image.encode(), program)
}

test "a random script gets the plain debugger's replies, at high addresses" with scenarios {
  padding = each(8000, 15_000)  // The first puts the code on both sides of 0x8000.
  var rng = random.new(padding + each(0..3))
  source = long_source(edit rng, padding)
  expect_plain_replies(edit rng, source, assembler.assemble(source))
}
