// These tests run the real main on a simulated machine.
import random
import server/scenarios { CommandResult, check_all_or_nothing, run_command, write_file }
import ./long_samples { long_source }
import ./plain_session { random_transcript }
import ./samples { random_image }

const fib_source: [u8] = embed "../examples/fib.s"

fn with_tool(scene: fn()) {
  scenarios.run(main, autostart: false, files: [("fib.s", fib_source)], scene)
}

// Runs a subcommand on a new machine, where the file p.s holds the program.
fn run_on(program: [u8], subcommand: Str, input: Str = "") -> CommandResult {
  var outcome = CommandResult {}
  with_tool(() => {
    write_file("p.s", program)
    outcome = run_command("{subcommand} p.s", input: input)
  })

  outcome
}

fn refused(exit_code: Int, message: Str) -> CommandResult {
  CommandResult { exit_code, stderr: "pipdb: {message}\n" }
}

test "a program runs from its source and from its image" with scenarios {
  with_tool(() => {
    expect run_command("run fib.s") == CommandResult { stdout: "fib(10) = 55\n" }
    expect run_command("assemble fib.s -o fib.pip") == CommandResult {}
    expect run_command("run fib.pip") == CommandResult { stdout: "fib(10) = 55\n" }
  })
}

test "with no debugger, a trap does nothing and a fault ends the run" with scenarios {
  expect run_on("main: trap\nputc 'a'\ndiv r1, 0", "run")
    == CommandResult { ..refused(1, "fault at 0x0008 <main+8>: division by zero"), stdout: "a" }
}

test "a file that isn't a program is refused" with scenarios {
  with_tool(() => {
    write_file("typo.s", "halt\nhlat")
    write_file("short.pip", [0x7f, 'P', 'I', 'P', 4, 0])
    write_file("noise", [0xff])
    expect run_command("run x") == refused(2, "x: no such file or folder")
    expect run_command("run typo.s") == refused(2, "typo.s:2: hlat isn't an instruction")
    expect run_command("run short.pip")
      == refused(2, "short.pip: the image ends before its code does")
    expect run_command("run noise") == refused(2, "noise: not an image, nor UTF-8 source")
  })
}

test "an image never replaces its source" with scenarios {
  with_tool(() => {
    expect run_command("assemble fib.s -o ./fib.s")
      == refused(2, "the image would replace its own source")
  })
}

test "whatever fails, an image is saved whole or not at all" with scenarios {
  with_tool(() => check_all_or_nothing("assemble fib.s -o fib.pip"))
}

// Pipes the commands into the debugger. `program` is a file's contents, as source or as an image.
fn debug_with(program: [u8], commands: [Str]) -> CommandResult {
  run_on(program, "debug", commands.join("\n"))
}

// Checks a session, in which the lines that start with "> " are typed and the others are printed.
fn expect_session(program: [u8], transcript: Str) {
  lines = transcript.lines()
  typed = lines.filter_map(line => line.strip_prefix("> "))
  printed = lines.filter(line => not line.starts_with("> "))
  expect debug_with(program, typed) == CommandResult { stdout: printed.join("\n") + "\n" }
}

test "a session stops on a condition, looks around and steps over a recursive call" with scenarios {
  expect_session(fib_source, """
    > break first if r1 == 7
    Set the breakpoint at 0x002c <first> if r1 == 7.
    > continue
    Breakpoint, hit 1.
    =>* 0x002c <first>  31 00 1c 00  call fib
    > calls
    at 0x002c <first>
    called from 0x002c <first>
    called from 0x002c <first>
    called from 0x0004 <main+4>
    > calls 1
    at 0x002c <first>
    called from 0x002c <first>
    and 2 more
    > mem first 4
    0x002c  31 00 1c 00                                      1...
    > next
    =>  0x0030 <first+4>  25 20 00 00  pop r2
    > print r1
    13 (0x000d)
    > finish
    =>  0x0030 <first+4>  25 20 00 00  pop r2
    > print r1
    21 (0x0015)
    > clear
    Removed 1 breakpoint.
    > continue
    fib(10) = 55
    Halted after 1,382 instructions.
    =>  0x0018 <main+24>  01 00 00 00  halt
    """)
}

test "breakpoints are counted, replaced, kept by a restart and removed" with scenarios {
  expect_session(fib_source, """
    > b fib
    Set the breakpoint at 0x001c <fib>.
    > b fib hit 177
    Replaced the breakpoint at 0x001c <fib> from hit 177.
    > n 5
    Breakpoint, hit 177.
    =>* 0x001c <fib>  10 20 02 00  mov r2, 2
    > restart
    =>  0x0000 <main>  10 10 0a 00  mov r1, 10
    > s 2
    =>* 0x001c <fib>  10 20 02 00  mov r2, 2
    > breaks
    0x001c <fib> from hit 177: 1 hit
    > d pc
    Removed the breakpoint at 0x001c <fib>.
    > breaks
    No breakpoints.
    > quit
    > continue
    """)
}

test "each other kind of stop is explained" with scenarios {
  source = "putc 'a'\ntrap\nmov r1, -2"
  expect_session(source, """
    > b 8 if 1 / r1
    Set the breakpoint at 0x0008 if 1 / r1.
    > c
    a
    Stopped at the program's own trap.
    =>  0x0004  cc 00 00 00  trap
    > c
    Breakpoint, whose condition failed: division by zero.
    =>* 0x0008  10 10 fe ff  mov r1, 0xfffe
    > c
    Fault: ran off the end of the code.
    =>  0x000c
    > list
        0x0000  50 00 61 00  putc 97
        0x0004  cc 00 00 00  trap
      * 0x0008  10 10 fe ff  mov r1, 0xfffe
    > p r1
    65534 (0xfffe, signed -2)
    """)
}

const three_laps = "main: add r1, 1\nmov r2, 3\nblt r1, r2, main\nhalt\n"

test "starting is an arrival at the first instruction, in each run" with scenarios {
  expect_session(three_laps, """
    > break main
    Set the breakpoint at 0x0000 <main>.
    > continue
    Breakpoint, hit 1.
    =>* 0x0000 <main>  11 10 01 00  add r1, 1
    > print r1
    0 (0x0000)
    > continue
    Breakpoint, hit 2.
    =>* 0x0000 <main>  11 10 01 00  add r1, 1
    > print r1
    1 (0x0001)
    > restart
    =>* 0x0000 <main>  11 10 01 00  add r1, 1
    > breaks
    0x0000 <main>: 0 hits
    > continue
    Breakpoint, hit 1.
    =>* 0x0000 <main>  11 10 01 00  add r1, 1
    > breaks
    0x0000 <main>: 1 hit
    """)
}

test "starting counts towards a hit number, and isn't a step" with scenarios {
  expect_session(three_laps, """
    > break main hit 3
    Set the breakpoint at 0x0000 <main> from hit 3.
    > step
    =>  0x0004 <main+4>  10 20 03 00  mov r2, 3
    > breaks
    0x0000 <main> from hit 3: 1 hit
    > continue
    Breakpoint, hit 3.
    =>* 0x0000 <main>  11 10 01 00  add r1, 1
    > print r1
    2 (0x0002)
    > continue
    Halted after 9 instructions.
    =>  0x000c <main+12>  01 00 00 00  halt
    > breaks
    0x0000 <main> from hit 3: 3 hits
    """)
}

test "a refused command doesn't use up the start, where a condition may fail" with scenarios {
  commands = ["break main if 6 / r1 == 3", "finish", "next 2", "breaks", "continue", "print r1"]
  result = debug_with(three_laps, commands)
  expect result.exit_code == 1
    and result.stdout.lines() == [
      "Set the breakpoint at 0x0000 <main> if 6 / r1 == 3.",
      "Breakpoint, whose condition failed: division by zero.",
      "=>* 0x0000 <main>  11 10 01 00  add r1, 1",
      "0x0000 <main> if 6 / r1 == 3: 0 hits",
      "Breakpoint, hit 1.",
      "=>* 0x0000 <main>  11 10 01 00  add r1, 1",
      "2 (0x0002)",
    ]
}

test "a run only starts once, even if nothing has run and the breakpoint is new" with scenarios {
  expect_session(three_laps, """
    > break main
    Set the breakpoint at 0x0000 <main>.
    > step 2
    Breakpoint, hit 1.
    =>* 0x0000 <main>  11 10 01 00  add r1, 1
    > break main
    Replaced the breakpoint at 0x0000 <main>.
    > step
    =>  0x0004 <main+4>  10 20 03 00  mov r2, 3
    > breaks
    0x0000 <main>: 0 hits
    > continue
    Breakpoint, hit 1.
    =>* 0x0000 <main>  11 10 01 00  add r1, 1
    > print r1
    1 (0x0001)
    """)
}

test "starting meets the program's own trap" with scenarios {
  source = "main: trap\nputn 7\nhalt\n"
  expect_session(source, """
    > continue
    Stopped at the program's own trap.
    =>  0x0000 <main>  cc 00 00 00  trap
    > continue
    7
    Halted after 2 instructions.
    =>  0x0008 <main+8>  01 00 00 00  halt
    > restart
    =>  0x0000 <main>  cc 00 00 00  trap
    > break main
    Set the breakpoint at 0x0000 <main>.
    > next
    Breakpoint, hit 1.
    =>* 0x0000 <main>  cc 00 00 00  trap
    > next
    =>  0x0004 <main+4>  51 00 07 00  putn 7
    """)
}

const counter = """
  main: mov r2, 6
  loop: add r1, 1
  save: store r1, [count]
  test: blt r1, r2, loop
  halt
  .data
  count: .word 0
  """

test "watchpoints are set, replaced, listed and removed" with scenarios {
  expect_session(counter, """
    > watch count+2 1 hit 1000 if r1
    Set the watchpoint at 0x0016 (1 byte) from hit 1000 if r1.
    > w count+1
    Set the watchpoint at 0x0015 <count+1> (2 bytes).
    > w count+1 2000
    Replaced the watchpoint at 0x0015 <count+1> (2,000 bytes).
    > break test
    Set the breakpoint at 0x000c <test>.
    > breaks
    0x000c <test>: 0 hits
    watch 0x0015 <count+1> (2,000 bytes): 0 hits
    watch 0x0016 (1 byte) from hit 1000 if r1: 0 hits
    > unwatch count+2
    Removed the watchpoint at 0x0016.
    > clear
    Removed 1 breakpoint and 1 watchpoint.
    > clear
    Removed 0 breakpoints.
    > breaks
    No breakpoints.
    """)
}

test "only the data can be watched, and only a watchpoint's start removes it" with scenarios {
  outside = each("w count-1", "w 0xffff", "w count 65517", "w count 0x7fffffffffffffff")
  result = debug_with(counter, [
    outside,
    "w count 65516",
    "unwatch count+1",
    "delete count",
    "unwatch count",
    "unwatch count",
  ])
  expect result.exit_code == 1
    and result.stdout.lines() == [
      "Set the watchpoint at 0x0014 <count> (65,516 bytes).",
      "Removed the watchpoint at 0x0014 <count>.",
    ]
  expect result.stderr.lines() == [
    "error: only the data can be watched, from 0x0014 to 0xffff",
    "error: no watchpoint starts at 0x0015 <count+1>",
    "error: there's no breakpoint at 0x0014 <count>",
    "error: no watchpoint starts at 0x0014 <count>",
    "pipdb: refused 4 commands",
  ]
}

test "a watchpoint finds the write that runs off the end of a buffer" with scenarios {
  source = """
    main: mov r1, buf
    mov r2, buf+1000
    mov r3, '-'
    fill: storeb r3, [r1]
    add r1, 1
    bge r2, r1, fill
    load r4, [limit]
    putn r4
    halt
    .data
    buf: .zero 1000
    limit: .word 300
    """

  expect_session(source, """
    > watch limit
    Set the watchpoint at 0x040c <limit> (2 bytes).
    > w buf+500 100 hit 100
    Set the watchpoint at 0x0218 <buf+500> (100 bytes) from hit 100.
    > continue
    Watchpoint at 0x0218 <buf+500>, hit 100.
    The byte at 0x027b <buf+599> went from 0 to 45.
    Written by 0x000c <fill>: storeb r3, [r1]
    =>  0x0010 <fill+4>  11 10 01 00  add r1, 1
    > continue
    Watchpoint at 0x040c <limit>, hit 1.
    The byte at 0x040c <limit> went from 44 to 45.
    Written by 0x000c <fill>: storeb r3, [r1]
    =>  0x0010 <fill+4>  11 10 01 00  add r1, 1
    > print r1 - buf
    1000 (0x03e8)
    > continue
    301
    Halted after 3,008 instructions.
    =>  0x0020 <fill+20>  01 00 00 00  halt
    > breaks
    watch 0x0218 <buf+500> (100 bytes) from hit 100: 100 hits
    watch 0x040c <limit> (2 bytes): 1 hit
    """)
}

test "only a write that alters a watched byte is a change" with scenarios {
  source = """
    main: mov r1, 0x0201
    store r1, [b]
    mov r1, 0x01ff
    store r1, [a]
    mov r1, 0x07ff
    store r1, [a]
    storeb r1, [d]
    mov r1, 0x0902
    store r1, [c]
    storeb r0, [c]
    halt
    .data
    a: .byte 0
    b: .byte 1
    c: .byte 2
    d: .byte 3
    """

  expect_session(source, """
    > watch b
    Set the watchpoint at 0x002d <b> (2 bytes).
    > continue
    Watchpoint at 0x002d <b>, hit 1.
    The word at 0x002c <a> went from 511 to 2047.
    Written by 0x0014 <main+20>: store r1, [a]
    =>  0x0018 <main+24>  23 10 2f 00  storeb r1, [d]
    > continue
    Watchpoint at 0x002d <b>, hit 2.
    The byte at 0x002e <c> went from 2 to 0.
    Written by 0x0024 <main+36>: storeb r0, [c]
    =>  0x0028 <main+40>  01 00 00 00  halt
    > continue
    Halted after 10 instructions.
    =>  0x0028 <main+40>  01 00 00 00  halt
    > breaks
    watch 0x002d <b> (2 bytes): 2 hits
    """)
}

test "a watchpoint's condition sees the state after the write, in each run" with scenarios {
  expect_session(counter, """
    > watch count hit 2 if [count] % 2 == 0
    Set the watchpoint at 0x0014 <count> (2 bytes) from hit 2 if [count] % 2 == 0.
    > continue
    Watchpoint at 0x0014 <count>, hit 2.
    The word at 0x0014 <count> went from 3 to 4.
    Written by 0x0008 <save>: store r1, [count]
    =>  0x000c <test>  42 12 04 00  blt r1, r2, loop
    > step 100
    Watchpoint at 0x0014 <count>, hit 3.
    The word at 0x0014 <count> went from 5 to 6.
    Written by 0x0008 <save>: store r1, [count]
    =>  0x000c <test>  42 12 04 00  blt r1, r2, loop
    > breaks
    watch 0x0014 <count> (2 bytes) from hit 2 if [count] % 2 == 0: 3 hits
    > restart
    =>  0x0000 <main>  10 20 06 00  mov r2, 6
    > breaks
    watch 0x0014 <count> (2 bytes) from hit 2 if [count] % 2 == 0: 0 hits
    > next 100
    Watchpoint at 0x0014 <count>, hit 2.
    The word at 0x0014 <count> went from 3 to 4.
    Written by 0x0008 <save>: store r1, [count]
    =>  0x000c <test>  42 12 04 00  blt r1, r2, loop
    > watch count 1 if pc == test && 1 / (6 - r1)
    Replaced the watchpoint at 0x0014 <count> (1 byte) if pc == test && 1 / (6 - r1).
    > continue
    Watchpoint at 0x0014 <count>, hit 1.
    The word at 0x0014 <count> went from 4 to 5.
    Written by 0x0008 <save>: store r1, [count]
    =>  0x000c <test>  42 12 04 00  blt r1, r2, loop
    > continue
    Watchpoint at 0x0014 <count>, whose condition failed: division by zero.
    The word at 0x0014 <count> went from 5 to 6.
    Written by 0x0008 <save>: store r1, [count]
    =>  0x000c <test>  42 12 04 00  blt r1, r2, loop
    > continue
    Halted after 19 instructions.
    =>  0x0010 <test+4>  01 00 00 00  halt
    > breaks
    watch 0x0014 <count> (1 byte) if pc == test && 1 / (6 - r1): 1 hit
    """)
}

test "a write's watchpoints and the next instruction's breakpoint are counted in one command"
    with scenarios {
  expect_session(counter, """
    > break save
    Set the breakpoint at 0x0008 <save>.
    > break test hit 2
    Set the breakpoint at 0x000c <test> from hit 2.
    > watch count
    Set the watchpoint at 0x0014 <count> (2 bytes).
    > continue
    Breakpoint, hit 1.
    =>* 0x0008 <save>  22 10 14 00  store r1, [count]
    > continue
    Watchpoint at 0x0014 <count>, hit 1.
    The word at 0x0014 <count> went from 0 to 1.
    Written by 0x0008 <save>: store r1, [count]
    =>* 0x000c <test>  42 12 04 00  blt r1, r2, loop
    > continue
    Breakpoint, hit 2.
    =>* 0x0008 <save>  22 10 14 00  store r1, [count]
    > step
    Watchpoint at 0x0014 <count>, hit 2.
    The word at 0x0014 <count> went from 1 to 2.
    Written by 0x0008 <save>: store r1, [count]
    Breakpoint, hit 2.
    =>* 0x000c <test>  42 12 04 00  blt r1, r2, loop
    > breaks
    0x0008 <save>: 2 hits
    0x000c <test> from hit 2: 2 hits
    watch 0x0014 <count> (2 bytes): 2 hits
    > delete save
    Removed the breakpoint at 0x0008 <save>.
    > list main 5
        0x0000 <main>    10 20 06 00  mov r2, 6
        0x0004 <loop>    11 10 01 00  add r1, 1
        0x0008 <save>    22 10 14 00  store r1, [count]
    =>* 0x000c <test>    42 12 04 00  blt r1, r2, loop
        0x0010 <test+4>  01 00 00 00  halt
    > continue
    Watchpoint at 0x0014 <count>, hit 3.
    The word at 0x0014 <count> went from 2 to 3.
    Written by 0x0008 <save>: store r1, [count]
    Breakpoint, hit 3.
    =>* 0x000c <test>  42 12 04 00  blt r1, r2, loop
    > unwatch count
    Removed the watchpoint at 0x0014 <count>.
    > continue
    Breakpoint, hit 4.
    =>* 0x000c <test>  42 12 04 00  blt r1, r2, loop
    > watch count
    Set the watchpoint at 0x0014 <count> (2 bytes).
    > clear
    Removed 1 breakpoint and 1 watchpoint.
    > mem 0 22
    0x0000  10 20 06 00 11 10 01 00 22 10 14 00 42 12 04 00  . ......"...B...
    0x0010  01 00 00 00 04 00                                ......
    > continue
    Halted after 19 instructions.
    =>  0x0010 <test+4>  01 00 00 00  halt
    """)
}

test "a watchpoint stops a step over a call or out of one, and may be on the stack" with scenarios {
  source = """
    main: mov r1, 3
    call down
    halt
    down: beq r1, r0, done
    push r1
    sub r1, 1
    again: call down
    pop r1
    store r1, [last]
    done: ret
    .data
    last: .word 0
    """

  expect_session(source, """
    > step 5
    =>  0x0018 <again>  31 00 0c 00  call down
    > watch sp-4
    Set the watchpoint at 0xfffa (2 bytes).
    > next
    Watchpoint at 0xfffa, hit 1.
    The word at 0xfffa went from 0 to 1.
    Written by 0x0010 <down+4>: push r1
    =>  0x0014 <down+8>  12 10 01 00  sub r1, 1
    > calls
    at 0x0014 <down+8>
    called from 0x0018 <again>
    called from 0x0018 <again>
    called from 0x0004 <main+4>
    > watch last if r1 == 3
    Set the watchpoint at 0x0028 <last> (2 bytes) if r1 == 3.
    > step
    =>  0x0018 <again>  31 00 0c 00  call down
    > next
    =>  0x001c <again+4>  25 10 00 00  pop r1
    > finish
    =>  0x001c <again+4>  25 10 00 00  pop r1
    > finish
    =>  0x001c <again+4>  25 10 00 00  pop r1
    > finish
    Watchpoint at 0x0028 <last>, hit 1.
    The word at 0x0028 <last> went from 2 to 3.
    Written by 0x0020 <again+8>: store r1, [last]
    =>  0x0024 <done>  32 00 00 00  ret
    > breaks
    watch 0x0028 <last> (2 bytes) if r1 == 3: 1 hit
    watch 0xfffa (2 bytes): 1 hit
    > continue
    Halted after 25 instructions.
    =>  0x0008 <main+8>  01 00 00 00  halt
    """)
}

test "overlapping watchpoints each stop the program, before its own trap or a fault"
    with scenarios {
  source = """
    main: putc 'a'
    mov r1, -2
    store r1, [pair]
    trap
    storeb r1, [pair+1]
    .data
    pair: .word 7, 8
    """

  expect_session(source, """
    > watch pair+1 1
    Set the watchpoint at 0x0015 <pair+1> (1 byte).
    > watch pair 4
    Set the watchpoint at 0x0014 <pair> (4 bytes).
    > watch pair+2
    Set the watchpoint at 0x0016 <pair+2> (2 bytes).
    > continue
    a
    Watchpoint at 0x0014 <pair>, hit 1.
    Watchpoint at 0x0015 <pair+1>, hit 1.
    The word at 0x0014 <pair> went from 7 to 65534.
    Written by 0x0008 <main+8>: store r1, [pair]
    Stopped at the program's own trap.
    =>  0x000c <main+12>  cc 00 00 00  trap
    > continue
    Watchpoint at 0x0014 <pair>, hit 2.
    Watchpoint at 0x0015 <pair+1>, hit 2.
    The byte at 0x0015 <pair+1> went from 255 to 254.
    Written by 0x0010 <main+16>: storeb r1, [0x0015]
    Fault: ran off the end of the code.
    =>  0x0014 <pair>
    > continue
    Fault: ran off the end of the code.
    =>  0x0014 <pair>
    > breaks
    watch 0x0014 <pair> (4 bytes): 2 hits
    watch 0x0015 <pair+1> (1 byte): 2 hits
    watch 0x0016 <pair+2> (2 bytes): 0 hits
    > clear
    Removed 0 breakpoints and 3 watchpoints.
    > breaks
    No breakpoints.
    """)
}

test "a write that faults isn't a change, and all of the data can be watched" with scenarios {
  source = """
    main: mov r1, 0x0101
    storeb r1, [0xffff]
    store r0, [0xffff]
    halt
    .data
    top: .byte 0
    """

  result = debug_with(source, [
    "watch top-1", "watch 0xffff", "watch top 65521", "unwatch top", "breaks", "watch top 65520",
    "delete top", "unwatch top+1", "continue", "continue", "breaks",
  ])
  expect result.exit_code == 1
    and result.stdout.lines() == [
      "No breakpoints.",
      "Set the watchpoint at 0x0010 <top> (65,520 bytes).",
      "Watchpoint at 0x0010 <top>, hit 1.",
      "The byte at 0xffff went from 0 to 1.",
      "Written by 0x0004 <main+4>: storeb r1, [0xffff]",
      "=>  0x0008 <main+8>  22 00 ff ff  store r0, [0xffff]",
      "Fault: access outside the data, at 0xffff.",
      "=>  0x0008 <main+8>  22 00 ff ff  store r0, [0xffff]",
      "watch 0x0010 <top> (65,520 bytes): 1 hit",
    ]
}

test "a watchpoint counts every hit of a loop that fills memory" with scenarios {
  source = """
    main: mov r3, 20
    mov r4, 30000
    outer: mov r1, 0
    wipe: storeb r2, [r1+flags]
    add r1, 1
    bne r1, r4, wipe
    add r2, 1
    blt r2, r3, outer
    halt
    .data
    flags: .zero 1
    """

  expect_session(source, """
    > watch flags 30000 hit 555555
    Set the watchpoint at 0x0024 <flags> (30,000 bytes) from hit 555555.
    > continue
    Watchpoint at 0x0024 <flags>, hit 555555.
    The byte at 0x3ce6 went from 18 to 19.
    Written by 0x000c <wipe>: storeb r2, [r1+36]
    =>  0x0010 <wipe+4>  11 10 01 00  add r1, 1
    > regs
    r0  0x0000 0       r1  0x3cc2 15554   r2  0x0013 19      r3  0x0014 20
    r4  0x7530 30000   r5  0x0000 0       r6  0x0000 0       r7  0x0000 0
    r8  0x0000 0       r9  0x0000 0       r10 0x0000 0       r11 0x0000 0
    r12 0x0000 0       r13 0x0000 0       r14 0x0000 0       sp  0x0000 0
    pc  0x0010 <wipe+4>, depth 0, 1756723 executed
    > watch flags+29999 1
    Set the watchpoint at 0x7553 (1 byte).
    > unwatch flags
    Removed the watchpoint at 0x0024 <flags>.
    > continue
    Watchpoint at 0x7553, hit 1.
    The byte at 0x7553 went from 18 to 19.
    Written by 0x000c <wipe>: storeb r2, [r1+36]
    =>  0x0010 <wipe+4>  11 10 01 00  add r1, 1
    > continue
    Halted after 1,800,062 instructions.
    =>  0x0020 <wipe+20>  01 00 00 00  halt
    > continue
    Halted after 1,800,062 instructions.
    =>  0x0020 <wipe+20>  01 00 00 00  halt
    """)
}

const count_to_three = """
  main: mov r2, 3
  loop: add r1, 1
  putn r1
  test: blt r1, r2, loop
  after: store r1, [count]
  putc '!'
  done: halt
  .data
  count: .word 0
  """

test "until runs past a loop, stops before a halt, and then reports the halt again" with scenarios {
  expect_session(count_to_three, """
    > until after
    123
    =>  0x0010 <after>  22 10 1c 00  store r1, [count]
    > print r1
    3 (0x0003)
    > print [count]
    0 (0x0000)
    > u done
    !
    =>  0x0018 <done>  01 00 00 00  halt
    > continue
    Halted after 12 instructions.
    =>  0x0018 <done>  01 00 00 00  halt
    > until loop
    Halted after 12 instructions.
    =>  0x0018 <done>  01 00 00 00  halt
    """)
}

test "until pc goes once round a loop, and an address that never comes is like continue"
    with scenarios {
  expect_session(count_to_three, """
    > until test
    1
    =>  0x000c <test>  42 12 04 00  blt r1, r2, loop
    > until pc
    2
    =>  0x000c <test>  42 12 04 00  blt r1, r2, loop
    > print r1
    2 (0x0002)
    > until pc+4
    3
    =>  0x0010 <after>  22 10 1c 00  store r1, [count]
    > until loop
    !
    Halted after 12 instructions.
    =>  0x0018 <done>  01 00 00 00  halt
    """)
}

test "until stops at any depth of calls" with scenarios {
  source = """
    main: mov r1, 2
    call down
    back: putn r2
    halt
    down: beq r1, r0, out
    sub r1, 1
    call down
    up: add r2, 5
    out: ret
    """

  expect_session(source, """
    > until up
    =>  0x001c <up>  11 20 05 00  add r2, 5
    > print depth
    2 (0x0002)
    > until up
    =>  0x001c <up>  11 20 05 00  add r2, 5
    > print depth
    1 (0x0001)
    > until back
    =>  0x0008 <back>  51 02 00 00  putn r2
    > print r2
    10 (0x000a)
    """)
}

test "a breakpoint on the way stops until, which is then forgotten" with scenarios {
  expect_session(count_to_three, """
    > break test if r1 == 2
    Set the breakpoint at 0x000c <test> if r1 == 2.
    > until after
    12
    Breakpoint, hit 1.
    =>* 0x000c <test>  42 12 04 00  blt r1, r2, loop
    > continue
    3!
    Halted after 12 instructions.
    =>  0x0018 <done>  01 00 00 00  halt
    """)
}

test "a trap, a watchpoint or a fault on the way stops until" with scenarios {
  source = """
    main: mov r1, 7
    trap
    store r1, [count]
    mov r2, 0
    split: div r1, r2
    goal: halt
    .data
    count: .word 0
    """

  expect_session(source, """
    > watch count
    Set the watchpoint at 0x0018 <count> (2 bytes).
    > until goal
    Stopped at the program's own trap.
    =>  0x0004 <main+4>  cc 00 00 00  trap
    > until goal
    Watchpoint at 0x0018 <count>, hit 1.
    The word at 0x0018 <count> went from 0 to 7.
    Written by 0x0008 <main+8>: store r1, [count]
    =>  0x000c <main+12>  10 20 00 00  mov r2, 0
    > until goal
    Fault: division by zero.
    =>  0x0010 <split>  14 12 00 00  div r1, r2
    > until goal
    Fault: division by zero.
    =>  0x0010 <split>  14 12 00 00  div r1, r2
    """)
}

test "starting isn't the arrival that until waits for" with scenarios {
  source = """
    main: add r1, 1
    mov r2, 2
    blt r1, r2, main
    halt
    """

  expect_session(source, """
    > until main
    =>  0x0000 <main>  11 10 01 00  add r1, 1
    > print r1
    1 (0x0001)
    > until main
    Halted after 6 instructions.
    =>  0x000c <main+12>  01 00 00 00  halt
    > restart
    =>  0x0000 <main>  11 10 01 00  add r1, 1
    > until 0
    =>  0x0000 <main>  11 10 01 00  add r1, 1
    > print r1
    1 (0x0001)
    """)
}

test "what would stop continue at until's own address gives its usual reply" with scenarios {
  source = """
    main: mov r1, 7
    store r1, [count]
    wrote: mov r2, 1
    own: trap
    marked: halt
    .data
    count: .word 0
    """

  expect_session(source, """
    > break main
    Set the breakpoint at 0x0000 <main>.
    > break marked
    Set the breakpoint at 0x0010 <marked>.
    > watch count
    Set the watchpoint at 0x0014 <count> (2 bytes).
    > until wrote
    Breakpoint, hit 1.
    =>* 0x0000 <main>  10 10 07 00  mov r1, 7
    > until wrote
    Watchpoint at 0x0014 <count>, hit 1.
    The word at 0x0014 <count> went from 0 to 7.
    Written by 0x0004 <main+4>: store r1, [count]
    =>  0x0008 <wrote>  10 20 01 00  mov r2, 1
    > until own
    Stopped at the program's own trap.
    =>  0x000c <own>  cc 00 00 00  trap
    > until marked
    Breakpoint, hit 1.
    =>* 0x0010 <marked>  01 00 00 00  halt
    """)
}

test "until is refused unless it has just the address of an instruction" with scenarios {
  result = debug_with(count_to_three, [
    "until",
    "until loop+1",
    "until count",
    "until 4/r0",
    "until nowhere",
    "until after if r1 == 3",
    "until after hit 2",
    "until after 2",
    "print pc",
    "until loop",
  ])
  expect result.exit_code == 1
    and result.stdout == "0 (0x0000)\n=>  0x0004 <loop>  11 10 01 00  add r1, 1\n"
  expect result.stderr.lines() == [
    "error: expected a value",
    "error: no instruction starts at 0x0005",
    "error: no instruction starts at 0x001c",
    "error: division by zero",
    "error: nowhere isn't a register or a label",
    "error: unexpected `if r1 == 3`",
    "error: unexpected `hit 2`",
    "error: unexpected `2`",
    "pipdb: refused 8 commands",
  ]
}

// Each call fills memory in a loop that starts at its return address.
const filling_recursion = """
  main:   mov r1, 50
          call f
          halt
  f:      mov r2, 0xff00
          beq r1, r0, out
          sub r1, 1
  site:   call f
  fill:   storeb r3, [r2]
          add r2, 1
          bne r2, r0, fill
          mov r2, 0xff00
          add r3, 1
  out:    ret
  """

test "next steps over a recursive call that a loop comes straight after" with scenarios {
  expect_session(filling_recursion, """
    > until site
    =>  0x0018 <site>  31 00 0c 00  call f
    > next
    =>  0x001c <fill>  23 32 00 00  storeb r3, [r2]
    > print depth
    1 (0x0001)
    > print r3
    49 (0x0031)
    > mem 0xfffc 4
    0xfffc  30 30 30 30                                      0000
    > continue
    Halted after 38,755 instructions.
    =>  0x0008 <main+8>  01 00 00 00  halt
    """)
}

test "a condition sees the whole depth while a call is stepped out of" with scenarios {
  expect_session(filling_recursion, """
    > until site
    =>  0x0018 <site>  31 00 0c 00  call f
    > step
    =>  0x000c <f>  10 20 00 ff  mov r2, 0xff00
    > break fill if depth == 3 && r2 == 0xff10
    Set the breakpoint at 0x001c <fill> if depth == 3 && r2 == 0xff10.
    > finish
    Breakpoint, hit 1.
    =>* 0x001c <fill>  23 32 00 00  storeb r3, [r2]
    > mem 0xff0e 4
    0xff0e  2f 2f 2e 2e                                      //..
    > finish
    =>* 0x001c <fill>  23 32 00 00  storeb r3, [r2]
    > print depth
    2 (0x0002)
    > print r3
    48 (0x0030)
    > breaks
    0x001c <fill> if depth == 3 && r2 == 0xff10: 1 hit
    """)
}

test "a breakpoint at the return address counts every lap inside a next" with scenarios {
  expect_session(filling_recursion, """
    > until site
    =>  0x0018 <site>  31 00 0c 00  call f
    > break fill hit 20000
    Set the breakpoint at 0x001c <fill> from hit 20000.
    > next
    =>* 0x001c <fill>  23 32 00 00  storeb r3, [r2]
    > print depth
    1 (0x0001)
    > breaks
    0x001c <fill> from hit 20000: 12,545 hits
    """)
}

const filling_loop = """
  main:   mov r2, 0xff00
  fill:   storeb r1, [r2]
          add r2, 1
          bne r2, r0, fill
          add r1, 1
          jmp main
  """

test "step N is exact in a program that's mostly never reached" with scenarios {
  source = filling_loop + "\nhalt".repeat(200)
  expect_session(source, """
    > step 1000
    =>  0x0004 <fill>  23 12 00 00  storeb r1, [r2]
    > step 1000
    =>  0x0008 <fill+4>  11 20 01 00  add r2, 1
    > step 1000
    =>  0x000c <fill+8>  41 20 04 00  bne r2, r0, fill
    > print r1
    3 (0x0003)
    > print r2
    65509 (0xffe5, signed -27)
    > mem 0xffe2 4
    0xffe2  03 03 03 02                                      ....
    """)
}

test "LF, CR LF and a lone CR each end a line of source" with scenarios {
  expect run_on("putn 1 ; hi\rputn 2\nputn 3\r\nputc 10\rhalt\r", "run")
    == CommandResult { stdout: "123\n" }
  expect run_on("; first\rputn 1\r\n\rputn 2\nbogus\rhalt\r", "run")
    == refused(2, "p.s:5: bogus isn't an instruction")
  expect run_on("halt\n.data\n.text \"a\rb\"\n", "run")
    == refused(2, "p.s:3: the quote isn't closed")
}

test "help lists every command" with scenarios {
  expect_session(fib_source, """
    > help
    b  break ADDR [hit N] [if COND]      stop at ADDR when COND holds, from the Nth time on
    d  delete ADDR                       remove a breakpoint
    w  watch ADDR [N] [hit K] [if COND]  stop when any of N bytes at ADDR changes
       unwatch ADDR                      remove a watchpoint
       clear                             remove all breakpoints and watchpoints
       breaks                            list them, with their hits
    c  continue                          run until something stops the program
    s  step [N]                          run one instruction, or N
    n  next [N]                          the same, but step over calls
    f  finish                            step out of the current call
    u  until ADDR                        run until the program next comes to ADDR
       restart                           start again, with the same breakpoints and watchpoints
    r  regs                              show the registers
    x  mem ADDR [N]                      show N bytes of memory
    l  list [ADDR [N]]                   decode N instructions
    bt calls [N]                         show the innermost N calls
    p  print EXPR                        show a value
    h  help                              show this
    q  quit                              leave the debugger

    ADDR, COND and EXPR are made of numbers, labels, r0 to r14, sp, pc, depth, [ADDR] for
    a word and byte[ADDR], with + - * / % << >> & | ^ == != < <= > >= && || ! and brackets.
    Comparisons are unsigned. The signed ones are s< s<= s> s>=.
    """)
}

// These take more than two time slices.
const long_wait = "mov r3, 20\nwait: add r4, 1\nbne r4, r0, wait\nsub r3, 1\nbne r3, r0, wait"

test "output from before a pause arrives whole, with or without the debugger" with scenarios {
  counting = "main: putn r1\nputc 32\nadd r1, 1\nmov r2, 0x04b0\nblt r1, r2, main"
  source = "{counting}\n{long_wait}\nputc 46\nputc 10\nhalt\n"
  numbers = List.filled_by(1200, number => "{number} ").join("")
  expect run_on(source, "run") == CommandResult { stdout: "{numbers}.\n" }
  expect_session(source, """
    > continue
    {numbers}.
    Halted after 2,627,483 instructions.
    =>  0x0030 <wait+24>  01 00 00 00  halt
    """)
}

test "a line that the program left unfinished long ago is ended" with scenarios {
  source = "main: putc 104\nputc 105\n{long_wait}\nhalt\n"
  expect_session(source, """
    > continue
    hi
    Halted after 2,621,483 instructions.
    =>  0x001c <wait+16>  01 00 00 00  halt
    """)
}

test "a script carries on past a refused command, and then fails" with scenarios {
  result =
    debug_with(fib_source, ["b fib+1", "b banner", "d fib", "finish", "p 1/0", "fly", "breaks"])
  expect result.exit_code == 1 and result.stdout == "No breakpoints.\n"
  expect result.stderr.lines() == [
    "error: no instruction starts at 0x001d",
    "error: no instruction starts at 0x0064",
    "error: there's no breakpoint at 0x001c <fib>",
    "error: there's no call to step out of",
    "error: division by zero",
    "error: fly isn't a command; try help",
    "pipdb: refused 6 commands",
  ]
}

test "a script may have a byte-order mark, CR LF and no last line ending" with scenarios {
  result = run_on(fib_source, "debug", "\u{feff}p 1\r\np 2\r\np '\r\np 3")
  expect result.stdout.lines() == ["1 (0x0001)", "2 (0x0002)", "3 (0x0003)"]
  expect result.stderr.lines()[0] == "error: the quote isn't closed"
}

test "the largest counts show all that there is" with scenarios {
  most = Int.max_value()
  result = debug_with(fib_source, ["x 0xffe0 {most}", "l end {most}", "bt {most}", "s {most}"])
  expect result.exit_code == 0 and result.stdout.lines().size == 2 + 1 + 1 + 3
}

// Checks all that's printed for a random script. The file holds the program.
fn expect_plain_replies(edit rng: random.Rng, file: [u8], program: Program) {
  transcript = random_transcript(edit rng, program)
  count = transcript.refusals.size
  var stderr = transcript.refusals.map(message => "error: {message}\n").join("")
  if count > 0 {
    stderr.add("pipdb: refused {count.with_noun("command", "commands")}\n")
  }

  expect run_on(file, "debug", transcript.typed)
    == CommandResult { exit_code: min(count, 1), stdout: transcript.printed, stderr }
}

test "a random script gets the plain debugger's replies, on a long program" (seed: u32)
    with scenarios {
  var rng = random.new(seed)
  source = long_source(edit rng)
  expect_plain_replies(edit rng, source, assembler.assemble(source))
}

test "a random script gets the plain debugger's replies, on random instructions" (seed: u32)
    with scenarios {
  var rng = random.new(seed)
  program = Program { image: random_image(edit rng), labels: Labels.new() }
  expect_plain_replies(edit rng, program.image.encode(), program)
}

test "a random script gets the plain debugger's replies, at high addresses" with scenarios {
  padding = each(8000, 15_000)  // The first puts the code on both sides of 0x8000.
  var rng = random.new(padding + each(0..3))
  source = long_source(edit rng, padding)
  expect_plain_replies(edit rng, source, assembler.assemble(source))
}
