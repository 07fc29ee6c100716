// Starting a run, which is an arrival at address 0.
import server/scenarios
import ../main { debug_with, expect_session }

const three_laps = "main: add r1, 1\nmov r2, 3\nblt r1, r2, main\nhalt\n"

test "starting is an arrival at the first instruction, in each run" with scenarios {
  expect_session(three_laps, """
    > break main
    Set the breakpoint at 0x0000 <main>.
    > continue
    Breakpoint, hit 1.
    =>* 0x0000 <main>  11 10 01 00  add r1, 1
    > print r1
    0 (0x0000)
    > continue
    Breakpoint, hit 2.
    =>* 0x0000 <main>  11 10 01 00  add r1, 1
    > print r1
    1 (0x0001)
    > restart
    =>* 0x0000 <main>  11 10 01 00  add r1, 1
    > breaks
    0x0000 <main>: 0 hits
    > continue
    Breakpoint, hit 1.
    =>* 0x0000 <main>  11 10 01 00  add r1, 1
    > breaks
    0x0000 <main>: 1 hit
    """)
}

test "starting counts towards a hit number, and isn't a step" with scenarios {
  expect_session(three_laps, """
    > break main hit 3
    Set the breakpoint at 0x0000 <main> from hit 3.
    > step
    =>  0x0004 <main+4>  10 20 03 00  mov r2, 3
    > breaks
    0x0000 <main> from hit 3: 1 hit
    > continue
    Breakpoint, hit 3.
    =>* 0x0000 <main>  11 10 01 00  add r1, 1
    > print r1
    2 (0x0002)
    > continue
    Halted after 9 instructions.
    =>  0x000c <main+12>  01 00 00 00  halt
    > breaks
    0x0000 <main> from hit 3: 3 hits
    """)
}

test "a refused command doesn't use up the start, where a condition may fail" with scenarios {
  commands = ["break main if 6 / r1 == 3", "finish", "next 2", "breaks", "continue", "print r1"]
  result = debug_with(three_laps, commands)
  expect result.exit_code == 1
    and result.stdout.lines() == [
      "Set the breakpoint at 0x0000 <main> if 6 / r1 == 3.",
      "Breakpoint, whose condition failed: division by zero.",
      "=>* 0x0000 <main>  11 10 01 00  add r1, 1",
      "0x0000 <main> if 6 / r1 == 3: 0 hits",
      "Breakpoint, hit 1.",
      "=>* 0x0000 <main>  11 10 01 00  add r1, 1",
      "2 (0x0002)",
    ]
}

test "a run only starts once, even if nothing has run and the breakpoint is new" with scenarios {
  expect_session(three_laps, """
    > break main
    Set the breakpoint at 0x0000 <main>.
    > step 2
    Breakpoint, hit 1.
    =>* 0x0000 <main>  11 10 01 00  add r1, 1
    > break main
    Replaced the breakpoint at 0x0000 <main>.
    > step
    =>  0x0004 <main+4>  10 20 03 00  mov r2, 3
    > breaks
    0x0000 <main>: 0 hits
    > continue
    Breakpoint, hit 1.
    =>* 0x0000 <main>  11 10 01 00  add r1, 1
    > print r1
    1 (0x0001)
    """)
}

test "starting meets the program's own trap" with scenarios {
  source = "main: trap\nputn 7\nhalt\n"
  expect_session(source, """
    > continue
    Stopped at the program's own trap.
    =>  0x0000 <main>  cc 00 00 00  trap
    > continue
    7
    Halted after 2 instructions.
    =>  0x0008 <main+8>  01 00 00 00  halt
    > restart
    =>  0x0000 <main>  cc 00 00 00  trap
    > break main
    Set the breakpoint at 0x0000 <main>.
    > next
    Breakpoint, hit 1.
    =>* 0x0000 <main>  cc 00 00 00  trap
    > next
    =>  0x0004 <main+4>  51 00 07 00  putn 7
    """)
}

test "starting isn't the arrival that until waits for" with scenarios {
  source = """
    main: add r1, 1
    mov r2, 2
    blt r1, r2, main
    halt
    """

  expect_session(source, """
    > until main
    =>  0x0000 <main>  11 10 01 00  add r1, 1
    > print r1
    1 (0x0001)
    > until main
    Halted after 6 instructions.
    =>  0x000c <main+12>  01 00 00 00  halt
    > restart
    =>  0x0000 <main>  11 10 01 00  add r1, 1
    > until 0
    =>  0x0000 <main>  11 10 01 00  add r1, 1
    > print r1
    1 (0x0001)
    """)
}
