// `until`. What it does as a run starts is in starting.tests.
import server/scenarios
import ../main { debug_with, expect_session }

const count_to_three = """
  main: mov r2, 3
  loop: add r1, 1
  putn r1
  test: blt r1, r2, loop
  after: store r1, [count]
  putc '!'
  done: halt
  .data
  count: .word 0
  """

test "until runs past a loop, stops before a halt, and then reports the halt again" with scenarios {
  expect_session(count_to_three, """
    > until after
    123
    =>  0x0010 <after>  22 10 1c 00  store r1, [count]
    > print r1
    3 (0x0003)
    > print [count]
    0 (0x0000)
    > u done
    !
    =>  0x0018 <done>  01 00 00 00  halt
    > continue
    Halted after 12 instructions.
    =>  0x0018 <done>  01 00 00 00  halt
    > until loop
    Halted after 12 instructions.
    =>  0x0018 <done>  01 00 00 00  halt
    """)
}

test "until pc goes once round a loop, and an address that never comes is like continue"
    with scenarios {
  expect_session(count_to_three, """
    > until test
    1
    =>  0x000c <test>  42 12 04 00  blt r1, r2, loop
    > until pc
    2
    =>  0x000c <test>  42 12 04 00  blt r1, r2, loop
    > print r1
    2 (0x0002)
    > until pc+4
    3
    =>  0x0010 <after>  22 10 1c 00  store r1, [count]
    > until loop
    !
    Halted after 12 instructions.
    =>  0x0018 <done>  01 00 00 00  halt
    """)
}

test "until stops at any depth of calls" with scenarios {
  source = """
    main: mov r1, 2
    call down
    back: putn r2
    halt
    down: beq r1, r0, out
    sub r1, 1
    call down
    up: add r2, 5
    out: ret
    """

  expect_session(source, """
    > until up
    =>  0x001c <up>  11 20 05 00  add r2, 5
    > print depth
    2 (0x0002)
    > until up
    =>  0x001c <up>  11 20 05 00  add r2, 5
    > print depth
    1 (0x0001)
    > until back
    =>  0x0008 <back>  51 02 00 00  putn r2
    > print r2
    10 (0x000a)
    """)
}

test "a breakpoint on the way stops until, which is then forgotten" with scenarios {
  expect_session(count_to_three, """
    > break test if r1 == 2
    Set the breakpoint at 0x000c <test> if r1 == 2.
    > until after
    12
    Breakpoint, hit 1.
    =>* 0x000c <test>  42 12 04 00  blt r1, r2, loop
    > continue
    3!
    Halted after 12 instructions.
    =>  0x0018 <done>  01 00 00 00  halt
    """)
}

test "a trap, a watchpoint or a fault on the way stops until" with scenarios {
  source = """
    main: mov r1, 7
    trap
    store r1, [count]
    mov r2, 0
    split: div r1, r2
    goal: halt
    .data
    count: .word 0
    """

  expect_session(source, """
    > watch count
    Set the watchpoint at 0x0018 <count> (2 bytes).
    > until goal
    Stopped at the program's own trap.
    =>  0x0004 <main+4>  cc 00 00 00  trap
    > until goal
    Watchpoint at 0x0018 <count>, hit 1.
    The word at 0x0018 <count> went from 0 to 7.
    Written by 0x0008 <main+8>: store r1, [count]
    =>  0x000c <main+12>  10 20 00 00  mov r2, 0
    > until goal
    Fault: division by zero.
    =>  0x0010 <split>  14 12 00 00  div r1, r2
    > until goal
    Fault: division by zero.
    =>  0x0010 <split>  14 12 00 00  div r1, r2
    """)
}

test "what would stop continue at until's own address gives its usual reply" with scenarios {
  source = """
    main: mov r1, 7
    store r1, [count]
    wrote: mov r2, 1
    own: trap
    marked: halt
    .data
    count: .word 0
    """

  expect_session(source, """
    > break main
    Set the breakpoint at 0x0000 <main>.
    > break marked
    Set the breakpoint at 0x0010 <marked>.
    > watch count
    Set the watchpoint at 0x0014 <count> (2 bytes).
    > until wrote
    Breakpoint, hit 1.
    =>* 0x0000 <main>  10 10 07 00  mov r1, 7
    > until wrote
    Watchpoint at 0x0014 <count>, hit 1.
    The word at 0x0014 <count> went from 0 to 7.
    Written by 0x0004 <main+4>: store r1, [count]
    =>  0x0008 <wrote>  10 20 01 00  mov r2, 1
    > until own
    Stopped at the program's own trap.
    =>  0x000c <own>  cc 00 00 00  trap
    > until marked
    Breakpoint, hit 1.
    =>* 0x0010 <marked>  01 00 00 00  halt
    """)
}

test "until is refused unless it has just the address of an instruction" with scenarios {
  result = debug_with(count_to_three, [
    "until",
    "until loop+1",
    "until count",
    "until 4/r0",
    "until nowhere",
    "until after if r1 == 3",
    "until after hit 2",
    "until after 2",
    "print pc",
    "until loop",
  ])
  expect result.exit_code == 1
    and result.stdout == "0 (0x0000)\n=>  0x0004 <loop>  11 10 01 00  add r1, 1\n"
  expect result.stderr.lines() == [
    "error: expected a value",
    "error: no instruction starts at 0x0005",
    "error: no instruction starts at 0x001c",
    "error: division by zero",
    "error: nowhere isn't a register or a label",
    "error: unexpected `if r1 == 3`",
    "error: unexpected `hit 2`",
    "error: unexpected `2`",
    "pipdb: refused 8 commands",
  ]
}
