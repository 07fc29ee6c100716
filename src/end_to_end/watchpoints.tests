// Watchpoints, and how they stop each way of resuming but `until`, which is in until.tests.
import server/scenarios
import ../main { debug_with, expect_session }

const counter = """
  main: mov r2, 6
  loop: add r1, 1
  save: store r1, [count]
  test: blt r1, r2, loop
  halt
  .data
  count: .word 0
  """

test "watchpoints are set, replaced, listed and removed" with scenarios {
  expect_session(counter, """
    > watch count+2 1 hit 1000 if r1
    Set the watchpoint at 0x0016 (1 byte) from hit 1000 if r1.
    > w count+1
    Set the watchpoint at 0x0015 <count+1> (2 bytes).
    > w count+1 2000
    Replaced the watchpoint at 0x0015 <count+1> (2,000 bytes).
    > break test
    Set the breakpoint at 0x000c <test>.
    > breaks
    0x000c <test>: 0 hits
    watch 0x0015 <count+1> (2,000 bytes): 0 hits
    watch 0x0016 (1 byte) from hit 1000 if r1: 0 hits
    > unwatch count+2
    Removed the watchpoint at 0x0016.
    > clear
    Removed 1 breakpoint and 1 watchpoint.
    > clear
    Removed 0 breakpoints.
    > breaks
    No breakpoints.
    """)
}

test "only the data can be watched, and only a watchpoint's start removes it" with scenarios {
  outside = each("w count-1", "w 0xffff", "w count 65517", "w count 0x7fffffffffffffff")
  result = debug_with(counter, [
    outside,
    "w count 65516",
    "unwatch count+1",
    "delete count",
    "unwatch count",
    "unwatch count",
  ])
  expect result.exit_code == 1
    and result.stdout.lines() == [
      "Set the watchpoint at 0x0014 <count> (65,516 bytes).",
      "Removed the watchpoint at 0x0014 <count>.",
    ]
  expect result.stderr.lines() == [
    "error: only the data can be watched, from 0x0014 to 0xffff",
    "error: no watchpoint starts at 0x0015 <count+1>",
    "error: there's no breakpoint at 0x0014 <count>",
    "error: no watchpoint starts at 0x0014 <count>",
    "pipdb: refused 4 commands",
  ]
}

test "a watchpoint finds the write that runs off the end of a buffer" with scenarios {
  source = """
    main: mov r1, buf
    mov r2, buf+1000
    mov r3, '-'
    fill: storeb r3, [r1]
    add r1, 1
    bge r2, r1, fill
    load r4, [limit]
    putn r4
    halt
    .data
    buf: .zero 1000
    limit: .word 300
    """

  expect_session(source, """
    > watch limit
    Set the watchpoint at 0x040c <limit> (2 bytes).
    > w buf+500 100 hit 100
    Set the watchpoint at 0x0218 <buf+500> (100 bytes) from hit 100.
    > continue
    Watchpoint at 0x0218 <buf+500>, hit 100.
    The byte at 0x027b <buf+599> went from 0 to 45.
    Written by 0x000c <fill>: storeb r3, [r1]
    =>  0x0010 <fill+4>  11 10 01 00  add r1, 1
    > continue
    Watchpoint at 0x040c <limit>, hit 1.
    The byte at 0x040c <limit> went from 44 to 45.
    Written by 0x000c <fill>: storeb r3, [r1]
    =>  0x0010 <fill+4>  11 10 01 00  add r1, 1
    > print r1 - buf
    1000 (0x03e8)
    > continue
    301
    Halted after 3,008 instructions.
    =>  0x0020 <fill+20>  01 00 00 00  halt
    > breaks
    watch 0x0218 <buf+500> (100 bytes) from hit 100: 100 hits
    watch 0x040c <limit> (2 bytes): 1 hit
    """)
}

test "only a write that alters a watched byte is a change" with scenarios {
  source = """
    main: mov r1, 0x0201
    store r1, [b]
    mov r1, 0x01ff
    store r1, [a]
    mov r1, 0x07ff
    store r1, [a]
    storeb r1, [d]
    mov r1, 0x0902
    store r1, [c]
    storeb r0, [c]
    halt
    .data
    a: .byte 0
    b: .byte 1
    c: .byte 2
    d: .byte 3
    """

  expect_session(source, """
    > watch b
    Set the watchpoint at 0x002d <b> (2 bytes).
    > continue
    Watchpoint at 0x002d <b>, hit 1.
    The word at 0x002c <a> went from 511 to 2047.
    Written by 0x0014 <main+20>: store r1, [a]
    =>  0x0018 <main+24>  23 10 2f 00  storeb r1, [d]
    > continue
    Watchpoint at 0x002d <b>, hit 2.
    The byte at 0x002e <c> went from 2 to 0.
    Written by 0x0024 <main+36>: storeb r0, [c]
    =>  0x0028 <main+40>  01 00 00 00  halt
    > continue
    Halted after 10 instructions.
    =>  0x0028 <main+40>  01 00 00 00  halt
    > breaks
    watch 0x002d <b> (2 bytes): 2 hits
    """)
}

test "a write that faults isn't a change, and all of the data can be watched" with scenarios {
  source = """
    main: mov r1, 0x0101
    storeb r1, [0xffff]
    store r0, [0xffff]
    halt
    .data
    top: .byte 0
    """

  result = debug_with(source, [
    "watch top-1", "watch 0xffff", "watch top 65521", "unwatch top", "breaks", "watch top 65520",
    "delete top", "unwatch top+1", "continue", "continue", "breaks",
  ])
  expect result.exit_code == 1
    and result.stdout.lines() == [
      "No breakpoints.",
      "Set the watchpoint at 0x0010 <top> (65,520 bytes).",
      "Watchpoint at 0x0010 <top>, hit 1.",
      "The byte at 0xffff went from 0 to 1.",
      "Written by 0x0004 <main+4>: storeb r1, [0xffff]",
      "=>  0x0008 <main+8>  22 00 ff ff  store r0, [0xffff]",
      "Fault: access outside the data, at 0xffff.",
      "=>  0x0008 <main+8>  22 00 ff ff  store r0, [0xffff]",
      "watch 0x0010 <top> (65,520 bytes): 1 hit",
    ]
}

test "a watchpoint's condition sees the state after the write, in each run" with scenarios {
  expect_session(counter, """
    > watch count hit 2 if [count] % 2 == 0
    Set the watchpoint at 0x0014 <count> (2 bytes) from hit 2 if [count] % 2 == 0.
    > continue
    Watchpoint at 0x0014 <count>, hit 2.
    The word at 0x0014 <count> went from 3 to 4.
    Written by 0x0008 <save>: store r1, [count]
    =>  0x000c <test>  42 12 04 00  blt r1, r2, loop
    > step 100
    Watchpoint at 0x0014 <count>, hit 3.
    The word at 0x0014 <count> went from 5 to 6.
    Written by 0x0008 <save>: store r1, [count]
    =>  0x000c <test>  42 12 04 00  blt r1, r2, loop
    > breaks
    watch 0x0014 <count> (2 bytes) from hit 2 if [count] % 2 == 0: 3 hits
    > restart
    =>  0x0000 <main>  10 20 06 00  mov r2, 6
    > breaks
    watch 0x0014 <count> (2 bytes) from hit 2 if [count] % 2 == 0: 0 hits
    > next 100
    Watchpoint at 0x0014 <count>, hit 2.
    The word at 0x0014 <count> went from 3 to 4.
    Written by 0x0008 <save>: store r1, [count]
    =>  0x000c <test>  42 12 04 00  blt r1, r2, loop
    > watch count 1 if pc == test && 1 / (6 - r1)
    Replaced the watchpoint at 0x0014 <count> (1 byte) if pc == test && 1 / (6 - r1).
    > continue
    Watchpoint at 0x0014 <count>, hit 1.
    The word at 0x0014 <count> went from 4 to 5.
    Written by 0x0008 <save>: store r1, [count]
    =>  0x000c <test>  42 12 04 00  blt r1, r2, loop
    > continue
    Watchpoint at 0x0014 <count>, whose condition failed: division by zero.
    The word at 0x0014 <count> went from 5 to 6.
    Written by 0x0008 <save>: store r1, [count]
    =>  0x000c <test>  42 12 04 00  blt r1, r2, loop
    > continue
    Halted after 19 instructions.
    =>  0x0010 <test+4>  01 00 00 00  halt
    > breaks
    watch 0x0014 <count> (1 byte) if pc == test && 1 / (6 - r1): 1 hit
    """)
}

test "a watchpoint counts every hit of a loop that fills memory" with scenarios {
  source = """
    main: mov r3, 20
    mov r4, 30000
    outer: mov r1, 0
    wipe: storeb r2, [r1+flags]
    add r1, 1
    bne r1, r4, wipe
    add r2, 1
    blt r2, r3, outer
    halt
    .data
    flags: .zero 1
    """

  expect_session(source, """
    > watch flags 30000 hit 555555
    Set the watchpoint at 0x0024 <flags> (30,000 bytes) from hit 555555.
    > continue
    Watchpoint at 0x0024 <flags>, hit 555555.
    The byte at 0x3ce6 went from 18 to 19.
    Written by 0x000c <wipe>: storeb r2, [r1+36]
    =>  0x0010 <wipe+4>  11 10 01 00  add r1, 1
    > regs
    r0  0x0000 0       r1  0x3cc2 15554   r2  0x0013 19      r3  0x0014 20
    r4  0x7530 30000   r5  0x0000 0       r6  0x0000 0       r7  0x0000 0
    r8  0x0000 0       r9  0x0000 0       r10 0x0000 0       r11 0x0000 0
    r12 0x0000 0       r13 0x0000 0       r14 0x0000 0       sp  0x0000 0
    pc  0x0010 <wipe+4>, depth 0, 1756723 executed
    > watch flags+29999 1
    Set the watchpoint at 0x7553 (1 byte).
    > unwatch flags
    Removed the watchpoint at 0x0024 <flags>.
    > continue
    Watchpoint at 0x7553, hit 1.
    The byte at 0x7553 went from 18 to 19.
    Written by 0x000c <wipe>: storeb r2, [r1+36]
    =>  0x0010 <wipe+4>  11 10 01 00  add r1, 1
    > continue
    Halted after 1,800,062 instructions.
    =>  0x0020 <wipe+20>  01 00 00 00  halt
    > continue
    Halted after 1,800,062 instructions.
    =>  0x0020 <wipe+20>  01 00 00 00  halt
    """)
}

test "a write's watchpoints and the next instruction's breakpoint are counted in one command"
    with scenarios {
  expect_session(counter, """
    > break save
    Set the breakpoint at 0x0008 <save>.
    > break test hit 2
    Set the breakpoint at 0x000c <test> from hit 2.
    > watch count
    Set the watchpoint at 0x0014 <count> (2 bytes).
    > continue
    Breakpoint, hit 1.
    =>* 0x0008 <save>  22 10 14 00  store r1, [count]
    > continue
    Watchpoint at 0x0014 <count>, hit 1.
    The word at 0x0014 <count> went from 0 to 1.
    Written by 0x0008 <save>: store r1, [count]
    =>* 0x000c <test>  42 12 04 00  blt r1, r2, loop
    > continue
    Breakpoint, hit 2.
    =>* 0x0008 <save>  22 10 14 00  store r1, [count]
    > step
    Watchpoint at 0x0014 <count>, hit 2.
    The word at 0x0014 <count> went from 1 to 2.
    Written by 0x0008 <save>: store r1, [count]
    Breakpoint, hit 2.
    =>* 0x000c <test>  42 12 04 00  blt r1, r2, loop
    > breaks
    0x0008 <save>: 2 hits
    0x000c <test> from hit 2: 2 hits
    watch 0x0014 <count> (2 bytes): 2 hits
    > delete save
    Removed the breakpoint at 0x0008 <save>.
    > list main 5
        0x0000 <main>    10 20 06 00  mov r2, 6
        0x0004 <loop>    11 10 01 00  add r1, 1
        0x0008 <save>    22 10 14 00  store r1, [count]
    =>* 0x000c <test>    42 12 04 00  blt r1, r2, loop
        0x0010 <test+4>  01 00 00 00  halt
    > continue
    Watchpoint at 0x0014 <count>, hit 3.
    The word at 0x0014 <count> went from 2 to 3.
    Written by 0x0008 <save>: store r1, [count]
    Breakpoint, hit 3.
    =>* 0x000c <test>  42 12 04 00  blt r1, r2, loop
    > unwatch count
    Removed the watchpoint at 0x0014 <count>.
    > continue
    Breakpoint, hit 4.
    =>* 0x000c <test>  42 12 04 00  blt r1, r2, loop
    > watch count
    Set the watchpoint at 0x0014 <count> (2 bytes).
    > clear
    Removed 1 breakpoint and 1 watchpoint.
    > mem 0 22
    0x0000  10 20 06 00 11 10 01 00 22 10 14 00 42 12 04 00  . ......"...B...
    0x0010  01 00 00 00 04 00                                ......
    > continue
    Halted after 19 instructions.
    =>  0x0010 <test+4>  01 00 00 00  halt
    """)
}

test "a watchpoint stops a step over a call or out of one, and may be on the stack" with scenarios {
  source = """
    main: mov r1, 3
    call down
    halt
    down: beq r1, r0, done
    push r1
    sub r1, 1
    again: call down
    pop r1
    store r1, [last]
    done: ret
    .data
    last: .word 0
    """

  expect_session(source, """
    > step 5
    =>  0x0018 <again>  31 00 0c 00  call down
    > watch sp-4
    Set the watchpoint at 0xfffa (2 bytes).
    > next
    Watchpoint at 0xfffa, hit 1.
    The word at 0xfffa went from 0 to 1.
    Written by 0x0010 <down+4>: push r1
    =>  0x0014 <down+8>  12 10 01 00  sub r1, 1
    > calls
    at 0x0014 <down+8>
    called from 0x0018 <again>
    called from 0x0018 <again>
    called from 0x0004 <main+4>
    > watch last if r1 == 3
    Set the watchpoint at 0x0028 <last> (2 bytes) if r1 == 3.
    > step
    =>  0x0018 <again>  31 00 0c 00  call down
    > next
    =>  0x001c <again+4>  25 10 00 00  pop r1
    > finish
    =>  0x001c <again+4>  25 10 00 00  pop r1
    > finish
    =>  0x001c <again+4>  25 10 00 00  pop r1
    > finish
    Watchpoint at 0x0028 <last>, hit 1.
    The word at 0x0028 <last> went from 2 to 3.
    Written by 0x0020 <again+8>: store r1, [last]
    =>  0x0024 <done>  32 00 00 00  ret
    > breaks
    watch 0x0028 <last> (2 bytes) if r1 == 3: 1 hit
    watch 0xfffa (2 bytes): 1 hit
    > continue
    Halted after 25 instructions.
    =>  0x0008 <main+8>  01 00 00 00  halt
    """)
}

test "overlapping watchpoints each stop the program, before its own trap or a fault"
    with scenarios {
  source = """
    main: putc 'a'
    mov r1, -2
    store r1, [pair]
    trap
    storeb r1, [pair+1]
    .data
    pair: .word 7, 8
    """

  expect_session(source, """
    > watch pair+1 1
    Set the watchpoint at 0x0015 <pair+1> (1 byte).
    > watch pair 4
    Set the watchpoint at 0x0014 <pair> (4 bytes).
    > watch pair+2
    Set the watchpoint at 0x0016 <pair+2> (2 bytes).
    > continue
    a
    Watchpoint at 0x0014 <pair>, hit 1.
    Watchpoint at 0x0015 <pair+1>, hit 1.
    The word at 0x0014 <pair> went from 7 to 65534.
    Written by 0x0008 <main+8>: store r1, [pair]
    Stopped at the program's own trap.
    =>  0x000c <main+12>  cc 00 00 00  trap
    > continue
    Watchpoint at 0x0014 <pair>, hit 2.
    Watchpoint at 0x0015 <pair+1>, hit 2.
    The byte at 0x0015 <pair+1> went from 255 to 254.
    Written by 0x0010 <main+16>: storeb r1, [0x0015]
    Fault: ran off the end of the code.
    =>  0x0014 <pair>
    > continue
    Fault: ran off the end of the code.
    =>  0x0014 <pair>
    > breaks
    watch 0x0014 <pair> (4 bytes): 2 hits
    watch 0x0015 <pair+1> (1 byte): 2 hits
    watch 0x0016 <pair+2> (2 bytes): 0 hits
    > clear
    Removed 0 breakpoints and 3 watchpoints.
    > breaks
    No breakpoints.
    """)
}
