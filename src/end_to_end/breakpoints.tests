// Breakpoints, and the other reasons that a program stops.
import server/scenarios
import ../main { expect_session, fib_source }

test "breakpoints are counted, replaced, kept by a restart and removed" with scenarios {
  expect_session(fib_source, """
    > b fib
    Set the breakpoint at 0x001c <fib>.
    > b fib hit 177
    Replaced the breakpoint at 0x001c <fib> from hit 177.
    > n 5
    Breakpoint, hit 177.
    =>* 0x001c <fib>  10 20 02 00  mov r2, 2
    > restart
    =>  0x0000 <main>  10 10 0a 00  mov r1, 10
    > s 2
    =>* 0x001c <fib>  10 20 02 00  mov r2, 2
    > breaks
    0x001c <fib> from hit 177: 1 hit
    > d pc
    Removed the breakpoint at 0x001c <fib>.
    > breaks
    No breakpoints.
    > quit
    > continue
    """)
}

test "each other kind of stop is explained" with scenarios {
  source = "putc 'a'\ntrap\nmov r1, -2"
  expect_session(source, """
    > b 8 if 1 / r1
    Set the breakpoint at 0x0008 if 1 / r1.
    > c
    a
    Stopped at the program's own trap.
    =>  0x0004  cc 00 00 00  trap
    > c
    Breakpoint, whose condition failed: division by zero.
    =>* 0x0008  10 10 fe ff  mov r1, 0xfffe
    > c
    Fault: ran off the end of the code.
    =>  0x000c
    > list
        0x0000  50 00 61 00  putc 97
        0x0004  cc 00 00 00  trap
      * 0x0008  10 10 fe ff  mov r1, 0xfffe
    > p r1
    65534 (0xfffe, signed -2)
    """)
}
