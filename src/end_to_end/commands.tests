// Whole sessions, the commands that only look at a program, and commands that are refused.
import server/scenarios
import ../main { debug_with, expect_session, fib_source }

test "a session stops on a condition, looks around and steps over a recursive call" with scenarios {
  expect_session(fib_source, """
    > break first if r1 == 7
    Set the breakpoint at 0x002c <first> if r1 == 7.
    > continue
    Breakpoint, hit 1.
    =>* 0x002c <first>  31 00 1c 00  call fib
    > calls
    at 0x002c <first>
    called from 0x002c <first>
    called from 0x002c <first>
    called from 0x0004 <main+4>
    > calls 1
    at 0x002c <first>
    called from 0x002c <first>
    and 2 more
    > mem first 4
    0x002c  31 00 1c 00                                      1...
    > next
    =>  0x0030 <first+4>  25 20 00 00  pop r2
    > print r1
    13 (0x000d)
    > finish
    =>  0x0030 <first+4>  25 20 00 00  pop r2
    > print r1
    21 (0x0015)
    > clear
    Removed 1 breakpoint.
    > continue
    fib(10) = 55
    Halted after 1,382 instructions.
    =>  0x0018 <main+24>  01 00 00 00  halt
    """)
}

test "help lists every command" with scenarios {
  expect_session(fib_source, """
    > help
    b  break ADDR [hit N] [if COND]      stop at ADDR when COND holds, from the Nth time on
    d  delete ADDR                       remove a breakpoint
    w  watch ADDR [N] [hit K] [if COND]  stop when any of N bytes at ADDR changes
       unwatch ADDR                      remove a watchpoint
       clear                             remove all breakpoints and watchpoints
       breaks                            list them, with their hits
    c  continue                          run until something stops the program
    s  step [N]                          run one instruction, or N
    n  next [N]                          the same, but step over calls
    f  finish                            step out of the current call
    u  until ADDR                        run until the program next comes to ADDR
       restart                           start again, with the same breakpoints and watchpoints
    r  regs                              show the registers
    x  mem ADDR [N]                      show N bytes of memory
    l  list [ADDR [N]]                   decode N instructions
    bt calls [N]                         show the innermost N calls
    p  print EXPR                        show a value
    h  help                              show this
    q  quit                              leave the debugger

    ADDR, COND and EXPR are made of numbers, labels, r0 to r14, sp, pc, depth, [ADDR] for
    a word and byte[ADDR], with + - * / % << >> & | ^ == != < <= > >= && || ! and brackets.
    Comparisons are unsigned. The signed ones are s< s<= s> s>=.
    """)
}

test "the largest counts show all that there is" with scenarios {
  most = Int.max_value()
  result = debug_with(fib_source, ["x 0xffe0 {most}", "l end {most}", "bt {most}", "s {most}"])
  expect result.exit_code == 0 and result.stdout.lines().size == 2 + 1 + 1 + 3
}

test "a script carries on past a refused command, and then fails" with scenarios {
  result =
    debug_with(fib_source, ["b fib+1", "b banner", "d fib", "finish", "p 1/0", "fly", "breaks"])
  expect result.exit_code == 1 and result.stdout == "No breakpoints.\n"
  expect result.stderr.lines() == [
    "error: no instruction starts at 0x001d",
    "error: no instruction starts at 0x0064",
    "error: there's no breakpoint at 0x001c <fib>",
    "error: there's no call to step out of",
    "error: division by zero",
    "error: fly isn't a command; try help",
    "pipdb: refused 6 commands",
  ]
}

test "print works out expressions on the stopped program, and sees no trap" with scenarios {
  result = debug_with("main: mov r1, -2\npush 0x4142\nlast: halt\n", [
    "break last",
    "continue",
    "print r1 < 1",
    "print r1 s< 1",
    "print 1 + 2 * 3 << 1 | 1",
    "print r1 & 3 == 2",
    "print 1 << 16",
    "print 0 && 1 / 0",
    "print byte[pc]",
    "print [sp]",
    "print [0xffff]",
    "mem sp",
  ])
  expect result.exit_code == 1
    and result.stdout.lines() == [
      "Set the breakpoint at 0x0008 <last>.",
      "Breakpoint, hit 1.",
      "=>* 0x0008 <last>  01 00 00 00  halt",
      "0 (0x0000)",
      "1 (0x0001)",
      "15 (0x000f)",
      "1 (0x0001)",
      "0 (0x0000)",
      "0 (0x0000)",
      "1 (0x0001)",
      "16706 (0x4142)",
      "0xfffe  42 41                                            BA",
    ]
}
