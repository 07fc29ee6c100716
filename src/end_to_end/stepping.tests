// `step`, `next` and `finish`.
import server/scenarios
import ../main { debug_with, expect_session }

const filling_loop = """
  main:   mov r2, 0xff00
  fill:   storeb r1, [r2]
          add r2, 1
          bne r2, r0, fill
          add r1, 1
          jmp main
  """

test "step N is exact in a program that's mostly never reached" with scenarios {
  source = filling_loop + "\nhalt".repeat(200)
  expect_session(source, """
    > step 1000
    =>  0x0004 <fill>  23 12 00 00  storeb r1, [r2]
    > step 1000
    =>  0x0008 <fill+4>  11 20 01 00  add r2, 1
    > step 1000
    =>  0x000c <fill+8>  41 20 04 00  bne r2, r0, fill
    > print r1
    3 (0x0003)
    > print r2
    65509 (0xffe5, signed -27)
    > mem 0xffe2 4
    0xffe2  03 03 03 02                                      ....
    """)
}

// Each call fills memory in a loop that starts at its return address.
const filling_recursion = """
  main:   mov r1, 50
          call f
          halt
  f:      mov r2, 0xff00
          beq r1, r0, out
          sub r1, 1
  site:   call f
  fill:   storeb r3, [r2]
          add r2, 1
          bne r2, r0, fill
          mov r2, 0xff00
          add r3, 1
  out:    ret
  """

test "next steps over a recursive call that a loop comes straight after" with scenarios {
  expect_session(filling_recursion, """
    > until site
    =>  0x0018 <site>  31 00 0c 00  call f
    > next
    =>  0x001c <fill>  23 32 00 00  storeb r3, [r2]
    > print depth
    1 (0x0001)
    > print r3
    49 (0x0031)
    > mem 0xfffc 4
    0xfffc  30 30 30 30                                      0000
    > continue
    Halted after 38,755 instructions.
    =>  0x0008 <main+8>  01 00 00 00  halt
    """)
}

test "a condition sees the whole depth while a call is stepped out of" with scenarios {
  expect_session(filling_recursion, """
    > until site
    =>  0x0018 <site>  31 00 0c 00  call f
    > step
    =>  0x000c <f>  10 20 00 ff  mov r2, 0xff00
    > break fill if depth == 3 && r2 == 0xff10
    Set the breakpoint at 0x001c <fill> if depth == 3 && r2 == 0xff10.
    > finish
    Breakpoint, hit 1.
    =>* 0x001c <fill>  23 32 00 00  storeb r3, [r2]
    > mem 0xff0e 4
    0xff0e  2f 2f 2e 2e                                      //..
    > finish
    =>* 0x001c <fill>  23 32 00 00  storeb r3, [r2]
    > print depth
    2 (0x0002)
    > print r3
    48 (0x0030)
    > breaks
    0x001c <fill> if depth == 3 && r2 == 0xff10: 1 hit
    """)
}

test "a breakpoint at the return address counts every lap inside a next" with scenarios {
  expect_session(filling_recursion, """
    > until site
    =>  0x0018 <site>  31 00 0c 00  call f
    > break fill hit 20000
    Set the breakpoint at 0x001c <fill> from hit 20000.
    > next
    =>* 0x001c <fill>  23 32 00 00  storeb r3, [r2]
    > print depth
    1 (0x0001)
    > breaks
    0x001c <fill> from hit 20000: 12,545 hits
    """)
}

// Adds up 3, 2 and 1 by recursion.
pub const recursive_sum = """
  main:   mov r1, 3
          call sum
  back:   putn r2
          putc 10
          halt
  sum:    beq r1, r0, out
          add r2, r1
          sub r1, 1
  deeper: call sum
  out:    ret
          .data
  word:   .text "hi\\n"
  """

test "next N goes on past a return, and finish is refused outside any call" with scenarios {
  result = debug_with(recursive_sum, [
    "step 6", "print depth", "next 5", "print depth", "break back hit 2", "finish", "finish",
    "next", "breaks", "next 9",
  ])
  expect result.exit_code == 1
    and result.stdout.lines() == [
      "=>  0x0014 <sum>  40 10 24 00  beq r1, r0, out",
      "2 (0x0002)",
      "=>  0x0024 <out>  32 00 00 00  ret",
      "1 (0x0001)",
      "Set the breakpoint at 0x0008 <back> from hit 2.",
      "=>* 0x0008 <back>  51 02 00 00  putn r2",
      "6",
      "=>  0x000c <back+4>  50 00 0a 00  putc 10",
      "0x0008 <back> from hit 2: 1 hit",
      "",
      "Halted after 21 instructions.",
      "=>  0x0010 <back+8>  01 00 00 00  halt",
    ]
}

test "the limit on calls counts those outside the one that's stepped over" with scenarios {
  expect_session(
    "main: call f\nhalt\nf: add r1, 1\nagain: call f\nret\n",
    """
      > step 2
      =>  0x000c <again>  31 00 08 00  call f
      > next
      Fault: more than 65535 nested calls.
      =>  0x000c <again>  31 00 08 00  call f
      > print depth
      65535 (0xffff, signed -1)
      > print r1
      65535 (0xffff, signed -1)
      > calls 1
      at 0x000c <again>
      called from 0x000c <again>
      and 65534 more
      > finish
      Fault: more than 65535 nested calls.
      =>  0x000c <again>  31 00 08 00  call f
      > restart
      =>  0x0000 <main>  31 00 08 00  call f
      > calls
      at 0x0000 <main>
      """,
  )
}

test "a step over the last instruction's call, or out of it, runs off the end" with scenarios {
  expect_session(
    "main: jmp last\nleaf: push 7\nout: ret\nlast: call leaf\n",
    """
      > watch sp-2
      Set the watchpoint at 0xfffe (2 bytes).
      > until out
      Watchpoint at 0xfffe, hit 1.
      The word at 0xfffe went from 0 to 7.
      Written by 0x0004 <leaf>: push 7
      =>  0x0008 <out>  32 00 00 00  ret
      > finish
      Fault: ran off the end of the code.
      =>  0x0010 <last+4>
      > calls
      at 0x0010 <last+4>
      > restart
      =>  0x0000 <main>  30 00 0c 00  jmp last
      > clear
      Removed 0 breakpoints and 1 watchpoint.
      > next 2
      Fault: ran off the end of the code.
      =>  0x0010 <last+4>
      """,
  )
}
