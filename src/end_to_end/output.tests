// What the program prints. test/output.py tries floods of it on the built debugger.
import server/scenarios { CommandResult }
import ../main { expect_session, run_on }

// These take more than two time slices.
const long_wait = "mov r3, 20\nwait: add r4, 1\nbne r4, r0, wait\nsub r3, 1\nbne r3, r0, wait"

test "output from before a pause arrives whole, with or without the debugger" with scenarios {
  counting = "main: putn r1\nputc 32\nadd r1, 1\nmov r2, 0x04b0\nblt r1, r2, main"
  source = "{counting}\n{long_wait}\nputc 46\nputc 10\nhalt\n"
  numbers = List.filled_by(1200, number => "{number} ").join("")
  expect run_on(source, "run") == CommandResult { stdout: "{numbers}.\n" }
  expect_session(source, """
    > continue
    {numbers}.
    Halted after 2,627,483 instructions.
    =>  0x0030 <wait+24>  01 00 00 00  halt
    """)
}

test "a line that the program left unfinished long ago is ended" with scenarios {
  source = "main: putc 104\nputc 105\n{long_wait}\nhalt\n"
  expect_session(source, """
    > continue
    hi
    Halted after 2,621,483 instructions.
    =>  0x001c <wait+16>  01 00 00 00  halt
    """)
}
