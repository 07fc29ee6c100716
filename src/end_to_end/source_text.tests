// How the text of a program or of a script is split into lines.
import server/scenarios { CommandResult }
import ../main { fib_source, refused, run_on }

test "LF, CR LF and a lone CR each end a line of source" with scenarios {
  expect run_on("putn 1 ; hi\rputn 2\nputn 3\r\nputc 10\rhalt\r", "run")
    == CommandResult { stdout: "123\n" }
  expect run_on("; first\rputn 1\r\n\rputn 2\nbogus\rhalt\r", "run")
    == refused(2, "p.s:5: bogus isn't an instruction")
  expect run_on("halt\n.data\n.text \"a\rb\"\n", "run")
    == refused(2, "p.s:3: the quote isn't closed")
}

test "a script may have a byte-order mark, CR LF and no last line ending" with scenarios {
  result = run_on(fib_source, "debug", "\u{feff}p 1\r\np 2\r\np '\r\np 3")
  expect result.stdout.lines() == ["1 (0x0001)", "2 (0x0002)", "3 (0x0003)"]
  expect result.stderr.lines()[0] == "error: the quote isn't closed"
}
