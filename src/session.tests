import system { FakeStdout }
import ./assembler

with Stdout, Console = FakeStdout.new()

// Prints 1 to 40, about eight in each time slice, and never ends its line.
const counting = """
  call work
  halt
  work: add r1, 1
  putn r1
  putc 32
  wait: add r2, 1
  bne r2, r0, wait
  mov r3, 40
  blt r1, r3, work
  ret
  """

test "an interruption at any pause loses and repeats no output" {
  command = each("continue", "step 100000000", "next 100000000")
  pauses = each(1, 2)
  var session = Session.new(assembler.assemble(counting)), printed = "", interruptions = 0
  loop {
    var asked = 0
    session.obey(command, () => {
      asked += 1
      asked >= pauses
    })

    session.flush()
    lines = replace(edit Stdout.out, []).utf8_lossy().lines().map(line => "{line}")
    expect lines.size is 2 | 3 and lines[lines.size - 1].starts_with("=>")
    if lines.size == 3 { printed.add(lines[0]) }
    if lines[lines.size - 2].starts_with("Halted") { break }
    expect lines[lines.size - 2] == "Interrupted."
    interruptions += 1
  }

  expect printed == List.filled_by(40, i => "{i + 1} ").join("")
  expect interruptions == 5 / pauses
}
