fn bytes_of(source: Str) -> List<u8> { assemble(source).image.bytes }

fn problem(source: Str) -> Text {
  _ = assemble(source) catch e { return "{e.line}: {e.message}" }
  "none"
}

test "each form of instruction, worked by hand" {
  expect bytes_of("ret ; a comment") == [0x32, 0, 0, 0]
  expect bytes_of("pop r3") == [0x25, 0x30, 0, 0]
  expect bytes_of("putc ';'") == [0x50, 0, ';', 0]
  expect bytes_of("and r1, r2 + 0x1234") == [0x16, 0x12, 0x34, 0x12]
  expect bytes_of("load r1, [sp-2]") == [0x20, 0x1f, 0xfe, 0xff]
  expect bytes_of("blt r1, r2, end\nend: halt") == [0x42, 0x12, 4, 0, 1, 0, 0, 0]
}

test "data follows the code" {
  program = assemble("""
    start: also: mov r1, end - text
    .data
    text: .text "é;\\n"
    end:  .byte -1, 'a'
          .word end, -2
          .zero 2
    """)
  expect program.image.code() == [0x10, 0x10, 4, 0]
  expect program.image.bytes[4..] == [0xc3, 0xa9, ';', '\n', 0xff, 'a', 8, 0, 0xfe, 0xff, 0, 0]
  expect program.labels.address_of("also") == 0 and program.labels.address_of("end") == 8
}

test "a mistake is reported with its line" {
  expect problem("halt\n\nfly r1") == "3: fly isn't an instruction"
  expect problem("jmp nowhere") == "1: nowhere isn't defined"
  expect problem("a: halt\na: halt") == "2: a is defined twice"
  expect problem("r1: halt") == "1: r1 can't be a label"
  expect problem("pop r16") == "1: expected a register"
  expect problem("push") == "1: expected a value"
  expect problem("halt r1") == "1: unexpected `r1`"
  expect problem("push 65536") == "1: 65536 isn't a number from 0 to 65535"
  expect problem("push -32769") == "1: -32769 doesn't fit in 16 bits"
  expect problem("push r1 + r2") == "1: only one register can be added, and none subtracted"
  expect problem("beq r1, r2, r3") == "1: a register can't be used here"
  expect problem("putc 'ab'") == "1: expected one ASCII character between the quotes"
  expect problem(".byte 1") == "1: .byte goes after .data"
  expect problem("halt\n.data\nhalt") == "3: instructions go before .data"
  expect problem("halt\n.data\n.byte 256") == "3: 256 doesn't fit in 8 bits"
  expect problem("halt\n.data\n.text \"a") == "3: the quote isn't closed"
}

test "a lone CR ends a line, and so a comment" {
  expect bytes_of("putn 1 ; hi\rputn 2\nhalt") == bytes_of("putn 1\nputn 2\nhalt")
}

table LineEnding | text: Str {
  lf             | "\n"
  cr_lf          | "\r\n"
  cr             | "\r"
}

table Line  | text: Str        | is_instruction: Bool {
  empty     | ""               | false
  blank     | " \t"            | false
  comment   | "; halt"         | false
  plain     | "putc ';'"       | true
  commented | "putc 59 ; it's" | true
}

test "each line ending ends just one line, in any mix" (lines: List<(Line, LineEnding)>) {
  var source = "", count = 0, instructions = 0
  for (line, ending) in lines {
    // An LF straight after a CR is the rest of the same ending.
    is_joined = source.ends_with("\r") and line is :empty and ending is :lf
    source.add(line.text + ending.text)
    count += Int(not is_joined)
    instructions += Int(line.is_instruction)
  }

  expect bytes_of("{source}halt") == bytes_of("{"putc 59\n".repeat(instructions)}halt")
  expect problem("{source}fly") == "{count + 1}: fly isn't an instruction"
}

test "no line ending can be inside quotes" {
  ending = each(LineEnding.all).text
  expect problem("halt\n.data\n.text \"a{ending}b\"") == "3: the quote isn't closed"
  expect problem("putc '{ending}'") == "1: the quote isn't closed"
}

test "a program may fill the memory, but no more" {
  expect bytes_of("halt\n.data\n.zero 65532\nend:").size == 65536
  expect problem("halt\n.data\n.zero 65533") == "3: the program doesn't fit in 64 KiB"
  expect bytes_of("halt\n".repeat(16383)).size == 65532
  expect problem("halt\n".repeat(each(0, 16384)))
    == "1: a program needs from 1 to 16383 instructions"
}

test "damaged source is assembled or refused, with no panic" (position: u8, piece: Text) {
  source = "top: load r1, [sp+2]\nbeq r1, r0, top\nputc '\\n'\n.data\n.text \"a\"\n.word top-1, 2"
  at = Int(position) % source.size
  _ = problem(source[..at] + piece + source[at + 1..])
}
