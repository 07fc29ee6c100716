import ./assembler
import ./target { Target, step_to_trap }

// Returns the value, or what's wrong. The program has stopped in `inner`, at a planted trap.
fn value_of(text: Str) -> Text {
  program =
    assembler.assemble("mov r1, -2\npush 7\ncall inner\ninner: halt\n.data\nlist: .word 0x1234")
  var target = Target.new(program.image)
  target.plant(12)
  expect step_to_trap(edit target, 10) == :trapped

  var input = scan.new(text)
  expression = read(edit input, program.labels) catch e { return e.message }
  syntax.expect_end(edit input) catch e { return e.message }
  value = expression.evaluate(target.machine.state(), target.code) catch problem {
    return problem.message
  }

  "{value}"
}

test "an expression reads the program's state" {
  expect value_of("r1") == "65534" and value_of("pc") == "12" and value_of("depth") == "1"
  expect value_of("[sp]") == "7" and value_of("[list] == 0x1234") == "1"
  expect value_of("byte[list + 1]") == "18" and value_of("'a'") == "97"
}

test "an expression doesn't see traps" {
  expect value_of("byte[inner]") == "1" and value_of("[inner - 1]") == "256"
}

test "operators bind in the usual order, with bits before comparisons" {
  expect value_of("2 + 3 * 4 - 1") == "13" and value_of("(2 + 3) * 4") == "20"
  expect value_of("20 - 5 - 3") == "12" and value_of("20 / 3 % 4") == "2"
  expect value_of("1 << 2 + 1") == "8" and value_of("64 >> 2 >> 1") == "8"
  expect value_of("1 | 6 ^ 7 & 2") == "5" and value_of("6 & 2 == 2") == "1"
  expect value_of("1 || 0 && 0") == "1" and value_of("0 || 2 && 4") == "1"
  expect value_of("!5") == "0" and value_of("!!5") == "1" and value_of("-1") == "65535"
}

test "each comparison agrees with Int's" {
  left = each(-32768, -1, 0, 1, 32767)
  right = each(-32768, -1, 0, 1, 32767)
  (x, y) = (left.floor_mod(65536), right.floor_mod(65536))
  for (symbol, holds) in [
    ("==", x == y),
    ("!=", x != y),
    ("<", x < y),
    ("<=", x <= y),
    (">", x > y),
    (">=", x >= y),
    ("s<", left < right),
    ("s<=", left <= right),
    ("s>", left > right),
    ("s>=", left >= right),
  ] {
    expect value_of("{left} {symbol} {right}") == "{Int(holds)}"
  }
}

test "&& and || skip a side that isn't needed" {
  expect value_of("r2 && 1 / r2") == "0" and value_of("r1 || 1 / r2") == "1"
  expect value_of("r1 && 1 % r2") == "division by zero"
}

test "a mistake is explained" {
  expect value_of("1 +") == "expected a value"
  expect value_of("r1 = 2") == "unexpected `= 2`"
  expect value_of("r16") == "r16 isn't a register or a label"
  expect value_of("0 < r1 < 5") == "comparisons don't chain, so join them with &&"
  expect value_of("[0xffff]") == "the word at 0xffff runs past the end of memory"
  expect value_of(each("(", "-", "[").repeat(5000)) == "the expression is nested too deeply"
}

test "a long sum doesn't overflow the stack" { expect value_of("1+".repeat(65_536) + "3") == "3" }

test "any text is evaluated or refused, with no panic" (position: u8, piece: Text) {
  text = "byte[sp+1] s< -r1 && !([list]/2 == '\\n')"
  at = Int(position) % text.size
  _ = value_of(text[..at] + piece + text[at + 1..])
}
