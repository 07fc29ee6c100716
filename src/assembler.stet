// Turns a program's source into its bytes. README.md describes the language.
import scan { Scanner }
import ./image { CodeSize, Image }
import ./isa { Instruction, Op, Register, memory_size, zero_register }
import ./labels { Labels }
import ./syntax

pub data Program { image: Image, labels: Labels }
pub data SourceError { line: Int, message: Text }

// One reading of the source. The first only finds the labels, and the second knows them all.
type Pass {
  known: Labels?,
  found: Labels = Labels.new(),
  bytes: List<u8> = [],
  data_start: Size? = none,
}

// A sum of numbers, labels and at most one register.
data Operand { register: Register? = none, number: Int = 0 }

pub fn assemble(source: Str) -> Program fails SourceError {
  // `lines` only knows of LF and CR LF, but a lone CR ends a line too.
  with_lf = source.replace("\r\n", "\n").replace("\r", "\n")
  first = read_source(with_lf, none)
  second = read_source(with_lf, first.found)
  code_size = CodeSize.of(second.data_start else second.bytes.size)
    else fail SourceError { line: 1, message: "a program needs from 1 to 16383 instructions" }
  Program { image: Image { bytes: second.bytes, code_size }, labels: second.found }
}

fn read_source(source: Str, take known: Labels?) -> Pass fails SourceError {
  var pass = Pass { known }
  for index, line in source.lines() {
    var input = scan.new(line, scan.Comments { line: ";" })
    pass.read_line(edit input) catch e { fail SourceError { line: index + 1, message: e.message } }
  }

  pass.found.end_at(pass.bytes.size)
  pass
}

fn Pass.read_line(edit self, edit input: Scanner) {
  var name = syntax.eat_name(edit input)
  while name is some(label) and input.eat_token(":") {
    if labels.is_reserved(label) { fail input.error("{label} can't be a label") }
    if @found.address_of(label) is not none { fail input.error("{label} is defined twice") }
    @found.add(label, @bytes.size)
    name = syntax.eat_name(edit input)
  }

  if name is some(mnemonic) {
    op = Op.all.first_where(op => op.mnemonic() == mnemonic)
      else fail input.error("{mnemonic} isn't an instruction")
    if @data_start is not none { fail input.error("instructions go before .data") }
    @bytes.extend(@read_instruction(op, edit input).encode())
  } else if input.eat_token(".") {
    @read_directive(edit input)
  }

  syntax.expect_end(edit input)
  if @bytes.size > memory_size { fail input.error("the program doesn't fit in 64 KiB") }
}

fn Pass.read_instruction(self, op: Op, edit input: Scanner) -> Instruction {
  var a: Register = zero_register, operand = Operand {}
  match op.form {
    :bare => {}
    :register => a = read_register(edit input)
    :value => operand = @read_operand(16, edit input)
    :register_value => {
      a = read_register_and_comma(edit input)
      operand = @read_operand(16, edit input)
    }
    :memory => {
      a = read_register_and_comma(edit input)
      input.expect_token("[")
      operand = @read_operand(16, edit input)
      input.expect_token("]")
    }
    :branch => {
      a = read_register_and_comma(edit input)
      operand.register = read_register_and_comma(edit input)
      operand.number = @read_constant(16, edit input)
    }
  }

  // A negative number is stored in two's complement.
  Instruction { op, a, b: operand.register else zero_register, n: u16.wrap(operand.number) }
}

fn Pass.read_directive(edit self, edit input: Scanner) {
  name = copy input.eat_while(syntax.name_chars)
  match name {
    "data" if @data_start is none => @data_start = @bytes.size
    "data" => fail input.error("there's already a .data")
    "byte" | "word" | "text" | "zero" if @data_start is none =>
      fail input.error(".{name} goes after .data")
    "byte" => @read_constants(1, edit input)
    "word" => @read_constants(2, edit input)
    "text" => {
      input.expect_token("\"")
      @bytes.extend(syntax.read_quoted(edit input, "\""))
    }
    "zero" => @bytes.grow_by(syntax.read_number(edit input), 0)
    else => fail input.error(".{name} isn't a directive")
  }
}

fn Pass.read_constants(edit self, size: Size, edit input: Scanner) {
  loop {
    number = @read_constant(8 * size, edit input)
    @bytes.extend(u16.wrap(number).le_bytes()[..size])
    if not input.eat_token(",") { return }
  }
}

fn Pass.read_constant(self, bits: Int, edit input: Scanner) -> Int {
  operand = @read_operand(bits, edit input)
  if operand.register is not none { fail input.error("a register can't be used here") }
  operand.number
}

// The number has to fit in `bits`, either signed or unsigned.
fn Pass.read_operand(self, bits: Int, edit input: Scanner) -> Operand {
  var operand = Operand {}, sign = if input.eat_token("-") { -1 } else { 1 }
  loop {
    match syntax.eat_name(edit input) {
      none => operand.number += sign * Int(syntax.read_number(edit input))
      some(name) => if isa.find_register(name) is some(register) {
        if sign < 0 or operand.register is not none {
          fail input.error("only one register can be added, and none subtracted")
        }

        operand.register = register
      } else if @known is some(known) {
        operand.number += sign
          * (known.address_of(name) else fail input.error("{name} isn't defined"))
      }
    }

    sign = if input.eat_token("+") { 1 } else if input.eat_token("-") { -1 } else { break }
  }

  // The first pass leaves out the labels, so its sums mean nothing.
  if @known is not none and not (-(1 << (bits - 1)) <= operand.number < (1 << bits)) {
    fail input.error("{operand.number} doesn't fit in {bits} bits")
  }

  operand
}

fn read_register(edit input: Scanner) -> Register {
  isa.find_register(input.eat_word(syntax.name_chars)) else fail input.error("expected a register")
}

fn read_register_and_comma(edit input: Scanner) -> Register {
  register = read_register(edit input)
  input.expect_token(",")
  register
}
