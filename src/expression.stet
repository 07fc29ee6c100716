// Expressions over a stopped program's state, for conditions and addresses. Every value is a 16-bit
// word, and arithmetic wraps as the machine's does. Any word but 0 is true.
import scan { Scanner }
import ./isa { Register, memory_size, shift_left, shift_right, signed }
import ./labels { Labels }
import ./machine { Memory, Registers, State }
import ./patched_code { PatchedCode }
import ./semantics { with_sign }
import ./syntax
import ./target { visible_byte }

const comparison = 3

// A symbol comes before any shorter one that it starts with.
pub table Operator | symbol: Str | precedence: Int {
  either           | "||"        | 1
  both             | "&&"        | 2
  shift_left       | "<<"        | 7
  shift_right      | ">>"        | 7
  equal            | "=="        | comparison
  unequal          | "!="        | comparison
  at_most          | "<="        | comparison
  at_least         | ">="        | comparison
  less             | "<"         | comparison
  greater          | ">"         | comparison
  signed_at_most   | "s<="       | comparison
  signed_at_least  | "s>="       | comparison
  signed_less      | "s<"        | comparison
  signed_greater   | "s>"        | comparison
  bit_or           | "|"         | 4
  bit_xor          | "^"         | 5
  bit_and          | "&"         | 6
  add              | "+"         | 8
  subtract         | "-"         | 8
  multiply         | "*"         | 9
  divide           | "/"         | 9
  remainder        | "%"         | 9
}

pub fn Operator.is_comparison(self) -> Bool { @precedence == comparison }

pub type Expression =
  | constant(u16)
  | register(Register)
  | pc
  | depth
  | byte_at(Expression)
  | word_at(Expression)
  | negative(Expression)
  | is_zero(Expression)
  // It's worked out from left to right. A list keeps a long sum from making a deep tree.
  | chain(Expression, List<(Operator, Expression)>)

pub table Problem  | message: Str {
  division_by_zero | "division by zero"
  past_the_end     | "the word at 0xffff runs past the end of memory"
}

// Reads an expression, and leaves whatever follows it.
pub fn read(edit input: Scanner, labels: Labels) -> Expression {
  read_chain(edit input, labels, 0) catch TooDeep {} {
    fail input.error("the expression is nested too deeply")
  }
}

// Reads operands for as long as they're joined by operators above the given precedence.
fn read_chain(edit input: Scanner, labels: Labels, above: Int) -> Expression {
  max_depth 200

  first = read_operand(edit input, labels)
  var rest = List<(Operator, Expression)>()
  while next_operator(edit input) is some(operator) and operator.precedence > above {
    if operator.precedence == comparison and rest.last()?.0.precedence == comparison {
      fail input.error("comparisons don't chain, so join them with &&")
    }

    input.expect_token(operator.symbol)
    rest.push((operator, read_chain(edit input, labels, operator.precedence)))
  }

  if rest.is_empty() { first } else { :chain(first, rest) }
}

fn next_operator(edit input: Scanner) -> Operator? {
  _ = input.skip_to_token()
  Operator.all.first_where(operator => input.rest.starts_with(operator.symbol))
}

fn read_operand(edit input: Scanner, labels: Labels) -> Expression {
  max_depth 200

  if input.eat_token("-") { return :negative(read_operand(edit input, labels)) }
  if input.eat_token("!") { return :is_zero(read_operand(edit input, labels)) }
  if input.eat_token("(") { return read_until(")", edit input, labels) }
  if input.eat_token("[") { return :word_at(read_until("]", edit input, labels)) }
  if input.eat_token("byte[") { return :byte_at(read_until("]", edit input, labels)) }

  name = syntax.eat_name(edit input) else return :constant(syntax.read_number(edit input))
  if name == "pc" { return :pc }
  if name == "depth" { return :depth }
  if isa.find_register(name) is some(register) { return :register(register) }
  address = labels.address_of(name) else fail input.error("{name} isn't a register or a label")
  :constant(u16.of(address) else fail input.error("{name} is past the end of memory"))
}

fn read_until(closer: Str, edit input: Scanner, labels: Labels) -> Expression {
  inner = read_chain(edit input, labels, 0)
  input.expect_token(closer)
  inner
}

// What an expression can see. The code is as it was loaded, with no traps.
pub spec data View { pc: Int, depth: Int, registers: Registers, memory: Memory, code: List<u8> }

pub spec fn View.of(state: State, code: [u8]) -> View {
  View { pc: state.pc, depth: state.depth, registers: state.registers, memory: state.memory, code }
}

spec fn View.byte(self, address: u16) -> u16 {
  if address < @code.size { @code[address] } else { @memory[address] }
}

pub spec type Answer = word(u16) | failed(Problem)

// What an expression means, for proofs.
pub spec fn Expression.value(self, view: View) -> Answer {
  match self {
    :constant(word) => :word(word)
    :register(register) => :word(view.registers[register])
    :pc => :word(u16(view.pc.floor_mod(0x10000)))
    :depth => :word(u16(view.depth.floor_mod(0x10000)))
    :byte_at(inner) | :word_at(inner) | :negative(inner) | :is_zero(inner) =>
      @applied_to(inner.value(view), view)
    :chain(first, rest) => chain_value(first.value(view), rest, rest.size, view)
  }
}

spec fn Expression.applied_to(self, operand: Answer, view: View) -> Answer {
  :word(x) = operand else return operand
  match self {
    :byte_at(_) => :word(view.byte(x))
    :word_at(_) if x == 0xffff => :failed(:past_the_end)
    :word_at(_) => :word(view.byte(x) + 256 * view.byte(x + 1))
    :negative(_) => :word(u16(0) -% x)
    else => Answer.of(x == 0)
  }
}

spec fn Answer.of(holds: Bool) -> Answer {
  if holds { :word(1) } else { :word(0) }
}

// The value after the first `count` operators.
pub spec fn chain_value(
  first: Answer,
  rest: [(Operator, Expression)],
  count: Int,
  view: View,
) -> Answer {
  if not (0 < count <= rest.size) { return first }
  rest[count - 1].0.value(chain_value(first, rest, count - 1, view), rest[count - 1].1.value(view))
}

pub spec fn Operator.value(self, left: Answer, right: Answer) -> Answer {
  opaque

  :word(x) = left else return left
  if (self is :both and x == 0) or (self is :either and x != 0) { return Answer.of(x != 0) }
  :word(y) = right else return right
  match self {
    :either | :both => Answer.of(y != 0)
    :shift_left => :word(if y < 16 { x <<% y } else { 0 })
    :shift_right => :word(if y < 16 { x >> y } else { 0 })
    :equal => Answer.of(x == y)
    :unequal => Answer.of(x != y)
    :at_most => Answer.of(x <= y)
    :at_least => Answer.of(x >= y)
    :less => Answer.of(x < y)
    :greater => Answer.of(x > y)
    :signed_at_most => Answer.of(with_sign(x) <= with_sign(y))
    :signed_at_least => Answer.of(with_sign(x) >= with_sign(y))
    :signed_less => Answer.of(with_sign(x) < with_sign(y))
    :signed_greater => Answer.of(with_sign(x) > with_sign(y))
    :bit_or => :word(x | y)
    :bit_xor => :word(x ^ y)
    :bit_and => :word(x & y)
    :add => :word(x +% y)
    :subtract => :word(x -% y)
    :multiply => :word(x *% y)
    :divide => if y == 0 { :failed(:division_by_zero) } else { :word(x / y) }
    :remainder => if y == 0 { :failed(:division_by_zero) } else { :word(x % y) }
  }
}

pub fn Expression.evaluate(self, state: State, code: PatchedCode) -> u16 fails Problem {
  spec view = View.of(state, code.loaded)
  claim if succeeds { @value(view) == :word(result) }
  claim if fails problem { @value(view) == :failed(problem) }

  match self {
    :constant(value) => value
    :register(register) => state.registers[register]
    :pc => u16(state.pc)
    :depth => u16(state.depth)
    :byte_at(address) => visible_byte(code, state.memory, address.operand(state, code))
    :word_at(address) => word_at(state, code, address.operand(state, code))
    :negative(inner) => u16(0) -% inner.operand(state, code)
    :is_zero(inner) => truth(inner.operand(state, code) == 0)
    :chain(first, rest) => {
      proof stays_failed(first.value(view), rest, 0, rest.size, view)
      var value = first.operand(state, code)
      for i, (operator, right) in rest {
        invariant chain_value(first.value(view), rest, i, view) == :word(value)

        proof stays_failed(first.value(view), rest, i + 1, rest.size, view)
        value = operator.short_circuit(value) else operator.apply(value, right.operand(state, code))
      }

      value
    }
  }
}

proof fn stays_failed(
  first: Answer,
  rest: [(Operator, Expression)],
  from: Int,
  to: Int,
  view: View,
) {
  require 0 <= from <= to <= rest.size
  decreases to - from
  claim if chain_value(first, rest, from, view) is :failed(_) {
    chain_value(first, rest, to, view) == chain_value(first, rest, from, view)
  }

  if from < to { stays_failed(first, rest, from, to - 1, view) }
}

// Does what `evaluate` does, but saves a call for the commonest operands.
inline fn Expression.operand(self, state: State, code: PatchedCode) -> u16 fails Problem {
  spec view = View.of(state, code.loaded)
  claim if succeeds { @value(view) == :word(result) }
  claim if fails problem { @value(view) == :failed(problem) }

  if self is :constant(value) { return value }
  if self is :register(register) { return state.registers[register] }
  @evaluate(state, code)
}

fn word_at(state: State, code: PatchedCode, address: Int) -> u16 fails Problem {
  if address > memory_size - 2 { fail :past_the_end }
  u16(visible_byte(code, state.memory, address))
    + 256 * u16(visible_byte(code, state.memory, address + 1))
}

fn truth(holds: Bool) -> u16 {
  if holds { 1 } else { 0 }
}

// Returns the answer if the left side settles it.
table Operator.short_circuit(self, left: u16) -> u16? {
  :both   | 0          => 0
  :either | 1..=0xffff => 1
  else                 => none
}

inline fn Operator.apply(self, left: u16, right: u16) -> u16 fails Problem {
  claim if succeeds { @value(:word(left), :word(right)) == :word(result) }
  claim if fails problem { @value(:word(left), :word(right)) == :failed(problem) }

  match self {
    :either => truth(left != 0 or right != 0)
    :both => truth(left != 0 and right != 0)
    :shift_left => shift_left(left, right)
    :shift_right => shift_right(left, right)
    :equal => truth(left == right)
    :unequal => truth(left != right)
    :at_most => truth(left <= right)
    :at_least => truth(left >= right)
    :less => truth(left < right)
    :greater => truth(left > right)
    :signed_at_most => truth(signed(left) <= signed(right))
    :signed_at_least => truth(signed(left) >= signed(right))
    :signed_less => truth(signed(left) < signed(right))
    :signed_greater => truth(signed(left) > signed(right))
    :bit_or => left | right
    :bit_xor => left ^ right
    :bit_and => left & right
    :add => left +% right
    :subtract => left -% right
    :multiply => left *% right
    :divide | :remainder if right == 0 => fail :division_by_zero
    :divide => left / right
    :remainder => left % right
  }
}
