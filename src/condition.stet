// A breakpoint's condition. It may be asked millions of times a second, so it's turned into a few
// simple tests when it's set.
import ./expression { Expression, Operator, Problem }
import ./isa { Field, zero_register }
import ./machine { State }
import ./patched_code { PatchedCode }

pub type Condition {
  // The text that the user typed.
  pub readonly source: Text,
  expression: Expression,
  first: Test,
  others: List<Test>,
}

// Whether a word is in a range, which may wrap around, and what to do next in each case.
data Test { subject: Subject, low: u16, width: u16, inside: Next, outside: Next }

// The word is found from a register plus an offset.
data Subject { kind: Kind, register: Field = 0, offset: u16 = 0 }

type Kind = sum | depth | word_at_sum | byte_at_sum | other

// The position of another test, or else an answer.
type Next = i32

const is_true: Next = -1
const is_false: Next = -2
const is_unknown: Next = -3

pub fn Condition.new(take source: Text, take expression: Expression) -> Condition {
  var tests = List<Test>()
  _ = add_tests(edit tests, expression, is_true, is_false)
  first = tests.pop() else panic("an expression has at least one test")
  Condition { source, expression, first, others: tests }
}

pub inline fn Condition.holds(self, state: State, code: PatchedCode) -> Bool fails Problem {
  // With a copy made here, the state needn't be stored in memory on the usual path.
  @quick_answer(state) else (@expression.evaluate(State { ..state, pc: state.pc }, code) != 0)
}

// Returns none if the simple tests can't tell.
inline fn Condition.quick_answer(self, state: State) -> Bool? {
  var next = @first.decide(state)
  if next == is_false { return false }
  while next >= 0 { next = @others[next].decide(state) }
  if next == is_unknown { none } else { next == is_true }
}

inline fn Test.decide(self, state: State) -> Next {
  Subject { kind, register, offset } = @subject
  var value = state.registers[register] +% offset

  // With so few cases, a chain of tests is quicker than a jump through a table.
  if kind is not :sum {
    if kind is :depth {
      value = u16(state.depth)
    } else if kind is :other or value < state.code_size or value == 0xffff {
      return is_unknown
    } else if kind is :word_at_sum {
      value = state.memory.load_le16(value)
    } else {
      value = state.memory[value]
    }
  }

  if value -% @low <= @width { @inside } else { @outside }
}

// Adds tests that go on to `yes` if the expression is true, and to `no` if it isn't. They're added
// in reverse, so the one to start with is the last. Returns its position.
fn add_tests(edit tests: List<Test>, expression: Expression, yes: Next, no: Next) -> Next {
  match expression {
    :is_zero(inner) => add_tests(edit tests, inner, no, yes)
    :chain(first, rest) => add_chain_tests(edit tests, first, rest, yes, no)
    else => add_test(edit tests, expression, :unequal, 0, yes, no)
  }
}

fn add_chain_tests(
  edit tests: List<Test>,
  first: Expression,
  rest: [(Operator, Expression)],
  yes: Next,
  no: Next,
) -> Next {
  // Each && or || at the end is only reached if what's before it hasn't settled the answer.
  var left = rest, if_true = yes, if_false = no
  while left.last() is some((operator, right)) and operator is :both | :either {
    next = add_tests(edit tests, right, if_true, if_false)
    if operator is :both { if_true = next } else { if_false = next }
    left = left[..left.size - 1]
  }

  (operator, right) = left.last() else return add_tests(edit tests, first, if_true, if_false)
  if operator.is_comparison() and constant_value(right) is some(limit) {
    subject = if left.size == 1 { first } else { :chain(first, left[..left.size - 1]) }
    return add_test(edit tests, subject, operator, limit, if_true, if_false)
  }

  add_test(edit tests, :chain(first, left), :unequal, 0, if_true, if_false)
}

// Adds a test of `subject comparison limit`. Each comparison, or else its opposite, holds for one
// range that has the limit at an end.
fn add_test(
  edit tests: List<Test>,
  subject: Expression,
  comparison: Operator,
  limit: u16,
  yes: Next,
  no: Next,
) -> Next {
  (low, high): (u16, u16) = match comparison {
    :at_most | :greater => (0, limit)
    :at_least | :less => (limit, 0xffff)
    :signed_at_most | :signed_greater => (0x8000, limit)
    :signed_at_least | :signed_less => (limit, 0x7fff)
    else => (limit, limit)
  }

  is_opposite = comparison is :unequal | :greater | :less | :signed_greater | :signed_less
  (inside, outside) = if is_opposite { (no, yes) } else { (yes, no) }
  tests.push(Test { subject: subject_for(subject), low, width: high -% low, inside, outside })
  i32(tests.size - 1)
}

fn subject_for(expression: Expression) -> Subject {
  match expression {
    :depth => Subject { kind: :depth }
    :word_at(address) if as_sum(address) is some((register, offset)) => Subject {
      kind: :word_at_sum,
      register,
      offset,
    }
    :byte_at(address) if as_sum(address) is some((register, offset)) => Subject {
      kind: :byte_at_sum,
      register,
      offset,
    }
    _ if as_sum(expression) is some((register, offset)) => Subject { kind: :sum, register, offset }
    else => Subject { kind: :other }
  }
}

fn constant_value(expression: Expression) -> u16? {
  (register, value) = try as_sum(expression)
  if register == zero_register { value } else { none }
}

// Returns the expression as a register plus a constant, if it's just that. r0 is always zero.
fn as_sum(expression: Expression) -> (Field, u16)? {
  match expression {
    :constant(value) => (0, value)
    :register(register) => (u32(register), 0)
    :negative(inner) => (0, u16(0) -% try constant_value(inner))
    :chain(first, rest) => {
      var sum = try as_sum(first)
      for (operator, term) in rest {
        (register, value) = try as_sum(term)
        sum = match operator {
          :add if register == zero_register => (sum.0, sum.1 +% value)
          :add if sum.0 == zero_register => (register, sum.1 +% value)
          :subtract if register == zero_register => (sum.0, sum.1 -% value)
          else => return none
        }
      }

      sum
    }
    else => none
  }
}
