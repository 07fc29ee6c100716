// A breakpoint's condition. It may be asked millions of times a second, so it's turned into a few
// simple tests when it's set.
part proofs/quick_tests

import ./expression { Answer, Expression, Operator, Problem, View, chain_value }
import ./isa { Field, zero_register }
import ./machine { State }
import ./patched_code { PatchedCode }

pub type Condition {
  // The text that the user typed.
  pub readonly source: Text,
  pub readonly expression: Expression,
  first: Test,
  others: List<Test>,
}
  claim is_ordered(@others + [@first])

  // Whenever the tests give an answer, it's the expression's.
  claim every view: View {
    Trial { tests: @others + [@first], view }.decides(
      @others.size,
      @expression.value(view),
      is_true,
      is_false,
    )
  }

// Whether a word is in a range, which may wrap around, and what to do next in each case.
data Test { subject: Subject, low: u16, width: u16, inside: Next, outside: Next }

// The word is found from a register plus an offset.
data Subject { kind: Kind, register: Field = 0, offset: u16 = 0 }

type Kind = sum | depth | word_at_sum | byte_at_sum | other

// The position of another test, or else an answer.
type Next = i32

const is_true: Next = -1
const is_false: Next = -2
const is_unknown: Next = -3

pub fn Condition.new(take source: Text, take expression: Expression) -> Condition {
  claim result.expression == expression

  var tests = List<Test>()
  _ = add_tests(edit tests, expression, is_true, is_false)

  first = tests.pop() else panic("an expression has at least one test")
  Condition { source, expression, first, others: tests }
}

pub inline fn Condition.holds(self, state: State, code: PatchedCode) -> Bool fails Problem {
  proved require state.code_size == code.loaded.size and state.registers[0] == 0
  spec value = @expression.value(View.of(state, code.loaded))
  claim if succeeds { value is :word(word) and result == (word != 0) }
  claim if fails problem { value == :failed(problem) }

  // With a copy made here, the state needn't be stored in memory on the usual path.
  @quick_answer(state, code.loaded)
    else (@expression.evaluate(State { ..state, pc: state.pc }, code) != 0)
}

// Returns none if the simple tests can't tell.
inline fn Condition.quick_answer(self, state: State, code: ProofOnly<List<u8>>) -> Bool? {
  proved require state.code_size == code.size
  spec trial = Trial { tests: @others + [@first], view: View.of(state, code) }
  claim result == trial.answer_from(@others.size)

  var next = @first.decide(state, code)
  if next == is_false { return false }
  while next >= 0 {
    invariant next < @others.size and trial.answer_from(next) == trial.answer_from(@others.size)

    next = @others[next].decide(state, code)
  }

  if next == is_unknown { none } else { next == is_true }
}

inline fn Test.decide(self, state: State, code: ProofOnly<List<u8>>) -> Next {
  proved require state.code_size == code.size
  claim result == @next_for(View.of(state, code))

  Subject { kind, register, offset } = @subject
  var value = state.registers[register] +% offset

  // With so few cases, a chain of tests is quicker than a jump through a table.
  if kind is not :sum {
    if kind is :depth {
      value = u16(state.depth)
    } else if kind is :other or value < state.code_size or value == 0xffff {
      return is_unknown
    } else if kind is :word_at_sum {
      value = state.memory.load_le16(value)
    } else {
      value = state.memory[value]
    }
  }

  if value -% @low <= @width { @inside } else { @outside }
}

// Adds tests that go on to `yes` if the expression is true, and to `no` if it isn't. They're added
// in reverse, so the one to start with is the last. Returns its position.
fn add_tests(edit tests: List<Test>, expression: Expression, yes: Next, no: Next) -> Next {
  proved require is_ordered(tests) and yes < tests.size and no < tests.size
  claim is_ordered(tests)
    and (old tests).is_prefix_of(tests)
    and old tests.size <= result
    and result == tests.size - 1
  claim every trial: Trial {
    if tests.is_prefix_of(trial.tests) {
      trial.decides(result, expression.value(trial.view), yes, no)
    }
  }

  match expression {
    :is_zero(inner) => add_tests(edit tests, inner, no, yes)
    :chain(first, rest) => add_chain_tests(edit tests, first, rest, yes, no)
    else => add_test(edit tests, expression, :unequal, 0, yes, no)
  }
}

fn add_chain_tests(
  edit tests: List<Test>,
  first: Expression,
  rest: [(Operator, Expression)],
  yes: Next,
  no: Next,
) -> Next {
  proved require is_ordered(tests) and yes < tests.size and no < tests.size
  claim is_ordered(tests)
    and (old tests).is_prefix_of(tests)
    and old tests.size <= result
    and result == tests.size - 1
  claim every trial: Trial {
    if tests.is_prefix_of(trial.tests) {
      trial.decides(result, trial.chain(first, rest, rest.size), yes, no)
    }
  }

  // Each && or || at the end is only reached if what's before it hasn't settled the answer.
  var left = rest, if_true = yes, if_false = no
  while left.last() is some((operator, right)) and operator is :both | :either {
    invariant left.is_prefix_of(rest) and is_ordered(tests) and (old tests).is_prefix_of(tests)
    invariant every trial: Trial {
      if tests.is_prefix_of(trial.tests) and trial.chain(first, rest, left.size) is :word(word) {
        trial.decides(
          if word != 0 { if_true } else { if_false },
          trial.chain(first, rest, rest.size),
          yes,
          no,
        )
      }
    }

    next = add_tests(edit tests, right, if_true, if_false)
    if operator is :both { if_true = next } else { if_false = next }
    left = left[..left.size - 1]
  }

  (operator, right) = left.last() else return add_tests(edit tests, first, if_true, if_false)
  if operator.is_comparison() and constant_value(right) is some(limit) {
    subject = if left.size == 1 { first } else { :chain(first, left[..left.size - 1]) }
    prove every trial: Trial {
      subject.value(trial.view) == trial.chain(first, rest, left.size - 1)
    } by {
      ignores_the_rest(trial, first, left[..left.size - 1], rest, left.size - 1)
    }

    return add_test(edit tests, subject, operator, limit, if_true, if_false)
  }

  add_test(edit tests, :chain(first, left), :unequal, 0, if_true, if_false)
}

// Adds a test of `subject comparison limit`. Each comparison, or else its opposite, holds for one
// range that has the limit at an end.
fn add_test(
  edit tests: List<Test>,
  subject: Expression,
  comparison: Operator,
  limit: u16,
  yes: Next,
  no: Next,
) -> Next {
  proved require comparison.is_comparison()
  proved require is_ordered(tests) and yes < tests.size and no < tests.size
  claim is_ordered(tests)
    and (old tests).is_prefix_of(tests)
    and old tests.size <= result
    and result == tests.size - 1
  claim every trial: Trial {
    if tests.is_prefix_of(trial.tests) {
      trial.decides(result, comparison.value(subject.value(trial.view), :word(limit)), yes, no)
    }
  }

  (low, high): (u16, u16) = match comparison {
    :at_most | :greater => (0, limit)
    :at_least | :less => (limit, 0xffff)
    :signed_at_most | :signed_greater => (0x8000, limit)
    :signed_at_least | :signed_less => (limit, 0x7fff)
    else => (limit, limit)
  }

  is_opposite = comparison is :unequal | :greater | :less | :signed_greater | :signed_less
  (inside, outside) = if is_opposite { (no, yes) } else { (yes, no) }

  tests.push(Test { subject: subject_for(subject), low, width: high -% low, inside, outside })
  i32(tests.size - 1)
}

fn subject_for(expression: Expression) -> Subject {
  claim every view: View {
    if view.registers[0] == 0 and result.word(view) is some(word) {
      expression.value(view) == :word(word)
    }
  }

  match expression {
    :depth => Subject { kind: :depth }
    :word_at(address) if as_sum(address) is some((register, offset)) => Subject {
      kind: :word_at_sum,
      register,
      offset,
    }
    :byte_at(address) if as_sum(address) is some((register, offset)) => Subject {
      kind: :byte_at_sum,
      register,
      offset,
    }
    _ if as_sum(expression) is some((register, offset)) => Subject { kind: :sum, register, offset }
    else => Subject { kind: :other }
  }
}

fn constant_value(expression: Expression) -> u16? {
  claim if result is some(constant) {
    every view: View { is_sum(expression.value(view), (0, constant), view) }
  }

  (register, value) = try as_sum(expression)
  if register == zero_register { value } else { none }
}

// Returns the expression as a register plus a constant, if it's just that. r0 is always zero.
fn as_sum(expression: Expression) -> (Field, u16)? {
  claim if result is some(found) {
    every view: View { is_sum(expression.value(view), found, view) }
  }

  match expression {
    :constant(value) => (0, value)
    :register(register) => (u32(register), 0)
    :negative(inner) => (0, u16(0) -% try constant_value(inner))
    :chain(first, rest) => {
      var sum = try as_sum(first)
      for i, (operator, term) in rest {
        invariant every view: View {
          is_sum(chain_value(first.value(view), rest, i, view), sum, view)
        }

        (register, value) = try as_sum(term)
        sum = match operator {
          :add if register == zero_register => (sum.0, sum.1 +% value)
          :add if sum.0 == zero_register => (register, sum.1 +% value)
          :subtract if register == zero_register => (sum.0, sum.1 -% value)
          else => return none
        }
      }

      sum
    }
    else => none
  }
}
