import random
import scan
import ./assembler
import ./labels { Labels }
import ./samples { pick }
import ./target { Target, step_to_trap }

const words = ["0", "1", "2", "7", "16", "0x7fff", "0x8000", "0xfffe", "0xffff"]

fn random_expression(edit rng: random.Rng, depth: Int) -> Text {
  if depth == 0 {
    return pick(edit rng, [
      pick(edit rng, words),
      pick(edit rng, ["r0", "r1", "r2", "sp", "pc", "depth"]),
    ])
  }

  left = random_expression(edit rng, rng.below(depth))
  right = random_expression(edit rng, depth - 1)
  match rng.below(10) {
    0 => "{pick(edit rng, ["!", "-"])}({right})"
    1 => "{pick(edit rng, ["[", "byte["])}{right}]"
    2 => "({left}) {pick(edit rng, ["+", "-"])} ({right})"
    3 | 4 => "{left} {pick(edit rng, ["&&", "||"])} {right}"
    5 | 6 => {
      comparison = pick(edit rng, Operator.all.filter(operator => operator.is_comparison()))
      "({right}) {comparison.symbol} {pick(edit rng, words)}"
    }
    else => "({left}) {pick(edit rng, Operator.all).symbol} ({right})"
  }
}

fn parse(source: Str) -> Expression {
  var input = scan.new(source)
  expression.read(edit input, Labels.new())
}

// Returns a program that's stopped in a call, at a planted trap.
fn stopped(r1: Str, r2: Str) -> Target {
  source = "mov r1, {r1}\nmov r2, {r2}\npush r1\ncall inner\ninner: halt\n.data\n.word 7, 0x8000"
  var target = Target.new(assembler.assemble(source).image)
  target.plant(16)
  expect step_to_trap(edit target, 10) == :trapped
  target
}

fn expect_agreement(parsed: Expression, target: Target) {
  state = target.machine.state()
  if Condition.new("", parsed).quick_answer(state, target.code.loaded) is some(answer) {
    expect answer == (parsed.evaluate(state, target.code) != 0)
  }
}

test "a random condition's tests give its expression's answer" (seed: u32) {
  var rng = random.new(seed)
  target = stopped(pick(edit rng, words), pick(edit rng, words))
  for _ in 0..40 {
    source = random_expression(edit rng, 4)
    trace(source)
    expect_agreement(parse(source), target)
  }
}

test "each operator is right at the edges of both ranges" {
  target = stopped(each(words), "0")
  for operator in Operator.all {
    for limit in words {
      expect_agreement(parse("r1 {operator.symbol} {limit}"), target)
    }
  }
}

test "the usual conditions need no evaluation" {
  condition = Condition.new("", parse("r1 s< -1 && [sp + 2] == 7 || !(depth > 3 && byte[8 + r2])"))
  expect (condition.others + [condition.first]).all(test => test.subject.kind is not :other)
}

test "a long condition doesn't overflow the stack" {
  expect_agreement(parse("r1 && ".repeat(50_000) + "r2 || depth"), stopped("1", "0"))
}
