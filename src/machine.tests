import random
import ./isa { Instruction }
import ./model { Model }
import ./samples { group_start, image_of, image_with_group, image_with_loop, random_image }
import ./target { Target, step_to_trap }

fn run_all(instructions: [Instruction]) -> (Exit, Machine) {
  image = image_of(instructions)
  var target = Target.new(image)
  exit = target.run_alone(100_000)
  (exit, target.machine)
}

test "a loop adds up 1 to 10" {
  (exit, machine) = run_all([
    Instruction { op: :mov, a: 1, n: 10 },
    Instruction { op: :add, a: 2, b: 1 },
    Instruction { op: :sub, a: 1, n: 1 },
    Instruction { op: :bne, a: 1, n: 4 },
    Instruction { op: :putn, b: 2 },
    Instruction { op: :halt },
  ])
  expect exit == :halted and machine.output == "55".bytes
  expect machine.pc == 20 and machine.executed == 32
}

test "a program can't read or write its code" {
  op: isa.Op = each(:load, :loadb, :store, :storeb)
  expect run_all([Instruction { op, a: 1, n: 3 }]).0 == :faulted(:bad_access(3))
  expect run_all([Instruction { op, a: 1, n: 4 }]).0 == :faulted(:end_of_code)
}

test "runaway calls and pushes fault" {
  (exit, machine) = run_all([Instruction { op: :call }])
  expect exit == :faulted(:calls_too_deep) and machine.depth() == 65535
  expect run_all([Instruction { op: :push }, Instruction { op: :jmp }]).0
    == :faulted(:bad_access(6))
}

test "a load or a division into r0 faults just where any other would" {
  op: isa.Op = each(:div, :mod, :load, :loadb)
  n: u16 = each(0, 1, 7, 8, 0xfffe, 0xffff)
  expect_agreement(image_of([Instruction { op, n }, Instruction { op: :halt }], [1, 2]))
}

fn expect_agreement(image: Image) {
  expect_agreement_of(image, :plain)
  expect_agreement_of(image, :alone)
}

// A plain step stops at a trap, and a run with no debugger passes it.
type Runner = plain | alone

// Runs both in slices of several sizes. Only the larger ones reach the fast loop.
fn expect_agreement_of(image: Image, runner: Runner) {
  var target = Target.new(image), model = Model.new(image)
  for budget in [30, 1, 0, 2, 7, 50, 50, 50] {
    exit = if runner is :plain {
      step_to_trap(edit target, budget)
    } else {
      target.run_alone(budget)
    }

    var expected = Exit.paused
    for _ in 0..budget {
      is_trap = model.pc < model.code_size and model.memory[model.pc] == 0xcc
      expected = if is_trap and runner is :plain {
        :trapped
      } else {
        match model.step() {
          :moved => :paused
          :halted => :halted
          :faulted(fault) => :faulted(fault)
        }
      }
    }

    expect exit == expected
    expect model.matches(target.machine) and target.machine.output == model.output
    if exit is :trapped {
      expect target.step_past_trap() == :paused and model.step() == :moved
    }
  }
}

test "the machine agrees with the plain one on random programs" (seed: u32) {
  var rng = random.new(seed)
  for _ in 0..10 { expect_agreement(random_image(edit rng)) }
}

test "the machine agrees with the plain one on every opcode" (operands: [u8; 3]) {
  for code in 0..256 {
    expect_agreement(Image { bytes: concat([[u8(code)], operands]), code_size: 4 })
  }
}

test "the machine agrees with the plain one on every group" {
  group = each(samples.instruction_groups)
  var rng = random.new(Int(group)), is_tried = false
  for _ in 0..12 {
    image = image_with_group(edit rng, group)
    is_tried = is_tried or DecodedCode.new(image.code()).slots[group_start].group == group
    expect_agreement_of(image, :alone)
  }

  expect is_tried
}

test "every comparison is right at the edges of both ranges" {
  edges: [u16; 6] = [0, 1, 0x7fff, 0x8000, 0xfffe, 0xffff]
  target: u16 = each(0, 1)  // No instruction starts at 1.
  expect_agreement(image_of([
    Instruction { op: :mov, a: 1, n: each(edges) },
    Instruction { op: :mov, a: 2, n: each(edges) },
    Instruction { op: each(:beq, :bne, :blt, :bge, :blts, :bges), a: 1, b: 2, n: target },
  ]))
}

test "the machine agrees with the plain one on small loops" (seed: u32) {
  var rng = random.new(seed)
  for _ in 0..10 { expect_agreement_of(image_with_loop(edit rng), :alone) }
}
