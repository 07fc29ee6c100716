// Programs for tests to run.
import random
import ./groups { Action, Group, recipes }
import ./image { Image }
import ./isa { Instruction, Op }

pub fn image_of(instructions: [Instruction], data: [u8] = []) -> Image {
  var bytes = List<u8>()
  for instruction in instructions { bytes.extend(instruction.encode()) }
  Image { code_size: bytes.size, bytes: bytes + copy data }
}

// Most random bytes fault at once, so this mostly picks operands that let a program carry on.
pub fn random_image(edit rng: random.Rng) -> Image {
  count = 1 + rng.below(24)
  var instructions = List<Instruction>()
  for _ in 0..count { instructions.push(random_instruction(edit rng, count)) }
  image_of(instructions, [0xcc, 1, 2, 0xff])
}

fn random_instruction(edit rng: random.Rng, count: Int) -> Instruction {
  op = pick(edit rng, Op.all)
  a = pick(edit rng, [0, 1, 1, 2, 2, 3, 15])
  b = pick(edit rng, [0, 0, 1, 2, 3, 15])
  end = 4 * count
  edge = pick(edit rng, [0, 1, 2, 15, 16, end - 1, end, 0x7fff, 0x8000, 0xfffe, 0xffff])
  if rng.below(8) == 0 { return Instruction { op, a, b, n: u16(edge) } }

  target = u16(4 * rng.below(count))
  if op is :jmp | :call { return Instruction { op, n: target } }
  match op.form {
    :branch => Instruction { op, a, b, n: target }
    :memory => Instruction { op, a, n: u16(end + rng.below(6)) }
    else => Instruction { op, a, b, n: u16(pick(edit rng, [edge, 1, 3, 0x1234])) }
  }
}

// Where `image_with_group` puts the group's instructions.
pub const group_start = 6

// Returns a program that sets some registers, runs the group's instructions, and starts again with
// what they've left. Every jump stays inside the program, and most addresses are in its data.
pub fn image_with_group(edit rng: random.Rng, group: Group) -> Image {
  recipe = recipes[Int(group)]
  count = group_start + recipe.size + 2
  words = [0, 1, 4, 4 * count, 4 * count + 1, 4 * count + 2, 0x8000, 0xfffe, rng.below(0x10000)]
  var instructions = List<Instruction>()
  for a in [1, 2, 3, 15] {
    instructions.push(Instruction { op: :mov, a, n: u16(pick(edit rng, words)) })
  }

  instructions.push(Instruction { op: :call, n: 4 * group_start })
  instructions.push(Instruction { op: :jmp, n: 4 * group_start - 8 })
  for step in recipe.steps[..recipe.size] {
    last = instructions[instructions.size - 1].a
    op = pick(edit rng, ops_for(step.action))
    a = if step.link is :a { last } else { pick(edit rng, [1, 2, 3, 15]) }
    b = if step.link is :b { last } else { pick(edit rng, [0, 1, 2, 3, 15]) }
    target = u16(4 * rng.below(count))
    instructions.push(match step.action {
      :jmp | :call => Instruction { op, n: target }
      :branch | :signed => Instruction { op, a, b, n: target }
      else => Instruction { op, a, b, n: u16(pick(edit rng, words)) }
    })
  }

  instructions.push(Instruction { op: :putn, b: 1 })  // No group runs on into this.
  instructions.push(Instruction { op: :jmp, n: 4 * group_start })
  image_of(instructions, [0xcc, 1, 2, 0xff])
}

fn ops_for(action: Action) -> List<Op> {
  match action {
    :slow => [:halt]
    :planted => [:trap]
    :mask => [:bit_and]
    :merge => [:bit_or]
    :xor => [:bit_xor]
    :branch => [:beq, :bne, :blt, :bge]
    :signed => [:blts, :bges]
    :jmpreg => [:jmp]
    :callreg => [:call]
    else => [Op.from_name(action.name) else panic("the other actions are named for their ops")]
  }
}

pub fn pick<T: Copy>(edit rng: random.Rng, choices: [T]) -> T { choices[rng.below(choices.size)] }
