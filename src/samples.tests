// Programs for tests to run.
import random
import ./image { Image }
import ./isa { Instruction, Op }

pub fn image_of(instructions: [Instruction], data: [u8] = []) -> Image {
  var bytes = List<u8>()
  for instruction in instructions { bytes.extend(instruction.encode()) }
  Image { code_size: bytes.size, bytes: bytes + copy data }
}

// Most random bytes fault at once, so this mostly picks operands that let a program carry on.
pub fn random_image(edit rng: random.Rng) -> Image {
  count = 1 + rng.below(24)
  var instructions = List<Instruction>()
  for _ in 0..count { instructions.push(random_instruction(edit rng, count)) }
  image_of(instructions, [0xcc, 1, 2, 0xff])
}

fn random_instruction(edit rng: random.Rng, count: Int) -> Instruction {
  op = pick(edit rng, Op.all)
  a = pick(edit rng, [0, 1, 1, 2, 2, 3, 15])
  b = pick(edit rng, [0, 0, 1, 2, 3, 15])
  end = 4 * count
  edge = pick(edit rng, [0, 1, 2, 15, 16, end - 1, end, 0x7fff, 0x8000, 0xfffe, 0xffff])
  if rng.below(8) == 0 { return Instruction { op, a, b, n: u16(edge) } }

  target = u16(4 * rng.below(count))
  if op is :jmp | :call { return Instruction { op, n: target } }
  match op.form {
    :branch => Instruction { op, a, b, n: target }
    :memory => Instruction { op, a, n: u16(end + rng.below(6)) }
    else => Instruction { op, a, b, n: u16(pick(edit rng, [edge, 1, 3, 0x1234])) }
  }
}

pub fn pick<T: Copy>(edit rng: random.Rng, choices: [T]) -> T { choices[rng.below(choices.size)] }
