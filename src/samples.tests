// Programs for tests to run.
import random
import ./groups { Action, Group, recipes }
import ./image { Image }
import ./isa { Instruction, Op }

pub fn image_of(instructions: [Instruction], data: [u8] = []) -> Image {
  var bytes = List<u8>()
  for instruction in instructions { bytes.extend(instruction.encode()) }
  Image { code_size: bytes.size, bytes: bytes + copy data }
}

// Most random bytes fault at once, so this mostly picks operands that let a program carry on.
pub fn random_image(edit rng: random.Rng) -> Image {
  count = 1 + rng.below(24)
  var instructions = List<Instruction>()
  for _ in 0..count { instructions.push(random_instruction(edit rng, count)) }
  image_of(instructions, [0xcc, 1, 2, 0xff])
}

fn random_instruction(edit rng: random.Rng, count: Int) -> Instruction {
  op = pick(edit rng, Op.all)
  a = pick(edit rng, [0, 1, 1, 2, 2, 3, 15])
  b = pick(edit rng, [0, 0, 1, 2, 3, 15])
  end = 4 * count
  edge = pick(edit rng, [0, 1, 2, 15, 16, end - 1, end, 0x7fff, 0x8000, 0xfffe, 0xffff])
  if rng.below(8) == 0 { return Instruction { op, a, b, n: u16(edge) } }

  target = u16(4 * rng.below(count))
  if op is :jmp | :call { return Instruction { op, n: target } }
  match op.form {
    :branch => Instruction { op, a, b, n: target }
    :memory => Instruction { op, a, n: u16(end + rng.below(6)) }
    else => Instruction { op, a, b, n: u16(pick(edit rng, [edge, 1, 3, 0x1234])) }
  }
}

// The other two only mark a slot, and no instructions make them.
pub const instruction_groups: List<Group> = Group.all.filter(group => group is not :planted | :walk)

// Where `image_with_group` puts the group's instructions.
pub const group_start = 6

// Returns a program that sets some registers, runs the group's instructions, and starts again with
// what they've left. Most jumps stay inside the program, and most addresses are in its data.
pub fn image_with_group(edit rng: random.Rng, group: Group) -> Image {
  recipe = recipes[Int(group)]
  count = group_start + recipe.size + 2
  words = [0, 1, 4, 4 * count, 4 * count + 1, 4 * count + 2, 0x8000, 0xfffe, rng.below(0x10000)]
  var instructions = List<Instruction>()
  for a in [1, 2, 3, 15] {
    instructions.push(Instruction { op: :mov, a, n: u16(pick(edit rng, words)) })
  }

  instructions.push(Instruction { op: :call, n: 4 * group_start })
  instructions.push(Instruction { op: :jmp, n: 4 * group_start - 8 })
  for step in recipe.steps[..recipe.size] {
    last = instructions[instructions.size - 1].a
    op = pick(edit rng, ops_for(step.action))
    a = if step.link is :a { last } else { pick(edit rng, [1, 2, 3, 15]) }
    b = if step.link is :b { last } else { pick(edit rng, [0, 1, 2, 3, 15]) }
    target = u16(4 * rng.below(count))
    instructions.push(match step.action {
      :drop => Instruction { op }
      :probe => Instruction { op, b, n: u16(pick(edit rng, words)) }
      :stray | :strays => Instruction { op, a, b, n: target + 1 }
      :jmp | :call => Instruction { op, n: target }
      :branch | :signed => Instruction { op, a, b, n: target }
      else => Instruction { op, a, b, n: u16(pick(edit rng, words)) }
    })
  }

  instructions.push(Instruction { op: :putn, b: 1 })  // No group runs on into this.
  instructions.push(Instruction { op: :jmp, n: 4 * group_start })
  image_of(instructions, [0xcc, 1, 2, 0xff])
}

// Returns a program that repeats a small loop over its data. The loop is often a walk, or nearly.
pub fn image_with_loop(edit rng: random.Rng) -> Image {
  top = 16
  data = 64
  var instructions = List<Instruction>()
  for a in 1..=4 {
    near = pick(edit rng, [data, data, data + 40, data + 40, 0, 0x8000, 0x10000])
    instructions.push(Instruction { op: :mov, a, n: u16.wrap(near + rng.below(24) - 8) })
  }

  comparisons: [Op; 6] = [:beq, :bne, :blt, :bge, :blts, :bges]
  var body = List<Instruction>()
  stride = u16.wrap(pick(edit rng, [1, 1, 2, 3, -1, -2, 0, 0x7fff, 0x8000, 0xc001]))
  body.push(Instruction {
    op: pick(edit rng, [:add, :sub]),
    a: 1,
    b: pick(edit rng, [0, 0, 0, 4]),
    n: stride,
  })

  (load, store): (Op, Op) = pick(edit rng, [(:load, :store), (:loadb, :storeb), (:load, :storeb)])
  if rng.below(3) > 0 {
    body.push(Instruction { op: load, a: pick(edit rng, [5, 5, 5, 0, 1]), b: 1 })
  }

  if rng.below(3) > 0 {
    n = u16.wrap(rng.below(5) - 2)
    body.push(Instruction {
      op: store,
      a: pick(edit rng, [5, 5, 1, 3]),
      b: pick(edit rng, [1, 1, 2]),
      n,
    })
  }

  for _ in 0..rng.below(4) {
    (a, b) = (rng.below(6), rng.below(6))
    extra = if rng.below(2) == 0 {
      Instruction { op: pick(edit rng, comparisons), a, b }
    } else {
      op: Op = pick(edit rng, [:mov, :mov, :add, :sub, :mul, :shl, :bit_xor])
      Instruction { op, a, b: pick(edit rng, [0, b]), n: u16(rng.below(3)) }
    }

    body.insert(rng.below(body.size + 1), extra)
  }

  body.rotate_left(pick(edit rng, [0, 1, rng.below(body.size)]))
  instructions.append(body)
  instructions.push(
    if rng.below(4) == 0 {
      Instruction { op: :jmp, n: u16(top) }
    } else {
      (a, b): (Int, Int) =
        pick(edit rng, [(1, 2), (2, 1), (5, 3), (3, 5), (rng.below(6), rng.below(6))])
      Instruction { op: pick(edit rng, comparisons), a, b, n: u16(top) }
    }
  )

  // The code's last slots start it again, so that the data starts at a known address.
  while instructions.size < data / 4 { instructions.push(Instruction { op: :jmp }) }
  image_of(instructions, List.filled_by(80, _ => pick(edit rng, [u8(0), 0, 0, 1, 70, 0x80, 0xff])))
}

fn ops_for(action: Action) -> List<Op> {
  match action {
    :slow => [:halt]
    :planted | :walk => []
    :drop => [:pop]
    :probe => [:div, :mod, :load, :loadb]
    :mask => [:bit_and]
    :merge => [:bit_or]
    :xor => [:bit_xor]
    :branch | :stray => [:beq, :bne, :blt, :bge]
    :signed | :strays => [:blts, :bges]
    :jmpreg => [:jmp]
    :callreg => [:call]
    else => [Op.from_name(action.name) else panic("the other actions are named for their ops")]
  }
}

pub fn pick<T: Copy>(edit rng: random.Rng, choices: [T]) -> T { choices[rng.below(choices.size)] }
