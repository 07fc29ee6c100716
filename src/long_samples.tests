// Random programs of hundreds of instructions, with loops, walks, calls and deep recursions. Unlike
// random instructions, they seldom fault, and their calls return.
import random
import ./assembler
import ./decoded_code { DecodedCode }
import ./model { Model }
import ./samples { pick }

const function_count = 6

// `padding` instructions that never run come first, to move the rest to high addresses.
pub fn long_source(edit rng: random.Rng, padding: Size = 0) -> Text {
  var source = "jmp main\n{"halt\n".repeat(padding)}main: "
  for function in 0..function_count { source.add("call f{function}\n") }
  source.add("halt\n")
  for function in 0..function_count {
    source.add("f{function}:\n")
    for i in 0..4 + rng.below(12) {
      source.add("{piece(edit rng, function, "f{function}_{i}")}\n")
    }

    source.add("ret\n")
  }

  source + ".data\nitems: .text \"some bytes to search and copy\"\n.zero 400"
}

// A function only calls later ones. The piece's labels start with `name`.
fn piece(edit rng: random.Rng, function: Int, name: Str) -> Text {
  callee = function + 1 + rng.below(3)
  (size, stride) = pick(edit rng, [("b", 1), ("", 2), ("", 3)])
  end = "items+{stride * pick(edit rng, [1, 5, 40])}"
  match rng.below(14) {
    0 if callee < function_count => "call f{callee}"
    1 if callee < function_count => "mov r6, f{callee}\ncall r6"
    2 => """
      mov r7, {1 + rng.below(9)}
      {name}: {arithmetic(edit rng)}
      sub r7, 1
      bne r7, r0, {name}
      """
    3 => """
      {pick(edit rng, ["beq", "bne", "blt", "bge", "blts", "bges"])} r1, r2, {name}
      {arithmetic(edit rng)}
      {name}: putn r1
      """
    4 => """
      mov r6, items
      mov r7, {end}
      {name}: store{size} r1, [r6]
      add r1, 3
      add r6, {stride}
      blt r6, r7, {name}
      """
    5 => """
      mov r6, items
      mov r7, {end}
      {name}: load{size} r2, [r6]
      store{size} r2, [r6+{pick(edit rng, [1, 2, 150])}]
      add r6, {stride}
      bne r6, r7, {name}
      """
    6 => "mov r6, items\n{name}: loadb r3, [r6]\nadd r6, 1\nbne r3, r0, {name}"
    // The deepest of these needs more room for calls than the fast loop starts with.
    7 => """
      mov r7, {pick(edit rng, [1, 3, 3, 150])}
      call {name}
      jmp {name}_end
      {name}: beq r7, r0, {name}_back
      push r7
      sub r7, 1
      call {name}
      pop r2
      add r1, r2
      {name}_back: ret
      {name}_end: putc 10
      """
    8 if rng.below(4) == 0 => "trap"
    9 => "push r1\n{arithmetic(edit rng)}\npop r{rng.below(4)}"
    else => arithmetic(edit rng)
  }
}

fn arithmetic(edit rng: random.Rng) -> Text {
  lines = List.filled_by(1 + rng.below(6), _ => {
    op = pick(edit rng, ["mov", "mov", "add", "sub", "mul", "and", "or", "xor", "shl", "shr"])
    "{op} r{1 + rng.below(3)}, r{rng.below(4)}+{rng.below(8)}"
  })

  lines.join("\n")
}

test "the long programs have walks and deep calls, and run to their ends" {
  var rng = random.new(1), deepest = 0
  for _ in 0..10 {
    image = assembler.assemble(long_source(edit rng)).image
    expect image.code_size > 4 * 150 and not DecodedCode.new(image.code()).walks.is_empty()
    var model = Model.new(image)
    while model.step() is :moved { deepest = max(deepest, model.returns.size) }
    expect model.step() == :halted and model.executed > 1000
  }

  expect deepest > 150
}
