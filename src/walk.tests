import random
import ./assembler
import ./decoded_code { DecodedCode }
import ./image { Image }
import ./model { Model }
import ./samples { image_with_loop }
import ./target { Target }

fn has_walk(image: Image) -> Bool { not DecodedCode.new(image.code()).walks.is_empty() }

// Each of these ends with a halt or a fault.
const walks = [
  "mov r1, 100\nmov r2, 300\ntop: storeb r2, [r1]\nadd r1, 1\nbne r1, r2, top\nhalt",
  "mov r1, 7\ntop: mov r3, 500\nbge r2, r3, end\nstore r1, [r2+100]\nadd r2, r1\njmp top\nend: halt",
  "mov r2, 90\ntop: mov r3, r1\nshl r3, 1\nstore r1, [r3+100]\nadd r1, 1\nsub r2, 1\nblts r0, r2, top\nhalt",
  "mov r1, text\ntop: loadb r2, [r1]\nadd r1, 1\nbne r2, r0, top\nhalt\n.data\ntext: .text \"a long text\"",
  "mov r1, last\nmov r3, 2\ntop: load r2, [r1-2]\nbge r3, r2, end\nstore r2, [r1]\nsub r1, 2\njmp top\nend: halt\n.data\n.word 1, 3, 5, 7, 9\nlast: .word 0",
  // The copy overlaps what it reads.
  "mov r1, one\nmov r3, 200\ntop: load r2, [r1]\nstore r2, [r1+1]\nadd r1, 1\nblt r1, r3, top\nhalt\n.data\none: .word 0x1234",
  // These run into the two ends of the data.
  "mov r1, 0xff01\ntop: store r1, [r1]\nadd r1, 2\njmp top",
  "mov r1, 200\ntop: storeb r1, [r1]\nsub r1, 1\njmp top",
]

test "the usual loops are walks, and end as they would on the plain machine" {
  expect_same_end(each(walks))
}

test "a walk ends in the right lap, whichever way its counter is compared" {
  branch = "{each("beq", "bne", "blt", "bge", "blts", "bges")} {each("r1, r2", "r2, r1")}"
  ending = each("{branch}, top", "{branch}, end\njmp top")
  limit = each(0, 0x8000)
  (offset, stride) = each((-9, 1), (9, -1), (0, 1), (0, -1))

  // The stores reach the end of the data, if nothing else ends the loop.
  start = "mov r1, {limit + offset}\nmov r2, {limit}\nmov r3, -30"
  expect_same_end("{start}\ntop: storeb r1, [r3]\nadd r3, 1\nadd r1, {stride}\n{ending}\nend: halt")
}

fn expect_same_end(source: Str) {
  image = assembler.assemble(source).image
  expect has_walk(image)

  var target = Target.new(image), model = Model.new(image), outcome = model.step()
  while outcome is :moved { outcome = model.step() }
  expect "{target.run_alone(100_000)}" == "{outcome}"
  expect model.matches(target.machine)
}

// The proofs only say that a walk runs no lap that it shouldn't, and one that ran none would pass.
test "a walk runs every lap before the last in bulk, as far as its budget goes" {
  stride = each(1, 2, 7, -1, -3)
  ending = each("bne r1, r2", if stride > 0 { "blt r1, r2" } else { "blts r2, r1" })
  work = each("storeb r2, [r1]", "load r3, [r1]", "load r3, [r1]\nstore r3, [r1+2]")
  image = assembler.assemble("top: {work}\nadd r1, {stride}\n{ending}, top").image
  walk = DecodedCode.new(image.code()).walks[0].walk
  (budget, laps) = each((100_000, 99), (10 * walk.size - 1, 9))

  machine = Target.new(image).machine
  var registers: Registers = [0; 16], memory = copy machine.memory
  (registers[1], registers[2]) = (1000, u16(1000 + 100 * stride))
  count = walk.run(
    edit registers,
    edit memory.value,
    u16(image.code_size),
    budget,
    machine.course,
    proof_only(machine.snapshot()),
  )
  expect count == laps * walk.size and registers[1] == 1000 + laps * stride
}

test "a walk that never ends keeps to its budget" {
  var target = Target.new(assembler.assemble("top: store r1, [100]\nadd r1, 1\njmp top").image)
  expect target.run_alone(3 * 70_000 + 1) == :paused
  expect target.machine.pc == 4 and target.machine.memory.load_le16(100) == 70_000 % 65_536
}

test "many of the random loops that other tests run are walks" {
  var rng = random.new(1)
  expect List.filled_by(300, _ => has_walk(image_with_loop(edit rng))).count(found => found) > 50
}
