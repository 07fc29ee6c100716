test "an instruction's bytes, worked by hand" {
  expect Instruction { op: :add, a: 1, b: 15, n: 0x1234 }.encode() == [0x11, 0x1f, 0x34, 0x12]
  expect decode([0xcc, 0, 0, 0]) == Instruction { op: :trap }
  expect decode([0, 0, 0, 0]) is none
}

test "decoding undoes encoding" (a: Register, b: Register, n: u16) {
  for op in Op.all {
    instruction = Instruction { op, a, b, n }
    expect decode(instruction.encode()) == instruction
  }
}

test "registers are found by their names" {
  for register in 0..16 { expect find_register(register_name(register)) == register }
  expect find_register("r15") == stack_pointer
  expect find_register(each("r16", "r", "r-1", "x1", "")) is none
}

test "a long shift gives zero" {
  expect shift_left(0xffff, 15) == 0x8000 and shift_right(0xffff, 15) == 1
  expect shift_left(0xffff, 16) == 0 and shift_right(0xffff, 0xffff) == 0
}
