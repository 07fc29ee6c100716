const sample: [u8; 8] = [0x10, 0x10, 0xcc, 0, 0xcc, 0, 0, 0]

test "a trap replaces one byte, which stays readable" {
  var code = PatchedCode.new(sample)
  code.plant(0)
  expect code.bytes == [0xcc, 0x10, 0xcc, 0, 0xcc, 0, 0, 0]
  expect code.own_byte(0) == 0x10
}

test "planting twice doesn't lose the displaced byte" {
  var code = PatchedCode.new(sample)
  code.plant(0)
  code.plant(0)
  code.lift(0)
  expect code.bytes == sample
}

test "a program's own trap survives a planted one" {
  var code = PatchedCode.new(sample)
  code.plant(4)
  expect code.own_byte(4) == 0xcc
  code.lift(4)
  expect code.bytes == sample and not code.is_planted(4)
}
