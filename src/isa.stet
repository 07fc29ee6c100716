// The instruction set of the Pip-16. Every instruction is four bytes:
//
//   byte 0     the opcode
//   byte 1     register a in the high four bits, and register b in the low four
//   bytes 2-3  the number n, low byte first
//
// Most instructions work on register a and the value b + n. Register 0 is always zero, so that one
// form covers a constant, a register, and a register with an offset.

pub const instruction_size = 4
pub const memory_size = 0x10000

pub type Register = Int where 0 <= it < 16

pub const zero_register: Register = 0
pub const stack_pointer: Register = 15

// The operands that an instruction is written with.
pub type Form =
  | bare            // ret
  | register        // pop a
  | value           // jmp b + n
  | register_value  // add a, b + n
  | memory          // load a, [b + n]
  | branch          // beq a, b, n

// No instruction has the opcode 0, so that zeroed bytes fault.
pub table Op | code: u8 | form: Form {
  halt       | 0x01     | :bare
  trap       | 0xcc     | :bare
  mov        | 0x10     | :register_value
  add        | 0x11     | :register_value
  sub        | 0x12     | :register_value
  mul        | 0x13     | :register_value
  div        | 0x14     | :register_value
  mod        | 0x15     | :register_value
  bit_and    | 0x16     | :register_value
  bit_or     | 0x17     | :register_value
  bit_xor    | 0x18     | :register_value
  shl        | 0x19     | :register_value
  shr        | 0x1a     | :register_value
  load       | 0x20     | :memory
  loadb      | 0x21     | :memory
  store      | 0x22     | :memory
  storeb     | 0x23     | :memory
  push       | 0x24     | :value
  pop        | 0x25     | :register
  jmp        | 0x30     | :value
  call       | 0x31     | :value
  ret        | 0x32     | :bare
  beq        | 0x40     | :branch
  bne        | 0x41     | :branch
  blt        | 0x42     | :branch
  bge        | 0x43     | :branch
  blts       | 0x44     | :branch
  bges       | 0x45     | :branch
  putc       | 0x50     | :value
  putn       | 0x51     | :value
}

// `and` and `or` can't be the names of cases.
pub fn Op.mnemonic(self) -> Str { @name.trim_prefix("bit_") }

const ops_by_code: [Op?; 256] = index_ops()

fn index_ops() -> [Op?; 256] {
  var ops: [Op?; 256] = [none; 256]
  for op in Op.all { ops[op.code] = op }
  ops
}

pub data Instruction { op: Op, a: Register = 0, b: Register = 0, n: u16 = 0 }

pub fn Instruction.encode(self) -> [u8; 4] {
  [@op.code, u8(@a * 16 + @b), u8(@n % 256), u8(@n / 256)]
}

// Returns none if the opcode isn't one of the machine's.
pub inline fn decode(bytes: [u8]) -> Instruction? {
  require bytes.size == instruction_size

  op = try ops_by_code[bytes[0]]
  Instruction { op, a: Int(bytes[1] >> 4), b: Int(bytes[1] & 15), n: bytes.load_le16(2) }
}

pub fn register_name(register: Register) -> Text {
  if register == stack_pointer { "sp" } else { "r{register}" }
}

pub fn find_register(name: Str) -> Register? {
  if name == "sp" { return stack_pointer }
  number = try (try name.strip_prefix("r")).parse_digits(10)
  Register.of(number)
}

// Reads a word as a two's complement number.
pub inline fn signed(word: u16) -> i16 { i16.wrap(word) }

// A shift by 16 or more moves every bit out.
pub inline fn shift_left(word: u16, count: u16) -> u16 {
  if count < 16 { word <<% count } else { 0 }
}

pub inline fn shift_right(word: u16, count: u16) -> u16 {
  if count < 16 { word >> count } else { 0 }
}
