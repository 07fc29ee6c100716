// The instruction set of the Pip-16. Every instruction is four bytes:
//
//   byte 0     the opcode
//   byte 1     register a in the high four bits, and register b in the low four
//   bytes 2-3  the number n, low byte first
//
// Most instructions work on register a and the value b + n. Register 0 is always zero, so that one
// form covers a constant, a register, and a register with an offset.
import ./opcode
import ./semantics

pub const instruction_size = 4
pub const memory_size = 0x10000

pub type Register = Int where 0 <= it < 16

// A register's number as it's kept for a hot loop, since the host loads 32 bits quickest.
pub type Field = u32 where it < 16

pub const zero_register: Register = 0
pub const stack_pointer: Register = 15

// The operands that an instruction is written with.
pub type Form =
  | bare            // ret
  | register        // pop a
  | value           // jmp b + n
  | register_value  // add a, b + n
  | memory          // load a, [b + n]
  | branch          // beq a, b, n

pub table Op | code: u8       | form: Form {
  halt       | opcode.halt    | :bare
  trap       | opcode.trap    | :bare
  mov        | opcode.mov     | :register_value
  add        | opcode.add     | :register_value
  sub        | opcode.sub     | :register_value
  mul        | opcode.mul     | :register_value
  div        | opcode.div     | :register_value
  mod        | opcode.mod     | :register_value
  bit_and    | opcode.bit_and | :register_value
  bit_or     | opcode.bit_or  | :register_value
  bit_xor    | opcode.bit_xor | :register_value
  shl        | opcode.shl     | :register_value
  shr        | opcode.shr     | :register_value
  load       | opcode.load    | :memory
  loadb      | opcode.loadb   | :memory
  store      | opcode.store   | :memory
  storeb     | opcode.storeb  | :memory
  push       | opcode.push    | :value
  pop        | opcode.pop     | :register
  jmp        | opcode.jmp     | :value
  call       | opcode.call    | :value
  ret        | opcode.ret     | :bare
  beq        | opcode.beq     | :branch
  bne        | opcode.bne     | :branch
  blt        | opcode.blt     | :branch
  bge        | opcode.bge     | :branch
  blts       | opcode.blts    | :branch
  bges       | opcode.bges    | :branch
  putc       | opcode.putc    | :value
  putn       | opcode.putn    | :value
}

// `and` and `or` can't be the names of cases.
pub fn Op.mnemonic(self) -> Str { @name.trim_prefix("bit_") }

pub data Instruction { op: Op, a: Register = 0, b: Register = 0, n: u16 = 0 }

pub fn Instruction.encode(self) -> [u8; 4] {
  [@op.code, u8(@a * 16 + @b), u8(@n % 256), u8(@n / 256)]
}

// Returns none if the opcode isn't one of the machine's.
pub fn decode(bytes: [u8]) -> Instruction? {
  require bytes.size == instruction_size
  claim result == semantics.instruction_at(bytes, 0)

  op = try Op.all.first_where(op => op.code == bytes[0])
  (a, b, n) = operands(bytes)
  Instruction { op, a, b, n }
}

pub inline fn operands(bytes: [u8]) -> (Register, Register, u16) {
  require bytes.size == instruction_size

  (bytes[1] >> 4, bytes[1] & 15, bytes.load_le16(2))
}

pub fn register_name(register: Register) -> Text {
  if register == stack_pointer { "sp" } else { "r{register}" }
}

pub fn find_register(name: Str) -> Register? {
  if name == "sp" { return stack_pointer }
  number = try (try name.strip_prefix("r")).parse_digits(10)
  Register.of(number)
}

// Reads a word as a two's complement number.
pub inline fn signed(word: u16) -> i16 { i16.wrap(word) }

// A shift by 16 or more moves every bit out.
pub inline fn shift_left(word: u16, count: u16) -> u16 {
  if count < 16 { word <<% count } else { 0 }
}

pub inline fn shift_right(word: u16, count: u16) -> u16 {
  if count < 16 { word >> count } else { 0 }
}
