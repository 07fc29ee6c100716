// The first byte of each instruction. None has the opcode 0, so that zeroed bytes fault.

pub const halt: u8 = 0x01
pub const trap: u8 = 0xcc
pub const mov: u8 = 0x10
pub const add: u8 = 0x11
pub const sub: u8 = 0x12
pub const mul: u8 = 0x13
pub const div: u8 = 0x14
pub const mod: u8 = 0x15
pub const bit_and: u8 = 0x16
pub const bit_or: u8 = 0x17
pub const bit_xor: u8 = 0x18
pub const shl: u8 = 0x19
pub const shr: u8 = 0x1a
pub const load: u8 = 0x20
pub const loadb: u8 = 0x21
pub const store: u8 = 0x22
pub const storeb: u8 = 0x23
pub const push: u8 = 0x24
pub const pop: u8 = 0x25
pub const jmp: u8 = 0x30
pub const call: u8 = 0x31
pub const ret: u8 = 0x32
pub const beq: u8 = 0x40
pub const bne: u8 = 0x41
pub const blt: u8 = 0x42
pub const bge: u8 = 0x43
pub const blts: u8 = 0x44
pub const bges: u8 = 0x45
pub const putc: u8 = 0x50
pub const putn: u8 = 0x51
