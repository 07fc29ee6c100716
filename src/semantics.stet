// What a Pip-16 program does with no debugger, an instruction at a time. Only proofs use this, and
// the claims about the machine and the debugger are all in its terms.
import ./image { Image }
import ./isa { Instruction, Op, Register }
import ./machine { Exit, Fault, Memory, Registers }

// All that there is to know about a program between two instructions.
pub spec data Snapshot {
  pc: Int,
  registers: Registers,
  memory: Memory,
  returns: List<u16>,
  executed: Int,
  printed: List<u8>,
}

// A program's one possible history, which follows from what was loaded. A `time` in it is a number
// of instructions executed.
pub spec data Run { code: List<u8>, memory: Memory }
  where 0 < code.size < 0x10000 and code.size % 4 == 0

pub spec fn Run.is_of(self, image: Image) -> Bool {
  @code == image.bytes[..image.code_size]
    and every at in image.code_size..0x10000 { @memory[at] == (image.bytes.get(at) else 0) }
}

// After a halt or a fault, the program stays as it is.
pub spec fn Run.at(self, time: Int) -> Snapshot {
  opaque

  decreases max(time, 0)

  if time <= 0 {
    return Snapshot {
      pc: 0,
      registers: [0; 16],
      memory: @memory,
      returns: [],
      executed: 0,
      printed: [],
    }
  }

  @at(time - 1).next(@code)
}

// Whether the program really gets into this state.
pub spec fn Run.reaches(self, now: Snapshot) -> Bool {
  now.executed >= 0 and @at(now.executed) == now
}

pub spec fn Snapshot.next(self, code: [u8]) -> Snapshot {
  opaque

  if @end(code) is none and instruction_at(code, @pc) is some(instruction) {
    @after(instruction)
  } else {
    self
  }
}

// Why the program can't go on from here, if it can't.
pub spec fn Snapshot.end(self, code: [u8]) -> Exit? {
  if not (0 <= @pc <= code.size - 4) { return :faulted(:end_of_code) }
  instruction = instruction_at(code, @pc) else return :faulted(:bad_opcode(code[@pc]))
  if instruction.op is :halt { return :halted }
  if @fault(instruction, code.size) is some(fault) { :faulted(fault) } else { none }
}

pub spec fn instruction_at(code: [u8], address: Int) -> Instruction? {
  if not (0 <= address <= code.size - 4) { return none }
  Instruction {
    op: try op_for(code[address]),
    a: code[address + 1] / 16,
    b: code[address + 1] % 16,
    n: code.load_le16(address + 2),
  }
}

pub spec fn op_for(byte: u8) -> Op? {
  match byte {
    0x01 => :halt
    0x10 => :mov
    0x11 => :add
    0x12 => :sub
    0x13 => :mul
    0x14 => :div
    0x15 => :mod
    0x16 => :bit_and
    0x17 => :bit_or
    0x18 => :bit_xor
    0x19 => :shl
    0x1a => :shr
    0x20 => :load
    0x21 => :loadb
    0x22 => :store
    0x23 => :storeb
    0x24 => :push
    0x25 => :pop
    0x30 => :jmp
    0x31 => :call
    0x32 => :ret
    0x40 => :beq
    0x41 => :bne
    0x42 => :blt
    0x43 => :bge
    0x44 => :blts
    0x45 => :bges
    0x50 => :putc
    0x51 => :putn
    0xcc => :trap
    else => none
  }
}

pub spec fn Snapshot.fault(self, instruction: Instruction, code_size: Int) -> Fault? {
  Instruction { op, a, b, n } = instruction
  value = @registers[b] +% n
  match op {
    :div | :mod => if value == 0 { :division_by_zero } else { none }
    :load | :store => access_fault(value, 2, code_size)
    :loadb | :storeb => access_fault(value, 1, code_size)
    :push => access_fault(@registers[15] -% 2, 2, code_size)
    :pop => access_fault(@registers[15], 2, code_size)
    :jmp => jump_fault(value, code_size)
    :call if @returns.size >= 0xffff => jump_fault(value, code_size) else Fault.calls_too_deep
    :call => jump_fault(value, code_size)
    :ret => if @returns.size == 0 { :return_without_call } else { none }
    else => if is_taken(op, @registers[a], @registers[b]) { jump_fault(n, code_size) } else { none }
  }
}

pub spec fn access_fault(address: u16, size: Int, code_size: Int) -> Fault? {
  if code_size <= address <= 0x10000 - size { none } else { :bad_access(address) }
}

spec fn jump_fault(address: u16, code_size: Int) -> Fault? {
  if address < code_size and address % 4 == 0 { none } else { :bad_jump(address) }
}

// The state after an instruction that doesn't halt or fault.
pub spec fn Snapshot.after(self, instruction: Instruction) -> Snapshot {
  opaque

  claim result.executed == @executed + 1

  Instruction { op, a, b, n } = instruction
  x = @registers[a]
  value = @registers[b] +% n
  sp = @registers[15]
  moved = Snapshot { ..self, pc: @pc + 4, executed: @executed + 1 }
  match op {
    :mov => moved.set(a, value)
    :add => moved.set(a, x +% value)
    :sub => moved.set(a, x -% value)
    :mul => moved.set(a, x *% value)
    :div => moved.set(a, if value == 0 { 0 } else { x / value })
    :mod => moved.set(a, if value == 0 { 0 } else { x % value })
    :bit_and => moved.set(a, x & value)
    :bit_or => moved.set(a, x | value)
    :bit_xor => moved.set(a, x ^ value)
    :shl => moved.set(a, if value < 16 { x <<% value } else { 0 })
    :shr => moved.set(a, if value < 16 { x >> value } else { 0 })
    :load => moved.set(a, loaded(@memory, value, 2))
    :loadb => moved.set(a, loaded(@memory, value, 1))
    :store => Snapshot { ..moved, memory: stored(@memory, value, 2, x) }
    :storeb => Snapshot { ..moved, memory: stored(@memory, value, 1, x) }
    :push => Snapshot { ..moved.set(15, sp -% 2), memory: stored(@memory, sp -% 2, 2, value) }
    :pop => moved.set(15, sp +% 2).set(a, loaded(@memory, sp, 2))
    :jmp => Snapshot { ..moved, pc: value }
    :call => Snapshot { ..moved, pc: value, returns: @returns + [u16(moved.pc.floor_mod(0x10000))] }
    :ret if @returns.size > 0 => Snapshot {
      ..moved,
      pc: @returns[@returns.size - 1],
      returns: @returns[..@returns.size - 1],
    }
    :putc => Snapshot { ..moved, printed: @printed + [u8.wrap(value)] }
    :putn => Snapshot { ..moved, printed: @printed + signed_decimal(value) }
    else => if is_taken(op, x, @registers[b]) { Snapshot { ..moved, pc: n } } else { moved }
  }
}

spec fn Snapshot.set(self, register: Register, value: u16) -> Snapshot {
  var registers = @registers
  if register != 0 { registers[register] = value }
  Snapshot { ..self, registers }
}

// Whether it's a branch that jumps.
pub spec fn is_taken(op: Op, x: u16, y: u16) -> Bool {
  match op {
    :beq => x == y
    :bne => x != y
    :blt => x < y
    :bge => x >= y
    :blts => with_sign(x) < with_sign(y)
    :bges => with_sign(x) >= with_sign(y)
    else => false
  }
}

pub spec fn with_sign(word: u16) -> Int {
  if word < 0x8000 { word } else { word - 0x10000 }
}

// These two read and write a byte or a word. A word at the last address is a fault.
pub spec fn loaded(memory: Memory, address: u16, size: Int) -> u16 {
  if size == 1 or address == 0xffff { memory[address] } else { memory.load_le16(address) }
}

pub spec fn stored(memory: Memory, address: u16, size: Int, word: u16) -> Memory {
  var changed = memory
  if size == 1 or address == 0xffff {
    changed[address] = u8.wrap(word)
  } else {
    changed.store_le16(address, word)
  }

  changed
}

// Whether a store, a storeb or a push is at the address.
pub spec fn is_write_at(code: [u8], address: Int) -> Bool {
  code.get(address) is some(0x22 | 0x23 | 0x24)
}

// What's true at every point of every run.
pub spec fn Snapshot.is_sound(self, code_size: Int) -> Bool {
  @registers[0] == 0
    and 0 <= @pc <= code_size
    and @pc % 4 == 0
    and @returns.size <= 0xffff
    and every address in @returns { address <= code_size and address % 4 == 0 }
}

pub proof fn stays_sound(run: Run, time: Int) {
  decreases max(time, 0)
  claim run.at(time).is_sound(run.code.size)

  if time > 0 {
    stays_sound(run, time - 1)
    next_is_sound(run, run.at(time - 1))
  }
}

proof fn next_is_sound(run: Run, now: Snapshot) {
  require now.is_sound(run.code.size)
  claim now.next(run.code).is_sound(run.code.size)
}

pub spec fn Snapshot.steps_to(self, next: Snapshot, code: [u8]) -> Bool {
  opaque

  claim if result { next.executed == @executed + 1 }

  instruction_at(code, @pc) is some(instruction)
    and instruction.op is not :halt
    and @fault(instruction, code.size) is none
    and next == @after(instruction)
}

pub proof fn reaches_next(run: Run, now: Snapshot) {
  require run.reaches(now)

  spec next = run.at(now.executed + 1)
  claim now.is_sound(run.code.size)
  claim every other: Snapshot {
    if now.steps_to(other, run.code) { other == next }
  }

  stays_sound(run, now.executed)
}

pub proof fn goes_on(run: Run, now: Snapshot, instruction: Instruction) {
  require run.reaches(now), instruction_at(run.code, now.pc) == instruction
  require instruction.op is not :halt, now.fault(instruction, run.code.size) is none
  claim run.reaches(now.after(instruction)), now.after(instruction).executed == now.executed + 1
}
