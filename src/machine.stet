// The Pip-16 itself. It executes code by a plain step, which is here, or in a fast loop, which is
// in fast_loop.stet. The top of target.stet says when each is used.
//
// Neither looks for a breakpoint between traps. The plain step stops at any trap. At a planted one,
// the fast loop asks the breakpoints whether it may carry on. While there are watchpoints, both
// treat each store and push as having a trap. The fast loop also ends just before the return that
// ends a `next` or a `finish`, as motion.stet explains.
//
// Code is execute-only. The machine borrows it for each run and can't write to it, and a load or a
// store at one of its addresses faults. So a program can't see or overwrite a planted trap.
part fast_loop, proofs/passes

import type_parts
import ./breakpoints { Breakpoints, Leg }
import ./decoded_code { DecodedCode, Slot }
import ./expression { View }
import ./groups { Action, Group, Recipe, Step, max_steps, recipes }
import ./image { CodeSize, Image }
import ./isa { instruction_size, memory_size, shift_left, shift_right, signed, stack_pointer }
import ./motion { Goal }
import ./opcode
import ./patched_code { PatchedCode }
import ./semantics { Run, Snapshot, instruction_at }
import ./walk { PacedWalk }
import ./watchpoints { Watchpoints, write_explains_changes }
import ./writes { Write }

pub const max_call_depth = 0xffff

// How many instructions to run before passing on the output. That takes about 1 ms.
pub const time_slice = 1 << 20

// The address of an instruction, or of the end of the code.
pub type CodeAddress = Int where 0 <= it < memory_size

pub type Registers = [u16; 16]
pub type Memory = [u8; memory_size]

pub type Fault =
  | bad_opcode(u8)
  | bad_access(u16)
  | bad_jump(u16)
  | division_by_zero
  | calls_too_deep
  | return_without_call
  | end_of_code

pub fn Fault.message(self) -> Text {
  match self {
    :bad_opcode(code) => "0x{code.hex(2)} isn't an opcode"
    :bad_access(address) => "access outside the data, at 0x{address.hex(4)}"
    :bad_jump(address) => "jump to 0x{address.hex(4)}, where no instruction starts"
    :division_by_zero => "division by zero"
    :calls_too_deep => "more than {max_call_depth} nested calls"
    :return_without_call => "return without a call"
    :end_of_code => "ran off the end of the code"
  }
}

// Why a run ended. In each case pc is at an instruction that hasn't had any effect yet.
pub type Exit = paused | trapped | halted | faulted(Fault)

pub type Machine {
  pub readonly code_size: CodeSize,
  pub readonly pc: CodeAddress = 0,
  pub readonly registers: Registers = [0; 16],
  // The bytes below code_size are never used.
  pub readonly memory: Box<Memory>,
  // The return addresses, outermost first. They aren't in memory, so a program can't damage them.
  pub readonly returns: List<u16> = [],
  pub readonly executed: Int = 0,
  output: List<u8> = [],
  // What the program should do, and the output that has been taken. Only proofs have these.
  pub readonly course: ProofOnly<Run>,
  pub readonly taken: ProofOnly<List<u8>> = proof_only([]),
}

// Whether all that the program has printed has been taken.
pub spec fn Machine.is_drained(self) -> Bool { @output.is_empty() }

pub spec fn Machine.snapshot(self) -> Snapshot {
  Snapshot {
    pc: @pc,
    registers: @registers,
    memory: @memory.value,
    returns: @returns,
    executed: @executed,
    printed: @taken + @output,
  }
}

// Whether it's just as the program would be after as many instructions with no debugger.
pub spec fn Machine.is_on_course(self) -> Bool {
  @course.code.size == @code_size and @course.reaches(@snapshot())
}

// What can be seen of a machine between two instructions, even in the middle of a run.
pub data State {
  code_size: CodeSize,
  pc: Size,
  depth: Size,
  registers: read Registers,
  memory: read Memory,
}

pub fn Machine.new(image: Image) -> Machine {
  claim result.course.is_of(image) and result.is_on_course() and result.executed == 0

  var memory = Box.of([u8(0); memory_size])
  memory[image.code_size..image.bytes.size].copy_from(image.bytes[image.code_size..])
  course: ProofOnly<Run> = proof_only(Run { code: image.code(), memory: memory.value })
  Machine { code_size: image.code_size, memory, course }
}

// Returns how many calls haven't returned yet.
pub fn Machine.depth(self) -> Size { @returns.size }

// Returns whether all those bytes lie between the end of the code and the end of memory.
pub fn Machine.is_data(self, start: Size, size: Int) -> Bool {
  @code_size <= start and size <= memory_size - start
}

pub fn Machine.state(self) -> State {
  State {
    code_size: @code_size,
    pc: @pc,
    depth: @depth(),
    registers: @registers,
    memory: @memory.value,
  }
}

// Returns what the program has printed since the last call.
pub fn Machine.take_output(edit self) -> List<u8> {
  claim @snapshot() == (old self).snapshot() and @course == old @course
  claim @taken == old @taken + result and @output.is_empty()

  @taken = proof_only(@taken + @output)
  replace(edit @output, [])
}

// Carries on past the trap at pc, which is what a program's own trap does.
pub fn Machine.pass_trap(edit self) {
  require @pc + instruction_size <= @code_size
  proved require @is_on_course() and @course.code[@pc] == opcode.trap
  claim @is_on_course() and @course == old @course and @executed == old @executed + 1

  @pc += instruction_size
  @executed += 1
}

// Whether `code` is the program's, but for traps in place of some opcodes.
pub spec fn is_patched(code: [u8], run: Run) -> Bool {
  code.size == run.code.size and every at in 0..code.size {
    code[at] == run.code[at] or (at % 4 == 0 and code[at] == opcode.trap)
  }
}

// Whether the plain step stops at the address, as it does at a trap.
pub spec fn is_trapped(code: [u8], traps_writes: Bool, address: Int) -> Bool {
  code.get(address) == opcode.trap or (traps_writes and semantics.is_write_at(code, address))
}

// The plain step, which executes one instruction from the code's bytes, unless it's a trap. With
// `traps_writes`, a store or a push counts as one.
pub fn Machine.step(edit self, code: [u8], traps_writes: Bool = false) -> Exit {
  require code.size == @code_size
  proved require @is_on_course() and is_patched(code, @course)
  claim @is_on_course() and @course == old @course
  claim @executed == old @executed + Int(result is :paused)
  claim if result is :halted | :faulted(_) { @snapshot().end(@course.code) == result }
  claim (result is :trapped) == is_trapped(code, traps_writes, old @pc)

  spec before = @snapshot()
  exit = @execute(code, traps_writes) catch fault { return :faulted(fault) }
  proof if exit is :paused and instruction_at(@course.code, before.pc) is some(instruction) {
    semantics.goes_on(@course, before, instruction)
  }

  exit
}

// Each instruction makes its checks before it changes anything.
inline fn Machine.execute(edit self, code: [u8], traps_writes: Bool) -> Exit fails Fault {
  spec before = (old self).snapshot()
  require code.size == @code_size
  proved require @is_on_course() and is_patched(code, @course)
  claim @course == old @course and @code_size == code.size
  claim (succeeds and result is :trapped) == is_trapped(code, traps_writes, before.pc)
  claim if succeeds and result is :paused {
    before.end(@course.code) is none
      and instruction_at(@course.code, before.pc) is some(instruction)
      and @snapshot() == before.after(instruction)
      and @executed == before.executed + 1
  } else {
    @snapshot() == before
  }

  claim if succeeds and result is :halted { before.end(@course.code) == Exit.halted }
  claim if fails fault { before.end(@course.code) == Exit.faulted(fault) }

  proof semantics.stays_sound(@course, before.executed)
  if @pc + instruction_size > code.size { fail Fault.end_of_code }
  bytes = code[@pc..@pc + instruction_size]
  (a, b, n) = isa.operands(bytes)
  x = @registers[a]
  y = @registers[b]
  value = y +% n
  var next = @pc + instruction_size

  match bytes[0] {
    opcode.halt => return :halted
    opcode.trap => return :trapped
    opcode.store | opcode.storeb | opcode.push if traps_writes => return :trapped
    opcode.mov => @set(a, value)
    opcode.add => @set(a, x +% value)
    opcode.sub => @set(a, x -% value)
    opcode.mul => @set(a, x *% value)
    opcode.div => @set(a, x / divisor(value))
    opcode.mod => @set(a, x % divisor(value))
    opcode.bit_and => @set(a, x & value)
    opcode.bit_or => @set(a, x | value)
    opcode.bit_xor => @set(a, x ^ value)
    opcode.shl => @set(a, shift_left(x, value))
    opcode.shr => @set(a, shift_right(x, value))
    opcode.load => @set(a, @memory.load_le16(data_address(code, value, 2)))
    opcode.loadb => @set(a, @memory[data_address(code, value, 1)])
    opcode.store => @memory.store_le16(data_address(code, value, 2), x)
    opcode.storeb => @memory[data_address(code, value, 1)] = u8.wrap(x)
    opcode.push => {
      top = data_address(code, @registers[stack_pointer] -% 2, 2)
      @memory.store_le16(top, value)
      @registers[stack_pointer] = top
    }
    opcode.pop => {
      top = data_address(code, @registers[stack_pointer], 2)
      @registers[stack_pointer] = top +% 2
      @set(a, @memory.load_le16(top))
    }
    opcode.jmp => next = jump_target(code, value)
    opcode.call => {
      target = jump_target(code, value)
      if @returns.size >= max_call_depth { fail Fault.calls_too_deep }
      @returns.push(u16(next))
      next = target
    }
    opcode.ret => next = @returns.pop() else fail Fault.return_without_call
    opcode.beq => if x == y { next = jump_target(code, n) }
    opcode.bne => if x != y { next = jump_target(code, n) }
    opcode.blt => if x < y { next = jump_target(code, n) }
    opcode.bge => if x >= y { next = jump_target(code, n) }
    opcode.blts => if signed(x) < signed(y) { next = jump_target(code, n) }
    opcode.bges => if signed(x) >= signed(y) { next = jump_target(code, n) }
    opcode.putc => @output.push(u8.wrap(value))
    opcode.putn => @output.extend("{value}")
    else => fail Fault.bad_opcode(bytes[0])
  }

  @pc = next
  @executed += 1
  :paused
}

// Register 0 stays 0, whatever is written to it.
inline fn Machine.set(edit self, register: isa.Register, value: u16) {
  @registers[register] = value
  @registers[isa.zero_register] = 0
}

inline fn divisor(value: u16) -> u16 {
  if value == 0 { fail Fault.division_by_zero }
  value
}

inline fn data_address(code: [u8], address: u16, size: Size) -> u16 {
  if address < code.size or address > memory_size - size { fail Fault.bad_access(address) }
  address
}

inline fn jump_target(code: [u8], address: u16) -> CodeAddress {
  if address >= code.size or address % instruction_size != 0 { fail Fault.bad_jump(address) }
  address
}
