// A slow and plain Pip-16, for tests to compare with. It has one flat memory and does its
// arithmetic on Ints, and it shares no code with the real machine.
import ./image { Image }
import ./machine { Fault, Machine }

pub type Outcome = moved | halted | faulted(Fault)

pub data Model {
  memory: List<u8>,
  code_size: Int,
  pc: Int = 0,
  registers: List<Int> = List.filled(16, 0),
  returns: List<Int> = [],
  executed: Int = 0,
  output: List<u8> = [],
  written: Written? = none,  // by the last step
}

// The bytes that were at an address before the instruction at `by` wrote there.
pub data Written { by: Int, address: Int, before: List<u8> }

pub fn Model.new(image: Image) -> Model {
  var memory = copy image.bytes
  memory.grow_to(65536, 0)
  Model { memory, code_size: image.code_size }
}

// Compares everything but the output, which a machine gives away.
pub fn Model.matches(self, machine: Machine) -> Bool {
  machine.pc == @pc
    and machine.executed == @executed
    and machine.registers.map(word => Int(word)) == @registers
    and machine.returns.map(address => Int(address)) == @returns
    and machine.memory[@code_size..] == @memory[@code_size..]
}

pub fn Model.step(edit self) -> Outcome {
  @written = none
  if @pc == @code_size { return :faulted(:end_of_code) }
  if @memory[@pc] == 0x01 { return :halted }
  @pc = @execute() catch fault { return :faulted(fault) }
  @executed += 1
  :moved
}

// Returns the next instruction's address.
fn Model.execute(edit self) -> Int {
  code = @memory[@pc]
  a = Int(@memory[@pc + 1]) / 16
  n = @memory[@pc + 2] + 256 * Int(@memory[@pc + 3])
  x = @registers[a]
  y = @registers[@memory[@pc + 1] % 16]
  value = (y + n) % 65536
  sp = @registers[15]

  match code {
    0x10 => @set(a, value)
    0x11 => @set(a, x + value)
    0x12 => @set(a, x - value)
    0x13 => @set(a, x * value)
    0x14 | 0x15 if value == 0 => fail Fault.division_by_zero
    0x14 => @set(a, x / value)
    0x15 => @set(a, x % value)
    0x16 => @set(a, x & value)
    0x17 => @set(a, x | value)
    0x18 => @set(a, x ^ value)
    0x19 => @set(a, x * Int(2).pow(min(value, 16)))
    0x1a => @set(a, x / Int(2).pow(min(value, 16)))
    0x20 => @set(a, @load(value, 2))
    0x21 => @set(a, @load(value, 1))
    0x22 => @store(value, 2, x)
    0x23 => @store(value, 1, x)
    0x24 => {
      @store((sp + 65534) % 65536, 2, value)
      @set(15, sp - 2)
    }
    0x25 => {
      popped = @load(sp, 2)
      @set(15, sp + 2)
      @set(a, popped)
    }
    0x30 => return @target(value)
    0x31 => {
      target = @target(value)
      if @returns.size == 65535 { fail Fault.calls_too_deep }
      @returns.push(@pc + 4)
      return target
    }
    0x32 => return @returns.pop() else fail Fault.return_without_call
    0x40 => if x == y { return @target(n) }
    0x41 => if x != y { return @target(n) }
    0x42 => if x < y { return @target(n) }
    0x43 => if x >= y { return @target(n) }
    0x44 => if with_sign(x) < with_sign(y) { return @target(n) }
    0x45 => if with_sign(x) >= with_sign(y) { return @target(n) }
    0x50 => @output.push(u8(value % 256))
    0x51 => @output.extend("{value}")
    0xcc => {}
    else => fail Fault.bad_opcode(code)
  }

  @pc + 4
}

fn with_sign(word: Int) -> Int {
  if word >= 32768 { word - 65536 } else { word }
}

fn Model.set(edit self, register: Int, value: Int) {
  if register != 0 { @registers[register] = value.floor_mod(65536) }
}

fn Model.target(self, address: Int) -> Int {
  if address % 4 != 0 or address >= @code_size { fail Fault.bad_jump(u16(address)) }
  address
}

fn Model.check_access(self, address: Int, size: Int) {
  if address < @code_size or address + size > 65536 { fail Fault.bad_access(u16(address)) }
}

fn Model.load(self, address: Int, size: Int) -> Int {
  @check_access(address, size)
  @memory[address] + if size == 2 { 256 * Int(@memory[address + 1]) } else { 0 }
}

fn Model.store(edit self, address: Int, size: Int, value: Int) {
  @check_access(address, size)
  @written = Written { by: @pc, address, before: copy @memory[address..address + size] }
  @memory[address] = u8(value % 256)
  if size == 2 { @memory[address + 1] = u8(value / 256) }
}
