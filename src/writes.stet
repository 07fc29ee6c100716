// What a store or a push is about to overwrite, which is noted before it runs.
import ./decoded_code { Slot }
import ./groups { Action }
import ./isa { Instruction, stack_pointer }
import ./machine { Memory, Registers }
import ./semantics { Snapshot }

// The instruction at `by` writes a word or a byte at the address, where the value was `before`.
pub data Write { by: Size, address: u16, is_word: Bool, before: u16 }

// Whether it describes the program's next instruction.
pub spec fn Write.is_next(self, now: Snapshot, code: [u8]) -> Bool {
  opaque

  semantics.instruction_at(code, now.pc) is some(Instruction { op, b, n, .. })
    and op is :store | :storeb | :push
    and @by == now.pc
    and @address == (if op is :push { now.registers[15] -% 2 } else { now.registers[b] +% n })
    and @is_word == (op is not :storeb)
    and @before == semantics.loaded(now.memory, @address, if @is_word { 2 } else { 1 })
}

// `action` is the slot's. The fast loop passes it as a constant.
pub inline fn Write.of(
  action: Action,
  slot: Slot,
  by: Size,
  registers: Registers,
  memory: Memory,
) -> Write {
  value = registers[slot.b] +% u16.wrap(slot.n)
  address = match action {
    :push => registers[stack_pointer] -% 2
    :store => value -% 1  // The slot finds a word's last byte.
    else => value
  }

  is_word = action is not :storeb
  Write { by, address, is_word, before: value_at(memory, address, is_word) }
}

pub proof fn is_noted(slot: Slot, now: Snapshot, code: [u8], at: Size) {
  require slot.is_for(code, at), at < 0x4000, now.pc == 4 * at, slot.action.writes()
  claim Write.of(slot.action, slot, 4 * at, now.registers, now.memory).is_next(now, code)
}

// Returns what's there now.
pub inline fn Write.value_in(self, memory: Memory) -> u16 { value_at(memory, @address, @is_word) }

// Whether it has left this byte different, now that memory is as given.
pub spec fn Write.has_changed(self, address: Int, memory: Memory) -> Bool {
  if address == @address { return memory[address] != @before % 256 }
  @is_word and address == @address + 1 and address < 0x10000 and memory[address] != @before / 256
}

pub spec fn Write.has_changed_any(self, start: Int, end: Int, memory: Memory) -> Bool {
  (start <= @address < end and @has_changed(@address, memory))
    or (start <= @address + 1 < end and @has_changed(@address + 1, memory))
}

// Whether it's within memory, and `before` fits its size.
pub spec fn Write.is_possible(self) -> Bool {
  if @is_word { @address < 0xffff } else { @before < 256 }
}

// Returns the first and the last address whose byte has changed, once the instruction has run.
pub inline fn Write.changed_bytes(self, memory: Memory) -> (Size, Size)? {
  proved require @is_possible()
  claim if result is some((first, last)) { first <= last <= first + 1 and last < 0x10000 }
  claim every start: Int, end: Int {
    @has_changed_any(start, end, memory)
      == (result is some((first, last)) and start <= last and first < end and start < end)
  }

  after = @value_in(memory)
  if after == @before { return none }
  is_low_same = after % 256 == @before % 256
  is_high_same = after / 256 == @before / 256
  (Int(@address) + Int(is_low_same), Int(@address) + Int(not is_high_same))
}

// Writing a word at the last address is about to fault, so its value doesn't matter.
inline fn value_at(memory: Memory, address: u16, is_word: Bool) -> u16 {
  if is_word and address < 0xffff { memory.load_le16(address) } else { memory[address] }
}
