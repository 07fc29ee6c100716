// What a store or a push is about to overwrite, which is noted before it runs.
import ./decoded_code { Slot }
import ./groups { Action }
import ./isa { stack_pointer }
import ./machine { Memory, Registers }

// The instruction at `by` writes a word or a byte at the address, where the value was `before`.
pub data Write { by: Size, address: u16, is_word: Bool, before: u16 }

// `action` is the slot's. The fast loop passes it as a constant.
pub inline fn Write.of(
  action: Action,
  slot: Slot,
  by: Size,
  registers: Registers,
  memory: Memory,
) -> Write {
  value = registers[slot.b] +% u16.wrap(slot.n)
  address = match action {
    :push => registers[stack_pointer] -% 2
    :store => value -% 1  // The slot finds a word's last byte.
    else => value
  }

  is_word = action is not :storeb
  Write { by, address, is_word, before: value_at(memory, address, is_word) }
}

// Returns what's there now.
pub inline fn Write.value_in(self, memory: Memory) -> u16 { value_at(memory, @address, @is_word) }

// Returns the first and the last address whose byte has changed, once the instruction has run.
pub inline fn Write.changed_bytes(self, memory: Memory) -> (Size, Size)? {
  after = @value_in(memory)
  if after == @before { return none }
  is_low_same = after % 256 == @before % 256
  is_high_same = after / 256 == @before / 256
  (Int(@address) + Int(is_low_same), Int(@address) + Int(not is_high_same))
}

// Writing a word at the last address is about to fault, so its value doesn't matter.
inline fn value_at(memory: Memory, address: u16, is_word: Bool) -> u16 {
  if is_word and address < 0xffff { memory.load_le16(address) } else { memory[address] }
}
