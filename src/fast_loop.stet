// The machine's fast loop, which runs decoded code. It leaves whatever is rare to the plain loop:
// faults, halts, and the last few instructions of a budget.
part of machine

// How many more calls the fast loop has room for when it starts.
const call_room = 128

// Why the fast loop ended. In each case pc is at an instruction that hasn't had any effect yet.
pub type Stall = at_trap | needs_plain_step | low_on_budget

// What the fast loop keeps in the host's registers.
//
// It counts instructions only when it jumps. `spare` is how much of the budget would be left if the
// program ran straight on to the end of the code, so no other instruction changes it, and the
// budget can't be overrun while it isn't negative.
data Core { at: Size, depth: Size, spare: Int, code_size: CodeSize }

// Does what `run` would with the bytes that `code` was decoded from, but may end sooner.
pub fn Machine.run_fast(edit self, code: DecodedCode, budget: Size) -> Stall {
  count = @code_size / instruction_size
  at = @pc / instruction_size
  var core = Core { at, depth: @returns.size, spare: budget - (count - at), code_size: @code_size }
  if core.spare < 0 { return :low_on_budget }

  @returns.grow_to(min(core.depth + call_room, max_call_depth), 0)
  stall = run_slots(
    edit core,
    code.slots,
    edit @registers,
    edit @memory.value,
    edit @returns,
    edit @output,
  )
  @returns.truncate(core.depth)
  @pc = core.at * instruction_size
  @executed += budget - (core.spare + count - core.at)
  stall
}

// There are no vectors here, but `simd` keeps the loop in a function of its own, with all of the
// host's registers to itself, and lets it use the newer shift instructions.
simd fn run_slots(
  edit saved: Core,
  slots: [Slot],
  edit registers: [u16; 16],
  edit memory: [u8; memory_size],
  edit returns: [u16],
  edit output: List<u8>,
) -> Stall {
  var core = saved, local = copy registers
  loop {
    slot = slots[core.at]
    core.dispatch(
      slot.action,
      slot,
      edit local,
      edit memory,
      edit returns,
      edit output,
    ) catch stall {
      saved = core
      registers.copy_from(local)
      return stall
    }
  }
}

// Has an arm for each action, in which that action is a constant.
inline fn Core.dispatch<A: variant of type_parts.Nothing>(
  edit self,
  action: A,
  slot: Slot,
  edit registers: [u16; 16],
  edit memory: [u8; memory_size],
  edit returns: [u16],
  edit output: List<u8>,
) fails Stall {
  match action {
    for case(_) => _ =
      @perform(Action.all[case.index], slot, edit registers, edit memory, edit returns, edit output)
  }
}

// Returns false if it jumped. Each action makes its checks before it changes anything.
inline fn Core.perform(
  edit self,
  action: Action,
  slot: Slot,
  edit registers: [u16; 16],
  edit memory: [u8; memory_size],
  edit returns: [u16],
  edit output: List<u8>,
) -> Bool fails Stall {
  x = registers[slot.a]
  y = registers[slot.b]
  value = y +% u16.wrap(slot.n)
  match action {
    :mov => registers[slot.a] = value
    :add => registers[slot.a] = x +% value
    :sub => registers[slot.a] = x -% value
    :mul => registers[slot.a] = x *% value
    :div => registers[slot.a] = x / nonzero(value)
    :mod => registers[slot.a] = x % nonzero(value)
    :mask => registers[slot.a] = x & value
    :merge => registers[slot.a] = x | value
    :xor => registers[slot.a] = x ^ value
    :shl => registers[slot.a] = shift_left(x, value)
    :shr => registers[slot.a] = shift_right(x, value)
    :load => registers[slot.a] = memory.load_le16(@word_ending_at(value))
    :loadb => registers[slot.a] = memory[@byte_at(value)]
    :store => memory.store_le16(@word_ending_at(value), x)
    :storeb => memory[@byte_at(value)] = u8.wrap(x)
    :push => {
      top = @word_ending_at(registers[stack_pointer] -% 1)
      memory.store_le16(top, value)
      registers[stack_pointer] = top
    }
    :pop => {
      top = @word_ending_at(registers[stack_pointer] +% 1)
      registers[stack_pointer] = top +% 2
      registers[slot.a] = memory.load_le16(top)
    }
    :branch => if compares(slot, x, y) { return @jump(slot.target, slot.skipped) }
    :signed => if compares(slot, x ^ 0x8000, y ^ 0x8000) { return @jump(slot.target, slot.skipped) }
    :jmp => return @jump(slot.target, slot.skipped)
    :call => {
      @push_return(edit returns)
      return @jump(slot.target, slot.skipped)
    }
    :ret => {
      if @depth == 0 { fail :needs_plain_step }
      @depth -= 1
      return @jump_to(returns[@depth])
    }
    :jmpreg => return @jump_to(@instruction_at(value))
    :callreg => {
      address = @instruction_at(value)
      @push_return(edit returns)
      return @jump_to(address)
    }
    :putc => output.push(u8.wrap(value))
    :putn => output.extend_number(value, 10)
    :trap => fail :at_trap
    :slow => fail :needs_plain_step
  }

  @at += 1
  true
}

inline fn compares(slot: Slot, x: u16, y: u16) -> Bool { u32(x) -% u32(y) +% slot.n < slot.span }

inline fn Core.jump(edit self, target: Size, skipped: Int) -> Bool fails Stall {
  @at = target
  @spare += skipped
  if @spare < 0 { fail :low_on_budget }
  false
}

inline fn Core.jump_to(edit self, address: u16) -> Bool fails Stall {
  target = Int(address) / instruction_size
  @jump(target, target - @at - 1)
}

inline fn Core.push_return(edit self, edit returns: [u16]) fails Stall {
  if @depth >= returns.size { fail :needs_plain_step }
  returns[@depth] = u16((@at + 1) * instruction_size)
  @depth += 1
}

inline fn Core.instruction_at(self, address: u16) -> u16 fails Stall {
  if address >= @code_size or address % instruction_size != 0 { fail :needs_plain_step }
  address
}

inline fn Core.byte_at(self, address: u16) -> u16 fails Stall {
  if address < @code_size { fail :needs_plain_step }
  address
}

// A word that starts at 0xffff seems to end at 0, so it's refused too.
inline fn Core.word_ending_at(self, last: u16) -> u16 fails Stall {
  if last <= @code_size { fail :needs_plain_step }
  last - 1
}

inline fn nonzero(value: u16) -> u16 fails Stall {
  if value == 0 { fail :needs_plain_step }
  value
}
