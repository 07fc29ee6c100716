// The machine's fast loop, which runs decoded code. It leaves whatever is rare to the plain loop:
// faults, halts, and the last few instructions of a budget.
//
// Its speed depends on what the compiler keeps in the host's registers, so time any change to it
// with bench/sessions.py.
part of machine

// How many more calls the fast loop has room for when it starts.
const call_room = 128

// Why the fast loop ended. In each case pc is at an instruction that hasn't had any effect yet.
pub type Stall = at_trap | needs_plain_step | low_on_budget

// What the fast loop keeps in the host's registers.
//
// It counts instructions only when it jumps. `spare` is how much of the budget would be left if the
// program ran straight on to the end of the code, so no other instruction changes it, and the
// budget can't be overrun while it isn't negative. `last` is the latest result, for a linked step.
data Core { at: Size, depth: Size, spare: Int, code_size: CodeSize, last: u16 = 0 }

// What the proofs know about one run of the fast loop. Its budget is used up at `deadline`.
spec data Context { course: Run, taken: List<u8>, deadline: Int }

spec fn Core.snapshot(
  self,
  context: Context,
  registers: Registers,
  memory: Memory,
  calls: [u16],
  output: [u8],
) -> Snapshot {
  Snapshot {
    pc: 4 * @at,
    registers,
    memory,
    returns: calls[..min(@depth, calls.size)],
    executed: context.deadline - (@spare + @code_size / 4 - @at),
    printed: context.taken + output,
  }
}

// Does what `run` would with the bytes that `code` was decoded from, but may end sooner.
//
// At a planted trap it asks the watch. If that lets it pass, it runs the instruction that the trap
// displaced, and carries on. Or if that instruction is a rare one, it ends with `needs_plain_step`.
pub fn Machine.run_fast(
  edit self,
  edit code: DecodedCode,
  budget: Size,
  edit watch: Watch,
  patched: PatchedCode,
) -> Stall {
  count = @code_size / instruction_size
  at = @pc / instruction_size
  start = Core { at, depth: @returns.size, spare: budget - (count - at), code_size: @code_size }
  if start.spare < 0 { return :low_on_budget }

  @returns.grow_to(min(start.depth + call_room, max_call_depth), 0)
  (stall, end) = run_slots<Group, Action>(
    start,
    code.slots,
    edit code.walks,
    edit @registers,
    edit @memory.value,
    edit @returns,
    edit @output,
    edit watch,
    patched,
    proof_only(Context { course: @course, taken: @taken, deadline: @executed + budget }),
  )
  @returns.truncate(end.depth)
  @pc = end.at * instruction_size
  @executed += budget - (end.spare + count - end.at)
  stall
}

// G is always Group, and A is Action. Only a type parameter can be gone through case by case.
fn run_slots<G: variant of type_parts.Nothing, A: variant of type_parts.Nothing>(
  start: Core,
  slots: [Slot],
  edit walks: [PacedWalk],
  edit registers: Registers,
  edit memory: Memory,
  edit calls: [u16],
  edit output: List<u8>,
  edit watch: Watch,
  patched: PatchedCode,
  context: ProofOnly<Context>,
) -> (Stall, Core) {
  // A Core that came or went whole would be kept in memory, so it's copied a field at a time.
  var core = Core {
    at: start.at,
    depth: start.depth,
    spare: start.spare,
    code_size: start.code_size,
  }

  {
    loop {
      window = slots[core.at..core.at + max_steps]

      // This has an arm for each group, in which its recipe is a constant. So each arm is compiled
      // to just the instructions that its group needs.
      match Int(window[0].group) {
        for case in G => if case.index == Int(Group.planted) or case.index == Int(Group.walk) {
          if case.index == Int(Group.walk) {
            core.spare -= walks[window[0].walk].run_unless_resting(
              edit registers,
              edit memory,
              u16(core.code_size),
              core.spare,
              proof_only(context.course),
              proof_only(core.snapshot(context, registers, memory, calls, output)),
            )
          } else if not watch.try_to_pass(core.state(registers, memory), patched) {
            fail Stall.at_trap
          }

          // Either way, the slot's own instruction is next.
          match Int(window[0].action) {
            for action in A => _ = core.perform(
              Step { action: Action.all[action.index] },
              window[0],
              edit registers,
              edit memory,
              edit calls,
              edit output,
            )
            else => panic("A is Action")
          }
        } else {
          core.follow(
            recipes[case.index],
            window,
            edit registers,
            edit memory,
            edit calls,
            edit output,
          )
        }
        else => panic("G is Group")
      }
    }
  } catch stall {
    (stall, Core { at: core.at, depth: core.depth, spare: core.spare, code_size: core.code_size })
  }
}

inline fn Core.state(self, registers: read Registers, memory: read Memory) -> State {
  State { code_size: @code_size, pc: @at * instruction_size, depth: @depth, registers, memory }
}

inline fn Core.follow(
  edit self,
  recipe: Recipe,
  slots: [Slot],
  edit registers: Registers,
  edit memory: Memory,
  edit calls: [u16],
  edit output: List<u8>,
) fails Stall {
  // This is written out, since a loop would keep its guards.
  _ = @perform(recipe.step(0), slots[0], edit registers, edit memory, edit calls, edit output)
    and @perform(recipe.step(1), slots[1], edit registers, edit memory, edit calls, edit output)
    and @perform(recipe.step(2), slots[2], edit registers, edit memory, edit calls, edit output)
    and @perform(recipe.step(3), slots[3], edit registers, edit memory, edit calls, edit output)
    and @perform(recipe.step(4), slots[4], edit registers, edit memory, edit calls, edit output)
}

// Returns false if it jumped, or there was no step. Each action makes its checks before it changes
// anything.
inline fn Core.perform(
  edit self,
  step: Step?,
  slot: Slot,
  edit registers: Registers,
  edit memory: Memory,
  edit calls: [u16],
  edit output: List<u8>,
) -> Bool fails Stall {
  Step { action, link } = step else return false
  x = if link is :a { @last } else { registers[slot.a] }
  y = if link is :b { @last } else { registers[slot.b] }
  value = y +% u16.wrap(slot.n)
  var last: u16 = 0
  match action {
    :mov => last = value
    :add => last = x +% value
    :sub => last = x -% value
    :mul => last = x *% value
    :div => last = x / nonzero(value)
    :mod => last = x % nonzero(value)
    :mask => last = x & value
    :merge => last = x | value
    :xor => last = x ^ value
    :shl => last = shift_left(x, value)
    :shr => last = shift_right(x, value)
    :load => last = memory.load_le16(@word_ending_at(value))
    :loadb => last = memory[@byte_at(value)]
    :store => memory.store_le16(@word_ending_at(value), x)
    :storeb => memory[@byte_at(value)] = u8.wrap(x)
    :push => {
      top = @word_ending_at(registers[stack_pointer] -% 1)
      memory.store_le16(top, value)
      registers[stack_pointer] = top
    }
    :pop => {
      top = @word_ending_at(registers[stack_pointer] +% 1)
      registers[stack_pointer] = top +% 2
      last = memory.load_le16(top)
    }
    :drop => registers[stack_pointer] = @word_ending_at(registers[stack_pointer] +% 1) +% 2
    :probe => if value < slot.span { fail :needs_plain_step }
    :branch => if compares(slot, x, y) { return @jump(slot.target, slot.skipped) }
    :signed => if compares(slot, x ^ 0x8000, y ^ 0x8000) { return @jump(slot.target, slot.skipped) }
    :stray => if compares(slot, x, y) { fail :needs_plain_step }
    :strays => if compares(slot, x ^ 0x8000, y ^ 0x8000) { fail :needs_plain_step }
    :jmp => return @jump(slot.target, slot.skipped)
    :call => return @call(edit calls, slot.next, slot.target, slot.skipped)
    :ret => {
      target = Int(calls.get(@depth - 1) else fail :needs_plain_step) / instruction_size
      _ = @jump(target, target - @at - 1)
      @depth -= 1
      return false
    }
    :jmpreg => {
      target = @slot_at(value)
      return @jump(target, target - @at - 1)
    }
    :callreg => {
      target = @slot_at(value)
      return @call(edit calls, slot.next, target, target - @at - 1)
    }
    :putc => output.push(u8.wrap(value))
    :putn => output.extend_number(value, 10)
    :trap => fail :at_trap
    :planted | :walk => panic("no instruction decodes to this")
    :slow => fail :needs_plain_step
  }

  if action.sets_a() { (registers[slot.a], @last) = (last, last) }
  @at += 1
  true
}

inline fn compares(slot: Slot, x: u16, y: u16) -> Bool { u32(x) -% u32(y) +% slot.n < slot.span }

// These return false, as `perform` does after a jump.
inline fn Core.jump(edit self, target: Size, skipped: Int) -> Bool fails Stall {
  spare = @spare + skipped
  if spare < 0 { fail :needs_plain_step }
  (@at, @spare) = (target, spare)
  false
}

inline fn Core.call(edit self, edit calls: [u16], next: u16, target: Size, skipped: Int) -> Bool
    fails Stall {
  edit entry = calls.get(@depth) else fail :needs_plain_step
  _ = @jump(target, skipped)
  entry = next
  @depth += 1
  false
}

inline fn Core.slot_at(self, address: u16) -> Size fails Stall {
  if address >= @code_size or address % instruction_size != 0 { fail :needs_plain_step }
  Int(address) / instruction_size
}

inline fn Core.byte_at(self, address: u16) -> u16 fails Stall {
  if address < @code_size { fail :needs_plain_step }
  address
}

// A word that starts at 0xffff seems to end at 0, so it's refused too.
inline fn Core.word_ending_at(self, last: u16) -> u16 fails Stall {
  if last <= @code_size { fail :needs_plain_step }
  last - 1
}

inline fn nonzero(value: u16) -> u16 fails Stall {
  if value == 0 { fail :needs_plain_step }
  value
}
