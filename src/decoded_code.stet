// The code as the machine's fast loop reads it, with a slot for each instruction. Like a
// processor's cache of decoded instructions, it has to be told when a byte of the code changes.
part proofs/slots

import ./groups { Action, Group, Recipe, max_steps, recipes }
import ./isa { Field, Instruction, instruction_size, zero_register }
import ./patched_code { PatchedCode }
import ./semantics
import ./walk { PacedWalk, Walk }
import ./walk_finder { find_walk, max_lap }

// A branch is taken if x - y + n, as a u32, is below `span`, which can make any comparison. A probe
// faults if y + n is below it. A slot takes 32 bytes, so that it's found by a shift.
pub data Slot {
  group: Group = :slow,  // What the fast loop runs from here,
  best: Group = :slow,   // and its group if there are no traps or walks.
  action: Action,
  is_planted: Bool = false,
  a: Field = 0,
  b: Field = 0,
  n: u32 = 0,
  span: u32 = 0,
  next: u16 = 0,      // The address after this instruction.
  target: u16 = 0,    // The slot that a jump goes to,
  skipped: i32 = 0,   // and how many that passes over, which is negative if it goes back.
  lap_size: u16 = 0,  // If a walk starts here, how many slots it covers,
  walk: u16 = 0,      // and its position among the walks.
}

pub type DecodedCode {
  // After the instructions come `max_steps` slots for the end of the code.
  pub readonly slots: List<Slot>,
  pub walks: List<PacedWalk>,
  // Whether each store and push has a trap, for the watchpoints. Those are only in the slots, and
  // never in the code's bytes.
  pub readonly traps_writes: Bool = false,
  // The code, and its slots before there were any traps. Only proofs have these.
  pub readonly code: ProofOnly<List<u8>>,
  pub readonly fresh: ProofOnly<List<Slot>>,
}
  claim @slots.size == @fresh.size and is_decoding(@fresh, @code)

  // A trap changes nothing but its own slot's mark, and which groups are run.
  claim every at in 0..@slots.size { @slots[at].without_traps() == @fresh[at] }
  claim every at in 0..@slots.size { heeds_traps(@slots, at) }

// A slot with a trap runs the trap. Any other runs nothing that would take it over one, and is
// only cut short if it has to be.
pub spec fn heeds_traps(slots: [Slot], at: Int) -> Bool {
  require 0 <= at < slots.size

  slot = slots[at]
  if slot.is_planted {
    return slot.group == if slot.action is :trap { Group.trap } else { :planted }
  }

  slot.can_run(slot.group)
    and is_clear(slots, at, at + slot.reach(slot.group))
    and (slot.group == slot.fastest() or not is_clear(slots, at, at + slot.reach(slot.fastest())))
}

pub spec fn is_clear(slots: [Slot], from: Int, to: Int) -> Bool {
  every at in max(from, 0)..min(to, slots.size) { not slots[at].is_planted }
}

pub spec fn Slot.fastest(self) -> Group {
  if @lap_size > 0 { :walk } else { @best }
}

pub spec fn Slot.without_traps(self) -> Slot {
  Slot { ..self, is_planted: false, group: @fastest() }
}

pub spec fn Slot.can_run(self, group: Group) -> Bool {
  (group is :walk and @lap_size > 0) or group.recipe().is_start_of(@best.recipe())
}

// How many slots the group covers from here.
pub spec fn Slot.reach(self, group: Group) -> Int {
  if group is :walk and @lap_size > 0 { @lap_size } else { group.recipe().size }
}

// Whether it was decoded from that code, and has a trap just where the code has, and on any write
// that's watched.
pub spec fn DecodedCode.follows(self, patched: PatchedCode) -> Bool {
  @code == patched.loaded and has_walks(@fresh, @walks, @code) and every at in 0..@slots.size {
    @slots[at].is_planted
      == (patched.is_planted(4 * at) or (@traps_writes and @slots[at].action.writes()))
  }
}

// However the traps came and went, every group and walk is back once they're all lifted.
pub proof fn slots_are_restored(decoded: DecodedCode) {
  require every slot in decoded.slots { not slot.is_planted }
  claim decoded.slots == decoded.fresh
}

pub fn DecodedCode.new(code: [u8]) -> DecodedCode {
  proved require code.size < isa.memory_size
  claim result.code == code and result.slots == result.fresh
  claim has_walks(result.fresh, result.walks, code) and not result.traps_writes

  count = code.size / instruction_size
  var slots = List.filled(count + max_steps, slow)
  for at in 0..count {
    invariant every i in 0..slots.size {
      slots[i].is_bare() and if i < at { slots[i].is_for(code, i) } else { slots[i] == slow }
    }

    if instruction_at(code, at) is some(instruction) {
      slots[at] = slot_for(instruction, at, count)
    }
  }

  choose_groups(edit slots, count)
  walks = find_walks(code, edit slots)
  spec chosen = slots
  for at in 0..slots.size {
    invariant every i in 0..slots.size {
      slots[i] == if i < at { chosen[i].without_traps() } else { chosen[i] }
    }

    slots[at].group = slots[at].group_within(max_reach)
  }

  DecodedCode { code: proof_only(copy code), fresh: proof_only(slots), slots, walks }
}

fn instruction_at(code: [u8], at: Int) -> Instruction? {
  claim result == semantics.instruction_at(code, 4 * at)

  isa.decode(code[at * instruction_size..][..instruction_size])
}

// The most slots that one pass of the fast loop can cover.
const max_reach = max(max_steps, max_lap)

// Records that a trap has been planted at the address, or lifted. No group or walk runs over a
// trap, so this also cuts short or restores the ones before it.
pub fn DecodedCode.set_trap(edit self, address: Int, is_planted: Bool) {
  claim @code == old @code and @fresh == old @fresh and identical(@walks, old @walks)
  claim @traps_writes == old @traps_writes
  claim every i in 0..@slots.size {
    @slots[i].is_planted == if i == address / 4 { is_planted } else { (old @slots)[i].is_planted }
  }

  at = address / instruction_size
  spec before = @slots
  prove every i in 0..before.size { stops_at_jumps(before, i) }
  @slots[at].is_planted = is_planted
  regroup(edit @slots, at)
}

// Returns whether the instruction has a trap for the watchpoints.
pub fn DecodedCode.traps_write_at(self, address: Size) -> Bool {
  @traps_writes and @slots[address / instruction_size].action.writes()
}

// Plants a trap on each store and push, or lifts the ones that the patched code doesn't have.
pub fn DecodedCode.trap_writes(edit self, is_wanted: Bool, patched: PatchedCode) {
  proved require @follows(patched)
  claim @follows(patched) and @traps_writes == is_wanted and @fresh == old @fresh

  if is_wanted == @traps_writes { return }
  @traps_writes = is_wanted
  for at in 0..@slots.size {
    invariant every i in 0..@slots.size {
      @slots[i].is_planted
        == (patched.is_planted(4 * i) or (is_wanted == (i < at) and @fresh[i].action.writes()))
    }

    address = at * instruction_size
    if @slots[at].action.writes() { @set_trap(address, is_wanted or patched.is_planted(address)) }
  }
}

// Sets the group of each slot that can reach the one at `at`.
inline fn regroup(edit slots: [Slot], at: Size) {
  require at < slots.size
  proved require every i in 0..slots.size { stops_at_jumps(slots, i) }
  proved require every i in 0..slots.size {
    heeds_traps(slots, i) or i <= at < i + slots[i].longest_reach()
  }

  claim every i in 0..slots.size { slots[i] == Slot { ..(old slots)[i], group: slots[i].group } }
  claim every i in 0..slots.size { heeds_traps(slots, i) }

  spec before = slots
  var room =
    slots[at + 1..].first_items(max_reach).find_where(slot => slot.is_planted) else max_reach
  for start in reverse max(at - max_reach + 1, 0)..at + 1 {
    // Nothing changes but the groups.
    invariant every i in 0..slots.size { slots[i] == Slot { ..before[i], group: slots[i].group } }

    // The only slots left to mend are earlier ones that reach as far as the trap.
    invariant every i in 0..slots.size {
      heeds_traps(slots, i) or (i < start and at < i + before[i].longest_reach())
    }

    invariant room >= 0 and is_clear(before, start, start + room)
    invariant room >= max_reach or (start + room < before.size and before[start + room].is_planted)

    edit slot = slots[start]
    if start < at and slot.action.always_jumps() { break }
    room = if slot.is_planted { 0 } else { room + 1 }
    slot.group = slot.group_within(room)
  }
}

// Returns what to run from here, if the next trap is `room` slots on.
inline fn Slot.group_within(self, room: Size) -> Group {
  claim if room == 0 {
    result == if @action is :trap { Group.trap } else { :planted }
  }

  claim if room > 0 and @best.recipe().steps[0].action is not :walk {
    @can_run(result)
      and @reach(result) <= room
      and (result == @fastest() or room < @reach(@fastest()))
  }

  if room == 0 {
    // The program's own trap ends the run whether or not there's another on top of it.
    if @action is :trap { :trap } else { :planted }
  } else if 0 < @lap_size <= room {
    :walk
  } else {
    @best.within(room)
  }
}

// Tries each short jump backward, and marks the slots where the walks start.
fn find_walks(code: [u8], edit slots: [Slot]) -> List<PacedWalk> {
  proved require code.size < isa.memory_size
  proved require every i in 0..slots.size { slots[i].is_for(code, i) and slots[i].lap_size == 0 }
  claim every i in 0..slots.size {
    slots[i] == Slot { ..(old slots)[i], lap_size: slots[i].lap_size, walk: slots[i].walk }
  }

  claim every i in 0..slots.size { is_straight(code, i, slots[i].lap_size) }
  claim has_walks(slots, result, code)

  var walks = List<PacedWalk>()
  for at in 0..slots.size {
    (size, top) = (-Int(slots[at].skipped), Int(slots[at].target))
    if not (0 < size <= max_lap) or slots[top].lap_size > 0 { continue }
    walk = walk_at(code, top, size) else continue
    (slots[top].lap_size, slots[top].walk) = (u16(size), u16(walks.size))
    walks.push(PacedWalk.new(walk))
  }

  walks
}

fn walk_at(code: [u8], top: Size, size: Size) -> Walk? {
  proved require code.size < isa.memory_size and 0 < size <= max_lap and is_loop(code, top, size)
  claim if result is some(walk) {
    walk.size == size and walk.is_loop_at(code, 4 * top) and is_straight(code, top, size)
  }

  var body = List<Instruction>()
  for i in 0..size { body.push(try instruction_at(code, top + i)) }

  walk = try find_walk(body, top * instruction_size)

  walk
}

// Gives each slot the group that leaves the least to do after it. Any slot may be jumped to.
fn choose_groups(edit slots: [Slot], count: Int) {
  proved require every i in max(count, 0)..slots.size { slots[i] == slow }
  claim every i in 0..slots.size { slots[i] == Slot { ..(old slots)[i], best: slots[i].best } }
  claim every i in 0..slots.size { is_recipe_for(slots[i].best.recipe(), old slots, i) }

  var costs = List.filled(slots.size, 0)
  for at in reverse 0..count {
    invariant every i in max(at, 0)..slots.size {
      is_recipe_for(slots[i].best.recipe(), old slots, i)
    }

    (costs[at], slots[at].best) = cheapest_group(slots, at, costs)
  }
}

// Returns its cost too. `costs` has those of the later slots.
fn cheapest_group(slots: [Slot], at: Size, costs: [Int]) -> (Int, Group) {
  claim is_recipe_for(result.1.recipe(), slots, at)

  choices = slots[at].action.groups()
  var cheapest = (Int.max_value(), choices[0])
  for group in choices {
    recipe = recipes[Int(group)]
    if not fits(recipe, slots, at) { continue }

    // A link saves about as much as a pass costs. The loop goes on from the slot after the group,
    // unless that ends with a jump, or with a branch backward, which is usually taken.
    last = slots[at + recipe.size - 1]
    leaves = last.action.always_jumps() or last.skipped < 0
    links = recipe.steps.count(step => step.link is not :unlinked)
    cost = 4 - 3 * links + if leaves { 0 } else { costs[at + recipe.size] }
    if cost <= cheapest.0 { cheapest = (cost, group) }
  }

  cheapest
}

// Returns whether the steps after the first are right for the slots after `at`.
fn fits(recipe: Recipe, slots: [Slot], at: Size) -> Bool {
  claim if result {
    every i in 1..min(recipe.size, max_steps) { is_step_for(recipe.steps[i], slots, at + i) }
  }

  for i in 1..recipe.size {
    (before, slot, step) = (slots[at + i - 1], slots[at + i], recipe.steps[i])
    is_linked = match step.link {
      :unlinked => true
      :a => before.action.sets_a() and slot.a == before.a
      :b => before.action.sets_a() and slot.b == before.a
    }

    if slot.action != step.action or not is_linked { return false }
  }

  true
}

const slow = Slot { action: :slow }

// A branch that's never taken.
const no_effect = Slot { action: :branch }

// `at` is the instruction's position among all `count` of them.
fn slot_for(instruction: Instruction, at: Int, count: Int) -> Slot {
  claim result.stands_for(instruction, at, count) and result.is_bare()

  Instruction { op, a, b, n } = instruction
  is_constant = b == zero_register
  plain = Slot {
    action: action_for(op),
    a: u32(a),
    b: u32(b),
    n,
    next: u16((at + 1) * instruction_size),
  }

  // The fast loop never writes to r0. An instruction that tries to can still fault, or move sp.
  if a == zero_register {
    code_size = u32(count * instruction_size)
    match op {
      :pop => return Slot { action: :drop }
      :div | :mod => return Slot { ..plain, action: :probe, span: 1 }
      :loadb => return Slot { ..plain, action: :probe, span: code_size }
      :load => return Slot { ..plain, action: :probe, n: n +% 1, span: code_size + 1 }
      else => if op.form is :register_value { return no_effect }
    }
  }

  match op {
    :add if is_constant => Slot { ..plain, action: :mov, b: plain.a }
    :sub if is_constant => Slot { ..plain, action: :mov, b: plain.a, n: u16(0) -% n }
    :shl if is_constant => Slot { ..plain, action: :mul, n: isa.shift_left(1, n) }
    // The fast loop finds a word's last byte, so that one test covers both ends of the data.
    :load | :store => Slot { ..plain, n: n +% 1 }
    :jmp if not is_constant => Slot { ..plain, action: :jmpreg }
    :call if not is_constant => Slot { ..plain, action: :callreg }
    :jmp | :call | :beq | :bne | :blt | :bge | :blts | :bges => {
      target = Int(n) / instruction_size
      (bias, span) = comparison(op)
      if n % instruction_size != 0 or target >= count {
        return match plain.action {
          :branch => Slot { ..plain, action: :stray, n: bias, span }
          :signed => Slot { ..plain, action: :strays, n: bias, span }
          else => slow
        }
      }

      Slot { ..plain, n: bias, span, target: u16(target), skipped: i32(target - at - 1) }
    }
    else => plain
  }
}

// Returns n and `span`. The difference of two words is from -65535 to 65535.
pub table comparison(op: isa.Op) -> (u32, u32) {
  :beq          => (0, 1)
  :bne          => (0xffff_ffff, 0xffff_ffff)
  :blt or :blts => (0xffff, 0xffff)
  :bge or :bges => (0, 0x10000)
  else          => (0, 0)
}

table action_for(op: isa.Op) -> Action {
  :halt                        => :slow
  :trap                        => :trap
  :mov                         => :mov
  :add                         => :add
  :sub                         => :sub
  :mul                         => :mul
  :div                         => :div
  :mod                         => :mod
  :bit_and                     => :mask
  :bit_or                      => :merge
  :bit_xor                     => :xor
  :shl                         => :shl
  :shr                         => :shr
  :load                        => :load
  :loadb                       => :loadb
  :store                       => :store
  :storeb                      => :storeb
  :push                        => :push
  :pop                         => :pop
  :jmp                         => :jmp
  :call                        => :call
  :ret                         => :ret
  :beq or :bne or :blt or :bge => :branch
  :blts or :bges               => :signed
  :putc                        => :putc
  :putn                        => :putn
}
