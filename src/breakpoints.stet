// The instructions that the debugger stops at. Planting their traps is left to debugger.stet.
part proofs/arrivals

import ./expression { View }
import ./isa { instruction_size }
import ./machine { State }
import ./motion { Goal }
import ./patched_code { PatchedCode }
import ./stop { Stop }
import ./trigger { Alarm, Trigger, is_readable }
import ./trip { Trip }

// No breakpoint has this position, since the code has fewer instructions.
const no_position: u16 = 0xffff

pub type Breakpoints {
  // Each breakpoint's trigger, by its address.
  pub readonly triggers: Map<Int, Trigger> = Map(),
  // For each instruction, its breakpoint's position in that map, which is quicker than its key.
  positions: List<u16>,
}
  // The positions and the map agree, in both directions.
  claim @triggers.size <= no_position
  claim every i in 0..@triggers.size {
    address = @triggers.entry_list()[i].key
    address >= 0
      and address % 4 == 0
      and address / 4 < @positions.size
      and @positions[address / 4] == i
  }
  claim every at in 0..@positions.size {
    position = @positions[at]
    position == no_position
      or (position < @triggers.size and @triggers.entry_list()[position].key == 4 * at)
  }

pub fn Breakpoints.new(code_size: Size) -> Breakpoints {
  claim result.is_empty()

  Breakpoints { positions: List.filled(code_size / instruction_size, no_position) }
}

pub inline fn Breakpoints.count(self) -> Int { @triggers.size }

pub inline fn Breakpoints.is_empty(self) -> Bool { @triggers.is_empty() }

pub inline fn Breakpoints.has(self, address: Int) -> Bool { @triggers.has(address) }

// Whether all the others are as before, with the same hits.
pub spec fn Breakpoints.only_changed(self, before: Breakpoints, address: Int) -> Bool {
  every other: Int {
    other == address or identical(@triggers.get(other), before.triggers.get(other))
  }
}

pub fn Breakpoints.set(edit self, address: Size, take trigger: Trigger) {
  require address % instruction_size == 0 and @triggers.size < no_position
  claim @triggers.has(address) and identical(@triggers[address], trigger)
  claim @only_changed(old self, address)

  @triggers[address] = trigger
  @positions[address / instruction_size] =
    u16(@triggers.position(address) else panic("it was just added"))
}

pub fn Breakpoints.remove(edit self, address: Int) {
  require @triggers.has(address)
  claim not @triggers.has(address) and @only_changed(old self, address)

  // The last breakpoint moves into the gap.
  last = @triggers.key_at(@triggers.size - 1)
  @positions[last / instruction_size] = @positions[address / instruction_size]
  @positions[address / instruction_size] = no_position
  @triggers.swap_remove(address)
}

// Whether they're the same as before, with no hits.
pub spec fn Breakpoints.is_reset(self, before: Breakpoints) -> Bool {
  every at: Int {
    match before.triggers.get(at) {
      none => not @triggers.has(at)
      some(was) => @triggers.get(at) is some(now) and now.is_with_hits(was, 0)
    }
  }
}

pub fn Breakpoints.forget_hits(edit self) {
  claim @is_reset(old self)

  for position in 0..@triggers.size { @triggers.value_at(position).hits = 0 }
}

// Why they stop the program on an arrival, if they do.
pub spec fn Breakpoints.alarm(self, view: View) -> Alarm? {
  trigger = try @triggers.get(view.pc)
  trigger.alarm(view, trigger.hits)
}

// Whether they're `before` with one arrival counted.
pub spec fn Breakpoints.is_after(self, before: Breakpoints, view: View) -> Bool {
  @only_changed(before, view.pc) and match before.triggers.get(view.pc) {
    none => not @triggers.has(view.pc)
    some(was) => @triggers.get(view.pc) is some(now) and now.is_after(was, view)
  }
}

// Counts an arrival, and returns any reason that a breakpoint gives to stop there.
pub inline fn Breakpoints.visit(edit self, state: State, code: PatchedCode) -> Alarm? {
  proved require is_readable(state, code)
  spec view = View.of(state, code.loaded)
  claim result == (old self).alarm(view) and @is_after(old self, view)

  position = try @positions.get(state.pc / instruction_size)  // The end of the code has none.
  if position >= @triggers.size { return none }
  @triggers.value_at(position).visit(state, code)
}

// Does what `visit` would if that wouldn't stop the program. Otherwise it changes nothing, and
// returns false.
pub inline fn Breakpoints.try_to_pass(edit self, state: State, code: PatchedCode) -> Bool {
  proved require is_readable(state, code)
  spec view = View.of(state, code.loaded)
  claim result == ((old self).alarm(view) is none)
  claim if result { @is_after(old self, view) } else { identical(self, old self) }

  position = @positions[state.pc / instruction_size]
  position >= @triggers.size or @triggers.value_at(position).try_to_pass(state, code)
}
