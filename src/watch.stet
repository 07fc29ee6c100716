// What the debugger is watching for: its breakpoints and watchpoints.
part proofs/arrivals

import ./expression { View }
import ./isa { instruction_size }
import ./machine { State }
import ./motion { Goal }
import ./patched_code { PatchedCode }
import ./stop { Stop }
import ./trigger { Alarm, Trigger, is_readable }
import ./trip { Trip }
import ./watchpoints { Watchpoints }

// No breakpoint has this position, since the code has fewer instructions.
const no_position: u16 = 0xffff

pub type Watch {
  pub readonly breakpoints: Map<Int, Trigger> = Map(),
  pub watchpoints: Watchpoints = Watchpoints.new(),
  // For each instruction, its breakpoint's position in that map, which is quicker than its key.
  positions: List<u16>,
}
  // The positions and the map agree, in both directions.
  claim @breakpoints.size <= no_position
  claim every i in 0..@breakpoints.size {
    address = @breakpoints.entry_list()[i].key
    address >= 0
      and address % 4 == 0
      and address / 4 < @positions.size
      and @positions[address / 4] == i
  }
  claim every at in 0..@positions.size {
    position = @positions[at]
    position == no_position
      or (position < @breakpoints.size and @breakpoints.entry_list()[position].key == 4 * at)
  }

pub fn Watch.new(code_size: Size) -> Watch {
  claim result.breakpoints.is_empty()
  claim result.watchpoints.is_empty() and not result.watchpoints.is_alarmed()

  Watch { positions: List.filled(code_size / instruction_size, no_position) }
}

// Whether the watchpoints and all the other breakpoints are as before, with the same hits.
pub spec fn Watch.only_changed(self, before: Watch, address: Int) -> Bool {
  identical(@watchpoints, before.watchpoints) and every other: Int {
    other == address or identical(@breakpoints.get(other), before.breakpoints.get(other))
  }
}

pub fn Watch.set(edit self, address: Size, take trigger: Trigger) {
  require address % instruction_size == 0 and @breakpoints.size < no_position
  claim @breakpoints.has(address) and identical(@breakpoints[address], trigger)
  claim @only_changed(old self, address)

  @breakpoints[address] = trigger
  @positions[address / instruction_size] =
    u16(@breakpoints.position(address) else panic("it was just added"))
}

pub fn Watch.remove(edit self, address: Int) {
  require @breakpoints.has(address)
  claim not @breakpoints.has(address) and @only_changed(old self, address)

  // The last breakpoint moves into the gap.
  last = @breakpoints.key_at(@breakpoints.size - 1)
  @positions[last / instruction_size] = @positions[address / instruction_size]
  @positions[address / instruction_size] = no_position
  @breakpoints.swap_remove(address)
}

// Whether it has the same breakpoints as before, with no hits.
pub spec fn Watch.is_reset(self, before: Watch) -> Bool {
  every at: Int {
    match before.breakpoints.get(at) {
      none => not @breakpoints.has(at)
      some(was) => @breakpoints.get(at) is some(now) and now.is_with_hits(was, 0)
    }
  }
}

pub fn Watch.forget_hits(edit self) {
  claim @is_reset(old self) and identical(@watchpoints, old @watchpoints)

  for position in 0..@breakpoints.size { @breakpoints.value_at(position).hits = 0 }
}

// Why its breakpoints stop the program on an arrival, if they do.
pub spec fn Watch.alarm(self, view: View) -> Alarm? {
  trigger = try @breakpoints.get(view.pc)
  trigger.alarm(view, trigger.hits)
}

// Whether it's `before` with one arrival counted.
pub spec fn Watch.is_after(self, before: Watch, view: View) -> Bool {
  @only_changed(before, view.pc) and match before.breakpoints.get(view.pc) {
    none => not @breakpoints.has(view.pc)
    some(was) => @breakpoints.get(view.pc) is some(now) and now.is_after(was, view)
  }
}

// Counts an arrival, and returns any reason that a breakpoint gives to stop there.
pub inline fn Watch.visit(edit self, state: State, code: PatchedCode) -> Alarm? {
  proved require is_readable(state, code)
  spec view = View.of(state, code.loaded)
  claim result == (old self).alarm(view) and @is_after(old self, view)

  position = try @positions.get(state.pc / instruction_size)  // The end of the code has none.
  if position >= @breakpoints.size { return none }
  @breakpoints.value_at(position).visit(state, code)
}

// Does what `visit` would if that wouldn't stop the program. Otherwise it changes nothing, and
// returns false.
pub inline fn Watch.try_to_pass(edit self, state: State, code: PatchedCode) -> Bool {
  proved require is_readable(state, code)
  spec view = View.of(state, code.loaded)
  claim result == ((old self).alarm(view) is none)
  claim if result { @is_after(old self, view) } else { identical(self, old self) }

  position = @positions[state.pc / instruction_size]
  position >= @breakpoints.size or @breakpoints.value_at(position).try_to_pass(state, code)
}
