// Where a debugger with no traps would stop, if it looked after every instruction. Only proofs use
// this, and `Debugger.repeat` is proved to do the same.
import ./debugger { Stop }
import ./expression { View }
import ./semantics { Run }
import ./watch { Breakpoint }

// A program that's resumed at the time `start`, with these breakpoints.
pub spec data Trip { run: Run, start: Int, breakpoints: Map<Int, Breakpoint> }

pub spec fn Trip.view(self, time: Int) -> View {
  now = @run.at(time)
  View {
    pc: now.pc,
    depth: now.returns.size,
    registers: now.registers,
    memory: now.memory,
    code: @run.code,
  }
}

// A breakpoint's hits, once the arrival at `time` has been counted. Resuming isn't an arrival.
pub spec fn Trip.hits(self, address: Int, time: Int) -> Int {
  decreases max(time - @start, 0)

  breakpoint = @breakpoints.get(address) else return 0
  if time <= @start { return breakpoint.hits }
  is_hit = @run.at(time).pc == address and breakpoint.is_hit(@view(time))
  @hits(address, time - 1) + if is_hit { 1 } else { 0 }
}

// Whether these are its breakpoints, with their hits at that time and nothing else changed.
pub spec fn Trip.is_counted(self, breakpoints: Map<Int, Breakpoint>, time: Int) -> Bool {
  opaque

  every address: Int {
    match @breakpoints.get(address) {
      none => not breakpoints.has(address)
      some(was) =>
        breakpoints.get(address) is some(now) and now.is_with_hits(was, @hits(address, time))
    }
  }
}

// Why the arrival at `time` stops the program, if it does.
pub spec fn Trip.stop(self, time: Int) -> Stop? {
  opaque

  if time <= @start { return none }
  pc = @run.at(time).pc
  if @breakpoints.get(pc) is some(breakpoint)
      and breakpoint.stop(@view(time), @hits(pc, time - 1)) is some(stop) {
    return stop
  }

  if @run.code.get(pc) == 0xcc { :own_trap } else { none }
}
