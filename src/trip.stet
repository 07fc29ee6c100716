// Where a debugger with no traps would stop, if it looked after every instruction. Only proofs use
// this, and `Debugger.repeat` is proved to do the same.
import ./expression { View }
import ./machine { Exit }
import ./motion { Motion }
import ./semantics { Run, is_write_at }
import ./stop { Stop }
import ./trigger { Alarm, Trigger }
import ./watchpoints { Watchpoint, Watchpoints }

// A program that's resumed at the time `start`, with these breakpoints and watchpoints. `is_first`
// says that it hasn't been resumed before in this run.
pub spec data Trip {
  run: Run,
  start: Int,
  is_first: Bool = false,
  breakpoints: Map<Int, Trigger>,
  watchpoints: Watched,
}

// For each address, the watchpoint that starts there, and its hits.
pub spec data Watched { settings: List<Watchpoint?>, counts: List<Int> }

pub spec fn Watched.setting(self, start: Int) -> Watchpoint? { try @settings.get(start) }

pub spec fn Watched.hits(self, start: Int) -> Int { @counts.get(start) else 0 }

pub spec fn Watched.is_empty(self) -> Bool {
  opaque

  every start: Int { @setting(start) is none }
}

// The time up to which arrivals have been counted already. Starting is an arrival, but resuming
// from a stop isn't.
pub spec fn Trip.last_counted(self) -> Int {
  if @is_first { @start - 1 } else { @start }
}

pub spec fn Trip.view(self, time: Int) -> View {
  now = @run.at(time)
  View {
    pc: now.pc,
    depth: now.returns.size,
    registers: now.registers,
    memory: now.memory,
    code: @run.code,
  }
}

// A breakpoint's hits, once the arrival at `time` has been counted.
pub spec fn Trip.hits(self, address: Int, time: Int) -> Int {
  decreases max(time - @last_counted(), 0)

  breakpoint = @breakpoints.get(address) else return 0
  if time <= @last_counted() { return breakpoint.hits }
  is_hit = @run.at(time).pc == address and breakpoint.is_hit(@view(time))
  @hits(address, time - 1) + if is_hit { 1 } else { 0 }
}

// Whether these are its breakpoints, with their hits at that time and nothing else changed.
pub spec fn Trip.is_counted(self, breakpoints: Map<Int, Trigger>, time: Int) -> Bool {
  opaque

  every address: Int {
    match @breakpoints.get(address) {
      none => not breakpoints.has(address)
      some(was) =>
        breakpoints.get(address) is some(now) and now.is_with_hits(was, @hits(address, time))
    }
  }
}

pub proof fn Trip.keeps_addresses(self, breakpoints: Map<Int, Trigger>, time: Int) {
  require @is_counted(breakpoints, time)

  about @is_counted(breakpoints, time)
  claim every address: Int { breakpoints.has(address) == @breakpoints.has(address) }
}

// Why the arrival at `time` stops the program, if it does.
pub spec fn Trip.stop(self, time: Int) -> Stop? {
  opaque

  if time <= @last_counted() { return none }
  pc = @run.at(time).pc
  if @breakpoints.get(pc) is some(breakpoint)
      and breakpoint.alarm(@view(time), @hits(pc, time - 1)) is some(alarm) {
    return :breakpoint(alarm)
  }

  if @run.code.get(pc) == 0xcc { :own_trap } else { none }
}

// Whether the instruction that ends at `time` changes a byte of the watchpoint that starts there.
// This only compares memory, and doesn't ask what kind of instruction it is.
pub spec fn Trip.is_changed(self, start: Int, time: Int) -> Bool {
  opaque

  watchpoint = @watchpoints.setting(start) else return false
  time > @start and any address in max(start, 0)..min(start + watchpoint.size, 0x10000) {
    @run.at(time).memory[address] != @run.at(time - 1).memory[address]
  }
}

// A watchpoint's hits, once the instruction that ends at `time` has been counted.
pub spec fn Trip.watch_hits(self, start: Int, time: Int) -> Int {
  decreases max(time - @start, 0)

  if time <= @start { return @watchpoints.hits(start) }
  is_hit = @is_changed(start, time)
    and @watchpoints.setting(start) is some(watchpoint)
    and watchpoint.trigger.is_hit(@view(time))
  @watch_hits(start, time - 1) + Int(is_hit)
}

// Why a watchpoint stops the program at `time`, if it does.
pub spec fn Trip.alarm(self, start: Int, time: Int) -> Alarm? {
  if not @is_changed(start, time) { return none }
  (try @watchpoints.setting(start)).trigger.alarm(@view(time), @watch_hits(start, time - 1))
}

pub spec fn Trip.is_alarmed(self, time: Int) -> Bool {
  opaque

  any start: Int { @alarm(start, time) is not none }
}

// Whether these are its watchpoints, with their hits and their alarms at that time and the write
// that caused those, and none should have stopped the program before.
pub spec fn Trip.is_watched(self, watchpoints: Watchpoints, time: Int) -> Bool {
  opaque

  @start <= time
    and (every earlier in @start..time { not @is_alarmed(earlier) })
    and (if watchpoints.cause is some(write) {
      write.is_next(@run.at(time - 1), @run.code)
    } else {
      true
    })
    and every start: Int {
      identical(watchpoints.setting(start), @watchpoints.setting(start))
        and watchpoints.hits(start) == @watch_hits(start, time)
        and watchpoints.alarms.get(start) == @alarm(start, time)
    }
}

// Whether the watchpoints have to be shown what the instruction at the address does.
pub spec fn Trip.watches(self, address: Int) -> Bool {
  not @watchpoints.is_empty() and is_write_at(@run.code, address)
}

pub spec fn Trip.depth(self, time: Int) -> Int { @run.at(time).returns.size }

// Whether a motion that began at one depth is over, now that an instruction has left the program
// at pc and at another.
pub spec fn is_over(motion: Motion, first_depth: Int, pc: Int, depth: Int) -> Bool {
  match motion {
    :step => true
    :step_over => depth <= first_depth
    :step_out => depth < first_depth
    :proceed => false
    :until(address) => pc == address
  }
}

// How many times a repeated motion has been made, and the depth at which the next one began.
pub spec data Progress { count: Int, depth: Int }

pub spec fn Trip.progress(self, motion: Motion, time: Int) -> Progress {
  decreases max(time - @start, 0)

  if time <= @start { return Progress { count: 0, depth: @depth(@start) } }
  before = @progress(motion, time - 1)
  if not is_over(motion, before.depth, @run.at(time).pc, @depth(time)) { return before }
  Progress { count: before.count + 1, depth: @depth(time) }
}

// Whether it's right to report this stop at that time. `is_done` says whether the motions are over.
pub spec fn Trip.explains(self, stop: Stop, time: Int, is_done: Bool) -> Bool {
  now = @run.at(time)
  if @stop(time) is some(reason) { return stop == reason }
  if @is_alarmed(time) {
    return stop == if now.pc == @run.code.size { Stop.faulted(:end_of_code) } else { :watchpoint }
  }

  match stop {
    :done => is_done and now.pc != @run.code.size
    :interrupted => not is_done
    :halted => now.end(@run.code) == Exit.halted and not is_done
    :faulted(fault) =>
      now.end(@run.code) == Exit.faulted(fault) and (not is_done or now.pc == @run.code.size)
    else => false
  }
}

// Whether a watchpoint with no condition and no hit number starts there, and covers the address.
pub spec fn Watched.guards(self, start: Int, address: Int) -> Bool {
  @setting(start) is some(Watchpoint { size, trigger })
    and trigger is Trigger { condition: none, from_hit: 1, .. }
    and @hits(start) >= 0
    and 0 <= start <= address < min(start + size, 0x10000)
}

// A guarded byte is never overwritten unnoticed. Up to the last instruction before the program
// stops, it's what it was on resuming.
pub proof fn Trip.misses_no_change(
  self,
  watchpoints: Watchpoints,
  now: Int,
  start: Int,
  address: Int,
) {
  require @is_watched(watchpoints, now), @watchpoints.guards(start, address)
  claim every time in @start..now {
    @run.at(time).memory[address] == @run.at(@start).memory[address]
  } by {
    @stays_unchanged(start, address, time)
  }
}

proof fn Trip.stays_unchanged(self, start: Int, address: Int, time: Int) {
  require @start <= time, every earlier in @start..time + 1 { not @is_alarmed(earlier) }
  require @watchpoints.guards(start, address)
  decreases time - @start
  claim @run.at(time).memory[address] == @run.at(@start).memory[address],
    @watch_hits(start, time) >= 0

  if time > @start { @stays_unchanged(start, address, time - 1) }
}
