// The stretches of memory that the debugger watches for changes.
import ./debugger { Count, Stop }
import ./isa { memory_size }
import ./machine { State }
import ./patched_code { PatchedCode }
import ./watch { Breakpoint }
import ./writes { Write }

// Its trigger counts the changes to `size` bytes as a breakpoint counts arrivals.
pub data Watchpoint { size: Count, trigger: Breakpoint = Breakpoint {} }

pub type Watchpoints {
  by_start: Map<Int, Watchpoint> = Map(),
  // The starts of those that have stopped the program, each with its trigger's reason,
  pub readonly alarms: Map<Int, Stop> = Map(),
  // and the write that they stopped it for.
  pub readonly cause: Write? = none,
}

pub fn Watchpoints.new() -> Watchpoints { Watchpoints {} }

pub fn Watchpoints.count(self) -> Size { @by_start.size }

pub inline fn Watchpoints.is_empty(self) -> Bool { @by_start.is_empty() }

pub fn Watchpoints.has(self, start: Int) -> Bool { @by_start.has(start) }

pub fn Watchpoints.starts(self) -> List<Int> { @by_start.keys().sorted() }

pub fn Watchpoints.at(self, start: Int) -> Watchpoint {
  require @has(start)

  @by_start[start]
}

// Replaces any watchpoint that starts there.
pub fn Watchpoints.set(edit self, start: Size, take watchpoint: Watchpoint) {
  require watchpoint.size <= memory_size - start

  @by_start[start] = watchpoint
}

pub fn Watchpoints.remove(edit self, start: Int) {
  require @has(start)

  @by_start.swap_remove(start)
}

pub fn Watchpoints.forget_hits(edit self) {
  for _, edit watchpoint in @by_start { watchpoint.trigger.hits = 0 }
}

pub inline fn Watchpoints.is_alarmed(self) -> Bool { @cause is not none }

pub fn Watchpoints.forget_alarms(edit self) {
  if not @is_alarmed() { return }
  @alarms.clear()
  @cause = none
}

// Counts the hits of a write that has just been made, and notes any alarms.
pub fn Watchpoints.notice(edit self, write: Write, state: State, code: PatchedCode) {
  (first, last) = write.changed_bytes(state.memory) else return
  for start, edit watchpoint in @by_start {
    if start > last or start + watchpoint.size <= first { continue }
    if watchpoint.trigger.visit(state, code) is some(stop) { @alarms[start] = stop }
  }

  if not @alarms.is_empty() { @cause = write }
}
