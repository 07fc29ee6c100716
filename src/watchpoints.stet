// The stretches of memory that the debugger watches for changes.
import ./debugger { Count }
import ./isa { memory_size }
import ./watch { Breakpoint }

// Its trigger counts the changes to `size` bytes as a breakpoint counts arrivals.
pub data Watchpoint { size: Count, trigger: Breakpoint = Breakpoint {} }

pub type Watchpoints { by_start: Map<Int, Watchpoint> = Map() }

pub fn Watchpoints.new() -> Watchpoints { Watchpoints {} }

pub fn Watchpoints.count(self) -> Size { @by_start.size }

pub inline fn Watchpoints.is_empty(self) -> Bool { @by_start.is_empty() }

pub fn Watchpoints.has(self, start: Int) -> Bool { @by_start.has(start) }

pub fn Watchpoints.starts(self) -> List<Int> { @by_start.keys().sorted() }

pub fn Watchpoints.at(self, start: Int) -> Watchpoint {
  require @has(start)

  @by_start[start]
}

// Replaces any watchpoint that starts there.
pub fn Watchpoints.set(edit self, start: Size, take watchpoint: Watchpoint) {
  require watchpoint.size <= memory_size - start

  @by_start[start] = watchpoint
}

pub fn Watchpoints.remove(edit self, start: Int) {
  require @has(start)

  @by_start.swap_remove(start)
}

pub fn Watchpoints.forget_hits(edit self) {
  for _, edit watchpoint in @by_start { watchpoint.trigger.hits = 0 }
}
