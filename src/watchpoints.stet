// The stretches of memory that the debugger watches for changes.
import ./debugger { Count, Stop }
import ./isa { memory_size }
import ./machine { State }
import ./patched_code { PatchedCode }
import ./range_index { RangeIndex }
import ./watch { Breakpoint }
import ./writes { Write }

// Its trigger counts the changes to `size` bytes as a breakpoint counts arrivals.
pub data Watchpoint { size: Count, trigger: Breakpoint = Breakpoint {} }

// For each address, the watchpoint that starts there. A Map would double the time of a write.
type ByStart = List<Box<Watchpoint>?>

pub type Watchpoints {
  by_start: ByStart = [],  // This is empty until one is set.
  pub readonly count: Size = 0,
  index: RangeIndex = RangeIndex.new(),
  // The starts of those that have stopped the program, each with its trigger's reason,
  pub readonly alarms: Map<Int, Stop> = Map(),
  // and the write that they stopped it for.
  pub readonly cause: Write? = none,
}

pub fn Watchpoints.new() -> Watchpoints { Watchpoints {} }

pub inline fn Watchpoints.is_empty(self) -> Bool { @count == 0 }

pub inline fn Watchpoints.has(self, start: Int) -> Bool { @by_start.get(start) is some(some(_)) }

pub fn Watchpoints.starts(self) -> List<Int> {
  var starts = List<Int>()
  for start in 0..@by_start.size {
    if @has(start) { starts.push(start) }
  }

  starts
}

pub fn Watchpoints.at(self, start: Int) -> Watchpoint {
  (@by_start[start] else panic("a watchpoint starts there")).value
}

// Replaces any watchpoint that starts there.
pub fn Watchpoints.set(edit self, start: Size, take watchpoint: Watchpoint) {
  require watchpoint.size <= memory_size - start

  if @has(start) { @remove(start) }
  @index.add(start, start + watchpoint.size)
  @by_start.grow_to(memory_size, none)
  @by_start[start] = Box.of(watchpoint)
  @count += 1
}

pub fn Watchpoints.remove(edit self, start: Size) {
  require @has(start)

  @index.remove(start)
  @by_start[start] = none
  @count -= 1
}

pub fn Watchpoints.forget_hits(edit self) {
  for edit entry in @by_start {
    if edit entry is some(watchpoint) { watchpoint.trigger.hits = 0 }
  }
}

pub inline fn Watchpoints.is_alarmed(self) -> Bool { @cause is not none }

pub fn Watchpoints.forget_alarms(edit self) {
  if not @is_alarmed() { return }
  @alarms.clear()
  @cause = none
}

// Counts the hits of a write that has just been made, and notes any alarms.
pub inline fn Watchpoints.notice(edit self, write: Write, state: State, code: PatchedCode) {
  (first, last) = write.changed_bytes(state.memory) else return
  (some_starts, others) = @index.covering(first)
  for start in some_starts { visit(start, edit @by_start, edit @alarms, state, code) }
  for start in others { visit(start, edit @by_start, edit @alarms, state, code) }

  // Any other that covers the second byte has to start there.
  if last > first and @has(last) { visit(last, edit @by_start, edit @alarms, state, code) }
  if not @alarms.is_empty() { @cause = write }
}

fn visit(
  start: Size,
  edit by_start: ByStart,
  edit alarms: Map<Int, Stop>,
  state: State,
  code: PatchedCode,
) {
  edit watchpoint = by_start[start] else panic("a watchpoint starts there")
  if watchpoint.trigger.visit(state, code) is some(stop) { alarms[start] = stop }
}
