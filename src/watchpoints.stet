// The stretches of memory that the debugger watches for changes.
//
// A write has to be quick however many of them there are. So an index finds the ones that it
// changes, and the ones that can't stop the program soon aren't visited at all. Those are called
// distant, and their hits wait in a tally that they share.
import ./debugger { Count, Stop }
import ./isa { memory_size }
import ./machine { State }
import ./patched_code { PatchedCode }
import ./range_index { RangeIndex }
import ./tally { Tally }
import ./watch { Breakpoint }
import ./writes { Write }

// Its trigger counts the changes to `size` bytes as a breakpoint counts arrivals.
pub data Watchpoint { size: Count, trigger: Breakpoint = Breakpoint {} }

// Returns whether every change is a hit, and a whole tally of them wouldn't stop the program.
fn Watchpoint.is_distant(self) -> Bool {
  @trigger.condition is none and @trigger.hits + tally.capacity < @trigger.from_hit
}

// For each address, the watchpoint that starts there. A Map would double the time of a write.
type ByStart = List<Box<Watchpoint>?>

pub type Watchpoints {
  by_start: ByStart = [],  // This is empty until one is set.
  // Each of them is in one of these two.
  distant: Set<Int> = Set(),
  index: RangeIndex = RangeIndex.new(),
  // Each change is counted at the first byte that it altered.
  tally: Tally = Tally.new(),
  // The starts of those that have stopped the program, each with its trigger's reason,
  pub readonly alarms: Map<Int, Stop> = Map(),
  // and the write that they stopped it for.
  pub readonly cause: Write? = none,
}

pub fn Watchpoints.new() -> Watchpoints { Watchpoints {} }

pub inline fn Watchpoints.count(self) -> Int { @distant.size + @index.ends.size }

pub inline fn Watchpoints.is_empty(self) -> Bool { @count() == 0 }

pub inline fn Watchpoints.has(self, start: Int) -> Bool { @by_start.get(start) is some(some(_)) }

pub fn Watchpoints.starts(self) -> List<Int> { (@distant.keys() + @index.ends.keys()).sorted() }

// Returns a copy that has all its hits.
pub fn Watchpoints.at(self, start: Int) -> Watchpoint {
  var found = copy (@by_start[start] else panic("a watchpoint starts there")).value
  if @distant.has(start) {
    found.trigger.hits += @tally.between(start, start + found.size)
  }

  found
}

// Replaces any watchpoint that starts there.
pub fn Watchpoints.set(edit self, start: Size, take watchpoint: Watchpoint) {
  require watchpoint.size <= memory_size - start

  @settle()
  if watchpoint.is_distant() {
    @index.remove(start)
    @distant.add(start)
  } else {
    @index.set(start, start + watchpoint.size)
    @distant.swap_remove(start)
  }

  @by_start.grow_to(memory_size, none)
  @by_start[start] = Box.of(watchpoint)
}

pub fn Watchpoints.remove(edit self, start: Size) {
  require @has(start)

  @index.remove(start)
  @distant.swap_remove(start)
  @by_start[start] = none
}

pub fn Watchpoints.forget_hits(edit self) {
  for start in @starts() {
    var watchpoint = @at(start)
    watchpoint.trigger.hits = 0
    @set(start, watchpoint)
  }
}

// Gives the distant watchpoints their hits from the tally, and indexes those that have come close.
fn Watchpoints.settle(edit self) {
  if @tally.total == 0 { return }
  totals = @tally.take_totals()
  for start in @distant.keys() {
    edit watchpoint = @by_start[start] else panic("a watchpoint starts there")
    end = start + watchpoint.size
    watchpoint.trigger.hits += totals[end] - totals[start]
    if not watchpoint.is_distant() {
      @index.set(start, end)
      @distant.swap_remove(start)
    }
  }
}

pub inline fn Watchpoints.is_alarmed(self) -> Bool { @cause is not none }

pub fn Watchpoints.forget_alarms(edit self) {
  if not @is_alarmed() { return }
  @alarms.clear()
  @cause = none
}

// Counts the hits of a write that has just been made, and notes any alarms.
pub inline fn Watchpoints.notice(edit self, write: Write, state: State, code: PatchedCode) {
  (first, last) = write.changed_bytes(state.memory) else return
  if not @distant.is_empty() {
    if @tally.total == tally.capacity { @settle() }
    @tally.add(first)
  }

  (some_starts, others) = @index.covering(first)
  for start in some_starts { visit(start, edit @by_start, edit @alarms, state, code) }
  for start in others { visit(start, edit @by_start, edit @alarms, state, code) }

  // Any other that covers the second byte has to start there.
  if last > first and @has(last) { visit(last, edit @by_start, edit @alarms, state, code) }
  if not @alarms.is_empty() { @cause = write }
}

fn visit(
  start: Size,
  edit by_start: ByStart,
  edit alarms: Map<Int, Stop>,
  state: State,
  code: PatchedCode,
) {
  edit watchpoint = by_start[start] else panic("a watchpoint starts there")
  if watchpoint.trigger.visit(state, code) is some(stop) { alarms[start] = stop }
}
