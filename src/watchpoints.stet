// The stretches of memory that the debugger watches for changes.
//
// A write has to be quick however many of them there are. So an index finds the ones that it
// changes, and the ones that can't stop the program soon aren't visited at all. Those are called
// distant, and their hits wait in a tally that they share.
part proofs/changes

import ./count { Count }
import ./expression { View }
import ./isa { memory_size }
import ./machine { State }
import ./patched_code { PatchedCode }
import ./range_index { RangeIndex }
import ./semantics { Run }
import ./tally { Tally }
import ./trigger { Alarm, Trigger, is_readable }
import ./trip { Trip, Watched }
import ./writes { Write }

// Its trigger is visited at each change to any of `size` bytes.
pub data Watchpoint { size: Count, trigger: Trigger = Trigger {} }

// Returns whether every change is a hit, and a whole tally of them wouldn't stop the program.
fn Watchpoint.is_distant(self) -> Bool {
  @trigger.condition is none and @trigger.hits + tally.capacity < @trigger.from_hit
}

// For each address, the watchpoint that starts there. A Map would double the time of a write.
type ByStart = List<Box<Watchpoint>?>

pub type Watchpoints {
  by_start: ByStart = [],  // This is empty until one is set.
  // Each of them is in one of these two.
  distant: Set<Int> = Set(),
  index: RangeIndex = RangeIndex.new(),
  // Each change is counted at the first byte that it altered.
  tally: Tally = Tally.new(),
  // The starts of those that have stopped the program, each with its trigger's alarm,
  pub readonly alarms: Map<Int, Alarm> = Map(),
  // and the write that they stopped it for.
  pub readonly cause: Write? = none,
}
  claim @by_start.size == 0 or @by_start.size == memory_size
  claim (@cause is none) == @alarms.is_empty()
  claim every start: Int {
    is_filed(stored(@by_start, start), start, @distant, @index, @tally)
  }

spec fn stored(by_start: ByStart, start: Int) -> Watchpoint? {
  if by_start.get(start) is some(some(boxed)) { boxed.value } else { none }
}

// Whether the index has its range, or else it can't stop the program before the tally is full.
spec fn is_filed(
  entry: Watchpoint?,
  start: Int,
  distant: Set<Int>,
  index: RangeIndex,
  changes: Tally,
) -> Bool {
  Watchpoint { size, trigger } =
    entry else return not distant.has(start) and not index.ends.has(start)
  if not distant.has(start) { return index.ends.get(start) == start + size }
  hits = trigger.hits + changes.below(start + size) - changes.below(start)
  start + size <= memory_size
    and not index.ends.has(start)
    and trigger.condition is none
    and hits + tally.capacity - changes.total < trigger.from_hit
}

// The size, the condition and the hit number of the one that starts there.
pub spec fn Watchpoints.setting(self, start: Int) -> Watchpoint? {
  (try stored(@by_start, start)).without_hits()
}

pub spec fn Watchpoint.without_hits(self) -> Watchpoint {
  Watchpoint { ..self, trigger: Trigger { ..@trigger, hits: 0 } }
}

pub spec fn Watchpoints.hits(self, start: Int) -> Int {
  Watchpoint { size, trigger } = stored(@by_start, start) else return 0
  trigger.hits
    + if @distant.has(start) { @tally.below(start + size) - @tally.below(start) } else { 0 }
}

pub spec fn Watchpoints.has_same(self, other: Watchpoints, start: Int) -> Bool {
  identical(@setting(start), other.setting(start)) and @hits(start) == other.hits(start)
}

pub fn Watchpoints.new() -> Watchpoints {
  claim result.is_empty() and not result.is_alarmed()

  Watchpoints {}
}

pub inline fn Watchpoints.count(self) -> Int { @distant.size + @index.ends.size }

pub inline fn Watchpoints.is_empty(self) -> Bool {
  claim result == every start: Int { @setting(start) is none }

  @distant.is_empty() and @index.ends.is_empty()
}

pub inline fn Watchpoints.has(self, start: Int) -> Bool { @by_start.get(start) is some(some(_)) }

pub fn Watchpoints.starts(self) -> List<Int> {
  claim result.is_sorted() and every start: Int { result.has(start) == @has(start) }

  (@distant.keys() + @index.ends.keys()).sorted()
}

// Returns a copy that has all its hits.
pub fn Watchpoints.at(self, start: Int) -> Watchpoint {
  require @has(start)
  claim identical(@setting(start), result.without_hits()) and result.trigger.hits == @hits(start)

  var found = copy (@by_start[start] else panic("a watchpoint starts there")).value
  if @distant.has(start) {
    found.trigger.hits += @tally.between(start, start + found.size)
  }

  found
}

// Replaces any watchpoint that starts there.
pub fn Watchpoints.set(edit self, start: Size, take watchpoint: Watchpoint) {
  require watchpoint.size <= memory_size - start
  claim identical(@setting(start), watchpoint.without_hits())
    and @hits(start) == watchpoint.trigger.hits
  claim every other: Int { other == start or @has_same(old self, other) }

  @settle()
  if watchpoint.is_distant() {
    @index.remove(start)
    @distant.add(start)
  } else {
    @index.set(start, start + watchpoint.size)
    @distant.swap_remove(start)
  }

  @by_start.grow_to(memory_size, none)
  @by_start[start] = Box.of(watchpoint)
}

pub fn Watchpoints.remove(edit self, start: Size) {
  require @has(start)
  claim not @has(start) and every other: Int { other == start or @has_same(old self, other) }

  @index.remove(start)
  @distant.swap_remove(start)
  @by_start[start] = none
}

pub fn Watchpoints.forget_hits(edit self) {
  claim every start: Int {
    identical(@setting(start), (old self).setting(start)) and @hits(start) == 0
  }

  starts = @starts()
  for i, start in starts {
    invariant every other: Int { identical(@setting(other), (old self).setting(other)) }
    invariant every j in 0..i { @hits(starts[j]) == 0 }

    var watchpoint = @at(start)
    watchpoint.trigger.hits = 0
    @set(start, watchpoint)
  }
}

// Gives the distant watchpoints their hits from the tally, and indexes those that have come close.
fn Watchpoints.settle(edit self) {
  claim @tally.total == 0 and every start: Int { @has_same(old self, start) }
  claim identical(@alarms, old @alarms) and @cause == old @cause

  if @tally.total == 0 { return }
  totals = @tally.take_totals()
  starts = @distant.keys()
  for i, start in starts {
    invariant @by_start.size == (old @by_start).size
    invariant every other: Int {
      now = stored(@by_start, other)
      if starts[i..].has(other) {
        identical(now, stored(old @by_start, other))
          and @distant.has(other)
          and not @index.ends.has(other)
      } else {
        is_filed(now, other, @distant, @index, @tally)
          and identical(now.map(found => found.without_hits()), (old self).setting(other))
          and (now?.trigger.hits else 0) == (old self).hits(other)
      }
    }

    edit watchpoint = @by_start[start] else panic("a watchpoint starts there")
    end = start + watchpoint.size
    watchpoint.trigger.hits += totals[end] - totals[start]
    if not watchpoint.is_distant() {
      @index.set(start, end)
      @distant.swap_remove(start)
    }
  }
}

pub inline fn Watchpoints.is_alarmed(self) -> Bool { @cause is not none }

pub fn Watchpoints.forget_alarms(edit self) {
  claim not @is_alarmed() and every start: Int { @has_same(old self, start) }

  if not @is_alarmed() { return }
  @alarms.clear()
  @cause = none
}

// Whether it's `before` with one write counted, and has an alarm for each that it stops.
pub spec fn Watchpoints.is_after(self, before: Watchpoints, write: Write, view: View) -> Bool {
  (@cause is none or @cause == write) and every start: Int {
    identical(@setting(start), before.setting(start))
      and if before.setting(start) is some(Watchpoint { size, trigger })
          and write.has_changed_any(start, start + size, view.memory) {
            @hits(start) == before.hits(start) + Int(trigger.is_hit(view))
              and @alarms.get(start) == trigger.alarm(view, before.hits(start))
          } else {
            @hits(start) == before.hits(start) and not @alarms.has(start)
          }
  }
}

// Counts the hits of a write that has just been made, and notes any alarms.
pub inline fn Watchpoints.notice(edit self, write: Write, state: State, code: PatchedCode) {
  proved require is_readable(state, code) and write.is_possible() and not @is_alarmed()
  claim @is_after(old self, write, View.of(state, code.loaded))

  (first, last) = write.changed_bytes(state.memory) else return
  @count_distant(first)
  spec tallied = self
  spec view = View.of(state, code.loaded)

  // One that covers the second byte and not the first has to start there.
  starts_at_last = last > first and @has(last)
  (some_starts, others) = @index.covering(first)
  visit_each(some_starts, edit @by_start, edit @alarms, state, code)
  visit_each(others, edit @by_start, edit @alarms, state, code)
  if starts_at_last { visit(last, edit @by_start, edit @alarms, state, code) }
  prove every start: Int {
    is_visited(
      start,
      tallied.index.covers(start, first) or (starts_at_last and start == last),
      Visits { by_start: @by_start, alarms: @alarms },
      Visits { by_start: tallied.by_start, alarms: tallied.alarms },
      view,
    )
  }

  if not @alarms.is_empty() { @cause = write }
}

// Gives a hit to each distant one that covers the address.
inline fn Watchpoints.count_distant(edit self, address: Size) {
  proved require address < memory_size
  claim identical(@alarms, old @alarms) and @cause == old @cause
  claim every start: Int {
    identical(@setting(start), (old self).setting(start))
      and if @distant.has(start)
          and stored(@by_start, start) is some(Watchpoint { size, trigger }) {
            @hits(start) == (old self).hits(start) + Int(start <= address < start + size)
              and (old self).hits(start) + 1 + tally.capacity - @tally.total < trigger.from_hit
          } else {
            @hits(start) == (old self).hits(start)
          }
  }

  if @distant.is_empty() { return }
  if @tally.total == tally.capacity { @settle() }
  @tally.add(address)
}

inline fn visit_each(
  starts: [u16],
  edit by_start: ByStart,
  edit alarms: Map<Int, Alarm>,
  state: State,
  code: PatchedCode,
) {
  proved require is_readable(state, code) and every start: u16 { starts.count_of(start) <= 1 }
  spec before = Visits { by_start: old by_start, alarms: old alarms }
  spec view = View.of(state, code.loaded)
  claim by_start.size == old by_start.size
  claim every start: Int {
    is_visited(
      start,
      0 <= start <= 0xffff and starts.has(u16(start)),
      Visits { by_start, alarms },
      before,
      view,
    )
  }

  for i, start in starts {
    invariant every other: Int {
      is_visited(
        other,
        0 <= other <= 0xffff and starts[..i].has(u16(other)),
        Visits { by_start, alarms },
        before,
        view,
      )
    }

    visit(start, edit by_start, edit alarms, state, code)
  }
}

// Counts a change for one watchpoint, which may alarm it.
fn visit(
  start: Size,
  edit by_start: ByStart,
  edit alarms: Map<Int, Alarm>,
  state: State,
  code: PatchedCode,
) {
  proved require is_readable(state, code)
  spec before = Visits { by_start: old by_start, alarms: old alarms }
  claim by_start.size == old by_start.size
  claim every other: Int {
    is_visited(
      other,
      other == start,
      Visits { by_start, alarms },
      before,
      View.of(state, code.loaded),
    )
  }

  edit watchpoint = by_start[start] else panic("a watchpoint starts there")
  if watchpoint.trigger.visit(state, code) is some(alarm) { alarms[start] = alarm }
}
