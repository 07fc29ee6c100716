// How the watchpoints keep up with a trip, though they're only shown the writes.
part of watchpoints

pub spec fn Watchpoints.is_described_by(self, watched: Watched) -> Bool {
  every start: Int {
    identical(@setting(start), watched.setting(start)) and @hits(start) == watched.hits(start)
  }
}

pub spec fn Watchpoints.described(self) -> Watched {
  opaque

  claim @is_described_by(result) and @is_empty() == result.is_empty()

  starts = range_list(0, memory_size)
  Watched {
    settings: starts.map(start => @setting(start)),
    counts: starts.map(start => @hits(start)),
  }
}

// Whether they're up to date at that time, and nothing has alarmed them.
pub spec fn Watchpoints.is_quiet(self, trip: Trip, time: Int) -> Bool {
  trip.is_watched(self, time) and not @is_alarmed()
}

pub proof fn Watchpoints.begins(self, trip: Trip) {
  require not @is_alarmed(), @is_described_by(trip.watchpoints)
  claim @is_quiet(trip, trip.start)
}

pub proof fn Watchpoints.agrees(self, trip: Trip, time: Int) {
  require trip.is_watched(self, time)
  claim @is_alarmed() == trip.is_alarmed(time), @is_empty() == trip.watchpoints.is_empty()
  claim trip.start <= time and every earlier in trip.start..time { not trip.is_alarmed(earlier) }
}

proof fn only_a_write_changes_memory(run: Run, time: Int) {
  require time >= 0, not semantics.is_write_at(run.code, run.at(time).pc)
  claim run.at(time + 1).memory == run.at(time).memory

  unfold run.at(time + 1)
}

pub proof fn Watchpoints.skips_one(self, trip: Trip, time: Int) {
  require time >= 0, @is_quiet(trip, time)
  claim trip.watches(trip.run.at(time).pc) or @is_quiet(trip, time + 1)

  if trip.watches(trip.run.at(time).pc) { return }
  if not trip.watchpoints.is_empty() { only_a_write_changes_memory(trip.run, time) }
  prove every start: Int { not trip.is_changed(start, time + 1) }
}

pub proof fn Watchpoints.skips(self, trip: Trip, from: Int, to: Int) {
  require 0 <= from <= to, @is_quiet(trip, from)
  require every time in from..to { not trip.watches(trip.run.at(time).pc) }
  decreases to - from
  claim @is_quiet(trip, to)

  if from < to {
    @skips(trip, from, to - 1)
    @skips_one(trip, to - 1)
  }
}

// The note that's taken before a write is enough to tell which bytes it has changed.
pub proof fn write_explains_changes(run: Run, time: Int, write: Write) {
  spec memory = run.at(time + 1).memory

  require time >= 0, write.is_next(run.at(time), run.code)
  require run.at(time + 1).executed > run.at(time).executed

  claim write.is_possible()
  claim every address in 0..0x10000 {
    (memory[address] != run.at(time).memory[address]) == write.has_changed(address, memory)
  }
}

pub proof fn Watchpoints.counts(self, before: Watchpoints, trip: Trip, time: Int, write: Write) {
  spec run = trip.run

  require time >= 0, before.is_quiet(trip, time), @is_after(before, write, trip.view(time + 1))
  require write.is_next(run.at(time), run.code), run.at(time + 1).executed > run.at(time).executed

  claim trip.is_watched(self, time + 1)

  write_explains_changes(run, time, write)
  prove every start: Int {
    if trip.watchpoints.setting(start) is some(watchpoint) {
      trip.is_changed(start, time + 1)
        == write.has_changed_any(start, start + watchpoint.size, run.at(time + 1).memory)
    }
  }
}

pub proof fn Watchpoints.stays_empty(self, trip: Trip, time: Int) {
  require @is_empty(), not @is_alarmed(), @is_described_by(trip.watchpoints), trip.start <= time
  decreases time - trip.start
  claim @is_quiet(trip, time)

  if trip.start < time { @stays_empty(trip, time - 1) }
}

// Whether the watchpoint that starts there has been visited once, or else has been left alone.
spec fn is_visited(start: Int, is_due: Bool, now: Visits, before: Visits, view: View) -> Bool {
  if not is_due {
    return identical(stored(now.by_start, start), stored(before.by_start, start))
      and now.alarms.get(start) == before.alarms.get(start)
  }

  stored(before.by_start, start) is some(was)
    and stored(now.by_start, start) is some(watchpoint)
    and watchpoint.size == was.size
    and watchpoint.trigger.is_after(was.trigger, view)
    and now.alarms.get(start)
      == (was.trigger.alarm(view, was.trigger.hits) else before.alarms.get(start))
}

spec data Visits { by_start: ByStart, alarms: Map<Int, Alarm> }
