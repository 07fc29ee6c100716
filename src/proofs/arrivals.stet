// How the breakpoints keep up with a trip, though they're only shown the arrivals at traps.
part of breakpoints

// One motion of a trip, which begins at the time `since`.
pub spec data Leg { trip: Trip, since: Int, goal: Goal }

// The machine stops at the end of the code anyway.
pub spec fn Leg.needs_trap(self, address: Int) -> Bool {
  @trip.breakpoints.has(address)
    or (@goal is :arrival(wanted) and address == wanted and 0 <= address < @trip.run.code.size)
}

pub spec fn Leg.is_trapped_in(self, code: PatchedCode, traps_writes: Bool) -> Bool {
  @trip.run.code == code.loaded
    and traps_writes != @trip.watchpoints.is_empty()
    and every address: Int {
      if @needs_trap(address) { code.is_planted(address) }
    }
}

pub spec fn Leg.ignores(self, address: Int) -> Bool {
  not @needs_trap(address) and @trip.run.code.get(address) != 0xcc and not @trip.watches(address)
}

// Whether there's nothing to count or to stop for at that time.
pub spec fn Leg.is_uneventful(self, time: Int) -> Bool {
  now = @trip.run.at(time)
  @ignores(now.pc) and now.returns.size >= @goal.hidden_calls()
}

// A goal of so many steps is left out, since the budget sees to that.
pub spec fn Leg.is_at_goal(self, time: Int) -> Bool {
  now = @trip.run.at(time)
  (@goal.is_at(now.pc) or now.returns.size < @goal.hidden_calls())
    and 0 <= now.pc < @trip.run.code.size
}

// Whether they've counted each arrival before `time`, and the program shouldn't have stopped at
// any.
pub spec fn Breakpoints.is_due(self, leg: Leg, time: Int) -> Bool {
  opaque

  claim if result { leg.since < time }

  leg.trip.start <= leg.since < time
    and leg.trip.is_counted(@triggers, time - 1)
    and every earlier in leg.since + 1..time {
      leg.trip.stop(earlier) is none and not leg.is_at_goal(earlier)
    }
}

pub proof fn Breakpoints.skips(self, leg: Leg, from: Int, to: Int) {
  require from <= to, @is_due(leg, from), every time in from..to { leg.is_uneventful(time) }
  decreases to - from
  claim @is_due(leg, to)

  if from < to { @skips(leg, from, to - 1) }
}

pub proof fn Breakpoints.skips_one(self, leg: Leg, time: Int) {
  require leg.since < time
  claim if leg.is_uneventful(time) { @is_due(leg, time + 1) == @is_due(leg, time) }
}

pub proof fn Breakpoints.counts(self, before: Breakpoints, trip: Trip, time: Int) {
  require time > trip.last_counted(),
    trip.is_counted(before.triggers, time - 1),
    @is_after(before, trip.view(time))

  spec is_own_trap = trip.run.code.get(trip.run.at(time).pc) == 0xcc
  claim trip.is_counted(@triggers, time)
  claim match before.alarm(trip.view(time)) {
    some(alarm) => trip.stop(time) == Stop.breakpoint(alarm)
    none => trip.stop(time) == if is_own_trap { Stop.own_trap } else { none }
  }
}

pub proof fn Breakpoints.passes(self, before: Breakpoints, leg: Leg, time: Int) {
  spec view = leg.trip.view(time)

  require before.is_due(leg, time), @is_after(before, view), before.alarm(view) is none
  require not leg.is_at_goal(time), view.code.get(view.pc) != 0xcc

  claim @is_due(leg, time + 1)
}
