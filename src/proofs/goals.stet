// Why a goal is met just where its motion ends, and a step over a call or out of one is then at the
// return address.
part of debugger

// Whether the program is at a point of the trip where it needn't stop, and its hits are up to date.
spec fn can_go_on(
  trip: Trip,
  target: Target,
  breakpoints: Breakpoints,
  watchpoints: Watchpoints,
) -> Bool {
  now = target.machine.executed
  trip.run == target.machine.course
    and trip.start <= now
    and trip.is_counted(breakpoints.triggers, now)
    and trip.stop(now) is none
    and watchpoints.is_quiet(trip, now)
    and target.decoded.traps_writes != trip.watchpoints.is_empty()
}

// Whether a motion that began at `since` ends at `time`, if it hasn't already.
spec fn ends(trip: Trip, motion: Motion, since: Int, time: Int) -> Bool {
  time > since and is_over(motion, trip.depth(since), trip.run.at(time).pc, trip.depth(time))
}

// Whether the call that was made at this depth is open, and will return to the address.
spec fn is_in_call(run: Run, time: Int, address: Int, depth: Int) -> Bool {
  0 <= depth < run.at(time).returns.size and run.at(time).returns[depth] == address
}

// A call can only be left by returning to its own address.
proof fn leaves_by_returning(run: Run, time: Int, address: Int, depth: Int) {
  require time >= 0, is_in_call(run, time, address, depth)
  claim is_in_call(run, time + 1, address, depth)
    or (run.at(time + 1).pc == address and run.at(time + 1).returns.size == depth)

  unfold run.at(time).next(run.code)
}

proof fn counts_no_faster(run: Run, from: Int, to: Int) {
  require 0 <= from <= to
  decreases to - from
  claim run.at(to).executed <= run.at(from).executed + to - from

  if from < to { counts_no_faster(run, from, to - 1) }
}

proof fn only_a_call_goes_deeper(run: Run, time: Int) {
  spec now = run.at(time)

  require time >= 0, run.at(time + 1).executed > now.executed

  claim if run.code.get(now.pc) == 0x31 {
    is_in_call(run, time + 1, now.pc + 4, now.returns.size)
  } else {
    run.at(time + 1).returns.size <= now.returns.size
  }

  unfold run.at(time + 1)
}

proof fn stays_in_call(run: Run, address: Int, depth: Int, from: Int, to: Int) {
  require 0 <= from <= to, is_in_call(run, from, address, depth)
  require every time in from + 1..to { run.at(time).returns.size > depth }
  decreases to - from
  claim every time in from..to + 1 {
    is_in_call(run, time, address, depth)
      or (run.at(time).pc == address and run.at(time).returns.size == depth)
  }

  if from < to {
    stays_in_call(run, address, depth, from, to - 1)
    leaves_by_returning(run, to - 1, address, depth)
  }
}

// Whether a step over a call or out of one has gone no further out than the frame that the call
// returns to, and is at the return address if it's done.
spec fn keeps_to_frame(trip: Trip, motion: Motion, since: Int, now: Int, is_done: Bool) -> Bool {
  first = trip.run.at(since)
  pc = trip.run.at(now).pc
  if motion is :step_over and trip.run.code.get(first.pc) == 0x31 {
    (not is_done or pc == first.pc + 4)
      and every time in since..now + 1 { trip.depth(time) >= first.returns.size }
  } else if motion is :step_out and first.returns.last() is some(address) {
    (not is_done or pc == address)
      and every time in since..now + 1 { trip.depth(time) >= first.returns.size - 1 }
  } else {
    true
  }
}

proof fn goal_ends_motion(trip: Trip, motion: Motion, goal: Goal, since: Int, now: Int) {
  spec run = trip.run

  require 0 <= since <= now, run.at(since).executed == since, run.at(now).executed == now
  require goal.is_for(motion, run, since),
    every time in since..now { not goal.is_met(run, since, time) }

  claim every time in since..now + 1 {
    ends(trip, motion, since, time) == goal.is_met(run, since, time)
  }

  claim keeps_to_frame(trip, motion, since, now, goal.is_met(run, since, now))

  if since == now { return }
  only_a_call_goes_deeper(run, since)
  :below(floor) = goal else return
  if motion is :step_over {
    stays_in_call(run, run.at(since).pc + 4, floor - 1, since + 1, now)
  } else {
    stays_in_call(run, run.at(since).returns[floor - 1], floor - 1, since, now)
  }
}

proof fn missed_nothing(breakpoints: Breakpoints, leg: Leg, due: Int, now: Int) {
  require breakpoints.is_due(leg, due), leg.goal.is_ahead(due - 1)

  spec run = leg.trip.run

  require leg.since >= 0, due <= now + 1, run.at(now).executed == now

  claim leg.trip.is_counted(breakpoints.triggers, due - 1)
  claim every time in leg.since + 1..due {
    leg.trip.stop(time) is none
      and (not leg.goal.is_met(run, leg.since, time)
        or (time == now and run.at(time).pc == run.code.size))
  }

  prove every time in leg.since + 1..due { 0 <= run.at(time).pc <= run.code.size } by {
    semantics.stays_sound(run, time)
  }

  prove every time in leg.since + 1..now { run.at(time).pc != run.code.size } by {
    counts_no_faster(run, 0, time)
    counts_no_faster(run, time + 1, now)
  }
}

proof fn steps_are_counted(trip: Trip, now: Int) {
  require trip.start <= now
  decreases now - trip.start
  claim every time in trip.start..now + 1 { trip.progress(:step, time).count == time - trip.start }

  if trip.start < now { steps_are_counted(trip, now - 1) }
}

proof fn makes_progress(trip: Trip, motion: Motion, since: Int, now: Int) {
  spec before = trip.progress(motion, since)

  require trip.start <= since <= now, before.depth == trip.depth(since)
  require every time in since..now { not ends(trip, motion, since, time) }
  decreases now - since

  claim every time in since..now { trip.progress(motion, time) == before }
  claim trip.progress(motion, now)
    == if ends(trip, motion, since, now) {
      Progress { count: before.count + 1, depth: trip.depth(now) }
    } else {
      before
    }

  if since < now { makes_progress(trip, motion, since, now - 1) }
}
