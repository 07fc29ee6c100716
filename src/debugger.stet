// Breakpoints, watchpoints, and the ways to resume a program. This module uses no ports.
part proofs/goals

import ./breakpoints { Breakpoints, Leg }
import ./count { Count }
import ./decoded_code
import ./image { Image }
import ./motion { Goal, Motion }
import ./opcode
import ./semantics { Run }
import ./stop { Stop }
import ./target { Target }
import ./trigger { Trigger }
import ./trip { Progress, Trip, is_over }
import ./watchpoints { Watchpoint, Watchpoints }

pub type Debugger {
  pub readonly target: Target,
  pub readonly breakpoints: Breakpoints,
  pub readonly watchpoints: Watchpoints = Watchpoints.new(),
  // Whether this run has had its first arrival, at address 0. That may stop it before anything
  // runs.
  pub readonly has_started: Bool = false,
}
  // While the program is stopped, the traps in its bytes are exactly the breakpoints. The writes
  // have traps in their slots just when there's a watchpoint.
  claim every at: Int { @target.code.is_planted(at) == @breakpoints.has(at) }
  claim @target.decoded.traps_writes != @watchpoints.is_empty()
  claim every method { @target.code.loaded == old @target.code.loaded }
  claim every method { @target.decoded.fresh == old @target.decoded.fresh }
  claim every method except [restart] { @target.machine.course == old @target.machine.course }

  // Nothing runs before the first arrival, and only resuming uses it up.
  claim @has_started or @target.machine.executed == 0
  claim every method except [restart, repeat] { @has_started == old @has_started }

pub fn Debugger.new(image: Image) -> Debugger {
  claim result.target.code.loaded == image.code() and result.target.machine.course.is_of(image)
  claim result.target.decoded.slots == result.target.decoded.fresh
  claim result.target.machine.executed == 0 and result.breakpoints.is_empty()
  claim result.watchpoints.is_empty() and not result.has_started

  Debugger { target: Target.new(image), breakpoints: Breakpoints.new(image.code_size) }
}

// Replaces any breakpoint that's already at the address.
pub fn Debugger.set_breakpoint(edit self, address: Int, take trigger: Trigger) {
  require @target.code.starts_instruction(address)
  claim @breakpoints.has(address) and identical(@breakpoints.triggers[address], trigger)
  claim @only_changed_breakpoint(old self, address)

  @target.plant(address)
  @breakpoints.set(address, trigger)
}

pub fn Debugger.remove_breakpoint(edit self, address: Int) {
  require @breakpoints.has(address)
  claim every at: Int {
    @breakpoints.has(at) == (at != address and (old @breakpoints).has(at))
  }

  claim @only_changed_breakpoint(old self, address)

  @target.lift(address)
  @breakpoints.remove(address)
}

pub fn Debugger.remove_all_breakpoints(edit self) {
  claim @breakpoints.is_empty() and identical(@target.machine, old @target.machine)
  claim identical(@watchpoints, old @watchpoints)

  while not @breakpoints.is_empty() { @remove_breakpoint(@breakpoints.triggers.key_at(0)) }
}

spec fn Debugger.only_changed_breakpoint(self, before: Debugger, address: Int) -> Bool {
  identical(@target.machine, before.target.machine)
    and identical(@watchpoints, before.watchpoints)
    and @breakpoints.only_changed(before.breakpoints, address)
}

// Replaces any watchpoint that starts there.
pub fn Debugger.set_watchpoint(edit self, start: Size, take watchpoint: Watchpoint) {
  require @target.machine.is_data(start, watchpoint.size)
  claim identical(@watchpoints.setting(start), watchpoint.without_hits())
    and @watchpoints.hits(start) == watchpoint.trigger.hits
  claim @only_changed_watchpoint(old self, start)

  @watchpoints.set(start, watchpoint)
  @target.trap_writes(true)
}

pub fn Debugger.remove_watchpoint(edit self, start: Size) {
  require @watchpoints.has(start)
  claim not @watchpoints.has(start) and @only_changed_watchpoint(old self, start)

  @watchpoints.remove(start)
  @target.trap_writes(not @watchpoints.is_empty())
}

pub fn Debugger.remove_all_watchpoints(edit self) {
  claim @watchpoints.is_empty() and identical(@breakpoints.triggers, old @breakpoints.triggers)
  claim identical(@target.machine, old @target.machine)

  @watchpoints = Watchpoints.new()
  @target.trap_writes(false)
}

spec fn Debugger.only_changed_watchpoint(self, before: Debugger, start: Int) -> Bool {
  identical(@target.machine, before.target.machine)
    and identical(@breakpoints.triggers, before.breakpoints.triggers)
    and every other: Int {
      other == start or @watchpoints.has_same(before.watchpoints, other)
    }
}

// However the breakpoints were removed, the bytes are as they were at first. Once there are no
// watchpoints either, so are the slots that the machine runs.
pub proof fn code_is_restored(debugger: Debugger) {
  require debugger.breakpoints.is_empty()
  claim debugger.target.code.bytes == debugger.target.code.loaded
  claim if debugger.watchpoints.is_empty() {
    debugger.target.decoded.slots == debugger.target.decoded.fresh
  }
}

// Watchpoints only add traps to the stores and pushes, and take them away when the last one goes.
pub proof fn only_writes_are_slowed(debugger: Debugger) {
  claim every at, slot in debugger.target.decoded.slots {
    slot.is_planted
      == (debugger.breakpoints.has(4 * at)
        or (slot.action.writes() and not debugger.watchpoints.is_empty()))
  }
}

// Starts the program again from the image that it was loaded from, with no hits. Nothing that it
// has done can have changed its code, so the traps stay where they are.
pub fn Debugger.restart(edit self, image: Image) {
  require image.code_size == @target.machine.code_size
  proved require image.code() == @target.code.loaded
  claim @breakpoints.is_reset(old @breakpoints)
  claim every start: Int {
    identical(@watchpoints.setting(start), (old @watchpoints).setting(start))
      and @watchpoints.hits(start) == 0
  }

  claim @target.machine.course.is_of(image) and @target.machine.executed == 0 and not @has_started

  @target.restart(image)
  @breakpoints.forget_hits()
  @watchpoints.forget_hits()
  @has_started = false
}

pub fn Debugger.take_output(edit self) -> List<u8> {
  claim @target.machine.snapshot() == (old @target.machine).snapshot()
    and identical(@breakpoints, old @breakpoints)
    and identical(@watchpoints, old @watchpoints)
  claim @target.machine.taken == old @target.machine.taken + result and @target.machine.is_drained()

  @target.take_output()
}

// Makes the motion so many times, unless something else stops the program first. After about every
// `time_slice` instructions it passes what the program has printed to `on_pause`, which returns
// false to interrupt it.
//
// The first call in each run begins with an arrival at address 0, which isn't one of the motions.
pub fn Debugger.repeat(
  edit self,
  motion: Motion,
  times: Count,
  time_slice: Count,
  on_pause: fn([u8]) -> Bool,
) -> Stop {
  require motion is not :step_out or @target.machine.depth() >= times
  require if motion is :until(address) { @target.code.starts_instruction(address) }
  spec start = old @target.machine.executed
  spec trip = Trip {
    run: old @target.machine.course,
    start,
    is_first: not old @has_started,
    breakpoints: old @breakpoints.triggers,
    watchpoints: (old @watchpoints).described(),
  }

  claim @has_started

  // A plain breakpoint on the first instruction stops the program before anything has run.
  spec is_due_at_once = trip.is_first
    and trip.breakpoints.get(0) is some(Trigger { condition: none, from_hit: 1, hits: 0 })
  claim if is_due_at_once {
    result is :breakpoint(:hit)
      and @target.machine.executed == 0
      and @breakpoints.triggers[0].hits == 1
  }

  // Each hit is counted once, and nothing else about the breakpoints changes.
  claim @target.machine.executed >= start
    and trip.is_counted(@breakpoints.triggers, @target.machine.executed)

  // So is each watchpoint's, and it never runs past an alarm. The alarms are those of the last
  // instruction, which is named as their cause.
  claim trip.is_watched(@watchpoints, @target.machine.executed)

  // It never runs past any other reason to stop, or past the end of the last motion.
  claim every time in start..@target.machine.executed {
    trip.stop(time) is none and trip.progress(motion, time).count < times
  }

  // It only stops for the reason that it gives.
  claim trip.explains(
    result,
    @target.machine.executed,
    trip.progress(motion, @target.machine.executed).count == times,
  )

  // However it ends, one `next` never leaves the frame of a call that it steps over, and `finish`
  // never leaves the caller's.
  claim if times == 1 and motion is :step_over and (old @target).is_at(opcode.call) {
    every time in start..@target.machine.executed + 1 { trip.depth(time) >= trip.depth(start) }
  }

  claim if times == 1 and motion is :step_out {
    every time in start..@target.machine.executed + 1 { trip.depth(time) >= trip.depth(start) - 1 }
  }

  // If one of those is done, it's at the call's return address.
  claim if times == 1
      and result is :done
      and motion is :step_over
      and (old @target).is_at(opcode.call) {
    @target.machine.pc == old @target.machine.pc + 4
  }

  claim if times == 1 and result is :done and motion is :step_out {
    (old @target.machine.returns).last() == @target.machine.pc
  }

  // One `until` never runs past its address. It's done just when it has come there, unless that
  // arrival has its own reason to stop.
  claim if times == 1 and motion is :until(address) {
    end = @target.machine.executed
    has_come = end > start and @target.machine.pc == address
    (every time in start + 1..end { trip.run.at(time).pc != address })
      and (result is :done) == (has_come and trip.stop(end) is none and not trip.is_alarmed(end))
  }

  @watchpoints.forget_alarms()
  proof @watchpoints.begins(trip)
  if not @has_started {
    @has_started = true
    prove trip.run.at(0).pc == 0
    prove if is_due_at_once {
      trip.stop(0) == Stop.breakpoint(:hit) and trip.hits(0, 0) == 1
    }

    if arrive(@target, edit @breakpoints, @watchpoints, proof_only(trip)) is some(stop) {
      return stop
    }
  }

  // Single steps need no traps of their own, so any number of them make one run at full speed.
  if motion is :step {
    goal = Goal.steps(@target.machine.executed, times)
    stop = run_to(
      goal,
      edit @target,
      edit @breakpoints,
      edit @watchpoints,
      time_slice,
      proof_only(trip),
      on_pause,
    )
    proof steps_are_counted(trip, @target.machine.executed)
    return stop
  }

  var paused_at = @target.machine.executed
  for made in 0..times {
    spec now = @target.machine.executed

    // Each motion begins with the hits up to date, and with no reason to stop where it is.
    invariant can_go_on(trip, @target, @breakpoints, @watchpoints)
      and @target.decoded.fresh == old @target.decoded.fresh
    invariant trip.progress(motion, now) == Progress { count: made, depth: trip.depth(now) }
    invariant if made == 0 { now == start } else { trip.run.at(now).pc != trip.run.code.size }
    invariant made != 1 or keeps_to_frame(trip, motion, start, now, true)

    // The motions so far have passed no reason to stop.
    invariant every time in start..now {
      trip.stop(time) is none and trip.progress(motion, time).count < times
    }

    if @target.machine.executed - paused_at >= time_slice {
      if not on_pause(@take_output()) { return :interrupted }
      paused_at = @target.machine.executed
    }

    spec since = @target.machine.executed
    stop = @resume(motion, time_slice, proof_only(trip), on_pause)
    proof @watchpoints.agrees(trip, @target.machine.executed)
    proof makes_progress(trip, motion, since, @target.machine.executed)
    if stop is not :done { return stop }
  }

  :done
}

// Makes one motion of a trip.
fn Debugger.resume(
  edit self,
  motion: Motion,
  time_slice: Count,
  trip: ProofOnly<Trip>,
  on_pause: fn([u8]) -> Bool,
) -> Stop {
  require motion is not :step_out or @target.machine.depth() > 0
  proved require @has_started and can_go_on(trip, @target, @breakpoints, @watchpoints)
  spec since = old @target.machine.executed
  claim @target.machine.executed >= since
    and trip.is_counted(@breakpoints.triggers, @target.machine.executed)
  claim trip.is_watched(@watchpoints, @target.machine.executed)
  claim every time in since..@target.machine.executed {
    trip.stop(time) is none and not ends(trip, motion, since, time)
  }

  claim trip.explains(
    result,
    @target.machine.executed,
    ends(trip, motion, since, @target.machine.executed),
  )

  claim keeps_to_frame(trip, motion, since, @target.machine.executed, result is :done)

  // Stepping over a call ends just after it, with as many calls open as there were before.
  claim if result is :done and motion is :step_over and (old @target).is_at(opcode.call) {
    @target.machine.pc == old @target.machine.pc + 4
      and @target.machine.returns.size == old @target.machine.returns.size
  }

  // Stepping out ends where the innermost call returns to, with one call fewer open.
  claim if result is :done and motion is :step_out {
    (old @target.machine.returns).last() == @target.machine.pc
      and @target.machine.returns.size == old @target.machine.returns.size - 1
  }

  // A trap slows the code around it, so a motion only adds one that it can never have to pass.
  claim before Target.plant(_, address) { motion == Motion.until(address) }

  proof trip.keeps_addresses(@breakpoints.triggers, since)
  proof semantics.stays_sound(trip.run, since)
  goal = Goal.of(motion, @target.machine, @target.is_at(opcode.call))
  temporary = @temporary_trap(goal)
  if temporary is some(address) { @target.plant(address) }
  stop =
    run_to(goal, edit @target, edit @breakpoints, edit @watchpoints, time_slice, trip, on_pause)
  proof @watchpoints.agrees(trip, @target.machine.executed)
  proof goal_ends_motion(trip, motion, goal, since, @target.machine.executed)
  if temporary is some(address) { @target.lift(address) }
  stop
}

// Returns where the goal needs a trap of its own. It needs none if a breakpoint's is there.
fn Debugger.temporary_trap(self, goal: Goal) -> Int? {
  :arrival(address) = goal else return none
  if @breakpoints.has(address) { none } else { address }
}

fn run_to(
  goal: Goal,
  edit target: Target,
  edit breakpoints: Breakpoints,
  edit watchpoints: Watchpoints,
  time_slice: Count,
  trip: ProofOnly<Trip>,
  on_pause: fn([u8]) -> Bool,
) -> Stop {
  spec since = old target.machine.executed
  spec leg = Leg { trip, since, goal }
  proved require can_go_on(trip, target, breakpoints, watchpoints)
    and leg.is_trapped_in(target.code, target.decoded.traps_writes)
    and goal.is_ahead(since)
  claim target.machine.course == trip.run and target.decoded.fresh == old target.decoded.fresh
  claim target.machine.executed >= since
    and trip.is_counted(breakpoints.triggers, target.machine.executed)
  claim trip.is_watched(watchpoints, target.machine.executed)
  claim target.decoded.traps_writes == old target.decoded.traps_writes
  claim every time in since..target.machine.executed {
    trip.stop(time) is none and not goal.is_met(trip.run, since, time)
  }

  claim trip.explains(
    result,
    target.machine.executed,
    goal.is_met(trip.run, since, target.machine.executed),
  )
  claim target.code.loaded == old target.code.loaded
  claim every at: Int {
    target.code.is_planted(at) == (old target.code).is_planted(at)
  }

  claim every at: Int { breakpoints.has(at) == (old breakpoints).has(at) }
  claim if result is :done and goal is :arrival(address) { target.machine.pc == address }

  var pause_at = target.machine.executed + time_slice
  loop {
    spec now = target.machine.executed

    invariant can_go_on(trip, target, breakpoints, watchpoints) and now >= since
    invariant goal.is_ahead(now) and target.decoded.fresh == old target.decoded.fresh
    invariant every time in since..now + 1 {
      trip.stop(time) is none and not goal.is_met(trip.run, since, time)
    }

    invariant every at: Int {
      target.code.is_planted(at) == (old target.code).is_planted(at)
    }

    prove breakpoints.is_due(leg, target.machine.executed + 1)

    // The arrival at pc has been dealt with, so this must get past any trap there.
    var exit = target.step_watched(edit watchpoints, trip)
    budget = goal.budget(target.machine, pause_at - target.machine.executed)
    if exit is :paused and budget > 0 and not watchpoints.is_alarmed() {
      // A trap that won't stop the program is dealt with here, without ending the run. Any other is
      // left untouched for `arrive`.
      exit = target.run(goal, budget, edit breakpoints, edit watchpoints, proof_only(leg))
    }

    spec due = target.machine.executed + if exit is :trapped | :paused { 0 } else { 1 }
    proof watchpoints.agrees(trip, target.machine.executed)
    proof missed_nothing(breakpoints, leg, due, target.machine.executed)
    match exit {
      :halted => return :halted
      :faulted(fault) => return :faulted(fault)
      // A time slice can end on a trap that hasn't been fetched yet, so a pause is an arrival too.
      :trapped | :paused => if arrive(target, edit breakpoints, watchpoints, trip) is some(stop) {
        return stop
      }
    }

    if goal.is_reached(target.machine) { return :done }
    if target.machine.executed >= pause_at {
      if not on_pause(target.take_output()) { return :interrupted }
      pause_at = target.machine.executed + time_slice
    }
  }
}

// Counts the program's arrival at pc, and returns any reason to stop there.
inline fn arrive(
  target: Target,
  edit breakpoints: Breakpoints,
  watchpoints: Watchpoints,
  trip: ProofOnly<Trip>,
) -> Stop? {
  spec now = target.machine.executed
  proved require trip.run == target.machine.course and now > trip.last_counted()
  proved require trip.is_counted(breakpoints.triggers, now - 1)
    and not trip.breakpoints.has(trip.run.code.size)
  claim trip.is_counted(breakpoints.triggers, now)
  claim if target.machine.pc == trip.run.code.size {
    result == Stop.faulted(:end_of_code) and trip.stop(now) is none
  } else if trip.stop(now) is none and watchpoints.is_alarmed() {
    result == Stop.watchpoint
  } else {
    result == trip.stop(now)
  }

  proof semantics.stays_sound(trip.run, now)
  alarm = breakpoints.visit(target.machine.state(), target.code)
  proof breakpoints.counts(old breakpoints, trip, now)
  if alarm is some(raised) { return :breakpoint(raised) }
  if target.machine.pc == target.machine.code_size { return :faulted(:end_of_code) }
  if target.is_at(opcode.trap) { return :own_trap }
  if watchpoints.is_alarmed() { :watchpoint } else { none }
}
