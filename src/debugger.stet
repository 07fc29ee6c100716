// Breakpoints, and the ways to resume a program. This module uses no ports.
import ./expression
import ./image { Image }
import ./isa { instruction_size }
import ./machine { Fault, Machine }
import ./opcode
import ./target { Target }
import ./trip { Trip }
import ./watch { Breakpoint, Frame, Leg, Watch, no_frame }

pub type Count = Int where it >= 1

pub type Motion = step | step_over | step_out | proceed

pub type Stop =
  | done  // The motion has ended where it should.
  | breakpoint
  | bad_condition(expression.Problem)
  | own_trap
  | interrupted
  | halted
  | faulted(Fault)

pub type Debugger { pub readonly target: Target, pub readonly watch: Watch }
  // While the program is stopped, the traps are exactly the breakpoints.
  claim every at: Int { @target.code.is_planted(at) == @watch.breakpoints.has(at) }
  claim every method { @target.code.loaded == old @target.code.loaded }

pub fn Debugger.new(image: Image) -> Debugger {
  claim result.target.code.loaded == image.code()

  Debugger { target: Target.new(image), watch: Watch.new(image.code_size) }
}

// Replaces any breakpoint that's already at the address.
pub fn Debugger.set_breakpoint(edit self, address: Int, take breakpoint: Breakpoint) {
  require @target.code.starts_instruction(address)
  claim @watch.breakpoints.has(address) and identical(@watch.breakpoints[address], breakpoint)
  claim @watch.only_changed(old @watch, address) and identical(@target.machine, old @target.machine)

  @target.plant(address)
  @watch.set(address, breakpoint)
}

pub fn Debugger.remove_breakpoint(edit self, address: Int) {
  require @watch.breakpoints.has(address)
  claim every at: Int {
    @watch.breakpoints.has(at) == (at != address and (old @watch.breakpoints).has(at))
  }

  claim @watch.only_changed(old @watch, address) and identical(@target.machine, old @target.machine)

  @target.lift(address)
  @watch.remove(address)
}

pub fn Debugger.remove_all_breakpoints(edit self) {
  claim @watch.breakpoints.is_empty() and identical(@target.machine, old @target.machine)

  while not @watch.breakpoints.is_empty() { @remove_breakpoint(@watch.breakpoints.key_at(0)) }
}

// However the breakpoints were removed, the bytes that the machine runs are the ones it was given.
pub proof fn code_is_restored(debugger: Debugger) {
  require debugger.watch.breakpoints.is_empty()
  claim debugger.target.code.bytes == debugger.target.code.loaded
}

// Starts the program again from the image that it was loaded from, with no hits. Nothing that it
// has done can have changed its code, so the traps stay where they are.
pub fn Debugger.restart(edit self, image: Image) {
  require image.code_size == @target.machine.code_size
  claim @watch.is_reset(old @watch)

  @target.restart(image)
  @watch.forget_hits()
}

pub fn Debugger.take_output(edit self) -> List<u8> { @target.take_output() }

// Runs the program until it stops. After every `time_slice` instructions it passes what the program
// has printed to `on_pause`, which returns false to interrupt it.
pub fn Debugger.resume(
  edit self,
  motion: Motion,
  time_slice: Count,
  on_pause: fn([u8]) -> Bool,
) -> Stop {
  require motion is not :step_out or @target.machine.depth() > 0

  // Stepping over a call ends just after it, with as many calls open as there were before.
  claim if result is :done and motion is :step_over and (old @target).is_at(opcode.call) {
    @target.machine.pc == old @target.machine.pc + 4
      and @target.machine.returns.size == old @target.machine.returns.size
  }

  // Stepping out ends where the innermost call returns to, with one call fewer open.
  claim if result is :done and motion is :step_out {
    (old @target.machine.returns).last() == @target.machine.pc
      and @target.machine.returns.size == old @target.machine.returns.size - 1
  }

  goal = goal_of(motion, @target)
  temporary = @temporary_trap(goal)
  if temporary is some(address) { @target.plant(address) }
  stop = run_to(goal, edit @target, edit @watch, time_slice, on_pause)
  if temporary is some(address) { @target.lift(address) }
  stop
}

// Repeats the motion, unless something else stops the program first. It pauses as `resume` does,
// and between two motions if a time slice has gone by.
pub fn Debugger.repeat(
  edit self,
  motion: Motion,
  times: Count,
  time_slice: Count,
  on_pause: fn([u8]) -> Bool,
) -> Stop {
  require motion is not :step_out or @target.machine.depth() >= times

  // Single steps need no traps of their own, so any number of them make one run at full speed.
  if motion is :step {
    goal = Goal.steps(@target.machine.executed, times)
    return run_to(goal, edit @target, edit @watch, time_slice, on_pause)
  }

  var paused_at = @target.machine.executed
  for _ in 0..times {
    if @target.machine.executed - paused_at >= time_slice {
      if not on_pause(@take_output()) { return :interrupted }
      paused_at = @target.machine.executed
    }

    stop = @resume(motion, time_slice, on_pause)
    if stop is not :done { return stop }
  }

  :done
}

// Where a motion ends, unless something stops the program first.
type Goal = steps(since: Int, count: Count) | frame(address: Int, depth: Int) | nowhere

fn goal_of(motion: Motion, target: Target) -> Goal {
  depth = target.machine.depth()
  match motion {
    :step_over if target.is_at(opcode.call) => :frame(target.machine.pc + instruction_size, depth)
    :step | :step_over => :steps(target.machine.executed, 1)
    :step_out => :frame(target.machine.returns[depth - 1], depth - 1)
    :proceed => :nowhere
  }
}

// Deeper calls of a recursive function return to the same address, so the depth has to match too.
fn Goal.is_reached(self, machine: Machine) -> Bool {
  match self {
    :steps(since, count) => machine.executed - since == count
    :frame(address, depth) => machine.pc == address and machine.depth() == depth
    :nowhere => false
  }
}

// Returns how many of the next `limit` instructions can be run without passing the goal unnoticed.
fn Goal.budget(self, machine: Machine, limit: Int) -> Int {
  if self is :steps(since, count) { min(count - (machine.executed - since), limit) } else { limit }
}

// Returns where the goal needs a trap of its own. It needs none if a breakpoint's is there, or at
// the end of the code, where the machine stops anyway.
fn Debugger.temporary_trap(self, goal: Goal) -> Int? {
  :frame(address, _) = goal else return none
  if @watch.breakpoints.has(address) or address == @target.machine.code_size {
    none
  } else {
    address
  }
}

fn run_to(
  goal: Goal,
  edit target: Target,
  edit watch: Watch,
  time_slice: Count,
  on_pause: fn([u8]) -> Bool,
) -> Stop {
  claim target.code.loaded == old target.code.loaded
  claim every at: Int {
    target.code.is_planted(at) == (old target.code).is_planted(at)
  }

  claim every at: Int { watch.breakpoints.has(at) == (old watch.breakpoints).has(at) }
  claim if result is :done and goal is :frame(address, depth) {
    target.machine.pc == address and target.machine.returns.size == depth
  }

  watch.frame = if goal is :frame(address, depth) { Frame { address, depth } } else { no_frame }
  spec trip = Trip {
    run: target.machine.course,
    start: target.machine.executed,
    breakpoints: watch.breakpoints,
  }

  spec leg = Leg { trip, since: trip.start, frame: watch.frame }
  var pause_at = target.machine.executed + time_slice
  loop {
    // The arrival at pc has been dealt with, so this must get past any trap there.
    var exit = target.step()
    budget = goal.budget(target.machine, pause_at - target.machine.executed)
    if exit is :paused and budget > 0 {
      // A trap that won't stop the program is dealt with here, without ending the run. Any other is
      // left untouched for `arrive`.
      exit = target.run(budget, edit watch, proof_only(leg))
    }

    match exit {
      :halted => return :halted
      :faulted(fault) => return :faulted(fault)
      // A time slice can end on a trap that hasn't been fetched yet, so a pause is an arrival too.
      :trapped | :paused => if arrive(target, edit watch) is some(stop) { return stop }
    }

    if goal.is_reached(target.machine) { return :done }
    if target.machine.executed >= pause_at {
      if not on_pause(target.take_output()) { return :interrupted }
      pause_at = target.machine.executed + time_slice
    }
  }
}

// Counts the program's arrival at pc, and returns any reason to stop there.
fn arrive(target: Target, edit watch: Watch) -> Stop? {
  if target.machine.pc == target.machine.code_size { return :faulted(:end_of_code) }
  if watch.visit(target.machine.state(), target.code) is some(stop) { return stop }
  if target.is_at(opcode.trap) { :own_trap } else { none }
}
