// Breakpoints, and the ways to resume a program. This module uses no ports.
import ./condition { Condition }
import ./expression
import ./image { Image }
import ./isa { instruction_size }
import ./machine { Fault, Machine, State }
import ./opcode
import ./patched_code { PatchedCode }
import ./target { Target }

pub type Count = Int where it >= 1

// A hit is an arrival at the breakpoint's address while its condition holds. The program stops at
// hit number `from_hit`, and at each later one.
pub data Breakpoint { condition: Condition? = none, from_hit: Count = 1, hits: Int = 0 }

pub type Motion = step | step_over | step_out | proceed

pub type Stop =
  | done  // The motion has ended where it should.
  | breakpoint
  | bad_condition(expression.Problem)
  | own_trap
  | interrupted
  | halted
  | faulted(Fault)

// No breakpoint has this position, since the code has fewer instructions.
const no_position: u16 = 0xffff

pub type Debugger {
  pub readonly target: Target,
  pub readonly breakpoints: Map<Int, Breakpoint> = Map(),
  // For each instruction, its breakpoint's position in that map, which is quicker than its key.
  positions: List<u16>,
}
  // While the program is stopped, the traps are exactly the breakpoints.
  claim every at: Int { @target.code.is_planted(at) == @breakpoints.has(at) }
  claim every method { @target.code.loaded == old @target.code.loaded }

pub fn Debugger.new(image: Image) -> Debugger {
  claim result.target.code.loaded == image.code()

  positions = List.filled(image.code_size / instruction_size, no_position)
  Debugger { target: Target.new(image), positions }
}

// Replaces any breakpoint that's already at the address.
pub fn Debugger.set_breakpoint(edit self, address: Int, take breakpoint: Breakpoint) {
  require @target.code.starts_instruction(address)

  @target.plant(address)
  @breakpoints[address] = breakpoint
  @positions[address / instruction_size] =
    u16(@breakpoints.position(address) else panic("it was just added"))
}

pub fn Debugger.remove_breakpoint(edit self, address: Int) {
  require @breakpoints.has(address)
  claim every at: Int {
    @breakpoints.has(at) == (at != address and (old @breakpoints).has(at))
  }

  @target.lift(address)

  // The last breakpoint moves into the gap.
  last = @breakpoints.key_at(@breakpoints.size - 1)
  @positions[last / instruction_size] = @positions[address / instruction_size]
  @positions[address / instruction_size] = no_position
  @breakpoints.swap_remove(address)
}

pub fn Debugger.remove_all_breakpoints(edit self) {
  claim @breakpoints.is_empty()

  for address in @breakpoints.keys() { @remove_breakpoint(address) }
}

// However the breakpoints were removed, the bytes that the machine runs are the ones it was given.
pub proof fn code_is_restored(debugger: Debugger) {
  require debugger.breakpoints.is_empty()
  claim debugger.target.code.bytes == debugger.target.code.loaded
}

// Starts the program again from the image that it was loaded from, with no hits. Nothing that it
// has done can have changed its code, so the traps stay where they are.
pub fn Debugger.restart(edit self, image: Image) {
  require image.code_size == @target.machine.code_size

  @target.machine = Machine.new(image)
  for position in 0..@breakpoints.size { @breakpoints.value_at(position).hits = 0 }
}

pub fn Debugger.take_output(edit self) -> List<u8> { @target.machine.take_output() }

// Runs the program until it stops. After every `time_slice` instructions it passes what the program
// has printed to `on_pause`, which returns false to interrupt it.
pub fn Debugger.resume(
  edit self,
  motion: Motion,
  time_slice: Count,
  on_pause: fn([u8]) -> Bool,
) -> Stop {
  require motion is not :step_out or @target.machine.depth() > 0

  // Stepping over a call ends just after it, with as many calls open as there were before.
  claim if result is :done and motion is :step_over and (old @target).is_at(opcode.call) {
    @target.machine.pc == old @target.machine.pc + 4
      and @target.machine.returns.size == old @target.machine.returns.size
  }

  // Stepping out ends where the innermost call returns to, with one call fewer open.
  claim if result is :done and motion is :step_out {
    (old @target.machine.returns).last() == @target.machine.pc
      and @target.machine.returns.size == old @target.machine.returns.size - 1
  }

  goal = goal_of(motion, @target)
  temporary = @temporary_trap(goal)
  if temporary is some(address) { @target.plant(address) }
  stop = run_to(goal, edit @target, edit @breakpoints, @positions, time_slice, on_pause)
  if temporary is some(address) { @target.lift(address) }
  stop
}

// Repeats the motion, unless something else stops the program first. It pauses as `resume` does,
// and between two motions if a time slice has gone by.
pub fn Debugger.repeat(
  edit self,
  motion: Motion,
  times: Count,
  time_slice: Count,
  on_pause: fn([u8]) -> Bool,
) -> Stop {
  require motion is not :step_out or @target.machine.depth() >= times

  // Single steps need no traps of their own, so any number of them make one run at full speed.
  if motion is :step {
    goal = Goal.steps(@target.machine.executed, times)
    return run_to(goal, edit @target, edit @breakpoints, @positions, time_slice, on_pause)
  }

  var paused_at = @target.machine.executed
  for _ in 0..times {
    if @target.machine.executed - paused_at >= time_slice {
      if not on_pause(@take_output()) { return :interrupted }
      paused_at = @target.machine.executed
    }

    stop = @resume(motion, time_slice, on_pause)
    if stop is not :done { return stop }
  }

  :done
}

// Where a motion ends, unless something stops the program first.
type Goal = steps(since: Int, count: Count) | frame(address: Int, depth: Int) | nowhere

fn goal_of(motion: Motion, target: Target) -> Goal {
  depth = target.machine.depth()
  match motion {
    :step_over if target.is_at(opcode.call) => :frame(target.machine.pc + instruction_size, depth)
    :step | :step_over => :steps(target.machine.executed, 1)
    :step_out => :frame(target.machine.returns[depth - 1], depth - 1)
    :proceed => :nowhere
  }
}

// Deeper calls of a recursive function return to the same address, so the depth has to match too.
fn Goal.is_reached(self, machine: Machine) -> Bool {
  match self {
    :steps(since, count) => machine.executed - since == count
    :frame(address, depth) => machine.pc == address and machine.depth() == depth
    :nowhere => false
  }
}

// Returns how many of the next `limit` instructions can be run without passing the goal unnoticed.
fn Goal.budget(self, machine: Machine, limit: Int) -> Int {
  if self is :steps(since, count) { min(count - (machine.executed - since), limit) } else { limit }
}

// Returns where the goal needs a trap of its own. It needs none if a breakpoint's is there, or at
// the end of the code, where the machine stops anyway.
fn Debugger.temporary_trap(self, goal: Goal) -> Int? {
  :frame(address, _) = goal else return none
  if @breakpoints.has(address) or address == @target.machine.code_size { none } else { address }
}

fn run_to(
  goal: Goal,
  edit target: Target,
  edit breakpoints: Map<Int, Breakpoint>,
  positions: [u16],
  time_slice: Count,
  on_pause: fn([u8]) -> Bool,
) -> Stop {
  claim target.code.loaded == old target.code.loaded
  claim every at: Int {
    target.code.is_planted(at) == (old target.code).is_planted(at)
  }

  claim every at: Int { breakpoints.has(at) == (old breakpoints).has(at) }
  claim if result is :done and goal is :frame(address, depth) {
    target.machine.pc == address and target.machine.returns.size == depth
  }

  (goal_address, goal_depth) = if goal is :frame(address, depth) {
    (address, depth)
  } else {
    (-1, 0)
  }

  var pause_at = target.machine.executed + time_slice
  loop {
    // The arrival at pc has been dealt with, so this must get past any trap there.
    var exit = target.step()
    budget = goal.budget(target.machine, pause_at - target.machine.executed)
    if exit is :paused and budget > 0 {
      // A trap that won't stop the program is dealt with here, without ending the run. Any other is
      // left untouched for `arrive`.
      exit = target.run(budget, (state, code) => {
        if state.pc == goal_address and state.depth == goal_depth { return false }
        position = positions[state.pc / instruction_size]
        position >= breakpoints.size or breakpoints.value_at(position).try_to_pass(state, code)
      })
    }

    match exit {
      :halted => return :halted
      :faulted(fault) => return :faulted(fault)
      // A time slice can end on a trap that hasn't been fetched yet, so a pause is an arrival too.
      :trapped | :paused => if arrive(target, edit breakpoints) is some(stop) { return stop }
    }

    if goal.is_reached(target.machine) { return :done }
    if target.machine.executed >= pause_at {
      if not on_pause(target.machine.take_output()) { return :interrupted }
      pause_at = target.machine.executed + time_slice
    }
  }
}

// Counts the program's arrival at pc, and returns any reason to stop there.
fn arrive(target: Target, edit breakpoints: Map<Int, Breakpoint>) -> Stop? {
  if target.machine.pc == target.machine.code_size { return :faulted(:end_of_code) }
  if edit breakpoints.get(target.machine.pc) is some(breakpoint) {
    if breakpoint.visit(target) is some(stop) { return stop }
  }

  if target.is_at(opcode.trap) { :own_trap } else { none }
}

// A condition that can't be worked out stops the program, since skipping it could hide a hit.
fn Breakpoint.visit(edit self, target: Target) -> Stop? {
  if @condition is some(condition) {
    holds = condition.holds(target.machine.state(), target.code) catch problem {
      return :bad_condition(problem)
    }

    if not holds { return none }
  }

  @hits += 1
  if @hits >= @from_hit { :breakpoint } else { none }
}

// Does what `visit` would if that wouldn't stop the program. Otherwise it changes nothing, and
// returns false.
inline fn Breakpoint.try_to_pass(edit self, state: State, code: PatchedCode) -> Bool {
  if @condition is some(condition) {
    holds = condition.holds(state, code) catch _ { return false }
    if not holds { return true }
  }

  if @hits >= @from_hit - 1 { return false }
  @hits += 1
  true
}
