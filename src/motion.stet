// The ways to resume a program, and where each of them ends.
import ./count { Count }
import ./machine { Machine }
import ./semantics { Run }

// These are `step`, `next`, `finish`, `continue` and `until`.
pub type Motion = step | step_over | step_out | proceed | until(address: Int)

// Where one motion ends, unless something stops the program first. It's worked out as the motion
// begins, and passed to whatever runs the machine.
//
// The fast loop doesn't ask after each instruction whether the goal is reached. Each kind has its
// own way to make that loop end in the right place, and `is_reached` is asked when it has.
pub type Goal =
  // The loop's `budget` runs out there.
  | steps(since: Int, count: Count)
  // A trap is planted at the address, and the loop never passes the trap that the goal `is_at`.
  | arrival(address: Int)
  // Fewer than `floor` calls are open. The loop isn't shown the outer `floor` calls, so it has no
  // address for the return from the last of them, and ends just before that. This needs no trap at
  // the return address, which every deeper call of a recursion would have to pass.
  | below(floor: Size)
  | nowhere

pub inline fn Goal.of(motion: Motion, machine: Machine, is_at_call: Bool) -> Goal {
  proved require motion is not :step_out or machine.depth() > 0
  proved require machine.is_on_course()
    and is_at_call == (machine.course.code.get(machine.pc) == 0x31)
  claim result.is_for(motion, machine.course, machine.executed)

  match motion {
    :step_over if is_at_call => :below(machine.depth() + 1)  // The call is about to open one more.
    :step | :step_over => :steps(machine.executed, 1)
    :step_out => :below(machine.depth())
    :proceed => :nowhere
    :until(address) => :arrival(address)
  }
}

// Only ask this once the motion has run an instruction.
pub inline fn Goal.is_reached(self, machine: Machine) -> Bool {
  match self {
    :steps(since, count) => machine.executed - since == count
    :arrival(address) => machine.pc == address
    :below(floor) => machine.depth() < floor
    :nowhere => false
  }
}

// Returns how many of the next `limit` instructions can be run without passing the goal unnoticed.
pub inline fn Goal.budget(self, machine: Machine, limit: Int) -> Int {
  if self is :steps(since, count) { min(count - (machine.executed - since), limit) } else { limit }
}

pub inline fn Goal.is_at(self, address: Int) -> Bool {
  self is :arrival(wanted) and address == wanted
}

// Returns how many of the outermost calls to hide from the fast loop.
pub inline fn Goal.hidden_calls(self) -> Size {
  if self is :below(floor) { floor } else { 0 }
}

// Whether a run that set out for it at the time `since` is there at `time`.
pub spec fn Goal.is_met(self, run: Run, since: Int, time: Int) -> Bool {
  time > since and match self {
    :steps(first, count) => time == first + count
    :arrival(address) => run.at(time).pc == address
    :below(floor) => run.at(time).returns.size < floor
    :nowhere => false
  }
}

pub spec fn Goal.is_ahead(self, time: Int) -> Bool {
  if self is :steps(first, count) { time < first + count } else { true }
}

pub spec fn Goal.is_for(self, motion: Motion, run: Run, since: Int) -> Bool {
  now = run.at(since)
  is_at_call = run.code.get(now.pc) == 0x31
  match self {
    :steps(first, count) => first == since
      and count == 1
      and (motion is :step or (motion is :step_over and not is_at_call))
    :arrival(address) => motion == Motion.until(address)
    :below(floor) if motion is :step_over => is_at_call and floor == now.returns.size + 1
    :below(floor) => motion is :step_out and floor == now.returns.size and floor > 0
    :nowhere => motion is :proceed
  }
}
