// The program that's being debugged: a machine, and the patched code that it runs.
//
// The machine has two ways to execute code. `Machine.run_fast` does nearly all of the work, from
// the decoded code. `Machine.step` executes one instruction from the bytes, and is for whatever is
// rare. The methods here are built on those two:
// - `run` runs towards a goal. It stays in the fast loop when it can, and otherwise takes a step.
// - `run_alone` is `run` with no debugger, so it steps past the program's own traps.
// - `step_unless_trapped` takes a plain step. `run` uses it for the end of its budget.
// - `step_past_trap` takes one even at a trap, so the arrival there must have been dealt with.
// - `step_watched` does that too, and shows the watchpoints any write. `run` uses it for an
//   instruction that the fast loop can't do.
//
// To resume the program, `run_to` in debugger.stet gets it moving with `step_watched`, and then
// calls `run`. It does so again until there's a reason to stop.
import ./breakpoints { Breakpoints, Leg }
import ./decoded_code { DecodedCode }
import ./image { Image }
import ./isa { instruction_size, memory_size }
import ./machine { Exit, Machine, Memory, is_trapped }
import ./motion { Goal }
import ./opcode
import ./patched_code { PatchedCode }
import ./semantics
import ./trip { Trip }
import ./watchpoints { Watchpoints, write_explains_changes }
import ./writes { Write }

pub type Target {
  pub readonly machine: Machine,
  pub readonly code: PatchedCode,
  pub readonly decoded: DecodedCode,
}
  // Debugging never changes what the program does. Its registers, memory, calls and output are
  // always those that it would have after as many instructions with no debugger.
  claim @machine.is_on_course() and @machine.course.code == @code.loaded

  // The slots that the machine runs have just the traps that the bytes have.
  claim @decoded.follows(@code)
  claim every method {
    @code.loaded == old @code.loaded and @decoded.fresh == old @decoded.fresh
  }
  claim every method except [restart] { @machine.course == old @machine.course }
  claim every method except [trap_writes] { @decoded.traps_writes == old @decoded.traps_writes }
  claim every method except [restart, take_output] { @machine.taken == old @machine.taken }
  claim every method except [plant, lift] {
    every at: Int { @code.is_planted(at) == (old @code).is_planted(at) }
  }

pub fn Target.new(image: Image) -> Target {
  claim result.machine.course.is_of(image) and result.machine.executed == 0
  claim not result.decoded.traps_writes
  claim result.decoded.slots == result.decoded.fresh
    and every at: Int { not result.code.is_planted(at) }

  Target {
    machine: Machine.new(image),
    code: PatchedCode.new(image.code()),
    decoded: DecodedCode.new(image.code()),
  }
}

// Starts the program again. The traps stay where they are.
pub fn Target.restart(edit self, image: Image) {
  proved require image.code() == @code.loaded
  claim @machine.course.is_of(image) and @machine.executed == 0

  @machine = Machine.new(image)
}

pub fn Target.take_output(edit self) -> List<u8> {
  claim @machine.snapshot() == (old @machine).snapshot()
  claim @machine.taken == old @machine.taken + result and @machine.is_drained()

  @machine.take_output()
}

pub fn Target.plant(edit self, address: Int) {
  require @code.starts_instruction(address)
  claim identical(@machine, old @machine)
  claim every at: Int {
    @code.is_planted(at) == (at == address or (old @code).is_planted(at))
  }

  @code.plant(address)
  @decoded.set_trap(address, true)
}

pub fn Target.lift(edit self, address: Int) {
  require @code.starts_instruction(address)
  claim identical(@machine, old @machine)
  claim every at: Int {
    @code.is_planted(at) == (at != address and (old @code).is_planted(at))
  }

  @code.lift(address)
  @decoded.set_trap(address, @decoded.traps_write_at(address))
}

// Says whether each store and push should stop the machine, as a trap does.
pub fn Target.trap_writes(edit self, is_wanted: Bool) {
  claim @decoded.traps_writes == is_wanted and identical(@machine, old @machine)

  @decoded.trap_writes(is_wanted, @code)
}

// Returns a byte of memory with the traps hidden. Whatever the user sees is read through here.
pub inline fn visible_byte(code: PatchedCode, memory: Memory, address: Int) -> u8 {
  require 0 <= address < memory_size
  claim result == if address < code.loaded.size { code.loaded[address] } else { memory[address] }

  if address < code.bytes.size { code.own_byte(address) } else { memory[address] }
}

pub fn Target.byte_at(self, address: Int) -> u8 {
  require 0 <= address < memory_size
  claim result
    == if address < @code.loaded.size { @code.loaded[address] } else { @machine.memory[address] }

  visible_byte(@code, @machine.memory.value, address)
}

pub fn Target.bytes_at(self, address: Int, size: Size) -> List<u8> {
  require 0 <= address <= memory_size - size
  claim result.size == size
  claim every i in 0..size { result[i] == @byte_at(address + i) }

  List.filled_by(size, i => @byte_at(address + i))
}

// Fills `bytes` as `bytes_at` would.
pub inline fn Target.read_into(self, address: Int, edit bytes: [u8]) {
  require 0 <= address <= memory_size - bytes.size
  claim every i in 0..bytes.size { bytes[i] == @byte_at(address + i) }

  if address >= @code.bytes.size {
    bytes.copy_from(@machine.memory[address..address + bytes.size])
  } else {
    bytes.copy_from(@bytes_at(address, bytes.size))
  }
}

// Returns whether the next instruction has this opcode in the program's own code.
pub inline fn Target.is_at(self, code: u8) -> Bool {
  @code.starts_instruction(@machine.pc) and @code.own_byte(@machine.pc) == code
}

// Runs at full speed, until the machine meets a trap, has executed `budget` instructions, or has
// reached the goal.
//
// Some of the planted traps that it meets are offered to the breakpoints first. If they pass one,
// the displaced instruction is run, and the trap doesn't end the run. A write that alarms a
// watchpoint does, just after it.
pub fn Target.run(
  edit self,
  goal: Goal,
  budget: Size,
  edit breakpoints: Breakpoints,
  edit watchpoints: Watchpoints,
  leg: ProofOnly<Leg>,
) -> Exit {
  proved require leg.goal == goal
  proved require leg.trip.run == @machine.course and leg.is_trapped_in(@code, @decoded.traps_writes)
  proved require breakpoints.is_due(leg, @machine.executed)
  proved require watchpoints.is_quiet(leg.trip, @machine.executed)
  claim leg.trip.is_watched(watchpoints, @machine.executed)
  claim old @machine.executed <= @machine.executed <= old @machine.executed + budget
  claim if result is :halted | :faulted(_) {
    @has_ended(result)
      and breakpoints.is_due(leg, @machine.executed + 1)
      and not watchpoints.is_alarmed()
      and @machine.executed < old @machine.executed + budget
  } else {
    breakpoints.is_due(leg, @machine.executed)
  }

  var left = budget
  loop {
    // Each arrival before the one at pc has been counted, and none was a reason to stop.
    invariant breakpoints.is_due(leg, @machine.executed)

    if goal.is_reached(@machine) { return :paused }
    before = @machine.executed
    stall =
      @machine.run_fast(edit @decoded, goal, left, edit breakpoints, edit watchpoints, @code, leg)
    left -= @machine.executed - before
    if left == 0 { return :paused }
    exit = match stall {
      :at_trap => return :trapped
      // Any of the last few instructions may be the return that ends a `next` or a `finish`. No
      // trap marks that place, and the plain step sees all the calls, so the goal is asked after
      // each.
      :low_on_budget => {
        spec start = @machine.executed
        plain = @step_unless_trapped()
        proof breakpoints.skips_one(leg, start)
        proof watchpoints.skips(leg.trip, start, @machine.executed)
        plain
      }
      :needs_plain_step => @step_watched(edit watchpoints, proof_only(leg.trip))
    }

    if exit is not :paused or watchpoints.is_alarmed() { return exit }
    left -= 1
  }
}

// Whether the program halts or faults here, in just this way.
pub spec fn Target.has_ended(self, exit: Exit) -> Bool {
  @machine.snapshot().end(@code.loaded) == exit
}

// Runs `budget` instructions with no debugger, where a trap does nothing.
pub fn Target.run_alone(edit self, budget: Size) -> Exit {
  proved require not @decoded.traps_writes

  // Only the program's end cuts it short, so a caller's work between runs is done once a budget.
  claim if result is :halted | :faulted(_) {
    @has_ended(result)
      and old @machine.executed <= @machine.executed < old @machine.executed + budget
  } else {
    result is :paused and @machine.executed == old @machine.executed + budget
  }

  end = @machine.executed + budget
  var breakpoints = Breakpoints.new(@machine.code_size)
  var watchpoints = Watchpoints.new()
  var exit = Exit.paused
  while @machine.executed < end {
    invariant old @machine.executed <= @machine.executed <= end

    spec trip = Trip {
      run: @machine.course,
      start: @machine.executed - 1,
      breakpoints: breakpoints.triggers,
      watchpoints: watchpoints.described(),
    }

    spec leg = Leg { trip, since: trip.start, goal: :nowhere }
    proof watchpoints.stays_empty(trip, @machine.executed)
    exit = if exit is :trapped {
      @step_past_trap()
    } else {
      @run(:nowhere, end - @machine.executed, edit breakpoints, edit watchpoints, proof_only(leg))
    }

    proof if trip.is_watched(watchpoints, @machine.executed) {
      watchpoints.agrees(trip, @machine.executed)
    }

    if exit is :halted | :faulted(_) { return exit }
  }

  :paused
}

// Executes the instruction at pc, unless it has a trap of any kind.
pub inline fn Target.step_unless_trapped(edit self) -> Exit {
  claim identical(@code, old @code)
  claim @machine.executed == old @machine.executed + Int(result is :paused)
  claim (result is :trapped) == is_trapped(@code.bytes, @decoded.traps_writes, old @machine.pc)
  claim if result is :halted | :faulted(_) { @has_ended(result) }

  @machine.step(@code.bytes, @decoded.traps_writes)
}

// Does what `step_past_trap` does, and shows the watchpoints any write that it makes.
pub inline fn Target.step_watched(
  edit self,
  edit watchpoints: Watchpoints,
  trip: ProofOnly<Trip>,
) -> Exit {
  spec since = old @machine.executed
  proved require trip.run == @machine.course and watchpoints.is_quiet(trip, @machine.executed)
  proved require @decoded.traps_writes != trip.watchpoints.is_empty()
  claim trip.is_watched(watchpoints, @machine.executed)
  claim if result is :paused {
    @machine.executed == since + 1
  } else {
    @machine.executed == since
      and result is not :trapped
      and @has_ended(result)
      and not watchpoints.is_alarmed()
  }

  proof semantics.stays_sound(trip.run, since)
  proof watchpoints.skips_one(trip, since)
  pc = @machine.pc
  prove @decoded.fresh[pc / 4].is_for(trip.run.code, pc / 4)
  proof decoded_code.traps_match(@decoded.slots[pc / 4], trip.run.code, pc / 4)
  if not @decoded.traps_write_at(pc) { return @step_past_trap() }
  slot = @decoded.slots[pc / instruction_size]
  write = Write.of(slot.action, slot, pc, @machine.registers, @machine.memory.value)
  proof writes.is_noted(slot, @machine.snapshot(), trip.run.code, pc / 4)
  exit = @step_past_trap()
  if exit is not :paused { return exit }
  proof semantics.stays_sound(trip.run, since + 1)
  proof write_explains_changes(trip.run, since, write)
  watchpoints.notice(write, @machine.state(), @code)
  proof watchpoints.counts(old watchpoints, trip, since, write)
  :paused
}

// Executes the program's own instruction at pc. If a trap has displaced it, the trap is lifted for
// that one instruction and then planted again.
pub fn Target.step_past_trap(edit self) -> Exit {
  claim if result is :paused {
    @machine.executed == old @machine.executed + 1
  } else {
    @machine.executed == old @machine.executed and result is not :trapped and @has_ended(result)
  }

  proof semantics.stays_sound(@machine.course, @machine.executed)
  if @is_at(opcode.trap) {
    @machine.pass_trap()
    return :paused
  }

  address = @machine.pc
  if not @code.is_planted(address) { return @machine.step(@code.bytes) }

  // The decoded code can keep its trap meanwhile, since the plain step doesn't read it.
  @code.lift(address)
  exit = @machine.step(@code.bytes)
  @code.plant(address)
  exit
}
