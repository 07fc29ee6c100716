// The machine's fast loop, which runs decoded code. It leaves whatever is rare to the plain step:
// faults, halts, the return that ends a motion, and the last few instructions of a budget.
//
// Its speed depends on what the compiler keeps in the host's registers, so time any change to it
// with bench/sessions.py.
part of machine

// How many more calls the fast loop has room for when it starts.
const call_room = 128

// Why the fast loop ended. In each case pc is at an instruction that hasn't had any effect yet.
pub type Stall = at_trap | needs_plain_step | low_on_budget

// What the fast loop keeps in the host's registers.
//
// It counts instructions only when it jumps. `horizon` is the last slot where the budget would have
// room for a whole pass if the program ran straight on, so no other instruction changes it. `last`
// is the latest result, for a linked step.
//
// `depth` leaves out the calls that the goal hides. So the return that ends a `next` or a `finish`
// looks like one with no call, and is left to the plain step.
data Core { at: Size, depth: Size, horizon: Int, code_size: CodeSize, last: u16 = 0 }

// How much of the budget is left.
inline fn Core.left(self) -> Int { @horizon + max_steps - @at }

// Does what `budget` plain steps would with the bytes that `code` was decoded from, but may end
// sooner.
//
// At a planted trap it asks the goal and the breakpoints. If they let it pass, it runs the
// instruction that the trap displaced, and carries on. Or if that instruction is a rare one, it
// ends with `needs_plain_step`. If it's a write that alarms a watchpoint, it ends just after it,
// with `at_trap`.
pub inline fn Machine.run_fast(
  edit self,
  edit code: DecodedCode,
  goal: Goal,
  budget: Size,
  edit breakpoints: Breakpoints,
  edit watchpoints: Watchpoints,
  patched: PatchedCode,
  leg: ProofOnly<Leg>,
) -> Stall {
  proved require @is_on_course() and leg.trip.run == @course and code.follows(patched)
  proved require leg.is_trapped_in(patched, code.traps_writes)
    and breakpoints.is_due(leg, @executed)
  proved require watchpoints.is_quiet(leg.trip, @executed)
  proved require leg.goal == goal and @returns.size >= goal.hidden_calls()
  claim @returns.size >= goal.hidden_calls()
  claim @is_on_course() and @course == old @course
  claim code.follows(patched)
    and code.fresh == old code.fresh
    and code.traps_writes == old code.traps_writes
  claim old @executed <= @executed <= old @executed + budget
  claim breakpoints.is_due(leg, @executed + if result is :needs_plain_step { 1 } else { 0 })
  claim leg.trip.is_watched(watchpoints, @executed)
  claim result is :at_trap or not watchpoints.is_alarmed()
  claim if result is :needs_plain_step { @executed < old @executed + budget }

  // However large the code is, the plain step is only left the last few instructions of a budget.
  claim if result is :low_on_budget { old @executed + budget - @executed < max_steps }

  if budget < max_steps { return :low_on_budget }

  at = @pc / instruction_size
  hidden = goal.hidden_calls()
  start = Core {
    at,
    depth: @returns.size - hidden,
    horizon: at + budget - max_steps,
    code_size: @code_size,
  }

  spec context = Context {
    leg,
    outer: @returns[..hidden],
    taken: @taken,
    deadline: @executed + budget,
  }

  @returns.grow_to(min(@returns.size + call_room, max_call_depth), 0)
  proof slots_are_ready(code, patched, leg)
  (stall, end) = run_slots<Group, Action>(
    start,
    goal,
    code.slots,
    edit code.walks,
    edit @registers,
    edit @memory.value,
    edit @returns[hidden..],
    edit @output,
    edit breakpoints,
    edit watchpoints,
    patched,
    proof_only(context),
  )
  proof semantics.stays_sound(@course, end.time(context))
  @returns.truncate(hidden + end.depth)
  @pc = end.at * instruction_size
  @executed += budget - end.left()
  stall
}

// G is always Group, and A is Action. Only a type parameter can be gone through case by case.
fn run_slots<G: variant of type_parts.Nothing, A: variant of type_parts.Nothing>(
  start: Core,
  goal: Goal,
  slots: [Slot],
  edit walks: [PacedWalk],
  edit registers: Registers,
  edit memory: Memory,
  edit calls: [u16],
  edit output: List<u8>,
  edit breakpoints: Breakpoints,
  edit watchpoints: Watchpoints,
  patched: PatchedCode,
  context: ProofOnly<Context>,
) -> (Stall, Core) {
  proved require context.leg.goal == goal
  proved require start.is_on_course(context, registers, memory, calls, output)
    and breakpoints.is_due(context.leg, start.time(context))
  proved require watchpoints.is_quiet(context.leg.trip, start.time(context))
  proved require are_ready(slots, patched, context.leg) and patched.loaded == context.run().code
  proved require decoded_code.has_walks(slots, walks, context.run().code)
  claim result.1.is_on_course(context, registers, memory, calls, output)
  claim result.1.time(context) >= start.time(context)
  claim if result.0 is :low_on_budget { result.1.at > result.1.horizon }
  claim if result.0 is :needs_plain_step { result.1.time(context) < context.deadline }
  claim breakpoints.is_due(
    context.leg,
    result.1.time(context) + if result.0 is :needs_plain_step { 1 } else { 0 },
  )
  claim context.leg.trip.is_watched(watchpoints, result.1.time(context))
  claim result.0 is :at_trap or not watchpoints.is_alarmed()
  claim every i in 0..walks.size { walks[i].walk == (old walks)[i].walk }

  // A Core that came or went whole would be kept in memory, so it's copied a field at a time.
  var core = Core {
    at: start.at,
    depth: start.depth,
    horizon: start.horizon,
    code_size: start.code_size,
  }

  last_window = slots.size - max_steps
  {
    loop {
      // Between passes, the program is just as it would be with no debugger.
      invariant core.is_on_course(context, registers, memory, calls, output)
      invariant core.time(context) >= start.time(context)
        and breakpoints.is_due(context.leg, core.time(context))

      // Every change so far has been counted, and none has alarmed a watchpoint.
      invariant watchpoints.is_quiet(context.leg.trip, core.time(context))

      if core.at > core.horizon { fail Stall.low_on_budget }

      // This is cheaper than the guard that it replaces, whose limit was worked out in each pass.
      if core.at > last_window { panic("the slots go on past the end of the code") }
      window = slots[core.at..core.at + max_steps]
      proof window_is_ready(slots, patched, context.leg, core.at)

      // This has an arm for each group, in which its recipe is a constant. So each arm is compiled
      // to just the instructions that its group needs.
      match Int(window[0].group) {
        for case in G => if case.index == Int(Group.planted) or case.index == Int(Group.walk) {
          spec rest = Rest { context, breakpoints, watchpoints, calls, output }
          if case.index == Int(Group.walk) {
            core.walk(edit walks[window[0].walk], edit registers, edit memory, proof_only(rest))
          } else if not core.try_to_pass(
            goal,
            edit breakpoints,
            patched,
            registers,
            memory,
            proof_only(rest),
          ) {
            fail Stall.at_trap
          }

          // Either way, the slot's own instruction is next.
          match Int(window[0].action) {
            for action in A => core.perform_watched(
              Action.all[action.index],
              window[0],
              goal,
              edit registers,
              edit memory,
              edit calls,
              edit output,
              edit watchpoints,
              patched,
              context,
              proof_only(breakpoints),
            )
            else => panic("A is Action")
          }
        } else {
          core.follow(
            recipes[case.index],
            window,
            edit registers,
            edit memory,
            edit calls,
            edit output,
            proof_only(Kept { context, breakpoints, watchpoints }),
          )
        }
        else => panic("G is Group")
      }
    }
  } catch stall {
    (
      stall,
      Core { at: core.at, depth: core.depth, horizon: core.horizon, code_size: core.code_size },
    )
  }
}

inline fn Core.walk(
  edit self,
  edit paced: PacedWalk,
  edit registers: Registers,
  edit memory: Memory,
  rest: ProofOnly<Rest>,
) {
  spec context = rest.context
  proved require @is_on_course(context, registers, memory, rest.calls, rest.output)
  proved require rest.breakpoints.is_due(context.leg, @time(context))
  proved require rest.watchpoints.is_quiet(context.leg.trip, @time(context))
  proved require paced.walk.size > 0 and paced.walk.is_loop_at(context.run().code, 4 * @at)
  proved require are_ignored(context.leg, @at, paced.walk.size) and @at <= @horizon
  claim @is_on_course(context, registers, memory, rest.calls, rest.output)
  claim rest.breakpoints.is_due(context.leg, @time(context) + 1)
  claim rest.watchpoints.is_quiet(context.leg.trip, @time(context))
  claim @at == old @at
    and @at <= @horizon
    and @time(context) >= (old self).time(context)
    and paced.walk == old paced.walk

  spec start = @snapshot(context, registers, memory, rest.calls, rest.output)
  @horizon -= paced.run_unless_resting(
    edit registers,
    edit memory,
    u16(@code_size),
    @horizon - @at,
    proof_only(context.run()),
    proof_only(start),
  )
  prove every time in start.executed..@time(context) + 1 { context.leg.is_uneventful(time) } by {
    semantics.stays_sound(context.run(), time)
  }

  proof rest.breakpoints.skips(context.leg, start.executed, @time(context) + 1)
  proof rest.watchpoints.skips(context.leg.trip, start.executed, @time(context))
}

inline fn Core.try_to_pass(
  self,
  goal: Goal,
  edit breakpoints: Breakpoints,
  code: PatchedCode,
  registers: Registers,
  memory: Memory,
  rest: ProofOnly<Rest>,
) -> Bool {
  spec context = rest.context

  // The breakpoints are only ever asked at a planted trap, or at a write while there are
  // watchpoints, so nothing is checked between them.
  proved require code.is_planted(4 * @at) or context.leg.trip.watches(4 * @at)
  proved require code.loaded == context.run().code and code.loaded.get(4 * @at) != opcode.trap
  proved require @is_on_course(context, registers, memory, rest.calls, rest.output)
  proved require context.leg.goal == goal and breakpoints.is_due(context.leg, @time(context))
  claim result
    == (not goal.is_at(4 * @at)
      and (old breakpoints).alarm(context.leg.trip.view(@time(context))) is none)
  claim breakpoints.is_due(context.leg, @time(context) + if result { 1 } else { 0 })

  proof semantics.stays_sound(context.run(), @time(context))
  if goal.is_at(@at * instruction_size) { return false }
  is_passed = breakpoints.try_to_pass(@state(goal, registers, memory), code)
  proof if is_passed {
    breakpoints.passes(old breakpoints, context.leg, @time(context))
  }

  is_passed
}

inline fn Core.state(self, goal: Goal, registers: Registers, memory: Memory) -> State {
  State {
    code_size: @code_size,
    pc: @at * instruction_size,
    depth: goal.hidden_calls() + @depth,
    registers,
    memory,
  }
}

// Performs one slot, and shows the watchpoints any write that it makes.
inline fn Core.perform_watched(
  edit self,
  action: Action,
  slot: Slot,
  goal: Goal,
  edit registers: Registers,
  edit memory: Memory,
  edit calls: [u16],
  edit output: List<u8>,
  edit watchpoints: Watchpoints,
  code: PatchedCode,
  context: ProofOnly<Context>,
  breakpoints: ProofOnly<Breakpoints>,
) fails Stall {
  spec trip = context.leg.trip
  spec since = (old self).time(context)
  proved require @is_on_course(context, registers, memory, calls, output)
    and code.loaded == trip.run.code
  proved require slot.is_for(trip.run.code, @at) and action == slot.action and action is not :trap
  proved require @at <= @horizon and context.leg.goal == goal
  proved require breakpoints.is_due(context.leg, @time(context) + 1)
    and watchpoints.is_quiet(trip, @time(context))
  claim @is_on_course(context, registers, memory, calls, output) and @time(context) >= since
  claim breakpoints.is_due(
    context.leg,
    @time(context) + if fails :needs_plain_step { 1 } else { 0 },
  )
  claim trip.is_watched(watchpoints, @time(context))
  claim watchpoints.is_alarmed() == (fails :at_trap)
  claim never fails :low_on_budget
  claim if fails :needs_plain_step { @time(context) < context.deadline }

  spec before = @snapshot(context, registers, memory, calls, output)
  proof semantics.reaches_next(trip.run, before)
  proof decoded_code.traps_match(slot, trip.run.code, @at)
  proof watchpoints.agrees(trip, since)
  proof watchpoints.skips_one(trip, since)
  write = Write.of(action, slot, @at * instruction_size, registers, memory)
  _ = @perform(Step { action }, slot, edit registers, edit memory, edit calls, edit output, context)
  if action.writes() and not watchpoints.is_empty() {
    proof writes.is_noted(slot, before, trip.run.code, old @at)
    proof semantics.stays_sound(trip.run, since + 1)

    // The note that was taken before the write is enough to tell which bytes it changed.
    proof write_explains_changes(trip.run, since, write)
    watchpoints.notice(write, @state(goal, registers, memory), code)
    proof watchpoints.counts(old watchpoints, trip, since, write)
    if watchpoints.is_alarmed() { fail :at_trap }
  }
}

inline fn Core.follow(
  edit self,
  recipe: Recipe,
  slots: [Slot],
  edit registers: Registers,
  edit memory: Memory,
  edit calls: [u16],
  edit output: List<u8>,
  kept: ProofOnly<Kept>,
) fails Stall {
  spec context = kept.context
  proved require @is_on_course(context, registers, memory, calls, output)
  proved require kept.breakpoints.is_due(context.leg, @time(context))
  proved require kept.watchpoints.is_quiet(context.leg.trip, @time(context))
  proved require can_follow(recipe, slots, @at, context.leg) and @at <= @horizon
  claim never fails :low_on_budget
  claim if fails :needs_plain_step { @time(context) < context.deadline }
  claim @is_on_course(context, registers, memory, calls, output)
  claim @time(context) >= (old self).time(context)
  claim kept.breakpoints.is_due(
    context.leg,
    @time(context) + if fails :needs_plain_step { 1 } else { 0 },
  )
  claim kept.watchpoints.is_quiet(context.leg.trip, @time(context))

  // This is written out, since a loop would keep its guards.
  _ = @step(recipe, 0, slots, edit registers, edit memory, edit calls, edit output, kept)
    and @step(recipe, 1, slots, edit registers, edit memory, edit calls, edit output, kept)
    and @step(recipe, 2, slots, edit registers, edit memory, edit calls, edit output, kept)
    and @step(recipe, 3, slots, edit registers, edit memory, edit calls, edit output, kept)
    and @step(recipe, 4, slots, edit registers, edit memory, edit calls, edit output, kept)
}

// Returns whether to go on to the recipe's next step.
inline fn Core.step(
  edit self,
  recipe: Recipe,
  position: Size,
  slots: [Slot],
  edit registers: Registers,
  edit memory: Memory,
  edit calls: [u16],
  edit output: List<u8>,
  kept: ProofOnly<Kept>,
) -> Bool fails Stall {
  spec context = kept.context
  proved require @is_on_course(context, registers, memory, calls, output)
  proved require kept.breakpoints.is_due(context.leg, @time(context))
  proved require kept.watchpoints.is_quiet(context.leg.trip, @time(context))
  proved require position < max_steps and can_follow(recipe, slots, @at - position, context.leg)
  proved require position == 0 or @holds_result(slots[position - 1], registers)
  proved require @at - position <= @horizon
  claim never fails :low_on_budget
  claim if fails :needs_plain_step { @time(context) < context.deadline }
  claim @is_on_course(context, registers, memory, calls, output)
  claim @time(context) >= (old self).time(context)
  claim kept.breakpoints.is_due(
    context.leg,
    @time(context) + if fails :needs_plain_step { 1 } else { 0 },
  )
  claim kept.watchpoints.is_quiet(context.leg.trip, @time(context))
  claim if succeeds and result {
    @at == old @at + 1 and @horizon == old @horizon and @holds_result(slots[position], registers)
  }

  step = recipe.step(position) else return false
  proof kept.breakpoints.skips_one(context.leg, @time(context))
  proof kept.watchpoints.skips_one(context.leg.trip, @time(context))
  proof semantics.reaches_next(context.run(), @snapshot(context, registers, memory, calls, output))
  proof decoded_code.traps_match(slots[position], context.run().code, @at)
  @perform(
    step,
    slots[position],
    edit registers,
    edit memory,
    edit calls,
    edit output,
    proof_only(context),
  )
}

// Returns false if it jumped. Each action makes its checks before it changes anything.
inline fn Core.perform(
  edit self,
  step: Step,
  slot: Slot,
  edit registers: Registers,
  edit memory: Memory,
  edit calls: [u16],
  edit output: List<u8>,
  context: ProofOnly<Context>,
) -> Bool fails Stall {
  spec code = context.run().code
  spec before = (old self).snapshot(context, old registers, old memory, old calls, old output)
  proved require @is_in_bounds(context, calls) and before.is_sound(code.size)
  proved require @can_perform(step, slot, registers, code) and @at < @horizon + max_steps
  claim @is_in_bounds(context, calls)
  claim if fails {
    @snapshot(context, registers, memory, calls, output) == before
  }

  claim if succeeds {
    before.steps_to(@snapshot(context, registers, memory, calls, output), code)
  }

  claim (fails :at_trap) == (slot.action is :trap)
  claim never fails :low_on_budget
  claim if succeeds and result { @at == old @at + 1 and @holds_result(slot, registers) }

  proof if instruction_at(code, before.pc) is some(instruction) {
    unfold before.after(instruction)
    compares_right(slot, instruction.op, registers[slot.a], registers[slot.b])
    shift_is_product(registers[slot.a], instruction.n)
  }

  Step { action, link } = step
  x = if link is :a { @last } else { registers[slot.a] }
  y = if link is :b { @last } else { registers[slot.b] }
  value = y +% u16.wrap(slot.n)
  var last: u16 = 0
  match action {
    :mov => last = value
    :add => last = x +% value
    :sub => last = x -% value
    :mul => last = x *% value
    :div => last = x / nonzero(value)
    :mod => last = x % nonzero(value)
    :mask => last = x & value
    :merge => last = x | value
    :xor => last = x ^ value
    :shl => last = shift_left(x, value)
    :shr => last = shift_right(x, value)
    :load => last = memory.load_le16(@word_ending_at(value))
    :loadb => last = memory[@byte_at(value)]
    :store => memory.store_le16(@word_ending_at(value), x)
    :storeb => memory[@byte_at(value)] = u8.wrap(x)
    :push => {
      top = @word_ending_at(registers[stack_pointer] -% 1)
      memory.store_le16(top, value)
      registers[stack_pointer] = top
    }
    :pop => {
      top = @word_ending_at(registers[stack_pointer] +% 1)
      registers[stack_pointer] = top +% 2
      last = memory.load_le16(top)
    }
    :drop => registers[stack_pointer] = @word_ending_at(registers[stack_pointer] +% 1) +% 2
    :probe => if value < slot.span { fail :needs_plain_step }
    :branch => if compares(slot, x, y) { return @jump(slot.target, slot.skipped) }
    :signed => if compares(slot, x ^ 0x8000, y ^ 0x8000) { return @jump(slot.target, slot.skipped) }
    :stray => if compares(slot, x, y) { fail :needs_plain_step }
    :strays => if compares(slot, x ^ 0x8000, y ^ 0x8000) { fail :needs_plain_step }
    :jmp => return @jump(slot.target, slot.skipped)
    :call => return @call(edit calls, slot.next, slot.target, slot.skipped)
    :ret => {
      target = Int(calls.get(@depth - 1) else fail :needs_plain_step) / instruction_size
      _ = @jump(target, target - @at - 1)
      @depth -= 1
      return false
    }
    :jmpreg => {
      target = @slot_at(value)
      return @jump(target, target - @at - 1)
    }
    :callreg => {
      target = @slot_at(value)
      return @call(edit calls, slot.next, target, target - @at - 1)
    }
    :putc => output.push(u8.wrap(value))
    :putn => output.extend_number(value, 10)
    :trap => fail :at_trap
    :planted | :walk => panic("no instruction decodes to this")
    :slow => fail :needs_plain_step
  }

  if action.sets_a() { (registers[slot.a], @last) = (last, last) }
  @at += 1
  true
}

inline fn compares(slot: Slot, x: u16, y: u16) -> Bool { u32(x) -% u32(y) +% slot.n < slot.span }

// These return false, as `perform` does after a jump.
inline fn Core.jump(edit self, target: Size, skipped: Int) -> Bool {
  (@at, @horizon) = (target, @horizon + skipped)
  false
}

inline fn Core.call(edit self, edit calls: [u16], next: u16, target: Size, skipped: Int) -> Bool
    fails Stall {
  edit entry = calls.get(@depth) else fail :needs_plain_step
  _ = @jump(target, skipped)
  entry = next
  @depth += 1
  false
}

inline fn Core.slot_at(self, address: u16) -> Size fails Stall {
  if address >= @code_size or address % instruction_size != 0 { fail :needs_plain_step }
  Int(address) / instruction_size
}

inline fn Core.byte_at(self, address: u16) -> u16 fails Stall {
  if address < @code_size { fail :needs_plain_step }
  address
}

// A word that starts at 0xffff seems to end at 0, so it's refused too.
inline fn Core.word_ending_at(self, last: u16) -> u16 fails Stall {
  if last <= @code_size { fail :needs_plain_step }
  last - 1
}

inline fn nonzero(value: u16) -> u16 fails Stall {
  if value == 0 { fail :needs_plain_step }
  value
}
