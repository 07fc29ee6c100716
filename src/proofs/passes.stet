// What's known at each pass of the fast loop.
part of machine

// One run of the fast loop. Its budget is used up at the time `deadline`, and `outer` has the calls
// that are hidden from it.
spec data Context { leg: Leg, outer: List<u16>, taken: List<u8>, deadline: Int }

spec fn Context.run(self) -> Run { @leg.trip.run }

// The state that a group leaves alone.
spec data Kept { context: Context, breakpoints: Breakpoints, watchpoints: Watchpoints }

// The state that a walk or a trap leaves alone.
spec data Rest {
  context: Context,
  breakpoints: Breakpoints,
  watchpoints: Watchpoints,
  calls: List<u16>,
  output: List<u8>,
}

spec fn Core.time(self, context: Context) -> Int { context.deadline - (@horizon + max_steps - @at) }

spec fn Core.snapshot(
  self,
  context: Context,
  registers: Registers,
  memory: Memory,
  calls: [u16],
  output: [u8],
) -> Snapshot {
  Snapshot {
    pc: 4 * @at,
    registers,
    memory,
    returns: context.outer + calls[..min(@depth, calls.size)],
    executed: @time(context),
    printed: context.taken + output,
  }
}

spec fn Core.is_in_bounds(self, context: Context, calls: [u16]) -> Bool {
  @at <= @horizon + max_steps
    and context.outer.size == context.leg.goal.hidden_calls()
    and @depth <= calls.size <= max_call_depth - context.outer.size
    and @code_size == context.run().code.size
}

spec fn Core.is_on_course(
  self,
  context: Context,
  registers: Registers,
  memory: Memory,
  calls: [u16],
  output: [u8],
) -> Bool {
  @is_in_bounds(context, calls)
    and context.run().reaches(@snapshot(context, registers, memory, calls, output))
}

spec fn Core.holds_result(self, slot: Slot, registers: Registers) -> Bool {
  not slot.action.sets_a() or @last == registers[slot.a]
}

spec fn Core.can_perform(self, step: Step, slot: Slot, registers: Registers, code: [u8]) -> Bool {
  slot.is_for(code, @at)
    and step.action == slot.action
    and (step.link is not :a or @last == registers[slot.a])
    and (step.link is not :b or @last == registers[slot.b])
}

spec fn are_ignored(leg: Leg, at: Int, count: Int) -> Bool {
  every i in at..at + count { leg.ignores(4 * i) }
}

// Whether the recipe is right for a window of slots that starts at `at`, and misses no trap.
spec fn can_follow(recipe: Recipe, window: [Slot], at: Int, leg: Leg) -> Bool {
  window.size == max_steps and recipe.is_sound() and every i in 0..recipe.size {
    window[i].is_for(leg.trip.run.code, at + i)
      and decoded_code.is_step_for(recipe.steps[i], window, i)
      and (window[i].action is :trap or not leg.needs_trap(4 * (at + i)))
      and not leg.trip.watches(4 * (at + i))
  }
}

spec fn are_ready(slots: [Slot], patched: PatchedCode, leg: Leg) -> Bool {
  opaque

  every at in 0..slots.size - max_steps + 1 {
    is_ready(slots[at..at + max_steps], at, patched, leg)
  }
}

// Whether the first slot's group is safe to run.
spec fn is_ready(window: [Slot], at: Int, patched: PatchedCode, leg: Leg) -> Bool {
  slot = window.first() else return false
  slot.is_for(leg.trip.run.code, at) and match slot.group {
    :planted => 0 <= at < 0x4000
      and (patched.is_planted(4 * at) or leg.trip.watches(4 * at))
      and slot.action is not :trap
    :walk => slot.lap_size > 0 and are_ignored(leg, at, slot.lap_size)
    else => can_follow(slot.group.recipe(), window, at, leg)
  }
}

proof fn window_is_ready(slots: [Slot], patched: PatchedCode, leg: Leg, at: Int) {
  require are_ready(slots, patched, leg), 0 <= at <= slots.size - max_steps
  claim is_ready(slots[at..at + max_steps], at, patched, leg)
  claim slots[at].group.recipe() == recipes[Int(slots[at].group)]
  claim if slots[at].group is :planted | :walk {
    slots[at].action is not :trap and leg.trip.run.code.get(4 * at) != 0xcc
  }
}

proof fn slots_are_ready(code: DecodedCode, patched: PatchedCode, leg: Leg) {
  require code.follows(patched), leg.is_trapped_in(patched, code.traps_writes)
  claim are_ready(code.slots, patched, leg),
    decoded_code.has_walks(code.slots, code.walks, code.code)

  prove every at in 0..code.slots.size - max_steps + 1 {
    is_ready(code.slots[at..at + max_steps], at, patched, leg)
  } by {
    slot_is_ready(code, patched, leg, at)
  }
}

proof fn slot_is_ready(code: DecodedCode, patched: PatchedCode, leg: Leg, at: Int) {
  require code.follows(patched),
    leg.is_trapped_in(patched, code.traps_writes),
    0 <= at <= code.slots.size - max_steps
  claim is_ready(code.slots[at..at + max_steps], at, patched, leg)

  slot = code.slots[at]
  window = code.slots[at..at + max_steps]
  recipe = slot.group.recipe()
  prove decoded_code.heeds_traps(code.slots, at) and code.fresh[at].is_for(code.code, at)
  decoded_code.traps_match(slot, code.code, at)
  if slot.group is :walk {
    // No instruction in its lap could stop the program.
    prove every i in at..at + slot.lap_size { leg.ignores(4 * i) }
  } else if not slot.is_planted {
    prove every i in 0..recipe.size {
      window[i].is_for(code.code, at + i)
        and decoded_code.is_step_for(recipe.steps[i], window, i)
        and not leg.needs_trap(4 * (at + i))
        and not leg.trip.watches(4 * (at + i))
    } by {
      prove decoded_code.is_step_for(slot.best.recipe().steps[i], code.fresh, at + i)
      decoded_code.traps_match(code.fresh[at + i], code.code, at + i)
    }
  }
}

proof fn compares_right(slot: Slot, op: isa.Op, x: u16, y: u16) {
  spec is_for_op = (slot.n, slot.span) == decoded_code.comparison(op)
  claim if is_for_op and op is :beq | :bne | :blt | :bge {
    compares(slot, x, y) == semantics.is_taken(op, x, y)
  }

  claim if is_for_op and op is :blts | :bges {
    compares(slot, x ^ 0x8000, y ^ 0x8000) == semantics.is_taken(op, x, y)
  }
}

proof fn shift_is_product(word: u16, count: u16) {
  claim word *% shift_left(1, count) == shift_left(word, count)
}
