// What the fast loop's proof needs to know about the slots.
part of decoded_code

pub spec fn is_decoding(slots: [Slot], code: [u8]) -> Bool {
  slots.size == code.size / 4 + max_steps
    and (every at in 0..slots.size { slots[at].is_for(code, at) })
    and (every at in 0..slots.size { is_recipe_for(slots[at].best.recipe(), slots, at) })
    and every at in 0..slots.size { is_straight(code, at, slots[at].lap_size) }
}

spec fn Slot.is_bare(self) -> Bool { self == @bare() }

pub spec fn Slot.bare(self) -> Slot {
  Slot { ..self, group: :slow, best: :slow, is_planted: false, lap_size: 0, walk: 0 }
}

// The fields that `stands_for` doesn't read are cleared, so that a proof sees at once that they
// don't matter.
pub spec fn Slot.is_for(self, code: [u8], at: Int) -> Bool {
  bare = @bare()
  instruction = semantics.instruction_at(code, 4 * at) else return bare == slow
  bare.stands_for(instruction, at, code.size / 4)
}

// Whether the slot's action and operands do the work of this instruction, which is at position `at`
// of `count`.
pub spec fn Slot.stands_for(self, instruction: Instruction, at: Int, count: Int) -> Bool {
  opaque

  Instruction { op, a, b, n } = instruction
  has_value = @b == b and @n == n
  has_word_end = @b == b and @n == n +% 1
  is_plain = @a == a and has_value
  is_in_code = n % 4 == 0 and n / 4 < count
  has_target = is_in_code and 4 * @target == n and @skipped == @target - at - 1
  compares = @a == a and @b == b and (@n, @span) == comparison(op)
  is_unsigned = op is :beq | :bne | :blt | :bge
  if @action.sets_a() and (a == 0 or @a != a) { return false }
  if @skipped != 0 and @action is not :branch | :signed | :jmp | :call { return false }
  match @action {
    :mov if op is :add => b == 0 and @b == a and @n == n
    :mov if op is :sub => b == 0 and @b == a and @n == u16(0) -% n
    :mul if op is :shl => b == 0 and @b == 0 and @n == isa.shift_left(1, n)
    :load | :store => @action == action_for(op) and @a == a and has_word_end
    :drop => op is :pop and a == 0
    :probe if op is :load => a == 0 and has_word_end and @span == 4 * count + 1
    :probe if op is :loadb => a == 0 and has_value and @span == 4 * count
    :probe => op is :div | :mod and a == 0 and has_value and @span == 1
    :branch if op.form is :register_value =>
      op is not :div | :mod and a == 0 and @span == 0 and @skipped == 0
    :branch => is_unsigned and compares and has_target
    :signed => op is :blts | :bges and compares and has_target
    :stray => is_unsigned and compares
    :strays => op is :blts | :bges and compares
    :jmp => op is :jmp and b == 0 and has_target
    :call => op is :call and b == 0 and has_target and @next == 4 * at + 4
    :jmpreg => op is :jmp and has_value
    :callreg => op is :call and has_value and @next == 4 * at + 4
    :slow => op is not :trap | :store | :storeb | :push
    else => @action == action_for(op) and is_plain
  }
}

pub spec fn is_step_for(step: groups.Step, slots: [Slot], at: Int) -> Bool {
  if not (0 <= at < slots.size) or slots[at].action != step.action { return false }
  if step.link is :unlinked { return true }
  linked = if step.link is :a { slots[at].a } else { slots[at].b }
  at > 0 and slots[at - 1].action.sets_a() and slots[at - 1].a == linked
}

pub spec fn is_recipe_for(recipe: Recipe, slots: [Slot], at: Int) -> Bool {
  every i in 0..min(recipe.size, max_steps) { is_step_for(recipe.steps[i], slots, at + i) }
}

// Whether so many instructions could be a lap, with no trap, and no jump but the last.
pub spec fn is_straight(code: [u8], at: Int, size: Int) -> Bool {
  size <= max_lap and every i in at..at + size {
    semantics.instruction_at(code, 4 * i) is some(instruction)
      and instruction.op is not :trap
      and (i == at + size - 1 or instruction.op is not :jmp | :call | :ret)
  }
}

spec fn Slot.longest_reach(self) -> Int { max(Int(@lap_size), @best.recipe().size) }

spec fn stops_at_jumps(slots: [Slot], at: Int) -> Bool {
  require 0 <= at < slots.size

  slots[at].best.recipe().steps[0].action is not :walk
    and slots[at].longest_reach() <= max_reach
    and every i in at..min(at + slots[at].longest_reach() - 1, slots.size) {
      not slots[i].action.always_jumps()
    }
}

// Whether each slot that starts a walk names one that's right for the loop there.
pub spec fn has_walks(slots: [Slot], walks: [PacedWalk], code: [u8]) -> Bool {
  every at in 0..slots.size {
    slot = slots[at]
    if slot.lap_size > 0 {
      slot.walk < walks.size
        and walks[slot.walk].walk.size == slot.lap_size
        and walks[slot.walk].walk.is_loop_at(code, 4 * at)
    }
  }
}

spec fn is_loop(code: [u8], top: Int, size: Int) -> Bool {
  semantics.instruction_at(code, 4 * (top + size - 1)) is some(last)
    and walk_finder.jumps_to(last, 4 * top, code.size)
}

pub proof fn traps_match(slot: Slot, code: [u8], at: Int) {
  require slot.is_for(code, at), code.size % 4 == 0
  claim (slot.action is :trap) == (code.get(4 * at) == 0xcc), slot.action is not :planted | :walk
  claim if slot.action.writes() { semantics.is_write_at(code, 4 * at) }
  claim if semantics.is_write_at(code, 4 * at) { slot.action.writes() }
}
