// Decides whether a loop is a walk, by following one lap with formulas in place of numbers.
part proofs/formulas

import ./isa { Instruction, Register, instruction_size, zero_register }
import ./machine { Registers }
import ./semantics { Snapshot, access_fault }
import ./walk { Bound, Relation, Series, Sum, Term, Walk, Work, partway, runs_through }

// The most instructions that a lap can have. A longer loop is seldom a walk.
pub const max_lap = 10

// A constant, plus a multiple of each register's value at the top of the lap.
data Formula { constant: u16 = 0, factors: [u16; 16] = [0; 16] }

type Value = formula(Formula) | loaded

data Access { address: Formula, is_byte: Bool }

// The lap goes on if `left relation right`.
data Check { left: Value, relation: Relation, is_signed: Bool, right: Value }

data Lap {
  registers: [Value; 16],
  load: Access? = none,
  store: (Access, Value)? = none,
  checks: List<Check> = [],
}

// `body` starts at the address `top`, and its last instruction jumps back there.
pub fn find_walk(body: [Instruction], top: Int) -> Walk? {
  proved require body.size > 0
  claim if result is some(walk) { walk.body == body and walk.size == body.size }
  claim if result is some(walk) {
    every start: Snapshot {
      every code_size: u16 {
        if start.pc == top and jumps_to(body[body.size - 1], top, code_size) {
          walk.predicts(start, body, code_size)
        }
      }
    }
  }

  claim if result is not none {
    every instruction in body { instruction.op is not :trap }
  }

  claim if result is not none {
    every i in 0..body.size - 1 { body[i].op is not :jmp | :call | :ret | :halt }
  }

  var lap = Lap { registers: [Value.loaded; 16] }
  for register in 0..16 { lap.registers[register] = :formula(Formula.of(register)) }

  for i, instruction in body {
    invariant every j in 0..min(i, body.size - 1) { body[j].op is not :jmp | :call | :ret | :halt }

    // The formulas give what the first i instructions would, whatever the lap starts with.
    invariant every trial: Trial { lap.is_right_so_far(trial, body, i) }

    is_last = i == body.size - 1

    // Laps that take different paths would keep starting the walk again, for nothing.
    is_inside = top <= instruction.n < top + body.size * instruction_size
    if instruction.op.form is :branch and is_inside and not is_last { return none }
    if not (lap.follow(instruction, is_last) else false) { return none }
  }

  walk = try lap.as_walk(body)
  prove every start: Snapshot {
    every code_size: u16 {
      if start.pc == top and jumps_to(body[body.size - 1], top, code_size) {
        walk.predicts(start, body, code_size)
      }
    }
  } by {
    walk_predicts(lap, walk, start, body, code_size)
  }

  walk
}

fn Formula.of(register: Register) -> Formula {
  claim result.is_register(register)

  var formula = Formula {}
  if register != zero_register { formula.factors[register] = 1 }

  formula
}

fn Formula.of_constant(constant: u16) -> Formula {
  claim every registers: Registers { result.value(registers) == constant }

  Formula { constant }
}

// Returns this plus `factor` times the other.
fn Formula.plus(self, other: Formula, factor: u16) -> Formula {
  claim every registers: Registers {
    result.value(registers) == @value(registers) +% other.value(registers) *% factor
  }

  var sum = Formula { constant: @constant +% other.constant *% factor }
  for register in 0..16 {
    sum.factors[register] = @factors[register] +% other.factors[register] *% factor
  }

  prove every registers: Registers {
    sum.value(registers) == @value(registers) +% other.value(registers) *% factor
  } by {
    values_add(sum, self, other, factor, registers, 16)
  }

  sum
}

fn Formula.as_sum(self) -> Sum? {
  claim if result is some(found) { @is_same_as(found) }

  var sum = Sum { constant: @constant }, count = 0
  for register, factor in @factors {
    invariant 0 <= count <= 2 and every i in count..2 { sum.terms[i].factor == 0 }
    invariant every registers: Registers {
      sum.value(registers) == @partial_value(registers, register)
    }

    if factor == 0 { continue }
    edit term = try sum.terms.get(count)
    term = Term { register: u32(register), factor }
    count += 1
  }

  sum
}

fn Value.as_formula(self) -> Formula? {
  if self is :formula(formula) { formula } else { none }
}

// Returns false or none if a walk can't have this instruction here.
fn Lap.follow(edit self, instruction: Instruction, is_last: Bool) -> Bool? {
  proved require @is_sound()
  claim if result == true { @is_sound() and @is_after(old self, instruction, is_last) }

  Instruction { op, a, b, n } = instruction
  x = @registers[a]
  if op.form is :branch {
    relation = relation_for(op, is_last)
    @checks.push(Check { left: x, relation, is_signed: op is :blts | :bges, right: @registers[b] })
    return true
  }

  value = Formula.of_constant(n).plus(try @registers[b].as_formula(), 1)
  is_constant = b == zero_register
  result: Value = match op {
    :mov => :formula(value)
    :add => :formula((try x.as_formula()).plus(value, 1))
    :sub => :formula((try x.as_formula()).plus(value, 0xffff))
    :mul if is_constant => :formula(Formula.of_constant(0).plus(try x.as_formula(), n))
    :shl if is_constant =>
      :formula(Formula.of_constant(0).plus(try x.as_formula(), isa.shift_left(1, n)))
    :load | :loadb if @load is none and @store is none => {
      @load = Access { address: value, is_byte: op is :loadb }
      :loaded
    }
    :store | :storeb if @store is none => {
      @store = (Access { address: value, is_byte: op is :storeb }, x)
      return true
    }
    else => return op is :jmp and is_constant and is_last
  }

  if a != zero_register { @registers[a] = result }
  true
}

// The lap goes on if its last branch is taken, and if no other is.
table relation_for(op: isa.Op, is_taken: Bool) -> Relation {
  :beq          | true  => :equal
  :beq          | false => :unequal
  :bne          | true  => :unequal
  :bne          | false => :equal
  :blt or :blts | true  => :less
  :blt or :blts | false => :at_least
  _             | true  => :at_least
  _             | false => :less
}

// The same relation, with its sides swapped.
table mirrored(relation: Relation) -> Relation {
  :equal    => :equal
  :unequal  => :unequal
  :less     => :greater
  :at_least => :at_most
  :greater  => :less
  :at_most  => :at_least
}

// Returns whether the formula only uses registers that a lap leaves as they were.
fn Lap.is_fixed(self, formula: Formula) -> Bool {
  claim if result {
    every turn: Turn {
      if @makes(turn) { formula.value(turn.after) == formula.value(turn.before) }
    }
  }

  for register, factor in formula.factors {
    if factor != 0 and @registers[register] != :formula(Formula.of(register)) { return false }
  }

  true
}

// Returns none unless each register in the formula gains a fixed amount in every lap.
fn Lap.series(self, formula: Formula) -> Series? {
  claim if result is some(series) { formula.is_same_as(series.start) and @is_steady(series) }

  var stride = Formula.of_constant(0)
  for register, factor in formula.factors {
    invariant every turn: Turn {
      if @makes(turn) { formula.gains(stride, turn, register) }
    }

    if factor == 0 { continue }
    gain = (try @registers[register].as_formula()).plus(Formula.of(register), 0xffff)
    if not @is_fixed(gain) { return none }
    spec earlier = stride
    stride = stride.plus(gain, factor)
    prove every turn: Turn {
      if @makes(turn) { formula.gains(stride, turn, register + 1) }
    } by {
      gains_add(formula, earlier, gain, stride, turn, register)
    }
  }

  series = Series { start: try formula.as_sum(), stride: try stride.as_sum() }

  series
}

// Returns the side of a check that may change, and its bound.
fn Lap.bound(self, check: Check) -> (Value, Bound)? {
  claim if result is some((value, bound)) { check.is_same_as(value, bound) and @keeps(bound.limit) }

  Check { left, relation, is_signed, right } = check
  if right is :formula(limit) and @is_fixed(limit) {
    (left, Bound { relation, is_signed, limit: try limit.as_sum() })
  } else if left is :formula(limit) and @is_fixed(limit) {
    (right, Bound { relation: mirrored(relation), is_signed, limit: try limit.as_sum() })
  } else {
    none
  }
}

// Returns the work, and whether it's on bytes.
fn Lap.work(self) -> (Work, Bool)? {
  claim if result is some((work, is_bytes)) { @does(work, is_bytes) }

  match (@load, @store) {
    (none, some((to, :formula(value)))) =>
      (:fill(try @series(to.address), try @series(value)), to.is_byte)
    (some(from), none) => (:search(try @series(from.address)), from.is_byte)
    (some(from), some((to, :loaded))) if from.is_byte == to.is_byte =>
      (:transfer(try @series(from.address), try @series(to.address)), from.is_byte)
    else => none
  }
}

fn Lap.as_walk(self, body: [Instruction]) -> Walk? {
  proved require @is_sound()
  claim if result is some(found) {
    found.body == body and found.size == body.size and @is_walk(found)
  }

  (work, is_bytes) = try @work()
  var walk = Walk {
    size: body.size,
    body: proof_only(copy body),
    work,
    is_bytes,
    counters: [],
    loaded_bound: none,
    updates: [],
    loaded_register: none,
  }

  for i, check in @checks {
    invariant @has_bounds(walk.counters, walk.loaded_bound, i)

    (value, bound) = try @bound(check)
    match value {
      :formula(formula) => walk.counters.push((try @series(formula), bound))
      :loaded if walk.loaded_bound is none => walk.loaded_bound = bound
      :loaded => return none
    }
  }

  for register, value in @registers {
    invariant @has_updates(walk, register)

    match value {
      :loaded => walk.loaded_register = u32(register)
      :formula(formula) => if formula != Formula.of(register) {
        walk.updates.push((u32(register), try @series(formula)))
      }
    }
  }

  walk
}
