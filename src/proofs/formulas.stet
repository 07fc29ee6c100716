// Why a walk that's found is right about one lap of its loop, whatever the registers hold.
part of walk_finder

spec fn Formula.value(self, registers: Registers) -> u16 { @partial_value(registers, 16) }

// The constant and the first `count` terms.
spec fn Formula.partial_value(self, registers: Registers, count: Int) -> u16 {
  opaque

  decreases max(count, 0)

  if not (0 < count <= 16) { return @constant }
  @partial_value(registers, count - 1) +% @factors[count - 1] *% registers[count - 1]
}

spec fn Formula.is_register(self, register: Register) -> Bool {
  every registers: Registers {
    if registers[0] == 0 { @value(registers) == registers[register] }
  }
}

spec fn Formula.is_same_as(self, sum: Sum) -> Bool {
  every registers: Registers { sum.value(registers) == @value(registers) }
}

spec fn Formula.is_sum(self, one: Formula, other: Formula, factor: u16, count: Int) -> Bool {
  @constant == one.constant +% other.constant *% factor
    and every r in 0..min(count, 16) { @factors[r] == one.factors[r] +% other.factors[r] *% factor }
}

proof fn values_add(
  sum: Formula,
  one: Formula,
  other: Formula,
  factor: u16,
  registers: Registers,
  count: Int,
) {
  require 0 <= count <= 16, sum.is_sum(one, other, factor, 16)
  decreases count
  claim sum.partial_value(registers, count)
    == one.partial_value(registers, count) +% other.partial_value(registers, count) *% factor

  if count > 0 {
    last = count - 1
    values_add(sum, one, other, factor, registers, last)
    terms_add(
      one.partial_value(registers, last),
      other.partial_value(registers, last),
      one.factors[last],
      other.factors[last],
      factor,
      registers[last],
    )
  }
}

proof fn terms_add(x: u16, y: u16, a: u16, b: u16, factor: u16, word: u16) {
  claim (x +% y *% factor) +% (a +% b *% factor) *% word
    == (x +% a *% word) +% (y +% b *% word) *% factor
}

// The registers at the top of one lap, and of the next.
spec data Turn { before: Registers, after: Registers }

spec fn Lap.makes(self, turn: Turn) -> Bool {
  turn.before[0] == 0 and every r in 0..16 {
    if @registers[r] is :formula(formula) { turn.after[r] == formula.value(turn.before) }
  }
}

spec fn Lap.keeps(self, sum: Sum) -> Bool {
  every turn: Turn {
    if @makes(turn) { sum.value(turn.after) == sum.value(turn.before) }
  }
}

spec fn Lap.is_steady(self, series: Series) -> Bool {
  every turn: Turn {
    if @makes(turn) { series.advances(turn.before, turn.after, 1) }
  }
}

// Whether the first `count` terms gain `stride`, which doesn't change.
spec fn Formula.gains(self, stride: Formula, turn: Turn, count: Int) -> Bool {
  @partial_value(turn.after, count)
      == @partial_value(turn.before, count) +% stride.value(turn.before)
    and stride.value(turn.after) == stride.value(turn.before)
}

proof fn gains_add(
  formula: Formula,
  earlier: Formula,
  gain: Formula,
  stride: Formula,
  turn: Turn,
  register: Register,
) {
  spec factor = formula.factors[register]

  require formula.gains(earlier, turn, register), gain.value(turn.after) == gain.value(turn.before)
  require turn.after[register] == turn.before[register] +% gain.value(turn.before)
  require every registers: Registers {
    stride.value(registers) == earlier.value(registers) +% gain.value(registers) *% factor
  }

  claim formula.gains(stride, turn, register + 1)

  term_gains(
    formula.partial_value(turn.before, register),
    earlier.value(turn.before),
    factor,
    turn.before[register],
    gain.value(turn.before),
  )
}

proof fn term_gains(x: u16, stride: u16, factor: u16, word: u16, gain: u16) {
  claim (x +% stride) +% factor *% (word +% gain)
    == (x +% factor *% word) +% (stride +% gain *% factor)
}

// One lap from a real state, in which the load, if there is one, gives `word`.
spec data Trial { start: Snapshot, word: u16, code_size: u16 }

spec fn Value.given(self, registers: Registers, word: u16) -> u16 {
  if self is :formula(formula) { formula.value(registers) } else { word }
}

spec fn Check.holds(self, registers: Registers, word: u16) -> Bool {
  @relation.holds(@left.given(registers, word), @right.given(registers, word), @is_signed)
}

spec fn Check.is_same_as(self, value: Value, bound: Bound) -> Bool {
  bound.is_signed == @is_signed
    and ((value == @left
        and bound.relation == @relation
        and @right is :formula(limit)
        and limit.is_same_as(bound.limit))
      or (value == @right
        and bound.relation == mirrored(@relation)
        and @left is :formula(other)
        and other.is_same_as(bound.limit)))
}

spec fn Access.size(self) -> Int {
  if @is_byte { 1 } else { 2 }
}

spec fn Access.is_allowed(self, trial: Trial) -> Bool {
  access_fault(@address.value(trial.start.registers), @size(), trial.code_size) is none
}

// Whether the trial gets through all of the lap so far.
spec fn Lap.allows(self, trial: Trial) -> Bool {
  registers = trial.start.registers
  if @load is some(from) {
    if not from.is_allowed(trial) { return false }
    if trial.word
        != semantics.loaded(trial.start.memory, from.address.value(registers), from.size()) {
      return false
    }
  }

  if @store is some((to, _)) and not to.is_allowed(trial) { return false }
  registers[0] == 0 and every i in 0..@checks.size { @checks[i].holds(registers, trial.word) }
}

// Whether it's then in this state, apart from its pc and its count.
spec fn Lap.describes(self, trial: Trial, now: Snapshot) -> Bool {
  start = trial.start
  memory = if @store is some((to, value)) {
    semantics.stored(
      start.memory,
      to.address.value(start.registers),
      to.size(),
      value.given(start.registers, trial.word),
    )
  } else {
    start.memory
  }

  now.memory == memory
    and now.returns == start.returns
    and now.printed == start.printed
    and every r in 0..16 {
      now.registers[r] == @registers[r].given(start.registers, trial.word)
    }
}

// At most one register holds what was loaded, and nothing uses that before the load.
spec fn Lap.is_sound(self) -> Bool {
  (@registers[0] is :formula(zero) and zero.is_register(0))
    and (every r in 0..16 {
      if @registers[r] is :loaded {
        @load is not none
          and every other in 0..16 { other == r or @registers[other] is not :loaded }
      }
    })
    and (@load is not none or every i in 0..@checks.size {
      @checks[i].left is not :loaded and @checks[i].right is not :loaded
    })
}

pub spec fn jumps_to(instruction: Instruction, top: Int, code_size: Int) -> Bool {
  instruction.op is :jmp | :call | :beq | :bne | :blt | :bge | :blts | :bges
    and instruction.n == top
    and top % 4 == 0
    and top < code_size
}

spec fn Lap.is_after(self, before: Lap, instruction: Instruction, is_last: Bool) -> Bool {
  (instruction.op is not :jmp | :call | :ret | :halt | :trap
      or (is_last and instruction.op is :jmp))
    and every trial: Trial {
      every now: Snapshot { @takes_step(before, instruction, is_last, trial, now) }
    }
}

spec fn Lap.takes_step(
  self,
  before: Lap,
  instruction: Instruction,
  is_last: Bool,
  trial: Trial,
  now: Snapshot,
) -> Bool {
  if not @allows(trial) { return true }
  if not before.allows(trial) { return false }
  if not before.describes(trial, now) { return true }
  if is_last and not jumps_to(instruction, trial.start.pc, trial.code_size) { return true }
  now.fault(instruction, trial.code_size) is none
    and @describes(trial, now.after(instruction))
    and now.after(instruction).pc == if is_last { trial.start.pc } else { now.pc + 4 }
}

spec fn Lap.is_right_so_far(self, trial: Trial, body: [Instruction], count: Int) -> Bool {
  opaque

  start = trial.start
  if body.size == 0
      or not jumps_to(body[body.size - 1], start.pc, trial.code_size)
      or not @allows(trial) {
    return true
  }

  now = partway(start, body, count)
  runs_through(start, body, count, trial.code_size)
    and @describes(trial, now)
    and now.executed == start.executed + count
    and now.pc == if count == body.size { start.pc } else { start.pc + 4 * count }
}

spec fn Lap.has_series(self, formula: Formula, series: Series) -> Bool {
  formula.is_same_as(series.start) and @is_steady(series)
}

spec fn Lap.has_access(self, access: Access, series: Series, is_bytes: Bool) -> Bool {
  access.is_byte == is_bytes and @has_series(access.address, series)
}

spec fn Lap.does(self, work: Work, is_bytes: Bool) -> Bool {
  match work {
    :fill(to, value) => @load is none
      and @store is some((store, :formula(formula)))
      and @has_access(store, to, is_bytes)
      and @has_series(formula, value)
    :search(from) => @store is none and @load is some(load) and @has_access(load, from, is_bytes)
    :transfer(from, to) => @load is some(load)
      and @store is some((store, :loaded))
      and @has_access(load, from, is_bytes)
      and @has_access(store, to, is_bytes)
  }
}

spec fn Check.is_counter(self, counter: (Series, Bound)) -> Bool {
  (@left is :formula(left) and left.is_same_as(counter.0.start) and @is_same_as(@left, counter.1))
    or (@right is :formula(right)
      and right.is_same_as(counter.0.start)
      and @is_same_as(@right, counter.1))
}

// Whether these bounds make the first `count` checks.
spec fn Lap.has_bounds(self, counters: [(Series, Bound)], loaded: Bound?, count: Int) -> Bool {
  (every i in 0..counters.size { @is_steady(counters[i].0) and @keeps(counters[i].1.limit) })
    and (if loaded is some(bound) { @keeps(bound.limit) } else { true })
    and every j in 0..min(count, @checks.size) {
      (loaded is some(bound) and @checks[j].is_same_as(:loaded, bound))
        or any i in 0..counters.size { @checks[j].is_counter(counters[i]) }
    }
}

// Whether the walk makes the lap's changes to the first `count` registers, and no others.
spec fn Lap.has_updates(self, walk: Walk, count: Int) -> Bool {
  (every i in 0..walk.updates.size {
    @registers[walk.updates[i].0] is :formula(formula) and @has_series(formula, walk.updates[i].1)
  })
    and (if walk.loaded_register is some(register) {
      @registers[register] is :loaded
    } else {
      true
    })
    and every r in 0..min(count, 16) {
      walk.changes(r) or (@registers[r] is :formula(formula) and formula.is_register(r))
    }
}

spec fn Lap.is_walk(self, walk: Walk) -> Bool {
  @does(walk.work, walk.is_bytes)
    and @has_bounds(walk.counters, walk.loaded_bound, @checks.size)
    and @has_updates(walk, 16)
}

proof fn check_holds(lap: Lap, walk: Walk, trial: Trial, j: Int) {
  require lap.is_sound(),
    lap.is_walk(walk),
    walk.allows_lap(trial.start, trial.code_size),
    0 <= j < lap.checks.size
  require trial.word == walk.loads(trial.start.registers, trial.start.memory, 0)
  claim lap.checks[j].holds(trial.start.registers, trial.word)

  check = lap.checks[j]
  prove every i in 0..walk.counters.size {
    if check.is_counter(walk.counters[i]) { check.holds(trial.start.registers, trial.word) }
  }
}

proof fn lap_is_the_walks(lap: Lap, walk: Walk, trial: Trial, end: Snapshot) {
  spec start = trial.start

  require lap.is_walk(walk), start.registers[0] == 0, lap.describes(trial, end)
  require trial.word == walk.loads(start.registers, start.memory, 0)

  claim end.memory == walk.stores(start.registers, start.memory, 0)
  claim walk.advances(start.registers, end.registers, 1)
  claim walk.leaves(start.registers, end.registers, 1, trial.word)

  prove lap.makes(Turn { before: start.registers, after: end.registers })
}

proof fn walk_predicts(lap: Lap, walk: Walk, start: Snapshot, body: [Instruction], code_size: u16) {
  require lap.is_sound(), lap.is_walk(walk), walk.size == body.size, body.size > 0
  require every trial: Trial { lap.is_right_so_far(trial, body, body.size) }
  require jumps_to(body[body.size - 1], start.pc, code_size)
  claim walk.predicts(start, body, code_size)

  if walk.allows_lap(start, code_size) {
    trial = Trial { start, word: walk.loads(start.registers, start.memory, 0), code_size }
    prove every j in 0..lap.checks.size { lap.checks[j].holds(start.registers, trial.word) } by {
      check_holds(lap, walk, trial, j)
    }

    prove lap.allows(trial) and lap.is_right_so_far(trial, body, body.size)
    lap_is_the_walks(lap, walk, trial, partway(start, body, body.size))
  }
}
