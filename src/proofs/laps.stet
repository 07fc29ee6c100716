// What a walk says about a loop, and why running its laps in bulk does what the loop would.
part of walk

pub spec fn Sum.value(self, registers: Registers) -> u16 {
  opaque

  @constant
    +% @terms[0].factor *% registers[@terms[0].register]
    +% @terms[1].factor *% registers[@terms[1].register]
}

spec fn Series.cursor(self, registers: Registers) -> Cursor {
  Cursor { word: @start.value(registers), stride: @stride.value(registers) }
}

spec fn Range.contains(self, word: u16) -> Bool { word -% @low < @count }

pub spec fn Relation.holds(self, left: u16, right: u16, is_signed: Bool) -> Bool {
  x: Int = if is_signed { with_sign(left) } else { left }
  y: Int = if is_signed { with_sign(right) } else { right }
  match self {
    :equal => x == y
    :unequal => x != y
    :less => x < y
    :at_least => x >= y
    :greater => x > y
    :at_most => x <= y
  }
}

pub spec fn Bound.holds(self, word: u16, registers: Registers) -> Bool {
  @relation.holds(word, @limit.value(registers), @is_signed)
}

spec fn Cursor.later(self, laps: Int) -> Cursor {
  opaque

  claim result.stride == @stride
  claim if laps == 0 { result == self }

  Cursor { word: @word +% @stride *% u16(laps.floor_mod(0x10000)), stride: @stride }
}

proof fn Cursor.moves_on(self, lap: Int) {
  claim @later(lap + 1).word == @later(lap).word +% @stride
}

pub spec fn Walk.item_size(self) -> Int {
  if @is_bytes { 1 } else { 2 }
}

// In these, `registers` are as they were before lap 0, and `memory` as it is before this lap.
pub spec fn Series.in_lap(self, registers: Registers, lap: Int) -> u16 {
  @cursor(registers).later(lap).word
}

spec fn Walk.counter_holds(self, i: Int, registers: Registers, lap: Int) -> Bool {
  require 0 <= i < @counters.size

  @counters[i].1.holds(@counters[i].0.in_lap(registers, lap), registers)
}

pub spec fn Walk.loads(self, registers: Registers, memory: Memory, lap: Int) -> u16 {
  match @work {
    :fill(_, _) => 0
    :search(from) | :transfer(from, _) =>
      semantics.loaded(memory, from.in_lap(registers, lap), @item_size())
  }
}

pub spec fn Walk.stores(self, registers: Registers, memory: Memory, lap: Int) -> Memory {
  match @work {
    :fill(to, value) =>
      stored(memory, to.in_lap(registers, lap), @item_size(), value.in_lap(registers, lap))
    :search(_) => memory
    :transfer(_, to) =>
      stored(memory, to.in_lap(registers, lap), @item_size(), @loads(registers, memory, lap))
  }
}

pub spec fn Walk.can_work(
  self,
  registers: Registers,
  memory: Memory,
  code_size: Int,
  lap: Int,
) -> Bool {
  if @work is :fill(to, _) | :transfer(_, to) {
    if access_fault(to.in_lap(registers, lap), @item_size(), code_size) is not none { return false }
  }

  if @work is :search(from) | :transfer(from, _) {
    if access_fault(from.in_lap(registers, lap), @item_size(), code_size) is not none {
      return false
    }

    if @loaded_bound is some(bound) {
      return bound.holds(@loads(registers, memory, lap), registers)
    }
  }

  true
}

spec fn Walk.memory_after(self, registers: Registers, first: Memory, laps: Int) -> Memory {
  decreases max(laps, 0)

  if laps <= 0 {
    first
  } else {
    @stores(registers, @memory_after(registers, first, laps - 1), laps - 1)
  }
}

// Whether so many laps can load and store, and leave `memory`, having last loaded `last`.
spec fn Walk.has_worked(
  self,
  registers: Registers,
  first: Memory,
  code_size: Int,
  laps: Int,
  memory: Memory,
  last: u16,
) -> Bool {
  memory == @memory_after(registers, first, laps)
    and (laps == 0
      or last == @loads(registers, @memory_after(registers, first, laps - 1), laps - 1))
    and every lap in 0..laps {
      @can_work(registers, @memory_after(registers, first, lap), code_size, lap)
    }
}

// Whether going from one set of registers to the other moves the series on by so many laps.
pub spec fn Series.advances(self, before: Registers, after: Registers, laps: Int) -> Bool {
  @cursor(after) == @cursor(before).later(laps)
}

pub spec fn Work.advances(self, before: Registers, after: Registers, laps: Int) -> Bool {
  match self {
    :search(from) => from.advances(before, after, laps)
    :fill(one, other) | :transfer(one, other) =>
      one.advances(before, after, laps) and other.advances(before, after, laps)
  }
}

// The same for each of its series, and its limits stay as they are.
pub spec fn Walk.advances(self, before: Registers, after: Registers, laps: Int) -> Bool {
  @work.advances(before, after, laps)
    and (every i in 0..@counters.size {
      @counters[i].0.advances(before, after, laps)
        and @counters[i].1.limit.value(after) == @counters[i].1.limit.value(before)
    })
    and (every i in 0..@updates.size { @updates[i].1.advances(before, after, laps) })
    and (if @loaded_bound is some(bound) {
      bound.limit.value(after) == bound.limit.value(before)
    } else {
      true
    })
}

pub spec fn Walk.changes(self, register: Int) -> Bool {
  (@loaded_register is some(loaded) and loaded == register)
    or any i in 0..@updates.size { @updates[i].0 == register }
}

// Whether these are the registers after so many laps, of which the last loaded `last`.
pub spec fn Walk.leaves(self, before: Registers, after: Registers, laps: Int, last: u16) -> Bool {
  if laps == 0 { return after == before }
  (every r in 0..16 { after[r] == before[r] or @changes(r) })
    and (every i in 0..@updates.size {
      after[@updates[i].0] == @updates[i].1.in_lap(before, laps - 1)
    })
    and (if @loaded_register is some(register) { after[register] == last } else { true })
}

// The state after the first `count` instructions of a loop.
pub spec fn partway(start: Snapshot, body: [Instruction], count: Int) -> Snapshot {
  decreases max(count, 0)

  if 0 < count <= body.size {
    partway(start, body, count - 1).after(body[count - 1])
  } else {
    start
  }
}

// Whether they run one after another, with no halt or fault.
pub spec fn runs_through(start: Snapshot, body: [Instruction], count: Int, code_size: Int) -> Bool {
  every i in 0..min(count, body.size) {
    partway(start, body, i).pc == start.pc + 4 * i
      and body[i].op is not :halt
      and partway(start, body, i).fault(body[i], code_size) is none
  }
}

pub spec fn Walk.allows_lap(self, start: Snapshot, code_size: Int) -> Bool {
  start.registers[0] == 0
    and @can_work(start.registers, start.memory, code_size, 0)
    and every i in 0..@counters.size { @counter_holds(i, start.registers, 0) }
}

pub spec fn Walk.is_lap(self, start: Snapshot, end: Snapshot) -> Bool {
  end == Snapshot {
    ..start,
    registers: end.registers,
    memory: @stores(start.registers, start.memory, 0),
    executed: start.executed + @size,
  }
    and @advances(start.registers, end.registers, 1)
    and @leaves(start.registers, end.registers, 1, @loads(start.registers, start.memory, 0))
}

pub spec fn Walk.predicts(self, start: Snapshot, body: [Instruction], code_size: Int) -> Bool {
  opaque

  not @allows_lap(start, code_size)
    or (runs_through(start, body, body.size, code_size)
      and @is_lap(start, partway(start, body, body.size)))
}

// Whether the walk is right about any one lap of the loop that starts at `top`.
pub spec fn Walk.is_loop_at(self, code: [u8], top: Int) -> Bool {
  opaque

  @size == @body.size
    and (every i in 0..@body.size { semantics.instruction_at(code, top + 4 * i) == @body[i] })
    and (every i in 0..@body.size - 1 { @body[i].op is not :call | :ret })
    and every start: Snapshot {
      if start.pc == top { @predicts(start, @body, code.size) }
    }
}

// Whether the program stays among the `size` instructions from `start` for the next `count`, in the
// same call.
pub spec fn stays_in(run: Run, start: Snapshot, count: Int, size: Int) -> Bool {
  every time in start.executed..start.executed + count {
    start.pc <= run.at(time).pc < start.pc + 4 * size
      and run.at(time).returns.size == start.returns.size
  }
}

proof fn follows_body(run: Run, start: Snapshot, body: [Instruction], count: Int) {
  require 0 <= count <= body.size,
    run.reaches(start),
    runs_through(start, body, body.size, run.code.size)
  require every i in 0..body.size {
    semantics.instruction_at(run.code, start.pc + 4 * i) == body[i]
  }

  require every i in 0..body.size - 1 { body[i].op is not :call | :ret }
  decreases count
  claim count == body.size or partway(start, body, count).returns == start.returns
  claim run.reaches(partway(start, body, count)),
    partway(start, body, count).executed == start.executed + count
  claim stays_in(run, start, count, body.size)

  if count > 0 { follows_body(run, start, body, count - 1) }
}

proof fn makes_one_lap(walk: Walk, run: Run, start: Snapshot) {
  require run.reaches(start),
    walk.is_loop_at(run.code, start.pc),
    walk.allows_lap(start, run.code.size)
  claim walk.is_lap(start, run.at(start.executed + walk.size)),
    stays_in(run, start, walk.size, walk.size)

  follows_body(run, start, walk.body, walk.size)
}

proof fn Series.advances_again(
  self,
  first: Registers,
  middle: Registers,
  last: Registers,
  laps: Int,
) {
  about @advances(first, middle, laps), @advances(middle, last, 1)
  claim if @advances(first, middle, laps) and @advances(middle, last, 1) {
    @advances(first, last, laps + 1)
  }

  @cursor(first).moves_on(laps)
}

// Whether `now` is the state after so many laps.
spec fn Walk.has_made(self, start: Snapshot, laps: Int, now: Snapshot) -> Bool {
  last = @loads(start.registers, @memory_after(start.registers, start.memory, laps - 1), laps - 1)
  now == Snapshot {
    ..start,
    registers: now.registers,
    memory: @memory_after(start.registers, start.memory, laps),
    executed: now.executed,
  }
    and @advances(start.registers, now.registers, laps)
    and @leaves(start.registers, now.registers, laps, last)
}

spec fn Walk.allows_later_lap(self, start: Snapshot, code_size: Int, lap: Int) -> Bool {
  @can_work(start.registers, @memory_after(start.registers, start.memory, lap), code_size, lap)
    and every i in 0..@counters.size { @counter_holds(i, start.registers, lap) }
}

proof fn next_lap_is_allowed(
  walk: Walk,
  start: Snapshot,
  laps: Int,
  now: Snapshot,
  code_size: Int,
) {
  require walk.has_made(start, laps, now),
    walk.allows_later_lap(start, code_size, laps),
    now.registers[0] == 0
  claim walk.allows_lap(now, code_size)
}

proof fn laps_add_up(walk: Walk, start: Snapshot, laps: Int, now: Snapshot, next: Snapshot) {
  require laps >= 0, walk.has_made(start, laps, now), walk.is_lap(now, next)
  claim walk.has_made(start, laps + 1, next)
}

proof fn makes_laps(walk: Walk, run: Run, start: Snapshot, laps: Int) {
  require laps >= 0, run.reaches(start), walk.is_loop_at(run.code, start.pc)
  require every lap in 0..laps { walk.allows_later_lap(start, run.code.size, lap) }
  decreases laps

  spec end = start.executed + laps * walk.size
  claim run.at(end).executed == end and walk.has_made(start, laps, run.at(end))
  claim stays_in(run, start, laps * walk.size, walk.size)

  if laps > 0 {
    time = start.executed + (laps - 1) * walk.size
    makes_laps(walk, run, start, laps - 1)
    semantics.stays_sound(run, time)
    next_lap_is_allowed(walk, start, laps - 1, run.at(time), run.code.size)
    makes_one_lap(walk, run, run.at(time))
    laps_add_up(walk, start, laps - 1, run.at(time), run.at(end))
  }
}
