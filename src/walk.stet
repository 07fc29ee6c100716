// A walk is a small loop that fills, searches or copies memory at a steady stride, as in clearing a
// table or making room for an item. Each of its laps is like the last, so the machine can work out
// how many there are before the last one, and run them with none of the usual bookkeeping.
part proofs/laps

import ./isa { Field, Instruction, memory_size }
import ./machine { Memory, Registers }
import ./semantics { Run, Snapshot, access_fault, stored, with_sign }

// A word that depends on the registers at the top of the loop. All of this arithmetic wraps.
pub data Sum { constant: u16 = 0, terms: [Term; 2] = [Term {}; 2] }
pub data Term { register: Field = 0, factor: u16 = 0 }

// A word that changes by the same amount in each lap.
pub data Series { start: Sum, stride: Sum }

pub type Relation = equal | unequal | less | at_least | greater | at_most

// What has to be true of a word for the loop to go on. The limit is the same in every lap.
pub data Bound { relation: Relation, is_signed: Bool, limit: Sum }

pub type Work =
  | fill(to: Series, value: Series)
  | search(from: Series)
  | transfer(from: Series, to: Series)

pub data Walk {
  // How many instructions are in a lap.
  size: Size,
  work: Work,
  is_bytes: Bool,
  counters: List<(Series, Bound)>,
  loaded_bound: Bound?,
  // What each lap leaves in the registers that it changes.
  updates: List<(Field, Series)>,
  loaded_register: Field?,
  // The loop's instructions. Only proofs have this copy.
  body: ProofOnly<List<Instruction>>,
}

pub type PacedWalk {
  pub readonly walk: Walk,
  // How many more laps to leave to the fast loop, and how many were left the last time.
  resting: Size = 0,
  last_rest: Size = 0,
}

pub fn PacedWalk.new(take walk: Walk) -> PacedWalk { PacedWalk { walk } }

// With fewer laps than this, a walk takes longer to set up than it saves.
const worthwhile_laps = 6
const longest_rest = 256

// Does what `run` does, or else nothing. A walk that keeps turning out short is tried less and
// less.
pub inline fn PacedWalk.run_unless_resting(
  edit self,
  edit registers: Registers,
  edit memory: Memory,
  code_size: u16,
  budget: Size,
  course: ProofOnly<Run>,
  start: ProofOnly<Snapshot>,
) -> Size {
  proved require course.reaches(start) and code_size == course.code.size
  proved require start.registers == registers and start.memory == memory
  proved require @walk.is_loop_at(course.code, start.pc)
  claim result <= budget
  claim course.reaches(Snapshot { ..start, registers, memory, executed: start.executed + result })
  claim stays_in(course, start, result, @walk.size)
  claim @walk == old @walk

  if @resting > 0 {
    @resting -= 1
    return 0
  }

  count = @walk.run(edit registers, edit memory, code_size, budget, course, start)
  @last_rest = if count >= worthwhile_laps * @walk.size {
    0
  } else {
    min(2 * @last_rest + 1, longest_rest)
  }

  @resting = @last_rest
  count
}

// Runs whole laps, and returns how many instructions that was. It stops short of any lap that would
// leave the loop, fault or go over the budget.
fn Walk.run(
  self,
  edit registers: Registers,
  edit memory: Memory,
  code_size: u16,
  budget: Size,
  course: ProofOnly<Run>,
  start: ProofOnly<Snapshot>,
) -> Size {
  proved require course.reaches(start) and code_size == course.code.size
  proved require start.registers == registers and start.memory == memory
  proved require @is_loop_at(course.code, start.pc)
  claim result <= budget
  claim course.reaches(Snapshot { ..start, registers, memory, executed: start.executed + result })
  claim stays_in(course, start, result, @size)

  // No series can stay in a range for longer than this, unless it stands still.
  var laps = memory_size
  for i, (series, bound) in @counters {
    invariant every j in 0..i {
      every lap in 0..laps { @counter_holds(j, registers, lap) }
    }

    laps = min(laps, series.at(registers).laps_in(bound.at(registers)))
  }

  if laps * @size > budget { laps = budget / @size }
  if laps == 0 { return 0 }

  (done, loaded) = if @is_bytes {
    @work_on(1, laps, registers, edit memory, code_size)
  } else {
    @work_on(2, laps, registers, edit memory, code_size)
  }

  if done == 0 { return 0 }
  proof makes_laps(self, course, start, done)
  spec end = course.at(start.executed + done * @size).registers
  before = copy registers
  for i, (register, series) in @updates {
    invariant every r in 0..16 { registers[r] == end[r] or registers[r] == before[r] }
    invariant every j in 0..i { registers[@updates[j].0] == end[@updates[j].0] }

    registers[register] = series.at(before).in_lap(done - 1)
  }

  if @loaded_register is some(register) { registers[register] = loaded }
  done * @size
}

// Returns how many laps it ran, and what the last of them loaded. Each item has `size` bytes.
inline fn Walk.work_on(
  self,
  size: Size,
  most: Size,
  registers: Registers,
  edit memory: Memory,
  code_size: u16,
) -> (Size, u16) {
  proved require size == @item_size()
  claim result.0 <= most
  claim @has_worked(registers, old memory, code_size, result.0, memory, result.1)

  data = Range { low: code_size, count: memory_size - size + 1 - code_size }
  wanted = if @loaded_bound is some(bound) { bound.at(registers) } else { every_word }
  var last: u16 = 0
  match @work {
    :fill(to, value) => {
      var target = to.at(registers), word = value.at(registers)
      laps = min(most, target.laps_in(data))
      for lap in 0..laps {
        invariant target == to.cursor(registers).later(lap)
          and word == value.cursor(registers).later(lap)
        invariant @has_worked(registers, old memory, code_size, lap, memory, last)

        proof to.cursor(registers).moves_on(lap)
        prove data.contains(to.in_lap(registers, lap))
        proof value.cursor(registers).moves_on(lap)
        store(edit memory, target.next(), size, word.next())
      }

      (laps, 0)
    }
    :search(from) => {
      var source = from.at(registers)
      laps = min(most, source.laps_in(data))
      for lap in 0..laps {
        invariant source == from.cursor(registers).later(lap)
        invariant @has_worked(registers, old memory, code_size, lap, memory, last)

        proof from.cursor(registers).moves_on(lap)
        prove data.contains(from.in_lap(registers, lap))
        word = load(memory, source.next(), size)
        if not wanted.has(word) { return (lap, last) }
        last = word
      }

      (laps, last)
    }
    :transfer(from, to) => {
      var source = from.at(registers), target = to.at(registers)
      laps = min(most, min(source.laps_in(data), target.laps_in(data)))
      for lap in 0..laps {
        invariant source == from.cursor(registers).later(lap)
          and target == to.cursor(registers).later(lap)
        invariant @has_worked(registers, old memory, code_size, lap, memory, last)

        proof from.cursor(registers).moves_on(lap)
        prove data.contains(from.in_lap(registers, lap))
        proof to.cursor(registers).moves_on(lap)
        prove data.contains(to.in_lap(registers, lap))
        word = load(memory, source.next(), size)
        if not wanted.has(word) { return (lap, last) }
        store(edit memory, target.next(), size, word)
        last = word
      }

      (laps, last)
    }
  }
}

inline fn load(memory: Memory, address: u16, size: Size) -> u16 {
  if size == 1 { memory[address] } else { memory.load_le16(address) }
}

inline fn store(edit memory: Memory, address: u16, size: Size, word: u16) {
  if size == 1 { memory[address] = u8.wrap(word) } else { memory.store_le16(address, word) }
}

inline fn Sum.at(self, registers: Registers) -> u16 {
  claim result == @value(registers)

  [first, second] = @terms
  @constant
    +% first.factor *% registers[first.register]
    +% second.factor *% registers[second.register]
}

// A series whose numbers are known.
data Cursor { word: u16, stride: u16 }

inline fn Series.at(self, registers: Registers) -> Cursor {
  claim result == @cursor(registers)

  Cursor { word: @start.at(registers), stride: @stride.at(registers) }
}

inline fn Cursor.next(edit self) -> u16 { replace(edit @word, @word +% @stride) }

inline fn Cursor.in_lap(self, lap: Int) -> u16 {
  claim result == @later(lap).word

  @word +% @stride *% u16.wrap(lap)
}

// Returns how many laps go by before it passes an end of the range. A long stride may take it round
// and into the range again, and the machine then finds that out in the usual way.
inline fn Cursor.laps_in(self, range: Range) -> Size {
  claim result <= memory_size
  claim every lap in 0..result { range.contains(@later(lap).word) }

  if not range.has(@word) { return 0 }
  if @stride == 0 { return memory_size }
  behind = @word -% range.low
  (room, step) = if @stride < 0x8000 {
    (u16(range.count - 1 - behind), @stride)
  } else {
    (behind, u16(0) -% @stride)
  }

  prove every lap in 0..Int(room / step) + 1 { range.contains(@later(lap).word) } by {
    prove step * lap <= room
  }

  Int(room / step) + 1
}

// `count` words from `low` on, which may wrap around.
data Range { low: u16, count: Size }

const every_word = Range { low: 0, count: memory_size }

inline fn Range.has(self, word: u16) -> Bool { word -% @low < @count }

inline fn Bound.at(self, registers: Registers) -> Range {
  claim every word: u16 { result.contains(word) == @holds(word, registers) }

  limit = @limit.at(registers)
  least: u16 = if @is_signed { 0x8000 } else { 0 }
  below = Int(limit -% least)
  match @relation {
    :equal => Range { low: limit, count: 1 }
    :unequal => Range { low: limit +% 1, count: memory_size - 1 }
    :less => Range { low: least, count: below }
    :at_least => Range { low: limit, count: memory_size - below }
    :greater => Range { low: limit +% 1, count: memory_size - below - 1 }
    :at_most => Range { low: least, count: below + 1 }
  }
}
