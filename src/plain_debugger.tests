// A debugger with no traps, which looks at its breakpoints and watchpoints after every instruction.
import random
import ./image { Image }
import ./model { Model }
import ./motion { Motion }
import ./samples { pick }
import ./stop { Stop }
import ./trigger { Alarm }

pub data PlainDebugger {
  model: Model,
  breakpoints: Map<Int, PlainTrigger> = Map(),
  watchpoints: Map<Int, PlainWatchpoint> = Map(),
  alarms: Map<Int, Alarm> = Map(),
  has_started: Bool = false,
}

pub data PlainWatchpoint { size: Int, trigger: PlainTrigger }

pub data PlainTrigger { condition: PlainCondition, from_hit: Int, hits: Int = 0 }

pub table PlainCondition | source: Str {
  absent                 | ""
  odd                    | "r1 & 1"
  nested                 | "depth > 1"
  sees_trap              | "byte[pc] == 0xcc"
  may_fail               | "5 / r2"
  in_range               | "r1 s> -3 && r1 s<= 40 || !r3"
  on_stack               | "byte[sp] > 2 && depth != 2"
}

// Returns none if it can't be worked out.
fn PlainCondition.holds(self, model: Model) -> Bool? {
  match self {
    :absent => true
    :odd => model.registers[1] % 2 == 1
    :nested => model.returns.size > 1
    :sees_trap => model.memory[model.pc] == 0xcc
    :may_fail => if model.registers[2] == 0 { none } else { model.registers[2] <= 5 }
    :in_range => model.registers[1] > 65533 or model.registers[1] <= 40 or model.registers[3] == 0
    :on_stack => model.memory[model.registers[15]] > 2 and model.returns.size != 2
  }
}

fn PlainTrigger.count(edit self, model: Model) -> Alarm? {
  is_hit = @condition.holds(model) else return :bad_condition(:division_by_zero)
  if is_hit { @hits += 1 }
  if is_hit and @hits >= @from_hit { :hit } else { none }
}

fn PlainDebugger.arrive(edit self) -> Stop? {
  if edit @breakpoints.get(@model.pc) is some(breakpoint) {
    if breakpoint.count(@model) is some(alarm) { return :breakpoint(alarm) }
  }

  if @model.memory[@model.pc] == 0xcc { :own_trap } else { none }
}

fn PlainDebugger.count_changes(edit self) {
  written = @model.written else return
  for start, edit watchpoint in @watchpoints {
    var is_changed = false
    for i, byte in written.before {
      address = written.address + i
      if start <= address < start + watchpoint.size and @model.memory[address] != byte {
        is_changed = true
      }
    }

    if is_changed and watchpoint.trigger.count(@model) is some(alarm) { @alarms[start] = alarm }
  }
}

// Is interrupted after `limit` instructions.
pub fn PlainDebugger.resume(edit self, motion: Motion, limit: Int) -> Stop {
  @alarms.clear()
  was_started = replace(edit @has_started, true)
  if not was_started and @arrive() is some(stop) { return stop }
  depth = @model.returns.size
  for _ in 0..limit {
    match @model.step() {
      :halted => return :halted
      :faulted(fault) => return :faulted(fault)
      :moved => {}
    }

    @count_changes()
    if @model.pc == @model.code_size { return :faulted(:end_of_code) }
    if @arrive() is some(stop) { return stop }
    if not @alarms.is_empty() { return :watchpoint }
    is_done = match motion {
      :step => true
      :step_over => @model.returns.size <= depth
      :step_out => @model.returns.size < depth
      :proceed => false
      :until(address) => @model.pc == address
    }

    if is_done { return :done }
  }

  :interrupted
}

// Is interrupted after `limit` instructions in all.
pub fn PlainDebugger.repeat(edit self, motion: Motion, times: Int, limit: Int) -> Stop {
  end = @model.executed + limit
  for _ in 0..times {
    stop = @resume(motion, end - @model.executed)
    if stop is not :done { return stop }
  }

  :done
}

pub fn PlainDebugger.restart(edit self, image: Image) {
  @model = Model.new(image)
  @has_started = false
  for _, edit breakpoint in @breakpoints { breakpoint.hits = 0 }
  for _, edit watchpoint in @watchpoints { watchpoint.trigger.hits = 0 }
}

// Returns the address of an instruction, which the program is likely to come to soon.
pub fn PlainDebugger.some_destination(self, edit rng: random.Rng) -> Int {
  var ahead = copy @model
  for _ in 0..pick(edit rng, [0, 1, 2, 5, 30, 200]) { _ = ahead.step() }
  (ahead.pc + 4 * pick(edit rng, [0, 0, 0, 1, 2, rng.below(100)])) % @model.code_size
}

// Returns an address that the program is likely to write to, or one near it.
pub fn PlainDebugger.some_data_address(self, edit rng: random.Rng) -> Int {
  var ahead = copy @model, places = @watchpoints.keys()
  places.extend([@model.code_size, 0xfffe])
  for _ in 0..100 {
    if ahead.step() is :moved and ahead.written is some(written) { places.push(written.address) }
  }

  (pick(edit rng, places) + pick(edit rng, [0, 0, 0, 1, 2, -1, -2, -300])).clamp(0, 0xffff)
}
