// A debugger with no traps, which looks at its breakpoints after every instruction.
import ./debugger { Motion, Stop }
import ./image { Image }
import ./model { Model }

pub data PlainDebugger {
  model: Model,
  breakpoints: Map<Int, PlainBreakpoint> = Map(),
  has_started: Bool = false,
}

pub data PlainBreakpoint { condition: PlainCondition, from_hit: Int, hits: Int = 0 }

pub table PlainCondition | source: Str {
  absent                 | ""
  odd                    | "r1 & 1"
  nested                 | "depth > 1"
  sees_trap              | "byte[pc] == 0xcc"
  may_fail               | "5 / r2"
  in_range               | "r1 s> -3 && r1 s<= 40 || !r3"
  on_stack               | "byte[sp] > 2 && depth != 2"
}

// Returns none if it can't be worked out.
fn PlainCondition.holds(self, model: Model) -> Bool? {
  match self {
    :absent => true
    :odd => model.registers[1] % 2 == 1
    :nested => model.returns.size > 1
    :sees_trap => model.memory[model.pc] == 0xcc
    :may_fail => if model.registers[2] == 0 { none } else { model.registers[2] <= 5 }
    :in_range => model.registers[1] > 65533 or model.registers[1] <= 40 or model.registers[3] == 0
    :on_stack => model.memory[model.registers[15]] > 2 and model.returns.size != 2
  }
}

fn PlainDebugger.arrive(edit self) -> Stop? {
  if edit @breakpoints.get(@model.pc) is some(breakpoint) {
    is_hit = breakpoint.condition.holds(@model) else return :bad_condition(:division_by_zero)
    if is_hit { breakpoint.hits += 1 }
    if is_hit and breakpoint.hits >= breakpoint.from_hit { return :breakpoint }
  }

  if @model.memory[@model.pc] == 0xcc { :own_trap } else { none }
}

// Is interrupted after `limit` instructions.
pub fn PlainDebugger.resume(edit self, motion: Motion, limit: Int) -> Stop {
  was_started = replace(edit @has_started, true)
  if not was_started and @arrive() is some(stop) { return stop }
  depth = @model.returns.size
  for _ in 0..limit {
    match @model.step() {
      :halted => return :halted
      :faulted(fault) => return :faulted(fault)
      :moved => {}
    }

    if @model.pc == @model.code_size { return :faulted(:end_of_code) }
    if @arrive() is some(stop) { return stop }
    is_done = match motion {
      :step => true
      :step_over => @model.returns.size <= depth
      :step_out => @model.returns.size < depth
      :proceed => false
    }

    if is_done { return :done }
  }

  :interrupted
}

// Is interrupted after `limit` instructions in all.
pub fn PlainDebugger.repeat(edit self, motion: Motion, times: Int, limit: Int) -> Stop {
  end = @model.executed + limit
  for _ in 0..times {
    stop = @resume(motion, end - @model.executed)
    if stop is not :done { return stop }
  }

  :done
}

pub fn PlainDebugger.restart(edit self, image: Image) {
  @model = Model.new(image)
  @has_started = false
  for _, edit breakpoint in @breakpoints { breakpoint.hits = 0 }
}
