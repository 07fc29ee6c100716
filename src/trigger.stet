// A condition and a hit number, which decide when a breakpoint or a watchpoint stops the program.
import ./condition { Condition }
import ./count { Count }
import ./expression { Problem, View }
import ./machine { State }
import ./patched_code { PatchedCode }

// A breakpoint's trigger is visited at each arrival at its address, and a watchpoint's at each
// change to its bytes. A hit is a visit while the condition holds. The program stops at hit number
// `from_hit`, and at each later one.
pub data Trigger { condition: Condition? = none, from_hit: Count = 1, hits: Int = 0 }

// Why a trigger stops the program.
pub type Alarm = hit | bad_condition(Problem)

pub spec fn Trigger.is_hit(self, view: View) -> Bool {
  condition = @condition else return true
  condition.expression.value(view) is :word(word) and word != 0
}

// Why a visit stops the program, if it does, after `earlier` hits.
pub spec fn Trigger.alarm(self, view: View, earlier: Int) -> Alarm? {
  if @condition is some(condition) and condition.expression.value(view) is :failed(problem) {
    return :bad_condition(problem)
  }

  if @is_hit(view) and earlier + 1 >= @from_hit { :hit } else { none }
}

pub spec fn Trigger.is_with_hits(self, other: Trigger, hits: Int) -> Bool {
  identical(@condition, other.condition) and @from_hit == other.from_hit and @hits == hits
}

// Whether it's `before` with one visit counted.
pub spec fn Trigger.is_after(self, before: Trigger, view: View) -> Bool {
  @is_with_hits(before, before.hits + if before.is_hit(view) { 1 } else { 0 })
}

pub spec fn is_readable(state: State, code: PatchedCode) -> Bool {
  state.code_size == code.loaded.size and state.registers[0] == 0 and state.pc % 4 == 0
}

// A condition that can't be worked out stops the program, since skipping it could hide a hit.
pub fn Trigger.visit(edit self, state: State, code: PatchedCode) -> Alarm? {
  proved require is_readable(state, code)
  spec view = View.of(state, code.loaded)
  claim result == (old self).alarm(view, old @hits) and @is_after(old self, view)

  if @condition is some(condition) {
    holds = condition.holds(state, code) catch problem { return :bad_condition(problem) }
    if not holds { return none }
  }

  @hits += 1
  if @hits >= @from_hit { :hit } else { none }
}

// Does what `visit` would if that wouldn't stop the program. Otherwise it changes nothing, and
// returns false.
pub inline fn Trigger.try_to_pass(edit self, state: State, code: PatchedCode) -> Bool {
  proved require is_readable(state, code)
  spec view = View.of(state, code.loaded)
  claim result == ((old self).alarm(view, old @hits) is none)
  claim if result { @is_after(old self, view) } else { identical(self, old self) }

  if @condition is some(condition) {
    holds = condition.holds(state, code) catch _ { return false }
    if not holds { return true }
  }

  if @hits >= @from_hit - 1 { return false }
  @hits += 1
  true
}
