import random
import scan
import ./assembler
import ./condition { Condition }
import ./expression
import ./groups { Group }
import ./labels { Labels }
import ./long_samples { long_source }
import ./model { Model }
import ./plain_debugger { PlainCondition, PlainDebugger, PlainTrigger, PlainWatchpoint }
import ./samples { image_with_group, image_with_loop, pick, random_image }
import ./tally

fn debug(source: Str) -> Debugger { Debugger.new(assembler.assemble(source).image) }

fn Debugger.go(edit self, motion: Motion) -> Stop { @repeat(motion, 1, 1000, _ => true) }

fn condition(source: Str) -> Condition {
  var input = scan.new(source)
  Condition.new(source, expression.read(edit input, Labels.new()))
}

const countdown = "mov r1, 3\nagain: sub r1, 1\nbne r1, r0, again\nhalt"

test "resuming runs the displaced instruction and plants the trap again" {
  var debugger = debug(countdown)
  debugger.set_breakpoint(4, Trigger {})
  for left in [3, 2, 1] {
    expect debugger.go(:proceed) == :breakpoint(:hit)
    expect debugger.target.machine.pc == 4 and debugger.target.machine.registers[1] == left
    expect debugger.target.code.bytes[4] == 0xcc
  }

  expect debugger.go(:proceed) == :halted
  expect debugger.go(:step) == :halted
}

test "a hit count lets the earlier hits pass" {
  var debugger = debug(countdown)
  debugger.set_breakpoint(4, Trigger { from_hit: 2 })
  expect debugger.go(:proceed) == :breakpoint(:hit) and debugger.target.machine.registers[1] == 2
  expect debugger.go(:proceed) == :breakpoint(:hit) and debugger.breakpoints.triggers[4].hits == 3
}

test "only the arrivals that meet the condition are hits" {
  var debugger = debug(countdown)
  debugger.set_breakpoint(4, Trigger { condition: condition("r1 & 1"), from_hit: 2 })
  expect debugger.go(:proceed) == :breakpoint(:hit) and debugger.target.machine.registers[1] == 1
  expect debugger.breakpoints.triggers[4].hits == 2
}

test "a condition that can't be worked out stops the program, and isn't a hit" {
  var debugger = debug(countdown)
  debugger.set_breakpoint(8, Trigger { condition: condition("6 / r1 == 1") })
  expect debugger.go(:proceed) == :breakpoint(:bad_condition(:division_by_zero))
  expect debugger.target.machine.registers[1] == 0 and debugger.breakpoints.triggers[8].hits == 0
  expect debugger.go(:proceed) == :halted
}

test "an instruction that jumps to itself hits its breakpoint each time" {
  var debugger = debug("spin: jmp spin")
  debugger.set_breakpoint(0, Trigger { from_hit: 5 })
  expect debugger.go(:proceed) == :breakpoint(:hit) and debugger.target.machine.executed == 4
}

test "starting counts one hit, even if the first instruction never runs" {
  var debugger = debug(each("halt", "div r1, 0"))
  debugger.set_breakpoint(0, Trigger { from_hit: 2 })
  for _ in 0..3 {
    expect debugger.go(each(:proceed, :step, :step_over)) is :halted | :faulted(_)
    expect debugger.breakpoints.triggers[0].hits == 1
  }
}

test "starting meets no breakpoint that was deleted before it, or set after it" {
  var debugger = debug("trap\nhalt")
  debugger.set_breakpoint(0, Trigger {})
  debugger.remove_breakpoint(0)
  expect debugger.go(:proceed) == :own_trap and debugger.target.machine.executed == 0
  debugger.set_breakpoint(0, Trigger {})
  expect debugger.go(:proceed) == :halted and debugger.breakpoints.triggers[0].hits == 0
}

test "a breakpoint that's passed counts one hit, whatever its instruction then does" {
  last = each("halt", "trap", "div r1, 0", "load r0, [sp-2]\nhalt", "ret")
  var debugger = debug("mov r1, 1\nmov r2, 2\n{last}")
  debugger.set_breakpoint(8, Trigger { from_hit: 5 })
  expect debugger.go(:proceed) is :halted | :own_trap | :faulted(_)
  expect debugger.breakpoints.triggers[8].hits == 1
}

test "a program's own trap stops it, and is passed on resuming" {
  var debugger = debug("putc 'a'\ntrap\nputc 'b'\nhalt")
  expect debugger.go(:proceed) == :own_trap and debugger.target.machine.pc == 4
  expect debugger.go(:proceed) == :halted and debugger.take_output() == "ab".bytes
}

test "a displaced instruction that faults leaves its trap planted" {
  var debugger = debug("div r1, 0")
  debugger.set_breakpoint(0, Trigger {})
  expect debugger.go(:proceed) == :breakpoint(:hit)
  expect debugger.go(:proceed) == :faulted(:division_by_zero)
  expect debugger.target.code.bytes[0] == 0xcc and debugger.target.byte_at(0) == 0x14
}

// Every level returns to `back`, at 24, from the call at 20.
const recursive = """
  mov r1, 4
  call down
  halt
  down: beq r1, r0, back
  sub r1, 1
  call down
  back: ret
  """

// Returns a debugger that's at the recursive call, two calls deep, with no breakpoints.
fn at_recursive_call() -> Debugger {
  var debugger = debug(recursive)
  debugger.set_breakpoint(20, Trigger { from_hit: 2 })
  expect debugger.go(:proceed) == :breakpoint(:hit) and debugger.place() == (20, 2)
  debugger.remove_breakpoint(20)
  debugger
}

fn Debugger.place(self) -> (Int, Int) { (@target.machine.pc, @target.machine.depth()) }

test "stepping over a recursive call stops in the frame where it began" {
  var debugger = at_recursive_call()
  expect debugger.go(:step_over) == :done and debugger.place() == (24, 2)
  expect debugger.target.code.bytes == assembler.assemble(recursive).image.code()
}

test "stepping out of a recursive call stops in its own caller" {
  var debugger = at_recursive_call()
  expect debugger.go(:step_out) == :done and debugger.place() == (24, 1)
  expect debugger.go(:step_out) == :done and debugger.place() == (8, 0)
}

test "a breakpoint that comes first ends a step, which isn't taken up again" {
  var debugger = at_recursive_call()
  debugger.set_breakpoint(12, Trigger {})
  expect debugger.go(each(:step_over, :step_out)) == :breakpoint(:hit)
    and debugger.place() == (12, 3)
  debugger.remove_breakpoint(12)
  expect debugger.go(:proceed) == :halted
}

test "a step counts the hits of a breakpoint at its return address, and leaves it planted" {
  var debugger = at_recursive_call()
  debugger.set_breakpoint(24, Trigger { from_hit: 5 })
  expect debugger.go(:step_over) == :done and debugger.place() == (24, 2)
  expect debugger.breakpoints.triggers[24].hits == 4
  expect debugger.go(:proceed) == :breakpoint(:hit) and debugger.place() == (24, 1)
}

test "running to an address stops at the first arrival, at whatever depth" {
  var debugger = at_recursive_call()
  expect debugger.go(:until(24)) == :done and debugger.place() == (24, 5)
  expect debugger.go(:until(24)) == :done and debugger.place() == (24, 4)
  expect debugger.go(:until(8)) == :done and debugger.place() == (8, 0)
  expect debugger.target.code.bytes == assembler.assemble(recursive).image.code()
}

test "running to where the program is goes once round, even at the start" {
  var debugger = debug("spin: jmp spin")
  for laps in 1..=2 {
    expect debugger.go(:until(0)) == :done and debugger.target.machine.executed == laps
  }
}

test "running to a breakpoint counts its hit, and leaves it planted" {
  var debugger = debug(countdown)
  debugger.set_breakpoint(4, Trigger { from_hit: 2 })
  expect debugger.go(:until(4)) == :done and debugger.breakpoints.triggers[4].hits == 1
  expect debugger.go(:until(4)) == :breakpoint(:hit) and debugger.breakpoints.triggers[4].hits == 2
  expect debugger.go(:proceed) == :breakpoint(:hit) and debugger.breakpoints.triggers[4].hits == 3
}

test "running to a write leaves it watched" {
  var debugger = debug("mov r1, 1\nagain: push r1\njmp again")
  debugger.set_watchpoint(0xfffc, Watchpoint { size: 2 })
  expect debugger.go(:until(4)) == :done and debugger.go(:step) == :done
  expect debugger.go(:proceed) == :watchpoint and debugger.target.machine.executed == 4
}

test "a run to an address that's interrupted is forgotten" {
  var debugger = debug(countdown)
  expect debugger.repeat(:until(12), 1, 2, _ => false) == :interrupted
  expect debugger.target.decoded.slots == debug(countdown).target.decoded.slots
  expect debugger.go(:proceed) == :halted
}

// A program can only keep running part of a group, and not come to a trap later in it, by branching
// away first. So that trap costs nothing if the part up to the branch is a group too.
test "a trap that isn't reached never splits the part of a group that runs" {
  for group in Group.all {
    recipe = groups.recipes[Int(group)]
    for i, step in recipe.steps[..recipe.size - 1] {
      if step.action is :branch | :signed | :stray | :strays | :jmpreg | :callreg {
        expect groups.recipes[Int(group.within(i + 1))].size == i + 1
      }
    }
  }
}

test "a call may be the last instruction" {
  var debugger = debug("jmp last\nleaf: ret\nlast: call leaf")
  expect debugger.go(:step_over) == :done and debugger.place() == (8, 0)
  expect debugger.go(:step_over) == :faulted(:end_of_code)
}

test "a repeated motion can be interrupted, even if each one is short" {
  var debugger = debug("spin: call leaf\njmp spin\nleaf: ret")
  expect debugger.repeat(each(:step, :step_over), Int.max_value(), 30, _ => false) == :interrupted
  expect debugger.target.machine.executed == 30
}

test "watching leaves the code's bytes alone, and the last watchpoint takes its traps with it" {
  var debugger = debug("top: store r1, [r2+100]\nadd r2, 2\nbne r2, r0, top\npush 1\nhalt")
  fresh = copy debugger.target
  debugger.set_watchpoint(50, Watchpoint { size: 2 })
  debugger.set_watchpoint(60, Watchpoint { size: 2 })
  expect debugger.target.code.bytes == fresh.code.bytes
  debugger.remove_watchpoint(50)
  expect debugger.target.decoded.slots != fresh.decoded.slots
  if each(true, false) { debugger.remove_watchpoint(60) } else { debugger.remove_all_watchpoints() }
  expect debugger.target.decoded.slots == fresh.decoded.slots
}

test "a write keeps the trap of a breakpoint or of the watchpoints when the other goes" {
  var debugger = debug("mov r1, 1\nmov r2, 2\npush 7\nhalt")
  debugger.set_breakpoint(8, Trigger {})
  debugger.set_watchpoint(0xfffe, Watchpoint { size: 2 })
  expected: Stop = each(:breakpoint(:hit), :watchpoint)
  if expected is :breakpoint(_) {
    debugger.remove_watchpoint(0xfffe)
  } else {
    debugger.remove_breakpoint(8)
  }

  expect debugger.go(:proceed) == expected
}

// Each lap changes one byte or both of the words at 101, 103, 105 and 107, for ever.
const churning = """
  top: add r1, 0x0080
  store r1, [101]
  store r1, [103]
  store r1, [105]
  store r1, [107]
  jmp top
  """

test "a watchpoint stops at just its hit number, even after several tallies of changes" {
  from_hit = each(1, 2) * tally.capacity + each(-1, 0, 1, 2)
  image = assembler.assemble(churning).image
  var debugger = Debugger.new(image), plain = PlainDebugger { model: Model.new(image) }
  for (start, size) in [(100, 20), (102, 2), (104, 1), (107, 300), (200, 2)] {
    debugger.set_watchpoint(start, Watchpoint { size, trigger: Trigger { from_hit } })
    plain.watchpoints[start] = PlainWatchpoint {
      size,
      trigger: PlainTrigger { condition: :absent, from_hit },
    }
  }

  // Each of the first four is removed once it has stopped the program.
  while plain.watchpoints.size > 1 {
    expect debugger.go(:proceed) == :watchpoint and plain.resume(:proceed, 2_000_000) == :watchpoint
    expect_same_alarms(debugger, plain)
    expect_same_watchpoints(debugger, plain)
    expect plain.model.matches(debugger.target.machine)
    for start, _ in plain.alarms {
      debugger.remove_watchpoint(start)
      plain.watchpoints.swap_remove(start)
    }
  }
}

// Returns the same hit number and condition for both debuggers.
fn random_trigger(edit rng: random.Rng) -> (Trigger, PlainTrigger) {
  from_hit = pick(edit rng, [1, 1, 2, 5, 1000, 1_000_000])
  kind = pick(edit rng, PlainCondition.all)
  parsed: Condition? = if kind is :absent { none } else { condition(kind.source) }
  (Trigger { condition: parsed, from_hit }, PlainTrigger { condition: kind, from_hit })
}

// Sets a watchpoint, or removes one.
fn watch_both(edit debugger: Debugger, edit plain: PlainDebugger, edit rng: random.Rng) {
  if rng.below(3) == 0 and not plain.watchpoints.is_empty() {
    start = pick(edit rng, plain.watchpoints.keys())
    plain.watchpoints.swap_remove(start)
    return debugger.remove_watchpoint(start)
  }

  start = max(plain.some_data_address(edit rng), plain.model.code_size)
  size = min(pick(edit rng, [1, 2, 2, 3, 40, 600, 0x10000]), 0x10000 - start)
  (trigger, plain_trigger) = random_trigger(edit rng)
  debugger.set_watchpoint(start, Watchpoint { size, trigger })
  plain.watchpoints[start] = PlainWatchpoint { size, trigger: plain_trigger }
}

fn expect_same_watchpoints(debugger: Debugger, plain: PlainDebugger) {
  expect debugger.watchpoints.starts() == plain.watchpoints.keys().sorted()
  for start, watchpoint in plain.watchpoints {
    expect debugger.watchpoints.at(start).trigger.hits == watchpoint.trigger.hits
  }
}

fn expect_same_alarms(debugger: Debugger, plain: PlainDebugger) {
  watchpoints = debugger.watchpoints
  expect watchpoints.alarms == plain.alarms
  expect watchpoints.cause?.by
    == if plain.alarms.is_empty() { none } else { plain.model.written?.by }
}

fn resume_both(edit debugger: Debugger, edit plain: PlainDebugger, edit rng: random.Rng) {
  destination = plain.some_destination(edit rng)
  motion: Motion = pick(edit rng, [:step, :step_over, :step_out, :proceed, :until(destination)])
  if motion is :step_out and plain.model.returns.is_empty() { return }
  time_slice = pick(edit rng, [1, 2, 3, 50, 50])
  slices = pick(edit rng, [1, 4, 20])
  var output = List<u8>(), pauses = 0
  stop = debugger.repeat(motion, 1, time_slice, printed => {
    output.extend(printed)
    pauses += 1
    pauses < slices
  })

  expect stop == plain.resume(motion, slices * time_slice)
  expect_same_alarms(debugger, plain)
  expect output + debugger.take_output() == replace(edit plain.model.output, [])
}

// A repeated motion does what that many single ones do.
fn repeat_both(edit debugger: Debugger, edit plain: PlainDebugger, edit rng: random.Rng) {
  motion: Motion = pick(edit rng, [:step, :step, :step_over, :step_over, :step_out])
  times = pick(edit rng, [1, 2, 7, 300])
  if motion is :step_out and plain.model.returns.size < times { return }
  time_slice = pick(edit rng, [1, 3, 100, 1000])
  var output = List<u8>(), pauses = 0
  stop = debugger.repeat(motion, times, time_slice, printed => {
    output.extend(printed)
    pauses += 1
    pauses * time_slice < 1000
  })

  // A call that never returns is interrupted, and the plain debugger then stops at the same count.
  ran = debugger.target.machine.executed - plain.model.executed
  expect (stop is :interrupted) == (pauses * time_slice >= 1000)
  expect stop == plain.repeat(motion, times, if stop is :interrupted { ran } else { ran + 1 })
  expect_same_alarms(debugger, plain)
  expect output + debugger.take_output() == replace(edit plain.model.output, [])
}

// Gives both debuggers the same random commands, and compares them after each.
fn expect_agreement(image: Image, edit rng: random.Rng) {
  // Watchpoints break up the groups and walks that write, so it's also tried with none.
  for is_watching in [false, true] { compare_commands(image, is_watching, edit rng) }
}

fn compare_commands(image: Image, is_watching: Bool, edit rng: random.Rng) {
  var debugger = Debugger.new(image), plain = PlainDebugger { model: Model.new(image) }
  for _ in 0..48 {
    if is_watching and rng.below(4) == 0 { watch_both(edit debugger, edit plain, edit rng) }
    address = 4 * rng.below(image.code_size / 4)
    match rng.below(12) {
      0 | 1 => {
        (trigger, plain_trigger) = random_trigger(edit rng)
        debugger.set_breakpoint(address, trigger)
        plain.breakpoints[address] = plain_trigger
      }
      2 => if plain.breakpoints.swap_remove(address) is not none {
        debugger.remove_breakpoint(address)
      }
      3..=5 => repeat_both(edit debugger, edit plain, edit rng)
      6 if rng.below(4) == 0 => {
        debugger.restart(image)
        plain.restart(image)
      }
      else => resume_both(edit debugger, edit plain, edit rng)
    }

    expect plain.model.matches(debugger.target.machine)
    expect debugger.breakpoints.count() == plain.breakpoints.size
    for at, breakpoint in plain.breakpoints {
      expect debugger.breakpoints.triggers[at].hits == breakpoint.hits
    }

    expect_same_watchpoints(debugger, plain)
    for at, byte in image.code() {
      expect debugger.target.byte_at(at) == byte
      expect debugger.target.code.bytes[at] == if plain.breakpoints.has(at) { 0xcc } else { byte }
    }
  }

  debugger.remove_all_breakpoints()
  expect debugger.target.code.bytes == image.code()
  debugger.remove_all_watchpoints()
  expect debugger.target.decoded.slots == Target.new(image).decoded.slots
}

test "traps stop a random program just where checking every instruction would" (seed: u32) {
  var rng = random.new(seed)
  for _ in 0..3 { expect_agreement(random_image(edit rng), edit rng) }
}

test "traps stop a program inside a group of instructions" (seed: u32) {
  var rng = random.new(seed)
  for _ in 0..3 {
    expect_agreement(
      image_with_group(edit rng, pick(edit rng, samples.instruction_groups)),
      edit rng,
    )
  }
}

test "traps stop a program inside a walk" (seed: u32) {
  var rng = random.new(seed)
  for _ in 0..3 { expect_agreement(image_with_loop(edit rng), edit rng) }
}

const fib_source: [u8] = embed "../examples/fib.s"

// Random programs seldom return from a recursion.
test "traps stop a recursive program just where checking every instruction would" (seed: u32) {
  var rng = random.new(seed)
  for source in [recursive, fib_source.utf8_lossy()] {
    expect_agreement(assembler.assemble(source).image, edit rng)
  }
}

test "traps stop a long program just where checking every instruction would" (seed: u32) {
  var rng = random.new(seed)
  expect_agreement(assembler.assemble(long_source(edit rng)).image, edit rng)
}
