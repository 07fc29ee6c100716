// Makes up random scripts, and works out the replies to them with the plain debugger.
import random
import ./assembler { Program }
import ./isa
import ./model { Model, Written }
import ./motion { Motion }
import ./plain_debugger { PlainCondition, PlainDebugger, PlainTrigger, PlainWatchpoint }
import ./plain_views
import ./samples { pick }
import ./stop { Stop }
import ./views

// A command that would run more instructions than this is left out, since it may never end.
const longest_run = 5000

pub data Transcript { typed: Text = "", printed: Text = "", refusals: List<Text> = [] }

data PlainSession { program: Program, debugger: PlainDebugger, transcript: Transcript }

pub fn random_transcript(edit rng: random.Rng, program: Program) -> Transcript {
  debugger = PlainDebugger { model: Model.new(program.image) }
  var session = PlainSession { program, debugger, transcript: Transcript {} }
  for turn in 0..240 {
    // Watchpoints break up the groups and walks that write, so the first half has none.
    if turn >= 120 and rng.below(4) == 0 { session.watch(edit rng) }
    match rng.below(3) {
      0 => session.change_something(edit rng)
      1 => session.resume(edit rng)
      else => session.look(edit rng)
    }
  }

  session.transcript
}

fn PlainSession.answer(edit self, command: Str, reply: Str) {
  @transcript.typed.add("{command}\n")
  @transcript.printed.add(reply)
}

fn PlainSession.refuse(edit self, command: Str, message: Str) {
  @answer(command, "")
  @transcript.refusals.push(message)
}

// Returns an address that's often near pc or has a breakpoint, and now and then isn't in the code.
fn PlainSession.some_address(self, edit rng: random.Rng) -> Int {
  model = @debugger.model
  match rng.below(10) {
    0 => pick(edit rng, [model.pc + 1, model.code_size, 0xffff])
    1..=3 if not @debugger.breakpoints.is_empty() => pick(edit rng, @debugger.breakpoints.keys())
    4 | 5 => 4 * rng.below(model.code_size / 4)
    6 if model.returns.last() is some(address) => address
    else => (model.pc + 4 * rng.below(20)) % model.code_size
  }
}

// Returns whether it refused the command.
fn PlainSession.refuse_outside_code(edit self, command: Str, address: Int) -> Bool {
  if address % 4 == 0 and address < @debugger.model.code_size { return false }
  @refuse(command, "no instruction starts at 0x{address.hex(4)}")
  true
}

fn PlainSession.change_something(edit self, edit rng: random.Rng) {
  address = @some_address(edit rng)
  place = @program.labels.describe(address)
  match rng.below(16) {
    0 => {
      count = @debugger.breakpoints.size
      watched = @debugger.watchpoints.size
      others = if watched > 0 {
        " and {watched.with_noun("watchpoint", "watchpoints")}"
      } else {
        ""
      }

      @debugger.breakpoints.clear()
      @debugger.watchpoints.clear()
      @answer("clear", "Removed {count.with_noun("breakpoint", "breakpoints")}{others}.\n")
    }
    1 | 2 => {
      @debugger.restart(@program.image)
      @answer("restart", @position())
    }
    3..=7 => if @debugger.breakpoints.swap_remove(address) is none {
      @refuse("delete {address}", "there's no breakpoint at {place}")
    } else {
      @answer("delete {address}", "Removed the breakpoint at {place}.\n")
    }
    else => {
      condition = pick(edit rng, PlainCondition.all)
      from_hit = pick(edit rng, [1, 1, 2, 5, 30, 1000])
      @set_breakpoint(address, PlainTrigger { condition, from_hit })
    }
  }
}

fn PlainSession.set_breakpoint(edit self, address: Int, breakpoint: PlainTrigger) {
  command = "break {address} hit {breakpoint.from_hit}{if_clause(breakpoint.condition)}"
  if @refuse_outside_code(command, address) { return }
  verb = if @debugger.breakpoints.put(address, breakpoint) is none { "Set" } else { "Replaced" }
  @answer(command, "{verb} the breakpoint at {@describe_breakpoint(address)}.\n")
}

// Sets a watchpoint, or removes one.
fn PlainSession.watch(edit self, edit rng: random.Rng) {
  start = @debugger.some_data_address(edit rng)
  if rng.below(3) == 0 {
    if @debugger.watchpoints.swap_remove(start) is none {
      return @refuse("unwatch {start}", "no watchpoint starts at {@data_place(start)}")
    }

    return @answer("unwatch {start}", "Removed the watchpoint at {@data_place(start)}.\n")
  }

  size = pick(edit rng, [1, 2, 2, 3, 40, 600, 0x10000 - start])
  condition = pick(edit rng, PlainCondition.all)
  from_hit = pick(edit rng, [1, 1, 2, 5, 30, 1000, 1_000_000])
  command = "watch {start} {size} hit {from_hit}{if_clause(condition)}"
  code_size = @debugger.model.code_size
  if start < code_size or start + size > 0x10000 {
    return @refuse(command, "only the data can be watched, from 0x{code_size.hex(4)} to 0xffff")
  }

  watchpoint = PlainWatchpoint { size, trigger: PlainTrigger { condition, from_hit } }
  verb = if @debugger.watchpoints.put(start, watchpoint) is none { "Set" } else { "Replaced" }
  @answer(command, "{verb} the watchpoint at {@describe_watchpoint(start)}.\n")
}

fn PlainSession.data_place(self, address: Int) -> Text {
  if address >= @program.image.bytes.size { return "0x{address.hex(4)}" }
  @program.labels.describe(address)
}

fn PlainSession.describe_watchpoint(self, start: Int) -> Text {
  PlainWatchpoint { size, trigger } = @debugger.watchpoints[start]
  from = if trigger.from_hit == 1 { "" } else { " from hit {trigger.from_hit}" }
  "{@data_place(start)} ({size.with_noun("byte", "bytes")}){from}{if_clause(trigger.condition)}"
}

fn if_clause(condition: PlainCondition) -> Text {
  if condition is :absent { "" } else { " if {condition.source}" }
}

fn PlainSession.describe_breakpoint(self, address: Int) -> Text {
  breakpoint = @debugger.breakpoints[address]
  from = if breakpoint.from_hit == 1 { "" } else { " from hit {breakpoint.from_hit}" }
  "{@program.labels.describe(address)}{from}{if_clause(breakpoint.condition)}"
}

fn PlainSession.resume(edit self, edit rng: random.Rng) {
  count = pick(edit rng, [2, 3, 10, 70, 2000])
  address = if rng.below(3) == 0 {
    @some_address(edit rng)
  } else {
    @debugger.some_destination(edit rng)
  }

  (command, motion, times): (Text, Motion, Int) = match rng.below(7) {
    0 => ("continue", :proceed, 1)
    1 => ("finish", :step_out, 1)
    2 => ("step", :step, 1)
    3 => ("next", :step_over, 1)
    4 => ("step {count}", :step, count)
    5 => ("until {address}", :until(address), 1)
    else => ("next {count}", :step_over, count)
  }

  if motion is :step_out and @debugger.model.returns.is_empty() {
    return @refuse(command, "there's no call to step out of")
  }

  if motion is :until(_) and @refuse_outside_code(command, address) { return }
  var tried = copy @debugger
  stop = tried.repeat(motion, times, longest_run)
  if stop is :interrupted or not tried.model.output.is_ascii() { return }
  var output = replace(edit tried.model.output, []).utf8_lossy()
  if not (output.is_empty() or output.ends_with("\n")) { output.add("\n") }
  @debugger = tried
  @answer(command, "{output}{@alarms()}{@explanation(stop)}{@position()}")
}

fn PlainSession.alarms(self) -> Text {
  if @debugger.alarms.is_empty() { return "" }
  lines = @debugger.alarms.keys().sorted().map(start => {
    if @debugger.alarms[start] is :hit {
      "Watchpoint at {@data_place(start)}, hit {@debugger.watchpoints[start].trigger.hits}.\n"
    } else {
      "Watchpoint at {@data_place(start)}, whose condition failed: division by zero.\n"
    }
  })

  memory = @debugger.model.memory
  Written { by, address, before } = @debugger.model.written else panic("a write raised the alarms")
  after = memory[address..address + before.size]
  unit = if before.size == 2 { "word" } else { "byte" }
  instruction = isa.decode(memory[by..by + 4]) else panic("it has just run")
  lines.join("")
    + "The {unit} at {@data_place(address)} went from {number(before)} to {number(after)}.\n"
    + "Written by {@program.labels.describe(by)}: {views.assembly(instruction, @program.labels)}\n"
}

fn number(bytes: [u8]) -> Int { bytes[0] + 256 * Int(bytes.get(1) else 0) }

fn PlainSession.explanation(self, stop: Stop) -> Text {
  model = @debugger.model
  match stop {
    :done | :watchpoint => ""
    :breakpoint(:hit) => "Breakpoint, hit {@debugger.breakpoints[model.pc].hits}.\n"
    :breakpoint(:bad_condition(_)) => "Breakpoint, whose condition failed: division by zero.\n"
    :own_trap => "Stopped at the program's own trap.\n"
    :interrupted => "Interrupted.\n"
    :halted => "Halted after {model.executed.with_noun("instruction", "instructions")}.\n"
    :faulted(fault) => "Fault: {fault.message()}.\n"
  }
}

fn PlainSession.position(self) -> Text {
  pc = @debugger.model.pc
  if pc == @debugger.model.code_size { return "=>  {@program.labels.describe(pc)}\n" }
  plain_views.instructions(@debugger, @program.labels, pc, 1)
}

fn PlainSession.look(edit self, edit rng: random.Rng) {
  address = @some_address(edit rng)
  count = 1 + rng.below(20)
  match rng.below(7) {
    0 => @answer("regs", plain_views.registers(@debugger.model, @program.labels))
    1 => @answer("calls {count}", plain_views.calls(@debugger.model, @program.labels, count))
    2 => @answer("mem {address} {count}", plain_views.memory(@debugger.model, u16(address), count))
    3 => @list("list {address} {count}", address, count)
    4 => @list("list", max(@debugger.model.pc - 12, 0), 10)
    5 => {
      byte = @debugger.model.memory[address]
      @answer("print byte[{address}]", "{byte} (0x{byte.hex(4)})\n")
    }
    else => @answer("breaks", @breakpoint_list())
  }
}

fn PlainSession.list(edit self, command: Str, address: Int, count: Int) {
  if @refuse_outside_code(command, address) { return }
  @answer(command, plain_views.instructions(@debugger, @program.labels, address, count))
}

fn PlainSession.breakpoint_list(self) -> Text {
  if @debugger.breakpoints.is_empty() and @debugger.watchpoints.is_empty() {
    return "No breakpoints.\n"
  }

  lines = @debugger.breakpoints.keys().sorted().map(at => {
    "{@describe_breakpoint(at)}: {@debugger.breakpoints[at].hits.with_noun("hit", "hits")}\n"
  })

  others = @debugger.watchpoints.keys().sorted().map(start => {
    hits = @debugger.watchpoints[start].trigger.hits
    "watch {@describe_watchpoint(start)}: {hits.with_noun("hit", "hits")}\n"
  })

  lines.join("") + others.join("")
}
