// The debugger's sentences, which say what a command has done, why it was refused, or why the
// program has stopped. Listings of the program's state are in views.stet.
import ./debugger { Debugger }
import ./isa { instruction_size }
import ./labels { Labels }
import ./stop { Stop }
import ./target { Target }
import ./trigger { Trigger }
import ./views
import ./watchpoints { Watchpoint, Watchpoints }
import ./writes { Write }

pub fn breakpoint_set(address: Int, trigger: Trigger, replaces: Bool, labels: Labels) -> Text {
  "{set_verb(replaces)} the breakpoint at {breakpoint(address, trigger, labels)}.\n"
}

pub fn watchpoint_set(start: Int, added: Watchpoint, replaces: Bool, labels: Labels) -> Text {
  "{set_verb(replaces)} the watchpoint at {watchpoint(start, added, labels)}.\n"
}

fn set_verb(replaces: Bool) -> Str {
  if replaces { "Replaced" } else { "Set" }
}

pub fn breakpoint_removed(address: Int, labels: Labels) -> Text {
  "Removed the breakpoint at {labels.describe(address)}.\n"
}

pub fn watchpoint_removed(start: Int, labels: Labels) -> Text {
  "Removed the watchpoint at {labels.describe_data(start)}.\n"
}

pub fn all_removed(breakpoints: Int, watchpoints: Int) -> Text {
  removed = "Removed {breakpoints.with_noun("breakpoint", "breakpoints")}"
  if watchpoints == 0 { return "{removed}.\n" }
  "{removed} and {watchpoints.with_noun("watchpoint", "watchpoints")}.\n"
}

// Lists the breakpoints, and then the watchpoints.
pub fn breaks(debugger: Debugger, labels: Labels) -> Text {
  var out = ""
  for address in debugger.breakpoints.triggers.keys().sorted() {
    found = debugger.breakpoints.triggers[address]
    out.add("{breakpoint(address, found, labels)}: {found.hits.with_noun("hit", "hits")}\n")
  }

  for start in debugger.watchpoints.starts() {
    found = debugger.watchpoints.at(start)
    hits = found.trigger.hits.with_noun("hit", "hits")
    out.add("watch {watchpoint(start, found, labels)}: {hits}\n")
  }

  if out.is_empty() { "No breakpoints.\n" } else { out }
}

fn breakpoint(address: Int, trigger: Trigger, labels: Labels) -> Text {
  labels.describe(address) + clauses(trigger)
}

fn watchpoint(start: Int, watchpoint: Watchpoint, labels: Labels) -> Text {
  size = watchpoint.size.with_noun("byte", "bytes")
  "{labels.describe_data(start)} ({size}){clauses(watchpoint.trigger)}"
}

fn clauses(trigger: Trigger) -> Text {
  var out = ""
  if trigger.from_hit > 1 { out.add(" from hit {trigger.from_hit}") }
  if trigger.condition is some(condition) { out.add(" if {condition.source}") }
  out
}

// Says why the program has stopped, unless it's just that the motion is done. A script may stop it
// at a breakpoint many thousands of times, so that allocates nothing.
pub inline fn stop(edit out: List<u8>, reason: Stop, debugger: Debugger, labels: Labels) {
  if debugger.watchpoints.cause is some(cause) {
    out.extend(alarms(debugger.watchpoints, labels))
    out.extend(write(cause, debugger.target, labels))
  }

  machine = debugger.target.machine
  match reason {
    :done | :watchpoint => {}
    :breakpoint(:hit) => {
      out.extend("Breakpoint, hit ")
      out.extend_number(debugger.breakpoints.triggers[machine.pc].hits, 10)
      out.extend(".\n")
    }
    :breakpoint(:bad_condition(problem)) =>
      out.extend("Breakpoint, whose condition failed: {problem.message}.\n")
    :own_trap => out.extend("Stopped at the program's own trap.\n")
    :interrupted => out.extend("Interrupted.\n")
    :halted =>
      out.extend("Halted after {machine.executed.with_noun("instruction", "instructions")}.\n")
    :faulted(fault) => out.extend("Fault: {fault.message()}.\n")
  }
}

// Has a line for each watchpoint that has stopped the program.
fn alarms(watchpoints: Watchpoints, labels: Labels) -> Text {
  var out = ""
  for start in watchpoints.alarms.keys().sorted() {
    reason = if watchpoints.alarms[start] is :bad_condition(problem) {
      "whose condition failed: {problem.message}"
    } else {
      "hit {watchpoints.at(start).trigger.hits}"
    }

    out.add("Watchpoint at {labels.describe_data(start)}, {reason}.\n")
  }

  out
}

// Describes the write that the program has just made.
fn write(write: Write, target: Target, labels: Labels) -> Text {
  unit = if write.is_word { "word" } else { "byte" }
  place = labels.describe_data(write.address)
  after = write.value_in(target.machine.memory.value)
  instruction = views.disassembly(target.bytes_at(write.by, instruction_size), labels)
  "The {unit} at {place} went from {write.before} to {after}.\n"
    + "Written by {labels.describe(write.by)}: {instruction}\n"
}

// The rest are the reasons to refuse a command. Each is printed after "error: ".

pub const not_utf8 = "the line isn't UTF-8"
pub const no_call = "there's no call to step out of"

pub fn no_instruction(address: Int) -> Text { "no instruction starts at 0x{address.hex(4)}" }

pub fn no_breakpoint(address: Int, labels: Labels) -> Text {
  "there's no breakpoint at {labels.describe(address)}"
}

pub fn no_watchpoint(start: Int, labels: Labels) -> Text {
  "no watchpoint starts at {labels.describe_data(start)}"
}

pub fn not_data(code_size: Int) -> Text {
  "only the data can be watched, from 0x{code_size.hex(4)} to 0xffff"
}
