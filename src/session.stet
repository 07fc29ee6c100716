// Carries out the user's commands, and prints what happens.
import io
import ./assembler { Program }
import ./commands { Command }
import ./count { Count }
import ./debugger { Debugger }
import ./expression { Expression }
import ./image { Image }
import ./isa { instruction_size }
import ./machine { time_slice }
import ./motion { Motion }
import ./replies { Replies }
import ./stop { Stop }
import ./views { Rows }

// How many instructions before pc a plain `list` shows.
const context_rows = 3

pub type Session {
  image: Image,
  rows: Rows,
  debugger: Debugger,
  replies: Replies = Replies.new(),
  pub readonly has_quit: Bool = false,
}
  claim @debugger.target.machine.course.is_of(@image)

// A command that's refused has changed nothing.
pub data Refusal { message: Text }

// Nothing reads the replies any more, so the session can't go on.
pub data ReaderGone {}

pub fn Session.new(take program: Program) -> Session {
  Program { image, labels } = take program
  Session { debugger: Debugger.new(image), rows: Rows.new(labels, image.code_size), image }
}

// While the program runs, `is_interrupted` is asked now and then whether to stop it. The reply may
// be held back until `flush`.
pub fn Session.obey(edit self, line: [u8], is_interrupted: fn() -> Bool)
    fails Refusal | ReaderGone {
  text = line.utf8() else fail Refusal { message: "the line isn't UTF-8" }
  parsed = commands.parse(text, @rows.labels) catch e { fail Refusal { message: e.message } }
  if parsed is some(command) { @perform(command, is_interrupted) }
  @expect_reader()
}

// Call this before waiting for input, printing anything else, or exiting.
pub fn Session.flush(edit self) fails ReaderGone {
  @replies.flush()
  @expect_reader()
}

// Writes the replies so far, and then the prompt.
pub fn Session.prompt(edit self, prompt: Str) fails ReaderGone {
  @replies.prompt(prompt)
  @expect_reader()
}

inline fn Session.expect_reader(self) fails ReaderGone {
  if not @replies.have_reader() { fail ReaderGone {} }
}

// Returns why some of the replies couldn't be written, as on a full disk.
pub fn Session.write_failure(self) -> io.Error? { @replies.failure }

fn Session.perform(edit self, command: Command, is_interrupted: fn() -> Bool) fails Refusal {
  match command {
    :set_breakpoint(place, trigger) => {
      address = @instruction_address(place)
      verb = if @debugger.breakpoints.has(address) { "Replaced" } else { "Set" }
      @debugger.set_breakpoint(address, trigger)
      @replies.add("{verb} the breakpoint at {views.breakpoint(address, trigger, @rows.labels)}.\n")
    }
    :remove_breakpoint(place) => {
      address = @evaluate(place)
      name = @rows.labels.describe(address)
      if not @debugger.breakpoints.has(address) {
        fail Refusal { message: "there's no breakpoint at {name}" }
      }

      @debugger.remove_breakpoint(address)
      @replies.add("Removed the breakpoint at {name}.\n")
    }
    :set_watchpoint(place, watchpoint) => {
      start = @evaluate(place)
      if not @debugger.target.machine.is_data(start, watchpoint.size) {
        fail Refusal {
          message: "only the data can be watched, from 0x{@image.code_size.hex(4)} to 0xffff",
        }
      }

      verb = if @debugger.watchpoints.has(start) { "Replaced" } else { "Set" }
      @debugger.set_watchpoint(start, watchpoint)
      @replies.add(
        "{verb} the watchpoint at {views.watchpoint(start, watchpoint, @rows.labels)}.\n"
      )
    }
    :remove_watchpoint(place) => {
      start = @evaluate(place)
      name = @rows.labels.describe_data(start)
      if not @debugger.watchpoints.has(start) {
        fail Refusal { message: "no watchpoint starts at {name}" }
      }

      @debugger.remove_watchpoint(start)
      @replies.add("Removed the watchpoint at {name}.\n")
    }
    :remove_all => {
      breakpoints = @debugger.breakpoints.count().with_noun("breakpoint", "breakpoints")
      count = @debugger.watchpoints.count()
      watchpoints = if count == 0 {
        ""
      } else {
        " and {count.with_noun("watchpoint", "watchpoints")}"
      }

      @debugger.remove_all_breakpoints()
      @debugger.remove_all_watchpoints()
      @replies.add("Removed {breakpoints}{watchpoints}.\n")
    }
    :show_breakpoints => @replies.add(views.breaks(@debugger, @rows.labels))
    :resume(motion, times) => @resume_and_report(motion, times, is_interrupted)
    :run_until(place) => @resume_and_report(:until(@instruction_address(place)), 1, is_interrupted)
    :restart => {
      @debugger.restart(@image)
      @show_position()
    }
    :show_registers =>
      @replies.add_with((edit out) => views.registers(edit out, @debugger.target, edit @rows))
    :show_memory(place, count) => {
      start = @evaluate(place)
      @replies.add_with((edit out) => views.memory(edit out, @debugger.target, start, count))
    }
    :show_instructions(place, count) => {
      start = if place is some(given) {
        @instruction_address(given)
      } else {
        max(@debugger.target.machine.pc - context_rows * instruction_size, 0)
      }

      @show_instructions(start, count)
    }
    :show_calls(count) =>
      @replies.add_with((edit out) => views.calls(edit out, @debugger.target, edit @rows, count))
    :print(expression) => @replies.add(views.value(@evaluate(expression)))
    :help => @replies.add(commands.help())
    :quit => @has_quit = true
  }
}

fn Session.evaluate(self, expression: Expression) -> u16 fails Refusal {
  target = @debugger.target
  expression.evaluate(target.machine.state(), target.code) catch problem {
    fail Refusal { message: problem.message }
  }
}

fn Session.instruction_address(self, place: Expression) -> Int fails Refusal {
  address = @evaluate(place)
  if @debugger.target.code.starts_instruction(address) { return address }
  fail Refusal { message: "no instruction starts at 0x{address.hex(4)}" }
}

fn Session.resume(edit self, motion: Motion, times: Count, is_interrupted: fn() -> Bool) -> Stop
    fails Refusal {
  // However it stops, no output is left in the machine, and no line is left unfinished.
  claim if succeeds {
    @debugger.target.machine.is_drained() and not replies.is_unfinished(@replies.text())
  }

  if motion is :step_out and @debugger.target.machine.depth() == 0 {
    fail Refusal { message: "there's no call to step out of" }
  }

  before = @debugger.target.machine.executed
  stop = @debugger.repeat(motion, times, time_slice, output => {
    // This and the earlier replies should be seen even if the run never ends.
    @replies.add(output)
    @replies.flush()
    @replies.have_reader() and not is_interrupted()
  })

  @replies.add(@debugger.take_output())
  @replies.end_line()
  @replies.count_run(@debugger.target.machine.executed - before)
  stop
}

fn Session.resume_and_report(edit self, motion: Motion, times: Count, is_interrupted: fn() -> Bool)
    fails Refusal {
  stop = @resume(motion, times, is_interrupted)
  if @debugger.watchpoints.cause is some(write) {
    @replies.add(views.alarms(@debugger.watchpoints, @rows.labels))
    @replies.add(views.write(write, @debugger.target, @rows.labels))
  }

  @explain(stop)
  @show_position()
}

fn Session.explain(edit self, stop: Stop) {
  machine = @debugger.target.machine
  match stop {
    :done | :watchpoint => {}
    :breakpoint(:hit) => @replies.add_with((edit out) => {
      out.extend("Breakpoint, hit ")
      out.extend_number(@debugger.breakpoints.triggers[machine.pc].hits, 10)
      out.extend(".\n")
    })
    :breakpoint(:bad_condition(problem)) =>
      @replies.add("Breakpoint, whose condition failed: {problem.message}.\n")
    :own_trap => @replies.add("Stopped at the program's own trap.\n")
    :interrupted => @replies.add("Interrupted.\n")
    :halted =>
      @replies.add("Halted after {machine.executed.with_noun("instruction", "instructions")}.\n")
    :faulted(fault) => @replies.add("Fault: {fault.message()}.\n")
  }
}

// Shows the next instruction.
pub fn Session.show_position(edit self) {
  pc = @debugger.target.machine.pc
  if pc == @image.code_size {
    @replies.add("=>  {@rows.labels.describe(pc)}\n")
  } else {
    @show_instructions(pc, 1)
  }
}

fn Session.show_instructions(edit self, start: Size, count: Count) {
  @replies.add_with(
    (edit out) => views.instructions(edit out, @debugger.target, edit @rows, start, count)
  )
}
