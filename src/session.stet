// Checks the user's commands and carries them out. It has no wording of its own, and gets each
// reply from messages.stet or views.stet.
import io
import ./assembler { Program }
import ./commands { Command }
import ./count { Count }
import ./debugger { Debugger }
import ./expression { Expression }
import ./image { Image }
import ./isa { instruction_size }
import ./machine { time_slice }
import ./messages
import ./motion { Motion }
import ./replies { Replies }
import ./stop { Stop }
import ./trigger { Trigger }
import ./views { Rows }
import ./watchpoints { Watchpoint }

// How many instructions before pc a plain `list` shows.
const context_rows = 3

pub type Session {
  image: Image,
  rows: Rows,
  debugger: Debugger,
  replies: Replies = Replies.new(),
  pub readonly has_quit: Bool = false,
}
  claim @debugger.target.machine.course.is_of(@image)

// A command that's refused has changed nothing.
pub data Refusal { message: Text }

// Nothing reads the replies any more, so the session can't go on.
pub data ReaderGone {}

pub fn Session.new(take program: Program) -> Session {
  Program { image, labels } = take program
  Session { debugger: Debugger.new(image), rows: Rows.new(labels, image.code_size), image }
}

// While the program runs, `is_interrupted` is asked now and then whether to stop it. The reply may
// be held back until `flush`.
pub fn Session.obey(edit self, line: [u8], is_interrupted: fn() -> Bool)
    fails Refusal | ReaderGone {
  text = line.utf8() else fail Refusal { message: messages.not_utf8 }
  parsed = commands.parse(text, @rows.labels) catch e { fail Refusal { message: e.message } }
  if parsed is some(command) { @perform(command, is_interrupted) }
  @expect_reader()
}

// Call this before waiting for input, printing anything else, or exiting.
pub fn Session.flush(edit self) fails ReaderGone {
  @replies.flush()
  @expect_reader()
}

// Writes the replies so far, and then the prompt.
pub fn Session.prompt(edit self, prompt: Str) fails ReaderGone {
  @replies.prompt(prompt)
  @expect_reader()
}

inline fn Session.expect_reader(self) fails ReaderGone {
  if not @replies.have_reader() { fail ReaderGone {} }
}

// Returns why some of the replies couldn't be written, as on a full disk.
pub fn Session.write_failure(self) -> io.Error? { @replies.failure }

fn Session.perform(edit self, command: Command, is_interrupted: fn() -> Bool) fails Refusal {
  match command {
    :set_breakpoint(place, trigger) => @set_breakpoint(@instruction_address(place), trigger)
    :remove_breakpoint(place) => @remove_breakpoint(@evaluate(place))
    :set_watchpoint(place, watchpoint) => @set_watchpoint(@evaluate(place), watchpoint)
    :remove_watchpoint(place) => @remove_watchpoint(@evaluate(place))
    :remove_all => @remove_all()
    :show_breaks => @replies.add(messages.breaks(@debugger, @rows.labels))
    :resume(motion, times) => @resume_and_report(motion, times, is_interrupted)
    :run_until(place) => @resume_and_report(:until(@instruction_address(place)), 1, is_interrupted)
    :restart => @restart()
    :show_registers => @show_registers()
    :show_memory(place, count) => @show_memory(@evaluate(place), count)
    :show_instructions(place, count) => @show_instructions(@listing_start(place), count)
    :show_calls(count) => @show_calls(count)
    :print(expression) => @replies.add(views.value(@evaluate(expression)))
    :help => @replies.add(commands.help())
    :quit => @has_quit = true
  }
}

fn Session.evaluate(self, expression: Expression) -> u16 fails Refusal {
  target = @debugger.target
  expression.evaluate(target.machine.state(), target.code) catch problem {
    fail Refusal { message: problem.message }
  }
}

fn Session.instruction_address(self, place: Expression) -> Int fails Refusal {
  address = @evaluate(place)
  if @debugger.target.code.starts_instruction(address) { return address }
  fail Refusal { message: messages.no_instruction(address) }
}

fn Session.listing_start(self, place: Expression?) -> Int fails Refusal {
  if place is some(given) { return @instruction_address(given) }
  max(@debugger.target.machine.pc - context_rows * instruction_size, 0)
}

fn Session.set_breakpoint(edit self, address: Int, trigger: Trigger) {
  replaces = @debugger.breakpoints.has(address)
  @debugger.set_breakpoint(address, trigger)
  @replies.add(messages.breakpoint_set(address, trigger, replaces, @rows.labels))
}

fn Session.remove_breakpoint(edit self, address: u16) fails Refusal {
  if not @debugger.breakpoints.has(address) {
    fail Refusal { message: messages.no_breakpoint(address, @rows.labels) }
  }

  @debugger.remove_breakpoint(address)
  @replies.add(messages.breakpoint_removed(address, @rows.labels))
}

fn Session.set_watchpoint(edit self, start: u16, watchpoint: Watchpoint) fails Refusal {
  if not @debugger.target.machine.is_data(start, watchpoint.size) {
    fail Refusal { message: messages.not_data(@image.code_size) }
  }

  replaces = @debugger.watchpoints.has(start)
  @debugger.set_watchpoint(start, watchpoint)
  @replies.add(messages.watchpoint_set(start, watchpoint, replaces, @rows.labels))
}

fn Session.remove_watchpoint(edit self, start: u16) fails Refusal {
  if not @debugger.watchpoints.has(start) {
    fail Refusal { message: messages.no_watchpoint(start, @rows.labels) }
  }

  @debugger.remove_watchpoint(start)
  @replies.add(messages.watchpoint_removed(start, @rows.labels))
}

fn Session.remove_all(edit self) {
  message = messages.all_removed(@debugger.breakpoints.count(), @debugger.watchpoints.count())
  @debugger.remove_all_breakpoints()
  @debugger.remove_all_watchpoints()
  @replies.add(message)
}

fn Session.restart(edit self) {
  @debugger.restart(@image)
  @show_position()
}

fn Session.resume(edit self, motion: Motion, times: Count, is_interrupted: fn() -> Bool) -> Stop
    fails Refusal {
  // However it stops, no output is left in the machine, and no line is left unfinished.
  claim if succeeds {
    @debugger.target.machine.is_drained() and not replies.is_unfinished(@replies.text())
  }

  if motion is :step_out and @debugger.target.machine.depth() == 0 {
    fail Refusal { message: messages.no_call }
  }

  before = @debugger.target.machine.executed
  stop = @debugger.repeat(motion, times, time_slice, output => {
    // This and the earlier replies should be seen even if the run never ends.
    @replies.add(output)
    @replies.flush()
    @replies.have_reader() and not is_interrupted()
  })

  @replies.add(@debugger.take_output())
  @replies.end_line()
  @replies.count_run(@debugger.target.machine.executed - before)
  stop
}

fn Session.resume_and_report(edit self, motion: Motion, times: Count, is_interrupted: fn() -> Bool)
    fails Refusal {
  stop = @resume(motion, times, is_interrupted)
  @replies.add_with((edit out) => messages.stop(edit out, stop, @debugger, @rows.labels))
  @show_position()
}

pub fn Session.show_position(edit self) {
  @replies.add_with((edit out) => views.position(edit out, @debugger.target, edit @rows))
}

fn Session.show_registers(edit self) {
  @replies.add_with((edit out) => views.registers(edit out, @debugger.target, edit @rows))
}

fn Session.show_memory(edit self, start: u16, count: Count) {
  @replies.add_with((edit out) => views.memory(edit out, @debugger.target, start, count))
}

fn Session.show_calls(edit self, count: Count) {
  @replies.add_with((edit out) => views.calls(edit out, @debugger.target, edit @rows, count))
}

fn Session.show_instructions(edit self, start: Size, count: Count) {
  @replies.add_with(
    (edit out) => views.instructions(edit out, @debugger.target, edit @rows, start, count)
  )
}
