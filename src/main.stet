// The command line: it loads a program, and passes it to the subcommand.
import cli
import io
import sockets
import system
import tasks
import ./assembler { Program }
import ./image
import ./job_control { Noflsh, NoflshSetting, share_terminal }
import ./labels { Labels }
import ./machine { time_slice }
import ./semantics
import ./session { ReaderGone, Refusal, Session }
import ./target { Target }

// A debugger for the Pip-16. Each FILE is an image or assembly source.
type Command =
  | debug(file: cli.File)             // debug a program, with commands from standard input
  | run(file: cli.File)               // run a program with no debugger
  | assemble(file: cli.File, Output)  // save a program as an image

data Output { out: cli.File }

Command is cli.Cli
Output is cli.Cli { out as "-o --out FILE" }

data Failure { exit_code: u8, message: Text }

fn load(file: cli.File) -> Program fails Failure {
  bytes = io.read(file.path()) catch e { fail Failure { exit_code: 2, message: e.unquoted() } }
  if image.is_image(bytes) {
    loaded = image.decode(bytes) catch damage {
      fail Failure { exit_code: 2, message: "{file.setting()}: {damage.message}" }
    }

    return Program { image: loaded, labels: Labels.new() }
  }

  source = bytes.utf8()
    else fail Failure { exit_code: 2, message: "{file.setting()}: not an image, nor UTF-8 source" }
  assembler.assemble(source) catch e {
    fail Failure { exit_code: 2, message: "{file.setting()}:{e.line}: {e.message}" }
  }
}

fn debug(take program: Program) fails Failure | ReaderGone {
  // Any other way of printing may end the debugger on the spot, or hide that its reader has gone.
  claim never uses Stdout except [io.write_stdout]

  if not Terminal.is_terminal(:input) { return follow_script(program) }

  // Ctrl-C stops the program that's being debugged, and never the debugger.
  with Noflsh = NoflshSetting.new() {
    sockets.receive_signals([:int], ctrl_c => share_terminal(() => converse(program, ctrl_c)))
  }
}

fn converse(program: Program, ctrl_c: sockets.SignalQueue) fails Failure | ReaderGone {
  var session = Session.new(program), input = io.stdin()
  session.prompt("Type help for the commands.\n")
  session.show_position()
  while not session.has_quit {
    session.prompt("(pipdb) ")
    line = read_line(edit input) else {
      session.prompt("\n")
      break
    }

    // A Ctrl-C at the prompt mustn't interrupt the next command.
    while ctrl_c.next(wait: 0s) is not none {}

    // This doesn't cover the prompt, where throwing input away is what erases a half-typed command.
    _kept = job_control.keep_output()
    session.obey(line, () => is_interrupted(ctrl_c)) catch Refusal(refusal) {
      io.print_error("error: {refusal.message}")
    }

    session.flush()
  }

  expect_written(session)
}

fn is_interrupted(ctrl_c: sockets.SignalQueue) -> Bool {
  _ = tasks.yield_now()  // Ctrl-Z is dealt with here, if the program prints nothing.
  if ctrl_c.next(wait: 0s) is none { return false }

  // The same Ctrl-C may be ending a reader such as tee. A reply that got in first would leave the
  // debugger waiting at a prompt that nobody sees.
  if not Terminal.is_terminal(:output) { _ = tasks.sleep(50ms) }
  true
}

fn expect_written(session: Session) fails Failure {
  if session.write_failure() is some(e) { fail Failure { exit_code: 101, message: e.unquoted() } }
}

fn follow_script(take program: Program) fails Failure | ReaderGone {
  var session = Session.new(program), input = io.stdin(), refusals = 0
  while not session.has_quit {
    if input.buffered().find('\n') is some(end) {
      // This is what `read_line` would return, without its copy.
      line = input.buffered()[..end]
      refusals += obey_script(edit session, line.strip_suffix("\r") else line)
      input.skip(end + 1)
    } else {
      // Whoever writes the script may wait for a reply before sending the next command.
      session.flush()
      refusals += obey_script(edit session, read_line(edit input) else break)
    }
  }

  session.flush()
  if refusals > 0 {
    fail Failure { exit_code: 1, message: "refused {refusals.with_noun("command", "commands")}" }
  }

  expect_written(session)
}

// Returns 1 if the command was refused, and otherwise 0.
fn obey_script(edit session: Session, line: [u8]) -> Int fails ReaderGone {
  session.obey(line, () => false) catch Refusal(refusal) {
    session.flush()
    io.print_error("error: {refusal.message}")
    return 1
  }

  0
}

fn read_line(edit input: io.Reader) -> List<u8>? fails Failure {
  input.read_line() catch e { fail Failure { exit_code: 2, message: e.unquoted() } }
}

spec fn written(calls: [CallOf<Stdout.write>]) -> [u8] { calls.flat_map(call => call.args.data) }

fn run(program: Program) fails Failure {
  // Whether it halts or faults, it has written all that the program prints, and nothing else.
  claim any run: semantics.Run, time: Int {
    run.is_of(program.image)
      and run.at(time).end(run.code) is not none
      and written(Stdout.write.calls) == run.at(time).printed
  }

  var target = Target.new(program.image)
  loop {
    invariant written(Stdout.write.calls) == target.machine.taken
    invariant target.machine.course.is_of(program.image)

    exit = target.run_alone(time_slice)
    Stdout.write(target.take_output())
    _ = Stdout.flush()  // The runtime reports lost output when the program exits.
    prove written(Stdout.write.calls) == target.machine.course.at(target.machine.executed).printed
    if exit is :halted { return }
    if exit is :faulted(fault) {
      place = program.labels.describe(target.machine.pc)
      fail Failure { exit_code: 1, message: "fault at {place}: {fault.message()}" }
    }
  }
}

fn save_image(file: cli.File, out: cli.File) fails Failure {
  program = load(file)
  {
    if io.is_same_file(file.path(), out.path()) {
      fail Failure { exit_code: 2, message: "the image would replace its own source" }
    }

    io.save(out.path(), program.image.encode())
  } catch io.Error(e) {
    fail Failure { exit_code: 3, message: e.unquoted() }
  }
}

fn main() -> u8 {
  command = cli.read<Command>("pipdb") catch e { return cli.report(e) }
  {
    match command {
      :debug(file) => debug(load(file))
      :run(file) => run(load(file))
      :assemble(file, output) => save_image(file, output.out)
    }
  } catch e {
    return match e {
      Failure(failure) =>
        io.report(failure.exit_code, "pipdb: {system.unquoted_line(failure.message)}")
      ReaderGone(_) => 141  // A shell gives this for any tool that a closed pipe has ended.
    }
  }

  0
}
