// The command line: it loads a program, and passes it to the subcommand.
import cli
import io
import system
import ./assembler { Program }
import ./command_loops { converse, follow_script }
import ./failure { Failure }
import ./image
import ./labels { Labels }
import ./machine { time_slice }
import ./semantics
import ./session { ReaderGone }
import ./target { Target }

// A debugger for the Pip-16. Each FILE is an image or assembly source.
type Command =
  | debug(file: cli.File)             // debug a program, with commands from standard input
  | run(file: cli.File)               // run a program with no debugger
  | assemble(file: cli.File, Output)  // save a program as an image

data Output { out: cli.File }

Command is cli.Cli
Output is cli.Cli { out as "-o --out FILE" }

fn load(file: cli.File) -> Program fails Failure {
  bytes = io.read(file.path()) catch e { fail Failure { exit_code: 2, message: e.unquoted() } }
  if image.is_image(bytes) {
    loaded = image.decode(bytes) catch damage {
      fail Failure { exit_code: 2, message: "{file.setting()}: {damage.message}" }
    }

    return Program { image: loaded, labels: Labels.new() }
  }

  source = bytes.utf8()
    else fail Failure { exit_code: 2, message: "{file.setting()}: not an image, nor UTF-8 source" }
  assembler.assemble(source) catch e {
    fail Failure { exit_code: 2, message: "{file.setting()}:{e.line}: {e.message}" }
  }
}

fn debug(take program: Program) fails Failure | ReaderGone {
  // Any other way of printing may end the debugger on the spot, or hide that its reader has gone.
  claim never uses Stdout except [io.write_stdout]

  if Terminal.is_terminal(:input) { converse(program) } else { follow_script(program) }
}

spec fn written(calls: [CallOf<Stdout.write>]) -> [u8] { calls.flat_map(call => call.args.data) }

fn run(program: Program) fails Failure {
  // Whether it halts or faults, it has written all that the program prints, and nothing else.
  claim any run: semantics.Run, time: Int {
    run.is_of(program.image)
      and run.at(time).end(run.code) is not none
      and written(Stdout.write.calls) == run.at(time).printed
  }

  var target = Target.new(program.image)
  loop {
    // All that's been taken from the machine has been written, and it's still running this program.
    invariant written(Stdout.write.calls) == target.machine.taken
    invariant target.machine.course.is_of(program.image)

    exit = target.run_alone(time_slice)
    Stdout.write(target.take_output())
    _ = Stdout.flush()  // The runtime reports lost output when the program exits.
    prove written(Stdout.write.calls) == target.machine.course.at(target.machine.executed).printed
    if exit is :halted { return }
    if exit is :faulted(fault) {
      place = program.labels.describe(target.machine.pc)
      fail Failure { exit_code: 1, message: "fault at {place}: {fault.message()}" }
    }
  }
}

fn save_image(file: cli.File, out: cli.File) fails Failure {
  program = load(file)
  {
    if io.is_same_file(file.path(), out.path()) {
      fail Failure { exit_code: 2, message: "the image would replace its own source" }
    }

    io.save(out.path(), program.image.encode())
  } catch io.Error(e) {
    fail Failure { exit_code: 3, message: e.unquoted() }
  }
}

fn main() -> u8 {
  command = cli.read<Command>("pipdb") catch e { return cli.report(e) }
  {
    match command {
      :debug(file) => debug(load(file))
      :run(file) => run(load(file))
      :assemble(file, output) => save_image(file, output.out)
    }
  } catch e {
    return match e {
      Failure(failure) =>
        io.report(failure.exit_code, "pipdb: {system.unquoted_line(failure.message)}")
      ReaderGone(_) => 141  // A shell gives this for any tool that a closed pipe has ended.
    }
  }

  0
}
