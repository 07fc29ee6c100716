// Runs the real main on a simulated machine. The tests that do so are in end_to_end/, by subject.
import server/scenarios { CommandResult, run_command, write_file }

pub const fib_source: [u8] = embed "../examples/fib.s"

pub fn with_tool(scene: fn()) {
  scenarios.run(main, autostart: false, files: [("fib.s", fib_source)], scene)
}

// Runs a subcommand on a new machine, where the file p.s holds the program.
pub fn run_on(program: [u8], subcommand: Str, input: Str = "") -> CommandResult {
  var outcome = CommandResult {}
  with_tool(() => {
    write_file("p.s", program)
    outcome = run_command("{subcommand} p.s", input: input)
  })

  outcome
}

// Pipes the commands into the debugger. `program` is a file's contents, as source or as an image.
pub fn debug_with(program: [u8], commands: [Str]) -> CommandResult {
  run_on(program, "debug", commands.join("\n"))
}

// Checks a session, in which the lines that start with "> " are typed and the others are printed.
pub fn expect_session(program: [u8], transcript: Str) {
  lines = transcript.lines()
  typed = lines.filter_map(line => line.strip_prefix("> "))
  printed = lines.filter(line => not line.starts_with("> "))
  expect debug_with(program, typed) == CommandResult { stdout: printed.join("\n") + "\n" }
}

pub fn refused(exit_code: Int, message: Str) -> CommandResult {
  CommandResult { exit_code, stderr: "pipdb: {message}\n" }
}
