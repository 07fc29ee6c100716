// The two ways that the debugger takes commands: at a prompt, and from a piped script.
import io
import ./assembler { Program }
import ./ctrl_c { CtrlC }
import ./failure { Failure }
import ./job_control { Noflsh, NoflshSetting, share_terminal }
import ./session { ReaderGone, Refusal, Session }

pub fn converse(program: Program) fails Failure | ReaderGone {
  with Noflsh = NoflshSetting.new() {
    ctrl_c.catch_during(key => share_terminal(() => prompt_for_commands(program, key)))
  }
}

fn prompt_for_commands(program: Program, key: CtrlC) fails Failure | ReaderGone {
  var session = Session.new(program), input = io.stdin()
  session.prompt("Type help for the commands.\n")
  session.show_position()
  while not session.has_quit {
    session.prompt("(pipdb) ")
    line = read_line(edit input) else {
      session.prompt("\n")
      break
    }

    // A Ctrl-C at the prompt mustn't interrupt the next command.
    key.forget_presses()

    // This doesn't cover the prompt, where throwing input away is what erases a half-typed command.
    _kept = job_control.keep_output()
    session.obey(line, () => key.was_pressed()) catch Refusal(refusal) {
      io.print_error("error: {refusal.message}")
    }

    session.flush()
  }

  expect_written(session)
}

pub fn follow_script(take program: Program) fails Failure | ReaderGone {
  var session = Session.new(program), input = io.stdin(), refusals = 0
  while not session.has_quit {
    if input.buffered().find('\n') is some(end) {
      // This is what `read_line` would return, without its copy.
      line = input.buffered()[..end]
      refusals += obey_script(edit session, line.strip_suffix("\r") else line)
      input.skip(end + 1)
    } else {
      // Whoever writes the script may wait for a reply before sending the next command.
      session.flush()
      refusals += obey_script(edit session, read_line(edit input) else break)
    }
  }

  session.flush()
  if refusals > 0 {
    fail Failure { exit_code: 1, message: "refused {refusals.with_noun("command", "commands")}" }
  }

  expect_written(session)
}

// Returns 1 if the command was refused, and otherwise 0.
fn obey_script(edit session: Session, line: [u8]) -> Int fails ReaderGone {
  session.obey(line, () => false) catch Refusal(refusal) {
    session.flush()
    io.print_error("error: {refusal.message}")
    return 1
  }

  0
}

fn read_line(edit input: io.Reader) -> List<u8>? fails Failure {
  input.read_line() catch e { fail Failure { exit_code: 2, message: e.unquoted() } }
}

fn expect_written(session: Session) fails Failure {
  if session.write_failure() is some(e) { fail Failure { exit_code: 101, message: e.unquoted() } }
}
