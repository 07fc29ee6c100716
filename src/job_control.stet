// At Ctrl-C or Ctrl-Z, a terminal throws away what has been written to it and isn't shown yet, and
// what has been typed ahead. Its `noflsh` setting turns that off. This module has it set while a
// command runs, but never while the shell has the terminal.
import exec
import net
import sockets
import tasks
import unix

// A shell sends no signal when it brings a running job to the foreground, so that's looked for.
const foreground_check = 1ms

pub shared port Noflsh = NoflshSetting { want, forgo, apply, put_back, is_in_background }

pub type NoflshSetting {
  terminal: net.ConnId?,
  is_wanted: Bool = false,
  // Whether it was the debugger that turned it on, and not the user.
  is_ours: Bool = false,
}

pub fn NoflshSetting.new() -> NoflshSetting {
  :ok(terminal) = Exec.standard_stream(:input) else return NoflshSetting { terminal: none }
  NoflshSetting { terminal }
}

fn NoflshSetting.want(edit self) {
  @is_wanted = true
  @apply()
}

fn NoflshSetting.forgo(edit self) {
  @is_wanted = false

  // The prompt needs the terminal. In the background, this call stops the job until `fg`.
  if @is_in_background() and @terminal is some(terminal) {
    _ = Exec.control_line(terminal, :finish_sending)
  }

  @put_back()
}

fn NoflshSetting.apply(edit self) {
  if @is_wanted and not @is_in_background() and @change_to(true) { @is_ours = true }
}

fn NoflshSetting.put_back(edit self) {
  if @is_ours { _ = @change_to(false) }
  @is_ours = false
}

// Returns whether that changed it. The other settings are read afresh each time, since the user may
// have changed them while the debugger was suspended.
fn NoflshSetting.change_to(self, is_on: Bool) -> Bool {
  terminal = @terminal else return false
  :ok(found) = Exec.modes(terminal) else return false
  if found.has(:noflsh) == is_on { return false }
  var modes = copy found
  modes.set([:noflsh], is_on)
  Exec.set_modes(terminal, modes) is :done
}

// A job that changes the terminal's settings from the background is stopped until it's brought
// back.
fn NoflshSetting.is_in_background(self) -> Bool {
  @terminal is some(terminal)
    and Exec.foreground(terminal) is :ok(group)
    and group != unix.Process.identity().process_group
}

// The terminal throws nothing away until this is dropped.
pub unique type KeptOutput {} cleanup Noflsh.forgo()

pub fn keep_output() -> KeptOutput {
  Noflsh.want()
  KeptOutput {}
}

// Runs `work`, and deals with Ctrl-Z and with being resumed whenever that waits or yields.
pub fn share_terminal<R, E>(work: concurrent fn() -> R fails E) -> R fails E {
  (_, outcome) = tasks.all(follow_job_control, () => {
    outcome = work()
    tasks.cancel_siblings()
    outcome
  })

  outcome
}

fn follow_job_control() {
  while sockets.receive_signals([:tstp, :cont], wait_for_ctrl_z) {
    // The signal isn't caught here, so it has its usual effect. Nothing can stop process 1.
    pid = unix.Process.pid()
    if pid > 1 { _ = ProcessControl.signal(pid, :tstp) }
  }
}

// Returns true once it's time to stop, with the setting put back, or false if it's canceled.
fn wait_for_ctrl_z(signals: sockets.SignalQueue) -> Bool {
  while not tasks.is_canceled() {
    // This is asked first, or an `fg` between the two lines would be missed by both.
    wait = if Noflsh.is_in_background() { foreground_check } else { forever }
    Noflsh.apply()
    if signals.next(wait) is not some(:tstp) { continue }

    // If a script started the debugger, that has stopped first, and the shell may already have
    // taken the terminal, or even resumed the job.
    if not Noflsh.is_in_background() { Noflsh.put_back() }
    var should_stop = true
    while signals.next(wait: 0s) is some(later) { should_stop = later is :tstp }
    if should_stop { return true }
  }

  false
}
