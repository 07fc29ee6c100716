// At a terminal, Ctrl-C stops the program that's being debugged, and never the debugger.
import sockets
import tasks

// The presses that haven't been dealt with yet.
pub type CtrlC { signals: read sockets.SignalQueue }

// Runs `work`, and keeps each press for it meanwhile.
pub fn catch_during<E>(work: fn(CtrlC) fails E) fails E {
  sockets.receive_signals([:int], signals => work(CtrlC { signals }))
}

pub fn CtrlC.forget_presses(self) {
  while @signals.next(wait: 0s) is not none {}
}

// Ask this at each of the machine's pauses.
pub fn CtrlC.was_pressed(self) -> Bool {
  _ = tasks.yield_now()  // Ctrl-Z is dealt with here, if the program prints nothing.
  if @signals.next(wait: 0s) is none { return false }

  // The same Ctrl-C may be ending a reader such as tee. A reply that got in first would leave the
  // debugger waiting at a prompt that nobody sees.
  if not Terminal.is_terminal(:output) { _ = tasks.sleep(50ms) }
  true
}
