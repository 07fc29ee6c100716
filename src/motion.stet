// The ways to resume a program.

// These are `step`, `next`, `finish`, `continue` and `until`.
pub type Motion = step | step_over | step_out | proceed | until(address: Int)
