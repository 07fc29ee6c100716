// Takes plain steps, until one of them stops the machine or it has taken `budget`.
pub fn step_to_trap(edit target: Target, budget: Size) -> Exit {
  for _ in 0..budget {
    exit = target.step_unless_trapped()
    if exit is not :paused { return exit }
  }

  :paused
}
