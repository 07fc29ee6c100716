// A number of steps, hits, bytes or rows, as a command gives one.
pub type Count = Int where it >= 1
