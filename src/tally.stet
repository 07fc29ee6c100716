// Counts changes to memory by their address, so that one count serves any number of watchpoints.
import ./isa { memory_size }

// Emptying it goes through all of memory, so it holds about as many changes as there are bytes.
pub const capacity = 1 << 16

pub type Tally {
  counts: List<u32> = [],  // This is empty until there's a change.
  pub readonly total: Size = 0,
}

pub fn Tally.new() -> Tally { Tally {} }

pub inline fn Tally.add(edit self, address: Size) {
  require address < memory_size and @total < capacity

  if @counts.is_empty() { @counts = List.filled(memory_size, 0) }
  @counts[address] += 1
  @total += 1
}

pub fn Tally.between(self, start: Size, end: Size) -> Int {
  require start <= end <= memory_size

  if @total == 0 { 0 } else { @counts[start..end].sum(count => Int(count)) }
}

// Empties it. Returns how many changes there were below each address, and below the end of memory.
pub fn Tally.take_totals(edit self) -> List<Int> {
  var totals = List.filled(memory_size + 1, 0), total = 0
  for address, count in @counts {
    total += count
    totals[address + 1] = total
  }

  @counts.fill(0)
  @total = 0
  totals
}
