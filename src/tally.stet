// Counts changes to memory by their address, so that one count serves any number of watchpoints.
import ./isa { memory_size }

// Emptying it goes through all of memory, so it holds about as many changes as there are bytes.
pub const capacity = 1 << 16

pub type Tally {
  counts: List<u32> = [],  // This is empty until there's a change.
  pub readonly total: Size = 0,
}
  claim (@counts.size == 0 or @counts.size == memory_size) and @total == @counts.sum()
  claim @total <= capacity

// How many of its changes are below the address.
pub spec fn Tally.below(self, address: Int) -> Int {
  opaque

  claim if @total == 0 { result == 0 }

  @counts[..min(max(address, 0), @counts.size)].sum()
}

pub fn Tally.new() -> Tally {
  claim result.total == 0

  Tally {}
}

pub inline fn Tally.add(edit self, address: Size) {
  require address < memory_size and @total < capacity
  claim @total == old @total + 1
  claim every end: Int { @below(end) == (old self).below(end) + Int(address < end) }

  if @counts.is_empty() { @counts = List.filled(memory_size, 0) }
  @counts[address] += 1
  @total += 1
}

pub fn Tally.between(self, start: Size, end: Size) -> Int {
  require start <= end <= memory_size
  claim result == @below(end) - @below(start)

  if @total == 0 { 0 } else { @counts[start..end].sum(count => Int(count)) }
}

// Empties it. Returns how many changes there were below each address, and below the end of memory.
pub fn Tally.take_totals(edit self) -> List<Int> {
  claim @total == 0 and result.size == memory_size + 1
  claim every address in 0..result.size { result[address] == (old self).below(address) }

  var totals = List.filled(memory_size + 1, 0), total = 0
  for address, count in @counts {
    invariant total == @counts[..address].sum()

    total += count
    totals[address + 1] = total
  }

  @counts.fill(0)
  @total = 0
  totals
}
