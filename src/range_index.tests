import random
import ./samples { pick }

// Returns an address at or near the edge of a page, or of memory.
fn near_an_edge(edit rng: random.Rng) -> Int {
  edge = pick(edit rng, [0, 256, 512, 768, 0xff00, 0x10000])
  (edge + pick(edit rng, [-100, -2, -1, 0, 0, 1, 2, 100])).clamp(0, 0xffff)
}

test "each range that covers an address is found once, and no other" (seed: u32) {
  var rng = random.new(seed), index = RangeIndex.new(), ends = Map<Int, Int>()
  for _ in 0..40 {
    address = near_an_edge(edit rng)
    (some_starts, others) = index.covering(address)
    found = some_starts.map(start => Int(start)) + others.map(start => Int(start))
    expect found.sorted() == ends.filter((start, end) => start <= address < end).keys().sorted()

    (start, end) = (near_an_edge(edit rng), near_an_edge(edit rng) + 1)
    if start < end {
      index.set(start, end)
      ends[start] = end
    } else {
      index.remove(start)
      ends.swap_remove(start)
    }
  }
}
