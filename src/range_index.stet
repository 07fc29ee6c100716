// Finds the ranges of memory that cover an address, without looking at any of the others.
//
// No two ranges start at the same address, so each is known by its start. It's listed under each
// whole page that it covers, and under each of the bytes that are left over at its two ends.
import ./isa { memory_size }

const page_size = 256

pub type RangeIndex {
  // Each range's end, by its start.
  pub readonly ends: Map<Int, Int> = Map(),
  // These are empty until there's a range, since most sessions have none.
  by_byte: List<List<u16>> = [],
  by_page: List<List<u16>> = [],
}

pub fn RangeIndex.new() -> RangeIndex { RangeIndex {} }

// Replaces any range that starts there.
pub fn RangeIndex.set(edit self, start: Size, end: Size) {
  require start < end <= memory_size

  if @ends.get(start) == end { return }
  @remove(start)
  @by_byte.grow_to(memory_size, [])
  @by_page.grow_to(memory_size / page_size, [])
  @ends[start] = end
  mark_range(edit @by_byte, edit @by_page, start, end, true)
}

// Does nothing if no range starts there.
pub fn RangeIndex.remove(edit self, start: Size) {
  end = @ends.swap_remove(start) else return
  mark_range(edit @by_byte, edit @by_page, start, end, false)
}

// Between them, the two lists have the start of each range that covers the address, once.
pub inline fn RangeIndex.covering(self, address: Size) -> ([u16], [u16]) {
  require address < memory_size

  if @by_byte.is_empty() { ([], []) } else { (@by_byte[address], @by_page[address / page_size]) }
}

fn mark_range(
  edit by_byte: [List<u16>],
  edit by_page: [List<u16>],
  start: Size,
  end: Size,
  is_listed: Bool,
) {
  pages_start = min(start.round_up(page_size), end)
  pages_end = max(end - end % page_size, pages_start)
  mark(edit by_byte, start, pages_start, u16(start), is_listed)
  mark(edit by_page, pages_start / page_size, pages_end / page_size, u16(start), is_listed)
  mark(edit by_byte, pages_end, end, u16(start), is_listed)
}

// Adds the start to each of those lists, or removes it.
fn mark(edit lists: [List<u16>], from: Size, to: Size, start: u16, is_listed: Bool) {
  for at in from..to {
    edit list = lists[at]
    if is_listed {
      list.push(start)
    } else {
      _ = list.swap_remove(list.find(start) else panic("a range is listed until it's removed"))
    }
  }
}
