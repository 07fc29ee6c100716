// Finds the ranges of memory that cover an address, without looking at any of the others.
//
// No two ranges start at the same address, so each is known by its start. It's listed under each
// whole page that it covers, and under each of the bytes that are left over at its two ends.
import ./isa { memory_size }

const page_size = 256

pub type RangeIndex {
  // Each range's end, by its start.
  pub readonly ends: Map<Int, Int> = Map(),
  // These are empty until there's a range, since most sessions have none.
  by_byte: List<List<u16>> = [],
  by_page: List<List<u16>> = [],
}
  claim (@by_byte.size == 0 and @by_page.size == 0 and @ends.is_empty())
    or (@by_byte.size == memory_size and @by_page.size == memory_size / page_size)
  claim every start, end in @ends { 0 <= start < end <= memory_size }
  claim every address in 0..@by_byte.size {
    every start: u16 {
      @by_byte[address].count_of(start)
        == Int(is_left_over(address, start, @ends.get(start) else 0))
    }
  }
  claim every page in 0..@by_page.size {
    every start: u16 {
      @by_page[page].count_of(start) == Int(is_whole(page, start, @ends.get(start) else 0))
    }
  }

spec fn is_whole(page: Int, start: Int, end: Int) -> Bool {
  start <= page * page_size and (page + 1) * page_size <= end
}

spec fn is_left_over(address: Int, start: Int, end: Int) -> Bool {
  start <= address < end and not is_whole(address / page_size, start, end)
}

pub spec fn RangeIndex.covers(self, start: Int, address: Int) -> Bool {
  @ends.get(start) is some(end) and start <= address < end
}

pub fn RangeIndex.new() -> RangeIndex {
  claim result.ends.is_empty()

  RangeIndex {}
}

// Replaces any range that starts there.
pub fn RangeIndex.set(edit self, start: Size, end: Size) {
  require start < end <= memory_size
  claim every at: Int {
    @ends.get(at) == if at == start { end } else { (old @ends).get(at) }
  }

  if @ends.get(start) == end { return }
  @remove(start)
  @by_byte.grow_to(memory_size, [])
  @by_page.grow_to(memory_size / page_size, [])
  @ends[start] = end
  mark_range(edit @by_byte, edit @by_page, start, end, true)
}

// Does nothing if no range starts there.
pub fn RangeIndex.remove(edit self, start: Size) {
  claim every at: Int {
    @ends.get(at) == if at == start { none } else { (old @ends).get(at) }
  }

  end = @ends.swap_remove(start) else return
  mark_range(edit @by_byte, edit @by_page, start, end, false)
}

// Between them, the two lists have the start of each range that covers the address, once.
pub inline fn RangeIndex.covering(self, address: Size) -> ([u16], [u16]) {
  require address < memory_size
  claim every start: u16 {
    result.0.count_of(start) + result.1.count_of(start) == Int(@covers(start, address))
  }

  if @by_byte.is_empty() { ([], []) } else { (@by_byte[address], @by_page[address / page_size]) }
}

fn mark_range(
  edit by_byte: [List<u16>],
  edit by_page: [List<u16>],
  start: Size,
  end: Size,
  is_listed: Bool,
) {
  proved require start < end <= memory_size
  proved require by_byte.size == memory_size and by_page.size == memory_size / page_size
  claim every address in 0..by_byte.size {
    is_marked(
      by_byte[address],
      (old by_byte)[address],
      start,
      is_listed,
      is_left_over(address, start, end),
    )
  }

  claim every page in 0..by_page.size {
    is_marked(by_page[page], (old by_page)[page], start, is_listed, is_whole(page, start, end))
  }

  pages_start = min(start.round_up(page_size), end)
  pages_end = max(end - end % page_size, pages_start)
  mark(edit by_byte, start, pages_start, u16(start), is_listed)
  mark(edit by_page, pages_start / page_size, pages_end / page_size, u16(start), is_listed)
  mark(edit by_byte, pages_end, end, u16(start), is_listed)
}

// Whether the list has the start once more or once less than before, if it applies, and is
// otherwise the same.
spec fn is_marked(list: [u16], before: [u16], start: Int, is_listed: Bool, applies: Bool) -> Bool {
  change = if not applies { 0 } else if is_listed { 1 } else { -1 }
  every other: u16 {
    list.count_of(other) == before.count_of(other) + if other == start { change } else { 0 }
  }
}

// Adds the start to each of those lists, or removes it.
fn mark(edit lists: [List<u16>], from: Size, to: Size, start: u16, is_listed: Bool) {
  claim every i in 0..lists.size {
    is_marked(lists[i], (old lists)[i], start, is_listed, from <= i < to)
  }

  for at in from..to {
    edit list = lists[at]
    if is_listed {
      list.push(start)
    } else {
      _ = list.swap_remove(list.find(start) else panic("a range is listed until it's removed"))
    }
  }
}
