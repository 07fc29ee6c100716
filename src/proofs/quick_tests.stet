// What a condition's simple tests mean.
part of condition

// This is none if the word can't be read quickly.
spec fn Subject.word(self, view: View) -> u16? {
  opaque

  sum = view.registers[@register] +% @offset
  is_data = view.code.size <= sum < 0xffff
  match @kind {
    :sum => sum
    :depth => u16(view.depth.floor_mod(0x10000))
    :word_at_sum if is_data => view.memory.load_le16(sum)
    :byte_at_sum if is_data => u16(view.memory[sum])
    else => none
  }
}

spec fn Test.next_for(self, view: View) -> Next {
  word = @subject.word(view) else return is_unknown
  if word -% @low <= @width { @inside } else { @outside }
}

// Whether each test goes on to an earlier one, or to an answer.
spec fn is_ordered(tests: [Test]) -> Bool {
  every i in 0..tests.size { tests[i].inside < i and tests[i].outside < i }
}

// The finished tests, and a state to try them on.
spec data Trial { tests: List<Test>, view: View }

spec fn Trial.answer_from(self, start: Int) -> Bool? {
  decreases max(start + 1, 0)

  if start == is_unknown or start >= @tests.size { return none }
  if start < 0 { return start == is_true }
  next = @tests[start].next_for(@view)
  if next < start { @answer_from(next) } else { none }
}

// Whether the tests from `start` give up, or else go on to `yes` or `no` as the value says.
spec fn Trial.decides(self, start: Int, value: Answer, yes: Int, no: Int) -> Bool {
  if @view.registers[0] != 0 or @answer_from(start) is none { return true }
  :word(word) = value else return false
  @answer_from(start) == if word != 0 { @answer_from(yes) } else { @answer_from(no) }
}

spec fn Trial.chain(self, first: Expression, rest: [(Operator, Expression)], count: Int) -> Answer {
  chain_value(first.value(@view), rest, count, @view)
}

proof fn ignores_the_rest(
  trial: Trial,
  first: Expression,
  left: [(Operator, Expression)],
  all: [(Operator, Expression)],
  count: Int,
) {
  require left.is_prefix_of(all), 0 <= count <= left.size
  decreases count
  claim trial.chain(first, left, count) == trial.chain(first, all, count)

  if count > 0 { ignores_the_rest(trial, first, left, all, count - 1) }
}

spec fn is_sum(value: Answer, sum: (Field, u16), view: View) -> Bool {
  view.registers[0] != 0 or value == :word(view.registers[sum.0] +% sum.1)
}
