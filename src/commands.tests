fn parsed(line: Str) -> Command? { parse(line, Labels.new()) }

fn problem(line: Str) -> Text {
  _ = parsed(line) catch e { return e.message }
  "none"
}

test "commands have short names and usual counts" {
  expect parsed("next") == :resume(:step_over, 1)
    and parsed(" n 100000 ") == :resume(:step_over, 100000)
  expect parsed("x sp") == :show_memory(:register(15), 64)
  expect parsed("mem 8 0x10") == :show_memory(:constant(8), 16)
  expect parsed("l") == :show_instructions(none, 10)
    and parsed("l pc 2") == :show_instructions(:pc, 2)
  expect parsed(each("", "  ", "; a comment")) is none
}

test "a breakpoint takes a hit count and a condition" {
  expect parsed("b 8") == :set_breakpoint(:constant(8), Trigger {})
  condition = Condition.new("!r1", :is_zero(:register(1)))
  expect parsed("break 8 hit 3 if !r1 ")
    == :set_breakpoint(:constant(8), Trigger { condition, from_hit: 3 })
}

test "a watchpoint takes a size as well, which is usually a word" {
  expect parsed("w sp") == :set_watchpoint(:register(15), Watchpoint { size: 2 })
  expect parsed("w 8 hit 3")
    == :set_watchpoint(:constant(8), Watchpoint { size: 2, trigger: Trigger { from_hit: 3 } })
  trigger = Trigger { condition: Condition.new("r1", :register(1)), from_hit: 3 }
  expect parsed("watch 8 0x10 hit 3 if r1")
    == :set_watchpoint(:constant(8), Watchpoint { size: 16, trigger })
  expect problem(each("w 8 0", "w 8 2x", "w 8 hit 0")) == "expected a count of 1 or more"
  expect problem("unwatch 8 2") == "unexpected `2`"
}

test "help shows the commands for watchpoints" {
  expect help().contains("\nw  watch ADDR [N] [hit K] [if COND]  stop")
  expect help().contains("\n   unwatch ADDR  ")
}

test "until takes an address and nothing else, and help shows it" {
  expect parsed(each("until pc", "u pc")) == :run_until(:pc)
  expect problem("until") == "expected a value"
  expect problem("until 8 2") == "unexpected `2`"
  expect help().contains("\nu  until ADDR  ")
}

test "a mistake is explained" {
  expect problem("jump") == "jump isn't a command; try help"
  expect problem("?") == "expected a command; try help"
  expect problem("delete") == "expected a value"
  expect problem("b 8 if") == "expected a value"
  expect problem("continue 2") == "unexpected `2`"
  expect problem(each("s 0", "s -1", "b 8 hit", "s 99999999999999999999"))
    == "expected a count of 1 or more"
}

test "no two commands share a name" {
  names =
    Verb.all.map(verb => verb.word) + Verb.all.map(verb => verb.short).filter(name => name != "")
  expect names.all(name => names.count(other => other == name) == 1)
}
