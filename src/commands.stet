// The commands that the user types, and how they're read.
import scan { Scanner }
import ./condition { Condition }
import ./count { Count }
import ./expression { Expression }
import ./labels { Labels }
import ./motion { Motion }
import ./syntax { name_chars }
import ./trigger { Trigger }
import ./watchpoints { Watchpoint }

pub type Command =
  | set_breakpoint(address: Expression, Trigger)
  | remove_breakpoint(address: Expression)
  | set_watchpoint(address: Expression, Watchpoint)
  | remove_watchpoint(address: Expression)
  | remove_all
  | show_breaks
  | resume(Motion, times: Count)
  | run_until(address: Expression)
  | restart
  | show_registers
  | show_memory(address: Expression, count: Count)
  | show_instructions(address: Expression?, count: Count)
  | show_calls(count: Count)
  | print(Expression)
  | help
  | quit

table Verb | word: Str  | short: Str | operands: Str                | summary: Str {
  set      | "break"    | "b"        | "ADDR [hit N] [if COND]"     | "stop at ADDR when COND holds, from the Nth time on"
  delete   | "delete"   | "d"        | "ADDR"                       | "remove a breakpoint"
  watch    | "watch"    | "w"        | "ADDR [N] [hit K] [if COND]" | "stop when any of N bytes at ADDR changes"
  unwatch  | "unwatch"  | ""         | "ADDR"                       | "remove a watchpoint"
  clear    | "clear"    | ""         | ""                           | "remove all breakpoints and watchpoints"
  breaks   | "breaks"   | ""         | ""                           | "list them, with their hits"
  proceed  | "continue" | "c"        | ""                           | "run until something stops the program"
  step     | "step"     | "s"        | "[N]"                        | "run one instruction, or N"
  next     | "next"     | "n"        | "[N]"                        | "the same, but step over calls"
  finish   | "finish"   | "f"        | ""                           | "step out of the current call"
  until    | "until"    | "u"        | "ADDR"                       | "run until the program next comes to ADDR"
  restart  | "restart"  | ""         | ""                           | "start again, with the same breakpoints and watchpoints"
  regs     | "regs"     | "r"        | ""                           | "show the registers"
  mem      | "mem"      | "x"        | "ADDR [N]"                   | "show N bytes of memory"
  list     | "list"     | "l"        | "[ADDR [N]]"                 | "decode N instructions"
  calls    | "calls"    | "bt"       | "[N]"                        | "show the innermost N calls"
  print    | "print"    | "p"        | "EXPR"                       | "show a value"
  help     | "help"     | "h"        | ""                           | "show this"
  quit     | "quit"     | "q"        | ""                           | "leave the debugger"
}

pub fn help() -> Text {
  var out = ""
  for verb in Verb.all {
    out.add("{verb.short.pad_end(3)}{"{verb.word} {verb.operands}".pad_end(34)}{verb.summary}\n")
  }

  out + """

    ADDR, COND and EXPR are made of numbers, labels, r0 to r14, sp, pc, depth, [ADDR] for
    a word and byte[ADDR], with + - * / % << >> & | ^ == != < <= > >= && || ! and brackets.
    Comparisons are unsigned. The signed ones are s< s<= s> s>=.

    """
}

// Returns none if the line is blank, or starts with `;` as a comment does.
pub fn parse(line: Str, labels: Labels) -> Command? {
  var input = scan.new(line)
  if input.skip_to_token() is none | some(';') { return none }
  word = syntax.eat_name(edit input) else fail input.error("expected a command; try help")
  verb = Verb.all.first_where(verb => word == verb.word or word == verb.short)
    else fail input.error("{word} isn't a command; try help")

  command: Command = match verb {
    :set => :set_breakpoint(expression.read(edit input, labels), read_trigger(edit input, labels))
    :delete => :remove_breakpoint(expression.read(edit input, labels))
    :watch =>
      :set_watchpoint(expression.read(edit input, labels), read_watchpoint(edit input, labels))
    :unwatch => :remove_watchpoint(expression.read(edit input, labels))
    :clear => :remove_all
    :breaks => :show_breaks
    :proceed => :resume(:proceed, 1)
    :step => :resume(:step, count_or(1, edit input))
    :next => :resume(:step_over, count_or(1, edit input))
    :finish => :resume(:step_out, 1)
    :until => :run_until(expression.read(edit input, labels))
    :restart => :restart
    :regs => :show_registers
    :mem => :show_memory(expression.read(edit input, labels), count_or(64, edit input))
    :list if input.skip_to_token() is none => :show_instructions(none, 10)
    :list => :show_instructions(expression.read(edit input, labels), count_or(10, edit input))
    :calls => :show_calls(count_or(20, edit input))
    :print => :print(expression.read(edit input, labels))
    :help => :help
    :quit => :quit
  }

  syntax.expect_end(edit input)
  command
}

fn read_trigger(edit input: Scanner, labels: Labels) -> Trigger {
  var trigger = Trigger {}
  if input.eat_keyword("hit", name_chars) { trigger.from_hit = read_count(edit input) }
  if input.eat_keyword("if", name_chars) {
    start = input.offset()
    parsed = expression.read(edit input, labels)
    trigger.condition = Condition.new(input.text_since(start).trim(), parsed)
  }

  trigger
}

fn read_watchpoint(edit input: Scanner, labels: Labels) -> Watchpoint {
  size = if input.skip_to_token() is some('0'..='9') { read_count(edit input) } else { 2 }
  Watchpoint { size, trigger: read_trigger(edit input, labels) }
}

fn count_or(usual: Count, edit input: Scanner) -> Count {
  if input.skip_to_token() is none { usual } else { read_count(edit input) }
}

// A count isn't a word of the machine's, so it may be above 65535.
fn read_count(edit input: Scanner) -> Count {
  if syntax.parse_number(input.eat_word(name_chars)) is some(number) and number >= 1 {
    return number
  }

  fail input.error("expected a count of 1 or more")
}
