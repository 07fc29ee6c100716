// The text that shows a stopped program.
import ./debugger { Breakpoint, Count, Debugger }
import ./isa { Instruction, Register, instruction_size, memory_size, register_name, zero_register }
import ./labels { Labels }
import ./machine { Machine }
import ./target { Target }

const bytes_per_row = 16

// Lists instructions, up to the end of the code. `=>` marks pc, and `*` a breakpoint.
pub fn instructions(debugger: Debugger, labels: Labels, start: Size, count: Count) -> Text {
  require debugger.target.code.starts_instruction(start)

  available = (debugger.target.machine.code_size - start) / instruction_size
  addresses = List.filled_by(min(count, available), i => start + i * instruction_size)
  width = addresses.map(address => labels.describe(address).size).max() else 0
  var out = ""
  for address in addresses {
    bytes = debugger.target.bytes_at(address, instruction_size)
    arrow = if address == debugger.target.machine.pc { "=>" } else { "  " }
    star = if debugger.breakpoints.has(address) { "*" } else { " " }
    text = if isa.decode(bytes) is some(decoded) { assembly(decoded, labels) } else { "???" }
    out.add("{arrow}{star} {labels.describe(address).pad_end(width)}  {hex(bytes)}  {text}\n")
  }

  out
}

// Writes an instruction as the assembler would read it.
fn assembly(instruction: Instruction, labels: Labels) -> Text {
  Instruction { op, a, b, n } = instruction
  name = op.mnemonic()
  address = labels.name_at(n) else "0x{n.hex(4)}"
  match op.form {
    :bare => name
    :register => "{name} {register_name(a)}"
    :value if op is :jmp | :call => "{name} {operand(b, n, address)}"
    :value => "{name} {operand(b, n, number(n))}"
    :register_value => "{name} {register_name(a)}, {operand(b, n, number(n))}"
    :memory => "{name} {register_name(a)}, [{operand(b, n, address)}]"
    :branch => "{name} {register_name(a)}, {register_name(b)}, {address}"
  }
}

// Writes b + n. `alone` is how to write n if there's no register.
fn operand(b: Register, n: u16, alone: Str) -> Text {
  if b == zero_register { return alone }
  if n == 0 { return register_name(b) }
  if n > 0xff00 { "{register_name(b)}{isa.signed(n)}" } else { "{register_name(b)}+{number(n)}" }
}

fn number(n: u16) -> Text {
  if n < 256 { "{n}" } else { "0x{n.hex(4)}" }
}

fn hex(bytes: [u8]) -> Text { bytes.map(byte => byte.hex(2)).join(" ") }

// Lists bytes in hex and as text, up to the end of memory.
pub fn memory(target: Target, start: u16, count: Count) -> Text {
  end = start + min(count, memory_size - Int(start))
  var out = ""
  for address in Int(start)..end by bytes_per_row {
    bytes = target.bytes_at(address, min(bytes_per_row, end - address))
    out.add("0x{address.hex(4)}  {hex(bytes).pad_end(3 * bytes_per_row)} ")
    for byte in bytes {
      out.push(if byte is ' '..='~' { byte } else { '.' })
    }

    out.add("\n")
  }

  out
}

pub fn registers(machine: Machine, labels: Labels) -> Text {
  var out = ""
  for register, word in machine.registers {
    cell = "{register_name(register).pad_end(3)} 0x{word.hex(4)} {word}"
    out.add(if register % 4 == 3 { "{cell}\n" } else { cell.pad_end(19) })
  }

  out + "pc  {labels.describe(machine.pc)}, depth {machine.depth()}, {machine.executed} executed\n"
}

pub fn value(word: u16) -> Text {
  negative = if isa.signed(word) < 0 { ", signed {isa.signed(word)}" } else { "" }
  "{word} (0x{word.hex(4)}{negative})\n"
}

// Lists pc, and then up to `count` of the calls that led there, innermost first.
pub fn calls(machine: Machine, labels: Labels, count: Count) -> Text {
  var out = "at {labels.describe(machine.pc)}\n"
  for _, address in reverse machine.returns.last_items(count) {
    out.add("called from {labels.describe(address - instruction_size)}\n")
  }

  if machine.depth() > count { out.add("and {machine.depth() - count} more\n") }
  out
}

pub fn breakpoint(address: Int, breakpoint: Breakpoint, labels: Labels) -> Text {
  var out = labels.describe(address)
  if breakpoint.from_hit > 1 { out.add(" from hit {breakpoint.from_hit}") }
  if breakpoint.condition is some(condition) { out.add(" if {condition.source}") }
  out
}

pub fn breakpoints(debugger: Debugger, labels: Labels) -> Text {
  if debugger.breakpoints.is_empty() { return "No breakpoints.\n" }
  var out = ""
  for address in debugger.breakpoints.keys().sorted() {
    found = debugger.breakpoints[address]
    out.add("{breakpoint(address, found, labels)}: {found.hits.with_noun("hit", "hits")}\n")
  }

  out
}
