// Slow and plain versions of the views that were tuned, for tests to compare with.
import ./debugger { Count, Debugger }
import ./isa { instruction_size, memory_size, register_name }
import ./labels { Labels }
import ./machine { Machine }
import ./target { Target }
import ./views { assembly }

const bytes_per_row = 16

pub fn instructions(debugger: Debugger, labels: Labels, start: Size, count: Count) -> Text {
  require debugger.target.code.starts_instruction(start)

  available = (debugger.target.machine.code_size - start) / instruction_size
  addresses = List.filled_by(min(count, available), i => start + i * instruction_size)
  width = addresses.map(address => labels.describe(address).size).max() else 0
  var out = ""
  for address in addresses {
    bytes = debugger.target.bytes_at(address, instruction_size)
    arrow = if address == debugger.target.machine.pc { "=>" } else { "  " }
    star = if debugger.breakpoints.has(address) { "*" } else { " " }
    text = if isa.decode(bytes) is some(decoded) { assembly(decoded, labels) } else { "???" }
    out.add("{arrow}{star} {labels.describe(address).pad_end(width)}  {hex(bytes)}  {text}\n")
  }

  out
}

fn hex(bytes: [u8]) -> Text { bytes.map(byte => byte.hex(2)).join(" ") }

pub fn memory(target: Target, start: u16, count: Count) -> Text {
  end = start + min(count, memory_size - Int(start))
  var out = ""
  for address in Int(start)..end by bytes_per_row {
    bytes = target.bytes_at(address, min(bytes_per_row, end - address))
    out.add("0x{address.hex(4)}  {hex(bytes).pad_end(3 * bytes_per_row)} ")
    for byte in bytes {
      out.push(if byte is ' '..='~' { byte } else { '.' })
    }

    out.add("\n")
  }

  out
}

pub fn registers(machine: Machine, labels: Labels) -> Text {
  var out = ""
  for register, word in machine.registers {
    cell = "{register_name(register).pad_end(3)} 0x{word.hex(4)} {word}"
    out.add(if register % 4 == 3 { "{cell}\n" } else { cell.pad_end(19) })
  }

  out + "pc  {labels.describe(machine.pc)}, depth {machine.depth()}, {machine.executed} executed\n"
}

pub fn calls(machine: Machine, labels: Labels, count: Count) -> Text {
  var out = "at {labels.describe(machine.pc)}\n"
  for _, address in reverse machine.returns.last_items(count) {
    out.add("called from {labels.describe(address - instruction_size)}\n")
  }

  if machine.depth() > count { out.add("and {machine.depth() - count} more\n") }
  out
}
