// Slow and plain versions of the views that were tuned, for tests to compare with. They read the
// plain machine, whose code has never had a trap in it.
import ./count { Count }
import ./isa { instruction_size, memory_size, register_name }
import ./labels { Labels }
import ./model { Model }
import ./plain_debugger { PlainDebugger }
import ./views { assembly }

const bytes_per_row = 16

pub fn instructions(debugger: PlainDebugger, labels: Labels, start: Size, count: Count) -> Text {
  available = (debugger.model.code_size - start) / instruction_size
  addresses = List.filled_by(min(count, available), i => start + i * instruction_size)
  width = addresses.map(address => labels.describe(address).size).max() else 0
  var out = ""
  for address in addresses {
    bytes = debugger.model.memory[address..address + instruction_size]
    arrow = if address == debugger.model.pc { "=>" } else { "  " }
    star = if debugger.breakpoints.has(address) { "*" } else { " " }
    text = if isa.decode(bytes) is some(decoded) { assembly(decoded, labels) } else { "???" }
    out.add("{arrow}{star} {labels.describe(address).pad_end(width)}  {hex(bytes)}  {text}\n")
  }

  out
}

fn hex(bytes: [u8]) -> Text { bytes.map(byte => byte.hex(2)).join(" ") }

pub fn memory(model: Model, start: u16, count: Count) -> Text {
  end = start + min(count, memory_size - Int(start))
  var out = ""
  for address in Int(start)..end by bytes_per_row {
    bytes = model.memory[address..min(address + bytes_per_row, end)]
    out.add("0x{address.hex(4)}  {hex(bytes).pad_end(3 * bytes_per_row)} ")
    for byte in bytes {
      out.push(if byte is ' '..='~' { byte } else { '.' })
    }

    out.add("\n")
  }

  out
}

pub fn registers(model: Model, labels: Labels) -> Text {
  var out = ""
  for register, word in model.registers {
    cell = "{register_name(register).pad_end(3)} 0x{word.hex(4)} {word}"
    out.add(if register % 4 == 3 { "{cell}\n" } else { cell.pad_end(19) })
  }

  out + "pc  {labels.describe(model.pc)}, depth {model.returns.size}, {model.executed} executed\n"
}

pub fn calls(model: Model, labels: Labels, count: Count) -> Text {
  var out = "at {labels.describe(model.pc)}\n"
  for _, address in reverse model.returns.last_items(count) {
    out.add("called from {labels.describe(address - instruction_size)}\n")
  }

  if model.returns.size > count { out.add("and {model.returns.size - count} more\n") }
  out
}
