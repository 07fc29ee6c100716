// Listings of a stopped program's code, memory, registers and calls. Sentences are in
// messages.stet.
//
// The views that a script may ask for at every stop add their bytes to `out`, and allocate nothing.
import ./count { Count }
import ./isa { Instruction, Register, instruction_size, memory_size, register_name, zero_register }
import ./labels { Labels }
import ./target { Target }

const bytes_per_row = 16
const register_width = 19

// The two hex digits of each byte, in the order that `store_le16` writes them.
const hex_digits: List<u16> = List.filled_by(256, byte => byte.hex(2).bytes.load_le16(0))

// How each byte is shown as text.
const glyphs: List<u8> = List.filled_by(256, byte => if byte is 32..=126 { u8(byte) } else { '.' })

// The text that never changes about each instruction, which is made when it's first shown.
pub type Rows { pub readonly labels: Labels, rows: List<Box<Row>?> }

data Row {
  place: Text,    // 0x002c <first>
  meaning: Text,  // The rest of its line in a listing.
  as_call: Text,  // Its whole line in a list of calls.
}

pub fn Rows.new(take labels: Labels, code_size: Size) -> Rows {
  Rows { labels, rows: List.filled(code_size / instruction_size, none) }
}

inline fn Rows.at(edit self, target: Target, address: Int) -> edit Row {
  edit row = @rows[address / instruction_size]
  if row is none { row = Box.of(Row.new(target, @labels, address)) }
  (row else panic("the row has just been made")).value
}

fn Row.new(target: Target, labels: Labels, address: Int) -> Row {
  bytes = target.bytes_at(address, instruction_size)
  hex = bytes.map(byte => byte.hex(2)).join(" ")
  place = labels.describe(address)
  Row {
    meaning: "  {hex}  {disassembly(bytes, labels)}\n",
    as_call: "called from {place}\n",
    place,
  }
}

pub fn disassembly(bytes: [u8], labels: Labels) -> Text {
  if isa.decode(bytes) is some(decoded) { assembly(decoded, labels) } else { "???" }
}

// Writes pc as an address, which may be the end of the code.
pub fn pc(edit out: List<u8>, target: Target, edit rows: Rows) {
  if target.machine.pc == target.machine.code_size {
    out.extend(rows.labels.describe(target.machine.pc))
  } else {
    out.extend(rows.at(target, target.machine.pc).place)
  }
}

// Shows the next instruction, or just pc at the end of the code.
pub inline fn position(edit out: List<u8>, target: Target, edit rows: Rows) {
  if target.machine.pc == target.machine.code_size {
    out.extend("=>  {rows.labels.describe(target.machine.pc)}\n")
  } else {
    instructions(edit out, target, edit rows, target.machine.pc, 1)
  }
}

// Lists instructions, up to the end of the code. `=>` marks pc, and `*` a breakpoint.
pub fn instructions(
  edit out: List<u8>,
  target: Target,
  edit rows: Rows,
  start: Size,
  count: Count,
) {
  require target.code.starts_instruction(start)

  end = start + instruction_size * min(count, (target.machine.code_size - start) / instruction_size)
  var width = 0
  for address in start..end by instruction_size {
    width = max(width, rows.at(target, address).place.size)
  }

  for address in start..end by instruction_size {
    var marks: [u8; 4] = [' '; 4]
    if address == target.machine.pc { (marks[0], marks[1]) = ('=', '>') }
    if target.code.is_planted(address) { marks[2] = '*' }
    row = rows.at(target, address)
    out.extend(marks)
    out.extend(row.place)
    out.grow_by(width - row.place.size, ' ')
    out.extend(row.meaning)
  }
}

// Writes an instruction as the assembler would read it.
pub fn assembly(instruction: Instruction, labels: Labels) -> Text {
  Instruction { op, a, b, n } = instruction
  name = op.mnemonic()
  address = labels.name_at(n) else "0x{n.hex(4)}"
  match op.form {
    :bare => name
    :register => "{name} {register_name(a)}"
    :value if op is :jmp | :call => "{name} {operand(b, n, address)}"
    :value => "{name} {operand(b, n, number(n))}"
    :register_value => "{name} {register_name(a)}, {operand(b, n, number(n))}"
    :memory => "{name} {register_name(a)}, [{operand(b, n, address)}]"
    :branch => "{name} {register_name(a)}, {register_name(b)}, {address}"
  }
}

// Writes b + n. `alone` is how to write n if there's no register.
fn operand(b: Register, n: u16, alone: Str) -> Text {
  if b == zero_register { return alone }
  if n == 0 { return register_name(b) }
  if n > 0xff00 { "{register_name(b)}{isa.signed(n)}" } else { "{register_name(b)}+{number(n)}" }
}

fn number(n: u16) -> Text {
  if n < 256 { "{n}" } else { "0x{n.hex(4)}" }
}

// Writes four hex digits.
inline fn store_hex(edit line: [u8], at: Size, word: u16) {
  line.store_le16(at, hex_digits[word >> 8])
  line.store_le16(at + 2, hex_digits[word & 0xff])
}

// Lists bytes in hex and as text, up to the end of memory.
pub fn memory(edit out: List<u8>, target: Target, start: u16, count: Count) {
  hex_column = 8
  text_column = hex_column + 3 * bytes_per_row + 1

  end = start + min(count, memory_size - Int(start))
  for address in Int(start)..end by bytes_per_row {
    size = min(bytes_per_row, end - address)
    var bytes = [u8(0); bytes_per_row]
    target.read_into(address, edit bytes[..size])

    at = out.size
    out.grow_by(text_column + size + 1, ' ')
    edit line = out[at..]
    (line[0], line[1]) = ('0', 'x')
    store_hex(edit line, 2, u16(address))
    for i, byte in bytes[..size] {
      line.store_le16(hex_column + 3 * i, hex_digits[byte])
      line[text_column + i] = glyphs[byte]
    }

    line[text_column + size] = '\n'
  }
}

// Each register's name and 0x, as in "r1  0x", in the room that it has in its row.
const register_cells: List<[u8; register_width]> = List.filled_by(16, register => {
  var cell = [u8(' '); register_width]
  start = "{register_name(register).pad_end(3)} 0x"
  cell[..start.size].copy_from(start)
  cell
})

pub fn registers(edit out: List<u8>, target: Target, edit rows: Rows) {
  hex_column = 6
  decimal_column = 11

  machine = target.machine
  for register, word in machine.registers {
    at = out.size
    out.extend(register_cells[register])
    edit cell = out[at..at + register_width]
    store_hex(edit cell, hex_column, word)
    end = decimal_column + store_decimal(edit cell[decimal_column..], word)
    if register % 4 == 3 {
      cell[end] = '\n'
      out.truncate(at + end + 1)
    }
  }

  out.extend("pc  ")
  pc(edit out, target, edit rows)
  out.extend(", depth ")
  out.extend_number(machine.depth(), 10)
  out.extend(", ")
  out.extend_number(machine.executed, 10)
  out.extend(" executed\n")
}

// Returns how many digits it wrote.
inline fn store_decimal(edit line: [u8], word: u16) -> Size {
  size = 1 + Int(word >= 10) + Int(word >= 100) + Int(word >= 1000) + Int(word >= 10_000)
  var rest = word
  for at in reverse 0..size {
    line[at] = '0' + u8(rest % 10)
    rest /= 10
  }

  size
}

pub fn value(word: u16) -> Text {
  negative = if isa.signed(word) < 0 { ", signed {isa.signed(word)}" } else { "" }
  "{word} (0x{word.hex(4)}{negative})\n"
}

// Lists pc, and then up to `count` of the calls that led there, innermost first.
pub fn calls(edit out: List<u8>, target: Target, edit rows: Rows, count: Count) {
  out.extend("at ")
  pc(edit out, target, edit rows)
  out.push('\n')
  for _, address in reverse target.machine.returns.last_items(count) {
    out.extend(rows.at(target, address - instruction_size).as_call)
  }

  if target.machine.depth() > count { out.extend("and {target.machine.depth() - count} more\n") }
}
