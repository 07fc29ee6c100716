import random
import ./assembler
import ./debugger { Debugger }
import ./messages
import ./model { Model }
import ./plain_debugger { PlainDebugger, PlainTrigger }
import ./plain_views
import ./samples { pick, random_image }
import ./trigger { Trigger }

const source = """
  main: mov r1, -1
  call leaf
  leaf: load r2, [sp-2]
  beq r1, r0, main
  .data
  text: .text "Hello, world\\n"
  """

// Returns the program stopped at `leaf`, with a trap on every instruction.
fn stopped() -> (Debugger, Labels) {
  program = assembler.assemble(source)
  var debugger = Debugger.new(program.image)
  for address in [12, 0, 4] { debugger.set_breakpoint(address, Trigger { from_hit: 9 }) }
  debugger.set_breakpoint(8, Trigger {})
  expect debugger.repeat(:proceed, 1, 100, _ => true) == :breakpoint(:hit)
  (debugger, program.labels)
}

fn shown(view: fn(edit List<u8>)) -> Text {
  var out = List<u8>()
  view(edit out)
  out.utf8_lossy()
}

test "instructions are decoded from the program's own bytes" {
  (debugger, labels) = stopped()
  var rows = Rows.new(labels, 16)
  expect shown((edit out) => instructions(edit out, debugger.target, edit rows, 0, 100)).lines()
    == [
      "  * 0x0000 <main>    10 10 ff ff  mov r1, 0xffff",
      "  * 0x0004 <main+4>  31 00 08 00  call leaf",
      "=>* 0x0008 <leaf>    20 2f fe ff  load r2, [sp-2]",
      "  * 0x000c <leaf+4>  40 10 00 00  beq r1, r0, main",
    ]
}

test "memory is listed with its traps hidden, and no further than its end" {
  (debugger, _) = stopped()
  expect shown((edit out) => memory(edit out, debugger.target, 4, 25)).lines() == [
    "0x0004  31 00 08 00 20 2f fe ff 40 10 00 00 48 65 6c 6c  1... /..@...Hell",
    "0x0014  6f 2c 20 77 6f 72 6c 64 0a                       o, world.",
  ]
  expect shown((edit out) => memory(edit out, debugger.target, 0xffff, 64))
    == "0xffff  {"00".pad_end(48)} .\n"
}

test "registers, calls and breakpoints" {
  (debugger, labels) = stopped()
  var rows = Rows.new(labels, 16)
  expect shown((edit out) => registers(edit out, debugger.target, edit rows)).lines() == [
    "r0  0x0000 0       r1  0xffff 65535   r2  0x0000 0       r3  0x0000 0",
    "r4  0x0000 0       r5  0x0000 0       r6  0x0000 0       r7  0x0000 0",
    "r8  0x0000 0       r9  0x0000 0       r10 0x0000 0       r11 0x0000 0",
    "r12 0x0000 0       r13 0x0000 0       r14 0x0000 0       sp  0x0000 0",
    "pc  0x0008 <leaf>, depth 1, 2 executed",
  ]
  expect shown((edit out) => calls(edit out, debugger.target, edit rows, 1))
    == "at 0x0008 <leaf>\ncalled from 0x0004 <main+4>\n"
  expect messages.breaks(debugger, labels).lines() == [
    "0x0000 <main> from hit 9: 1 hit",
    "0x0004 <main+4> from hit 9: 1 hit",
    "0x0008 <leaf>: 1 hit",
    "0x000c <leaf+4> from hit 9: 0 hits",
  ]
}

test "a decoded instruction assembles to the same bytes" (a: Register, b: Register, n: u16) {
  for op in isa.Op.all {
    instruction = match op.form {
      :bare => Instruction { op }
      :register => Instruction { op, a }
      :value => Instruction { op, b, n }
      :register_value | :memory | :branch => Instruction { op, a, b, n }
    }

    expect assembler.assemble(assembly(instruction, Labels.new())).image.bytes
      == instruction.encode()
  }
}

test "the views of a random program are the plain ones" (seed: u32) {
  var rng = random.new(seed), labels = Labels.new()
  image = random_image(edit rng)
  for address in 0..=image.code_size {
    if rng.below(12) == 0 { labels.add("{"x".repeat(rng.below(20))}_{address}", address) }
  }

  var debugger = Debugger.new(image), rows = Rows.new(labels, image.code_size)
  var plain = PlainDebugger { model: Model.new(image) }
  for _ in 0..10 {
    place = 4 * rng.below(image.code_size / 4)
    debugger.set_breakpoint(place, Trigger {})
    plain.breakpoints[place] = PlainTrigger { condition: :absent, from_hit: 1 }
    expect debugger.repeat(:step, 3, 100, _ => true) == plain.repeat(:step, 3, 3)
    target = debugger.target
    start = 4 * rng.below(image.code_size / 4)
    address = u16(pick(edit rng, [rng.below(120), 0xffff - rng.below(40)]))
    count = 1 + rng.below(pick(edit rng, [3, 50]))
    expect shown((edit out) => {
      instructions(edit out, target, edit rows, start, count)
      memory(edit out, target, address, count)
      registers(edit out, target, edit rows)
      calls(edit out, target, edit rows, count)
    })
      == plain_views.instructions(plain, labels, start, count)
        + plain_views.memory(plain.model, address, count)
        + plain_views.registers(plain.model, labels)
        + plain_views.calls(plain.model, labels, count)
  }
}

test "every word is written in decimal" {
  for word in 0..=0xffff {
    var line = [u8(0); 5]
    size = store_decimal(edit line, u16(word))
    expect line[..size] == "{word}".bytes
  }
}
