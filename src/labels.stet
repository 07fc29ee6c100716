// The names that a program's source gives to addresses.
import ./isa

data Label { name: Text, address: Size }

pub type Labels {
  addresses: Map<Text, Size> = Map(),
  in_order: List<Label> = [],
  end: Size = 0,  // The address after the code and the data that they're in.
}

pub fn Labels.new() -> Labels { Labels {} }

// These names have a meaning of their own in the debugger's expressions.
pub fn is_reserved(name: Str) -> Bool {
  name is "pc" | "depth" or isa.find_register(name) is not none
}

// Labels have to be added in the order of their addresses.
pub fn Labels.add(edit self, name: Str, address: Size) {
  require (@in_order.last()?.address else 0) <= address

  @addresses[name] = address
  @in_order.push(Label { name, address })
}

pub fn Labels.end_at(edit self, address: Size) { @end = address }

pub fn Labels.address_of(self, name: Str) -> Size? { @addresses.get(name) }

fn Labels.nearest(self, address: Int) -> read Label? {
  @in_order.get(@in_order.partition_point(label => label.address <= address) - 1)
}

pub fn Labels.name_at(self, address: Int) -> Text? {
  label = try @nearest(address)
  if label.address == address { label.name } else { none }
}

// Returns the address as in "0x0014 <fib+8>", or just the number if no label is at or before it.
pub fn Labels.describe(self, address: Int) -> Text {
  number = "0x{address.hex(4)}"
  label = @nearest(address) else return number
  offset = address - label.address
  if offset == 0 { "{number} <{label.name}>" } else { "{number} <{label.name}+{offset}>" }
}

// The last label says nothing about an address that's beyond what was loaded, as on the stack.
pub fn Labels.describe_data(self, address: Int) -> Text {
  if address < @end { @describe(address) } else { "0x{address.hex(4)}" }
}

test "data has no label beyond the end of the program" {
  var labels = Labels.new()
  labels.add("last", 4)
  labels.end_at(6)
  expect labels.describe_data(5) == "0x0005 <last+1>" and labels.describe_data(6) == "0x0006"
}

test "an address is described by the nearest label before it" {
  var labels = Labels.new()
  labels.add("first", 4)
  labels.add("second", 16)
  expect labels.describe(0) == "0x0000"
  expect labels.describe(4) == "0x0004 <first>" and labels.describe(12) == "0x000c <first+8>"
  expect labels.name_at(16) == "second" and labels.name_at(20) is none
}
