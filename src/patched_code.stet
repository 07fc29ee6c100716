// A program's code with traps planted in it. Nothing but this module can change those bytes.
import ./isa { instruction_size }
import ./opcode

pub type PatchedCode {
  // What the machine runs.
  pub readonly bytes: List<u8>,
  // For each address, the byte that a trap has replaced there.
  displaced: List<u8?>,
  // The code as it was loaded. Only proofs have this copy.
  pub readonly loaded: ProofOnly<List<u8>>,
} where displaced.size == bytes.size
  claim @loaded.size == @bytes.size

  // A trap only ever replaces an instruction's first byte, and that byte is kept.
  claim every at in 0..@bytes.size {
    match @displaced[at] {
      none => @bytes[at] == @loaded[at]
      some(byte) => byte == @loaded[at] and @bytes[at] == opcode.trap and at % instruction_size == 0
    }
  }

pub fn PatchedCode.new(code: [u8]) -> PatchedCode {
  claim result.loaded == code and result.bytes == code
  claim every at: Int { not result.is_planted(at) }

  PatchedCode {
    bytes: code,
    displaced: List.filled(code.size, none),
    loaded: proof_only(copy code),
  }
}

pub fn PatchedCode.starts_instruction(self, address: Int) -> Bool {
  0 <= address < @bytes.size and address % instruction_size == 0
}

pub fn PatchedCode.is_planted(self, address: Int) -> Bool {
  0 <= address < @displaced.size and @displaced[address] is not none
}

// Returns the program's own byte, whether or not a trap is in its place.
pub fn PatchedCode.own_byte(self, address: Int) -> u8 {
  require 0 <= address < @bytes.size
  claim result == @loaded[address]

  @displaced[address] else @bytes[address]
}

// Does nothing if a trap is already planted there.
pub fn PatchedCode.plant(edit self, address: Int) {
  require @starts_instruction(address)
  claim @loaded == old @loaded
  claim every at: Int {
    @is_planted(at) == (at == address or (old self).is_planted(at))
  }

  @displaced[address] = @own_byte(address)
  @bytes[address] = opcode.trap
}

// Does nothing if no trap is planted there.
pub fn PatchedCode.lift(edit self, address: Int) {
  require @starts_instruction(address)
  claim @loaded == old @loaded
  claim every at: Int {
    @is_planted(at) == (at != address and (old self).is_planted(at))
  }

  @bytes[address] = @own_byte(address)
  @displaced[address] = none
}
