// The program that's being debugged: a machine, and the patched code that it runs.
import ./decoded_code { DecodedCode }
import ./image { Image }
import ./isa { memory_size }
import ./machine { Exit, Machine, Memory }
import ./opcode
import ./patched_code { PatchedCode }
import ./watch { Watch }

pub data Target { machine: Machine, code: PatchedCode, decoded: DecodedCode }

pub fn Target.new(image: Image) -> Target {
  Target {
    machine: Machine.new(image),
    code: PatchedCode.new(image.code()),
    decoded: DecodedCode.new(image.code()),
  }
}

pub fn Target.plant(edit self, address: Int) {
  require @code.starts_instruction(address)
  claim @code.loaded == old @code.loaded and identical(@machine, old @machine)
  claim every at: Int {
    @code.is_planted(at) == (at == address or (old @code).is_planted(at))
  }

  @code.plant(address)
  @decoded.set_trap(address, true)
}

pub fn Target.lift(edit self, address: Int) {
  require @code.starts_instruction(address)
  claim @code.loaded == old @code.loaded and identical(@machine, old @machine)
  claim every at: Int {
    @code.is_planted(at) == (at != address and (old @code).is_planted(at))
  }

  @code.lift(address)
  @decoded.set_trap(address, false)
}

// Returns a byte of memory with the traps hidden. Whatever the user sees is read through here.
pub inline fn visible_byte(code: PatchedCode, memory: Memory, address: Int) -> u8 {
  require 0 <= address < memory_size
  claim result == if address < code.loaded.size { code.loaded[address] } else { memory[address] }

  if address < code.bytes.size { code.own_byte(address) } else { memory[address] }
}

pub fn Target.byte_at(self, address: Int) -> u8 {
  require 0 <= address < memory_size
  claim result
    == if address < @code.loaded.size { @code.loaded[address] } else { @machine.memory[address] }

  visible_byte(@code, @machine.memory.value, address)
}

pub fn Target.bytes_at(self, address: Int, size: Size) -> List<u8> {
  require 0 <= address <= memory_size - size
  claim result.size == size
  claim every i in 0..size { result[i] == @byte_at(address + i) }

  List.filled_by(size, i => @byte_at(address + i))
}

// Fills `bytes` as `bytes_at` would.
pub inline fn Target.read_into(self, address: Int, edit bytes: [u8]) {
  require 0 <= address <= memory_size - bytes.size
  claim every i in 0..bytes.size { bytes[i] == @byte_at(address + i) }

  if address >= @code.bytes.size {
    bytes.copy_from(@machine.memory[address..address + bytes.size])
  } else {
    bytes.copy_from(@bytes_at(address, bytes.size))
  }
}

// Returns whether the next instruction has this opcode in the program's own code.
pub fn Target.is_at(self, code: u8) -> Bool {
  @code.starts_instruction(@machine.pc) and @code.own_byte(@machine.pc) == code
}

// Runs at full speed, until the machine meets a trap or has executed `budget` instructions.
//
// Some of the planted traps that it meets are offered to the watch first. If that passes one, the
// displaced instruction is run, and the trap doesn't end the run.
pub fn Target.run(edit self, budget: Size, edit watch: Watch) -> Exit {
  claim @code.loaded == old @code.loaded
  claim every at: Int { @code.is_planted(at) == (old @code).is_planted(at) }

  var left = budget
  loop {
    before = @machine.executed
    stall = @machine.run_fast(edit @decoded, left, edit watch, @code)
    left -= @machine.executed - before
    if left == 0 { return :paused }
    match stall {
      :at_trap => return :trapped
      :low_on_budget => return @machine.run(@code.bytes, left)
      :needs_plain_step => {
        exit = @step()
        if exit is not :paused { return exit }
        left -= 1
      }
    }
  }
}

// The same with no debugger, so only the program's own traps end the run.
pub fn Target.run_alone(edit self, budget: Size) -> Exit {
  var watch = Watch.new(@machine.code_size)
  @run(budget, edit watch)
}

// Executes the program's own instruction at pc. If a trap has displaced it, the trap is lifted for
// that one instruction and then planted again.
pub fn Target.step(edit self) -> Exit {
  claim @code.loaded == old @code.loaded
  claim every at: Int { @code.is_planted(at) == (old @code).is_planted(at) }

  if @is_at(opcode.trap) {
    @machine.pass_trap()
    return :paused
  }

  address = @machine.pc
  if not @code.is_planted(address) { return @machine.run(@code.bytes, 1) }

  // The decoded code can keep its trap meanwhile, since the plain loop doesn't read it.
  @code.lift(address)
  exit = @machine.run(@code.bytes, 1)
  @code.plant(address)
  exit
}
