// Compares all the replies to random scripts with those of the plain debugger.
import random
import server/scenarios { CommandResult }
import ../assembler { Program }
import ../labels { Labels }
import ../long_samples { long_source }
import ../main { run_on }
import ../plain_session { random_transcript }
import ../samples { random_image }

// Checks all that's printed for a random script. The file holds the program.
fn expect_plain_replies(edit rng: random.Rng, file: [u8], program: Program) {
  transcript = random_transcript(edit rng, program)
  count = transcript.refusals.size
  var stderr = transcript.refusals.map(message => "error: {message}\n").join("")
  if count > 0 {
    stderr.add("pipdb: refused {count.with_noun("command", "commands")}\n")
  }

  expect run_on(file, "debug", transcript.typed)
    == CommandResult { exit_code: min(count, 1), stdout: transcript.printed, stderr }
}

test "a random script gets the plain debugger's replies, on a long program" (seed: u32)
    with scenarios {
  var rng = random.new(seed)
  source = long_source(edit rng)
  expect_plain_replies(edit rng, source, assembler.assemble(source))
}

test "a random script gets the plain debugger's replies, on random instructions" (seed: u32)
    with scenarios {
  var rng = random.new(seed)
  program = Program { image: random_image(edit rng), labels: Labels.new() }
  expect_plain_replies(edit rng, program.image.encode(), program)
}

test "a random script gets the plain debugger's replies, at high addresses" with scenarios {
  padding = each(8000, 15_000)  // The first puts the code on both sides of 0x8000.
  var rng = random.new(padding + each(0..3))
  source = long_source(edit rng, padding)
  expect_plain_replies(edit rng, source, assembler.assemble(source))
}
