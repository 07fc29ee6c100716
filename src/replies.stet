// What a session prints. It's gathered into large writes, since a script may stop the program many
// thousands of times a second.
import io
import ./machine { time_slice }

// This is half of what a pipe holds, so that its reader can empty one half as we fill the other.
const write_size = 32 * 1024

pub type Replies {
  waiting: List<u8> = [],
  // Whether the bytes before `waiting` ended in the middle of a line.
  is_mid_line: Bool = false,
  // How many instructions have run since the last write.
  delay: Size = 0,
  // The latest write that failed, if any has.
  pub readonly failure: io.Error? = none,
  // All that has been written. Only proofs have this.
  written: ProofOnly<List<u8>> = proof_only([]),
}
  claim @is_mid_line == is_unfinished(@written)

// All that has been added, whether it has been written or is still waiting.
pub spec fn Replies.text(self) -> [u8] { @written + @waiting }

pub spec fn is_unfinished(text: [u8]) -> Bool { text.size > 0 and text[text.size - 1] != '\n' }

// The same text, with any unfinished line ended.
pub spec fn ended(text: [u8]) -> [u8] {
  if is_unfinished(text) { text + ['\n'] } else { text }
}

pub fn Replies.new() -> Replies {
  claim result.text().size == 0

  Replies {}
}

pub fn Replies.add(edit self, bytes: [u8]) {
  claim @text() == (old self).text() + bytes

  @add_with((edit out) => out.extend(bytes))
}

// `write` appends to the list that it's given.
pub inline fn Replies.add_with(edit self, write: fn(edit List<u8>)) {
  write(edit @waiting)
  if @waiting.size >= write_size { @flush() }
}

// Ends a line that the program has left unfinished.
pub fn Replies.end_line(edit self) {
  claim @text() == ended((old self).text())

  if @ends_mid_line() { @waiting.push('\n') }
}

fn Replies.ends_mid_line(self) -> Bool {
  if @waiting.last() is some(last) { last != '\n' } else { @is_mid_line }
}

// Many short runs mustn't hold a reply back for much longer than one long run does.
pub fn Replies.count_run(edit self, instructions: Size) {
  claim @text() == (old self).text()

  @delay += instructions
  if @delay >= time_slice { @flush() }
}

pub fn Replies.flush(edit self) {
  claim @text() == (old self).text() and @waiting.is_empty()

  // It writes just what was waiting, once.
  claim io.write_stdout.calls.size == if (old @waiting).is_empty() { 0 } else { 1 }
  claim before io.write_stdout(bytes) { bytes == old @waiting }

  @delay = 0
  if @waiting.is_empty() { return }
  @is_mid_line = @ends_mid_line()
  io.write_stdout(@waiting) catch e { @failure = e }
  @written = proof_only(@written + @waiting)
  @waiting.clear()
}

// A prompt isn't part of the text, since it's the user who ends its line.
pub fn Replies.prompt(edit self, prompt: Str) {
  claim @text() == (old self).text()

  @flush()
  io.write_stdout(prompt) catch e { @failure = e }
}

// Returns false once a write has shown that nothing reads them.
pub fn Replies.have_reader(self) -> Bool { @failure?.reason is not some(:closed) }
