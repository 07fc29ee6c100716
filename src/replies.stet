// What a session prints. It's gathered into large writes, since a script may stop the program many
// thousands of times a second.
import ./machine { time_slice }

// This is half of what a pipe holds, so that its reader can empty one half as we fill the other.
const write_size = 32 * 1024

pub type Replies {
  waiting: List<u8> = [],
  // Whether the bytes before `waiting` ended in the middle of a line.
  is_mid_line: Bool = false,
  // How many instructions have run since the last write.
  delay: Size = 0,
}

pub fn Replies.new() -> Replies { Replies {} }

pub fn Replies.add(edit self, bytes: [u8]) { @add_with((edit out) => out.extend(bytes)) }

// `write` appends to the list that it's given.
pub inline fn Replies.add_with(edit self, write: fn(edit List<u8>)) {
  write(edit @waiting)
  if @waiting.size >= write_size { @flush() }
}

// Ends a line that the program has left unfinished.
pub fn Replies.end_line(edit self) {
  if @ends_mid_line() { @waiting.push('\n') }
}

fn Replies.ends_mid_line(self) -> Bool {
  if @waiting.last() is some(last) { last != '\n' } else { @is_mid_line }
}

// Many short runs mustn't hold a reply back for much longer than one long run does.
pub fn Replies.count_run(edit self, instructions: Size) {
  @delay += instructions
  if @delay >= time_slice { @flush() }
}

pub fn Replies.flush(edit self) {
  @delay = 0
  if @waiting.is_empty() { return }
  @is_mid_line = @ends_mid_line()
  Stdout.write(@waiting)
  _ = Stdout.flush()  // The runtime reports lost output when the program exits.
  @waiting.clear()
}
