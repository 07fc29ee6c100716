// The numbers and names that both the assembler and the debugger's commands read.
import scan { Scanner }

pub const name_chars = ascii_set_where(c => c is 'a'..='z' | 'A'..='Z' | '0'..='9' | '_')

// Returns the name that comes next, if one does.
pub inline fn eat_name(edit input: Scanner) -> Str? {
  first = try input.skip_to_token()
  if not name_chars.has(first) or first.is_digit() { return none }
  input.eat_word(name_chars)
}

// Accepts decimal, or hex after 0x.
pub fn parse_number(text: Str) -> Int? {
  if text.strip_prefix("0x") is some(hex) { hex.parse_digits(16) } else { text.parse_digits(10) }
}

// Reads a word that's written as 10, 0x0a or '\n'.
pub fn read_number(edit input: Scanner) -> u16 {
  if input.eat_token("'") {
    bytes = read_quoted(edit input, "'")
    [byte] = bytes else fail input.error("expected one ASCII character between the quotes")
    return byte
  }

  word = input.eat_word(name_chars)
  if word.is_empty() { fail input.error("expected a value") }
  if parse_number(word) is some(n) and u16.of(n) is some(value) { return value }
  fail input.error("{word} isn't a number from 0 to 65535")
}

// Reads what follows an opening quote, up to and including the closing one.
pub fn read_quoted(edit input: Scanner, quote: Str) -> List<u8> {
  var text = ""
  while not input.eat(quote) {
    char = input.next() else fail input.error("the quote isn't closed")
    text.push_char(if char == '\\' { read_escape(edit input) } else { char })
  }

  text.into_bytes()
}

fn read_escape(edit input: Scanner) -> Char {
  match input.next() {
    some('n') => '\n'
    some('t') => '\t'
    some('0') => '\0'
    some('\\') => '\\'
    some('\'') => '\''
    some('"') => '"'
    else => fail input.error("unknown escape")
  }
}

pub fn expect_end(edit input: Scanner) {
  if input.skip_to_token() is not none { fail input.error("unexpected `{input.rest.trim_end()}`") }
}
