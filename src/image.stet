// A program's bytes, and the file that holds them:
//
//   4 bytes   7f 50 49 50, which is "\x7fPIP"
//   2 bytes   the size of the code, low byte first
//   the rest  the code and then the data, which are loaded together at address 0
import ./isa { instruction_size, memory_size }

const magic: [u8; 4] = [0x7f, 'P', 'I', 'P']
const header_size = 6

// The code leaves the last address free, so that the address after any instruction fits in a word.
pub type CodeSize = Int where 0 < it < memory_size and it % instruction_size == 0

pub data Image { bytes: List<u8>, code_size: CodeSize } where code_size <= bytes.size <= memory_size

pub table Damaged | message: Str {
  bad_header      | "the image's header is damaged"
  bad_code_size   | "the image's code isn't one or more whole instructions"
  truncated       | "the image ends before its code does"
  too_large       | "the image doesn't fit in the machine's 64 KiB"
}

pub fn Image.code(self) -> [u8] { @bytes[..@code_size] }

pub fn is_image(file: [u8]) -> Bool { file.starts_with(magic) }

pub fn Image.encode(self) -> List<u8> { concat([magic, u16(@code_size).le_bytes(), @bytes]) }

pub fn decode(file: [u8]) -> Image fails Damaged {
  claim never panics

  if not is_image(file) or file.size < header_size { fail :bad_header }
  code_size = CodeSize.of(file.load_le16(magic.size)) else fail :bad_code_size
  bytes = file[header_size..]
  if bytes.size < code_size { fail :truncated }
  if bytes.size > memory_size { fail :too_large }
  Image { bytes, code_size }
}
