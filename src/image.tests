test "an image's file, worked by hand" {
  file: List<u8> = [0x7f, 0x50, 0x49, 0x50, 4, 0, 1, 0, 0, 0, 'h', 'i']
  image = decode(file)
  expect image.code() == [1, 0, 0, 0] and image.bytes[4..] == "hi".bytes
  expect image.encode() == file
}

test "the largest image is read back, and one more byte is refused" {
  image = Image { bytes: List.filled_by(memory_size, i => u8.wrap(i)), code_size: 0xfffc }
  expect decode(image.encode()) == image
  expect decode(image.encode() + [0]) fails :too_large
}

test "a damaged image is refused" {
  expect decode("") fails :bad_header
  expect decode(concat([magic, [4]])) fails :bad_header
  expect decode(concat([magic, [0, 0]])) fails :bad_code_size
  expect decode(concat([magic, [3, 0, 1, 0, 0]])) fails :bad_code_size
  expect decode(concat([magic, [8, 0, 1, 0, 0, 0]])) fails :truncated
}
