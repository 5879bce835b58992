fn packed(bytes: [u8]) -> List<u8> {
  var text = List<u8>()
  pack(bytes, edit text)
  text
}

test "the alphabet, worked by hand" {
  expect packed([]) == "".bytes
  expect packed([0b000001_00, 0b1010_0010, 0b11_111111]) == "1aA?".bytes
  expect packed([0b111110_01]) == ",d".bytes
  expect packed([0, 1]) == "004".bytes
}

// A round trip would still pass if pack and unpack shared a mistake, so this goes a bit at a time.
test "pack matches a plain version" (bytes: List<u8>) {
  var expected = List.filled((bytes.size * 8 + 5) / 6, 0)
  for bit in 0..bytes.size * 8 {
    if (bytes[bit / 8] >> (7 - bit % 8)) & 1 == 1 { expected[bit / 6] += 1 << (5 - bit % 6) }
  }

  expect packed(bytes) == expected.map(value => symbols[value])
}

test "unpacking undoes packing, wherever the symbols are cut" (bytes: List<u8>, cuts: List<u8>) {
  text = packed(bytes)
  var progress = Progress.new(), out = List.filled(bytes.size, u8(0)), at = 0
  for cut in cuts {
    end = min(at + cut % 11, text.size)
    expect progress.unpack(text[at..end], edit out)
    at = end
  }

  expect progress.unpack(text[at..], edit out)
  expect out == bytes and progress.size == bytes.size and progress.is_at_end()
}

test "symbols that don't fit are refused" {
  var progress = Progress.new(), out = [u8(0); 3]
  expect not progress.unpack("111111", edit out)
  expect (progress.size, progress.bits, progress.bit_count) == (0, 0, 0) and out == [0, 0, 0]
}

test "a spare symbol, or padding that isn't zero, is not an end" {
  var progress = Progress.new(), out = [u8(0); 4]
  expect progress.unpack(each("00000", "01", "001"), edit out)
  expect not progress.is_at_end()
}
