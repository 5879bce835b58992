type Payload = List<u8> where it.size <= max_payload

// The tests of other modules use these two as well.
pub fn line_of(section: Section) -> Text {
  var line = List<u8>()
  section.write(edit line)
  line.utf8_lossy()
}

// Returns a line whose CRC is right, whatever it says. A negative number makes it a spare line.
pub fn forged(number: Int, payload: [u8], block: u32 = 1) -> Text {
  line_of(Section { block: BlockId(block), number: number.abs(), payload, is_spare: number < 0 })
}

fn symbols_of(section: Section) -> List<u8> {
  copy line_of(section).bytes.trim_chars(ascii_set("\{}\n"))
}

fn is_section(symbols: [u8]) -> Bool {
  var draft = Draft.new()
  draft.add(symbols)
  draft.close()
}

// The expected line was worked out with Python's zlib and base64.
test "the format of a line" {
  expect line_of(Section { block: BlockId(0x1234_5678), number: 17, payload: "hello" })
    == "\{17,k5hv4oLNI6TSDfrqht}\n"
  expect line_of(Section {
    block: BlockId(0x1234_5678),
    number: 17,
    payload: "hello",
    is_spare: true,
  }) == "\{s17,k5hv4oLNI6TScEjG8l}\n"
}

test "a full line has 72 columns at section 99,999" {
  line = line_of(Section { block: BlockId(0), number: 99_999, payload: [u8(0); full_size] })
  expect line.trim_end().size == 72
}

test "a section reads back, wherever it's cut" (
  id: u32,
  number: Number,
  payload: Payload,
  is_spare: Bool,
  cut: u8,
) {
  section = Section { block: BlockId(id), number, payload, is_spare: is_spare and number >= 1 }
  symbols = symbols_of(section)
  var draft = Draft.new()
  draft.add(symbols[..cut % symbols.size])
  draft.add(symbols[cut % symbols.size..])
  expect draft.section() is none
  expect draft.close() and draft.section() == section
}

test "a section with any one symbol changed, lost or added is refused" {
  is_spare = each(false, true)
  symbols = symbols_of(Section { block: BlockId(7), number: 12, payload: "some bytes", is_spare })
  expect is_section(symbols)
  for at, symbol in symbols {
    expect not is_section(concat([symbols[..at], symbols[at + 1..]]))
    for other in "01asZ,?".bytes {
      expect not is_section(concat([symbols[..at + 1], [other], symbols[at + 1..]]))
      if other != symbol {
        expect not is_section(concat([symbols[..at], [other], symbols[at + 1..]]))
      }
    }
  }
}

test "the longest payload fits, and a longer one or a huge number spoils a draft" {
  longest = Section { block: BlockId(7), number: max_number, payload: [u8(9); max_payload] }
  expect is_section(symbols_of(longest))

  var draft = Draft.new()
  draft.add(each(symbols_of(longest) + ['0'], copy "{max_number + 1},".bytes, copy "1a".bytes))
  expect draft.is_spoiled()
}

test "an s in front doesn't turn a section or a heading into a spare line" {
  symbols = symbols_of(Section { block: BlockId(7), number: each(0, 1, 12), payload: "bytes" })
  expect not is_section(concat(["s", symbols]))
}
