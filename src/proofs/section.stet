// A plain model of a draft, and the steps of the proofs about it.
part of section

// `body` has the symbols after the comma, once there has been one.
spec data Parsed { number: Int, body: List<u8>? }

// Returns none if no section's symbols begin like this.
spec fn parsed(symbols: [u8]) -> Parsed? {
  claim if result is some(so_far) { 0 <= so_far.number <= max_number }
  claim if result is some(so_far) and so_far.body is some(body) { fits(body) }

  last = symbols.last() else return Parsed { number: 0, body: none }
  before = try parsed(symbols[..symbols.size - 1])
  if before.body is some(body) { return with_body(before.number, body + [last]) }
  if last == ',' { return with_body(before.number, []) }
  number = before.number * 10 + (Int(last) - '0')
  if last is '0'..='9' and number <= max_number { Parsed { number, body: none } } else { none }
}

spec fn with_body(number: Int, body: [u8]) -> Parsed? {
  if fits(body) { Parsed { number, body } } else { none }
}

spec fn fits(body: [u8]) -> Bool { 6 * body.size / 8 <= max_bytes }

pub spec fn is_hopeless(symbols: [u8]) -> Bool { parsed(symbols) is none }

spec fn is_after(symbols: [u8], stage: Stage, number: Int, unpacked: [u8]) -> Bool {
  so_far = parsed(symbols) else return stage == :spoiled
  so_far.number == number
    and if so_far.body is some(body) {
      stage == :bytes and unpacked == body
    } else {
      stage == :number and unpacked.is_empty()
    }
}

spec fn has_right_crc(place: Place, bytes: [u8; max_bytes]) -> Bool {
  crc_at = place.progress.size - crc_size
  place.stage == :bytes
    and place.progress.is_at_end()
    and id_size <= crc_at <= id_size + max_payload
    and bytes.load_le32(crc_at)
      == crc.crc32_of(crc.crc32_of(0, u64(place.number).le_bytes()), bytes[..crc_at])
}

pub proof fn stays_hopeless(symbols: [u8], more: [u8]) {
  claim if is_hopeless(symbols) { is_hopeless(symbols + more) }
}

proof fn reads_on(symbols: [u8], more: [u8]) {
  claim if parsed(symbols) is none { parsed(symbols + more) is none }
  claim if parsed(symbols) is some(so_far) and so_far.body is some(body) {
    parsed(symbols + more) == with_body(so_far.number, body + more)
  }

  if more.size > 0 { reads_on(symbols, more[..more.size - 1]) }
}

proof fn number_is_parsed(number: Number) {
  claim parsed(signed_decimal(number)) == Parsed { number, body: none }

  if number >= 10 { number_is_parsed(number / 10) }
}

proof fn line_is_parsed(section: Section) {
  claim parsed(section.symbols())
    == Parsed { number: section.number, body: packing(section.frame()) }

  number_is_parsed(section.number)
  reads_on(signed_decimal(section.number) + [','], packing(section.frame()))
}

proof fn frame_has_parts(section: Section) {
  spec frame = section.frame()
  spec crc_at = id_size + section.payload.size
  claim frame.size == crc_at + crc_size
  claim frame.load_le32(0) == u32(section.block) and frame[id_size..crc_at] == section.payload
  claim frame.load_le32(crc_at)
    == crc.crc32_of(crc.crc32_of(0, u64(section.number).le_bytes()), frame[..crc_at])
}
