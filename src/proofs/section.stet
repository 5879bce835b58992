// A plain model of a draft, and the steps of the proofs about it.
part of section

// `body` has the symbols after the comma, once there has been one.
spec data Parsed { is_spare: Bool, number: Int, body: List<u8>? }

// Returns none if no section's symbols begin like this.
spec fn parsed(symbols: [u8]) -> Parsed? {
  claim if result is some(so_far) { 0 <= so_far.number <= max_number }
  claim if result is some(so_far) and so_far.body is some(body) {
    fits(body) and (so_far.number >= 1 or not so_far.is_spare)
  }

  last = symbols.last() else return Parsed { is_spare: false, number: 0, body: none }
  before = try parsed(symbols[..symbols.size - 1])
  if before.body is some(body) { return with_body(before, body + [last]) }
  if before.is_spare and before.number == 0 and last is not '1'..='9' { return none }
  if last == ',' { return with_body(before, []) }
  if last == 's' and before.number == 0 { return Parsed { ..before, is_spare: true } }
  number = before.number * 10 + (Int(last) - '0')
  if last is '0'..='9' and number <= max_number { Parsed { ..before, number } } else { none }
}

spec fn with_body(start: Parsed, body: [u8]) -> Parsed? {
  if fits(body) { Parsed { ..start, body } } else { none }
}

spec fn fits(body: [u8]) -> Bool { 6 * body.size / 8 <= max_bytes }

pub spec fn is_hopeless(symbols: [u8]) -> Bool { parsed(symbols) is none }

spec fn is_after(symbols: [u8], stage: Stage, is_spare: Bool, number: Int, unpacked: [u8]) -> Bool {
  so_far = parsed(symbols) else return stage == :spoiled
  so_far.is_spare == is_spare
    and so_far.number == number
    and if so_far.body is some(body) {
      stage == :bytes and unpacked == body
    } else {
      stage == :number and unpacked.is_empty()
    }
}

spec fn has_right_crc(place: Place, bytes: [u8; max_bytes]) -> Bool {
  crc_at = place.progress.size - crc_size
  place.stage == :bytes
    and place.progress.is_at_end()
    and id_size <= crc_at <= id_size + max_payload
    and bytes.load_le32(crc_at)
      == crc.crc32_of(crc.crc32_of(0, number_bytes(place.number, place.is_spare)), bytes[..crc_at])
}

pub proof fn stays_hopeless(symbols: [u8], more: [u8]) {
  claim if is_hopeless(symbols) { is_hopeless(symbols + more) }
}

proof fn reads_on(symbols: [u8], more: [u8]) {
  claim if parsed(symbols) is none { parsed(symbols + more) is none }
  claim if parsed(symbols) is some(so_far) and so_far.body is some(body) {
    parsed(symbols + more) == with_body(so_far, body + more)
  }

  if more.size > 0 { reads_on(symbols, more[..more.size - 1]) }
}

proof fn number_is_parsed(is_spare: Bool, number: Number) {
  require number >= 1 or not is_spare

  claim parsed(sign(is_spare) + signed_decimal(number)) == Parsed { is_spare, number, body: none }

  if number >= 10 { number_is_parsed(is_spare, number / 10) }
}

proof fn line_is_parsed(section: Section) {
  claim parsed(section.symbols())
    == Parsed { is_spare: section.is_spare, number: section.number, body: packing(section.frame()) }

  number_is_parsed(section.is_spare, section.number)
  reads_on(
    sign(section.is_spare) + signed_decimal(section.number) + [','],
    packing(section.frame()),
  )
}

proof fn frame_has_parts(section: Section) {
  spec frame = section.frame()
  spec crc_at = id_size + section.payload.size
  claim frame.size == crc_at + crc_size
  claim frame.load_le32(0) == u32(section.block) and frame[id_size..crc_at] == section.payload
  claim frame.load_le32(crc_at) == crc.crc32_of(
    crc.crc32_of(0, number_bytes(section.number, section.is_spare)),
    frame[..crc_at],
  )
}
