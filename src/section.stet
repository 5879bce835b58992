// A section is one line of a block, and can be checked without any other line:
//
//   {17,SYMBOLS}
//
// After its number and the comma, the symbols stand for these bytes:
//
//   4 bytes   the block's id
//   the rest  the payload
//   4 bytes   the CRC-32 of the number, as 8 bytes, and of the id and the payload
//
// Numbers in bytes have their lowest byte first. Section 0 holds the block's heading. Sections 1
// and up hold the file, 40 bytes each, with the remainder in the last.
//
// A spare line is framed in the same way, but has an s before its number, as in {s17,SYMBOLS}, and
// its CRC takes that number as negative. There's no s0, whose CRC would be that of a heading.

must not panic

part proofs/section

import crc
import ./alphabet { Progress, is_symbol, packing }

pub const opener: u8 = '{'
pub const closer: u8 = '}'
pub const spare_sign: u8 = 's'

// With this many bytes of the file, a line has at most 72 columns until section 100,000.
pub const full_size = 40

// A heading with the longest name needs this much.
pub const max_payload = 279

// The limit keeps every offset within a Size.
pub const max_number = 1 << 50

const id_size = 4
const crc_size = 4
const max_bytes = id_size + max_payload + crc_size

pub type Number = Int where 0 <= it <= max_number
pub type BlockId = distinct u32

pub data Section { block: BlockId, number: Number, payload: [u8], is_spare: Bool = false }
  where payload.size <= max_payload and (number >= 1 or not is_spare)

// The bytes that a section's symbols stand for, as the top of this file gives them.
pub spec fn Section.frame(self) -> [u8] {
  id_and_payload = u32(@block).le_bytes()[..] + @payload
  of_number = crc.crc32_of(0, number_bytes(@number, @is_spare))
  id_and_payload + crc.crc32_of(of_number, id_and_payload).le_bytes()[..]
}

// What stands between the braces of its line.
pub spec fn Section.symbols(self) -> [u8] {
  sign(@is_spare) + signed_decimal(@number) + [','] + packing(@frame())
}

spec fn sign(is_spare: Bool) -> [u8] {
  if is_spare { ['s'] } else { [] }
}

spec fn number_bytes(number: Number, is_spare: Bool) -> [u8; 8] {
  u64.wrap(if is_spare { -number } else { number }).le_bytes()
}

fn checksum(number: Number, is_spare: Bool, id_and_payload: [u8]) -> u32 {
  signed = if is_spare { -number } else { number }
  crc.crc32(crc.crc32(0, u64.wrap(signed).le_bytes()), id_and_payload)
}

// Appends the section's line, with its line break.
pub fn Section.write(self, edit text: List<u8>) {
  claim text == old text + ['{'] + @symbols() + ['}', '\n']

  var bytes = [u8(0); max_bytes]
  crc_at = id_size + @payload.size
  bytes.store_le32(0, u32(@block))
  bytes[id_size..crc_at].copy_from(@payload)
  bytes.store_le32(crc_at, checksum(@number, @is_spare, bytes[..crc_at]))

  text.push(opener)
  if @is_spare { text.push(spare_sign) }
  text.extend_number(@number, 10)
  text.push(',')
  alphabet.pack(bytes[..crc_at + crc_size], edit text)
  text.extend([closer, '\n'])
}

// A section that's being read. Its symbols can arrive in pieces of any size.
pub type Draft {
  pub readonly place: Place,
  bytes: [u8; max_bytes],
  pub readonly is_closed: Bool = false,
}
  claim if @is_closed { has_right_crc(@place, @bytes) }

// How far a draft has got.
pub type Place {
  stage: Stage = :number,
  is_spare: Bool = false,
  number: Number = 0,
  progress: Progress,
  pub readonly symbols: ProofOnly<List<u8>> = proof_only([]),  // all that it has had
}
  claim is_after(@symbols, @stage, @is_spare, @number, @progress.symbols)

type Stage = number | bytes | spoiled

// Whether its bytes are those of its symbols, which a rewind to just any place wouldn't keep true.
pub spec fn Draft.is_sound(self) -> Bool { @place.progress.has_filled(@bytes) }

// Whether it has unpacked this section's bytes, with the CRC that's right for them, and no more.
pub spec fn Draft.holds(self, section: Section) -> Bool {
  @place.number == section.number
    and @place.is_spare == section.is_spare
    and @place.progress.size <= max_bytes
    and @bytes[..@place.progress.size] == section.frame()
}

pub spec fn Draft.can_close(self) -> Bool { has_right_crc(@place, @bytes) }

pub fn Place.start() -> Place { Place { progress: Progress.new() } }

pub fn Draft.new() -> Draft { Draft { place: Place.start(), bytes: [0; max_bytes] } }

// Forgets the symbols that were added since it was at this place.
pub fn Draft.rewind(edit self, earlier: Place) {
  claim @place.symbols == earlier.symbols
  claim if earlier.symbols.is_empty() { @is_sound() }

  @is_closed = false
  @place = earlier
}

// Whether it has had symbols that no section could begin with.
pub fn Draft.is_spoiled(self) -> Bool {
  claim result == is_hopeless(@place.symbols)

  @place.stage == :spoiled
}

pub fn Draft.add(edit self, symbols: [u8]) {
  claim @place.symbols == old @place.symbols + symbols
  claim if (old self).is_sound() { @is_sound() }

  @is_closed = false
  edit place = @place
  var at = 0
  while place.stage == :number and at < symbols.size {
    place.add_to_number(symbols[at])
    at += 1
  }

  proof reads_on(place.symbols, symbols[at..])
  if place.stage == :bytes and not place.progress.unpack(symbols[at..], edit @bytes) {
    place.stage = :spoiled
  }

  place.symbols = proof_only(place.symbols + symbols[at..])
}

fn Place.add_to_number(edit self, symbol: u8) {
  proved require @stage == :number
  claim @symbols == old @symbols + [symbol] and identical(@progress, old @progress)

  @symbols = proof_only(@symbols + [symbol])
  if @is_spare and @number == 0 and symbol is not '1'..='9' {
    @stage = :spoiled
  } else if symbol == ',' {
    @stage = :bytes
  } else if symbol.to_digit(10) is some(digit) and Number.of(@number * 10 + digit) is some(number) {
    @number = number
  } else if symbol == spare_sign and @number == 0 {
    @is_spare = true
  } else {
    @stage = :spoiled
  }
}

// Ends the draft and returns true, if the symbols so far make a whole section whose CRC is right.
pub fn Draft.close(edit self) -> Bool {
  claim result == @is_closed and @is_closed == (old self).can_close()
  claim identical(self, Draft { ..old self, is_closed: @is_closed })

  Place { stage, is_spare, number, progress, .. } = @place
  crc_at = progress.size - crc_size
  @is_closed = stage == :bytes
    and progress.is_at_end()
    and id_size <= crc_at <= id_size + max_payload
    and @bytes.load_le32(crc_at) == checksum(number, is_spare, @bytes[..crc_at])
  @is_closed
}

// Returns none unless the draft has been closed.
pub fn Draft.section(self) -> Section? {
  claim (result is not none) == @is_closed
  claim if result is some(section) { @holds(section) }

  if not @is_closed { return none }
  payload = try @bytes[..max_bytes - crc_size].slice(id_size, @place.progress.size - crc_size)
  Section {
    block: BlockId(@bytes.load_le32(0)),
    number: @place.number,
    payload,
    is_spare: @place.is_spare,
  }
}

// What `write` puts between the braces is all symbols, and never spoils a draft.
pub proof fn has_only_symbols(section: Section) {
  claim section.symbols().all(byte => is_symbol(byte)) and not is_hopeless(section.symbols())

  line_is_parsed(section)
}

// A draft that has had a section's symbols can be closed, and holds that section and no other.
pub proof fn reads_back(draft: Draft, sent: Section) {
  require draft.is_sound(), draft.place.symbols == sent.symbols()

  claim draft.can_close()
  claim every found: Section { draft.holds(found) == (found == sent) }

  line_is_parsed(sent)
  alphabet.unpacks(draft.place.progress, draft.bytes, sent.frame())
  frame_has_parts(sent)
  prove draft.bytes[..sent.frame().size - crc_size] == sent.frame()[..sent.frame().size - crc_size]
  prove every found: Section {
    if draft.holds(found) { found == sent }
  } by {
    frame_has_parts(found)
  }
}
