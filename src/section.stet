// A section is one line of a block, and can be checked without any other line:
//
//   {17,SYMBOLS}
//
// After its number and the comma, the symbols stand for these bytes:
//
//   4 bytes   the block's id
//   the rest  the payload
//   4 bytes   the CRC-32 of the number, as 8 bytes, and of the id and the payload
//
// Numbers in bytes have their lowest byte first. Section 0 holds the block's heading. Sections 1
// and up hold the file, 40 bytes each, with the remainder in the last.

must not panic

import crc
import ./alphabet { Progress }

pub const opener: u8 = '{'
pub const closer: u8 = '}'

// With this many bytes of the file, a line has at most 72 columns until section 100,000.
pub const full_size = 40

// A heading with the longest name needs this much.
pub const max_payload = 279

// The limit keeps every offset within a Size.
pub const max_number = 1 << 50

const id_size = 4
const crc_size = 4
const max_bytes = id_size + max_payload + crc_size

pub type Number = Int where 0 <= it <= max_number
pub type BlockId = distinct u32
pub data Section { block: BlockId, number: Number, payload: [u8] } where payload.size <= max_payload

fn checksum(number: Number, id_and_payload: [u8]) -> u32 {
  crc.crc32(crc.crc32(0, u64(number).le_bytes()), id_and_payload)
}

// Appends the section's line, with its line break.
pub fn Section.write(self, edit text: List<u8>) {
  var bytes = [u8(0); max_bytes]
  crc_at = id_size + @payload.size
  bytes.store_le32(0, u32(@block))
  bytes[id_size..crc_at].copy_from(@payload)
  bytes.store_le32(crc_at, checksum(@number, bytes[..crc_at]))

  text.push(opener)
  text.extend_number(@number, 10)
  text.push(',')
  alphabet.pack(bytes[..crc_at + crc_size], edit text)
  text.extend([closer, '\n'])
}

// A section that's being read. Its symbols can arrive in pieces of any size.
pub type Draft { pub readonly place: Place, bytes: [u8; max_bytes] }

// How far a draft has got.
pub type Place { stage: Stage = :number, number: Number = 0, progress: Progress }

type Stage = number | bytes | spoiled | closed

pub fn Place.start() -> Place { Place { progress: Progress.new() } }

pub fn Draft.new() -> Draft { Draft { place: Place.start(), bytes: [0; max_bytes] } }

// Forgets the symbols that were added since it was at this place.
pub fn Draft.rewind(edit self, earlier: Place) { @place = earlier }

// Whether it has had symbols that no section could begin with.
pub fn Draft.is_spoiled(self) -> Bool { @place.stage == :spoiled }

pub fn Draft.add(edit self, symbols: [u8]) {
  edit place = @place
  var at = 0
  while place.stage == :number and at < symbols.size {
    place.add_to_number(symbols[at])
    at += 1
  }

  if place.stage == :bytes and not place.progress.unpack(symbols[at..], edit @bytes) {
    place.stage = :spoiled
  }
}

fn Place.add_to_number(edit self, symbol: u8) {
  if symbol == ',' {
    @stage = :bytes
  } else if symbol.to_digit(10) is some(digit) and Number.of(@number * 10 + digit) is some(number) {
    @number = number
  } else {
    @stage = :spoiled
  }
}

// Ends the draft and returns true, if the symbols so far make a whole section whose CRC is right.
pub fn Draft.close(edit self) -> Bool {
  Place { stage, number, progress } = @place
  crc_at = progress.size - crc_size
  is_whole = stage == :bytes
    and progress.is_at_end()
    and id_size <= crc_at <= id_size + max_payload
    and @bytes.load_le32(crc_at) == checksum(number, @bytes[..crc_at])
  if is_whole { @place.stage = :closed }
  is_whole
}

// Returns none unless the draft has been closed.
pub fn Draft.section(self) -> Section? {
  if @place.stage != :closed { return none }
  payload = try @bytes[..max_bytes - crc_size].slice(id_size, @place.progress.size - crc_size)
  Section { block: BlockId(@bytes.load_le32(0)), number: @place.number, payload }
}
