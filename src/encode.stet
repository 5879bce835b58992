// Turns a file into the lines of a block.
import io
import sha256
import ./block { section_count }
import ./group { group_bytes, group_size, max_spares }
import ./heading { FileSize, Heading, digest_of }
import ./section { BlockId, Section, full_size }
import ./selection { Selection }

const sections_per_read = 4 * group_size

pub type SpareCount = Int where 1 <= it <= max_spares

// Which of a block's lines to print.
pub type Sending = plain | with_spares(SpareCount) | only(Selection)

// Passes the block's lines to `add`. The file is read twice, since each line has the block's id,
// and that depends on all of the file.
pub fn encode(file: io.File, name: [u8], take sending: Sending, add: fn([u8]) fails io.Error) {
  file.fail_if_changed(() => {
    heading = describe(file, name)
    if sending is :only(selection) { selection.check_against(section_count(heading.size)) }

    block = heading.block_id()
    var text = List<u8>(), buffer = [u8(0); sections_per_read * full_size]
    heading_section = Section { block, number: 0, payload: heading.payload() }
    if sending.wants(0) { heading_section.write(edit text) }
    add(text)

    var hash = sha256.Sha256.new()
    for at in 0..heading.size by buffer.size {
      edit bytes = buffer[..min(buffer.size, heading.size - at)]
      if file.read_at(at, edit bytes) < bytes.size { fail file.error(:changed) }
      hash.add(bytes)
      text.clear()
      for start in 0..bytes.size by group_bytes {
        (first_number, part) =
          ((at + start) / full_size + 1, bytes[start..].first_items(group_bytes))
        write_sections(block, first_number, part, edit sending, edit text)
        if sending is :with_spares(count) {
          write_spares(block, first_number, part, count, edit text)
          heading_section.write(edit text)
        }
      }

      add(text)
    }

    // A file can change and keep its size and time, as it does if it's mapped into memory.
    if digest_of(hash) != heading.digest { fail file.error(:changed) }
  })
}

// Reads a whole file, to make its heading.
pub fn describe(file: io.File, name: [u8]) -> Heading {
  var size: FileSize = 0, hash = sha256.Sha256.new()
  file.read_with(bytes => {
    size = FileSize.of(size + bytes.size) else fail file.error(:too_large)
    hash.add(bytes)
  })

  Heading.new(size, digest_of(hash), name)
}

fn write_sections(
  block: BlockId,
  first_number: Int,
  bytes: [u8],
  edit sending: Sending,
  edit text: List<u8>,
) {
  for at in 0..bytes.size by full_size {
    number = first_number + at / full_size
    payload = bytes[at..min(at + full_size, bytes.size)]
    if sending.wants(number) { Section { block, number, payload }.write(edit text) }
  }
}

fn write_spares(
  block: BlockId,
  first_number: Int,
  bytes: [u8],
  count: SpareCount,
  edit text: List<u8>,
) {
  for spare in 0..count {
    payload = group.spare_bytes(spare, bytes)
    Section { block, number: first_number + spare, payload, is_spare: true }.write(edit text)
  }
}

fn Sending.wants(edit self, number: Int) -> Bool {
  if edit self is :only(selection) { selection.advance_to(number) } else { true }
}
