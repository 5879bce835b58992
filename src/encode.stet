// Turns a file into the lines of a block.
import io
import sha256
import ./block { section_count }
import ./heading { FileSize, Heading, digest_of }
import ./section { BlockId, Section, full_size }
import ./selection { Selection }

const sections_per_read = 800

// Which of a block's lines to print.
pub type Sending = plain | only(Selection)

// Passes the block's lines to `add`. The file is read twice, since each line has the block's id,
// and that depends on all of the file.
pub fn encode(file: io.File, name: [u8], take sending: Sending, add: fn([u8]) fails io.Error) {
  file.fail_if_changed(() => {
    heading = describe(file, name)
    if sending is :only(selection) { selection.check_against(section_count(heading.size)) }

    block = heading.block_id()
    var text = List<u8>(), buffer = [u8(0); sections_per_read * full_size]
    if sending.wants(0) {
      Section { block, number: 0, payload: heading.payload() }.write(edit text)
    }

    add(text)

    var hash = sha256.Sha256.new()
    for at in 0..heading.size by buffer.size {
      edit bytes = buffer[..min(buffer.size, heading.size - at)]
      if file.read_at(at, edit bytes) < bytes.size { fail file.error(:changed) }
      hash.add(bytes)
      text.clear()
      write_sections(block, at / full_size + 1, bytes, edit sending, edit text)
      add(text)
    }

    // A file can change and keep its size and time, as it does if it's mapped into memory.
    if digest_of(hash) != heading.digest { fail file.error(:changed) }
  })
}

// Reads a whole file, to make its heading.
pub fn describe(file: io.File, name: [u8]) -> Heading {
  var size: FileSize = 0, hash = sha256.Sha256.new()
  file.read_with(bytes => {
    size = FileSize.of(size + bytes.size) else fail file.error(:too_large)
    hash.add(bytes)
  })

  Heading.new(size, digest_of(hash), name)
}

fn write_sections(
  block: BlockId,
  first_number: Int,
  bytes: [u8],
  edit sending: Sending,
  edit text: List<u8>,
) {
  for at in 0..bytes.size by full_size {
    number = first_number + at / full_size
    payload = bytes[at..min(at + full_size, bytes.size)]
    if sending.wants(number) { Section { block, number, payload }.write(edit text) }
  }
}

fn Sending.wants(edit self, number: Int) -> Bool {
  if edit self is :only(selection) { selection.advance_to(number) } else { true }
}
