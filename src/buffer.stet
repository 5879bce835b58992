// A piece of text of limited size, for the second look, which allocates nothing.

must not panic

import ./byte_class { Class, class_of }

// This much is kept of the text before a section, which is where its prefix is looked for.
pub const max_lead = 4 * 1024

// There's room for those, and for 16 KiB between the section's braces.
pub const max_text = max_lead + 16 * 1024

// This much of the text's start and of its end is always kept.
const end_size = max_text / 3

pub type Buffer { bytes: [u8; max_text], size: Int = 0 } where 0 <= size <= max_text

pub fn Buffer.new() -> Buffer { Buffer { bytes: [0; max_text] } }

pub fn Buffer.text(self) -> [u8] { @bytes[..@size] }

pub fn Buffer.clear(edit self) { @size = 0 }

// Whenever there's no room, the middle of the text is dropped.
pub fn Buffer.add(edit self, text: [u8]) {
  for at in 0..text.size by end_size {
    part = text[at..min(at + end_size, text.size)]
    if @size + part.size > max_text { @keep_ends(end_size) }
    @bytes[@size..@size + part.size].copy_from(part)
    @size += part.size
  }
}

// Drops all but this many bytes at each end. A line break takes the middle's place, so that the two
// ends don't spell anything together.
pub fn Buffer.keep_ends(edit self, most: Size) {
  claim @size <= 2 * most + 1

  if 2 * most >= @size { return }
  @bytes.copy_items(@size - most, most + 1, most)
  @bytes[most] = '\n'
  @size = 2 * most + 1
}

pub fn Buffer.keep_last(edit self, most: Size) {
  if most >= @size { return }
  @bytes.copy_items(@size - most, 0, most)
  @size = most
}

// Replaces the contents with the bytes that are wanted. Every line end becomes a line feed, and the
// quote is left out wherever it follows one.
pub fn Buffer.sift(edit self, text: [u8], quote: [u8], is_wanted: fn(u8, Class) -> Bool) {
  require text.size <= max_text

  var size = 0, quote_end = 0
  for at, byte in text {
    class = class_of(byte)
    @bytes[size] = if class == :line_end { '\n' } else { byte }
    if at >= quote_end and is_wanted(byte, class) { size += 1 }
    if class == :line_end and text[at + 1..].starts_with(quote) { quote_end = at + 1 + quote.size }
  }

  @size = size
}
