// A piece of text of limited size, for the second look, which allocates nothing.

must not panic

import ./byte_class { Class, class_of }

pub const max_text = 16 * 1024

pub type Buffer { bytes: [u8; max_text], size: Int = 0 } where 0 <= size <= max_text

pub fn Buffer.new() -> Buffer { Buffer { bytes: [0; max_text] } }

pub fn Buffer.text(self) -> [u8] { @bytes[..@size] }

pub fn Buffer.clear(edit self) { @size = 0 }

// If there's no room, the oldest bytes are dropped.
pub fn Buffer.add(edit self, text: [u8]) {
  added = text.last_items(max_text)
  kept = min(@size, max_text - added.size)
  if kept < @size { @bytes.copy_items(@size - kept, 0, kept) }
  @bytes[kept..kept + added.size].copy_from(added)
  @size = kept + added.size
}

// Replaces the contents with the bytes of these classes. Every line end becomes a line feed.
pub fn Buffer.sift(edit self, text: [u8], is_wanted: fn(Class) -> Bool) {
  require text.size <= max_text

  var size = 0
  for byte in text {
    class = class_of(byte)
    @bytes[size] = if class == :line_end { '\n' } else { byte }
    if is_wanted(class) { size += 1 }
  }

  @size = size
}
