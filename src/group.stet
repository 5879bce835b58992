// A group is up to 200 sections that share spare lines. Within it, sections and spare lines are
// each counted from 0. Spare line j is the sum of each section k, divided by k XOR (200 + j).
import ./field
import ./section { full_size }

pub const group_size = 200
pub const group_bytes = group_size * full_size
pub const max_spares = 50

pub type SectionIndex = Int where 0 <= it < group_size
pub type SpareIndex = Int where 0 <= it < max_spares
pub type SpareBytes = [u8; full_size]

fn weight(spare: SpareIndex, section: SectionIndex) -> u8 {
  claim never panics

  field.inverse(u8(section) ^ u8(group_size + spare))
}

// Returns a spare line for the group that has these bytes of the file.
pub fn spare_bytes(spare: SpareIndex, bytes: [u8]) -> SpareBytes {
  require bytes.size <= group_bytes

  var sum = [u8(0); full_size]
  for at in 0..bytes.size by full_size {
    field.add_multiple(edit sum, weight(spare, at / full_size), bytes[at..].first_items(full_size))
  }

  sum
}
