// A group is up to 200 sections that share spare lines. Within it, sections and spare lines are
// each counted from 0. Spare line j is the sum of each section k, divided by k XOR (200 + j).
import ./field
import ./section { Number, full_size, max_number }

pub const group_size = 200
pub const group_bytes = group_size * full_size
pub const max_spares = 50

pub type GroupNumber = Int where 0 <= it <= max_number / group_size
pub type SectionIndex = Int where 0 <= it < group_size
pub type SpareIndex = Int where 0 <= it < max_spares
pub type SpareBytes = [u8; full_size]

// Groups are counted from 0 too. These two take the number of a section or of a spare line.
pub fn group_of(number: Number) -> GroupNumber {
  require number >= 1

  (number - 1) / group_size
}

pub fn index_of(number: Number) -> SectionIndex {
  require number >= 1

  (number - 1) % group_size
}

fn weight(spare: SpareIndex, section: SectionIndex) -> u8 {
  claim never panics

  field.inverse(u8(section) ^ u8(group_size + spare))
}

// Returns a spare line for the group that has these bytes of the file.
pub fn spare_bytes(spare: SpareIndex, bytes: [u8]) -> SpareBytes {
  require bytes.size <= group_bytes

  var sum = [u8(0); full_size]
  for at in 0..bytes.size by full_size {
    field.add_multiple(edit sum, weight(spare, at / full_size), bytes[at..].first_items(full_size))
  }

  sum
}

// An equation has a factor for each lost section, and then what those multiples add up to.
type Equation = [u8; max_spares + full_size]

pub data Spare { index: SpareIndex, bytes: SpareBytes }

// Fills in the lost sections of a group, whose bytes have to be zeros so far. It takes a different
// spare line for each.
pub fn rebuild(edit bytes: [u8], lost: [SectionIndex], spares: [Spare]) {
  require bytes.size <= group_bytes, lost.size == spares.size <= max_spares

  var equations = spares.map(spare => equation_of(spare, bytes, lost))

  // This is Gauss-Jordan elimination. The weights form a Cauchy matrix, of which every square part
  // has an inverse, so no pivot is ever 0.
  for i in 0..lost.size {
    var pivot: Equation = [0; max_spares + full_size]
    field.add_multiple(edit pivot, field.inverse(equations[i][i]), equations[i])
    for edit equation in equations { field.add_multiple(edit equation, equation[i], pivot) }
    equations[i] = pivot
  }

  for i, index in lost {
    edit section = bytes[index * full_size..min((index + 1) * full_size, bytes.size)]
    section.copy_from(equations[i][max_spares..max_spares + section.size])
  }
}

// Taking the sections that arrived away from a spare line leaves the share of the lost ones.
fn equation_of(spare: Spare, bytes: [u8], lost: [SectionIndex]) -> Equation {
  var equation: Equation = [0; max_spares + full_size]
  for i, index in lost { equation[i] = weight(spare.index, index) }
  for at, known in spare_bytes(spare.index, bytes) {
    equation[max_spares + at] = spare.bytes[at] ^ known
  }

  equation
}
