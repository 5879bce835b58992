// Remembers enough of the lengths of a block's sections to judge them against its heading, which
// may come last. It has a fixed size, since at most one section of a file isn't full.
import ./heading { FileSize }
import ./section { Number, full_size }

pub data Arrival { number: Number, size: Size }

pub type Lengths { last_full: Number = 0, odd: Arrival? = none, has_second_odd: Bool = false }

pub fn Lengths.new() -> Lengths { Lengths {} }

pub fn Lengths.add(edit self, arrival: Arrival) {
  if arrival.size == full_size {
    @last_full = max(@last_full, arrival.number)
  } else if @odd is some(first) {
    if first != arrival { @has_second_odd = true }
  } else {
    @odd = arrival
  }
}

// Whether each section so far has the length that it would have in a file of this size.
pub fn Lengths.agree_with(self, file_size: FileSize) -> Bool {
  if @has_second_odd or @last_full > file_size / full_size { return false }
  odd = @odd else return true
  odd.number == file_size / full_size + 1 and odd.size == file_size % full_size and odd.size > 0
}
