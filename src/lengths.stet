// Remembers enough of the lengths of a block's sections to judge them against its heading, which
// may come last. It has a fixed size, since at most one section of a file isn't full.
import ./heading { FileSize }
import ./section { Number, full_size }

pub data Arrival { number: Number, size: Size } where number >= 1

// The section has the file's next 40 bytes, or all that are left, and the file hasn't ended before
// it.
pub spec fn has_right_length(arrival: Arrival, file_size: Int) -> Bool {
  left = file_size - (arrival.number - 1) * full_size
  left > 0 and arrival.size == min(left, full_size)
}

pub type Lengths {
  last_full: Number = 0,
  odd: Arrival? = none,
  has_second_odd: Bool = false,
  pub readonly arrivals: ProofOnly<List<Arrival>> = proof_only([]),  // all of them, with repeats
}
  claim every arrival in @arrivals {
    if arrival.size == full_size {
      arrival.number <= @last_full
    } else {
      @has_second_odd or @odd == arrival
    }
  }
  claim @last_full == 0 or @arrivals.has(Arrival { number: @last_full, size: full_size })
  claim if @odd is some(odd) { odd.size != full_size and @arrivals.has(odd) }
  claim if @has_second_odd {
    @odd is some(odd) and any arrival in @arrivals { arrival.size != full_size and arrival != odd }
  }

pub fn Lengths.new() -> Lengths {
  claim result.arrivals.is_empty()

  Lengths {}
}

pub fn Lengths.add(edit self, arrival: Arrival) {
  claim @arrivals == old @arrivals + [arrival]

  @arrivals = proof_only(@arrivals + [arrival])
  if arrival.size == full_size {
    @last_full = max(@last_full, arrival.number)
  } else if @odd is some(first) {
    if first != arrival { @has_second_odd = true }
  } else {
    @odd = arrival
  }
}

// Whether each section so far has the length that it would have in a file of this size.
pub fn Lengths.agree_with(self, file_size: FileSize) -> Bool {
  claim result == every arrival in @arrivals { has_right_length(arrival, file_size) }

  if @has_second_odd or @last_full > file_size / full_size { return false }
  odd = @odd else return true
  odd.number == file_size / full_size + 1 and odd.size == file_size % full_size and odd.size > 0
}
