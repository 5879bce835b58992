// Says what earns the second look its time, and which allowance pays for which guess.
//
//   Allowance   Grows with                    Pays for
//   general     all the text that's read      weighing closing braces, and most guesses
//   doubtful    the sections that are found   slow guesses, unless the text starts like a section
//
// Most text in braces is talk, such as source code. It can't earn slow guesses at itself, or use up
// those that a real section needs.

must not panic

import ./allowance { Allowance, max_savings }
import ./excerpt { Excerpt }

// The second look isn't shown a section that the scanner has read, so it counts as a plain line.
const plain_line_size = 72

// A first section that's cut into a few columns doesn't start like one, so it needs something to
// draw on. But talk may waste all of this on every run, so it's kept to a fraction of a second.
const first_doubtful_savings = max_savings / 4

pub type Budget { pub general: Allowance, doubtful: Allowance }

pub fn Budget.new() -> Budget {
  Budget { general: Allowance.new(max_savings), doubtful: Allowance.new(first_doubtful_savings) }
}

pub fn Budget.begin_section(edit self) {
  @general.begin_section()
  @doubtful.begin_section()
}

pub fn Budget.earn_for_text(edit self, size: Size) { @general.earn(size) }

// Its text has been counted in the general allowance already.
pub fn Budget.earn_for_guessed_section(edit self, size: Size) { @doubtful.earn(size) }

pub fn Budget.earn_for_scanned_section(edit self) {
  @general.earn(plain_line_size)
  @doubtful.earn(plain_line_size)
}

pub fn Budget.for_slow_guesses(self, excerpt: Excerpt) -> edit Allowance {
  if excerpt.starts_like_section() { @general } else { @doubtful }
}
