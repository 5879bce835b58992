// Takes a second look at each section that the scanner couldn't read. It keeps the section's text,
// so that many guesses can be tried on it, and the CRC picks the right one.

must not panic

import ./allowance { Allowance }
import ./buffer { Buffer, max_lead }
import ./guesser { Guesser }
import ./section { Section, closer, opener }

// `recent` is the text since the last closing brace.
pub type Salvage {
  recent: Buffer,
  guesser: Guesser,
  allowance: Allowance,
  has_section: Bool = false,
}

pub fn Salvage.new() -> Salvage {
  Salvage { recent: Buffer.new(), guesser: Guesser.new(), allowance: Allowance.new() }
}

// Takes text in which the scanner found nothing. Reads as far as its first closing brace, or else
// all of it, and returns the number of bytes that it read.
pub fn Salvage.read(edit self, text: [u8]) -> Size {
  claim result <= text.size and (result > 0 or text.is_empty())
  claim never allocates
  claim terminates

  at = text.find_or_end(closer)
  @recent.add(text[..at])
  @allowance.earn(at)
  @has_section = at < text.size and @search()
  if at == text.size { return at }
  @recent.clear()
  at + 1
}

// Returns the section that the last `read` stopped at, if it stopped at one.
pub fn Salvage.section(self) -> Section? {
  // Nothing is handed over unless its bytes were unpacked along with the right CRC for them.
  claim if result is some(section) { @guesser.draft.holds(section) }

  if @has_section { @guesser.draft.section() } else { none }
}

// Forgets the text so far, which the scanner has read a section from.
pub fn Salvage.skip_section(edit self) { @recent.clear() }

// Returns whether the recent text ends with a section.
fn Salvage.search(edit self) -> Bool {
  recent = @recent.text()
  opener_at = recent.find_last(opener) else return false
  @guesser.close(recent[max(opener_at - max_lead, 0)..], edit @allowance)
}
