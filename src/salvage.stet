// Takes a second look at each section that the scanner couldn't read. It keeps the section's text,
// so that many guesses can be tried on it, and the CRC picks the right one.

must not panic

import ./allowance { Allowance }
import ./buffer { Buffer, max_lead }
import ./byte_class { cut_last_line, line_ends }
import ./guesser { Guesser }
import ./section { Section, closer, opener }

// `recent` is the text since the last opening brace, and some of what came before it.
pub type Salvage {
  recent: Buffer,
  opener_at: Size? = none,
  has_tried: Bool = false,  // a closing brace has come since the opening one
  guesser: Guesser,
  allowance: Allowance,
  has_section: Bool = false,
}

pub fn Salvage.new() -> Salvage {
  Salvage { recent: Buffer.new(), guesser: Guesser.new(), allowance: Allowance.new() }
}

// Takes text in which the scanner found nothing. Reads as far as its first closing brace, or else
// all of it, and returns the number of bytes that it read.
pub fn Salvage.read(edit self, text: [u8]) -> Size {
  claim result <= text.size and (result > 0 or text.is_empty())
  claim never allocates
  claim terminates

  at = text.find_or_end(closer)
  @keep(text[..at])
  @has_section = at < text.size and @search()
  if at == text.size { return at }

  // Some people quote with a closing brace, so the section may still end at a later one.
  if @has_section { @skip_section() } else { @keep([closer]) }
  at + 1
}

fn Salvage.keep(edit self, text: [u8]) {
  @allowance.earn(text.size)
  at = text.find_last(opener) else return @recent.add(text)

  // No prefix has an opening brace, so nothing is needed from before the previous one.
  if @opener_at is some(previous) {
    @recent.keep_last(max(@recent.text().size - previous - 1, 0))
  }

  @recent.add(text[..at])
  @recent.keep_last(max_lead)
  @opener_at = @recent.text().size
  @has_tried = false
  @recent.add(text[at..])
}

// Returns the section that the last `read` stopped at, if it stopped at one.
pub fn Salvage.section(self) -> Section? {
  // Nothing is handed over unless its bytes were unpacked along with the right CRC for them.
  claim if result is some(section) { @guesser.draft.holds(section) }

  if @has_section { @guesser.draft.section() } else { none }
}

// Forgets the text so far, which a section has been read from.
pub fn Salvage.skip_section(edit self) {
  @recent.clear()
  @opener_at = none
}

// Returns whether the recent text ends with a section. Its first closing brace is always tried.
fn Salvage.search(edit self) -> Bool {
  opener_at = @opener_at else return false
  text = @recent.text()
  inside = text.slice(opener_at + 1, text.size) else return false
  if replace(edit @has_tried, true) {
    if @allowance.is_spent() { return false }
    @allowance.spend(inside.size)
    if is_quoting_closer(inside) { return false }
  }

  has_number(inside) and @guesser.close(text, edit @allowance)
}

// Whether a closing brace after this text is just a quote mark, since the section's other lines all
// start the same way. One line isn't enough to go by.
fn is_quoting_closer(inside: [u8]) -> Bool {
  (earlier, last) = cut_last_line(inside) else return false
  var at = earlier.find_in_or_end(line_ends), count: Size = 0
  while at < earlier.size {
    rest = earlier[at + 1..]
    line = rest[..rest.find_in_or_end(line_ends)]
    at += 1 + line.size
    if line.is_empty() { continue }
    if not line.starts_with(last) or line.get(last.size) != closer { return false }
    count += 1
  }

  count >= 2
}

// Whatever was added to a section, it has a digit and then a comma. Most talk in braces hasn't.
fn has_number(inside: [u8]) -> Bool {
  inside.cut_last(',') is (before, some(_)) and before.any(byte => byte.is_digit())
}
