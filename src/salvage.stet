// Takes a second look at each section that the scanner couldn't read. It keeps the section's text,
// so that many guesses can be tried on it, and the CRC picks the right one.

must not panic

import ./budget { Budget }
import ./buffer { Buffer, max_lead }
import ./closers { Closers }
import ./excerpt { Excerpt }
import ./guesser { Guesser }
import ./guesses
import ./section { Section, closer, opener }

// A long reply may part the prefix from the opening brace, so both ends of a long lead are kept.
// They share its room with the line break that's put between them.
const lead_end_size = (max_lead - 1) / 2

// `recent` is the text since the last opening brace, and some of what came before it.
pub type Salvage {
  recent: Buffer,
  opener_at: Size? = none,
  closers: Closers,
  kept: Buffer,
  guesser: Guesser,
  budget: Budget,
  has_section: Bool = false,
}

pub fn Salvage.new() -> Salvage {
  Salvage {
    recent: Buffer.new(),
    closers: Closers.new(),
    kept: Buffer.new(),
    guesser: Guesser.new(),
    budget: Budget.new(),
  }
}

// Takes text in which the scanner found nothing. Reads as far as its first closing brace, or else
// all of it, and returns the number of bytes that it read.
pub fn Salvage.read(edit self, text: [u8]) -> Size {
  claim result <= text.size and (result > 0 or text.is_empty())
  claim never allocates
  claim terminates

  at = text.find_or_end(closer)
  @keep(text[..at])
  @has_section = at < text.size and @search()
  if at == text.size { return at }

  // Some people quote with a closing brace, so the section may still end at a later one.
  if @has_section { @forget() } else { @keep([closer]) }
  at + 1
}

fn Salvage.keep(edit self, text: [u8]) {
  @budget.earn_for_text(text.size)
  at = text.find_last(opener) else return @recent.add(text)

  // No prefix has an opening brace, so nothing is needed from before the previous one.
  if @opener_at is some(previous) {
    @recent.keep_last(max(@recent.text().size - previous - 1, 0))
  }

  @recent.add(text[..at])
  @recent.keep_ends(lead_end_size)
  @opener_at = @recent.text().size
  @closers = Closers.new()
  @budget.begin_section()
  @recent.add(text[at..])
}

// Returns the section that the last `read` stopped at, if it stopped at one.
pub fn Salvage.section(self) -> Section? {
  // Nothing is handed over unless its bytes were unpacked along with the right CRC for them.
  claim if result is some(section) { @guesser.holds(section) }

  if @has_section { @guesser.section() } else { none }
}

// Forgets the text so far, since the scanner has read a section.
pub fn Salvage.skip_section(edit self) {
  @budget.earn_for_scanned_section()
  @forget()
}

fn Salvage.forget(edit self) {
  @recent.clear()
  @opener_at = none
}

// Returns whether the recent text ends with a section.
fn Salvage.search(edit self) -> Bool {
  opener_at = @opener_at else return false
  text = @recent.text()
  if opener_at >= text.size { return false }
  excerpt = Excerpt { text, opener_at }
  effort = @closers.weigh(excerpt, edit @budget.general)
  is_found = guesses.try_in_order(excerpt, effort, edit @guesser, edit @kept, edit @budget)
  if is_found { @budget.earn_for_guessed_section(text.size - opener_at) }
  is_found
}
