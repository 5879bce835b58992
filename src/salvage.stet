// Takes a second look at each section that the scanner couldn't read. It keeps the section's text,
// so that many guesses can be tried on it, and the CRC picks the right one.

must not panic

import ./allowance { Allowance, max_savings }
import ./buffer { Buffer, max_lead }
import ./closers { Closers }
import ./excerpt { Excerpt }
import ./guesser { Guesser }
import ./guesses { try_quick_guesses, try_slow_guesses }
import ./section { Section, closer, opener }

const line_size = 72  // of a section that's had no edits

// `recent` is the text since the last opening brace, and some of what came before it.
pub type Salvage {
  recent: Buffer,
  opener_at: Size? = none,
  closers: Closers,
  kept: Buffer,
  guesser: Guesser,
  allowance: Allowance,

  // Most text in braces is talk, such as source code. So unless it starts like a section, the
  // slower searches of it are paid for from here, and only the sections that are found add to this.
  for_doubtful: Allowance,
  has_section: Bool = false,
}

pub fn Salvage.new() -> Salvage {
  Salvage {
    recent: Buffer.new(),
    closers: Closers.new(),
    kept: Buffer.new(),
    guesser: Guesser.new(),
    allowance: Allowance.new(max_savings),
    for_doubtful: Allowance.new(max_savings / 4),
  }
}

// Takes text in which the scanner found nothing. Reads as far as its first closing brace, or else
// all of it, and returns the number of bytes that it read.
pub fn Salvage.read(edit self, text: [u8]) -> Size {
  claim result <= text.size and (result > 0 or text.is_empty())
  claim never allocates
  claim terminates

  at = text.find_or_end(closer)
  @keep(text[..at])
  @has_section = at < text.size and @search()
  if at == text.size { return at }

  // Some people quote with a closing brace, so the section may still end at a later one.
  if @has_section {
    @for_doubtful.earn(max(@recent.text().size - (@opener_at else 0), 0))
    @forget()
  } else {
    @keep([closer])
  }

  at + 1
}

fn Salvage.keep(edit self, text: [u8]) {
  @allowance.earn(text.size)
  at = text.find_last(opener) else return @recent.add(text)

  // No prefix has an opening brace, so nothing is needed from before the previous one.
  if @opener_at is some(previous) {
    @recent.keep_last(max(@recent.text().size - previous - 1, 0))
  }

  @recent.add(text[..at])
  @recent.keep_ends(max_lead / 2 - 1)  // A long reply may part the prefix from the brace.
  @opener_at = @recent.text().size
  @closers = Closers.new()
  @allowance.begin_section()
  @for_doubtful.begin_section()
  @recent.add(text[at..])
}

// Returns the section that the last `read` stopped at, if it stopped at one.
pub fn Salvage.section(self) -> Section? {
  // Nothing is handed over unless its bytes were unpacked along with the right CRC for them.
  claim if result is some(section) { @guesser.holds(section) }

  if @has_section { @guesser.section() } else { none }
}

// Forgets the text so far, since the scanner has read a section.
pub fn Salvage.skip_section(edit self) {
  @allowance.earn(line_size)
  @for_doubtful.earn(line_size)
  @forget()
}

fn Salvage.forget(edit self) {
  @recent.clear()
  @opener_at = none
}

// Returns whether the recent text ends with a section.
fn Salvage.search(edit self) -> Bool {
  opener_at = @opener_at else return false
  text = @recent.text()
  if opener_at >= text.size { return false }
  excerpt = Excerpt { text, opener_at }
  effort = @closers.weigh(excerpt, edit @allowance)
  if effort == :no_guesses { return false }
  if try_quick_guesses(excerpt, edit @guesser, edit @allowance) { return true }
  if effort == :quick_guesses { return false }
  edit allowance = if excerpt.starts_like_section() { @allowance } else { @for_doubtful }
  try_slow_guesses(excerpt, edit @guesser, edit @kept, edit allowance)
}
