// Takes a second look at each section that the scanner couldn't read. It keeps the section's text,
// so that many guesses can be tried on it, and the CRC picks the right one.

must not panic

import ./allowance { Allowance, max_savings }
import ./buffer { Buffer, max_lead }
import ./byte_class { cut_last_line }
import ./excerpt { Excerpt }
import ./guesser { Guesser }
import ./guesses { try_quick_guesses, try_slow_guesses }
import ./section { Section, closer, opener }

// A wrap may leave hundreds of closing braces among a section's data. This many are tried as its
// end, and the slower searches are made at the first few.
const max_tries = 1024
const max_full_tries = 16

// This many lines before a closing brace show whether they're quoted with one.
const sample_lines = 8

const line_size = 72  // of a section that's had no edits

// `recent` is the text since the last opening brace, and some of what came before it.
pub type Salvage {
  recent: Buffer,
  opener_at: Size? = none,
  tries: Size = 0,  // at the closing braces since the opening one
  kept: Buffer,
  guesser: Guesser,
  allowance: Allowance,

  // Most text in braces is talk, such as source code. So unless it starts like a section, the
  // slower searches of it are paid for from here, and only the sections that are found add to this.
  for_doubtful: Allowance,
  has_section: Bool = false,
}

pub fn Salvage.new() -> Salvage {
  Salvage {
    recent: Buffer.new(),
    kept: Buffer.new(),
    guesser: Guesser.new(),
    allowance: Allowance.new(max_savings),
    for_doubtful: Allowance.new(max_savings / 4),
  }
}

// Takes text in which the scanner found nothing. Reads as far as its first closing brace, or else
// all of it, and returns the number of bytes that it read.
pub fn Salvage.read(edit self, text: [u8]) -> Size {
  claim result <= text.size and (result > 0 or text.is_empty())
  claim never allocates
  claim terminates

  at = text.find_or_end(closer)
  @keep(text[..at])
  @has_section = at < text.size and @search()
  if at == text.size { return at }

  // Some people quote with a closing brace, so the section may still end at a later one.
  if @has_section {
    @for_doubtful.earn(max(@recent.text().size - (@opener_at else 0), 0))
    @forget()
  } else {
    @keep([closer])
  }

  at + 1
}

fn Salvage.keep(edit self, text: [u8]) {
  @allowance.earn(text.size)
  at = text.find_last(opener) else return @recent.add(text)

  // No prefix has an opening brace, so nothing is needed from before the previous one.
  if @opener_at is some(previous) {
    @recent.keep_last(max(@recent.text().size - previous - 1, 0))
  }

  @recent.add(text[..at])
  @recent.keep_ends(max_lead / 2 - 1)  // A long reply may part the prefix from the brace.
  @opener_at = @recent.text().size
  @tries = 0
  @allowance.begin_section()
  @for_doubtful.begin_section()
  @recent.add(text[at..])
}

// Returns the section that the last `read` stopped at, if it stopped at one.
pub fn Salvage.section(self) -> Section? {
  // Nothing is handed over unless its bytes were unpacked along with the right CRC for them.
  claim if result is some(section) { @guesser.holds(section) }

  if @has_section { @guesser.section() } else { none }
}

// Forgets the text so far, since the scanner has read a section.
pub fn Salvage.skip_section(edit self) {
  @allowance.earn(line_size)
  @for_doubtful.earn(line_size)
  @forget()
}

fn Salvage.forget(edit self) {
  @recent.clear()
  @opener_at = none
}

// Returns whether the recent text ends with a section. Its first closing brace is always tried.
fn Salvage.search(edit self) -> Bool {
  opener_at = @opener_at else return false
  text = @recent.text()
  if opener_at >= text.size { return false }
  excerpt = Excerpt { text, opener_at }
  if @tries >= max_tries { return false }
  if @tries > 0
      and (@allowance.is_spent() or is_quoting_closer(excerpt.inside(), edit @allowance)) {
    return false
  }

  @tries += 1
  @allowance.spend(text.size)
  if not excerpt.has_number() { return false }
  if try_quick_guesses(excerpt, edit @guesser, edit @allowance) { return true }
  edit allowance = if excerpt.starts_like_section() { @allowance } else { @for_doubtful }
  if @tries > max_full_tries or repeats_closer_above(text) { return false }
  try_slow_guesses(excerpt, edit @guesser, edit @kept, edit allowance)
}

// Whether a closing brace after this text is just a quote mark, since the line above starts the
// same way, and so does each of the last few that has one. One line isn't enough to go by.
fn is_quoting_closer(text: [u8], edit allowance: Allowance) -> Bool {
  (before, last) = cut_last_line(text) else return false
  if not repeats_closer_above(text) { return false }
  var earlier = before, alike = 0
  for _ in 0..sample_lines {
    (rest, line) = cut_last_line(earlier) else {
      allowance.spend(earlier.size)
      break
    }

    allowance.spend(line.size)
    earlier = rest
    if not line.has(closer) { continue }
    if not has_closer_after(line, last) { return false }
    alike += 1
  }

  alike >= 2
}

// Whether the line above has a closing brace in the same place, which is then most likely a quote
// mark. Searching hard there would leave nothing for the section's real end.
fn repeats_closer_above(text: [u8]) -> Bool {
  (before, last) = cut_last_line(text) else return false
  lines = before.trim_end()
  has_closer_after(if cut_last_line(lines) is some((_, above)) { above } else { lines }, last)
}

fn has_closer_after(line: [u8], start: [u8]) -> Bool {
  line.starts_with(start) and line.get(start.size) == closer
}
