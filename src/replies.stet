// A reply inside a cut line can look just like its pieces, as a signature does. But it has lines of
// its own, so the section is read again with each likely choice of lines left out.

must not panic

import ./allowance { Allowance }
import ./alphabet { symbol_set }
import ./buffer { Buffer }
import ./byte_class { class_of, cut_last_line, each_line, line_ends }
import ./excerpt { Excerpt }
import ./guesser { Guesser }
import ./section { closer, opener }

// Up to this many pieces of any widths are looked for around a reply of any length.
const max_pieces = 128

// If no more lines than this are in doubt, every choice of them is tried.
const max_free_lines = 10

// A section's text, up to its closing brace. Replies are looked for in the middle lines.
data Parts { first: [u8], middle: [u8], last: [u8] }

// Which of the lines in doubt to keep, counting them from 0. Blank lines and the one with the
// opening brace are never in doubt.
type Choice = all_but(from: Int, to: Int) | shaped(width: Size, words: Size?) | set_in(bits: u64)

// Returns whether the guesser finds a section once some lines of the text are left out. `kept` is
// room to work in.
pub fn close_without_replies(
  excerpt: Excerpt,
  edit kept: Buffer,
  edit guesser: Guesser,
  edit allowance: Allowance,
) -> Bool {
  if scan_without_first_marks(excerpt, edit kept, edit guesser, edit allowance) { return true }

  Excerpt { text, opener_at } = excerpt
  var is_found = false

  // A wrap may have moved the prefix to an earlier line, so a reply can also part it from the
  // brace.
  lead_at = end_of_previous_section(text[..opener_at])
  has_talk_before =
    parts_of(text[..opener_at], lead_at) is some(lead) and not lead.middle.trim().is_empty()
  for from in [opener_at, lead_at][..if has_talk_before { 2 } else { 1 }] {
    if is_found or allowance.is_spent() { break }
    parts = parts_of(text, from) else continue
    parts.try_choices(choice => {
      allowance.spend(text.size)
      parts.keep(choice, edit kept)
      is_found = kept.text().size < text.size
        and Excerpt.of(kept.text()) is some(rest)
        and rest.has_number()
        and (guesser.scan(kept.text(), edit allowance) or guesser.close(rest, edit allowance))
      is_found or allowance.is_spent()
    })
  }

  is_found
}

// The scanner tells a reply by its lacking the prefix. But marks that a line had before it was cut
// look like the end of its prefix, and the later pieces lack those too.
fn scan_without_first_marks(
  excerpt: Excerpt,
  edit kept: Buffer,
  edit guesser: Guesser,
  edit allowance: Allowance,
) -> Bool {
  lead = excerpt.lead()
  for at, byte in reverse lead {
    class = class_of(byte)
    if class == :blank { continue }
    if class is not :mark | :close or allowance.is_spent() { break }
    kept.clear()
    kept.add(lead[..at])
    kept.add(excerpt.text[excerpt.opener_at..])
    if guesser.scan(kept.text(), edit allowance) { return true }
  }

  false
}

// Returns 0 unless the text still has the end of one, as it does if that section was lost.
fn end_of_previous_section(text: [u8]) -> Size {
  for at in reverse 1..text.size {
    if text[at] == closer and symbol_set.has(text[at - 1]) { return at }
  }

  0
}

// The middle lines begin after the one that `from` is on.
fn parts_of(text: [u8], from: Size) -> Parts? {
  rest = try text.slice(from, text.size)
  line_end = try rest.find_in(line_ends)
  first = text.first_items(from + line_end + 1)
  (earlier, last) = try cut_last_line(text)
  Parts { first, middle: try text.slice(first.size, earlier.size + 1), last }
}

// Passes on the likeliest choices first, until `is_done` returns true.
fn Parts.try_choices(self, is_done: fn(Choice) -> Bool) {
  var count: Size = 0
  each_line(@middle, line => if is_in_doubt(line) { count += 1 })
  var is_over = count == 0 or is_done(:all_but(0, count))

  // Cutting at one width leaves the middle pieces alike, however many replies are among them. For
  // each width, there's a bit for each number of words that has been tried.
  var tried = [u16(0); 256]
  each_line(@middle, line => {
    if is_over or not is_in_doubt(line) or line.size >= tried.size { return }
    words = word_count(line)
    bit = u16(1) << min(words, 15)
    earlier = replace(edit tried[line.size], tried[line.size] | bit)
    is_over = (earlier == 0 and is_done(:shaped(line.size, none)))
      or ((earlier & bit) == 0 and is_done(:shaped(line.size, words)))
  })

  if is_over { return }

  // Otherwise, any one run of lines may be a reply. It's found sooner by the number of pieces if
  // those are few, and by its own length if that's small, so the two ways take turns.
  var length = 1
  for pieces in 1..=min(count - 1, max_pieces) {
    for from in 0..=pieces {
      if is_done(:all_but(from, from + count - pieces)) { return }
    }

    if pieces * pieces / (4 * length) < count { continue }
    for from in 0..=count - length {
      if is_done(:all_but(from, from + length)) { return }
    }

    length += 1
  }

  // It takes three lines to have two replies.
  if not (3 <= count <= max_free_lines) { return }
  for bits in 0..1 << count {
    if is_done(:set_in(u64(bits))) { return }
  }
}

fn Parts.keep(self, choice: Choice, edit kept: Buffer) {
  kept.clear()
  kept.add(@first)
  var index: Size = 0
  each_line(@middle, line => {
    if not is_in_doubt(line) { return kept.add(line) }
    if choice.keeps(index, line) { kept.add(line) }
    index += 1
  })

  kept.add(@last)
}

fn Choice.keeps(self, index: Size, line: [u8]) -> Bool {
  match self {
    :all_but(from, to) => not (from <= index < to)
    :shaped(width, words) => line.size == width and (words is none or words == word_count(line))
    :set_in(bits) => index < 64 and ((bits >> index) & 1) == 1
  }
}

fn is_in_doubt(line: [u8]) -> Bool { not line.trim().is_empty() and not line.has(opener) }

fn word_count(line: [u8]) -> Size { line.words().count() }
