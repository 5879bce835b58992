// A reply inside a cut line can look just like its pieces, as a signature does. But it has lines of
// its own, so the section is read again with each likely choice of lines left out.
// guesses.stet gives the order of the choices.

must not panic

import ./alphabet { symbol_set }
import ./buffer { Buffer }
import ./byte_class { cut_last_line, each_line, line_ends }
import ./excerpt { Excerpt }
import ./section { closer, opener }

// Up to this many pieces of any widths are looked for around a reply of any length.
const max_pieces = 128

// If no more lines than this are in doubt, every choice of them is tried.
const max_free_lines = 10

// Where replies are looked for. A wrap may have moved the prefix to an earlier line than the
// opening brace, so a reply can also part those two.
pub type Region = inside | also_before

// An excerpt's text. Replies are looked for in the middle lines.
pub type Parts { first: [u8], middle: [u8], last: [u8] }

// Which of the lines in doubt to keep, counting them from 0. Blank lines and the one with the
// opening brace are never in doubt.
pub type Choice =
  | all_but(from: Int, to: Int)
  | shaped(width: Size, words: Size?)
  | set_in(bits: u64)

// Returns none if there are no lines to look at in that region.
pub fn Parts.of(excerpt: Excerpt, region: Region) -> Parts? {
  match region {
    :inside => parts_of(excerpt.text, excerpt.opener_at)
    :also_before => {
      from = end_of_previous_section(excerpt.lead())
      lead = try parts_of(excerpt.lead(), from)
      if lead.middle.trim().is_empty() { none } else { parts_of(excerpt.text, from) }
    }
  }
}

// Returns 0 unless the text still has the end of one, as it does if that section was lost.
fn end_of_previous_section(text: [u8]) -> Size {
  for at in reverse 1..text.size {
    if text[at] == closer and symbol_set.has(text[at - 1]) { return at }
  }

  0
}

// The middle lines begin after the one that `from` is on.
fn parts_of(text: [u8], from: Size) -> Parts? {
  rest = try text.slice(from, text.size)
  line_end = try rest.find_in(line_ends)
  first = text.first_items(from + line_end + 1)
  (earlier, last) = try cut_last_line(text)
  Parts { first, middle: try text.slice(first.size, earlier.size + 1), last }
}

pub fn Parts.count_in_doubt(self) -> Size {
  var count: Size = 0
  each_line(@middle, line => if is_in_doubt(line) { count += 1 })
  count
}

// Cutting at one width leaves the middle pieces alike, however many replies are among them. Like
// the other offers, this goes on until `is_done` returns true, and returns whether it did.
pub fn Parts.offer_each_shape(self, is_done: fn(Choice) -> Bool) -> Bool {
  // For each width, there's a bit for each number of words that has been tried.
  var tried = [u16(0); 256], is_over = false
  each_line(@middle, line => {
    if is_over or not is_in_doubt(line) or line.size >= tried.size { return }
    words = word_count(line)
    bit = u16(1) << min(words, 15)
    earlier = replace(edit tried[line.size], tried[line.size] | bit)
    is_over = (earlier == 0 and is_done(:shaped(line.size, none)))
      or ((earlier & bit) == 0 and is_done(:shaped(line.size, words)))
  })

  is_over
}

// Any one run of the `count` lines in doubt may be a reply. It's found sooner by the number of
// pieces that it leaves if those are few, and by its own length if that's small, so the two ways
// take turns.
pub fn offer_each_run(count: Size, is_done: fn(Choice) -> Bool) -> Bool {
  var length = 1
  for pieces in 1..=min(count - 1, max_pieces) {
    for from in 0..=pieces {
      if is_done(:all_but(from, from + count - pieces)) { return true }
    }

    if not is_turn_of_length(length, pieces, count) { continue }
    for from in 0..=count - length {
      if is_done(:all_but(from, from + length)) { return true }
    }

    length += 1
  }

  false
}

// Going by length gets one guess for every two that go by pieces. The round for p pieces makes
// about p guesses, so those rounds have made about pieces * pieces / 2 in all. Each round for a
// length makes about `count`, and their share has to cover `length` such rounds.
fn is_turn_of_length(length: Int, pieces: Int, count: Size) -> Bool {
  require length >= 1, 1 <= pieces <= max_pieces

  guesses_by_pieces = pieces * pieces / 2
  share = guesses_by_pieces / 2
  share / length >= count
}

// This finds several replies, which it takes three lines to have.
pub fn offer_each_subset(count: Size, is_done: fn(Choice) -> Bool) -> Bool {
  if not (3 <= count <= max_free_lines) { return false }
  for bits in 0..1 << count {
    if is_done(:set_in(u64(bits))) { return true }
  }

  false
}

// Fills `kept` with the text that the choice leaves.
pub fn Parts.keep(self, choice: Choice, edit kept: Buffer) {
  kept.clear()
  kept.add(@first)
  var index: Size = 0
  each_line(@middle, line => {
    if not is_in_doubt(line) { return kept.add(line) }
    if choice.keeps(index, line) { kept.add(line) }
    index += 1
  })

  kept.add(@last)
}

fn Choice.keeps(self, index: Size, line: [u8]) -> Bool {
  match self {
    :all_but(from, to) => not (from <= index < to)
    :shaped(width, words) => line.size == width and (words is none or words == word_count(line))
    :set_in(bits) => index < 64 and ((bits >> index) & 1) == 1
  }
}

fn is_in_doubt(line: [u8]) -> Bool { not line.trim().is_empty() and not line.has(opener) }

fn word_count(line: [u8]) -> Size { line.words().count() }
