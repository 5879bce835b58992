// Takes a second look at each section that the scanner couldn't read. The scanner has to settle on
// one prefix as the text goes by. Here all of the section's text is at hand, so many prefixes can
// be tried, until the CRC is right without one of them.

must not panic

import ./allowance { Allowance }
import ./alphabet { symbol_set }
import ./byte_class { Class, class_of }
import ./prefix { LineSymbols, Spelling }
import ./section { Draft, Place, Section, closer, opener }

// Only this much of the latest text is kept.
const max_text = 16 * 1024

// No longer prefix is tried, which limits the work that a section can cause.
const max_guess = 64

// A prefix is looked for in this many bytes before a section, counting blanks and line breaks.
const max_lead = 512

// `recent` is the text since the last closing brace. `sifted` has the bytes of it that a guess
// needs.
pub type Salvage {
  recent: Buffer,
  sifted: Buffer,
  echoes: Echoes,
  draft: Draft,
  allowance: Allowance,
  has_section: Bool = false,
}

// For each byte of a section, how much of the text before the section is repeated up to there.
type Echoes = [u8; max_text]

pub fn Salvage.new() -> Salvage {
  Salvage {
    recent: Buffer.new(),
    sifted: Buffer.new(),
    echoes: [0; max_text],
    draft: Draft.new(),
    allowance: Allowance.new(),
  }
}

// Takes text in which the scanner found nothing. Reads as far as its first closing brace, or else
// all of it, and returns the number of bytes that it read.
pub fn Salvage.read(edit self, text: [u8]) -> Size {
  claim result <= text.size and (result > 0 or text.is_empty())
  claim never allocates
  claim terminates

  at = text.find_or_end(closer)
  @recent.add(text[..at])
  @allowance.earn(at)
  @has_section = at < text.size and @search()
  if at == text.size { return at }
  @recent.clear()
  at + 1
}

// Returns the section that the last `read` stopped at, if it stopped at one.
pub fn Salvage.section(self) -> Section? {
  // Nothing is handed over unless its bytes were unpacked along with the right CRC for them.
  claim if result is some(section) { @draft.holds(section) }

  if @has_section { @draft.section() } else { none }
}

// Forgets the text so far, which the scanner has read a section from.
pub fn Salvage.skip_section(edit self) { @recent.clear() }

// Returns whether the recent text ends with a section, which is then in the draft.
fn Salvage.search(edit self) -> Bool {
  recent = @recent.text()
  opener_at = recent.find_last(opener) else return false
  @sifted.sift(recent[opener_at + 1..], class => class is :symbol | :line_end)
  if close_without_line_starts(@sifted.text(), edit @draft) { return true }

  // A prefix's marks tell it from data, but more may have been added since it was wrapped.
  with_prefix = recent[max(opener_at - max_lead, 0)..]
  @sifted.sift(with_prefix, class => class is :symbol | :mark | :open)
  if close_without_echoes(@sifted.text(), edit @echoes, edit @draft, edit @allowance) {
    return true
  }

  @sifted.sift(with_prefix, class => class is :symbol | :open)
  close_without_echoes(@sifted.text(), edit @echoes, edit @draft, edit @allowance)
}

// Whatever the prefix is, the section's second line begins with it. So each start of that line is
// tried as the prefix of all the later lines.
fn close_without_line_starts(lines: [u8], edit draft: Draft) -> Bool {
  (first, some(later)) = lines.cut('\n') else return false
  var guess = LineSymbols.new(), spelling = Spelling.new()
  for symbol in later.trim_start().cut('\n').0.first_items(max_guess) {
    guess.add([symbol])
    spelling.learn(guess)
    draft.rewind(Place.start())
    draft.add(first)
    for line in later.split('\n') {
      spelling.begin_line()
      draft.add(line[(spelling.end_in(line) else 0)..])
    }

    if draft.close() { return true }
  }

  false
}

// A later wrap may have left the prefix anywhere in a line, but it still stands before the section
// too. Only the marks that its line was quoted with before it was cut can come between the two.
fn close_without_echoes(
  text: [u8],
  edit echoes: Echoes,
  edit draft: Draft,
  edit allowance: Allowance,
) -> Bool {
  require text.size <= max_text

  (lead, some(inside)) = text.cut_last(opener) else return false
  for last in reverse 0..lead.size {
    if close_without_endings(lead[..last + 1], inside, edit echoes, edit draft, edit allowance) {
      return true
    }

    if class_of(lead[last]) != :mark or allowance.is_spent() { break }
  }

  false
}

// Tries each ending of the lead as the prefix, and drops it wherever it comes again.
fn close_without_endings(
  lead: [u8],
  inside: [u8],
  edit echoes: Echoes,
  edit draft: Draft,
  edit allowance: Allowance,
) -> Bool {
  require inside.size <= max_text

  for at in 0..inside.size { echoes[at] = shared_ending(lead, inside[..at + 1]) }
  allowance.spend(inside.size)
  for size in 1..=Int(echoes[..inside.size].max() else 0) {
    allowance.spend(inside.size)
    draft.rewind(Place.start())
    var done = 0
    for end in size..=inside.size {
      if echoes[end - 1] < size or end - size < done { continue }
      add_symbols(inside[done..end - size], edit draft)
      done = end
    }

    add_symbols(inside[done..], edit draft)
    if draft.close() { return true }
  }

  false
}

// Counts the bytes that both texts end with, up to the longest guess. Any digit matches any other,
// since times and line numbers vary from line to line.
fn shared_ending(a: [u8], b: [u8]) -> u8 {
  most = min(min(a.size, b.size), max_guess)
  for size in 0..most {
    (x, y) = (a[a.size - 1 - size], b[b.size - 1 - size])
    if x != y and not (x.is_digit() and y.is_digit()) { return u8(size) }
  }

  u8(most)
}

fn add_symbols(text: [u8], edit draft: Draft) {
  var at = 0
  while at < text.size {
    end = text.skip(at, symbol_set)
    if end > at { draft.add(text[at..end]) }
    at = end + 1
  }
}

type Buffer { bytes: [u8; max_text], size: Int = 0 } where 0 <= size <= max_text

fn Buffer.new() -> Buffer { Buffer { bytes: [0; max_text] } }

fn Buffer.text(self) -> [u8] { @bytes[..@size] }

fn Buffer.clear(edit self) { @size = 0 }

// If there's no room, the oldest bytes are dropped.
fn Buffer.add(edit self, text: [u8]) {
  added = text.last_items(max_text)
  kept = min(@size, max_text - added.size)
  if kept < @size { @bytes.copy_items(@size - kept, 0, kept) }
  @bytes[kept..kept + added.size].copy_from(added)
  @size = kept + added.size
}

// Replaces the contents with the bytes of these classes. Every line end becomes a line feed.
fn Buffer.sift(edit self, text: [u8], is_wanted: fn(Class) -> Bool) {
  require text.size <= max_text

  var size = 0
  for byte in text {
    class = class_of(byte)
    @bytes[size] = if class == :line_end { '\n' } else { byte }
    if is_wanted(class) { size += 1 }
  }

  @size = size
}
