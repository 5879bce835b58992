// Finds the prefix that hides a section. The scanner has to settle on one as the text goes by. Here
// all of the section's text is at hand, so many can be tried, until the CRC is right without one.

must not panic

import ./allowance { Allowance }
import ./alphabet { symbol_set }
import ./buffer { Buffer, max_text }
import ./byte_class { class_of, cut_last_line }
import ./excerpt { Excerpt }
import ./prefix { LineSymbols, Spelling }
import ./scanner { Scanner }
import ./section { Draft, Place, Section, closer, opener, spare_sign }

// No longer prefix is tried, which limits the work that a section can cause.
pub const max_guess = 64

// What it costs to make a new scanner, in the allowance's units.
const scanner_setup = 512

// `sifted` has the bytes of the text that a guess needs. Every guess that's right leaves its
// section in `draft`.
pub type Guesser { sifted: Buffer, echoes: Echoes, draft: Draft }

// For each byte of a section, how much of the text before the section is repeated up to there.
type Echoes = [u8; max_text]

// The marks that count when text is compared with the prefix.
type Marks =
  | all_but(quote: [u8])  // all of them, apart from this quote at the start of a line
  | only(u8)
  | ignored

pub fn Guesser.new() -> Guesser {
  Guesser { sifted: Buffer.new(), echoes: [0; max_text], draft: Draft.new() }
}

// Whether it has unpacked this section, with the right CRC.
pub spec fn Guesser.holds(self, section: Section) -> Bool { @draft.holds(section) }

// Returns the section that was found, if the last try returned true.
pub fn Guesser.section(self) -> Section? {
  claim if result is some(section) { @holds(section) }

  @draft.section()
}

// Returns whether a new scanner finds a section in the text, if a closing brace follows it.
pub fn Guesser.scan(edit self, text: [u8], edit allowance: Allowance) -> Bool {
  require text.size <= max_text

  allowance.spend(scanner_setup + 4 * text.size)
  var scanner = Scanner.new()
  _ = scanner.read(text)
  if scanner.section() is none { _ = scanner.read([closer]) }
  @draft = scanner.closed_draft() else return false
  true
}

// Returns whether the excerpt ends with a section.
pub fn Guesser.close(edit self, excerpt: Excerpt, edit allowance: Allowance) -> Bool {
  @sifted.sift(excerpt.inside(), [], (_, class) => class is :symbol | :line_end)
  if @close_without_line_starts(edit allowance) { return true }

  if @close_without_echoes(excerpt.with_short_lead(max_guess), :ignored, edit allowance) {
    return true
  }

  // If the data has the prefix's symbols too, its marks tell the two apart.
  longest = @longest_useful_echo() else return false
  near = excerpt.with_short_lead(longest)
  if @close_without_echoes(near, :all_but([]), edit allowance) { return true }

  // If marks were added last, they start every line, and can be taken off again.
  line = if cut_last_line(excerpt.text) is some((_, last)) { last } else { [] }
  for at, byte in line[..line.find_in_or_end(symbol_set)] {
    if allowance.is_spent() { return false }
    if class_of(byte) != :mark { continue }
    if @close_without_echoes(near, :all_but(line[..at + 1]), edit allowance) { return true }
  }

  // If they've been wrapped too, the prefix can still be told by a mark that only it has.
  var is_tried = [false; 256]
  for byte in near.lead() {
    if allowance.is_spent() { return false }
    if class_of(byte) != :mark or replace(edit is_tried[byte], true) { continue }
    if @close_without_echoes(near, :only(byte), edit allowance) { return true }
  }

  false
}

// A quote mark that has been wrapped can make some data look just like the prefix, or hide the
// marks that would tell them apart. So this tries again with each echo in turn taken as data.
pub fn Guesser.close_with_an_echo(edit self, excerpt: Excerpt, edit allowance: Allowance) -> Bool {
  near = excerpt.with_short_lead(max_guess)
  for marks in [Marks.ignored, :all_but([])] {
    if allowance.is_spent() { return false }
    @sift(near.text, marks, edit allowance)
    (lead, some(inside)) = @sifted.text().cut_last(opener) else return false
    edit echoes = @echoes[..inside.size]
    for at in 0..inside.size { echoes[at] = shared_ending(lead, inside[..at + 1]) }
    for at in 0..inside.size {
      if allowance.is_spent() { return false }
      echo = replace(edit echoes[at], 0)
      if echo > 0 and close_without_endings(inside, echoes, edit @draft, edit allowance) {
        return true
      }

      echoes[at] = echo
    }
  }

  false
}

// After a try that ignored marks, returns the most symbols that a prefix can have. Returns none if
// no prefix could leave a number and a comma at the section's start, as in nearly all talk.
fn Guesser.longest_useful_echo(self) -> u8? {
  (lead, some(inside)) = @sifted.text().cut_last(opener) else return none
  if lead.is_empty() { return none }
  echoes = @echoes[..inside.size]
  at = try inside.find_where(symbol => not symbol.is_digit() and symbol != spare_sign)
  var may_begin = inside[at] == ','
  for distance, echo in echoes[at..] {
    if echo > distance { may_begin = true }
  }

  if may_begin and echoes.max() is some(longest) and longest > 0 { longest } else { none }
}

// Whatever the prefix is, the section's second line begins with it. So each start of that line is
// tried as the prefix of all the later lines.
fn Guesser.close_without_line_starts(edit self, edit allowance: Allowance) -> Bool {
  (first, some(later)) = @sifted.text().cut('\n') else return false
  var guess = LineSymbols.new(), spelling = Spelling.new()
  for symbol in later.trim_start().cut('\n').0.first_items(max_guess) {
    guess.add([symbol])
    spelling.learn(guess)
    @draft.rewind(Place.start())
    @draft.add(first)
    for line in later.split('\n') {
      if @draft.is_spoiled() { break }
      allowance.spend(line.size + 1)
      spelling.begin_line()
      @draft.add(line[(spelling.end_in(line) else 0)..])
    }

    if @draft.close() { return true }
  }

  false
}

// A later wrap may have left the prefix anywhere in a line, but it still stands before the section
// too. Only the marks that its line was quoted with before it was cut can come between the two.
fn Guesser.close_without_echoes(
  edit self,
  excerpt: Excerpt,
  marks: Marks,
  edit allowance: Allowance,
) -> Bool {
  @sift(excerpt.text, marks, edit allowance)
  (lead, some(inside)) = @sifted.text().cut_last(opener) else return false
  for last in reverse 0..lead.size {
    for at in 0..inside.size {
      @echoes[at] = shared_ending(lead[..last + 1], inside[..at + 1])
    }

    if close_without_endings(inside, @echoes[..inside.size], edit @draft, edit allowance) {
      return true
    }

    if class_of(lead[last]) != :mark or allowance.is_spent() { break }
  }

  false
}

fn Guesser.sift(edit self, text: [u8], marks: Marks, edit allowance: Allowance) {
  require text.size <= max_text

  allowance.spend(text.size)
  match marks {
    :all_but(quote) => @sifted.sift(text, quote, (_, class) => class is :symbol | :mark | :open)
    :only(mark) => @sifted.sift(text, [], (byte, class) => class is :symbol | :open or byte == mark)
    :ignored => @sifted.sift(text, [], (_, class) => class is :symbol | :open)
  }
}

// Tries each ending of the text before the section as the prefix, and drops it wherever it comes
// again.
fn close_without_endings(
  inside: [u8],
  echoes: [u8],
  edit draft: Draft,
  edit allowance: Allowance,
) -> Bool {
  require echoes.size == inside.size

  allowance.spend(inside.size)
  for size in 1..=Int(echoes.max() else 0) {
    allowance.spend(inside.size)
    draft.rewind(Place.start())
    var done = 0
    for end in size..=inside.size {
      if echoes[end - 1] < size or end - size < done { continue }
      add_symbols(inside[done..end - size], edit draft)
      done = end
    }

    add_symbols(inside[done..], edit draft)
    if draft.close() { return true }
  }

  false
}

// Counts the bytes that both texts end with, up to the longest guess. Any digit matches any other,
// since times and line numbers vary from line to line.
fn shared_ending(a: [u8], b: [u8]) -> u8 {
  most = min(min(a.size, b.size), max_guess)
  for size in 0..most {
    (x, y) = (a[a.size - 1 - size], b[b.size - 1 - size])
    if x != y and not (x.is_digit() and y.is_digit()) { return u8(size) }
  }

  u8(most)
}

fn add_symbols(text: [u8], edit draft: Draft) {
  var at = 0
  while at < text.size {
    end = text.skip(at, symbol_set)
    if end > at { draft.add(text[at..end]) }
    at = end + 1
  }
}
