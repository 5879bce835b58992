// Finds the prefix that hides a section. The scanner has to settle on one as the text goes by. Here
// all of the section's text is at hand, so many can be tried, until the CRC is right without one.
// guesses.stet gives the order of these guesses.

must not panic

import ./allowance { Allowance }
import ./alphabet { symbol_set }
import ./buffer { Buffer, max_text }
import ./byte_class { class_of }
import ./excerpt { Excerpt }
import ./prefix { LineSymbols, Spelling }
import ./scanner { Scanner }
import ./section { Draft, Place, Section, closer, opener, spare_sign }

// No longer prefix is tried, which limits the work that a section can cause.
pub const max_guess = 64

// What it costs to make a new scanner, in the allowance's units.
const scanner_setup = 512

// `sifted` has the bytes of the text that a guess needs. Every guess that's right leaves its
// section in `draft`.
pub type Guesser { sifted: Buffer, echoes: Echoes, draft: Draft }

// An echo is a place in a section that repeats the end of the lead, as a prefix does. For each byte
// of a section, this has the size of the echo that ends there.
type Echoes = [u8; max_text]

// The marks that count when text is compared with the prefix.
pub type Marks =
  | all_but(quote: [u8])  // all of them, apart from this quote at the start of a line
  | only(u8)
  | ignored

pub fn Guesser.new() -> Guesser {
  Guesser { sifted: Buffer.new(), echoes: [0; max_text], draft: Draft.new() }
}

// Whether it has unpacked this section, with the right CRC.
pub spec fn Guesser.holds(self, section: Section) -> Bool { @draft.holds(section) }

// Returns the section that was found, if the last try returned true.
pub fn Guesser.section(self) -> Section? {
  claim if result is some(section) { @holds(section) }

  @draft.section()
}

// Returns whether a new scanner finds a section in the text, if a closing brace follows it.
pub fn Guesser.rescan(edit self, text: [u8], edit allowance: Allowance) -> Bool {
  require text.size <= max_text

  allowance.spend(scanner_setup + 4 * text.size)
  var scanner = Scanner.new()
  _ = scanner.read(text)
  if scanner.section() is none { _ = scanner.read([closer]) }
  @draft = scanner.closed_draft() else return false
  true
}

// The scanner tells a reply by its lacking the prefix. But marks that a line had before it was cut
// look like the end of its prefix, and the later pieces lack those too. `kept` is room to work in.
pub fn Guesser.rescan_without_first_marks(
  edit self,
  excerpt: Excerpt,
  edit kept: Buffer,
  edit allowance: Allowance,
) -> Bool {
  lead = excerpt.lead()
  for at, byte in reverse lead {
    class = class_of(byte)
    if class == :blank { continue }
    if class is not :mark | :close or allowance.is_spent() { break }
    kept.clear()
    kept.add(lead[..at])
    kept.add(excerpt.text[excerpt.opener_at..])
    if @rescan(kept.text(), edit allowance) { return true }
  }

  false
}

// If the prefix hasn't moved, the section's second line begins with it. So each start of that line
// is tried as the prefix of all the later lines.
pub fn Guesser.try_unmoved_prefix(edit self, excerpt: Excerpt, edit allowance: Allowance) -> Bool {
  @sifted.sift(excerpt.inside(), [], (_, class) => class is :symbol | :line_end)
  (first, some(later)) = @sifted.text().cut('\n') else return false
  var guess = LineSymbols.new(), spelling = Spelling.new()
  for symbol in later.trim_start().cut('\n').0.first_items(max_guess) {
    guess.add([symbol])
    spelling.learn(guess)
    @draft.rewind(Place.start())
    @draft.add(first)
    for line in later.split('\n') {
      if @draft.is_spoiled() { break }
      allowance.spend(line.size + 1)
      spelling.begin_line()
      @draft.add(line[(spelling.end_in(line) else 0)..])
    }

    if @draft.close() { return true }
  }

  false
}

// A later wrap may have left the prefix anywhere in a line, but it still stands before the section
// too. Only the marks that its line was quoted with before it was cut can come between the two.
pub fn Guesser.try_moved_prefix(
  edit self,
  excerpt: Excerpt,
  marks: Marks,
  edit allowance: Allowance,
) -> Bool {
  @sift(excerpt.text, marks, edit allowance)
  (lead, some(inside)) = @sifted.text().cut_last(opener) else return false
  edit echoes = @echoes[..inside.size]
  for last in reverse 0..lead.size {
    measure_echoes(lead[..last + 1], inside, edit echoes)
    if try_each_prefix_size(inside, echoes, edit @draft, edit allowance) { return true }
    if class_of(lead[last]) != :mark or allowance.is_spent() { break }
  }

  false
}

// If quote marks were added after the prefix moved, they start every line. So each run of marks at
// the start of this one is taken off all of them.
pub fn Guesser.try_moved_prefix_under_quotes(
  edit self,
  excerpt: Excerpt,
  line: [u8],
  edit allowance: Allowance,
) -> Bool {
  for at, byte in line[..line.find_in_or_end(symbol_set)] {
    if allowance.is_spent() { return false }
    if class_of(byte) != :mark { continue }
    if @try_moved_prefix(excerpt, :all_but(line[..at + 1]), edit allowance) { return true }
  }

  false
}

// If those quote marks have been wrapped too, the prefix can still be told by a mark that only it
// has.
pub fn Guesser.try_moved_prefix_by_each_mark(
  edit self,
  excerpt: Excerpt,
  edit allowance: Allowance,
) -> Bool {
  var is_tried = [false; 256]
  for byte in excerpt.lead() {
    if allowance.is_spent() { return false }
    if class_of(byte) != :mark or replace(edit is_tried[byte], true) { continue }
    if @try_moved_prefix(excerpt, :only(byte), edit allowance) { return true }
  }

  false
}

// A quote mark that has been wrapped can make some data look just like the prefix, or hide the
// marks that would tell them apart. So this drops a moved prefix at every echo but one.
pub fn Guesser.try_each_echo_as_data(
  edit self,
  excerpt: Excerpt,
  edit allowance: Allowance,
) -> Bool {
  near = excerpt.with_short_lead(max_guess)
  for marks in [Marks.ignored, :all_but([])] {
    if allowance.is_spent() { return false }
    @sift(near.text, marks, edit allowance)
    (lead, some(inside)) = @sifted.text().cut_last(opener) else return false
    edit echoes = @echoes[..inside.size]
    measure_echoes(lead, inside, edit echoes)
    for at in 0..inside.size {
      if allowance.is_spent() { return false }
      echo = replace(edit echoes[at], 0)
      if echo > 0 and try_each_prefix_size(inside, echoes, edit @draft, edit allowance) {
        return true
      }

      echoes[at] = echo
    }
  }

  false
}

// Returns the most symbols that a prefix can have, going by the echoes that `try_moved_prefix` has
// just measured with marks ignored. Returns none if no prefix could leave a number and a comma at
// the section's start, as in nearly all talk.
pub fn Guesser.longest_useful_echo(self) -> u8? {
  (lead, some(inside)) = @sifted.text().cut_last(opener) else return none
  if lead.is_empty() { return none }
  echoes = @echoes[..inside.size]
  at = try inside.find_where(symbol => not symbol.is_digit() and symbol != spare_sign)
  var may_begin = inside[at] == ','
  for distance, echo in echoes[at..] {
    if echo > distance { may_begin = true }
  }

  if may_begin and echoes.max() is some(longest) and longest > 0 { longest } else { none }
}

fn Guesser.sift(edit self, text: [u8], marks: Marks, edit allowance: Allowance) {
  require text.size <= max_text

  allowance.spend(text.size)
  match marks {
    :all_but(quote) => @sifted.sift(text, quote, (_, class) => class is :symbol | :mark | :open)
    :only(mark) => @sifted.sift(text, [], (byte, class) => class is :symbol | :open or byte == mark)
    :ignored => @sifted.sift(text, [], (_, class) => class is :symbol | :open)
  }
}

fn measure_echoes(lead: [u8], inside: [u8], edit echoes: [u8]) {
  require echoes.size == inside.size

  for at in 0..inside.size { echoes[at] = shared_ending(lead, inside[..at + 1]) }
}

// Tries each ending of the lead as the prefix, and drops it wherever an echo is that long.
fn try_each_prefix_size(
  inside: [u8],
  echoes: [u8],
  edit draft: Draft,
  edit allowance: Allowance,
) -> Bool {
  require echoes.size == inside.size

  allowance.spend(inside.size)
  for size in 1..=Int(echoes.max() else 0) {
    allowance.spend(inside.size)
    draft.rewind(Place.start())
    var done = 0
    for end in size..=inside.size {
      if echoes[end - 1] < size or end - size < done { continue }
      add_symbols(inside[done..end - size], edit draft)
      done = end
    }

    add_symbols(inside[done..], edit draft)
    if draft.close() { return true }
  }

  false
}

// Counts the bytes that both texts end with, up to the longest guess. Any digit matches any other,
// since times and line numbers vary from line to line.
fn shared_ending(a: [u8], b: [u8]) -> u8 {
  most = min(min(a.size, b.size), max_guess)
  for size in 0..most {
    (x, y) = (a[a.size - 1 - size], b[b.size - 1 - size])
    if x != y and not (x.is_digit() and y.is_digit()) { return u8(size) }
  }

  u8(most)
}

fn add_symbols(text: [u8], edit draft: Draft) {
  var at = 0
  while at < text.size {
    end = text.skip(at, symbol_set)
    if end > at { draft.add(text[at..end]) }
    at = end + 1
  }
}
