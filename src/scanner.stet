// Finds sections in a stream of text, which may arrive in chunks that are cut anywhere. It has a
// fixed size, and keeps nothing of the text but the start of the current line.

must not panic

part proofs/scanner

import ./alphabet { is_symbol, symbol_set }
import ./byte_class { Class, class_of }
import ./prefix {
  LineSymbols, Prefix, Spelling, Token, empty_word, mark_token, max_prefix, word_token,
}
import ./readings { Look, Position, Readings }
import ./section { Draft, Section, is_hopeless, opener }

// In every state but the first, a section is open.
table State   | position: Position {
  chatter     | :aside
  first_line  | :expected
  prefix      | :aside     // at the start of a later line, which matches the prefix so far
  first_word  | :expected  // just past the prefix
  later_words | :later
  aside       | :aside  // on a later line that turned out to lack the prefix
}

type Action =
  | begin_section
  | begin_line
  | skip_chatter
  | read_symbols
  | drop_blank
  | drop_mark
  | close

table action(state: State, class: Class) -> Action {
  _        | :open     => :begin_section
  _        | :line_end => :begin_line
  :chatter | _         => :skip_chatter
  _        | :symbol   => :read_symbols
  _        | :blank    => :drop_blank
  _        | :mark     => :drop_mark
  _        | :close    => :close
}

const chatter_ends = ascii_set_where(byte => byte == opener or class_of(byte) == :line_end)

pub type Scanner {
  state: State = :chatter,
  readings: Readings,
  prefix: Prefix,
  spelling: Spelling,
  word: Token? = none,     // the word that's being read. Its token is only worked out in a prefix.
  line: [u8; max_prefix],  // what earlier chunks had of the current line
  line_size: Int = 0,
  line_symbols: LineSymbols,
  may_learn: Bool = true,  // no section has begun or ended on this line
  has_section: Bool = false,
  pub readonly text: ProofOnly<List<u8>> = proof_only([]),  // all that it has read
} where 0 <= line_size <= max_prefix

// The symbols since the text's last brace, if that's an opening one.
spec fn open_symbols(text: [u8]) -> [u8]? {
  last = try text.last()
  if last == '{' { return [] }
  if last == '}' { return none }
  before = try open_symbols(text[..text.size - 1])
  if is_symbol(last) { before + [last] } else { before }
}

// The text ends with the section's line, whatever marks, blanks and line breaks are inside that.
pub spec fn ends_with_line(text: [u8], section: Section) -> Bool {
  text.last() == '}' and open_symbols(text[..text.size - 1]) == section.symbols()
}

// Any text at all may come before the line, and any bytes but braces and symbols may be added to
// it.
pub proof fn marks_are_ignored(before: [u8], inside: [u8], section: Section) {
  require not inside.has('{'), not inside.has('}')
  require inside.filter(byte => is_symbol(byte)) == section.symbols()

  claim ends_with_line(before + ['{'] + inside + ['}'], section)

  keeps_symbols(before + ['{'], inside)
}

// If the text so far has a section open, the scanner has kept every symbol of it.
pub spec fn Scanner.is_in_step(self) -> Bool { follows(@text, @state, @readings.symbols()) }

pub fn Scanner.new() -> Scanner {
  claim result.text.is_empty() and result.is_in_step()

  Scanner {
    readings: Readings.new(),
    prefix: Prefix.new(),
    spelling: Spelling.new(),
    line: [0; max_prefix],
    line_symbols: LineSymbols.new(),
  }
}

// Whether it has unpacked this section, with the right CRC.
pub spec fn Scanner.holds(self, section: Section) -> Bool { @readings.hold(section) }

// Returns the section that the last `read` stopped at, if it stopped at one.
pub fn Scanner.section(self) -> Section? {
  // Nothing is handed over unless its bytes were unpacked along with the right CRC for them.
  claim if result is some(section) { @holds(section) }

  if @has_section { @readings.section() } else { none }
}

// Returns the draft that holds the section that the last `read` stopped at.
pub fn Scanner.closed_draft(self) -> read Draft? {
  if @has_section { @readings.closed_draft() } else { none }
}

// Reads as far as the end of the next section, or else all of the chunk, and returns the number of
// bytes that it read.
pub fn Scanner.read(edit self, chunk: [u8]) -> Size {
  proved require @is_in_step()

  claim result <= chunk.size and (result > 0 or chunk.is_empty())
  claim @text == old @text + chunk[..result] and @is_in_step()

  // It never reads past the end of a section's line, and there it hands over just that section.
  claim every sent: Section {
    every size in 1..=result {
      if ends_with_line(old @text + chunk[..size], sent) { size == result and @section() == sent }
    }
  }

  claim never allocates
  claim terminates

  @has_section = false
  var at = 0, line_at = 0
  while at < chunk.size {
    // It's in step with what it has read of the chunk, and has passed the end of no section's line.
    invariant follows(@text + chunk[..at], @state, @readings.symbols())
    invariant ends_no_line(@text, chunk, at)  // Otherwise it would have returned there.

    proof steps_over_byte(@text, chunk, at)
    class = class_of(chunk[at])
    if class != :symbol and @word.take() is some(word) { @end_word(word, chunk[at]) }

    var next = at + 1
    match action(@state, class) {
      :begin_section => @begin_section(chunk[line_at..at])
      :begin_line => {
        @begin_line()
        line_at = next
      }
      :skip_chatter => {
        next += chunk[next..].find_in_or_end(chatter_ends)
        proof steps_over_chatter(@text, chunk, at, next)
      }
      :read_symbols => {
        next = chunk.skip(next, symbol_set)
        @read_symbols(chunk[at..next])
        proof steps_over_word(@text, chunk, at, next)
      }
      :drop_blank => {}
      :drop_mark => @drop_mark(chunk[at])
      // Some people quote with a closing brace, so it's only a mark unless the CRC is right.
      :close => if @readings.close() {
        @state = :chatter
        @may_learn = false
        @has_section = true
        @text = proof_only(@text + chunk[..next])
        return next
      } else {
        @drop_mark(chunk[at])
      }
    }

    at = next
  }

  @keep_line(chunk[line_at..])
  @text = proof_only(@text + chunk)
  chunk.size
}

// The prefix is learned from what stands before a section. But if lines were joined, that may be
// another section, and then the block keeps the prefix that it had.
fn Scanner.begin_section(edit self, before: [u8]) {
  if @may_learn {
    @keep_line(before)
    @prefix.learn(@line[..@line_size])
    @spelling.learn(@line_symbols)
    @may_learn = false
  }

  @readings.begin_section()
  @state = :first_line
}

fn Scanner.keep_line(edit self, more: [u8]) {
  size = min(more.size, max_prefix - @line_size)
  @line[@line_size..@line_size + size].copy_from(more[..size])
  @line_size += size
  @line_symbols.add(more)
}

fn Scanner.begin_line(edit self) {
  @line_size = 0
  @line_symbols.clear()
  @may_learn = true
  if @state == :chatter or @readings.are_spoiled() {
    @state = :chatter
    return
  }

  @readings.begin_line()
  @prefix.begin_line()
  @spelling.begin_line()
  @state = if @prefix.is_matched() { :first_word } else { :prefix }
}

fn Scanner.read_symbols(edit self, symbols: [u8]) {
  if @state != :first_line and @spelling.end_in(symbols) is some(size) {
    @readings.add(symbols[..size])
    @readings.end_spelling()
    @readings.add(symbols[size..])
  } else {
    @readings.add(symbols)
  }

  so_far = @word else empty_word
  @word = if @state == :prefix { word_token(so_far, symbols) } else { so_far }
}

fn Scanner.end_word(edit self, word: Token, follower: u8) {
  position = @state.position
  class = class_of(follower)
  var look: Look = if follower == '>' { :name } else if class == :mark { :label } else { :plain }
  if @state == :prefix {
    // A word that ends its line or its section is data, even if it looks like the prefix.
    is_prefix = class is :blank | :mark and @prefix.accept(word)
    @follow_prefix(is_prefix)
    if is_prefix { look = :prefix }
  } else if @state == :first_word {
    @state = :later_words
  }

  @readings.end_word(position, look)
}

fn Scanner.drop_mark(edit self, mark: u8) {
  if @state == :prefix { @follow_prefix(@prefix.accept(mark_token(mark))) }
}

fn Scanner.follow_prefix(edit self, has_matched: Bool) {
  @state = if not has_matched {
    :aside
  } else if @prefix.is_matched() {
    :first_word
  } else {
    :prefix
  }
}
