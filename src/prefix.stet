// A quote prefix is what stands before a block on each of its lines, such as "> > ", "Ann> " or
// "[12:03] <ann> ". It's kept as a token for each word and mark. Blanks and digits are left out,
// since padding, times and line numbers vary from line to line.

must not panic

import ./alphabet { symbol_set }
import ./byte_class { class_of }

// Only this much of a line's start is learned: in bytes for a Prefix, and in symbols for a
// Spelling.
pub const max_prefix = 256

// A mark's own byte, or a word's FNV-1a hash.
pub type Token = distinct u32

pub const empty_word = Token(0x811c_9dc5)

pub fn mark_token(mark: u8) -> Token { Token(u32(mark)) }

// Returns the token of a word that goes on with these symbols.
pub fn word_token(so_far: Token, symbols: [u8]) -> Token {
  var hash = u32(so_far)
  for symbol in symbols {
    if not symbol.is_digit() { hash = (hash ^ u32(symbol)) *% 0x0100_0193 }
  }

  Token(hash)
}

// `matched` counts the tokens that the current line has begun with.
pub type Prefix { tokens: [Token; max_prefix], size: Int = 0, matched: Int = 0 }
  where 0 <= matched <= size <= max_prefix

pub fn Prefix.new() -> Prefix { Prefix { tokens: [empty_word; max_prefix] } }

pub fn Prefix.learn(edit self, line_start: [u8]) {
  @matched = 0
  @size = 0
  var at = 0
  while at < line_start.size and @size < max_prefix {
    var next = at + 1
    class = class_of(line_start[at])
    if class == :symbol {
      next = line_start.skip(next, symbol_set)
      @tokens[@size] = word_token(empty_word, line_start[at..next])
    } else {
      @tokens[@size] = mark_token(line_start[at])
    }

    if class != :blank { @size += 1 }
    at = next
  }
}

pub fn Prefix.begin_line(edit self) { @matched = 0 }

// Returns whether the prefix goes on with this token, and if so, moves past it.
pub fn Prefix.accept(edit self, token: Token) -> Bool {
  if @matched == @size or @tokens[@matched] != token { return false }
  @matched += 1
  true
}

pub fn Prefix.is_matched(self) -> Bool { @matched == @size }

// The symbols at the start of a line, however many marks are among them. Of its digits, only those
// at the end are kept, to say how many there are.
pub type LineSymbols { symbols: [u8; max_prefix], size: Int = 0 } where 0 <= size <= max_prefix

pub fn LineSymbols.new() -> LineSymbols { LineSymbols { symbols: [0; max_prefix] } }

pub fn LineSymbols.clear(edit self) { @size = 0 }

pub fn LineSymbols.add(edit self, text: [u8]) {
  for byte in text {
    if @size == max_prefix { break }
    if class_of(byte) != :symbol { continue }
    while @size > 0 and @symbols[@size - 1].is_digit() and not byte.is_digit() { @size -= 1 }
    @symbols[@size] = byte
    @size += 1
  }
}

// Words and marks don't find a prefix that touches the data, such as a bare X, or one that
// had a mark put inside it. So it's also learned as its symbols alone. `matched` counts how far the
// current line has got, and is `size` once there's nothing more to look for on it.
pub type Spelling { symbols: [u8; max_prefix], size: Int = 0, matched: Int = 0 }
  where 0 <= matched <= size <= max_prefix

pub fn Spelling.new() -> Spelling { Spelling { symbols: [0; max_prefix] } }

pub fn Spelling.learn(edit self, line: LineSymbols) {
  @symbols[..line.size].copy_from(line.symbols[..line.size])
  (@size, @matched) = (line.size, line.size)
}

pub fn Spelling.begin_line(edit self) { @matched = 0 }

// Takes the line's next symbols. If they complete the prefix, returns how many belong to it.
pub fn Spelling.end_in(edit self, symbols: [u8]) -> Size? {
  claim if result is some(size) { size <= symbols.size }

  for at, symbol in symbols {
    if @matched == @size { break }
    expected = @symbols[@matched]
    if symbol == expected or (symbol.is_digit() and expected.is_digit()) {
      @matched += 1
      if @matched == @size { return at + 1 }
    } else if not symbol.is_digit() {
      @matched = @size
    }
  }

  none
}
