// A quote prefix is what stands before a block on each of its lines, such as "> > ", "Ann> " or
// "[12:03] <ann> ". It's kept as a token for each word and mark. Blanks and digits are left out,
// since padding, times and line numbers vary from line to line.

must not panic

import ./alphabet { symbol_set }
import ./byte_class { class_of }

// Only this much of a line's start is learned.
pub const max_prefix = 256

// A mark's own byte, or a word's FNV-1a hash.
pub type Token = distinct u32

pub const empty_word = Token(0x811c_9dc5)

pub fn mark_token(mark: u8) -> Token { Token(u32(mark)) }

// Returns the token of a word that goes on with these symbols.
pub fn word_token(so_far: Token, symbols: [u8]) -> Token {
  var hash = u32(so_far)
  for symbol in symbols {
    if not symbol.is_digit() { hash = (hash ^ u32(symbol)) *% 0x0100_0193 }
  }

  Token(hash)
}

// `matched` counts the tokens that the current line has begun with.
pub type Prefix { tokens: [Token; max_prefix], size: Int = 0, matched: Int = 0 }
  where 0 <= matched <= size <= max_prefix

pub fn Prefix.new() -> Prefix { Prefix { tokens: [empty_word; max_prefix] } }

pub fn Prefix.learn(edit self, line_start: [u8]) {
  @matched = 0
  @size = 0
  var at = 0
  while at < line_start.size and @size < max_prefix {
    var next = at + 1
    class = class_of(line_start[at])
    if class == :symbol {
      next = line_start.skip(next, symbol_set)
      @tokens[@size] = word_token(empty_word, line_start[at..next])
    } else {
      @tokens[@size] = mark_token(line_start[at])
    }

    if class != :blank { @size += 1 }
    at = next
  }
}

pub fn Prefix.begin_line(edit self) { @matched = 0 }

// Returns whether the prefix goes on with this token, and if so, moves past it.
pub fn Prefix.accept(edit self, token: Token) -> Bool {
  if @matched == @size or @tokens[@matched] != token { return false }
  @matched += 1
  true
}

pub fn Prefix.is_matched(self) -> Bool { @matched == @size }
