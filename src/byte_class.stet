// Sorts the bytes of a text into the classes that the scanner tells apart.

must not panic

import ./alphabet { is_symbol, symbol_set }
import ./section { closer, opener }

// A mark is any byte that has no other class, so it covers punctuation and all that isn't ASCII.
// A run of symbols is called a word.
pub type Class = symbol | blank | line_end | mark | open | close

const classes = class_table()

fn class_table() -> [Class; 256] {
  var by_byte = [Class.mark; 256]
  for byte in 0..128 {
    if symbol_set.has(u8(byte)) { by_byte[byte] = :symbol }
  }

  for byte in " \t".bytes { by_byte[byte] = :blank }
  for byte in "\r\n".bytes { by_byte[byte] = :line_end }
  by_byte[opener] = :open
  by_byte[closer] = :close
  by_byte
}

pub fn class_of(byte: u8) -> Class {
  claim (result == :symbol) == is_symbol(byte)
  claim (result == :open) == (byte == '{') and (result == :close) == (byte == '}')

  classes[byte]
}

pub const line_ends = ascii_set_where(byte => class_of(byte) == :line_end)

// Returns the lines before the text's last, and that one, unless it has only one.
pub fn cut_last_line(text: [u8]) -> ([u8], [u8])? {
  at = try text.find_last_where(byte => class_of(byte) == :line_end)
  (text[..at], text[at + 1..])
}

// Passes on each line of the text, with the byte that ends it. So CR LF makes a second, empty one.
pub inline fn each_line(text: [u8], take_line: fn([u8])) {
  var at = 0
  while at < text.size {
    end = min(at + text[at..].find_in_or_end(line_ends) + 1, text.size)
    take_line(text[at..end])
    at = end
  }
}
