// The text that the second look tries as one section.

must not panic

import ./alphabet { symbol_set }
import ./buffer { max_text }
import ./byte_class { cut_last_line }
import ./section { opener, spare_sign }

// It runs up to a closing brace, which isn't part of it. `opener_at` is its last opening one.
pub data Excerpt { text: [u8], opener_at: Size } where opener_at < text.size <= max_text

// Returns none if the text has no opening brace.
pub fn Excerpt.of(text: [u8]) -> Excerpt? {
  require text.size <= max_text

  Excerpt { text, opener_at: try text.find_last(opener) }
}

// The text before the section, which is where its prefix is looked for.
pub fn Excerpt.lead(self) -> [u8] { @text[..@opener_at] }

pub fn Excerpt.inside(self) -> [u8] { @text[@opener_at + 1..] }

// It's empty if the text has no line break.
pub fn Excerpt.last_line(self) -> [u8] {
  if cut_last_line(@text) is some((_, last)) { last } else { [] }
}

// Keeps just the last `count` symbols of the lead, along with all that stands between them and the
// symbol before.
pub fn Excerpt.with_short_lead(self, count: Int) -> Excerpt {
  var seen = 0
  for at, byte in reverse @text[..@opener_at] {
    if symbol_set.has(byte) { seen += 1 }
    if seen > count {
      return Excerpt { text: @text[at + 1..], opener_at: @opener_at - at - 1 }
    }
  }

  self
}

// Whatever was added to a section, it has a digit and then a comma. Most talk in braces hasn't.
pub fn Excerpt.has_number(self) -> Bool {
  @inside().cut_last(',') is (before, some(_)) and before.any(byte => byte.is_digit())
}

// Whether it starts with a number, a comma and a run of symbols, as talk hardly ever does.
pub fn Excerpt.starts_like_section(self) -> Bool {
  (number, some(rest)) = @inside().span(symbol_set).cut(',') else return false
  (number.strip_prefix([spare_sign]) else number).parse_digits(10) is not none
    and rest.size >= 8
    and rest.any(symbol => symbol.is_letter())
}
