// What mail and chat programs do to a text, for the tests of other files.

// Cuts each line that's longer than the width, as `fold` does. The bytes of a character that's cut
// become marks of one byte each, so that the text stays the same size however often it's cut.
pub fn fold(text: Str, width: Int) -> Text {
  text.lines()
    .flat_map(line => line.bytes.chunks(width).map(part => part.utf8_lossy()))
    .join("\n")
    .replace("\u{fffd}", "~")
}

// Fills lines with whole words, and takes no notice of quote marks.
pub fn refill(text: Str, width: Int) -> Text {
  var filled = "", column = 0
  for word in text.words() {
    is_full = column + 1 + word.size > width
    filled.add("{if is_full { "\n" } else { " " }}{word}")
    column = if is_full { word.size } else { column + 1 + word.size }
  }

  filled
}

// An N in the prefix stands for the line's number.
pub fn quote(text: Str, prefix: Str) -> Text {
  var quoted = ""
  for i, line in text.lines() { quoted.add("{prefix.replace("N", "{i}")}{line}\n") }
  quoted
}

pub table Quote | prefix: Str {
  plain         | "> "
  tight         | ">"
  name          | "Ann> "
  initial       | "  A>"
  accented      | "Zoë> "
  full_name     | "Ann Lee | "
  chat          | "[12:N] <ann> "
  log           | "2027-01-06T09:N:00Z\tann\t"
  numbered      | "  N\t"
  comment       | "rem "
  question      | "? "
}

// These have no symbols, and some are also found in a prefix that has.
pub table QuoteMark | text: Str {
  angle             | "> "
  tight             | ">"
  nested            | "> > > "
  bar               | " | "
  colon             | ": "
  dash              | "--\t"
  unicode           | "» "
  brace             | "} "
  braces            | "}} > "
}

// These touch the data, if they're the first to be added.
pub table Glued | prefix: Str {
  letter        | "X"
  word          | "Ann"
  query         | "?"
  digit         | "Q1"
  counted       | "N:to"
}

pub type Width = Int where 1 <= it <= 90
