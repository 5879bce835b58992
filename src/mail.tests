// What mail and chat programs do to a text, for the tests of other files.

// Cuts each line that's longer than the width, as `fold` does. The bytes of a character that's cut
// become marks of one byte each, so that the text stays the same size however often it's cut.
pub fn fold(text: Str, width: Int) -> Text {
  text.lines()
    .flat_map(line => line.bytes.chunks(width).map(part => part.utf8_lossy()))
    .join("\n")
    .replace("\u{fffd}", "~")
}

// Fills lines with whole words, and takes no notice of quote marks.
pub fn refill(text: Str, width: Int) -> Text {
  var filled = "", column = 0
  for word in text.words() {
    is_full = column + 1 + word.size > width
    filled.add("{if is_full { "\n" } else { " " }}{word}")
    column = if is_full { word.size } else { column + 1 + word.size }
  }

  filled
}

// In the prefix, %n stands for the line's number, and %M for a minute, which always has two digits.
pub fn quote(text: Str, prefix: Str) -> Text {
  var quoted = ""
  for i, line in text.lines() {
    quoted.add("{prefix.replace("%n", "{i}").replace("%M", (i % 60).zero_pad(2))}{line}\n")
  }

  quoted
}

// A signed prefix has both a symbol and a mark, and always as many digits. NOTES.md lets any wrap
// follow such a one. `accented` isn't counted, since `fold` above changes an ë that it cuts, which
// leaves too little of that name to tell it from data.
pub table Quote | prefix: Str                   | is_signed: Bool {
  plain         | "> "                          | false
  tight         | ">"                           | false
  comment       | "rem "                        | false
  question      | "? "                          | false
  numbered      | "  %n\t"                      | false
  unpadded_chat | "[12:%n] <ann> "              | false
  unpadded_log  | "2027-01-06T09:%n:00Z\tann\t" | false
  accented      | "Zoë> "                       | false
  name          | "Ann> "                       | true
  initial       | "A>"                          | true
  indented      | "  A>"                        | true
  initials      | " JD> "                       | true
  speaker       | "<bo> "                       | true
  full_name     | "Ann Lee | "                  | true
  accented_full | "Zoë Lee | "                  | true
  entity        | "&gt; "                       | true
  chat          | "[12:%M] <ann> "              | true
  log           | "2027-01-06T09:%M:00Z\tann\t" | true
  minute        | "%M: "                        | true
  time          | "12:%M "                      | true
  date          | "2027-01-06 12:03:%M "        | true
}

pub type Signed = Quote where it.is_signed

// These have no symbols, and some are also found in a prefix that has.
pub table QuoteMark | text: Str {
  angle             | "> "
  tight             | ">"
  nested            | "> > > "
  bar               | " | "
  colon             | ": "
  dash              | "--\t"
  unicode           | "» "
  brace             | "} "
  braces            | "}} > "
}

// These touch the data, if they're the first to be added.
pub table Glued | prefix: Str {
  letter        | "X"
  word          | "Ann"
  query         | "?"
  digit         | "Q1"
  counted       | "%n:to"
}

pub type Width = Int where 1 <= it <= 90

pub type Rewrap = fold(Width) | refill(Width) | join | join_with_spaces | windows

// Cuts the lines, gives each piece a prefix, and then changes the line breaks again.
pub fn rewrapped(lines: Str, width: Width, style: Signed, rewraps: [Rewrap]) -> Text {
  var text = quote("Here it is:\n{fold(lines, width)}", style.prefix)
  for rewrap in rewraps.first_items(4) {
    text = match rewrap {
      :fold(columns) => fold(text, columns)
      :refill(columns) => refill(text, columns)
      :join => text.lines().join("")
      :join_with_spaces => text.lines().join(" ")
      :windows => text.lines().join("\r\n")
    }
  }

  text
}
