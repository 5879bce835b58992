import random
import ./mail { Glued, Quote, Width, fold, quote, refill }
import ./section { forged, full_size }

// The sections that were sent or found, as their numbers and payloads. A spare line's number is
// negative.
type Sections = List<(Int, List<u8>)>

// Returns five sections with random payloads, of which the last is short, and then a spare line.
fn random_sections(edit rng: random.Rng) -> Sections {
  List.filled_by(5, i => {
    size = if i < 4 { full_size } else { rng.below(full_size) }
    (8 + i, List.filled_by(size, _ => u8(rng.below(256))))
  }) + [(-201, List.filled_by(full_size, _ => u8(rng.below(256))))]
}

fn text_of(sections: Sections) -> Text {
  sections.map(((number, payload)) => forged(number, payload, block: 7)).join("")
}

// Scans the text in chunks of this size.
fn scan(text: [u8], chunk_size: Int = 4096) -> Sections {
  var scanner = Scanner.new(), found = Sections()
  for chunk in text.chunks(chunk_size) {
    var at = 0
    while at < chunk.size {
      at += scanner.read(chunk[at..])
      if scanner.section() is some(section) {
        found.push(
          (if section.is_spare { -section.number } else { section.number }, copy section.payload)
        )
      }
    }
  }

  found
}

// What a reply or a mail program might put between any two characters.
table Gap    | text: Str {
  line_break | "\n"
  windows    | "\r\n"
  space      | " "
  quoted     | "\n> "
  nested     | "\n>> > "
  bar        | "\n\t| "
  brace      | "\n} "
  signs      | ":#%*-/_~=\\"
  unicode    | "\u{a0}\n» "
}

test "marks and line breaks can go anywhere, and so can the cuts between reads" (
  seed: u32,
  gaps: List<(u16, Gap)>,
  chunk_size: u8,
) {
  var rng = random.new(seed)
  sections = random_sections(edit rng)
  var text = copy text_of(sections).bytes
  for (place, gap) in gaps {
    at = Int(place) % (text.size + 1)
    text = concat([text[..at], gap.text, text[at..]])
  }

  expect scan(text, Int(chunk_size) + 1) == sections
}

test "a gap after every character changes nothing" {
  var rng = random.new(1)
  sections = random_sections(edit rng)
  gap = each(Gap.all)
  expect scan(text_of(sections).bytes.map(byte => "{Char(byte)}{gap.text}").join("")) == sections
}

test "nothing that's said between the lines is found, or hides a line" (
  seed: u32,
  before: List<u8>,
  between: Text,
) {
  var rng = random.new(seed)
  sections = random_sections(edit rng)
  expect scan(concat([before, text_of(sections).replace("\n", between)])) == sections
}

test "talk that looks like a section isn't one" {
  expect scan("\{1,2,3} \{} \{0,} }\{ \{12,ThisLooksQuiteLikeOne00} \{1,{"0".repeat(64)}}") == []
}

test "a line that's cut short is lost, and the next is still found" {
  var rng = random.new(1)
  sections = random_sections(edit rng)
  first = text_of(sections[..1]).trim_end()
  for size in 0..first.size {
    expect scan(first.first_bytes(size) + text_of(sections[1..])) == sections[1..]
  }
}

test "lines that were cut and then quoted lose their prefixes" (
  seed: u32,
  width: Width,
  is_joined: Bool,
  quotes: List<Quote>,
  chunk_size: u8,
) {
  var rng = random.new(seed)
  sections = random_sections(edit rng)
  var text = text_of(sections)
  text = fold(if is_joined { text.replace("\n", "") } else { text }, width)
  for style in quotes.first_items(4) { text = quote(text, style.prefix) }
  expect scan("Hello \{you,\n{text}Bye", Int(chunk_size) + 1) == sections
}

// What may be added within a line.
table Mark | text: Str {
  equals   | "="
  space    | " "
  angle    | ">"
  brace    | "}"
  signs    | ":\\ *"
  unicode  | "\u{a0}»"
}

fn with_marks(text: Str, marks: [(u16, Mark)]) -> Text {
  var marked = ""
  for at, char in text.char_list() {
    for (place, mark) in marks {
      if Int(place) % text.size == at { marked.add(mark.text) }
    }

    marked.push_char(char)
  }

  marked
}

test "lines that were cut may get both marks and prefixes" (
  seed: u32,
  width: Width,
  marks: List<(u16, Mark)>,
  ending: Mark,
  quotes: List<Quote>,
  chunk_size: u8,
) {
  var rng = random.new(seed)
  sections = random_sections(edit rng)
  var text = with_marks(fold(text_of(sections), width), marks).replace("\n", "{ending.text}\n")
  for style in quotes.first_items(4) { text = quote(text, style.prefix) }
  expect scan(text, Int(chunk_size) + 1) == sections
}

test "a prefix may touch the data, and have marks put inside it" (
  seed: u32,
  width: Width,
  inner: Glued,
  quotes: List<Quote>,
  marks: List<(u16, Mark)>,
  chunk_size: u8,
) {
  var rng = random.new(seed)
  sections = random_sections(edit rng)
  var text = quote(fold(text_of(sections), width), inner.prefix)
  for style in quotes.first_items(4) { text = quote(text, style.prefix) }
  expect scan(with_marks(text, marks), Int(chunk_size) + 1) == sections
}

test "any number of marks may come before a prefix that touches the data" {
  var rng = random.new(1)
  sections = random_sections(edit rng)
  text = quote(fold(text_of(sections), 40), "X")
  expect scan("\u{a0}»".repeat(max_prefix) + text, each(1, 4096)) == sections
}

test "a mark at the end of each piece doesn't make it a name" {
  var rng = random.new(1)
  sections = random_sections(edit rng)
  quoted = quote(fold(text_of(sections), 40).replace("\n", "=\n"), "Ann> ")
  expect scan(quoted) == sections
  expect scan(quote(refill(quoted, 70), "Bo> ")) == sections
}

test "a piece of a line may have just the outer part of the prefix" (
  seed: u32,
  inner: Quote,
  width: Width,
  outer: Quote,
) {
  var rng = random.new(seed)
  sections = random_sections(edit rng)
  expect scan(quote(fold(quote(text_of(sections), inner.prefix), width), outer.prefix)) == sections
}

// The scanner alone can follow these through any wrap that doesn't cut their names in two.
type ShortQuote = Quote where it is :plain | :tight | :name | :initials | :speaker
type Handling = quote(ShortQuote) | refill(Width) | fold(Width)

fn count_names(text: Str) -> Int { text.count("Ann>") + text.count("JD>") + text.count("bo>") }

test "a block survives a thread of replies" (seed: u32, thread: List<Handling>, chunk_size: u8) {
  var rng = random.new(seed)
  sections = random_sections(edit rng)
  var text = text_of(sections), has_cut_name = false
  for step in thread.first_items(8) {
    names = count_names(text)
    text = match step {
      :quote(style) => quote(text, style.prefix)
      :refill(width) => refill(text, width)
      :fold(width) => fold(text, width)
    }

    if count_names(text) < names { has_cut_name = true }
  }

  // The letters of a name that's been cut in two can't be told from data, so sections may be lost.
  found = scan(text, Int(chunk_size) + 1)
  expect found == sections.filter(section => not has_cut_name or found.has(section))
}

test "a name that's cut in two loses the section that it's inside, and no other" {
  var rng = random.new(0)
  sections = random_sections(edit rng)
  expect scan(fold(quote(fold(text_of(sections), 1), " JD> "), 1)) == []

  text = text_of(sections).replace("\{9,", "\{9, J\nD> ").replace("\{11,", "J\nD> \{11,")
  expect scan(text) == sections.filter(section => section.0 != 9)
}

test "a reply in the middle of a cut line is left out" {
  var rng = random.new(1)
  sections = random_sections(edit rng)
  (prefix, reply) = each(
    ("> ", "ok"),
    ("> > ", "> What's this, then?"),
    ("Ann> ", "\nBo> Thanks\n"),
    ("[12:%n] <ann> ", "[12:30] <bo> lol"),
    ("> ", "> No, thanks!"),
    ("", "Ann — Today at 12:03"),
  )
  pieces = fold(text_of(sections), 30).replace("\n", each("\n", "=\n"))
  lines = quote(pieces, prefix).lines().map(line => "{line}")
  for at in 0..lines.size {
    expect scan((lines[..at] + [copy reply] + lines[at..]).join("\n")) == sections
  }
}

test "data that looks like the prefix is kept" {
  var rng = random.new(1)
  sections = random_sections(edit rng)[..1]
  line = text_of(sections)
  piece = line.first_bytes(13).last_bytes(3)
  expect scan("{piece}> {line.first_bytes(10)}\n{piece}> {line.last_bytes(line.size - 13)}")
    == sections
}

test "a prefix that's an s doesn't hide a heading, or add or remove a spare line's sign" {
  sections: Sections = [(0, copy "heading".bytes), (1, copy "data".bytes), (-1, copy "sum".bytes)]
  expect scan(quote(fold(text_of(sections), each(1..8)), each("s", "s> ", "s "))) == sections
}
