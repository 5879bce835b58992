import random
import ./section { BlockId, full_size }

// The sections that were sent or found, as their numbers and payloads.
type Sections = List<(Int, List<u8>)>

// Returns five sections with random payloads. The last is short.
fn random_sections(edit rng: random.Rng) -> Sections {
  List.filled_by(5, i => {
    size = if i < 4 { full_size } else { rng.below(full_size) }
    (8 + i, List.filled_by(size, _ => u8(rng.below(256))))
  })
}

fn text_of(sections: Sections) -> Text {
  var text = List<u8>()
  for (number, payload) in sections {
    Section { block: BlockId(7), number, payload }.write(edit text)
  }

  text.utf8_lossy()
}

// Scans the text in chunks of this size.
fn scan(text: [u8], chunk_size: Int = 4096) -> Sections {
  var scanner = Scanner.new(), found = Sections()
  for chunk in text.chunks(chunk_size) {
    scanner.feed(chunk, section => found.push((section.number, copy section.payload)))
  }

  found
}

// What a reply or a mail program might put between any two characters.
table Gap    | text: Str {
  line_break | "\n"
  windows    | "\r\n"
  space      | " "
  quoted     | "\n> "
  nested     | "\n>> > "
  bar        | "\n\t| "
  brace      | "\n} "
  signs      | ":#%*-/_~=\\"
  unicode    | "\u{a0}\n» "
}

test "marks and line breaks can go anywhere, and so can the cuts between reads" (
  seed: u32,
  gaps: List<(u16, Gap)>,
  chunk_size: u8,
) {
  var rng = random.new(seed)
  sections = random_sections(edit rng)
  var text = copy text_of(sections).bytes
  for (place, gap) in gaps {
    at = Int(place) % (text.size + 1)
    text = concat([text[..at], gap.text, text[at..]])
  }

  expect scan(text, Int(chunk_size) + 1) == sections
}

test "a gap after every character changes nothing" {
  var rng = random.new(1)
  sections = random_sections(edit rng)
  gap = each(Gap.all)
  expect scan(text_of(sections).bytes.map(byte => "{Char(byte)}{gap.text}").join("")) == sections
}

test "nothing that's said between the lines is found, or hides a line" (
  seed: u32,
  before: List<u8>,
  between: Text,
) {
  var rng = random.new(seed)
  sections = random_sections(edit rng)
  expect scan(concat([before, text_of(sections).replace("\n", between)])) == sections
}

test "talk that looks like a section isn't one" {
  expect scan("\{1,2,3} \{} \{0,} }\{ \{12,ThisLooksQuiteLikeOne00} \{1,{"0".repeat(64)}}") == []
}

test "a line that's cut short is lost, and the next is still found" {
  var rng = random.new(1)
  sections = random_sections(edit rng)
  first = text_of(sections[..1]).trim_end()
  for size in 0..first.size {
    expect scan(first.first_bytes(size) + text_of(sections[1..])) == sections[1..]
  }
}
