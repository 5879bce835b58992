// These tests put replies between the pieces of a block's lines, and decode them.
import system { FakeDisk }
import ./decode { expect_whole_unless_too_long, receive }
import ./encode { DataSection, random_block }
import ./mail { Quote, QuoteMark, Signed, Width, fold, quote, rewrapped }

with Fs, Disk, FileInfo, FileControl = FakeDisk.new()

// The lines that a reply is made of. Some look just like a piece of a section.
table Remark | text: Str {
  question   | "What is this?"
  signature  | "Bob"
  thanks     | "Thanks,"
  letter     | "k"
  number     | "1,000"
  blank      | ""
  dashes     | "-- "
  address    | "bob@example.com"
  speaker    | "Bob> no"
  sentence   | "I could not open this one on my laptop yesterday, so could you send it once more"
}

fn reply_of(remarks: [Remark]) -> Text { remarks.map(remark => "{remark.text}\n").join("") }

// Puts the reply before one of the text's lines.
fn with_reply(text: Str, reply: Str, place: Int) -> Text {
  lines = text.lines().map(line => "{line}\n")
  at = place % lines.size
  lines[..at].join("") + reply + lines[at..].join("")
}

// A narrower cut leaves dozens of pieces, and with a reply among those, NOTES.md lets a section be
// lost because it takes too many guesses.
type WideCut = Width where it >= 20

test "any reply is dropped from a cut line, whenever the lines were quoted" (
  seed: u32,
  before: QuoteMark?,
  width: Width,
  style: Quote?,
  remarks: List<Remark>,
  place: u16,
  after: QuoteMark?,
  chunk_size: u8,
) {
  pieces = fold(quote(random_block(seed), before?.text else ""), width)
  text = with_reply(quote(pieces, style?.prefix else ""), reply_of(remarks), place)
  expect receive(quote(text, after?.text else ""), Int(chunk_size) + 1) == "whole: f"
}

test "any reply is dropped from lines that were cut again, or whose prefix has moved" (
  seed: u32,
  width: WideCut,
  style: Signed?,
  last_width: WideCut,
  remarks: List<Remark>,
  place: u16,
  after: QuoteMark?,
) {
  lines = if style is some(signed) {
    rewrapped(random_block(seed), width, signed, [:refill(last_width)])
  } else {
    fold(fold(random_block(seed), width), last_width)
  }

  text = with_reply(lines, reply_of(remarks), place)
  expect receive(quote(text, after?.text else "")) == "whole: f"
}

test "a reply is dropped from every cut of a line, and a section that lost a piece is listed" (
  seed: u32,
  before: QuoteMark?,
  width: WideCut,
  remarks: List<Remark>,
  snipped: DataSection?,
) {
  var text = ""
  for number, line in quote(random_block(seed), before?.text else "").lines() {
    sent = if snipped == number { line.first_bytes(line.size - 5) + "}" } else { line }
    text.add("{fold(sent, width)}\n".replace("\n", "\n{reply_of(remarks.first_items(8))}"))
  }

  expect receive(text)
    == if snipped is some(number) { "damaged: f: missing section {number}" } else { "whole: f" }
}

test "a section that's lost among replies doesn't use up the time for the next ones" {
  reply = reply_of([:question, :question, :question, :question, :sentence, :dashes])
  text = fold(quote(random_block(0).replace("\{1,", "\{1,x"), "}} > "), 20)
  expect receive(text.replace("\n", "\n{reply}")) == "damaged: f: missing section 1"
}

test "a quote mark before the cuts doesn't hide which lines lack the prefix" (
  seed: u32,
  mark: QuoteMark,
  widths: (Width, Width),
  style: Quote,
  remarks: List<Remark>,
) {
  pieces = quote(fold(fold(quote(random_block(seed), mark.text), widths.0), widths.1), style.prefix)
  reply = reply_of(remarks.first_items(3))
  expect_whole_unless_too_long(pieces.replace("\n", "\n{reply}"))
}

test "a reply may have more lines or words than the second look can keep" {
  reply = each("Bob\n", "What is this?\n", "and so on ").repeat(10_000) + "\nBob\n"
  text = with_reply(fold(quote(random_block(1), "> "), each(7, 30, 60)), reply, 1)
  expect receive(quote(text, each("", "} "))) == "whole: f"
}

test "source code uses up nothing that a reply needs, once a section has been found" {
  code = "\{\n{List.filled_by(300, i => "  x = f({i}, y);\n").join("")}}\n".repeat(20)
  block = random_block(1)
  pieces = fold(quote(block, "> "), 30).replace("\n", "\nBob\n")
  narrow = fold(quote(block, "> "), 3).replace("\{\n5", "\{\nWhat is this?\nBob\n5")
  expect receive(code + each(pieces, narrow)) == "whole: f"
}

test "quoting with a closing brace doesn't use up the time that a long reply needs" {
  text = rewrapped(random_block(1), 26, :date, [:refill(46)])
  reply = reply_of(List.filled_by(each(200, 600), i => Remark.all[i * 7 % 10]))
  expect receive(quote(with_reply(text, reply, each(1..12)), "}} > ")) == "whole: f"
}
