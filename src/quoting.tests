// These tests cut a block's lines, add prefixes and quote marks, wrap them again, and decode them.
import system { FakeDisk }
import ./decode { expect_whole_unless_too_long, receive }
import ./encode { DataSection, random_block }
import ./mail { Glued, Quote, QuoteMark, Rewrap, Signed, Width, fold, quote, refill, rewrapped }

with Fs, Disk, FileInfo, FileControl = FakeDisk.new()

// Prefixes that start the lines

test "a prefix that touches the data is dropped, though talk came before it on the block's line" {
  joined = "Here it is:{random_block(1).replace("\n", "")}"
  expect receive(quote(fold(joined, 60), "X")) == "whole: f"
}

test "a garbled section doesn't take the next ones with it" {
  joined = random_block(1).replace("\{2,", "\{2,x").replace("\n", "")
  expect receive(quote(fold(joined, 60), "X")) == "damaged: f: missing section 2"
}

// What stood between the sections before their lines were cut.
table Joint | text: Str {
  nothing   | ""
  space     | " "
  line      | "\n"
  talk      | " and then "
  prefixed  | "\nAnn> "
  numbered  | "\n  12\t"
}

test "what stands before a section never decides whether its cut line is read" (
  seed: u32,
  joint: Joint,
  snipped: DataSection?,
  width: Width,
  inner: Glued,
  quotes: List<Quote>,
  chunk_size: u8,
) {
  var text = "Here it is:"
  for number, line in random_block(seed).lines() {
    text.add("{joint.text}{if snipped == number { "\{{number},snip}" } else { line }}")
  }

  text = quote(fold(text, width), inner.prefix)
  for style in quotes.first_items(2) { text = quote(text, style.prefix) }
  expect receive(text, Int(chunk_size) + 1)
    == if snipped is some(number) { "damaged: f: missing section {number}" } else { "whole: f" }
}

// Prefixes that a later wrap has moved

test "a prefix is dropped though a later wrap moved it, joined it to the data or cut it in two" {
  pieces = fold(random_block(1), 40)
  expect receive(refill(quote(pieces, "Ann Lee> "), 200)) == "whole: f"
  expect receive(quote(refill(quote(pieces, "12:03 ann: "), 75), "> ")) == "whole: f"
  expect receive(quote(pieces, "Ann> ").replace("\n", "")) == "whole: f"
  expect receive(fold(quote(pieces, "Ann> "), 2)) == "whole: f"
}

test "no change of line breaks matters, before a prefix is added or after" (
  seed: u32,
  width: Width,
  style: Signed,
  rewraps: List<Rewrap>,
  chunk_size: u8,
) {
  expect receive(rewrapped(random_block(seed), width, style, rewraps), Int(chunk_size) + 1)
    == "whole: f"
}

test "no change of line breaks matters to spare lines either" (
  seed: u32,
  width: Width,
  style: Signed,
  rewraps: List<Rewrap>,
  chunk_size: u8,
) {
  spare_lines = random_block(seed, :with_spares(5)).lines()[6..].join("\n")
  expect receive(rewrapped(spare_lines, width, style, rewraps), Int(chunk_size) + 1)
    == "whole: f: rebuilt sections 1-5"
}

// Quote marks around a moved prefix

test "a quote mark loses nothing if it's added before the other edits" (
  seed: u32,
  mark: QuoteMark,
  width: Width,
  style: Signed,
  rewraps: List<Rewrap>,
) {
  expect receive(rewrapped(quote(random_block(seed), mark.text), width, style, rewraps))
    == "whole: f"
}

test "a quote mark loses nothing if it's added after the other edits, or both before and after" (
  seed: u32,
  before: QuoteMark?,
  width: Width,
  style: Signed,
  rewraps: List<Rewrap>,
  after: QuoteMark,
  chunk_size: u8,
) {
  text = rewrapped(quote(random_block(seed), before?.text else ""), width, style, rewraps)
  expect_whole_unless_too_long(quote(text, after.text), Int(chunk_size) + 1)
}

// Whether NOTES.md lets a section be lost if the text gets this mark and is wrapped again. It does
// if the prefix has the mark too. It also does if dozens of pieces have a closing brace among them,
// since any of those may end the section, and that takes too many guesses.
fn is_past_a_limit(mark: QuoteMark, style: Signed, text: Str) -> Bool {
  is_in_prefix = mark.text.bytes.any(byte => not byte.is_space() and style.prefix.bytes.has(byte))
  has_too_many_closers = mark.text.has('}') and text.count("\n") > 150
  is_in_prefix or has_too_many_closers
}

// This is in no prefix, and stands in for a mark that's past a limit, so that the rest is still
// tried.
const safe_mark = "# "

test "a quote mark that the prefix lacks loses nothing if it's added between two wraps" (
  seed: u32,
  width: Width,
  style: Signed,
  rewraps: List<Rewrap>,
  mark: QuoteMark,
  last_width: Width,
) {
  text = rewrapped(random_block(seed), width, style, rewraps)
  quoted = quote(text, if is_past_a_limit(mark, style, text) { safe_mark } else { mark.text })
  expect_whole_unless_too_long(fold(refill(quoted, 75), last_width))
}

test "a wrapped quote mark may make one place in the data look just like the prefix" {
  block = random_block(1)
  line = block.lines()[1]
  is_mark_in_prefix = each(false, true)
  for at in 10..line.size - 5 {
    // The data just before here spells the prefix's name.
    (start, end) = (line.first_bytes(at), line.last_bytes(line.size - at))
    name = start.last_bytes(2)
    (mark, prefix) = if is_mark_in_prefix {
      ("", "{name.first_bytes(1)} > {name.last_bytes(1)}> ")
    } else {
      (" > ", "{name}> ")
    }

    edited = "{name}> {start}{mark}{end.first_bytes(3)}{prefix}{end.last_bytes(end.size - 3)}"
    expect receive(block.replace(line, edited)) == "whole: f"
  }
}

// This breaks rule 2 in NOTES.md, which has it as an open question. The second look finds section 0
// at its real end, and the scanner finds it again at a later quote mark. The prefix before that
// mark is then forgotten, though section 1 needs it. Until that's mended, this shows that the loss
// is reported, and a long search with --for can meet it in the tests above.
test "a section that's lost behind a closing brace used as a quote mark is listed" {
  text = rewrapped(quote(random_block(0), "}} > "), 52, :accented_full, [:refill(52)])
  expect receive(text) == "damaged: f: missing section 1"
}

test "closing braces that a narrow cut left on lines of their own don't hide the real one" {
  text = quote(rewrapped(random_block(0), 3, :log, [:join, :fold(24)]), "}} > ")
  expect receive(fold(refill(text, 75), 1)) == "whole: f"
}
