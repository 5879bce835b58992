import sim
import system { FakeDisk }
import ./mail { Glued, Quote, QuoteMark, Signed, Width, fold, quote, refill }
import ./report
import ./section { forged, full_size }
import ./blocks { Blocks }
import ./encode { random_block }

with Fs, Disk, FileInfo, FileControl = FakeDisk.new()

// Decodes the text, and returns the report. It checks that a file is saved exactly if it's called
// whole, and has the bytes of f. The text is read as a message, or else in chunks of this size.
pub fn receive(text: [u8], chunk_size: Int? = none) -> Text {
  io.remove("out/f")
  var decoder = Decoder.new("out"), said = ""
  if chunk_size is some(size) {
    for chunk in text.chunks(size) { decoder.scan(chunk) }
  } else {
    io.save("message", text, durable: false)
    decoder.read(io.reader("message"))
  }

  decoder.finish((id, heading, outcome) => {
    said.add(report.line(id, heading, outcome))
    if outcome is :saved(name) | :mended(name, _) { expect io.read("out/{name}") == io.read("f") }
  })

  expect io.exists("out/f") == said.contains("whole: f")
  said
}

// Full sections arrive, each as its block's id and its number, which is negative for a spare line.
fn decoder_after(arrivals: [(u32, Int)]) -> Decoder {
  var decoder = Decoder.new(".")
  for (block, number) in arrivals { decoder.scan(forged(number, [u8(7); full_size], block)) }
  decoder
}

// The blocks are the only part of a decoder that can grow as it reads, and copying them shows how
// far.
fn memory_after(arrivals: [(u32, Int)]) -> Int {
  decoder = decoder_after(arrivals)
  var copies = List<Blocks>()
  sim.bytes_allocated(() => copies.push(decoder.store.blocks))
}

fn in_order(count: Int) -> List<(u32, Int)> { List.filled_by(count, i => (u32(1), i + 1)) }

fn alternating(blocks: Int, count: Int) -> List<(u32, Int)> {
  List.filled_by(blocks * count, i => (u32(i % blocks), i / blocks + 1))
}

test "a large block takes no more memory than a small one, however its lines are repeated" {
  lines = in_order(1000)
  least = memory_after(in_order(1))
  expect memory_after(lines) == least
  expect memory_after(lines.flat_map(line => [line, line])) == least
  expect memory_after(lines + lines + lines[..500].reversed()) == least
  expect memory_after(lines.flat_map(((id, number)) => [(id, number), (id, number / 2 + 1)]))
    == least

  // This shows that growth would be noticed.
  expect memory_after(lines.reversed()) > 10 * least
}

test "blocks whose lines alternate take the same few bytes more for each doubling" {
  blocks = each(2, 5)
  (small, large) = (alternating(blocks, 31), alternating(blocks, 1023))
  expect memory_after(large) <= 2 * memory_after(small)
  expect memory_after(large.flat_map(line => [line, line])) == memory_after(large)
}

test "a long conversation takes no memory" {
  var decoder = Decoder.new(".")
  talk = "Ann> \{1,2,3} said Bo, and\nAnn> \{17,k5hv4oLNI6\nAnn> went on\n".repeat(1000)
  expect sim.bytes_allocated(() => decoder.scan(talk)) == 0
}

test "spare lines take no memory, however many there are and in any order" {
  var decoder = decoder_after([(1, 1)])
  lines =
    List.filled_by(2000, i => forged(-(200 * (i * 7 % 2000) + i % 50 + 1), [u8(7); full_size]))

  // The fake disk allocates as the buffer is emptied, so this stays within one bufferful.
  for line in lines[500..] { decoder.scan(line) }
  expect sim.bytes_allocated(() => for line in lines[..300] { decoder.scan(line) }) == 0
}

test "spare lines between its groups don't add to what a large block keeps" {
  lines = in_order(1000).chunks(200).list().flat_map(sections => {
    copy sections + sections[..3].map(((id, number)) => (id, -number))
  })

  expect memory_after(lines) == memory_after(in_order(1))
}

test "a prefix that touches the data is dropped, though talk came before it on the block's line" {
  joined = "Here it is:{random_block(1).replace("\n", "")}"
  expect receive(quote(fold(joined, 60), "X")) == "whole: f"
}

test "a garbled section doesn't take the next ones with it" {
  joined = random_block(1).replace("\{2,", "\{2,x").replace("\n", "")
  expect receive(quote(fold(joined, 60), "X")) == "damaged: f: missing section 2"
}

// What stood between the sections before their lines were cut.
table Joint | text: Str {
  nothing   | ""
  space     | " "
  line      | "\n"
  talk      | " and then "
  prefixed  | "\nAnn> "
  numbered  | "\n  12\t"
}

type DataSection = Int where 1 <= it <= 5

test "what stands before a section never decides whether its cut line is read" (
  seed: u32,
  joint: Joint,
  snipped: DataSection?,
  width: Width,
  inner: Glued,
  quotes: List<Quote>,
  chunk_size: u8,
) {
  var text = "Here it is:"
  for number, line in random_block(seed).lines() {
    text.add("{joint.text}{if snipped == number { "\{{number},snip}" } else { line }}")
  }

  text = quote(fold(text, width), inner.prefix)
  for style in quotes.first_items(2) { text = quote(text, style.prefix) }
  expect receive(text, Int(chunk_size) + 1)
    == if snipped is some(number) { "damaged: f: missing section {number}" } else { "whole: f" }
}

test "a prefix is dropped though a later wrap moved it, joined it to the data or cut it in two" {
  pieces = fold(random_block(1), 40)
  expect receive(refill(quote(pieces, "Ann Lee> "), 200)) == "whole: f"
  expect receive(quote(refill(quote(pieces, "12:03 ann: "), 75), "> ")) == "whole: f"
  expect receive(quote(pieces, "Ann> ").replace("\n", "")) == "whole: f"
  expect receive(fold(quote(pieces, "Ann> "), 2)) == "whole: f"
}

type Rewrap = fold(Width) | refill(Width) | join | join_with_spaces | windows

test "no change of line breaks matters, before a prefix is added or after" (
  seed: u32,
  width: Width,
  style: Signed,
  rewraps: List<Rewrap>,
  chunk_size: u8,
) {
  expect receive(rewrapped(random_block(seed), width, style, rewraps), Int(chunk_size) + 1)
    == "whole: f"
}

test "no change of line breaks matters to spare lines either" (
  seed: u32,
  width: Width,
  style: Signed,
  rewraps: List<Rewrap>,
  chunk_size: u8,
) {
  spare_lines = random_block(seed, :with_spares(5)).lines()[6..].join("\n")
  expect receive(rewrapped(spare_lines, width, style, rewraps), Int(chunk_size) + 1)
    == "whole: f: rebuilt sections 1-5"
}

test "a quote mark loses nothing if it's added before the other edits" (
  seed: u32,
  mark: QuoteMark,
  width: Width,
  style: Signed,
  rewraps: List<Rewrap>,
) {
  expect receive(rewrapped(quote(random_block(seed), mark.text), width, style, rewraps))
    == "whole: f"
}

test "a quote mark loses nothing if it's added after the other edits, or both before and after" (
  seed: u32,
  before: QuoteMark?,
  width: Width,
  style: Signed,
  rewraps: List<Rewrap>,
  after: QuoteMark,
  chunk_size: u8,
) {
  text = rewrapped(quote(random_block(seed), before?.text else ""), width, style, rewraps)
  expect_whole_unless_too_long(quote(text, after.text), Int(chunk_size) + 1)
}

test "a quote mark that the prefix lacks loses nothing if it's added between two wraps" (
  seed: u32,
  width: Width,
  style: Signed,
  rewraps: List<Rewrap>,
  mark: QuoteMark,
  last_width: Width,
) {
  is_shared = mark.text.bytes.any(byte => not byte.is_space() and style.prefix.bytes.has(byte))

  // Any closing brace may end the section, and narrow cuts give too many to try them all.
  text = rewrapped(random_block(seed), width, style, rewraps)
  is_too_many = mark.text.has('}') and text.count("\n") > 150
  quoted = quote(text, if is_shared or is_too_many { "# " } else { mark.text })
  expect_whole_unless_too_long(fold(refill(quoted, 75), last_width))
}

test "a wrapped quote mark may make one place in the data look just like the prefix" {
  block = random_block(1)
  line = block.lines()[1]
  is_mark_in_prefix = each(false, true)
  for at in 10..line.size - 5 {
    // The data just before here spells the prefix's name.
    (start, end) = (line.first_bytes(at), line.last_bytes(line.size - at))
    name = start.last_bytes(2)
    (mark, prefix) = if is_mark_in_prefix {
      ("", "{name.first_bytes(1)} > {name.last_bytes(1)}> ")
    } else {
      (" > ", "{name}> ")
    }

    edited = "{name}> {start}{mark}{end.first_bytes(3)}{prefix}{end.last_bytes(end.size - 3)}"
    expect receive(block.replace(line, edited)) == "whole: f"
  }
}

// The narrowest cuts can pass the limit of 16 KiB for a section's text, and then it may be lost.
fn expect_whole_unless_too_long(text: Str, chunk_size: Int? = none) {
  report = receive(text, chunk_size)
  is_too_long = text.split('{').any(section => section.cut_last('}').0.size > 16 * 1024)
  expect report == "whole: f" or is_too_long
}

// Cuts the lines, gives each piece a prefix, and then changes the line breaks again.
fn rewrapped(lines: Str, width: Width, style: Signed, rewraps: [Rewrap]) -> Text {
  var text = quote("Here it is:\n{fold(lines, width)}", style.prefix)
  for rewrap in rewraps.first_items(4) {
    text = match rewrap {
      :fold(columns) => fold(text, columns)
      :refill(columns) => refill(text, columns)
      :join => text.lines().join("")
      :join_with_spaces => text.lines().join(" ")
      :windows => text.lines().join("\r\n")
    }
  }

  text
}

// The lines that a reply is made of. Some look just like a piece of a section.
table Remark | text: Str {
  question   | "What is this?"
  signature  | "Bob"
  thanks     | "Thanks,"
  letter     | "k"
  number     | "1,000"
  blank      | ""
  dashes     | "-- "
  address    | "bob@example.com"
  speaker    | "Bob> no"
  sentence   | "I could not open this one on my laptop yesterday, so could you send it once more"
}

fn reply_of(remarks: [Remark]) -> Text { remarks.map(remark => "{remark.text}\n").join("") }

// Puts the reply before one of the text's lines.
fn with_reply(text: Str, reply: Str, place: Int) -> Text {
  lines = text.lines().map(line => "{line}\n")
  at = place % lines.size
  lines[..at].join("") + reply + lines[at..].join("")
}

test "any reply is dropped from a cut line, whenever the lines were quoted" (
  seed: u32,
  before: QuoteMark?,
  width: Width,
  style: Quote?,
  remarks: List<Remark>,
  place: u16,
  after: QuoteMark?,
  chunk_size: u8,
) {
  pieces = fold(quote(random_block(seed), before?.text else ""), width)
  text = with_reply(quote(pieces, style?.prefix else ""), reply_of(remarks), place)
  expect receive(quote(text, after?.text else ""), Int(chunk_size) + 1) == "whole: f"
}

type WideCut = Width where it >= 20

test "any reply is dropped from lines that were cut again, or whose prefix has moved" (
  seed: u32,
  width: WideCut,
  style: Signed?,
  last_width: WideCut,
  remarks: List<Remark>,
  place: u16,
  after: QuoteMark?,
) {
  lines = if style is some(signed) {
    rewrapped(random_block(seed), width, signed, [:refill(last_width)])
  } else {
    fold(fold(random_block(seed), width), last_width)
  }

  text = with_reply(lines, reply_of(remarks), place)
  expect receive(quote(text, after?.text else "")) == "whole: f"
}

test "a reply is dropped from every cut of a line, and a section that lost a piece is listed" (
  seed: u32,
  before: QuoteMark?,
  width: WideCut,
  remarks: List<Remark>,
  snipped: DataSection?,
) {
  var text = ""
  for number, line in quote(random_block(seed), before?.text else "").lines() {
    sent = if snipped == number { line.first_bytes(line.size - 5) + "}" } else { line }
    text.add("{fold(sent, width)}\n".replace("\n", "\n{reply_of(remarks.first_items(8))}"))
  }

  expect receive(text)
    == if snipped is some(number) { "damaged: f: missing section {number}" } else { "whole: f" }
}

test "a section that's lost among replies doesn't use up the time for the next ones" {
  reply = reply_of([:question, :question, :question, :question, :sentence, :dashes])
  text = fold(quote(random_block(0).replace("\{1,", "\{1,x"), "}} > "), 20)
  expect receive(text.replace("\n", "\n{reply}")) == "damaged: f: missing section 1"
}

test "a quote mark before the cuts doesn't hide which lines lack the prefix" (
  seed: u32,
  mark: QuoteMark,
  widths: (Width, Width),
  style: Quote,
  remarks: List<Remark>,
) {
  pieces = quote(fold(fold(quote(random_block(seed), mark.text), widths.0), widths.1), style.prefix)
  reply = reply_of(remarks.first_items(3).filter(remark => remark != :number))
  expect_whole_unless_too_long(pieces.replace("\n", "\n{reply}"))
}

test "a reply may have more lines or words than the second look can keep" {
  reply = each("Bob\n", "What is this?\n", "and so on ").repeat(10_000) + "\nBob\n"
  text = with_reply(fold(quote(random_block(1), "> "), each(7, 30, 60)), reply, 1)
  expect receive(quote(text, each("", "} "))) == "whole: f"
}

test "source code uses up nothing that a reply needs, once a section has been found" {
  code = "\{\n{List.filled_by(300, i => "  x = f({i}, y);\n").join("")}}\n".repeat(20)
  block = random_block(1)
  pieces = fold(quote(block, "> "), 30).replace("\n", "\nBob\n")
  narrow = fold(quote(block, "> "), 3).replace("\{\n5", "\{\nWhat is this?\nBob\n5")
  expect receive(code + each(pieces, narrow)) == "whole: f"
}

test "quoting with a closing brace doesn't use up the time that a long reply needs" {
  text = rewrapped(random_block(1), 26, :date, [:refill(46)])
  reply = reply_of(List.filled_by(each(200, 600), i => Remark.all[i * 7 % 10]))
  expect receive(quote(with_reply(text, reply, each(1..12)), "}} > ")) == "whole: f"
}

test "closing braces that a narrow cut left on lines of their own don't hide the real one" {
  text = quote(rewrapped(random_block(0), 3, :log, [:join, :fold(24)]), "}} > ")
  expect receive(fold(refill(text, 75), 1)) == "whole: f"
}
