// The tests here are of memory. Those in quoting.tests, replies.tests and mend.tests decode whole
// blocks, through the two helpers that come first.
import sim
import system { FakeDisk }
import ./report
import ./section { forged, full_size }
import ./blocks { Blocks }

with Fs, Disk, FileInfo, FileControl = FakeDisk.new()

// Decodes the text, and returns the report. It checks that a file is saved exactly if it's called
// whole, and has the bytes of f. The text is read as a message, or else in chunks of this size.
pub fn receive(text: [u8], chunk_size: Int? = none) -> Text {
  io.remove("out/f")
  var decoder = Decoder.new("out"), said = ""
  if chunk_size is some(size) {
    for chunk in text.chunks(size) { decoder.scan(chunk) }
  } else {
    io.save("message", text, durable: false)
    decoder.read(io.reader("message"))
  }

  decoder.finish((id, heading, outcome) => {
    said.add(report.line(id, heading, outcome))
    if outcome is :saved(name) | :mended(name, _) { expect io.read("out/{name}") == io.read("f") }
  })

  expect io.exists("out/f") == said.contains("whole: f")
  said
}

// NOTES.md lets a section be lost if it has over 16 KiB between its braces, which the narrowest
// cuts can give it.
pub fn expect_whole_unless_too_long(text: Str, chunk_size: Int? = none) {
  said = receive(text, chunk_size)
  is_too_long = text.split('{').any(section => section.cut_last('}').0.size > 16 * 1024)
  expect said == "whole: f" or is_too_long
}

// Full sections arrive, each as its block's id and its number, which is negative for a spare line.
fn decoder_after(arrivals: [(u32, Int)]) -> Decoder {
  var decoder = Decoder.new(".")
  for (block, number) in arrivals { decoder.scan(forged(number, [u8(7); full_size], block)) }
  decoder
}

// The blocks are the only part of a decoder that can grow as it reads, and copying them shows how
// far.
fn memory_after(arrivals: [(u32, Int)]) -> Int {
  decoder = decoder_after(arrivals)
  var copies = List<Blocks>()
  sim.bytes_allocated(() => copies.push(decoder.store.blocks))
}

fn in_order(count: Int) -> List<(u32, Int)> { List.filled_by(count, i => (u32(1), i + 1)) }

fn alternating(blocks: Int, count: Int) -> List<(u32, Int)> {
  List.filled_by(blocks * count, i => (u32(i % blocks), i / blocks + 1))
}

test "a large block takes no more memory than a small one, however its lines are repeated" {
  lines = in_order(1000)
  least = memory_after(in_order(1))
  expect memory_after(lines) == least
  expect memory_after(lines.flat_map(line => [line, line])) == least
  expect memory_after(lines + lines + lines[..500].reversed()) == least
  expect memory_after(lines.flat_map(((id, number)) => [(id, number), (id, number / 2 + 1)]))
    == least

  // This shows that growth would be noticed.
  expect memory_after(lines.reversed()) > 10 * least
}

test "blocks whose lines alternate take the same few bytes more for each doubling" {
  blocks = each(2, 5)
  (small, large) = (alternating(blocks, 31), alternating(blocks, 1023))
  expect memory_after(large) <= 2 * memory_after(small)
  expect memory_after(large.flat_map(line => [line, line])) == memory_after(large)
}

test "a long conversation takes no memory" {
  var decoder = Decoder.new(".")
  talk = "Ann> \{1,2,3} said Bo, and\nAnn> \{17,k5hv4oLNI6\nAnn> went on\n".repeat(1000)
  expect sim.bytes_allocated(() => decoder.scan(talk)) == 0
}

test "spare lines take no memory, however many there are and in any order" {
  var decoder = decoder_after([(1, 1)])
  lines =
    List.filled_by(2000, i => forged(-(200 * (i * 7 % 2000) + i % 50 + 1), [u8(7); full_size]))

  // The fake disk allocates as the buffer is emptied, so this stays within one bufferful.
  for line in lines[500..] { decoder.scan(line) }
  expect sim.bytes_allocated(() => for line in lines[..300] { decoder.scan(line) }) == 0
}

test "spare lines between its groups don't add to what a large block keeps" {
  lines = in_order(1000).chunks(200).list().flat_map(sections => {
    copy sections + sections[..3].map(((id, number)) => (id, -number))
  })

  expect memory_after(lines) == memory_after(in_order(1))
}
