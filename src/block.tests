fn heading_of(size: FileSize) -> Heading { Heading.new(size, [0; 16], "f") }

// Returns a block that has had these sections, each as its number and its size.
fn block_with(heading: Heading?, sections: [(Int, Int)]) -> Block {
  var block = Block.new(), spool_end: Size = 0
  if heading is some(known) { block.add_heading(known) }
  for (number, size) in sections { _ = block.add_section(number, size, edit spool_end) }
  block
}

fn span(first: Number, last: Number) -> Span { Span { first, last } }

// A file of five sections, of which the last has 10 bytes.
const file_size = 170

type Arriving = Int where 1 <= it <= 5

// `is_apart` puts a section of another block before this one in the spool.
test "a block agrees with a plain list of what arrived" (arrivals: List<(Arriving, Bool)>) {
  file = List.filled_by(file_size, i => u8(i))
  var block = block_with(heading_of(file_size), []), spool = List<u8>(), spool_end: Size = 0
  for (number, is_apart) in arrivals {
    if is_apart { spool_end += 1 }
    bytes = file[(number - 1) * 40..min(number * 40, file_size)]
    slot = block.add_section(number, bytes.size, edit spool_end) else continue
    spool.grow_to(spool_end * 40, 255)
    spool[slot * 40..slot * 40 + bytes.size].copy_from(bytes)
  }

  expected = [1, 2, 3, 4, 5].filter(number => not arrivals.any(arrival => arrival.0 == number))
  if expected.is_empty() {
    var joined = List<u8>()
    expect block.damage() is none
    for piece in block.pieces() { joined.extend(spool[piece.spooled_at..][..piece.size]) }
    expect joined == file
  } else {
    expect block.damage() is some(:missing(spans))
      and spans.flat_map(gap => List.filled_by(gap.last - gap.first + 1, i => gap.first + i))
        == expected
  }
}

test "sections that arrive in order take one run" {
  expect block_with(none, List.filled_by(1000, i => (i + 1, 40))).layout.in_order().size == 1
}

test "an empty file needs only its heading" {
  expect block_with(heading_of(0), []).damage() is none
}

test "every way for a length to be wrong" {
  for (size, sections) in [
    (50, [(1, 40), (2, 9)]),
    (50, [(1, 40), (2, 11)]),
    (50, [(1, 39), (2, 11)]),
    (50, [(1, 41), (2, 9)]),
    (80, [(1, 80), (2, 0)]),
    (40, [(1, 40), (2, 0)]),
    (40, [(1, 40), (9, 40)]),
    (40, [(1, 40), (1, 39)]),
  ] {
    expect block_with(heading_of(size), sections).damage() == :wrong_length
  }
}

test "a heading may be repeated, but not contradicted" {
  var block = block_with(heading_of(5), [(1, 5)])
  block.add_heading(heading_of(5))
  expect block.damage() is none
  block.add_heading(heading_of(6))
  expect block.damage() == :rival_headings([])
}

test "with no heading, the gaps before the last section are still listed" {
  expect block_with(none, [(6, 40), (3, 40)]).damage() == :no_heading([span(1, 2), span(4, 5)], 6)
}

test "a heading that claims the largest size costs nothing" {
  expect block_with(heading_of(40 << 50), [(2, 40)]).damage()
    == :missing([span(1, 1), span(3, 1 << 50)])
}
