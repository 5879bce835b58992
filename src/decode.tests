import sim
import system { FakeDisk }

with Fs, Disk, FileInfo, FileControl = FakeDisk.new()

// Full sections arrive, each as its block's id and its number.
fn decoder_after(arrivals: [(u32, Int)]) -> Decoder {
  var decoder = Decoder.new("."), line = List<u8>()
  for (id, number) in arrivals {
    line.clear()
    Section { block: BlockId(id), number, payload: [u8(7); full_size] }.write(edit line)
    decoder.scan(line)
  }

  decoder
}

// The blocks are the only part of a decoder that can grow, and copying them shows how far.
fn memory_after(arrivals: [(u32, Int)]) -> Int {
  decoder = decoder_after(arrivals)
  var copies = List<Map<BlockId, Block>>()
  sim.bytes_allocated(() => copies.push(decoder.blocks))
}

fn in_order(count: Int) -> List<(u32, Int)> { List.filled_by(count, i => (u32(1), i + 1)) }

test "a large block takes no more memory than a small one, however its lines are repeated" {
  lines = in_order(1000)
  least = memory_after(in_order(1))
  expect memory_after(lines) == least
  expect memory_after(lines.flat_map(line => [line, line])) == least
  expect memory_after(lines + lines + lines[..500].reversed()) == least
  expect memory_after(lines.flat_map(((id, number)) => [(id, number), (id, number / 2 + 1)]))
    == least

  // This shows that growth would be noticed.
  expect memory_after(lines.reversed()) > 10 * least
}
