import random

fn expect_rebuilt(sent: [u8], lost: [SectionIndex], spares: [SpareIndex]) {
  var bytes = copy sent
  for index in lost {
    bytes[index * full_size..min((index + 1) * full_size, sent.size)].fill(0)
  }

  rebuild(edit bytes, lost, spares.map(index => Spare { index, bytes: spare_bytes(index, sent) }))
  expect bytes == sent
}

type GroupSize = Int where 1 <= it <= group_bytes

test "any sections come back from as many spare lines" (seed: u32, size: GroupSize) {
  var rng = random.new(seed)
  sent = List.filled_by(size, _ => u8(rng.below(256)))
  var sections = List.filled_by(size.ceil_div(full_size), k => SectionIndex(k))
  var spares = List.filled_by(max_spares, j => SpareIndex(j))
  rng.shuffle(edit sections)
  rng.shuffle(edit spares)
  count = 1 + rng.below(min(sections.size, max_spares))
  expect_rebuilt(sent, sections[..count], spares[..count])
}

test "the most that can be lost comes back, at either end of a group" {
  (size, first) = each((group_bytes, 0), (group_bytes, 150), (group_bytes - 39, 150), (2000, 0))
  expect_rebuilt(
    List.filled_by(size, i => u8(i % 251)),
    List.filled_by(max_spares, i => SectionIndex(first + i)),
    List.filled_by(max_spares, j => SpareIndex(j)),
  )
}
