import system { FakeDisk }

with Fs, Disk, FileInfo, FileControl = FakeDisk.new()

fn Spares.add_filled(edit self, id: u32, number: Int, byte: u8, size: Int = full_size) {
  @add(Section { block: BlockId(id), number, payload: List.filled(size, byte), is_spare: true })
}

// These are at the edges of the first two groups' spare lines.
const numbers = [1, 2, 3, 50, 51, 200, 201, 250, 251]
type Pick = Int where 0 <= it < numbers.size
type NearSize = Int where 39 <= it <= 41
data Line { id: Bool, pick: Pick, odd_size: NearSize?, byte: u8 }

test "the lowest spare lines are found, and the first usable copy of each" (
  lines: List<Line>,
  others: u8,
) {
  var spares = Spares.new(".")
  for _ in 0..others { spares.add_filled(2, 1, 0) }
  for line in lines {
    spares.add_filled(u32(Int(line.id)), numbers[line.pick], line.byte, line.odd_size else 40)
  }

  wanted: List<GroupId> = [(BlockId(1), 1), (BlockId(0), 0), (BlockId(1), 0)]
  spares.shelve(wanted)
  for (id, group) in wanted {
    var expected = List<Spare>()
    for index in 0..50 {
      first = lines.first_where(line => {
        Int(line.id) == u32(id)
          and numbers[line.pick] == 200 * group + index + 1
          and (line.odd_size else 40) == 40
      }) else continue

      expected.push(Spare { index, bytes: [first.byte; full_size] })
      expect spares.lowest((id, group), expected.size) == expected
    }

    expect spares.count((id, group)) == expected.size
  }

  expect spares.count((BlockId(2), 0)) == 0
}
