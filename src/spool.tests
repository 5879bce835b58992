import system { FakeDisk }

with Fs, Disk, FileInfo, FileControl = FakeDisk.new()

fn read_back(edit spool: Spool, at: Size, size: Size) -> List<u8> {
  var bytes = List<u8>()
  spool.read_with(at, size, piece => bytes.extend(piece))
  bytes
}

test "what's added reads back, across the buffer's edges" {
  bytes = List.filled_by(2 * buffer_size + 100, i => u8(i % 251))
  piece_size = each(40, 64, buffer_size)
  var spool = Spool.new("."), at = 0
  for piece in bytes.chunks(piece_size) {
    expect spool.add(piece) == at
    at += piece.size
  }

  expect read_back(edit spool, 0, bytes.size) == bytes
  expect read_back(edit spool, buffer_size - 3, 7) == bytes[buffer_size - 3..buffer_size + 4]
  expect io.list_names(".").is_empty()
}

test "a full disk is reported" {
  var spool = Spool.new(".")
  Fs.free_bytes = 0
  _ = spool.add("some bytes")
  expect read_back(edit spool, 0, 10) fails io.Error { reason: :full, .. }
}
