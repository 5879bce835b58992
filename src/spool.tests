import system { FakeDisk }

with Fs, Disk, FileInfo, FileControl = FakeDisk.new()

fn read_back(edit spool: Spool, at: Size, size: Size) -> List<u8> {
  var bytes = List<u8>()
  spool.read_with(at, size, piece => bytes.extend(piece))
  bytes
}

test "what's added reads back, across the buffer's edges" {
  bytes = List.filled_by(2 * buffer_size + 100, i => u8(i % 251))
  piece_size = each(40, 64, buffer_size)
  var spool = Spool.new("."), at = 0
  for piece in bytes.chunks(piece_size) {
    spool.write(at, piece)
    at += piece.size
  }

  expect read_back(edit spool, 0, bytes.size) == bytes
  expect read_back(edit spool, buffer_size - 3, 7) == bytes[buffer_size - 3..buffer_size + 4]
  expect io.list_names(".").is_empty()
}

type Offset = Int where 0 <= it < 12
type Step = write(Offset, [u8; 4]) | read(Offset)

test "writes and reads in any order agree with a plain list" (steps: List<Step>) {
  var spool = Spool.new("."), model = List.filled(16, u8(0))
  spool.write(0, model)
  for step in steps {
    match step {
      :write(at, bytes) => {
        spool.write(at, bytes)
        model[at..at + 4].copy_from(bytes)
      }
      :read(at) => expect read_back(edit spool, at, 4) == model[at..at + 4]
    }
  }

  expect read_back(edit spool, 0, 16) == model
}

test "a full disk is reported" {
  var spool = Spool.new(".")
  Fs.free_bytes = 0
  spool.write(0, "some bytes")
  expect read_back(edit spool, 0, 10) fails io.Error { reason: :full, .. }
}
