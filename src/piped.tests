import system { FakeDisk, FakeStdin }

with Stdin = FakeStdin.new(""), Fs, Disk, FileInfo, FileControl = FakeDisk.new()

fn names_left() -> List<Text> { io.list_names("/tmp") + io.list_names(".") }

test "the copy has just the bytes that were piped, in whatever pieces they come" (
  pieces: List<List<u8>>,
) {
  for i, piece in pieces { Stdin.after(1s * i, piece) }
  file = copy_stdin()
  expect file.read_all() == pieces.join([])
  expect names_left() == []
}

test "a read that fails isn't taken for the end" {
  for _ in 0..each(0..3) { Stdin.read.answer_next(:ok([1, 2, 3])) }
  Stdin.read.answer_next(:failed(:denied))
  expect copy_stdin() fails io.Error { reason: :denied, .. }
  expect names_left() == []
}

test "either /tmp or the current folder will do" {
  Fs.denied = [each("/tmp", ".")]
  Stdin.input = copy "hello".bytes
  expect copy_stdin().read_all() == "hello".bytes

  Fs.denied = ["/tmp", "."]
  expect copy_stdin() fails io.Error { reason: :denied, .. }

  Fs.denied = []
  expect names_left() == []
}
