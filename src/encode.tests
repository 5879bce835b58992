import system { FakeDisk }

with Fs, Disk, FileInfo, FileControl = FakeDisk.new()

// A program that has mapped a file into memory can change it like this, and so does /proc.
test "a file whose bytes change, but not its size or its time, isn't passed off as encoded" {
  Fs.files["f"] = copy "before".bytes
  file = io.open("f")
  stat = file.stat()
  expect encode_while(file, () => { Fs.files["f"] = copy "after!".bytes }) is none
  expect file.stat() == stat
}

// Calls `meanwhile` each time that some lines are printed. Returns none if the file has changed.
fn encode_while(file: io.File, meanwhile: fn()) -> List<u8>? {
  var text = List<u8>()
  encode(file, "f", lines => {
    text.extend(lines)
    meanwhile()
  }) catch io.Error { reason: :changed, .. } {
    return none
  }

  text
}
