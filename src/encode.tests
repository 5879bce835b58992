import system { FakeDisk }
import ./decode { Decoder }

with Fs, Disk, FileInfo, FileControl = FakeDisk.new()

// A program that has mapped a file into memory can change it like this, and so does /proc.
test "a file whose bytes change, but not its size or its time, isn't passed off as encoded" {
  Fs.files["f"] = copy "before".bytes
  file = io.open("f")
  stat = file.stat()
  expect encode_while(file, () => { Fs.files["f"] = copy "after!".bytes }) is none
  expect file.stat() == stat
}

// Calls `meanwhile` each time that some lines are printed. Returns none if the file has changed.
fn encode_while(file: io.File, meanwhile: fn()) -> List<u8>? {
  var text = List<u8>()
  encode(file, "f", :plain, lines => {
    text.extend(lines)
    meanwhile()
  }) catch io.Error { reason: :changed, .. } {
    return none
  }

  text
}

type Change = nothing | flip(u16) | cut(u16) | grow(u8)

fn change_file(change: Change) {
  var bytes = Fs.files.get("f") else panic("the file is never removed")
  match change {
    :nothing => {}
    :flip(place) => if not bytes.is_empty() { bytes[Int(place) % bytes.size] ^= 1 }
    :cut(size) => bytes.truncate(size)
    :grow(byte) => bytes.push(byte)
  }

  Fs.files["f"] = bytes
}

// The file takes two reads, so lines are printed three times, and it may change after each.
test "whatever happens to a file, a block that's printed in full gives it back" (
  changes: [Change; 3],
) {
  sent = List.filled_by(sections_per_read * full_size + 100, i => u8(i % 251))
  Fs.files["f"] = sent
  var turn = 0
  text = encode_while(io.open("f"), () => {
    change_file(changes[turn])
    turn += 1
  }) else {
    expect changes.any(change => change != :nothing)
    return
  }

  Fs.files["message"] = text
  var decoder = Decoder.new("out")
  decoder.read(io.reader("message"))
  decoder.finish((_, _, outcome) => expect outcome is :saved(_))
  expect io.read("out/f") == sent
}
