import random
import system { FakeDisk }
import ./decode { receive }

with Fs, Disk, FileInfo, FileControl = FakeDisk.new()

// Writes a random file called f, and returns its block. `receive`, in decode.tests, takes it back.
pub fn send(size: Int, take sending: Sending, edit rng: random.Rng) -> Text {
  io.save("f", List.filled_by(size, _ => u8(rng.below(256))), durable: false)
  var text = List<u8>()
  encode(io.open("f"), "f", sending, lines => text.extend(lines))
  text.utf8_lossy()
}

// A file of 4 full sections and part of another, so its block has sections 0 to 5.
pub fn random_block(seed: Int, take sending: Sending = :plain) -> Text {
  var rng = random.new(seed)
  size = 4 * full_size + 1 + rng.below(full_size)
  send(size, sending, edit rng)
}

pub type DataSection = Int where 1 <= it <= 5  // of such a block

// A program that has mapped a file into memory can change it like this, and so does /proc.
test "a file whose bytes change, but not its size or its time, isn't passed off as encoded" {
  Fs.files["f"] = copy "before".bytes
  file = io.open("f")
  stat = file.stat()
  expect encode_while(file, () => { Fs.files["f"] = copy "after!".bytes }) is none
  expect file.stat() == stat
}

// Calls `meanwhile` each time that some lines are printed. Returns none if the file has changed.
fn encode_while(file: io.File, meanwhile: fn()) -> List<u8>? {
  var text = List<u8>()
  encode(file, "f", :plain, lines => {
    text.extend(lines)
    meanwhile()
  }) catch io.Error { reason: :changed, .. } {
    return none
  }

  text
}

type Change = nothing | flip(u16) | cut(u16) | grow(u8)

fn change_file(change: Change) {
  var bytes = Fs.files.get("f") else panic("the file is never removed")
  match change {
    :nothing => {}
    :flip(place) => if not bytes.is_empty() { bytes[Int(place) % bytes.size] ^= 1 }
    :cut(size) => bytes.truncate(size)
    :grow(byte) => bytes.push(byte)
  }

  Fs.files["f"] = bytes
}

// The file takes two reads, so lines are printed three times, and it may change after each.
test "whatever happens to a file, a block that's printed in full gives it back" (
  changes: [Change; 3],
) {
  sent = List.filled_by(sections_per_read * full_size + 100, i => u8(i % 251))
  Fs.files["f"] = sent
  var turn = 0
  text = encode_while(io.open("f"), () => {
    change_file(changes[turn])
    turn += 1
  }) else {
    expect changes.any(change => change != :nothing)
    return
  }

  Fs.files["f"] = sent
  expect receive(text) == "whole: f"
}
