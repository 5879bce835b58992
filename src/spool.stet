// Holds the sections' bytes on disk until the input has ended, since any block may still get a
// section until then. They go in and come out through one small buffer.
import file_changes
import io

const buffer_size = 32 * 1024

// The first `buffered` bytes of the buffer have yet to be written at `buffer_at`.
pub type Spool { file: io.File, buffer: [u8; buffer_size], buffer_at: Size = 0, buffered: Int = 0 }
  where 0 <= buffered <= buffer_size

// The file has no name, so it's gone when the program ends, however that happens.
pub fn Spool.new(folder: Path) -> Spool {
  Spool { file: file_changes.create_unnamed(folder), buffer: [0; buffer_size] }
}

pub fn Spool.write(edit self, at: Size, bytes: [u8]) {
  require bytes.size <= buffer_size

  if at != @buffer_at + @buffered or @buffered + bytes.size > buffer_size {
    @flush()
    @buffer_at = at
  }

  @buffer[@buffered..@buffered + bytes.size].copy_from(bytes)
  @buffered += bytes.size
}

// Passes the `size` bytes at this offset to `add`, a bufferful at a time.
pub fn Spool.read_with<E>(edit self, at: Size, size: Size, add: fn([u8]) fails E | io.Error) {
  @flush()
  for done in 0..size by buffer_size {
    edit bytes = @buffer[..min(buffer_size, size - done)]
    if @file.read_at(at + done, edit bytes) < bytes.size { fail @file.error(:changed) }
    add(bytes)
  }
}

// Fills `bytes` with what's at this offset.
pub fn Spool.read(edit self, at: Size, edit bytes: [u8]) {
  @flush()
  if @file.read_at(at, edit bytes) < bytes.size { fail @file.error(:changed) }
}

fn Spool.flush(edit self) {
  if @buffered > 0 { @file.write_at(@buffer_at, @buffer[..@buffered]) }
  @buffered = 0
}
