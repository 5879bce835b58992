// Keeps standard input on disk for `encode`, which has to read it twice.
import file_changes
import io

// Returns a file that holds all of standard input. It has no name, so it's gone when the program
// ends, however that happens.
pub fn copy_stdin() -> io.File {
  // It only returns once the input has ended, and no read or write has failed on the way.
  claim if succeeds { last io.read_stdin_chunk returned none }
  claim if succeeds {
    (io.read_stdin_chunk never failed) and (io.File.write_at never failed)
  }

  // It only writes to a file that it has just made, with no name.
  claim never uses files except [file_changes.create_unnamed, io.File.write_at]
  claim before io.File.write_at(written, _, _) { file_changes.create_unnamed returned written }

  file = create_scratch_file()
  var size: Size = 0

  // After `< file`, an io.Reader would stop at the file's stated size, which may not be its end.
  while io.read_stdin_chunk() is some(chunk) {
    file.write_at(size, chunk)
    size += chunk.size
  }

  file
}

// The current folder comes second, since it may be read-only, or the very one that tar is packing.
fn create_scratch_file() -> io.File {
  file_changes.create_unnamed("/tmp") catch _ { file_changes.create_unnamed(".") }
}
