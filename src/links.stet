// The runtime lets no write follow a link out of the current folder, since an archive or a clone
// may have planted it there. This tells when that's why a folder can't be used.
import cli
import file_details
import io
import system

pub type LinkedFolder { folder: Text }

pub LinkedFolder is Shown {
  fn text(self) -> LogLine {
    "can't write through the link in {@folder}, so give the folder's real path"
  }
}

// Returns what `open` makes of the folder, or fails with LinkedFolder if a link rules that out.
pub fn open_unless_linked<T: Owned>(folder: cli.File, open: fn(Path) -> T fails io.Error) -> T {
  holders = folders_with_links(folder.setting().path_text())
  refusal = LinkedFolder { folder: folder.text() }

  // This comes first, since the runtime would add advice that's only of use to a programmer.
  if holders.any(holder => io.is_within(holder, ".")) and not io.is_within(folder.path(), ".") {
    fail refusal
  }

  // A link elsewhere may lead to one of those.
  open(folder.path()) catch e {
    if e.reason == :denied and not holders.is_empty() { fail refusal }
    fail e
  }
}

// Returns the folders on the path in which its next name is a link.
fn folders_with_links(path: Str) -> List<Path> {
  var holders = List<Path>(), so_far = if path.starts_with("/") { "/" } else { "./" }
  for name in path.split('/') {
    if name.is_empty() { continue }

    // If the path can't be followed any further, opening it will say why.
    details = file_details.metadata(system.any_path(so_far + name), follow: false) catch _ { break }
    if details?.kind == :link { holders.push(system.any_path(so_far)) }
    so_far += name + "/"
  }

  holders
}
