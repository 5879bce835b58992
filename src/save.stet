// Checks a block, and if it's whole, saves its file under a name that's free.
import file_changes
import io
import sha256
import ./block { Block, Damage, Span }
import ./encode
import ./file_name { FileName }
import ./heading { Heading, digest_of }
import ./section { BlockId }
import ./spool { Spool }

pub type Outcome = saved(FileName) | mended(FileName, rebuilt: List<Span>) | damaged(Damage)

pub fn recover(id: BlockId, block: Block, edit spool: Spool, folder: io.Folder) -> Outcome {
  // Nothing is saved, or called whole, unless the block has passed both checks.
  claim before save_new(saved, _, _, _) {
    Block.damage(saved) returned none and has_digest(saved, _, _) returned true
  }

  claim if succeeds and result is :saved(_) {
    Block.damage(block) returned none and has_digest(block, _, _) returned true
  }

  claim never uses file_changes.save_many except [save_new]

  // The name that's reported is one that it saved, or one that it found the same file under.
  claim if succeeds and result is :saved(name) {
    save_new(block, _, _, name) returned true or holds_same_file(_, name, _) returned true
  }

  // What the first check found is what's reported.
  claim if succeeds and block.damage() is some(found) {
    result is :damaged(damage) and damage == found
  }

  if block.damage() is some(damage) { return :damaged(damage) }
  heading = block.heading else panic("a block with no heading is damaged")
  if not has_digest(block, heading, edit spool) { return :damaged(:wrong_digest) }

  // A file that's there already is never replaced. If it's this very file, the work is done.
  wanted = file_name.safe(heading.name)
  var taken: Size = 0
  loop {
    name = file_name.alternative(wanted, id, taken)
    if save_new(block, edit spool, folder, name) { return :saved(name) }
    if holds_same_file(folder, name, heading) {
      folder.sync_all([name, ""])  // The run that saved it may have been killed before it synced.
      return :saved(name)
    }

    taken += 1
  }
}

fn read_file<E>(block: Block, edit spool: Spool, add: fn([u8]) fails E | io.Error) {
  for piece in block.pieces() { spool.read_with(piece.spooled_at, piece.size, add) }
}

fn has_digest(block: Block, heading: Heading, edit spool: Spool) -> Bool {
  var hash = sha256.Sha256.new()
  read_file(block, edit spool, bytes => hash.add(bytes))
  digest_of(hash) == heading.digest
}

// The file appears whole or not at all. Returns false if the name is taken.
fn save_new(block: Block, edit spool: Spool, folder: io.Folder, name: FileName) -> Bool {
  if folder.exists(name) { return false }
  options = file_changes.SaveOptions { mode: 0o666, overwrite: :nothing }
  file_changes.save_many((edit batch) => {
    batch.stage(folder, name, options, add => read_file(block, edit spool, add))
    batch.commit()
  }) catch io.Error { reason: :exists, .. } {
    return false
  }

  true
}

fn holds_same_file(folder: io.Folder, name: FileName, heading: Heading) -> Bool {
  stat = folder.stat(name) else return false
  if stat.kind != :file or stat.size != heading.size { return false }
  file = folder.open(name) catch io.Error { reason: :denied, .. } { return false }
  encode.describe(file, heading.name) == heading
}
