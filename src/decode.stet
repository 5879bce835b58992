// Gathers the blocks in some text, and saves the files of those that are whole.
import io
import ./finder { Finder }
import ./heading { Heading }
import ./mend
import ./save { Outcome, recover }
import ./section { BlockId }
import ./store { Store }

pub type Decoder { folder: io.Folder, finder: Finder, store: Store }

pub fn Decoder.new(folder: Path) -> Decoder {
  opened = io.Folder.open_or_create(folder)
  Decoder { folder: opened, finder: Finder.new(), store: Store.new(folder) }
}

// Reads one message. A block may go on in a later one.
pub fn Decoder.read(edit self, take message: io.Reader) {
  while message.fill(1) > 0 {
    @scan(message.buffered())
    message.skip(message.buffered().size)
  }

  @scan("\n")
}

fn Decoder.scan(edit self, chunk: [u8]) { @finder.read(chunk, section => @store.add(section)) }

// Saves each whole block, and tells `report` what became of every block.
pub fn Decoder.finish(edit self, report: fn(BlockId, read Heading?, Outcome)) {
  mend.shelve_spares(edit @store)

  _lock = @folder.lock()  // Without it, a run that wants the same name as another would fail.
  for id in @store.blocks.by_id.keys() {
    outcome = @recover_or_mend(id)
    report(id, @store.blocks.with_id(id).heading, outcome)
  }
}

fn Decoder.recover_or_mend(edit self, id: BlockId) -> Outcome {
  // Spare lines are only used on a block that has a gap without them.
  claim before mend.fill_gaps(_, gaps, _) { recover returned :damaged(:missing(gaps)) }

  // With them or without, only `recover` calls a block whole, and its word stands.
  claim if succeeds and result is :saved(name) | :mended(name, _) { recover returned :saved(name) }
  claim if succeeds and result is :damaged(_) { (recover never returned :saved(_)) }

  // The sections that are reported as rebuilt are those that were missing.
  claim if succeeds and result is :mended(_, rebuilt) {
    recover returned :damaged(:missing(rebuilt))
  }

  as_it_came = recover(id, @store.blocks.with_id(id), edit @store.spool, @folder)
  :damaged(:missing(gaps)) = as_it_came else return as_it_came
  if not mend.fill_gaps(id, gaps, edit @store) { return as_it_came }

  // Rebuilt sections count as arrived, and have to pass the same checks.
  match recover(id, @store.blocks.with_id(id), edit @store.spool, @folder) {
    :saved(name) => :mended(name, gaps)
    :damaged(:missing(left)) => :damaged(:missing(left))
    else => as_it_came
  }
}
