// Gathers the blocks in some text, and saves the files of those that are whole.
import io
import ./block { Block, Span }
import ./blocks { Blocks }
import ./finder { Finder }
import ./heading { Heading }
import ./mend
import ./save { Outcome, recover }
import ./section { BlockId, Section, full_size }
import ./spares { GroupId, Spares }
import ./spool { Spool }

pub type Decoder { folder: io.Folder, finder: Finder, spool: Spool, spares: Spares, blocks: Blocks }

pub fn Decoder.new(folder: Path) -> Decoder {
  opened = io.Folder.open_or_create(folder)
  Decoder {
    folder: opened,
    finder: Finder.new(),
    spool: Spool.new(folder),
    spares: Spares.new(folder),
    blocks: Blocks.new(),
  }
}

// Reads one message. A block may go on in a later one.
pub fn Decoder.read(edit self, take message: io.Reader) {
  while message.fill(1) > 0 {
    @scan(message.buffered())
    message.skip(message.buffered().size)
  }

  @scan("\n")
}

fn Decoder.scan(edit self, chunk: [u8]) {
  @finder.read(chunk, section => add_section(section, edit @blocks, edit @spool, edit @spares))
}

fn add_section(section: Section, edit blocks: Blocks, edit spool: Spool, edit spares: Spares) {
  // A spare line changes nothing that's known of any block, and no section's bytes.
  claim if section.is_spare {
    identical(spool, old spool)
      and every id, block in old blocks.by_id { identical(blocks.by_id.get(id), some(block)) }
  }

  if section.is_spare {
    blocks.add_heading(section.block, none)
    spares.add(section)
  } else if section.number == 0 {
    blocks.add_heading(section.block, heading.parse(section.payload))
  } else if blocks.add_section(section.block, section.number, section.payload.size) is some(slot) {
    // A section that's too long for its slot makes its block damaged, so it's never saved. One
    // that's short is padded, so that its slot can be read in full if its group is rebuilt.
    size = section.payload.size
    spool.write(slot * full_size, section.payload.first_items(full_size))
    if size < full_size {
      spool.write(slot * full_size + size, [u8(0); full_size][size..])
    }
  }
}

// Saves each whole block, and tells `report` what became of every block.
pub fn Decoder.finish(edit self, report: fn(BlockId, read Heading?, Outcome)) {
  if not @spares.is_empty() { @spares.shelve(groups_with_gaps(@blocks)) }

  _lock = @folder.lock()  // Without it, a run that wants the same name as another would fail.
  for id in @blocks.by_id.keys() {
    outcome = @recover_or_mend(id)
    report(id, block_of(@blocks, id).heading, outcome)
  }
}

fn groups_with_gaps(blocks: Blocks) -> List<GroupId> {
  var groups = List<GroupId>()
  for id, block in blocks.by_id {
    if block.damage() is some(:missing(gaps)) {
      for group in mend.groups_to_try(gaps) { groups.push((id, group)) }
    }
  }

  groups
}

fn block_of(blocks: Blocks, id: BlockId) -> read Block {
  blocks.by_id.get(id) else panic("no block is ever forgotten")
}

fn Decoder.recover_or_mend(edit self, id: BlockId) -> Outcome {
  // Spare lines are only used on a block that has a gap without them.
  claim before Decoder.fill_gaps(_, _, gaps) { recover returned :damaged(:missing(gaps)) }

  // With them or without, only `recover` calls a block whole, and its word stands.
  claim if succeeds and result is :saved(name) | :mended(name, _) { recover returned :saved(name) }
  claim if succeeds and result is :damaged(_) { (recover never returned :saved(_)) }

  // The sections that are reported as rebuilt are those that were missing.
  claim if succeeds and result is :mended(_, rebuilt) {
    recover returned :damaged(:missing(rebuilt))
  }

  as_it_came = recover(id, block_of(@blocks, id), edit @spool, @folder)
  :damaged(:missing(gaps)) = as_it_came else return as_it_came
  if not @fill_gaps(id, gaps) { return as_it_came }

  // Rebuilt sections count as arrived, and have to pass the same checks.
  match recover(id, block_of(@blocks, id), edit @spool, @folder) {
    :saved(name) => :mended(name, gaps)
    :damaged(:missing(left)) => :damaged(:missing(left))
    else => as_it_came
  }
}

// Adds the sections that can be rebuilt to their block, and returns whether there were any.
fn Decoder.fill_gaps(edit self, id: BlockId, gaps: [Span]) -> Bool {
  var has_rebuilt = false
  for group in mend.groups_to_try(gaps) {
    for rebuilt in mend.rebuild(id, block_of(@blocks, id), group, edit @spool, edit @spares) {
      section = Section { block: id, number: rebuilt.number, payload: rebuilt.payload }
      add_section(section, edit @blocks, edit @spool, edit @spares)
      has_rebuilt = true
    }
  }

  has_rebuilt
}
