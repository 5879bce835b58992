// Gives a block back those of its missing sections that its spare lines can rebuild.
import ./block { Block, Span, section_count }
import ./group { GroupNumber, SectionIndex, group_bytes, group_of, group_size }
import ./heading { Heading }
import ./section { BlockId, Number, Section, full_size }
import ./spares { GroupId, Spares }
import ./spool { Spool }
import ./store { Store }

data Rebuilt { number: Number, payload: List<u8> }

// Sorts out the spare lines of every group that has a gap. This comes once, after the input has
// ended and before any gap is filled.
pub fn shelve_spares(edit store: Store) {
  if store.spares.is_empty() { return }
  var groups = List<GroupId>()
  for id, block in store.blocks.by_id {
    if block.damage() is some(:missing(gaps)) {
      for group_number in groups_to_try(gaps) { groups.push((id, group_number)) }
    }
  }

  store.spares.shelve(groups)
}

// Adds the sections that can be rebuilt to their block, and returns whether there were any.
pub fn fill_gaps(id: BlockId, gaps: [Span], edit store: Store) -> Bool {
  var has_rebuilt = false
  for group_number in groups_to_try(gaps) {
    block = store.blocks.with_id(id)
    for rebuilt in rebuild(id, block, group_number, edit store.spool, edit store.spares) {
      store.add(Section { block: id, number: rebuilt.number, payload: rebuilt.payload })
      has_rebuilt = true
    }
  }

  has_rebuilt
}

// Returns the groups in which a gap begins or ends. One that lies between those has lost all 200
// sections, so it's beyond repair, and a forged heading can make trillions of them.
fn groups_to_try(gaps: [Span]) -> List<GroupNumber> {
  var groups = List<GroupNumber>()
  for gap in gaps {
    for number in [gap.first, gap.last] {
      if groups.last() != group_of(number) { groups.push(group_of(number)) }
    }
  }

  groups
}

// Returns all of a group's missing sections if it has enough spare lines, and otherwise none.
fn rebuild(
  id: BlockId,
  block: Block,
  group_number: GroupNumber,
  edit spool: Spool,
  edit spares: Spares,
) -> List<Rebuilt> {
  spec missing = missing_in(block, group_number, 200)
  claim if succeeds and missing.size > (old spares).count((id, group_number)) { result.is_empty() }
  claim if succeeds and missing.size <= (old spares).count((id, group_number)) {
    result.size == missing.size
      and every i, rebuilt in result { rebuilt.number == 200 * group_number + missing[i] + 1 }
  }

  spare_count = spares.count((id, group_number))
  if spare_count == 0 { return [] }

  heading = block.heading else panic("only a block with a heading has a list of gaps to mend")
  first = group_number * group_size + 1
  size = min(heading.size - group_number * group_bytes, group_bytes)
  lost = lost_sections(block, heading, group_number)
  if lost.size > spare_count { return [] }

  var bytes = List.filled(size, u8(0))
  read_arrived(block, first, edit spool, edit bytes)
  group.rebuild(edit bytes, lost, spares.lowest((id, group_number), lost.size))
  lost.map(index => Rebuilt {
    number: first + index,
    payload: copy bytes[index * full_size..].first_items(full_size),
  })
}

// The section would begin inside the file, and hasn't arrived.
spec fn is_missing(block: Block, number: Int) -> Bool {
  block.heading is some(heading)
    and (number - 1) * 40 < heading.size
    and not block.layout.slots.has(number)
}

// Those that are missing among the group's first `count` sections.
spec fn missing_in(block: Block, group_number: Int, count: Int) -> [Int] {
  range_list(0, count).filter(index => is_missing(block, 200 * group_number + index + 1))
}

fn lost_sections(block: Block, heading: Heading, group_number: GroupNumber) -> List<SectionIndex> {
  proved require block.heading == heading

  claim result.size == missing_in(block, group_number, 200).size
  claim every i, index in result { index == missing_in(block, group_number, 200)[i] }

  var lost = List<SectionIndex>()
  for index in 0..group_size {
    invariant lost.size == missing_in(block, group_number, index).size
    invariant every i, earlier in lost { earlier == missing_in(block, group_number, index)[i] }

    number = group_number * group_size + index + 1
    if number <= section_count(heading.size) and block.layout.run_with(number) is none {
      lost.push(index)
    }
  }

  lost
}

// Reads the sections from `first` on into their places, and leaves the places of lost ones alone.
fn read_arrived(block: Block, first: Number, edit spool: Spool, edit bytes: [u8]) {
  var at = 0
  while at < bytes.size {
    number = first + at / full_size
    if block.layout.run_with(number) is some(run) {
      end = min((run.last + 1 - first) * full_size, bytes.size)
      spool.read((run.slot + number - run.first) * full_size, edit bytes[at..end])
      at = end
    } else {
      at += full_size
    }
  }
}
