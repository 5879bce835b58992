// Works out which of a block's missing sections its spare lines can give back, and their bytes.
import ./block { Block, Span }
import ./group { GroupNumber, SectionIndex, group_bytes, group_of, group_size }
import ./section { BlockId, Number, full_size }
import ./spares { Spares }
import ./spool { Spool }

pub data Rebuilt { number: Number, payload: List<u8> }

// Returns the groups in which a gap begins or ends. One that lies between those has lost all 200
// sections, so it's beyond repair, and a forged heading can make trillions of them.
pub fn groups_to_try(gaps: [Span]) -> List<GroupNumber> {
  var groups = List<GroupNumber>()
  for gap in gaps {
    for number in [gap.first, gap.last] {
      if groups.last() != group_of(number) { groups.push(group_of(number)) }
    }
  }

  groups
}

// Returns all of a group's missing sections if it has enough spare lines, and otherwise none.
pub fn rebuild(
  id: BlockId,
  block: Block,
  group_number: GroupNumber,
  edit spool: Spool,
  edit spares: Spares,
) -> List<Rebuilt> {
  spare_count = spares.count((id, group_number))
  if spare_count == 0 { return [] }

  heading = block.heading else panic("only a block with a heading has a list of gaps to mend")
  first = group_number * group_size + 1
  size = min(heading.size - group_number * group_bytes, group_bytes)
  lost = lost_sections(block, first, size.ceil_div(full_size))
  if lost.size > spare_count { return [] }

  var bytes = List.filled(size, u8(0))
  read_arrived(block, first, edit spool, edit bytes)
  group.rebuild(edit bytes, lost, spares.lowest((id, group_number), lost.size))
  lost.map(index => Rebuilt {
    number: first + index,
    payload: copy bytes[index * full_size..].first_items(full_size),
  })
}

// Of this many sections from `first` on, returns those that haven't arrived.
fn lost_sections(block: Block, first: Number, count: Int) -> List<SectionIndex> {
  require count <= group_size

  claim every index in 0..group_size {
    result.has(index) == (index < count and not block.layout.slots.has(first + index))
  }

  var lost = List<SectionIndex>()
  for index in 0..count {
    if block.layout.run_with(first + index) is none { lost.push(index) }
  }

  lost
}

// Reads the sections from `first` on into their places, and leaves the places of lost ones alone.
fn read_arrived(block: Block, first: Number, edit spool: Spool, edit bytes: [u8]) {
  var at = 0
  while at < bytes.size {
    number = first + at / full_size
    if block.layout.run_with(number) is some(run) {
      end = min((run.last + 1 - first) * full_size, bytes.size)
      spool.read((run.slot + number - run.first) * full_size, edit bytes[at..end])
      at = end
    } else {
      at += full_size
    }
  }
}
