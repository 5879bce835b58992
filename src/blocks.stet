// All the blocks that have been seen, which share one spool.
import ./block { Block }
import ./heading { Heading }
import ./lengths { Arrival }
import ./section { BlockId, Number }

// They're in the order in which they first appeared.
pub type Blocks { pub readonly by_id: Map<BlockId, Block>, spool_end: Size = 0 }
  claim every _, block in @by_id { block.layout.is_before(@spool_end) }
  // No two blocks have taken the same slot.
  claim every id, block in @by_id {
    every other_id, other in @by_id { id == other_id or block.layout.is_apart_from(other.layout) }
  }

// The sections that have arrived for this id, in order and with repeats.
spec fn Blocks.arrivals(self, id: BlockId) -> [Arrival] {
  if @by_id.get(id) is some(block) { block.lengths.arrivals } else { [] }
}

spec fn Blocks.heading_of(self, id: BlockId) -> Heading? {
  if @by_id.get(id) is some(block) { block.heading } else { none }
}

spec fn Blocks.has_rival(self, id: BlockId) -> Bool {
  @by_id.get(id) is some(block) and block.has_rival_heading
}

pub fn Blocks.new() -> Blocks { Blocks { by_id: Map() } }

pub fn Blocks.with_id(self, id: BlockId) -> read Block {
  @by_id.get(id) else panic("no block is ever forgotten")
}

// Only notes that there's such a block. That's all that a spare line shows here, or a section 0
// that can't be read as a heading.
pub fn Blocks.add_id(edit self, id: BlockId) {
  claim every any_id: BlockId { @arrivals(any_id) == (old self).arrivals(any_id) }
  claim @by_id.has(id) and @heading_of(id) == (old self).heading_of(id)
  claim @has_rival(id) == (old self).has_rival(id)
  claim every other: BlockId {
    other == id or identical(@by_id.get(other), (old @by_id).get(other))
  }

  _ = @by_id.get_or_insert_by(id, () => Block.new())
}

pub fn Blocks.add_heading(edit self, id: BlockId, take heading: Heading) {
  claim every any_id: BlockId { @arrivals(any_id) == (old self).arrivals(any_id) }

  // It's noted in its own block, where it's the first heading or is compared with the first.
  claim @by_id.has(id) and @heading_of(id) == ((old self).heading_of(id) else old heading)
  claim @has_rival(id) == ((old self).has_rival(id) or @heading_of(id) != old heading)
  claim every other: BlockId {
    other == id or identical(@by_id.get(other), (old @by_id).get(other))
  }

  edit block = @by_id.get_or_insert_by(id, () => Block.new())
  block.add_heading(heading)
}

// Returns the spool's slot for the section's bytes, or none if it has one already.
pub fn Blocks.add_section(edit self, id: BlockId, number: Number, size: Size) -> Size? {
  require number >= 1

  claim @arrivals(id) == (old self).arrivals(id) + [Arrival { number, size }]
  claim (result is none) == (old self).arrivals(id).any(arrival => arrival.number == number)

  // No section's bytes are ever written over, whichever block it belongs to.
  claim if result is some(slot) {
    every _, block in old @by_id {
      every other: Int { block.layout.slots.get(other) != slot }
    }
  }

  claim if result is some(slot) {
    @by_id.get(id) is some(block) and block.layout.slots.get(number) == slot
  }

  claim every other: BlockId {
    other == id or identical(@by_id.get(other), (old @by_id).get(other))
  }

  edit block = @by_id.get_or_insert_by(id, () => Block.new())
  block.add_section(number, size, edit @spool_end)
}
