// Keeps all that has arrived until the input ends: what's known of each block, the sections' bytes
// and the spare lines.
import ./blocks { Blocks }
import ./heading
import ./section { Section, full_size }
import ./spares { Spares }
import ./spool { Spool }

pub type Store { pub readonly blocks: Blocks, pub spool: Spool, pub spares: Spares }

// Its files go in this folder, and have no names.
pub fn Store.new(folder: Path) -> Store {
  Store { spool: Spool.new(folder), spares: Spares.new(folder), blocks: Blocks.new() }
}

pub fn Store.add(edit self, section: Section) {
  // A spare line changes nothing that's known of any block, and no section's bytes.
  claim if section.is_spare {
    identical(@spool, old @spool)
      and every id, block in old @blocks.by_id { identical(@blocks.by_id.get(id), some(block)) }
  }

  if section.is_spare {
    @blocks.add_id(section.block)
    @spares.add(section)
  } else if section.number == 0 {
    match heading.parse(section.payload) {
      some(parsed) => @blocks.add_heading(section.block, parsed)
      none => @blocks.add_id(section.block)
    }
  } else if @blocks.add_section(section.block, section.number, section.payload.size) is some(slot) {
    // A section that's too long for its slot makes its block damaged, so it's never saved. One
    // that's short is padded, so that its slot can be read in full if its group is rebuilt.
    size = section.payload.size
    @spool.write(slot * full_size, section.payload.first_items(full_size))
    if size < full_size {
      @spool.write(slot * full_size + size, [u8(0); full_size][size..])
    }
  }
}
