// Keeps spare lines on disk, where they take no memory however many there are and in any order.
//
// Nobody knows which will be needed until the input has ended, so each is just added to a log. Then
// one pass over the log copies those of the groups with gaps to shelves, which come after it.
import ./group { GroupNumber, Spare, SpareBytes, SpareIndex, group_of, index_of, max_spares }
import ./section { BlockId, Number, Section, full_size }
import ./spool { Spool }

// A record in the log has the block's id, the line's number and its bytes.
const number_at = 4
const bytes_at = number_at + 8
const record_size = bytes_at + full_size
const records_per_read = 100

const shelf_size = max_spares * full_size

pub type GroupId = (BlockId, GroupNumber)

// A shelf has a place for each of a group's spare lines, and a bit in `filled` for each that's
// there.
data Shelf { at: Size, filled: u64 = 0 }

fn Shelf.has(self, index: SpareIndex) -> Bool { ((@filled >> index) & 1) == 1 }

pub type Spares { spool: Spool, log_size: Size = 0, shelves: Map<GroupId, Shelf> }

pub fn Spares.new(folder: Path) -> Spares { Spares { spool: Spool.new(folder), shelves: Map() } }

pub fn Spares.is_empty(self) -> Bool { @log_size == 0 }

// A line that no sending could have had is left out.
pub fn Spares.add(edit self, line: Section) {
  require line.is_spare
  claim identical(@shelves, old @shelves)

  if line.payload.size != full_size or index_of(line.number) >= max_spares { return }
  var record = [u8(0); record_size]
  record.store_le32(0, u32(line.block))
  record.store_le64(number_at, u64(line.number))
  record[bytes_at..].copy_from(line.payload)
  @spool.write(@log_size, record)
  @log_size += record_size
}

// Shelves the first copy of each spare line of these groups. No more may be added afterward.
pub fn Spares.shelve(edit self, wanted: [GroupId]) {
  if wanted.is_empty() { return }
  for i, id in wanted { @shelves[id] = Shelf { at: @log_size + i * shelf_size } }

  var buffer = [u8(0); records_per_read * record_size]
  for at in 0..@log_size by buffer.size {
    edit records = buffer[..min(buffer.size, @log_size - at)]
    @spool.read(at, edit records)
    for record in records.chunks(record_size) { @shelve_record(record) }
  }
}

fn Spares.shelve_record(edit self, record: [u8]) {
  number = Number(record.load_le64(number_at))
  edit shelf = @shelves.get((BlockId(record.load_le32(0)), group_of(number))) else return
  index = SpareIndex(index_of(number))
  if shelf.has(index) { return }
  @spool.write(shelf.at + index * full_size, record[bytes_at..])
  shelf.filled |= u64(1) << index
}

// Counts the different spare lines that were shelved for a group.
pub fn Spares.count(self, id: GroupId) -> Int {
  if @shelves.get(id) is some(shelf) { shelf.filled.count_ones() } else { 0 }
}

// Returns a group's lowest-numbered spare lines.
pub fn Spares.lowest(edit self, id: GroupId, count: Int) -> List<Spare> {
  require 1 <= count <= @count(id)

  shelf = @shelves.get(id) else panic("a group with spare lines has a shelf")
  var found = List<Spare>(), bytes: SpareBytes = [0; full_size]
  for index in 0..max_spares {
    if found.size == count or not shelf.has(index) { continue }
    @spool.read(shelf.at + index * full_size, edit bytes)
    found.push(Spare { index, bytes })
  }

  found
}
