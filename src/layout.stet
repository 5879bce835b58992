// Says where a block's sections are in the spool, which is a row of slots with room for one section
// each. All blocks share the spool, and `end` is its first slot that none of them has taken.
import sorted { SortedMap }
import ./section { Number }

// Sections that follow one another, both in the file and in the spool. `room` is the number of
// slots that it took when it began. It can outgrow those for as long as it's at the spool's end.
pub data Run { first: Number, last: Number, slot: Size, room: Size } where first <= last

// The runs are kept under their first sections, and no section is in two of them.
pub type Layout { runs: SortedMap<Int, Run> }

pub fn Layout.new() -> Layout { Layout { runs: SortedMap.new() } }

// Returns the slot for a section's bytes, or none if it has arrived before.
//
// If other lines keep taking the next slot, each run that goes on from another gets twice its room.
// So a million sections in order take at most 20 runs, and fewer than two million slots.
pub fn Layout.add(edit self, number: Number, edit end: Size) -> Size? {
  var room = 1
  if @run_up_to(number) is some(run) {
    if number <= run.last { return none }
    if number == run.last + 1 {
      slot = run.slot + (number - run.first)
      if slot < run.slot + run.room or slot == end {
        edit kept = @runs.get(run.first) else panic("a run is kept under its first section")
        kept.last = number
        end = max(end, slot + 1)
        return slot
      }

      room = 2 * run.room
    }
  }

  slot = end
  _ = @runs.put(number, Run { first: number, last: number, slot, room })
  end += room
  slot
}

// Returns the last run that begins at this section or before it.
fn Layout.run_up_to(self, number: Number) -> Run? {
  // It's nearly always the last of all, which takes no search.
  if @runs.last() is some(last) and last.key <= number { return last.value }
  var earlier = @runs.iter().at_most(number).descending()
  earlier.next()?.value
}

// Returns the runs in the file's order.
pub fn Layout.in_order(self) -> List<Run> { @runs.values() }
