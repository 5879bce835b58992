// Says where a block's sections are in the spool, which is a row of slots with room for one section
// each. All blocks share the spool, and `end` is its first slot that none of them has taken.
import sorted { SortedMap }
import ./section { Number }

// Sections that follow one another, both in the file and in the spool. `room` is the number of
// slots that it took when it began. It can outgrow those for as long as it's at the spool's end.
pub data Run { first: Number, last: Number, slot: Size, room: Size }
  where 1 <= first <= last and room >= 1

pub spec fn Run.has(self, number: Int) -> Bool { @first <= number <= @last }

// The first slot after those that the run has taken.
spec fn Run.end(self) -> Int { @slot + max(@room, @last - @first + 1) }

// The runs are kept under their first sections. `slots` has the slot that each section was given.
pub type Layout {
  runs: SortedMap<Int, Run>,
  pub readonly slots: ProofOnly<SpecMap<Int, Int>> = proof_only(SpecMap<Int, Int>()),
}
  claim @runs.is_valid()
  claim every entry in @runs.entries() { entry.key == entry.value.first }
  // No section is in two runs, and nor is a slot.
  claim every a in @runs.entries() {
    every b in @runs.entries() {
      if a.key < b.key { are_apart(a.value, b.value) }
    }
  }
  // The runs say just what `slots` does.
  claim every entry in @runs.entries() { agrees(entry.value, @slots) }
  claim every number: Int {
    if @slots.has(number) {
      any entry in @runs.entries() { entry.value.has(number) }
    }
  }

spec fn are_apart(a: Run, b: Run) -> Bool {
  a.last < b.first and (a.end() <= b.slot or b.end() <= a.slot)
}

pub spec fn agrees(run: Run, slots: SpecMap<Int, Int>) -> Bool {
  every number in run.first..=run.last { slots.get(number) == run.slot + (number - run.first) }
}

// Whether it has taken this slot, for a section or as room for one.
pub spec fn Layout.owns(self, slot: Int) -> Bool {
  any entry in @runs.entries() { entry.value.slot <= slot < entry.value.end() }
}

pub spec fn Layout.is_before(self, end: Int) -> Bool {
  every entry in @runs.entries() { entry.value.end() <= end }
}

pub spec fn Layout.is_apart_from(self, other: Layout) -> Bool {
  every slot: Int { not (@owns(slot) and other.owns(slot)) }
}

pub fn Layout.new() -> Layout {
  claim every number: Int { not result.slots.has(number) }
  claim result.is_before(0)

  Layout { runs: SortedMap.new() }
}

// Returns the slot for a section's bytes, or none if it has arrived before.
//
// If other lines keep taking the next slot, each run that goes on from another gets twice its room.
// So a million sections in order take at most 20 runs, and fewer than two million slots.
pub fn Layout.add(edit self, number: Number, edit end: Size) -> Size? {
  require number >= 1
  proved require @is_before(end)

  claim (result is none) == (old @slots).has(number)
  claim @slots
    == if result is some(slot) { (old @slots).with_entry(number, slot) } else { old @slots }

  // The slot is no other section's, and the only slots that it takes are past the spool's end.
  claim if result is some(slot) {
    @owns(slot) and every other: Int { (old @slots).get(other) != slot }
  }

  claim every slot: Int {
    if @owns(slot) { (old self).owns(slot) or slot >= old end }
  }

  claim end >= old end and @is_before(end)

  // A repeat takes no memory.
  claim if result is none { identical(self, old self) and end == old end }

  var room = 1
  if @run_up_to(number) is some(run) {
    if number <= run.last { return none }
    if number == run.last + 1 {
      slot = run.slot + (number - run.first)
      if slot < run.slot + run.room or slot == end {
        edit kept = @runs.get(run.first) else panic("a run is kept under its first section")
        kept.last = number
        end = max(end, slot + 1)
        @slots = proof_only(@slots.with_entry(number, slot))
        return slot
      }

      room = 2 * run.room
    }
  }

  slot = end
  _ = @runs.put(number, Run { first: number, last: number, slot, room })
  end += room
  @slots = proof_only(@slots.with_entry(number, slot))
  slot
}

// Returns none if the section hasn't arrived.
pub fn Layout.run_with(self, number: Number) -> Run? {
  claim (result is not none) == @slots.has(number)
  claim if result is some(run) { run.has(number) and agrees(run, @slots) }

  run = try @run_up_to(number)
  if number <= run.last { run } else { none }
}

// Returns the last run that begins at this section or before it.
fn Layout.run_up_to(self, number: Number) -> Run? {
  claim if result is some(run) { run.first <= number and @runs.get(run.first) == run }
  claim every entry in @runs.entries() {
    if entry.key <= number { result is some(run) and entry.key <= run.first }
  }

  // It's nearly always the last of all, which takes no search.
  if @runs.last() is some(last) and last.key <= number { return last.value }
  var earlier = @runs.iter().at_most(number).descending()
  earlier.next()?.value
}

// Returns the runs in the file's order.
pub fn Layout.in_order(self) -> List<Run> {
  claim every j in 0..result.size {
    every i in 0..j { result[i].last < result[j].first }
  }

  claim every run in result { agrees(run, @slots) }
  claim every number: Int {
    @slots.has(number) == any run in result { run.has(number) }
  }

  @runs.values()
}
