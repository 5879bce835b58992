// Keeps track of which sections of a block have arrived, and decides whether that's all of them.
// Their bytes are in the spool, and not here.
import ./heading { FileSize, Heading }
import ./layout { Layout, Run }
import ./lengths { Arrival, Lengths, has_right_length }
import ./section { Number, full_size }

// The sections from `first` to `last`, including both.
pub data Span { first: Number, last: Number } where first <= last

pub type Block {
  pub readonly heading: Heading? = none,
  pub readonly has_rival_heading: Bool = false,
  pub readonly lengths: Lengths,
  pub readonly layout: Layout,
}
  // A section has a slot exactly if it has arrived.
  claim every number: Int {
    @layout.slots.has(number) == has_arrived(@lengths.arrivals, number)
  }

spec fn has_arrived(arrivals: [Arrival], number: Int) -> Bool {
  any arrival in arrivals { arrival.number == number }
}

pub type Damage =
  | no_heading(missing: List<Span>, last_seen: Number)
  | rival_headings(missing: List<Span>)  // what's missing according to the first heading
  | missing(List<Span>)
  | wrong_length
  | wrong_digest

pub fn Block.new() -> Block { Block { lengths: Lengths.new(), layout: Layout.new() } }

pub fn Block.add_heading(edit self, take heading: Heading) {
  claim @heading == (old @heading else old heading)
  claim @has_rival_heading == (old @has_rival_heading or @heading != old heading)

  if @heading is some(first) {
    if first != heading { @has_rival_heading = true }
  } else {
    @heading = heading
  }
}

// Notes that a section of the file has arrived, with `size` bytes. Returns the spool's slot for
// them, or none if the section has one already.
pub fn Block.add_section(edit self, number: Number, size: Size, edit spool_end: Size) -> Size? {
  require number >= 1
  proved require @layout.is_before(spool_end)

  // Its length is noted even if it's a repeat, and no other length is forgotten.
  claim @lengths.arrivals == old @lengths.arrivals + [Arrival { number, size }]

  // It gets a slot if it's new, and every other section keeps its own.
  claim (result is none) == has_arrived(old @lengths.arrivals, number)
  claim @layout.slots
    == if result is some(slot) {
      (old @layout.slots).with_entry(number, slot)
    } else {
      old @layout.slots
    }

  claim @heading == old @heading and @has_rival_heading == old @has_rival_heading

  @lengths.add(Arrival { number, size })
  @layout.add(number, edit spool_end)
}

pub fn section_count(file_size: FileSize) -> Number {
  claim (result - 1) * full_size < file_size <= result * full_size

  file_size.ceil_div(full_size)
}

// Returns what's wrong with the block, short of reading its bytes.
pub fn Block.damage(self) -> Damage? {
  spec arrivals = @lengths.arrivals

  // A block passes exactly if it has one heading and every section, and their lengths are right.
  claim (result is none) == @is_whole()

  // A gap is always reported with the list of missing sections, which is exact.
  claim if @heading is some(heading) {
    if @has_rival_heading {
      result is some(:rival_headings(spans)) and lists_gaps(spans, arrivals, heading.size)
    } else if has_gap(arrivals, heading.size) {
      result is some(:missing(spans)) and lists_gaps(spans, arrivals, heading.size)
    } else {
      result is none | some(:wrong_length)
    }
  }

  // With no heading, the list is exact up to the last section that has arrived.
  claim if @heading is none {
    result is some(:no_heading(spans, last_seen))
      and (last_seen == 0 or has_arrived(arrivals, last_seen))
      and (every arrival in arrivals { arrival.number <= last_seen })
      and lists_gaps(spans, arrivals, last_seen * full_size)
  }

  runs = @layout.in_order()
  heading = @heading else {
    last_seen = runs.last()?.last else 0
    prove every arrival in arrivals { arrival.number <= last_seen } by {
      prove has_arrived(arrivals, arrival.number) and is_in_run(runs, arrival.number)
    }

    return :no_heading(missing_sections(runs, last_seen), last_seen)
  }

  missing = missing_sections(runs, section_count(heading.size))
  if @has_rival_heading { return :rival_headings(missing) }
  if not missing.is_empty() {
    prove is_listed(missing, missing[0].first)
    prove is_missing(missing[0].first, arrivals, heading.size)
    return :missing(missing)
  }

  if not @lengths.agree_with(heading.size) { return :wrong_length }
  none
}

spec fn Block.is_whole(self) -> Bool {
  @heading is some(heading)
    and not @has_rival_heading
    and not has_gap(@lengths.arrivals, heading.size)
    and every arrival in @lengths.arrivals { has_right_length(arrival, heading.size) }
}

// The section would begin inside a file of this size, and hasn't arrived.
spec fn is_missing(number: Int, arrivals: [Arrival], file_size: Int) -> Bool {
  0 <= (number - 1) * full_size < file_size and not has_arrived(arrivals, number)
}

spec fn has_gap(arrivals: [Arrival], file_size: Int) -> Bool {
  any number: Int { is_missing(number, arrivals, file_size) }
}

spec fn lists_gaps(spans: [Span], arrivals: [Arrival], file_size: Int) -> Bool {
  every number: Int {
    is_listed(spans, number) == is_missing(number, arrivals, file_size)
  }
}

spec fn is_listed(spans: [Span], number: Int) -> Bool {
  any span in spans { span.first <= number <= span.last }
}

spec fn is_in_run(runs: [Run], number: Int) -> Bool {
  any run in runs { run.has(number) }
}

// Returns the sections from 1 to `last` that are in no run, in order.
fn missing_sections(runs: [Run], last: Number) -> List<Span> {
  proved require every j in 0..runs.size {
    every i in 0..j { runs[i].last < runs[j].first }
  }

  claim every number: Int {
    is_listed(result, number) == (1 <= number <= last and not is_in_run(runs, number))
  }

  var missing = List<Span>(), next = 1
  for i, run in runs {
    invariant next == if i == 0 { 1 } else { runs[i - 1].last + 1 }
    invariant every number: Int {
      is_listed(missing, number)
        == (1 <= number <= last and number < next and not is_in_run(runs, number))
    }

    gap_end = min(run.first - 1, last)
    if next <= gap_end { missing.push(Span { first: next, last: gap_end }) }
    next = run.last + 1
  }

  if next <= last { missing.push(Span { first: next, last }) }
  missing
}

// Some bytes of the file that are side by side in the spool. `start` is their offset in the file.
pub data Piece { start: Size, size: Size, spooled_at: Size }

// Returns the pieces of the file, in order.
pub fn Block.pieces(self) -> List<Piece> {
  // Each begins where the one before it ended, so they leave no hole and nothing past the end.
  claim if @is_whole() and @heading is some(heading) {
    end_of(result) == heading.size
      and every i, piece in result { piece.start == end_of(result[..i]) }
  }

  // Each byte is taken from the slot that its own section was given.
  claim every piece in result { is_from_slots(piece, @layout.slots) }

  heading = @heading else panic("only a block with no damage is put together")
  runs = @layout.in_order()
  var pieces = List<Piece>()
  for i, run in runs {
    invariant if @is_whole() {
      end_of(pieces) == (if i == 0 { 0 } else { min(runs[i - 1].last * full_size, heading.size) })
        and every k, piece in pieces { piece.start == end_of(pieces[..k]) }
    }

    spec next = if i == 0 { 1 } else { runs[i - 1].last + 1 }
    prove if next < run.first { not is_in_run(runs, next) }
    prove if @is_whole() { next == run.first }  // Otherwise `next` would be missing.

    start = (run.first - 1) * full_size
    end = min(run.last * full_size, heading.size)
    pieces.push(Piece { start, size: end - start, spooled_at: run.slot * full_size })
  }

  spec after = if runs.is_empty() { 1 } else { runs[runs.size - 1].last + 1 }
  prove if @is_whole() { not is_missing(after, @lengths.arrivals, heading.size) }
  pieces
}

spec fn end_of(pieces: [Piece]) -> Int {
  if pieces.last() is some(last) { last.start + last.size } else { 0 }
}

spec fn is_from_slots(piece: Piece, slots: SpecMap<Int, Int>) -> Bool {
  every at in piece.start..piece.start + piece.size {
    slots.get(at / full_size + 1) is some(slot)
      and piece.spooled_at + (at - piece.start) == slot * full_size + at % full_size
  }
}
