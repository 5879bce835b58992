// Keeps track of which sections of a block have arrived, and decides whether that's all of them.
// Their bytes are in the spool, and not here.
import ./heading { FileSize, Heading }
import ./layout { Layout, Run }
import ./lengths { Arrival, Lengths }
import ./section { Number, full_size }

// The sections from `first` to `last`, including both.
pub data Span { first: Number, last: Number } where first <= last

pub type Block {
  heading: Heading? = none,
  has_rival_heading: Bool = false,
  lengths: Lengths,
  layout: Layout,
}

pub type Damage =
  | no_heading(missing: List<Span>, last_seen: Number)
  | rival_headings
  | missing(List<Span>)
  | wrong_length
  | wrong_digest

pub fn Block.new() -> Block { Block { lengths: Lengths.new(), layout: Layout.new() } }

pub fn Block.heading(self) -> read Heading? { @heading }

pub fn Block.add_heading(edit self, take heading: Heading) {
  if @heading is some(first) {
    if first != heading { @has_rival_heading = true }
  } else {
    @heading = heading
  }
}

// Notes that a section of the file has arrived, with `size` bytes. Returns the spool's slot for
// them, or none if the section has one already.
pub fn Block.add_section(edit self, number: Number, size: Size, edit spool_end: Size) -> Size? {
  require number >= 1

  @lengths.add(Arrival { number, size })
  @layout.add(number, edit spool_end)
}

pub fn section_count(file_size: FileSize) -> Number {
  claim (result - 1) * full_size < file_size <= result * full_size

  file_size.ceil_div(full_size)
}

// Returns what's wrong with the block, short of reading its bytes.
pub fn Block.damage(self) -> Damage? {
  runs = @layout.in_order()
  heading = @heading else {
    last_seen = runs.last()?.last else 0
    return :no_heading(missing_sections(runs, last_seen), last_seen)
  }

  if @has_rival_heading { return :rival_headings }
  missing = missing_sections(runs, section_count(heading.size))
  if not missing.is_empty() { return :missing(missing) }
  if not @lengths.agree_with(heading.size) { return :wrong_length }
  none
}

// Returns the sections from 1 to `last` that are in no run, in order.
fn missing_sections(runs: [Run], last: Number) -> List<Span> {
  var missing = List<Span>(), next = 1
  for run in runs {
    gap_end = min(run.first - 1, last)
    if next <= gap_end { missing.push(Span { first: next, last: gap_end }) }
    next = run.last + 1
  }

  if next <= last { missing.push(Span { first: next, last }) }
  missing
}

// Calls `visit` with the offset in the spool and the size of each piece of the file, in order.
pub fn Block.each_piece<E>(self, visit: fn(Size, Size) fails E) {
  heading = @heading else panic("only a block with no damage is put together")
  for run in @layout.in_order() {
    end = min(run.last * full_size, heading.size)
    visit(run.slot * full_size, end - (run.first - 1) * full_size)
  }
}
