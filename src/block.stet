// Keeps track of which sections of a block have arrived, and decides whether that's all of them.
// Their bytes are in the spool, and not here.
import ./heading { FileSize, Heading }
import ./section { Number, full_size }

// The sections from `first` to `last`, including both.
pub data Span { first: Number, last: Number } where first <= last

// Sections that arrived one after another, so their bytes are side by side in the spool. A block
// that arrives in order has just one run, however large it is.
data Run { sections: Span, size: Size, spooled_at: Size }

pub type Block { heading: Heading? = none, has_rival_heading: Bool = false, runs: List<Run> = [] }

pub type Damage =
  | no_heading(missing: List<Span>, last_seen: Number)
  | rival_headings
  | missing(List<Span>)
  | wrong_length
  | wrong_digest

pub fn Block.new() -> Block { Block {} }

pub fn Block.heading(self) -> read Heading? { @heading }

pub fn Block.add_heading(edit self, take heading: Heading) {
  if @heading is some(first) {
    if first != heading { @has_rival_heading = true }
  } else {
    @heading = heading
  }
}

// Notes that a section of the file, with `size` bytes, has been put in the spool.
pub fn Block.add_section(edit self, number: Number, size: Size, spooled_at: Size) {
  require number >= 1

  // This section has now arrived, and the answer for any other is as it was.
  claim every other: Int {
    has_arrived(@runs, other) == (other == number or has_arrived(old @runs, other))
  }

  if edit @runs.last() is some(run) and run.is_continued_by(number, spooled_at) {
    run.sections.last = number
    run.size += size
    return
  }

  @runs.push(Run { sections: Span { first: number, last: number }, size, spooled_at })
}

// Only the last section of a run may have another size than the usual one.
fn Run.is_continued_by(self, number: Number, spooled_at: Size) -> Bool {
  number == @sections.last + 1
    and spooled_at == @spooled_at + @size
    and @size == (number - @sections.first) * full_size
}

// Where the run's bytes belong in the file.
fn Run.start(self) -> Int { (@sections.first - 1) * full_size }

fn Run.fits(self, file_size: FileSize) -> Bool {
  @sections.last <= section_count(file_size)
    and @start() + @size == min(@sections.last * full_size, file_size)
}

pub fn section_count(file_size: FileSize) -> Number {
  claim (result - 1) * full_size < file_size <= result * full_size

  file_size.ceil_div(full_size)
}

// Returns what's wrong with the block, short of reading its bytes.
pub fn Block.damage(self) -> Damage? {
  // A block passes exactly if it has one heading and every section, and their lengths are right.
  claim (result is none)
    == (not @has_rival_heading
      and @heading is some(heading)
      and @runs.all(run => run.fits(heading.size))
      and every number in 1..=section_count(heading.size) { has_arrived(@runs, number) })

  // A file that passes has no hole, and nothing past its end.
  claim if result is none and @heading is some(heading) {
    every at in 0..heading.size {
      any run in @runs { run.start() <= at < run.start() + run.size }
    }
  }

  claim if result is none and @heading is some(heading) {
    every run in @runs { run.start() + run.size <= heading.size }
  }

  // What's reported as missing is exactly what hasn't arrived.
  claim if result is some(:missing(spans)) and @heading is some(heading) {
    every number: Int {
      is_listed(spans, number)
        == (1 <= number <= section_count(heading.size) and not has_arrived(@runs, number))
    }
  }

  heading = @heading else {
    last_seen = @runs.max_by(run => run.sections.last)?.sections.last else 0
    return :no_heading(missing_sections(@runs, last_seen), last_seen)
  }

  if @has_rival_heading { return :rival_headings }
  missing = missing_sections(@runs, section_count(heading.size))
  if not missing.is_empty() {
    prove is_listed(missing, missing[0].first)
    return :missing(missing)
  }

  if not @runs.all(run => run.fits(heading.size)) { return :wrong_length }
  prove every at in 0..heading.size { has_byte(@runs, at) } by {
    section_has_byte(@runs, heading.size, at)
  }

  none
}

spec fn has_arrived(runs: [Run], number: Int) -> Bool {
  any run in runs { run.sections.first <= number <= run.sections.last }
}

spec fn has_byte(runs: [Run], at: Int) -> Bool {
  any run in runs { run.start() <= at < run.start() + run.size }
}

proof fn section_has_byte(runs: [Run], file_size: FileSize, at: Int) {
  require 0 <= at < file_size,
    has_arrived(runs, at / full_size + 1),
    runs.all(run => run.fits(file_size))

  claim has_byte(runs, at)
}

spec fn is_listed(spans: [Span], number: Int) -> Bool {
  any span in spans { span.first <= number <= span.last }
}

// Returns the sections from 1 to `last` that are in no run, in order.
fn missing_sections(runs: [Run], last: Number) -> List<Span> {
  claim every number: Int {
    is_listed(result, number) == (1 <= number <= last and not has_arrived(runs, number))
  }

  in_order = runs.sorted_by(run => run.sections.first)
  var missing = List<Span>(), next = 1
  for i, run in in_order {
    invariant 1 <= next
    invariant every k in 0..i { in_order[k].sections.last < next }
    invariant every number: Int {
      is_listed(missing, number)
        == (1 <= number <= last and number < next and not has_arrived(in_order, number))
    }

    gap_end = min(run.sections.first - 1, last)
    if next <= gap_end { missing.push(Span { first: next, last: gap_end }) }
    next = max(next, run.sections.last + 1)
  }

  if next <= last { missing.push(Span { first: next, last }) }
  missing
}

// Calls `visit` with the offset in the spool and the size of each piece of the file, in order. A
// section that arrived more than once is used once.
pub fn Block.each_piece<E>(self, visit: fn(Size, Size) fails E) {
  var done = 0
  for run in @runs.sorted_by(run => run.sections.first) {
    repeated = done - run.start()
    if repeated < 0 { panic("only a block with no damage is put together") }
    if repeated < run.size {
      visit(run.spooled_at + repeated, run.size - repeated)
      done = run.start() + run.size
    }
  }
}
