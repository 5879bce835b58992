// The sections that someone wants to have sent again, from a list such as "0, 3-4, 7-".
import ./section { Number }

// With no `last`, it runs to the end of the file.
data Range { first: Size, last: Size? }

spec fn Range.has(self, number: Int) -> Bool {
  @first <= number and if @last is some(last) { number <= last } else { true }
}

// The ranges may overlap. The one that begins first is at the end, where it's cheap to drop.
pub type Selection { ranges: List<Range> }
  claim every j in 0..@ranges.size {
    every i in 0..j { @ranges[i].first >= @ranges[j].first }
  }

pub spec fn Selection.has(self, number: Int) -> Bool {
  any range in @ranges { range.has(number) }
}

pub type BadList = malformed | backward | past_the_end(last_section: Number)

pub BadList is Shown {
  fn text(self) -> LogLine {
    match self {
      :malformed => "--only takes numbers and ranges between commas, such as 0, 3-4, 7-"
      :backward => "--only has a range that runs backward"
      :past_the_end(last) => "--only has a number past the last section, which is {last}"
    }
  }
}

const blanks = ascii_set(" \t")

pub fn parse(list: Str) -> Selection {
  var ranges = List<Range>()
  for item in list.split(',') { ranges.push(parse_range(item.trim_chars(blanks))) }
  ranges.sort_by_int(range => -range.first)
  Selection { ranges }
}

fn parse_range(text: Str) -> Range {
  (before, after) = text.cut('-')
  first = parse_number(before)
  if after == "" { return Range { first, last: none } }
  last = parse_number(after else before)
  if last < first { fail BadList.backward }
  Range { first, last }
}

// A number of any length may begin an open range, and one that's clamped is past every file's end.
fn parse_number(digits: Str) -> Size {
  digits.bytes.parse_size_clamped(10) else fail BadList.malformed
}

// Only the start of an open range may be past the file's last section.
pub fn Selection.check_against(self, last_section: Number) {
  claim fails == any range in @ranges { range.last is some(last) and last > last_section }

  if @ranges.any(range => range.last is some(last) and last > last_section) {
    fail BadList.past_the_end(last_section)
  }
}

// Returns whether a section is wanted. They have to be asked about in rising order.
pub fn Selection.advance_to(edit self, number: Int) -> Bool {
  claim result == (old self).has(number)
  claim every later: Int {
    if later >= number { @has(later) == (old self).has(later) }
  }

  while @ranges.last()?.last is some(last) and last < number { _ = @ranges.pop() }
  @ranges.last() is some(range) and range.first <= number
}
