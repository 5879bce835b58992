type Step = Int where 1 <= it <= 3

// Reads the section numbers back from words such as "missing sections 1, 3-5".
fn numbers_in(list: Str) -> List<Int> {
  list.split(',').list().flat_map(range => {
    (before, after) = range.trim().cut('-')
    first = before.to_int() else panic("a range begins with a number")
    last = (after else before).to_int() else panic("a range ends with a number")
    List.filled_by(last - first + 1, i => first + i)
  })
}

test "a printed list has just the sections that are missing" (steps: List<(Step, Step)>) {
  var spans = List<Span>(), numbers = List<Int>(), next = 0
  for (gap, size) in steps {
    spans.push(Span { first: next + gap, last: next + gap + size - 1 })
    for i in 0..size { numbers.push(next + gap + i) }
    next += gap + size
  }

  for (damage, expected, ending) in [
    (Damage.no_heading(spans, next), [0] + numbers, ", and any after {next}"),
    (Damage.missing(spans), numbers, ""),
    (Damage.rival_headings(spans), numbers, ", and it has two headings that disagree"),
  ] {
    if expected.is_empty() { continue }
    start = "missing {if expected.size == 1 { "section" } else { "sections" }} "
    expect reason(damage).strip_prefix(start)?.strip_suffix(ending) is some(list)
      and numbers_in(list) == expected
  }
}
