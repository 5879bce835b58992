// Returns the sections that the list picks from a file whose last section is 9.
fn picked(list: Str) -> List<Int> {
  var selection = parse(list), numbers = List<Int>()
  selection.check_against(9)
  for number in 0..=9 {
    if selection.advance_to(number) { numbers.push(number) }
  }

  numbers
}

test picked {
  "0"                           => [0]
  "9"                           => [9]
  "4-4"                         => [4]
  " \t007 ,\t1-2 "              => [1, 2, 7]
  "1-6, 2-3"                    => [1, 2, 3, 4, 5, 6]
  "8-"                          => [8, 9]
  "10-"                         => []
  "99999999999999999999999-, 3" => [3]
}

test "a list that's empty, malformed, backward or too long for the file is refused" {
  for list in ["", " ", ",", "1,", ",1", "1,,2", "-", "-3", "+3", "1 2", "1 - 2", "1-2-3", "s1"] {
    expect picked(list) fails BadList.malformed
  }

  expect picked("1, 4-3") fails BadList.backward
  for list in ["10", "9-10", "0-, 10", "99999999999999999999999"] {
    expect picked(list) fails BadList.past_the_end(9)
  }
}

type Near = Int where 0 <= it <= 11
type Item = one(Near) | closed(Near, Near) | open(Near)

test "a list picks what a plain reading of it does" (head: Item, rest: List<Item>) {
  var words = List<Text>(), wanted = Set<Int>(), is_bad = false
  for item in [head] + rest.first_items(4) {
    (word, first, last) = match item {
      :one(number) => ("{number}", number, number)
      :closed(a, b) => ("{a}-{b}", a, b)
      :open(number) => ("{number}-", number, 9)
    }

    words.push(word)
    if item is not :open(_) and (last < first or last > 9) { is_bad = true }
    for number in first..=last { wanted.add(number) }
  }

  list = words.join(", ")
  if is_bad { expect picked(list) fails } else { expect picked(list) == wanted.keys().sorted() }
}
