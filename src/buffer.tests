test "a buffer has all of the text if it fits, and otherwise both of its ends" (sizes: List<u16>) {
  var buffer = Buffer.new(), all = List<u8>()
  for size in sizes.first_items(6) {
    text = List.filled_by(Int(size) % (2 * max_text), i => u8((all.size + i) % 251))
    buffer.add(text)
    all.extend(text)
    expect buffer.text() == all or all.size > max_text
    expect buffer.text().first_items(end_size) == all.first_items(end_size)
    expect buffer.text().last_items(end_size) == all.last_items(end_size)
  }

  buffer.keep_ends(20)
  expect buffer.text()
    == if all.size <= 40 { all } else { concat([all[..20], "\n", all.last_items(20)]) }
  buffer.keep_last(10)
  expect buffer.text() == all.last_items(10)
}
