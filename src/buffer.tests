test "a buffer has the latest bytes" (sizes: List<u16>) {
  var buffer = Buffer.new(), all = List<u8>()
  for size in sizes.first_items(6) {
    text = List.filled_by(Int(size) % (2 * max_text), i => u8((all.size + i) % 251))
    buffer.add(text)
    all.extend(text)
    expect buffer.text() == all.last_items(max_text)
  }
}
