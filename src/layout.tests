// Each step is one of four senders' next section. Two send the two halves of the first block.
type Sender = Int where 0 <= it < 4

test "sections in order take few runs and few slots, however they're mixed" (
  steps: List<(Sender, u8)>,
) {
  var layouts = List.filled(3, Layout.new()), sent = [0; 4], end: Size = 0, slots = Set<Int>()
  for (sender, count) in steps {
    for _ in 0..=count % 20 {
      sent[sender] += 1
      number = sent[sender] + if sender == 3 { 1 << 40 } else { 0 }
      slot = layouts[sender % 3].add(number, edit end) else panic("no section is sent twice")
      expect slot < end and not slots.has(slot)
      slots.add(slot)
    }
  }

  expect layouts.sum(layout => layout.runs.size) <= sent.sum(count => u64(count).bit_width())
  expect end <= 2 * sent.sum()
}
