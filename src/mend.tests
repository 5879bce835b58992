// These tests send a file with spare lines, lose or falsify some lines, and decode the rest.
import random
import system { FakeDisk }
import ./decode { receive }
import ./encode { SpareCount, send }
import ./heading { Heading }
import ./scanner { Scanner }
import ./section { Section, line_of }

with Fs, Disk, FileInfo, FileControl = FakeDisk.new()

data Line { block: BlockId, number: Number, payload: List<u8>, is_spare: Bool }

// Sends a random file, and returns its lines.
fn lines_sent(size: Int, spare_count: SpareCount, edit rng: random.Rng) -> List<Line> {
  text = send(size, :with_spares(spare_count), edit rng)
  var scanner = Scanner.new(), lines = List<Line>(), at = 0
  while at < text.size {
    at += scanner.read(text.bytes[at..])
    if scanner.section() is some(Section { block, number, payload, is_spare }) {
      lines.push(Line { block, number, payload, is_spare })
    }
  }

  lines
}

fn Line.text(self) -> Text {
  line_of(Section { block: @block, number: @number, payload: @payload, is_spare: @is_spare })
}

fn report_on(lines: [Line]) -> Text { receive(lines.map(line => line.text()).join("")) }

// Words some numbers as a report does.
fn listed(numbers: [Int]) -> Text {
  var text = if numbers.size == 1 { "section " } else { "sections " }
  for i, number in numbers {
    if not numbers.has(number - 1) {
      text.add("{if i > 0 { ", " } else { "" }}{number}")
    } else if not numbers.has(number + 1) {
      text.add("-{number}")
    }
  }

  text
}

// A plain model of the rules for spare lines in NOTES.md, for a block whose heading arrives and
// whose sections are all true.
fn expected_report(size: Int, sent: [Line], arrived: [Line]) -> Text {
  present = Set.of(arrived.filter(line => not line.is_spare).map(line => line.number))
  missing = List.filled_by(size.ceil_div(40), i => i + 1).filter(number => not present.has(number))
  if missing.is_empty() { return "whole: f" }

  var left = List<Int>(), has_used_false = false
  for first in 1..=size.ceil_div(40) by 200 {
    lost = missing.filter(number => first <= number < first + 200)
    usable = List.filled_by(50, j => first + j).filter_map(number => {
      arrived.find_where(
        line => line.is_spare and line.number == number and line.payload.size == 40
      )
    })

    if usable.size < lost.size {
      left.extend(lost)
    } else if usable[..lost.size].any(at => not sent.has(arrived[at])) {
      has_used_false = true
    }
  }

  if not left.is_empty() { return "damaged: f: missing {listed(left)}" }
  if has_used_false {
    "damaged: f: missing {listed(missing)}"
  } else {
    "whole: f: rebuilt {listed(missing)}"
  }
}

table Length   | size: Int {
  one_byte     | 1
  few_sections | 130
  one_group    | 8000
  just_over    | 8001
  three_groups | 16_150
}

// Mishaps are near the edges of groups, where they meet each other and the spare lines.
type Edge = Int where 0 <= it <= 2
type Offset = Int where -3 <= it <= 3
type Few = Int where 1 <= it <= 4
type Mishap = lose(Few) | lose_spare | repeat_spare | false_first | false_last | short_first

test "a block with spare lines agrees with a simple model" (
  seed: u32,
  length: Length,
  spare_count: Few,
  mishaps: List<(Edge, Offset, Mishap)>,
  is_shuffled: Bool,
) {
  var rng = random.new(seed)
  sent = lines_sent(length.size, spare_count, edit rng)
  var arrived = copy sent
  for (edge, offset, mishap) in mishaps.first_items(10) {
    first = 200 * (edge % length.size.ceil_div(8000)) + 1
    spare = sent.first_where(
      line => line.is_spare and line.number == first + offset.abs() % spare_count
    ) else panic("every group has its spare lines")
    forged = Line { ..spare, payload: spare.payload.map(byte => ~byte) }
    match mishap {
      :lose(count) => arrived.retain(line => {
        line.is_spare or line.number == 0 or not (0 <= line.number - (first + offset) < count)
      })
      :lose_spare => arrived.retain(line => line != spare)
      :repeat_spare => arrived.push(spare)
      :false_first => arrived.insert(0, forged)
      :false_last => arrived.push(forged)
      :short_first => arrived.insert(0, Line { ..spare, payload: copy spare.payload[..39] })
    }
  }

  if is_shuffled { rng.shuffle(edit arrived) }
  expect report_on(arrived) == expected_report(length.size, sent, arrived)
}

test "if each group loses as many lines as it has spare ones, the file comes back" (
  seed: u32,
  length: Length,
  spare_count: SpareCount,
) {
  var rng = random.new(seed)
  sent = lines_sent(length.size, spare_count, edit rng)
  var arrived = copy sent[..1]
  for first in 1..=length.size.ceil_div(40) by 200 {
    var lines = sent.filter(line => first <= line.number < first + 200)
    rng.shuffle(edit lines)
    arrived.extend(lines[spare_count..])
  }

  expect report_on(arrived).starts_with("whole: f")
}

fn without(lines: [Line], first: Int, last: Int) -> List<Line> {
  lines.filter(line => line.is_spare or not (first <= line.number <= last))
}

test "a long gap is mended at its ends, if their groups have enough spare lines" {
  var rng = random.new(1)
  sent = lines_sent(16_150, 50, edit rng)
  expect report_on(without(sent, 151, 250)) == "whole: f: rebuilt sections 151-250"
  expect report_on(without(sent, 150, 250)) == "damaged: f: missing sections 150-200"
  expect report_on(without(sent, 151, 251)) == "damaged: f: missing sections 201-251"
  expect report_on(without(sent, 151, 404)) == "damaged: f: missing sections 201-400"
}

test "with a wrong length or digest, a block is reported as if it had no spare lines" {
  var rng = random.new(1)
  sent = lines_sent(8100, 2, edit rng)
  (number, size) = each((1, 0), (1, 39), (1, 40), (1, 41), (203, 19), (203, 40), (204, 40))
  wrong = Line { ..sent[1], number, payload: List.filled(size, u8(0)) }
  arrived = without(without(without(sent, 2, 3), 202, 202), number, number) + [wrong]
  expect report_on(arrived) == "damaged: f: missing sections 2-3, 202"

  // While there's still a gap, that's all that is listed.
  expect report_on(without(arrived, 4, 4)) == "damaged: f: missing sections 2-4"
}

test "nothing is rebuilt with two headings that disagree" {
  var rng = random.new(1)
  sent = lines_sent(100, 2, edit rng)
  rival = Line { ..sent[0], payload: Heading.new(100, [0; 16], "g").payload() }
  expect report_on(without(sent, 2, 2) + [rival])
    == "damaged: f: missing section 2, and it has two headings that disagree"
}

test "a spare line is never used if no N gives its number for the file" {
  var rng = random.new(1)
  sent = lines_sent(100, 1, edit rng)
  stray = Line { ..sent[4], number: each(51, 200, 201, 1 << 50) }
  expect report_on(without(sent, 2, 3) + [stray]) == "damaged: f: missing sections 2-3"
  expect report_on([stray] + without(sent, 2, 2)) == "whole: f: rebuilt section 2"
}

test "a heading that claims the largest size costs nothing to mend" {
  last = 1 << 50
  heading = Line {
    block: BlockId(1),
    number: 0,
    payload: Heading.new(40 * last, [0; 16], "f").payload(),
    is_spare: false,
  }

  spares = List.filled_by(24, j => {
    Line { ..heading, number: last - 23 + j, payload: List.filled(40, u8(0)), is_spare: true }
  })

  expect report_on([heading] + spares) == "damaged: f: missing sections 1-{last - 24}"
}
