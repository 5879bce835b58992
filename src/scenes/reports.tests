// What decode says of the blocks that it finds, whole or damaged.
import random
import server/scenarios { CommandResult, read_file, read_file_bytes, run_command, write_file }
import /src/main { damaged, decode_text, file_paths, with_tool }
import /src/section { forged }
import ./samples { forged_heading, joined, memo, memo_block, memo_lines }

// What becomes of one of the eight lines of two blocks.
type Fate = sent | quoted | cut | repeated | garbled | dropped
type Fates = [Fate; 8]

fn after_fate(line: Str, fate: Fate) -> Text {
  (start, end) = (line.first_bytes(12), line.last_bytes(line.size - 12))
  match fate {
    :sent => line
    :quoted => "[12:03] <ann> > {line}"
    :cut => "Bo> {start}\nWhat's this?\nBo> {end}"
    :repeated => "{line}\nAnn wrote:\n> {line}"
    :garbled => "{start}x{end}"
    :dropped => "[snip]"
  }
}

test "a block may be spread over several messages, and goes in the current folder" with scenarios {
  with_tool(() => {
    // No message ends with a line break.
    write_file("first", memo_lines[2..].join("\n"))
    write_file("last", memo_lines[1])
    expect run_command("decode first - last", input: memo_lines[0])
      == CommandResult { stdout: "whole: memo.txt\n" }
    expect read_file("memo.txt") == memo
  })
}

test "an empty file, and one that's larger than every buffer, come back" with scenarios {
  var rng = random.new(1)
  contents = List.filled_by(each(0, 70_001), _ => u8(rng.below(256)))
  with_tool(() => {
    write_file("f", contents)
    expect decode_text(run_command("encode f").stdout) == CommandResult { stdout: "whole: f\n" }
    expect read_file_bytes("out/f") == contents
  })
}

test "text with no block, and a message that can't be read" with scenarios {
  with_tool(() => {
    expect decode_text("Hello \{there}.")
      == CommandResult { exit_code: 1, stderr: "armor: no block was found\n" }
    expect run_command("decode x")
      == CommandResult { exit_code: 2, stderr: "armor: \"x\": no such file or folder\n" }
  })
}

test "missing sections are listed, and no file is written" with scenarios {
  with_tool(() => {
    for (kept, report) in [
      ("012", "memo.txt: missing section 3"),
      ("02", "memo.txt: missing sections 1, 3"),
      ("0", "memo.txt: missing sections 1-3"),
      ("123", "block 7305cca2: missing section 0, and any after 3"),
      ("2", "block 7305cca2: missing sections 0, 1, and any after 2"),
    ] {
      text = kept.bytes.map(digit => memo_lines[digit - '0']).join("\n")
      expect decode_text(text) == damaged(report)
      expect read_file("out/memo.txt") is none
    }
  })
}

test "a block whose lines each pass their CRC may still be damaged" with scenarios {
  with_tool(() => {
    right = forged_heading("f", 5, "hello")
    for (text, report) in [
      (
        forged_heading("f", 6, "hello") + forged(1, "hello"),
        "its length isn't the one in its heading",
      ),
      (
        forged_heading("f", 4, "hell") + forged(1, "hello"),
        "its length isn't the one in its heading",
      ),
      (
        right + forged(1, "hello") + forged(1 << 50, "!"),
        "its length isn't the one in its heading",
      ),
      (right + forged(1, "howdy"), "its contents don't match the digest in its heading"),
      (
        right + forged_heading("g", 5, "hello") + forged(1, "hello"),
        "it has two headings that disagree",
      ),
      (
        right + forged_heading("g", 0, ""),
        "missing section 1, and it has two headings that disagree",
      ),
      (forged_heading("f", 90, "") + forged(1, "short"), "missing sections 2-3"),
      (
        forged_heading("f", 50, "") + forged(2, "x".repeat(10)) + forged(1, "x".repeat(279)),
        "its length isn't the one in its heading",
      ),
      (forged_heading("f", 40 << 50, ""), "missing sections 1-1125899906842624"),
    ] {
      expect decode_text(text) == damaged("f: {report}")
      expect read_file("out/f") is none
    }

    expect decode_text(forged(0, "too short"))
      == damaged("block 00000001: missing section 0, and any after 0")
  })
}

test "a section that's too long, or a forged repeat, can't touch another's bytes" with scenarios {
  with_tool(() => {
    first = forged_heading("f", 5, "hello") + forged(1, "hello")
    expect decode_text(first + forged(1, "howdy")) == CommandResult { stdout: "whole: f\n" }
    expect read_file("out/f") == "hello"

    // The forged block has a slot to spare for section 3, right before the memo's.
    spare = forged(1, "a") + "{memo_lines[1]}\n" + forged(2, "b") + memo_block
    expect decode_text(spare + forged(3, "x".repeat(279))) == CommandResult {
      exit_code: 1,
      stdout: "damaged: block 00000001: missing section 0, and any after 3\nwhole: memo.txt\n",
    }

    expect read_file("out/memo.txt") == memo
  })
}

test "two blocks with their lines mixed up agree with a simple model" (fates: Fates, seed: u32)
    with scenarios {
  with_tool(() => {
    var rng = random.new(seed), lines = List<Text>(), expected = List<Text>()
    contents = List.filled_by(2, _ => List.filled_by(81 + rng.below(40), _ => u8(rng.below(256))))
    for f, bytes in contents {
      write_file("f{f}", bytes)
      for number, line in run_command("encode f{f}").stdout.lines() {
        // A heading always arrives here, since another test covers the report without one.
        fate = fates[4 * f + number]
        lines.push(after_fate(line, fate))
        if number == 0 and fate is :garbled | :dropped { lines.push(line) }
      }

      lost = [1, 2, 3].filter(number => fates[4 * f + number] is :garbled | :dropped)
      expected.push(match lost {
        [] => "whole: f{f}"
        [only] => "damaged: f{f}: missing section {only}"
        [1, 3] => "damaged: f{f}: missing sections 1, 3"
        else => "damaged: f{f}: missing sections {lost[0]}-{lost[lost.size - 1]}"
      })
    }

    rng.shuffle(edit lines)
    result = decode_text(lines.join("\nHm, \{yes}.\n"))
    expect result.stdout.lines().map(line => "{line}").sorted() == expected.sorted()
    expect result.exit_code == Int(expected.any(line => line.starts_with("damaged")))
    for f, bytes in contents {
      expect read_file_bytes("out/f{f}")
        == if expected[f].starts_with("whole") { some(bytes) } else { none }
    }
  })
}

test "each damaged block of a message is reported with its own reason" with scenarios {
  message = joined([
    `{0,fC4Qogz000000000n?INWSJBKPcIIiPf6pPzxOBpIW9vAODxJc2FJKr}`,
    `{1,fC4QoE4ablpU2MdaBdpw2Mjac0pX2M4t2M4T2M4u2M4U2M4v2M4V2M4w2M5aX5VP}`,
    `{2,fC4QoEjabElabEnabM0abM4abM8abMbabMdabMfabMhabMjabMlabMnabU17zr5Y}`,
    `{3,fC4QodpUbdpUblpUbtpUB0pUBdpUBlpUBtpUc0pUcdpvbbGATIf}`,
    `{0,6vV2toz000000000n?INWSJBKPcIIiPf6pPzxOBWhG1tHgdsJ7Lvt1fZ8d}`,
    `{1,6vV2tM4ablpU2MdaBdpw2Mjac0pX2M4t2M4T2M4u2M4U2M4v2M4V2M4w2MKwyv3?}`,
    `{2,6vV2tM4abElabEnabM0abM4abM8abMbabMdabMfabMhabMjabMlabMnabU3kcjHD}`,
    `{3,6vV2tlpUbdpUblpUbtpUB0pUBdpUBlpUBtpUc0pUcdpvb0PlQ1pp}`,
    `{0,XP1sHgz000000000n?INWSJBKPcIIiPf6pPzxO9PJo5rAODxJAraXzv}`,
    `{1,XP1sHE4ablpU2MdaBdpw2Mjac0pX2M4t2M4T2M4u2M4U2M4v2M4V2M4w2M7KZPj6}`,
    `{2,XP1sHEjabElabEnabM0abM4abM8abMbabMdabMfabMhabMjabMlabMnabU3ex0rf}`,
    `{3,XP1sHdpUbdpUblpUbtpUB0pUBdpUBlpUBtpUc0pUcdpvb0PuY,zx}`,
    `{0,XP1sHgz000000000n?INWSJBKPcIIiPf6pPzxoZvi6FuAODxJ047Jld}`,
  ])

  with_tool(() => {
    expect run_command("decode", input: message) == CommandResult {
      exit_code: 1,
      stdout: joined([
        "damaged: short.txt: its length isn't the one in its heading",
        "damaged: swapped.txt: its contents don't match the digest in its heading",
        "damaged: rival.txt: it has two headings that disagree",
      ]),
    }

    expect file_paths() == ["docs/memo.txt"]
  })
}
