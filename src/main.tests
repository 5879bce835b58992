// These tests run the real main on a simulated machine.
import random
import sha256
import server/scenarios {
  CommandResult, check_all_or_nothing, check_concurrent, main_host, read_file, read_file_bytes,
  run_command, start_command, write_file,
}
import ./heading { Heading, digest_of }
import ./mail { fold, quote }
import ./section { forged }

const memo =
  "Meet me by the old clock at noon, and bring the blue umbrella. Tell nobody, not even Bo.\n"

// This was worked out from the format's description, with Python's hashlib, zlib and base64.
const memo_lines: List<Text> = [
  `{0,prt5jVn000000000C7bCzAzrwJfcNNiMEr9TyoVNIgzsJ7Lv4S3?Gt}`,
  `{1,prt5jvVNHGdlIgflhOnlJ6LN86ZrH21MI6ZMiu1LJ21sIwZsA21LIodlhO9raPpb}`,
  `{2,prt5jwNsHu1vi6flhoTVHe1VIg9uHgTrhexlF6FrI21sIw9SH7nr86XSJ22z8xMA}`,
  `{3,prt5jwFwHgxldozs2p0HyYz}`,
]

const memo_block = joined(memo_lines)

fn with_tool(scene: fn()) {
  scenarios.run(main, autostart: false, files: [("docs/memo.txt", memo)], scene)
}

test "a file is encoded under its name, without its folder" with scenarios {
  with_tool(() => {
    expect run_command("encode docs/memo.txt") == CommandResult { stdout: memo_block }
  })
}

test "there's a heading, and then a line for each 40 bytes" with scenarios {
  with_tool(() => {
    for (size, lines) in [(0, 1), (1, 2), (40, 2), (41, 3), (32_000, 801), (32_001, 802)] {
      write_file("zeros", List.filled(size, u8(0)))
      block = run_command("encode zeros").stdout.lines()
      expect block.size == lines
      for number, line in block { expect line.starts_with("\{{number},") }
    }
  })
}

test "what can't be encoded is reported" with scenarios {
  with_tool(() => {
    expect run_command("encode x")
      == CommandResult { exit_code: 2, stderr: "armor: \"x\": no such file or folder\n" }
    expect run_command("encode docs")
      == CommandResult { exit_code: 2, stderr: "armor: \"docs\": it's a folder\n" }
    expect run_command("encode").exit_code == 2
    expect run_command("--help").stdout.contains("usage")
  })
}

test "a reader that goes away ends the tool with 141" with scenarios {
  with_tool(() => {
    process = start_command("encode docs/memo.txt")
    process.close_output()
    expect process.wait_for_exit(1m) == 141
  })
}

fn decode_text(text: Str) -> CommandResult { run_command("decode --into out", input: text) }

fn damaged(line: Str) -> CommandResult {
  CommandResult { exit_code: 1, stdout: "damaged: {line}\n" }
}

test "a file is recovered from a reply" with scenarios {
  with_tool(() => {
    quoted = memo_lines.map(line => "> {line.first_bytes(15)}\n> {line.last_bytes(line.size - 15)}")
    expect decode_text("Ann wrote:\n> Here it is.\n{quoted.join("\n\nReally?\n")}\nThanks!")
      == CommandResult { stdout: "whole: memo.txt\n" }
    expect read_file("out/memo.txt") == memo
  })
}

test "a block may be spread over several messages, and goes in the current folder" with scenarios {
  with_tool(() => {
    write_file("first", memo_lines[2..].join("\n"))
    write_file("last", memo_lines[1])
    expect run_command("decode first - last", input: memo_lines[0])
      == CommandResult { stdout: "whole: memo.txt\n" }
    expect read_file("memo.txt") == memo
  })
}

test "missing sections are listed, and no file is written" with scenarios {
  with_tool(() => {
    for (kept, report) in [
      ("012", "memo.txt: missing section 3"),
      ("02", "memo.txt: missing sections 1, 3"),
      ("0", "memo.txt: missing sections 1-3"),
      ("123", "block 7305cca2: missing section 0, and any after 3"),
      ("2", "block 7305cca2: missing sections 0, 1, and any after 2"),
    ] {
      text = kept.bytes.map(digit => memo_lines[digit - '0']).join("\n")
      expect decode_text(text) == damaged(report)
      expect read_file("out/memo.txt") is none
    }
  })
}

test "text with no block, and a message that can't be read" with scenarios {
  with_tool(() => {
    expect decode_text("Hello \{there}.")
      == CommandResult { exit_code: 1, stderr: "armor: no block was found\n" }
    expect run_command("decode x")
      == CommandResult { exit_code: 2, stderr: "armor: \"x\": no such file or folder\n" }
  })
}

test "a file that's there is never replaced, and the same one isn't saved twice" with scenarios {
  with_tool(() => {
    write_file("out/memo.txt", memo.replace("noon", "five"))
    write_file("out/7305cca2-memo.txt/inner", "a folder has the next name")
    for _ in 0..2 {
      expect decode_text(memo_block)
        == CommandResult { stdout: "whole: memo.txt: saved as 7305cca2-2-memo.txt\n" }
    }

    expect read_file("out/memo.txt") == memo.replace("noon", "five")
    expect read_file("out/7305cca2-2-memo.txt") == memo
  })
}

fn forged_heading(name: Str, size: Int, contents: Str) -> Text {
  var hash = sha256.Sha256.new()
  hash.add(contents)
  forged(0, Heading.new(size, digest_of(hash), name).payload())
}

test "a block whose lines each pass their CRC may still be damaged" with scenarios {
  with_tool(() => {
    right = forged_heading("f", 5, "hello")
    for (text, report) in [
      (
        forged_heading("f", 6, "hello") + forged(1, "hello"),
        "its length isn't the one in its heading",
      ),
      (
        forged_heading("f", 4, "hell") + forged(1, "hello"),
        "its length isn't the one in its heading",
      ),
      (
        right + forged(1, "hello") + forged(1 << 50, "!"),
        "its length isn't the one in its heading",
      ),
      (right + forged(1, "howdy"), "its contents don't match the digest in its heading"),
      (
        right + forged_heading("g", 5, "hello") + forged(1, "hello"),
        "it has two headings that disagree",
      ),
      (
        right + forged_heading("g", 0, ""),
        "missing section 1, and it has two headings that disagree",
      ),
      (forged_heading("f", 90, "") + forged(1, "short"), "missing sections 2-3"),
      (
        forged_heading("f", 50, "") + forged(2, "x".repeat(10)) + forged(1, "x".repeat(279)),
        "its length isn't the one in its heading",
      ),
      (forged_heading("f", 40 << 50, ""), "missing sections 1-1125899906842624"),
    ] {
      expect decode_text(text) == damaged("f: {report}")
      expect read_file("out/f") is none
    }

    expect decode_text(forged(0, "too short"))
      == damaged("block 00000001: missing section 0, and any after 0")
  })
}

test "a section that's too long, or a forged repeat, can't touch another's bytes" with scenarios {
  with_tool(() => {
    first = forged_heading("f", 5, "hello") + forged(1, "hello")
    expect decode_text(first + forged(1, "howdy")) == CommandResult { stdout: "whole: f\n" }
    expect read_file("out/f") == "hello"

    // The forged block has a slot to spare for section 3, right before the memo's.
    spare = forged(1, "a") + "{memo_lines[1]}\n" + forged(2, "b") + memo_block
    expect decode_text(spare + forged(3, "x".repeat(279))) == CommandResult {
      exit_code: 1,
      stdout: "damaged: block 00000001: missing section 0, and any after 3\nwhole: memo.txt\n",
    }

    expect read_file("out/memo.txt") == memo
  })
}

test "a name can't lead out of the folder" with scenarios {
  with_tool(() => {
    expect decode_text(forged_heading("../docs/memo.txt", 2, "ha") + forged(1, "ha"))
      == CommandResult { stdout: "whole: _._docs_memo.txt\n" }
    expect read_file("out/_._docs_memo.txt") == "ha" and read_file("docs/memo.txt") == memo
  })
}

test "an empty file, and one that's larger than every buffer, come back" with scenarios {
  var rng = random.new(1)
  contents = List.filled_by(each(0, 70_001), _ => u8(rng.below(256)))
  with_tool(() => {
    write_file("f", contents)
    expect decode_text(run_command("encode f").stdout) == CommandResult { stdout: "whole: f\n" }
    expect read_file_bytes("out/f") == contents
  })
}

// What becomes of one of the eight lines of two blocks.
type Fate = sent | quoted | cut | repeated | garbled | dropped
type Fates = [Fate; 8]

fn after_fate(line: Str, fate: Fate) -> Text {
  (start, end) = (line.first_bytes(12), line.last_bytes(line.size - 12))
  match fate {
    :sent => line
    :quoted => "[12:03] <ann> > {line}"
    :cut => "Bo> {start}\nWhat's this?\nBo> {end}"
    :repeated => "{line}\nAnn wrote:\n> {line}"
    :garbled => "{start}x{end}"
    :dropped => "[snip]"
  }
}

test "two blocks with their lines mixed up agree with a simple model" (fates: Fates, seed: u32)
    with scenarios {
  with_tool(() => {
    var rng = random.new(seed), lines = List<Text>(), expected = List<Text>()
    contents = List.filled_by(2, _ => List.filled_by(81 + rng.below(40), _ => u8(rng.below(256))))
    for f, bytes in contents {
      write_file("f{f}", bytes)
      for number, line in run_command("encode f{f}").stdout.lines() {
        // A heading always arrives here, since another test covers the report without one.
        fate = fates[4 * f + number]
        lines.push(after_fate(line, fate))
        if number == 0 and fate is :garbled | :dropped { lines.push(line) }
      }

      lost = [1, 2, 3].filter(number => fates[4 * f + number] is :garbled | :dropped)
      expected.push(match lost {
        [] => "whole: f{f}"
        [only] => "damaged: f{f}: missing section {only}"
        [1, 3] => "damaged: f{f}: missing sections 1, 3"
        else => "damaged: f{f}: missing sections {lost[0]}-{lost[lost.size - 1]}"
      })
    }

    rng.shuffle(edit lines)
    result = decode_text(lines.join("\nHm, \{yes}.\n"))
    expect result.stdout.lines().map(line => "{line}").sorted() == expected.sorted()
    expect result.exit_code == Int(expected.any(line => line.starts_with("damaged")))
    for f, bytes in contents {
      expect read_file_bytes("out/f{f}")
        == if expected[f].starts_with("whole") { some(bytes) } else { none }
    }
  })
}

test "if one file can't be saved, the blocks before it are still reported" with scenarios {
  with_tool(() => {
    main_host().edit_disk(disk => disk.denied.push("out/f"))
    expect decode_text(memo_block + forged_heading("f", 0, "")) == CommandResult {
      exit_code: 2,
      stdout: "whole: memo.txt\n",
      stderr: "armor: \"out/f\": access is denied\n",
    }
  })
}

test "whatever fails, a file is saved whole or not at all" with scenarios {
  with_tool(() => check_all_or_nothing("decode --into docs/out", input: memo_block))
}

test "two runs that save under one name act as if one ran after the other" with scenarios {
  other = each(copy memo_block, forged_heading("memo.txt", 2, "ha") + forged(1, "ha"))
  with_tool(() => {
    check_concurrent(
      "decode --into out",
      "decode --into out",
      first_input: memo_block,
      second_input: other,
    )
  })
}

fn joined(lines: [Str]) -> Text { lines.join("\n") + "\n" }

// Returns lines of 10 bytes, so four make a section.
fn numbered_lines(word: Str, digits: Int, count: Int) -> Text {
  List.filled_by(count, i => "{word} {i.zero_pad(digits)}\n").join("")
}

test "just the listed sections are resent, in order and once each" with scenarios {
  resent = joined([
    `{0,oNyHIKp00000000097K4IGUW6Zldih597ZNpK6TPjWdsJ7Lvbr,IId}`,
    `{2,oNyHIgTPIoflb30tB0PrigXN830tb3faI6NsHe0tb30w2oTPIoflb30tBtp,jNdi}`,
    `{3,oNyHIgTPIoflb30tc0PrigXN830tb3naI6NsHe0tb34t2oTPIoflb30TbdqHPBJL}`,
    `{6,oNyHIgTPIoflb30ub0PrigXN830tbM4aI6NsHe0tb38u2oTPIoflb30ubtpthCUC}`,
    `{7,oNyHIgTPIoflb30uB0parLXs}`,
  ])

  with_tool(() => {
    write_file("list.txt", numbered_lines("line", 4, 25))
    expect run_command("encode list.txt --only '6-, 2-3,0, 3, 9-'")
      == CommandResult { stdout: resent }
    expect run_command("encode list.txt --only 8-") == CommandResult {}
  })
}

test "the list in a report fetches the lines that mend its block" with scenarios {
  with_tool(() => {
    write_file("f", List.filled_by(40_001, i => u8(i % 251)))
    lines = run_command("encode f").stdout.lines()
    arrived = joined(lines[..1] + lines[2..799] + lines[803..1001])
    list = "1, 799-802, 1001"
    expect decode_text(arrived) == damaged("f: missing sections {list}")

    resent = run_command("encode f --only '{list}'").stdout
    expect resent == joined(lines[1..2] + lines[799..803] + lines[1001..])
    expect decode_text(arrived + resent) == CommandResult { stdout: "whole: f\n" }
  })
}

test "a bad list is refused before anything is printed" with scenarios {
  with_tool(() => {
    for (list, complaint) in [
      ("", "takes numbers and ranges between commas, such as 0, 3-4, 7-"),
      ("0, 2-1", "has a range that runs backward"),
      ("1, 3-4", "has a number past the last section, which is 3"),
    ] {
      expect run_command("encode docs/memo.txt --only '{list}'")
        == CommandResult { exit_code: 2, stderr: "armor: --only {complaint}\n" }
    }
  })
}

test "a block with only spare lines is reported, and they aren't taken for sections"
    with scenarios {
  with_tool(() => {
    expect decode_text(`{s1,prqLmxWt26,H1FKOTQ38fhvB092KUTdP9jEfGab8PpGTHUUQM7VXnoOfrW1Ra0uW}`)
      == damaged("block 8ba1caa2: missing section 0, and any after 0")
  })
}

const note = """
  Meet at the north gate at nine.
  Bring the blue folder and both keys.
  The code is 4417.
  Don't be late.

  """

// Its block, under the name note.txt and with two spare lines.
const note_lines: List<Text> = [
  `{0,nyww4wh000000000kPLN9Lt4t4DZdSUX9gktZoXSJ6fsJ7LvqGU8ql}`,
  `{1,nyww4vVNHGdlhGdlJ6LN86XSjODp86JLJ6flhGdlIoNsHexadO9PIojlJ6LCD,CB}`,
  `{2,nyww4wflhoTVHe1oIwTnHG8lhgXn869SJ6lliwFXjuxaF6LN86BSH6fliGBos,Fs}`,
  `{3,nyww4u0vB34WAlP4IwxOJ21mHe1rhGDNAlQDCsIO}`,
  `{s1,nyww4xWt26,H1FKOTQ38fhvB092KUTdP9jEfGab8PpGTHUUQM7VXnoOfrW2bt31j}`,
  `{s2,nyww4U?lX?uQMY7aJPtgXTGUaBIw0LKSc,Wf8,U7ebr4?5J4PUaOYeCfGf0duZkI}`,
  `{0,nyww4wh000000000kPLN9Lt4t4DZdSUX9gktZoXSJ6fsJ7LvqGU8ql}`,
]

test "spare lines follow the sections, and then the heading comes again" with scenarios {
  with_tool(() => {
    write_file("note.txt", note)
    expect run_command("encode note.txt --spare 2") == CommandResult { stdout: joined(note_lines) }
  })
}

test "each group has its own spare lines, which don't depend on how many there are" with scenarios {
  with_tool(() => {
    write_file("rows.txt", numbered_lines("row", 5, 815))
    lines = run_command("encode rows.txt --spare 50").stdout.lines()
    expect lines[201] == `{s1,CQjJkxYoalw5LHDJhFgcXmpBLhgfGkJFMshq3hg5NbgoFhYoalw5LHE585fv,cmB}`
    expect lines[202] == `{s2,CQjJkxYoalw5LEb3PVgcXmpBLhfU0u5FMshq3hg5btZgFhYoalw5LEbCv5Fd2L4s}`
    expect lines[256] == `{s201,CQjJkwbS2pJaeq8dbR9MAtq7enqm42?ehuzaLvPapOacvPAeV0lb30Xs,pUm75UW}`
  })
}

test "the groups end after each 200 sections, and an empty file has none" with scenarios {
  with_tool(() => {
    for size in [0, 1, 8000, 8001, 32_000, 32_001] {
      write_file("f", List.filled(size, u8(1)))
      plain = run_command("encode f").stdout.lines()
      var expected: List<Text> = [plain[0]]
      for i, sections in plain[1..].chunks(200).list() {
        expected += sections.map(line => "{line}")
          + ["\{s{200 * i + 1}", "\{s{200 * i + 2}", copy plain[0]]
      }

      printed = run_command("encode f --spare 2").stdout.lines()
      expect printed.map(line => "{if line.starts_with("\{s") { line.cut(',').0 } else { line }}")
        == expected
    }
  })
}

test "a bad number of spare lines is refused, and so are both options together" with scenarios {
  with_tool(() => {
    for options in ["0", "51", "-1", "two", "''", "", "2 --only 1"] {
      result = run_command("encode docs/memo.txt --spare {options}")
      expect result.exit_code == 2 and result.stdout == "" and result.stderr.contains("--spare")
    }
  })
}

test "lost sections are rebuilt from spare lines that were cut and quoted" with scenarios {
  with_tool(() => {
    quoted = quote(fold(joined(note_lines[2..3] + note_lines[4..]), 30), "> > ")
    expect decode_text("Ann wrote:\n{quoted}Did it arrive?\n")
      == CommandResult { stdout: "whole: note.txt: rebuilt sections 1, 3\n" }
    expect read_file("out/note.txt") == note
  })
}

test "spare lines from different sendings and messages work together" with scenarios {
  with_tool(() => {
    write_file("note.txt", "My own note.\n")
    write_file("first.eml", joined([note_lines[0], note_lines[4], note_lines[0]]))
    write_file("second.eml", joined([
      `Two more:`,
      `Bo> {s50,nyww4ZPYrq0qjbjsTey?YibbwFAse0S21AfWhIL6XXf,4WUPCssih1lWLuGVEvsY}`,
      `Bo> {s17,nyww4UJ8CtoojyXEWkcLnTp,Eqqt8BCQApWz8,I23X3WCE9FnQ5uabSzm6,Wx?2F}`,
    ]))

    expect run_command("decode first.eml second.eml") == CommandResult {
      stdout: "whole: note.txt: saved as 13b6ad93-note.txt: rebuilt sections 1-3\n",
    }

    expect read_file("13b6ad93-note.txt") == note and read_file("note.txt") == "My own note.\n"
  })
}

test "a group with too few spare lines is listed, though one of them comes twice" with scenarios {
  with_tool(() => {
    write_file("rows.txt", numbered_lines("row", 5, 815))
    lines = run_command("encode rows.txt --spare 2").stdout.lines()
    lost = ["\{7", "\{200", "\{201", "\{203", "\{s202"]
    arrived = lines[1..].filter(line => not lost.any(start => line.starts_with("{start},")))
    expect decode_text(joined([lines[0]] + arrived + [lines[208]]))
      == damaged("rows.txt: missing sections 201, 203")
    expect lines[208].starts_with("\{s201,") and read_file("out/rows.txt") is none
  })
}

test "false spare lines spoil nothing, and true ones need a heading" with scenarios {
  message = joined([
    `{0,tPNLzgh000000000kPLN9Lt4t4DZdSUX9gktZo4sJ7LvUyD7Bt}`,
    `{1,tPNLzfVNHGdlhGdlJ6LN86XSjODp86JLJ6flhGdlIoNsHexadO9PIojlJ6M9ZTYM}`,
    `{3,tPNLze0vB34WAlP4IwxOJ21mHe1rhGDNAlQlBbuX}`,
    `{0,tPNLzgh000000000kPLN9Lt4t4DZdSUX9gktZo4sJ7LvUyD7Bt}`,
    `{s1,tPNLzGLxk7Lxk7Lxk7Lxk7Lxk7Lxk7Lxk7Lxk7Lxk7Lxk7Lxk7Lxk7Lxk7M3C0AL}`,
    `{s1,4sC1ROLxk7Lxk7Lxk7Lxk7Lxk7Lxk7Lxk7Lxk7Lxk7Lxk7Lxk7Lxk7Lxk7mWeXsQ}`,
    `{s2,4sC1ROBpIW9vGbH8y0}`,
    `{s201,4sC1RONXkGNXkGNXkGNXkGNXkGNXkGNXkGNXkGNXkGNXkGNXkGNXkGNXkGnao4aR}`,
    `{0,4sC1Roh000000000kPLN9Lt4t4DZdSUX9gktZo8sJ7LvkBxCCd}`,
    `{1,4sC1RnVNHGdlhGdlJ6LN86XSjODp86JLJ6flhGdlIoNsHexadO9PIojlJ6mZl8kP}`,
    `{2,4sC1RoflhoTVHe1oIwTnHG8lhgXn869SJ6lliwFXjuxaF6LN86BSH6fliGcfK84a}`,
    `{3,4sC1Rm0vB34WAlP4IwxOJ21mHe1rhGDNAlqE3keq}`,
    `{0,4sC1Roh000000000kPLN9Lt4t4DZdSUX9gktZo8sJ7LvkBxCCd}`,
    `{s1,prqLmxWt26,H1FKOTQ38fhvB092KUTdP9jEfGab8PpGTHUUQM7VXnoOfrW1Ra0uW}`,
    `{s2,prqLmU?lX?uQMY7aJPtgXTGUaBIw0LKSc,Wf8,U7ebr4?5J4PUaOYeCfGf3T8,Rt}`,
    `{2,rLi1cgflhoTVHe1oIwTnHG8lhgXn869SJ6lliwFXjuxaF6LN86BSH6fliGBznQcK}`,
    `{3,rLi1ce0vB34WAlP4IwxOJ21mHe1rhGDNAlPVKYeb}`,
    `{s1,rLi1chWt26,H1FKOTQ38fhvB092KUTdP9jEfGab8PpGTHUUQM7VXnoOfrW2gygiR}`,
    `{s2,rLi1cE?lX?uQMY7aJPtgXTGUaBIw0LKSc,Wf8,U7ebr4?5J4PUaOYeCfGf0axp5q}`,
  ])

  with_tool(() => {
    expect decode_text(message) == CommandResult {
      exit_code: 1,
      stdout: joined([
        "damaged: a.txt: missing section 2",
        "whole: b.txt",
        "damaged: block 8ba1caa2: missing section 0, and any after 0",
        "damaged: block 398116b2: missing sections 0, 1, and any after 3",
      ]),
    }

    expect read_file("out/a.txt") is none and read_file("out/b.txt") == note
  })
}

test "a chosen name takes the place of a file's own" with scenarios {
  with_tool(() => {
    write_file("draft7.tmp", note)
    expect run_command("encode draft7.tmp --name 'café plan.txt'", input: "not this\n")
      == CommandResult {
        stdout: joined([
          `{0,4owAwoh000000000kPLN9Lt4t4DZdSUX9gktZoBLHrcP871rhgxsJ7Lv4u8GP0}`,
          `{1,4owAwnVNHGdlhGdlJ6LN86XSjODp86JLJ6flhGdlIoNsHexadO9PIojlJ6l35Jv7}`,
          `{2,4owAwoflhoTVHe1oIwTnHG8lhgXn869SJ6lliwFXjuxaF6LN86BSH6fliGbqyJsn}`,
          `{3,4owAwm0vB34WAlP4IwxOJ21mHe1rhGDNAlppCMXq}`,
        ]),
      }
  })
}

// Returns the one line that an empty file has, if its heading has exactly this name.
fn empty_block(name: [u8]) -> CommandResult {
  heading = Heading { size: 0, digest: digest_of(sha256.Sha256.new()), name }
  CommandResult { stdout: forged(0, heading.payload(), u32(heading.block_id())) }
}

test "a chosen name is used as given, and cut to 255 bytes" with scenarios {
  file = each("f", "-")
  with_tool(() => {
    write_file("f", "")
    for name in ["-", "-x", "--spare", "..", " a\\b:\n", "a".repeat(255), "é".repeat(128)] {
      expect run_command("encode {file} --name '{name}'")
        == empty_block(name.bytes.first_items(255))
    }
  })
}

test "a name that's empty or has a slash is refused, even past the cut" with scenarios {
  file = each("docs/memo.txt", "-")
  with_tool(() => {
    for name in ["", "/", "docs/memo.txt", "a".repeat(255) + "/"] {
      result = run_command("encode {file} --name '{name}'", input: note)
      expect result.exit_code == 2 and result.stdout == ""
      expect result.stderr.contains("--name can't be empty or have a /")
    }
  })
}

test "piped bytes are encoded under the chosen name, and a file of that name is left alone"
    with scenarios {
  with_tool(() => {
    write_file("note.txt", "My own note.\n")
    expect run_command("encode - --name note.txt", input: note)
      == CommandResult { stdout: joined(note_lines[..4]) }
    expect run_command("encode - --name note.txt --spare 2", input: note)
      == CommandResult { stdout: joined(note_lines) }
    expect run_command("encode - --only '3-, 0' --name note.txt", input: note)
      == CommandResult { stdout: joined([note_lines[0], note_lines[3]]) }
    expect read_file("note.txt") == "My own note.\n"
    expect file_paths() == ["docs/memo.txt", "note.txt"]
  })
}

// Lists every file on the machine. The fake disk remembers removed ones, under keys with a NUL.
fn file_paths() -> List<Text> {
  main_host().edit_disk(disk => disk.files.keys()).filter(key => not key.has(0)).sorted()
}

test "piped bytes are named stdin, and may be anything or nothing" with scenarios {
  with_tool(() => {
    input = "a\u{0}b\r\n\u{1a}\u{4}café \{1,x}\n\nno line break at the end"
    expect run_command("encode -", input) == CommandResult {
      stdout: joined([
        `{0,61XbFet000000000t3T0vCMtW3wYroaNDxrbkGBvH6Ns4cUCV0}`,
        `{1,61XbFg40hlva6lDMhgI3qe1YbeTxKdpaIozlI6NsHe1mjoFLiu1LJ21vi6GcW0TR}`,
        `{2,61XbFe1NIodaI48n}`,
      ]),
    }

    expect run_command("encode - --name empty --spare 3") == CommandResult {
      stdout: joined([`{0,J0PHld0000000000xY34dPMz71ei,?E8og,X96FRj7DXse4n4d}`]),
    }
  })
}

test "a pipe gives the same lines and refusals as a file, which may be called -" with scenarios {
  var rng = random.new(1)
  contents = List.filled_by(each(0, 1, 40, 8001, 32_000, 65_537), _ => u8(rng.below(256)))
  with_tool(() => {
    write_file("-", contents)
    for options in [
      "", "--spare 2", "--spare 51", "--only 0,2-", "--only 201", "--only 2-1",
      "--spare 1 --only 0",
    ] {
      expect run_command("encode - --name - {options}", input: contents)
        == run_command("encode ./- {options}", input: "not this")
    }
  })
}

test "a list that goes past the end of a pipe is refused before anything is printed"
    with scenarios {
  with_tool(() => {
    expect run_command("encode - --only '0, 4'", input: note) == CommandResult {
      exit_code: 2,
      stderr: "armor: --only has a number past the last section, which is 3\n",
    }
  })
}

test "nothing is printed or left behind if piped bytes fill the disk" with scenarios {
  with_tool(() => {
    main_host().edit_disk(disk => { disk.free_bytes = 50 })
    result = run_command("encode -", input: note)
    expect result.exit_code == 2 and result.stdout == ""
    expect result.stderr.ends_with("the disk is full\n")
    expect file_paths() == ["docs/memo.txt"]
  })
}

test "pipes that are open at once stay apart, and a kill leaves no file behind" with scenarios {
  with_tool(() => {
    runs = List.filled_by(3, _ => start_command("encode - --name note.txt"))
    inputs: List<Text> = [memo, note, "a secret that never ends"]
    for i, process in runs { process.type_bytes(inputs[i].bytes[..10]) }
    for process in runs {
      expect process.wait_for_exit(1s) is none and process.stdout() == ""
    }

    for i, process in runs { process.type_bytes(inputs[i].bytes[10..]) }

    runs[2].signal(:kill)
    for process in runs[..2] {
      process.close_input()
      expect process.wait_for_exit(1m) == 0
    }

    expect runs[0].stdout() == run_command("encode docs/memo.txt --name note.txt").stdout
    expect runs[1].stdout() == joined(note_lines[..4])
    expect file_paths() == ["docs/memo.txt"]
  })
}

// The message has the block of numbers.txt, which is the output of `seq 100`.
fn expect_numbers_from(message: Str) {
  expect decode_text(message) == CommandResult { stdout: "whole: numbers.txt\n" }
  expect read_file("out/numbers.txt") == List.filled_by(100, i => "{i + 1}\n").join("")
}

test "lines may be quoted, cut, given a time and rewrapped" with scenarios {
  message = joined([
    `12:03 > {0,97JiBud100000000nZENTWlxxaPjRoDzc5u 12:03`,
    `12oXVIg9NjObsJ7LvT?PrHl} 12:03 > {1,97JiBU4ablpU2MdaBdpw2Mjac0pX2M4t2M4`,
    `12:03 T2M4u2M4U2M4v2M4V2M4w2M5iMn0?} 12:03`,
    `> {2,97JiBUjabElabEnabM0abM4abM8abMbabMd`,
    `12:03 abMfabMhabMjabMlabMnabU1GoBtR} 12:03`,
    `> {3,97JiBtpUbdpUblpUbtpUB0pUBdpUBlpUBtp`,
    `12:03 Uc0pUcdpvb0pvbdpvblpvbtqMzDS4} 12:03`,
    `> {4,97JiBUdv2MdV2Mdw2MdW2Mdx2MdX2Mft2Mf`,
    `12:03 T2Mfu2MfU2Mfv2MfV2Mfw2MgZhoPH} 12:03`,
    `> {5,97JiBUjaBElaBEnaBM0aBM4aBM8aBMbaBMd`,
    `12:03 aBMfaBMhaBMjaBMlaBMnaBU1IVSsV} 12:03`,
    `> {6,97JiBtpWbdpWblpWbtpWB0pWBdpWBlpWBtp`,
    `12:03 Wc0pWcdpxb0pxbdpxblpxbtpAl5fn} 12:03 >`,
    `{7,97JiBUlv2MlV2Mlw2MlW2Mlx2MlX2Mnt2Mn 12:03`,
    `T2Mnu2MnU2Mnv2MnV2Mnw2MN30Ocl} 12:03 > {8,97JiBUjacElacEnabE0t2q2VaIf}`,
  ])

  with_tool(() => expect_numbers_from(message))
}

test "lines whose date and time were rewrapped may be quoted" with scenarios {
  message = joined([
    `> 2027-01-06 12:03:44 {0,97JiBud100000000nZENTWlxxaPjRoDzc5u12`,
    `> 2027-01-06 12:03:44 oXVIg9NjObsJ7LvT?PrHl} 2027-01-06`,
    `> 12:03:44 {1,97JiBU4ablpU2MdaBdpw2Mjac0pX2M4t2M4T2 2027-01-06`,
    `> 12:03:44 M4u2M4U2M4v2M4V2M4w2M5iMn0?} 2027-01-06 12:03:44`,
    `> {2,97JiBUjabElabEnabM0abM4abM8abMbabMdab 2027-01-06`,
    `> 12:03:44 MfabMhabMjabMlabMnabU1GoBtR} 2027-01-06 12:03:44`,
    `> {3,97JiBtpUbdpUblpUbtpUB0pUBdpUBlpUBtpUc 2027-01-06`,
    `> 12:03:44 0pUcdpvb0pvbdpvblpvbtqMzDS4} 2027-01-06 12:03:44`,
    `> {4,97JiBUdv2MdV2Mdw2MdW2Mdx2MdX2Mft2MfT2 2027-01-06`,
    `> 12:03:44 Mfu2MfU2Mfv2MfV2Mfw2MgZhoPH} 2027-01-06 12:03:44`,
    `> {5,97JiBUjaBElaBEnaBM0aBM4aBM8aBMbaBMdaB 2027-01-06`,
    `> 12:03:44 MfaBMhaBMjaBMlaBMnaBU1IVSsV} 2027-01-06 12:03:44`,
    `> {6,97JiBtpWbdpWblpWbtpWB0pWBdpWBlpWBtpWc 2027-01-06`,
    `> 12:03:44 0pWcdpxb0pxbdpxblpxbtpAl5fn} 2027-01-06 12:03:44`,
    `> {7,97JiBUlv2MlV2Mlw2MlW2Mlx2MlX2Mnt2MnT2 2027-01-06`,
    `> 12:03:44 Mnu2MnU2Mnv2MnV2Mnw2MN30Ocl} 2027-01-06 12:03:44`,
    `> {8,97JiBUjacElacEnabE0t2q2VaIf}`,
  ])

  with_tool(() => expect_numbers_from(message))
}

test "lines whose name was rewrapped may be quoted with a closing brace" with scenarios {
  message = joined([
    `} Ann Lee> {0,97JiBud100000000nZENTWlxxaPjRoDzc5u12 Ann Lee>`,
    `} oXVIg9NjObsJ7LvT?PrHl} Ann Lee> {1,97JiBU4ablpU2MdaBdpw2Mjac0pX2M4t2M4T2`,
    `} Ann Lee> M4u2M4U2M4v2M4V2M4w2M5iMn0?} Ann Lee>`,
    `} {2,97JiBUjabElabEnabM0abM4abM8abMbabMdab Ann`,
    `} Lee> MfabMhabMjabMlabMnabU1GoBtR} Ann Lee>`,
    `} {3,97JiBtpUbdpUblpUbtpUB0pUBdpUBlpUBtpUc Ann`,
    `} Lee> 0pUcdpvb0pvbdpvblpvbtqMzDS4} Ann Lee>`,
    `} {4,97JiBUdv2MdV2Mdw2MdW2Mdx2MdX2Mft2MfT2 Ann`,
    `} Lee> Mfu2MfU2Mfv2MfV2Mfw2MgZhoPH} Ann Lee>`,
    `} {5,97JiBUjaBElaBEnaBM0aBM4aBM8aBMbaBMdaB Ann`,
    `} Lee> MfaBMhaBMjaBMlaBMnaBU1IVSsV} Ann Lee>`,
    `} {6,97JiBtpWbdpWblpWbtpWB0pWBdpWBlpWBtpWc Ann`,
    `} Lee> 0pWcdpxb0pxbdpxblpxbtpAl5fn} Ann Lee>`,
    `} {7,97JiBUlv2MlV2Mlw2MlW2Mlx2MlX2Mnt2MnT2 Ann Lee>`,
    `} Mnu2MnU2Mnv2MnV2Mnw2MN30Ocl} Ann Lee> {8,97JiBUjacElacEnabE0t2q2VaIf}`,
  ])

  with_tool(() => expect_numbers_from(message))
}

test "sections that are lost from lines quoted with a closing brace are listed" with scenarios {
  message = joined([
    `} Ann Lee> {0,97JiBud100000000nZENTWlxxaPjRoDzc5u12 Ann Lee>`,
    `} oXVIg9NjObsJ7LvT?PrHl} Ann Lee> {1,97JiBU4ablpU2MdaBdpw2Mjac0pX2M4t2M4T2`,
    `} Ann Lee> M4u2M4U2M4v2M4V2M4w2M5iMn0?} Ann Lee>`,
    `} {2,97JiBUjabElabEnabM0abM4abM8abMbabMdab Ann`,
    `} Lee> MfabMhabMjabMlabMnabU1GoBtR} Ann Lee>`,
    `} {5,97JiBUjaBElaBEnaBM0aBM4aBM8aBMbaBMdaB Ann`,
    `} Lee> MfaBMhaBMjaBMlaBMnaBU1IVSsV} Ann Lee>`,
    `} {6,97JiBtpWbdpWblpWbtpWB0pWBdpWBlpWBtpWc Ann`,
    `} Lee> 0pWcdpxb0pxbdpxblpxbtpAl5fn} Ann Lee>`,
    `} {7,97JiBUlv2MlV2Mlw2MlW2Mlx2MlX2Mnt2MnT2 Ann Lee>`,
    `} Mnu2MnU2Mnv2MnV2Mnw2MN30Ocl} Ann Lee> {8,97JiBUjacElacEnabE0t2q2VaIf}`,
  ])

  with_tool(() => {
    expect decode_text(message) == damaged("numbers.txt: missing sections 3-4")
    expect read_file("out/numbers.txt") is none
  })
}

// These are the lines of that block.
const numbers_lines: List<Text> = [
  `{0,97JiBud100000000nZENTWlxxaPjRoDzc5u12oXVIg9NjObsJ7LvT?PrHl}`,
  `{1,97JiBU4ablpU2MdaBdpw2Mjac0pX2M4t2M4T2M4u2M4U2M4v2M4V2M4w2M5iMn0?}`,
  `{2,97JiBUjabElabEnabM0abM4abM8abMbabMdabMfabMhabMjabMlabMnabU1GoBtR}`,
  `{3,97JiBtpUbdpUblpUbtpUB0pUBdpUBlpUBtpUc0pUcdpvb0pvbdpvblpvbtqMzDS4}`,
  `{4,97JiBUdv2MdV2Mdw2MdW2Mdx2MdX2Mft2MfT2Mfu2MfU2Mfv2MfV2Mfw2MgZhoPH}`,
  `{5,97JiBUjaBElaBEnaBM0aBM4aBM8aBMbaBMdaBMfaBMhaBMjaBMlaBMnaBU1IVSsV}`,
  `{6,97JiBtpWbdpWblpWbtpWB0pWBdpWBlpWBtpWc0pWcdpxb0pxbdpxblpxbtpAl5fn}`,
  `{7,97JiBUlv2MlV2Mlw2MlW2Mlx2MlX2Mnt2MnT2Mnu2MnU2Mnv2MnV2Mnw2MN30Ocl}`,
  `{8,97JiBUjacElacEnabE0t2q2VaIf}`,
]

test "a signed reply or a long sentence is dropped from a line that was quoted and cut"
    with scenarios {
  reply = each(
    "What is this?\nBob",
    "I could not open this one on my laptop yesterday, so could you please send it to me once more",
  )
  lines = fold(quote(joined(numbers_lines), "> "), 60).lines()
  with_tool(() => expect_numbers_from(joined(lines[..3] + [reply] + lines[3..])))
}

test "a reply doesn't stand in for the piece of a line that's lost" with scenarios {
  reply = "\nWhat is this?\n\nThanks,\nBob\n"
  lines = fold(joined(numbers_lines), 60).lines()
  message = joined(lines[..5] + [reply] + lines[5..11] + [reply] + lines[12..])
  with_tool(() => {
    expect decode_text(message) == damaged("numbers.txt: missing section 5")
    expect read_file("out/numbers.txt") is none
  })
}
