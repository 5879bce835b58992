// These tests run the real main on a simulated machine.
import server/scenarios { CommandResult, read_file, run_command, start_command, write_file }

const note =
  "Meet me by the old clock at noon, and bring the blue umbrella. Tell nobody, not even Bo.\n"

// This was worked out from the format's description, with Python's hashlib, zlib and base64.
const note_lines: List<Text> = [
  `{0,?J,EBVn000000000C7bCzAzrwJfcNNiMEr9TyoXSJ6fsJ7LvCPo88t}`,
  `{1,?J,EBvVNHGdlIgflhOnlJ6LN86ZrH21MI6ZMiu1LJ21sIwZsA21LIodlhO8i21dq}`,
  `{2,?J,EBwNsHu1vi6flhoTVHe1VIg9uHgTrhexlF6FrI21sIw9SH7nr86XSJ23a0dIR}`,
  `{3,?J,EBwFwHgxldozs2lFhH4t}`,
]

const note_block = note_lines.join("\n") + "\n"

fn with_tool(scene: fn()) {
  scenarios.run(main, autostart: false, files: [("docs/note.txt", note)], scene)
}

test "a file is encoded under its name, without its folder" with scenarios {
  with_tool(() => {
    expect run_command("encode docs/note.txt") == CommandResult { stdout: note_block }
  })
}

test "there's a heading, and then a line for each 40 bytes" with scenarios {
  with_tool(() => {
    for (size, lines) in [(0, 1), (1, 2), (40, 2), (41, 3), (32_000, 801), (32_001, 802)] {
      write_file("zeros", List.filled(size, u8(0)))
      block = run_command("encode zeros").stdout.lines()
      expect block.size == lines
      for number, line in block { expect line.starts_with("\{{number},") }
    }
  })
}

test "what can't be encoded is reported" with scenarios {
  with_tool(() => {
    expect run_command("encode x")
      == CommandResult { exit_code: 2, stderr: "armor: \"x\": no such file or folder\n" }
    expect run_command("encode docs")
      == CommandResult { exit_code: 2, stderr: "armor: \"docs\": it's a folder\n" }
    expect run_command("encode").exit_code == 2
    expect run_command("--help").stdout.contains("usage")
  })
}

test "a reader that goes away ends the tool with 141" with scenarios {
  with_tool(() => {
    process = start_command("encode docs/note.txt")
    process.close_output()
    expect process.wait_for_exit(1m) == 141
  })
}

fn decode_text(text: Str) -> CommandResult { run_command("decode --into out", input: text) }

fn damaged(line: Str) -> CommandResult {
  CommandResult { exit_code: 1, stdout: "damaged: {line}\n" }
}

test "a file is recovered from a reply" with scenarios {
  with_tool(() => {
    quoted = note_lines.map(line => "> {line.first_bytes(15)}\n> {line.last_bytes(line.size - 15)}")
    expect decode_text("Ann wrote:\n> Here it is.\n{quoted.join("\n\nReally?\n")}\nThanks!")
      == CommandResult { stdout: "whole: note.txt\n" }
    expect read_file("out/note.txt") == note
  })
}

test "a block may be spread over several messages, and goes in the current folder" with scenarios {
  with_tool(() => {
    write_file("first", note_lines[2..].join("\n"))
    write_file("last", note_lines[1])
    expect run_command("decode first - last", input: note_lines[0])
      == CommandResult { stdout: "whole: note.txt\n" }
    expect read_file("note.txt") == note
  })
}

test "missing sections are listed, and no file is written" with scenarios {
  with_tool(() => {
    for (kept, report) in [
      ("012", "note.txt: missing section 3"),
      ("02", "note.txt: missing sections 1, 3"),
      ("0", "note.txt: missing sections 1-3"),
      ("123", "block 3793dffd: missing section 0, and any after 3"),
      ("2", "block 3793dffd: missing sections 0, 1, and any after 2"),
    ] {
      text = kept.bytes.map(digit => note_lines[digit - '0']).join("\n")
      expect decode_text(text) == damaged(report)
      expect read_file("out/note.txt") is none
    }
  })
}

test "text with no block, and a message that can't be read" with scenarios {
  with_tool(() => {
    expect decode_text("Hello \{there}.")
      == CommandResult { exit_code: 1, stderr: "armor: no block was found\n" }
    expect run_command("decode x")
      == CommandResult { exit_code: 2, stderr: "armor: \"x\": no such file or folder\n" }
  })
}

test "a file that's there is never replaced, and the same one isn't saved twice" with scenarios {
  with_tool(() => {
    write_file("out/note.txt", note.replace("noon", "five"))
    write_file("out/3793dffd-note.txt/inner", "a folder has the next name")
    for _ in 0..2 {
      expect decode_text(note_block)
        == CommandResult { stdout: "whole: note.txt: saved as 3793dffd-2-note.txt\n" }
    }

    expect read_file("out/note.txt") == note.replace("noon", "five")
    expect read_file("out/3793dffd-2-note.txt") == note
  })
}
