// These tests run the real main on a simulated machine.
import server/scenarios { CommandResult, run_command, start_command, write_file }

const note =
  "Meet me by the old clock at noon, and bring the blue umbrella. Tell nobody, not even Bo.\n"

// This was worked out from the format's description, with Python's hashlib, zlib and base64.
const note_lines: List<Text> = [
  `{0,?J,EBVn000000000C7bCzAzrwJfcNNiMEr9TyoXSJ6fsJ7LvCPo88t}`,
  `{1,?J,EBvVNHGdlIgflhOnlJ6LN86ZrH21MI6ZMiu1LJ21sIwZsA21LIodlhO8i21dq}`,
  `{2,?J,EBwNsHu1vi6flhoTVHe1VIg9uHgTrhexlF6FrI21sIw9SH7nr86XSJ23a0dIR}`,
  `{3,?J,EBwFwHgxldozs2lFhH4t}`,
]

const note_block = note_lines.join("\n") + "\n"

fn with_tool(scene: fn()) {
  scenarios.run(main, autostart: false, files: [("docs/note.txt", note)], scene)
}

test "a file is encoded under its name, without its folder" with scenarios {
  with_tool(() => {
    expect run_command("encode docs/note.txt") == CommandResult { stdout: note_block }
  })
}

test "there's a heading, and then a line for each 40 bytes" with scenarios {
  with_tool(() => {
    for (size, lines) in [(0, 1), (1, 2), (40, 2), (41, 3), (32_000, 801), (32_001, 802)] {
      write_file("zeros", List.filled(size, u8(0)))
      block = run_command("encode zeros").stdout.lines()
      expect block.size == lines
      for number, line in block { expect line.starts_with("\{{number},") }
    }
  })
}

test "what can't be encoded is reported" with scenarios {
  with_tool(() => {
    expect run_command("encode x")
      == CommandResult { exit_code: 2, stderr: "armor: \"x\": no such file or folder\n" }
    expect run_command("encode docs")
      == CommandResult { exit_code: 2, stderr: "armor: \"docs\": it's a folder\n" }
    expect run_command("encode").exit_code == 2
    expect run_command("--help").stdout.contains("usage")
  })
}

test "a reader that goes away ends the tool with 141" with scenarios {
  with_tool(() => {
    process = start_command("encode docs/note.txt")
    process.close_output()
    expect process.wait_for_exit(1m) == 141
  })
}
