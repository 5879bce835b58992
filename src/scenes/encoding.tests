// Encoding a file, under its own name or a chosen one.
import sha256
import server/scenarios { CommandResult, run_command, start_command, write_file }
import /src/heading { Heading, digest_of }
import /src/main { with_tool }
import /src/section { forged }
import ./samples { joined, memo_block, note }

// Returns the one line that an empty file has, if its heading has exactly this name.
fn empty_block(name: [u8]) -> CommandResult {
  heading = Heading { size: 0, digest: digest_of(sha256.Sha256.new()), name }
  CommandResult { stdout: forged(0, heading.payload(), u32(heading.block_id())) }
}

test "a file is encoded under its name, without its folder" with scenarios {
  with_tool(() => {
    expect run_command("encode docs/memo.txt") == CommandResult { stdout: memo_block }
  })
}

test "there's a heading, and then a line for each 40 bytes" with scenarios {
  with_tool(() => {
    for (size, lines) in [(0, 1), (1, 2), (40, 2), (41, 3), (32_000, 801), (32_001, 802)] {
      write_file("zeros", List.filled(size, u8(0)))
      block = run_command("encode zeros").stdout.lines()
      expect block.size == lines
      for number, line in block { expect line.starts_with("\{{number},") }
    }
  })
}

test "what can't be encoded is reported" with scenarios {
  with_tool(() => {
    expect run_command("encode x")
      == CommandResult { exit_code: 2, stderr: "armor: \"x\": no such file or folder\n" }
    expect run_command("encode docs")
      == CommandResult { exit_code: 2, stderr: "armor: \"docs\": it's a folder\n" }
    expect run_command("encode").exit_code == 2
    expect run_command("--help").stdout.contains("usage")
  })
}

test "a reader that goes away ends the tool with 141" with scenarios {
  with_tool(() => {
    process = start_command("encode docs/memo.txt")
    process.close_output()
    expect process.wait_for_exit(1m) == 141
  })
}

test "a chosen name takes the place of a file's own" with scenarios {
  with_tool(() => {
    write_file("draft7.tmp", note)
    expect run_command("encode draft7.tmp --name 'café plan.txt'", input: "not this\n")
      == CommandResult {
        stdout: joined([
          `{0,4owAwoh000000000kPLN9Lt4t4DZdSUX9gktZoBLHrcP871rhgxsJ7Lv4u8GP0}`,
          `{1,4owAwnVNHGdlhGdlJ6LN86XSjODp86JLJ6flhGdlIoNsHexadO9PIojlJ6l35Jv7}`,
          `{2,4owAwoflhoTVHe1oIwTnHG8lhgXn869SJ6lliwFXjuxaF6LN86BSH6fliGbqyJsn}`,
          `{3,4owAwm0vB34WAlP4IwxOJ21mHe1rhGDNAlppCMXq}`,
        ]),
      }
  })
}

test "a chosen name is used as given, and cut to 255 bytes" with scenarios {
  file = each("f", "-")
  with_tool(() => {
    write_file("f", "")
    for name in ["-", "-x", "--spare", "..", " a\\b:\n", "a".repeat(255), "é".repeat(128)] {
      expect run_command("encode {file} --name '{name}'")
        == empty_block(name.bytes.first_items(255))
    }
  })
}

test "a name that's empty or has a slash is refused, even past the cut" with scenarios {
  file = each("docs/memo.txt", "-")
  with_tool(() => {
    for name in ["", "/", "docs/memo.txt", "a".repeat(255) + "/"] {
      result = run_command("encode {file} --name '{name}'", input: note)
      expect result.exit_code == 2 and result.stdout == ""
      expect result.stderr.contains("--name can't be empty or have a /")
    }
  })
}
