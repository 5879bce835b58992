// Encoding standard input.
import random
import server/scenarios {
  CommandResult, main_host, read_file, run_command, start_command, write_file,
}
import /src/main { file_paths, with_tool }
import ./samples { joined, memo, note, note_lines }

test "piped bytes are named stdin, and may be anything or nothing" with scenarios {
  with_tool(() => {
    input = "a\u{0}b\r\n\u{1a}\u{4}café \{1,x}\n\nno line break at the end"
    expect run_command("encode -", input) == CommandResult {
      stdout: joined([
        `{0,61XbFet000000000t3T0vCMtW3wYroaNDxrbkGBvH6Ns4cUCV0}`,
        `{1,61XbFg40hlva6lDMhgI3qe1YbeTxKdpaIozlI6NsHe1mjoFLiu1LJ21vi6GcW0TR}`,
        `{2,61XbFe1NIodaI48n}`,
      ]),
    }

    expect run_command("encode - --name empty --spare 3") == CommandResult {
      stdout: joined([`{0,J0PHld0000000000xY34dPMz71ei,?E8og,X96FRj7DXse4n4d}`]),
    }
  })
}

test "piped bytes are encoded under the chosen name, and a file of that name is left alone"
    with scenarios {
  with_tool(() => {
    write_file("note.txt", "My own note.\n")
    expect run_command("encode - --name note.txt", input: note)
      == CommandResult { stdout: joined(note_lines[..4]) }
    expect run_command("encode - --name note.txt --spare 2", input: note)
      == CommandResult { stdout: joined(note_lines) }
    expect run_command("encode - --only '3-, 0' --name note.txt", input: note)
      == CommandResult { stdout: joined([note_lines[0], note_lines[3]]) }
    expect read_file("note.txt") == "My own note.\n"
    expect file_paths() == ["docs/memo.txt", "note.txt"]
  })
}

test "a pipe gives the same lines and refusals as a file, which may be called -" with scenarios {
  var rng = random.new(1)
  contents = List.filled_by(each(0, 1, 40, 8001, 32_000, 65_537), _ => u8(rng.below(256)))
  with_tool(() => {
    write_file("-", contents)
    for options in [
      "", "--spare 2", "--spare 51", "--only 0,2-", "--only 201", "--only 2-1",
      "--spare 1 --only 0",
    ] {
      expect run_command("encode - --name - {options}", input: contents)
        == run_command("encode ./- {options}", input: "not this")
    }
  })
}

test "a list that goes past the end of a pipe is refused before anything is printed"
    with scenarios {
  with_tool(() => {
    expect run_command("encode - --only '0, 4'", input: note) == CommandResult {
      exit_code: 2,
      stderr: "armor: --only has a number past the last section, which is 3\n",
    }
  })
}

test "nothing is printed or left behind if piped bytes fill the disk" with scenarios {
  with_tool(() => {
    main_host().edit_disk(disk => { disk.free_bytes = 50 })
    result = run_command("encode -", input: note)
    expect result.exit_code == 2 and result.stdout == ""
    expect result.stderr.ends_with("the disk is full\n")
    expect file_paths() == ["docs/memo.txt"]
  })
}

test "pipes that are open at once stay apart, and a kill leaves no file behind" with scenarios {
  with_tool(() => {
    runs = List.filled_by(3, _ => start_command("encode - --name note.txt"))
    inputs: List<Text> = [memo, note, "a secret that never ends"]
    for i, process in runs { process.type_bytes(inputs[i].bytes[..10]) }
    for process in runs {
      expect process.wait_for_exit(1s) is none and process.stdout() == ""
    }

    for i, process in runs { process.type_bytes(inputs[i].bytes[10..]) }

    runs[2].signal(:kill)
    for process in runs[..2] {
      process.close_input()
      expect process.wait_for_exit(1m) == 0
    }

    expect runs[0].stdout() == run_command("encode docs/memo.txt --name note.txt").stdout
    expect runs[1].stdout() == joined(note_lines[..4])
    expect file_paths() == ["docs/memo.txt"]
  })
}
