// Where decode saves a file, and what it leaves alone.
import server/scenarios {
  CommandResult, check_all_or_nothing, check_concurrent, main_host, read_file, run_command,
  write_file,
}
import /src/main { decode_text, file_paths, with_tool }
import /src/section { forged }
import ./samples { forged_heading, forty, forty_lines, joined, memo, memo_block }

test "a file that's there is never replaced, and the same one isn't saved twice" with scenarios {
  with_tool(() => {
    write_file("out/memo.txt", memo.replace("noon", "five"))
    write_file("out/7305cca2-memo.txt/inner", "a folder has the next name")
    for _ in 0..2 {
      expect decode_text(memo_block)
        == CommandResult { stdout: "whole: memo.txt: saved as 7305cca2-2-memo.txt\n" }
    }

    expect read_file("out/memo.txt") == memo.replace("noon", "five")
    expect read_file("out/7305cca2-2-memo.txt") == memo
  })
}

test "a name can't lead out of the folder" with scenarios {
  with_tool(() => {
    expect decode_text(forged_heading("../docs/memo.txt", 2, "ha") + forged(1, "ha"))
      == CommandResult { stdout: "whole: _._docs_memo.txt\n" }
    expect read_file("out/_._docs_memo.txt") == "ha" and read_file("docs/memo.txt") == memo
  })
}

test "if one file can't be saved, the blocks before it are still reported" with scenarios {
  with_tool(() => {
    main_host().edit_disk(disk => disk.denied.push("out/f"))
    expect decode_text(memo_block + forged_heading("f", 0, "")) == CommandResult {
      exit_code: 2,
      stdout: "whole: memo.txt\n",
      stderr: "armor: \"out/f\": access is denied\n",
    }
  })
}

test "whatever fails, a file is saved whole or not at all" with scenarios {
  with_tool(() => check_all_or_nothing("decode --into docs/out", input: memo_block))
}

test "two runs that save under one name act as if one ran after the other" with scenarios {
  other = each(copy memo_block, forged_heading("memo.txt", 2, "ha") + forged(1, "ha"))
  with_tool(() => {
    check_concurrent(
      "decode --into out",
      "decode --into out",
      first_input: memo_block,
      second_input: other,
    )
  })
}

test "nothing is saved if one message can't be read" with scenarios {
  with_tool(() => {
    write_file("first.eml", joined(forty_lines))
    expect run_command("decode first.eml absent.eml --into got")
      == CommandResult { exit_code: 2, stderr: "armor: \"absent.eml\": no such file or folder\n" }
    expect file_paths() == ["docs/memo.txt", "first.eml"]
  })
}

test "the same bytes are saved under a new name, but not under one that has them" with scenarios {
  // This block's name would lead out of the folder.
  renamed = joined([
    `{0,O9dKwgz000000000n?INWSJBKPcIIiPf6pPzxmxsAw4yhmXvk7D1fOeV}`,
    `{1,O9dKwE4ablpU2MdaBdpw2Mjac0pX2M4t2M4T2M4u2M4U2M4v2M4V2M4w2M58,5yP}`,
    `{2,O9dKwEjabElabEnabM0abM4abM8abMbabMdabMfabMhabMjabMlabMnabU15YraY}`,
    `{3,O9dKwdpUbdpUblpUbtpUB0pUBdpUBlpUBtpUc0pUcdpvb0QRlRhH}`,
  ])

  with_tool(() => {
    write_file("numbers.txt", forty)
    expect run_command("decode", input: renamed + joined(forty_lines))
      == CommandResult { stdout: "whole: _._a_b.txt\nwhole: numbers.txt\n" }
    expect read_file("_._a_b.txt") == forty and read_file("numbers.txt") == forty
    expect file_paths() == ["_._a_b.txt", "docs/memo.txt", "numbers.txt"]
  })
}
