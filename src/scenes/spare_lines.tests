// Printing spare lines with --spare, and mending a block from them.
import server/scenarios { CommandResult, read_file, run_command, write_file }
import /src/mail { fold, quote }
import /src/main { damaged, decode_text, with_tool }
import ./samples { joined, note, note_lines, numbered_lines }

test "spare lines follow the sections, and then the heading comes again" with scenarios {
  with_tool(() => {
    write_file("note.txt", note)
    expect run_command("encode note.txt --spare 2") == CommandResult { stdout: joined(note_lines) }
  })
}

test "each group has its own spare lines, which don't depend on how many there are" with scenarios {
  with_tool(() => {
    write_file("rows.txt", numbered_lines("row", 5, 815))
    lines = run_command("encode rows.txt --spare 50").stdout.lines()
    expect lines[201] == `{s1,CQjJkxYoalw5LHDJhFgcXmpBLhgfGkJFMshq3hg5NbgoFhYoalw5LHE585fv,cmB}`
    expect lines[202] == `{s2,CQjJkxYoalw5LEb3PVgcXmpBLhfU0u5FMshq3hg5btZgFhYoalw5LEbCv5Fd2L4s}`
    expect lines[256] == `{s201,CQjJkwbS2pJaeq8dbR9MAtq7enqm42?ehuzaLvPapOacvPAeV0lb30Xs,pUm75UW}`
  })
}

test "the groups end after each 200 sections, and an empty file has none" with scenarios {
  with_tool(() => {
    for size in [0, 1, 8000, 8001, 32_000, 32_001] {
      write_file("f", List.filled(size, u8(1)))
      plain = run_command("encode f").stdout.lines()
      var expected: List<Text> = [plain[0]]
      for i, sections in plain[1..].chunks(200).list() {
        expected += sections.map(line => "{line}")
          + ["\{s{200 * i + 1}", "\{s{200 * i + 2}", copy plain[0]]
      }

      printed = run_command("encode f --spare 2").stdout.lines()
      expect printed.map(line => "{if line.starts_with("\{s") { line.cut(',').0 } else { line }}")
        == expected
    }
  })
}

test "a bad number of spare lines is refused, and so are both options together" with scenarios {
  with_tool(() => {
    for options in ["0", "51", "-1", "two", "''", "", "2 --only 1"] {
      result = run_command("encode docs/memo.txt --spare {options}")
      expect result.exit_code == 2 and result.stdout == "" and result.stderr.contains("--spare")
    }
  })
}

test "lost sections are rebuilt from spare lines that were cut and quoted" with scenarios {
  with_tool(() => {
    quoted = quote(fold(joined(note_lines[2..3] + note_lines[4..]), 30), "> > ")
    expect decode_text("Ann wrote:\n{quoted}Did it arrive?\n")
      == CommandResult { stdout: "whole: note.txt: rebuilt sections 1, 3\n" }
    expect read_file("out/note.txt") == note
  })
}

test "spare lines from different sendings and messages work together" with scenarios {
  with_tool(() => {
    write_file("note.txt", "My own note.\n")
    write_file("first.eml", joined([note_lines[0], note_lines[4], note_lines[0]]))
    write_file("second.eml", joined([
      `Two more:`,
      `Bo> {s50,nyww4ZPYrq0qjbjsTey?YibbwFAse0S21AfWhIL6XXf,4WUPCssih1lWLuGVEvsY}`,
      `Bo> {s17,nyww4UJ8CtoojyXEWkcLnTp,Eqqt8BCQApWz8,I23X3WCE9FnQ5uabSzm6,Wx?2F}`,
    ]))

    expect run_command("decode first.eml second.eml") == CommandResult {
      stdout: "whole: note.txt: saved as 13b6ad93-note.txt: rebuilt sections 1-3\n",
    }

    expect read_file("13b6ad93-note.txt") == note and read_file("note.txt") == "My own note.\n"
  })
}

test "a group with too few spare lines is listed, though one of them comes twice" with scenarios {
  with_tool(() => {
    write_file("rows.txt", numbered_lines("row", 5, 815))
    lines = run_command("encode rows.txt --spare 2").stdout.lines()
    lost = ["\{7", "\{200", "\{201", "\{203", "\{s202"]
    arrived = lines[1..].filter(line => not lost.any(start => line.starts_with("{start},")))
    expect decode_text(joined([lines[0]] + arrived + [lines[208]]))
      == damaged("rows.txt: missing sections 201, 203")
    expect lines[208].starts_with("\{s201,") and read_file("out/rows.txt") is none
  })
}

test "a block with only spare lines is reported, and they aren't taken for sections"
    with scenarios {
  with_tool(() => {
    expect decode_text(`{s1,prqLmxWt26,H1FKOTQ38fhvB092KUTdP9jEfGab8PpGTHUUQM7VXnoOfrW1Ra0uW}`)
      == damaged("block 8ba1caa2: missing section 0, and any after 0")
  })
}

test "false spare lines spoil nothing, and true ones need a heading" with scenarios {
  message = joined([
    `{0,tPNLzgh000000000kPLN9Lt4t4DZdSUX9gktZo4sJ7LvUyD7Bt}`,
    `{1,tPNLzfVNHGdlhGdlJ6LN86XSjODp86JLJ6flhGdlIoNsHexadO9PIojlJ6M9ZTYM}`,
    `{3,tPNLze0vB34WAlP4IwxOJ21mHe1rhGDNAlQlBbuX}`,
    `{0,tPNLzgh000000000kPLN9Lt4t4DZdSUX9gktZo4sJ7LvUyD7Bt}`,
    `{s1,tPNLzGLxk7Lxk7Lxk7Lxk7Lxk7Lxk7Lxk7Lxk7Lxk7Lxk7Lxk7Lxk7Lxk7M3C0AL}`,
    `{s1,4sC1ROLxk7Lxk7Lxk7Lxk7Lxk7Lxk7Lxk7Lxk7Lxk7Lxk7Lxk7Lxk7Lxk7mWeXsQ}`,
    `{s2,4sC1ROBpIW9vGbH8y0}`,
    `{s201,4sC1RONXkGNXkGNXkGNXkGNXkGNXkGNXkGNXkGNXkGNXkGNXkGNXkGNXkGnao4aR}`,
    `{0,4sC1Roh000000000kPLN9Lt4t4DZdSUX9gktZo8sJ7LvkBxCCd}`,
    `{1,4sC1RnVNHGdlhGdlJ6LN86XSjODp86JLJ6flhGdlIoNsHexadO9PIojlJ6mZl8kP}`,
    `{2,4sC1RoflhoTVHe1oIwTnHG8lhgXn869SJ6lliwFXjuxaF6LN86BSH6fliGcfK84a}`,
    `{3,4sC1Rm0vB34WAlP4IwxOJ21mHe1rhGDNAlqE3keq}`,
    `{0,4sC1Roh000000000kPLN9Lt4t4DZdSUX9gktZo8sJ7LvkBxCCd}`,
    `{s1,prqLmxWt26,H1FKOTQ38fhvB092KUTdP9jEfGab8PpGTHUUQM7VXnoOfrW1Ra0uW}`,
    `{s2,prqLmU?lX?uQMY7aJPtgXTGUaBIw0LKSc,Wf8,U7ebr4?5J4PUaOYeCfGf3T8,Rt}`,
    `{2,rLi1cgflhoTVHe1oIwTnHG8lhgXn869SJ6lliwFXjuxaF6LN86BSH6fliGBznQcK}`,
    `{3,rLi1ce0vB34WAlP4IwxOJ21mHe1rhGDNAlPVKYeb}`,
    `{s1,rLi1chWt26,H1FKOTQ38fhvB092KUTdP9jEfGab8PpGTHUUQM7VXnoOfrW2gygiR}`,
    `{s2,rLi1cE?lX?uQMY7aJPtgXTGUaBIw0LKSc,Wf8,U7ebr4?5J4PUaOYeCfGf0axp5q}`,
  ])

  with_tool(() => {
    expect decode_text(message) == CommandResult {
      exit_code: 1,
      stdout: joined([
        "damaged: a.txt: missing section 2",
        "whole: b.txt",
        "damaged: block 8ba1caa2: missing section 0, and any after 0",
        "damaged: block 398116b2: missing sections 0, 1, and any after 3",
      ]),
    }

    expect read_file("out/a.txt") is none and read_file("out/b.txt") == note
  })
}
