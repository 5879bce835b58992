// Sending just some sections again, with --only.
import server/scenarios { CommandResult, run_command, write_file }
import /src/main { damaged, decode_text, file_paths, with_tool }
import ./samples { forty, forty_lines, joined, numbered_lines }

test "just the listed sections are resent, in order and once each" with scenarios {
  resent = joined([
    `{0,oNyHIKp00000000097K4IGUW6Zldih597ZNpK6TPjWdsJ7Lvbr,IId}`,
    `{2,oNyHIgTPIoflb30tB0PrigXN830tb3faI6NsHe0tb30w2oTPIoflb30tBtp,jNdi}`,
    `{3,oNyHIgTPIoflb30tc0PrigXN830tb3naI6NsHe0tb34t2oTPIoflb30TbdqHPBJL}`,
    `{6,oNyHIgTPIoflb30ub0PrigXN830tbM4aI6NsHe0tb38u2oTPIoflb30ubtpthCUC}`,
    `{7,oNyHIgTPIoflb30uB0parLXs}`,
  ])

  with_tool(() => {
    write_file("list.txt", numbered_lines("line", 4, 25))
    expect run_command("encode list.txt --only '6-, 2-3,0, 3, 9-'")
      == CommandResult { stdout: resent }
    expect run_command("encode list.txt --only 8-") == CommandResult {}
  })
}

test "the list in a report fetches the lines that mend its block" with scenarios {
  with_tool(() => {
    write_file("f", List.filled_by(40_001, i => u8(i % 251)))
    lines = run_command("encode f").stdout.lines()
    arrived = joined(lines[..1] + lines[2..799] + lines[803..1001])
    list = "1, 799-802, 1001"
    expect decode_text(arrived) == damaged("f: missing sections {list}")

    resent = run_command("encode f --only '{list}'").stdout
    expect resent == joined(lines[1..2] + lines[799..803] + lines[1001..])
    expect decode_text(arrived + resent) == CommandResult { stdout: "whole: f\n" }
  })
}

test "a bad list is refused before anything is printed" with scenarios {
  with_tool(() => {
    for (list, complaint) in [
      ("", "takes numbers and ranges between commas, such as 0, 3-4, 7-"),
      ("0, 2-1", "has a range that runs backward"),
      ("1, 3-4", "has a number past the last section, which is 3"),
    ] {
      expect run_command("encode docs/memo.txt --only '{list}'")
        == CommandResult { exit_code: 2, stderr: "armor: --only {complaint}\n" }
    }
  })
}

test "if --only is given twice, the last one counts" with scenarios {
  with_tool(() => {
    write_file("docs/numbers.txt", forty)
    expect run_command("encode docs/numbers.txt --only 1 --only 2")
      == CommandResult { stdout: joined([forty_lines[2]]) }
  })
}

test "a line that's resent under another name doesn't join its block" with scenarios {
  with_tool(() => {
    write_file("first.eml", joined(forty_lines[..2] + forty_lines[3..]))
    write_file("second.eml", joined([
      `{2,FJLPZ3jabElabEnabM0abM4abM8abMbabMdabMfabMhabMjabMlabMnabU3?Y4PO}`,
    ]))

    expect run_command("decode first.eml second.eml") == CommandResult {
      exit_code: 1,
      stdout: joined([
        "damaged: numbers.txt: missing section 2",
        "damaged: block f469d855: missing sections 0, 1, and any after 2",
      ]),
    }

    expect file_paths() == ["docs/memo.txt", "first.eml", "second.eml"]
  })
}
