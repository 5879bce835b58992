// Decoding messages that were quoted, rewrapped or replied to.
import server/scenarios { CommandResult, read_file }
import /src/mail { fold, quote }
import /src/main { damaged, decode_text, with_tool }
import ./samples { forty, hundred, hundred_lines, joined, memo, memo_lines }

fn expect_numbers_from(message: Str, contents: Str = hundred) {
  expect decode_text(message) == CommandResult { stdout: "whole: numbers.txt\n" }
  expect read_file("out/numbers.txt") == contents
}

test "lines may be quoted, cut, given a time and rewrapped" with scenarios {
  message = joined([
    `12:03 > {0,97JiBud100000000nZENTWlxxaPjRoDzc5u 12:03`,
    `12oXVIg9NjObsJ7LvT?PrHl} 12:03 > {1,97JiBU4ablpU2MdaBdpw2Mjac0pX2M4t2M4`,
    `12:03 T2M4u2M4U2M4v2M4V2M4w2M5iMn0?} 12:03`,
    `> {2,97JiBUjabElabEnabM0abM4abM8abMbabMd`,
    `12:03 abMfabMhabMjabMlabMnabU1GoBtR} 12:03`,
    `> {3,97JiBtpUbdpUblpUbtpUB0pUBdpUBlpUBtp`,
    `12:03 Uc0pUcdpvb0pvbdpvblpvbtqMzDS4} 12:03`,
    `> {4,97JiBUdv2MdV2Mdw2MdW2Mdx2MdX2Mft2Mf`,
    `12:03 T2Mfu2MfU2Mfv2MfV2Mfw2MgZhoPH} 12:03`,
    `> {5,97JiBUjaBElaBEnaBM0aBM4aBM8aBMbaBMd`,
    `12:03 aBMfaBMhaBMjaBMlaBMnaBU1IVSsV} 12:03`,
    `> {6,97JiBtpWbdpWblpWbtpWB0pWBdpWBlpWBtp`,
    `12:03 Wc0pWcdpxb0pxbdpxblpxbtpAl5fn} 12:03 >`,
    `{7,97JiBUlv2MlV2Mlw2MlW2Mlx2MlX2Mnt2Mn 12:03`,
    `T2Mnu2MnU2Mnv2MnV2Mnw2MN30Ocl} 12:03 > {8,97JiBUjacElacEnabE0t2q2VaIf}`,
  ])

  with_tool(() => expect_numbers_from(message))
}

test "lines whose date and time were rewrapped may be quoted" with scenarios {
  message = joined([
    `> 2027-01-06 12:03:44 {0,97JiBud100000000nZENTWlxxaPjRoDzc5u12`,
    `> 2027-01-06 12:03:44 oXVIg9NjObsJ7LvT?PrHl} 2027-01-06`,
    `> 12:03:44 {1,97JiBU4ablpU2MdaBdpw2Mjac0pX2M4t2M4T2 2027-01-06`,
    `> 12:03:44 M4u2M4U2M4v2M4V2M4w2M5iMn0?} 2027-01-06 12:03:44`,
    `> {2,97JiBUjabElabEnabM0abM4abM8abMbabMdab 2027-01-06`,
    `> 12:03:44 MfabMhabMjabMlabMnabU1GoBtR} 2027-01-06 12:03:44`,
    `> {3,97JiBtpUbdpUblpUbtpUB0pUBdpUBlpUBtpUc 2027-01-06`,
    `> 12:03:44 0pUcdpvb0pvbdpvblpvbtqMzDS4} 2027-01-06 12:03:44`,
    `> {4,97JiBUdv2MdV2Mdw2MdW2Mdx2MdX2Mft2MfT2 2027-01-06`,
    `> 12:03:44 Mfu2MfU2Mfv2MfV2Mfw2MgZhoPH} 2027-01-06 12:03:44`,
    `> {5,97JiBUjaBElaBEnaBM0aBM4aBM8aBMbaBMdaB 2027-01-06`,
    `> 12:03:44 MfaBMhaBMjaBMlaBMnaBU1IVSsV} 2027-01-06 12:03:44`,
    `> {6,97JiBtpWbdpWblpWbtpWB0pWBdpWBlpWBtpWc 2027-01-06`,
    `> 12:03:44 0pWcdpxb0pxbdpxblpxbtpAl5fn} 2027-01-06 12:03:44`,
    `> {7,97JiBUlv2MlV2Mlw2MlW2Mlx2MlX2Mnt2MnT2 2027-01-06`,
    `> 12:03:44 Mnu2MnU2Mnv2MnV2Mnw2MN30Ocl} 2027-01-06 12:03:44`,
    `> {8,97JiBUjacElacEnabE0t2q2VaIf}`,
  ])

  with_tool(() => expect_numbers_from(message))
}

test "lines whose name was rewrapped may be quoted with a closing brace" with scenarios {
  message = joined([
    `} Ann Lee> {0,97JiBud100000000nZENTWlxxaPjRoDzc5u12 Ann Lee>`,
    `} oXVIg9NjObsJ7LvT?PrHl} Ann Lee> {1,97JiBU4ablpU2MdaBdpw2Mjac0pX2M4t2M4T2`,
    `} Ann Lee> M4u2M4U2M4v2M4V2M4w2M5iMn0?} Ann Lee>`,
    `} {2,97JiBUjabElabEnabM0abM4abM8abMbabMdab Ann`,
    `} Lee> MfabMhabMjabMlabMnabU1GoBtR} Ann Lee>`,
    `} {3,97JiBtpUbdpUblpUbtpUB0pUBdpUBlpUBtpUc Ann`,
    `} Lee> 0pUcdpvb0pvbdpvblpvbtqMzDS4} Ann Lee>`,
    `} {4,97JiBUdv2MdV2Mdw2MdW2Mdx2MdX2Mft2MfT2 Ann`,
    `} Lee> Mfu2MfU2Mfv2MfV2Mfw2MgZhoPH} Ann Lee>`,
    `} {5,97JiBUjaBElaBEnaBM0aBM4aBM8aBMbaBMdaB Ann`,
    `} Lee> MfaBMhaBMjaBMlaBMnaBU1IVSsV} Ann Lee>`,
    `} {6,97JiBtpWbdpWblpWbtpWB0pWBdpWBlpWBtpWc Ann`,
    `} Lee> 0pWcdpxb0pxbdpxblpxbtpAl5fn} Ann Lee>`,
    `} {7,97JiBUlv2MlV2Mlw2MlW2Mlx2MlX2Mnt2MnT2 Ann Lee>`,
    `} Mnu2MnU2Mnv2MnV2Mnw2MN30Ocl} Ann Lee> {8,97JiBUjacElacEnabE0t2q2VaIf}`,
  ])

  with_tool(() => expect_numbers_from(message))
}

test "a prefix that ends in a closing brace may be rewrapped" with scenarios {
  message = joined([
    `Ann Lee } {0,j1saloz000000000n?INWSJBKPcIIiPf6pPzxoXVIg9NjObsJ7Lva6SXM`,
    `Ann Lee } 0} Ann Lee }`,
    `{1,j1salM4ablpU2MdaBdpw2Mjac0pX2M4t2M4T2M4u2M4U2M4v2M4V2M4w2`,
    `Ann Lee } M6FJuNO} Ann Lee }`,
    `{2,j1salMjabElabEnabM0abM4abM8abMbabMdabMfabMhabMjabMlabMnab`,
    `Ann Lee } U2hhIFV} Ann Lee }`,
    `{3,j1sallpUbdpUblpUbtpUB0pUBdpUBlpUBtpUc0pUcdpvb0Q,3u3a}`,
  ])

  with_tool(() => expect_numbers_from(message, forty))
}

test "sections that are lost from lines quoted with a closing brace are listed" with scenarios {
  message = joined([
    `} Ann Lee> {0,97JiBud100000000nZENTWlxxaPjRoDzc5u12 Ann Lee>`,
    `} oXVIg9NjObsJ7LvT?PrHl} Ann Lee> {1,97JiBU4ablpU2MdaBdpw2Mjac0pX2M4t2M4T2`,
    `} Ann Lee> M4u2M4U2M4v2M4V2M4w2M5iMn0?} Ann Lee>`,
    `} {2,97JiBUjabElabEnabM0abM4abM8abMbabMdab Ann`,
    `} Lee> MfabMhabMjabMlabMnabU1GoBtR} Ann Lee>`,
    `} {5,97JiBUjaBElaBEnaBM0aBM4aBM8aBMbaBMdaB Ann`,
    `} Lee> MfaBMhaBMjaBMlaBMnaBU1IVSsV} Ann Lee>`,
    `} {6,97JiBtpWbdpWblpWbtpWB0pWBdpWBlpWBtpWc Ann`,
    `} Lee> 0pWcdpxb0pxbdpxblpxbtpAl5fn} Ann Lee>`,
    `} {7,97JiBUlv2MlV2Mlw2MlW2Mlx2MlX2Mnt2MnT2 Ann Lee>`,
    `} Mnu2MnU2Mnv2MnV2Mnw2MN30Ocl} Ann Lee> {8,97JiBUjacElacEnabE0t2q2VaIf}`,
  ])

  with_tool(() => {
    expect decode_text(message) == damaged("numbers.txt: missing sections 3-4")
    expect read_file("out/numbers.txt") is none
  })
}

test "a file is recovered from a reply" with scenarios {
  with_tool(() => {
    quoted = memo_lines.map(line => "> {line.first_bytes(15)}\n> {line.last_bytes(line.size - 15)}")
    expect decode_text("Ann wrote:\n> Here it is.\n{quoted.join("\n\nReally?\n")}\nThanks!")
      == CommandResult { stdout: "whole: memo.txt\n" }
    expect read_file("out/memo.txt") == memo
  })
}

test "a signed reply or a long sentence is dropped from a line that was quoted and cut"
    with scenarios {
  reply = each(
    "What is this?\nBob",
    "I could not open this one on my laptop yesterday, so could you please send it to me once more",
  )
  lines = fold(quote(joined(hundred_lines), "> "), 60).lines()
  with_tool(() => expect_numbers_from(joined(lines[..3] + [reply] + lines[3..])))
}

test "a reply of one word is dropped, though its speaker's name differs only in its digits"
    with scenarios {
  message = joined([
    `<guest12> {0,j1saloz000000000n?INWSJBKPcIIiPf6pPzxoXVIg9NjObsJ7Lva6SXM`,
    `<guest12> 0}`,
    `<guest12> {1,j1salM4ablpU2MdaBdpw2Mjac0pX2M4t2M4T2M4u2M4U2M4v2M4V2M4w2`,
    `<guest34> thanks`,
    `<guest12> M6FJuNO}`,
    `<guest12> {2,j1salMjabElabEnabM0abM4abM8abMbabMdabMfabMhabMjabMlabMnab`,
    `<guest12> U2hhIFV}`,
    `<guest12> {3,j1sallpUbdpUblpUbtpUB0pUBdpUBlpUBtpUc0pUcdpvb0Q,3u3a}`,
  ])

  with_tool(() => expect_numbers_from(message, forty))
}

test "a reply doesn't stand in for the piece of a line that's lost" with scenarios {
  reply = "\nWhat is this?\n\nThanks,\nBob\n"
  lines = fold(joined(hundred_lines), 60).lines()
  message = joined(lines[..5] + [reply] + lines[5..11] + [reply] + lines[12..])
  with_tool(() => {
    expect decode_text(message) == damaged("numbers.txt: missing section 5")
    expect read_file("out/numbers.txt") is none
  })
}

test "talk that looks like a section isn't a block" with scenarios {
  message = joined([
    `> int f() { return {1,2,3}; }`,
    `> {0,ThisLooksQuiteLikeOne00}`,
    `Did you forget the file?`,
  ])

  with_tool(() => {
    expect decode_text(message)
      == CommandResult { exit_code: 1, stderr: "armor: no block was found\n" }
  })
}
