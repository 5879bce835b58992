// The files and blocks that the scenes share.
import sha256
import /src/heading { Heading, digest_of }
import /src/section { forged }

pub fn joined(lines: [Str]) -> Text { lines.join("\n") + "\n" }

pub const memo =
  "Meet me by the old clock at noon, and bring the blue umbrella. Tell nobody, not even Bo.\n"

// This was worked out from the format's description, with Python's hashlib, zlib and base64.
pub const memo_lines: List<Text> = [
  `{0,prt5jVn000000000C7bCzAzrwJfcNNiMEr9TyoVNIgzsJ7Lv4S3?Gt}`,
  `{1,prt5jvVNHGdlIgflhOnlJ6LN86ZrH21MI6ZMiu1LJ21sIwZsA21LIodlhO9raPpb}`,
  `{2,prt5jwNsHu1vi6flhoTVHe1VIg9uHgTrhexlF6FrI21sIw9SH7nr86XSJ22z8xMA}`,
  `{3,prt5jwFwHgxldozs2p0HyYz}`,
]

pub const memo_block = joined(memo_lines)

pub const note = """
  Meet at the north gate at nine.
  Bring the blue folder and both keys.
  The code is 4417.
  Don't be late.

  """

// Its block, under the name note.txt and with two spare lines.
pub const note_lines: List<Text> = [
  `{0,nyww4wh000000000kPLN9Lt4t4DZdSUX9gktZoXSJ6fsJ7LvqGU8ql}`,
  `{1,nyww4vVNHGdlhGdlJ6LN86XSjODp86JLJ6flhGdlIoNsHexadO9PIojlJ6LCD,CB}`,
  `{2,nyww4wflhoTVHe1oIwTnHG8lhgXn869SJ6lliwFXjuxaF6LN86BSH6fliGBos,Fs}`,
  `{3,nyww4u0vB34WAlP4IwxOJ21mHe1rhGDNAlQDCsIO}`,
  `{s1,nyww4xWt26,H1FKOTQ38fhvB092KUTdP9jEfGab8PpGTHUUQM7VXnoOfrW2bt31j}`,
  `{s2,nyww4U?lX?uQMY7aJPtgXTGUaBIw0LKSc,Wf8,U7ebr4?5J4PUaOYeCfGf0duZkI}`,
  `{0,nyww4wh000000000kPLN9Lt4t4DZdSUX9gktZoXSJ6fsJ7LvqGU8ql}`,
]

// The output of `seq 40`, and its block under the name numbers.txt.
pub const forty = List.filled_by(40, i => "{i + 1}\n").join("")

pub const forty_lines: List<Text> = [
  `{0,j1saloz000000000n?INWSJBKPcIIiPf6pPzxoXVIg9NjObsJ7Lva6SXM0}`,
  `{1,j1salM4ablpU2MdaBdpw2Mjac0pX2M4t2M4T2M4u2M4U2M4v2M4V2M4w2M6FJuNO}`,
  `{2,j1salMjabElabEnabM0abM4abM8abMbabMdabMfabMhabMjabMlabMnabU2hhIFV}`,
  `{3,j1sallpUbdpUblpUbtpUB0pUBdpUBlpUBtpUc0pUcdpvb0Q,3u3a}`,
]

// The output of `seq 100`, and its block under the same name.
pub const hundred = List.filled_by(100, i => "{i + 1}\n").join("")

pub const hundred_lines: List<Text> = [
  `{0,97JiBud100000000nZENTWlxxaPjRoDzc5u12oXVIg9NjObsJ7LvT?PrHl}`,
  `{1,97JiBU4ablpU2MdaBdpw2Mjac0pX2M4t2M4T2M4u2M4U2M4v2M4V2M4w2M5iMn0?}`,
  `{2,97JiBUjabElabEnabM0abM4abM8abMbabMdabMfabMhabMjabMlabMnabU1GoBtR}`,
  `{3,97JiBtpUbdpUblpUbtpUB0pUBdpUBlpUBtpUc0pUcdpvb0pvbdpvblpvbtqMzDS4}`,
  `{4,97JiBUdv2MdV2Mdw2MdW2Mdx2MdX2Mft2MfT2Mfu2MfU2Mfv2MfV2Mfw2MgZhoPH}`,
  `{5,97JiBUjaBElaBEnaBM0aBM4aBM8aBMbaBMdaBMfaBMhaBMjaBMlaBMnaBU1IVSsV}`,
  `{6,97JiBtpWbdpWblpWbtpWB0pWBdpWBlpWBtpWc0pWcdpxb0pxbdpxblpxbtpAl5fn}`,
  `{7,97JiBUlv2MlV2Mlw2MlW2Mlx2MlX2Mnt2MnT2Mnu2MnU2Mnv2MnV2Mnw2MN30Ocl}`,
  `{8,97JiBUjacElacEnabE0t2q2VaIf}`,
]

// Returns lines of 10 bytes, so four make a section.
pub fn numbered_lines(word: Str, digits: Int, count: Int) -> Text {
  List.filled_by(count, i => "{word} {i.zero_pad(digits)}\n").join("")
}

pub fn forged_heading(name: Str, size: Int, contents: Str) -> Text {
  var hash = sha256.Sha256.new()
  hash.add(contents)
  forged(0, Heading.new(size, digest_of(hash), name).payload())
}
