test safe {
  "photo.jpg"          => "photo.jpg"
  "Zoë's résumé 2.pdf" => "Zoë's résumé 2.pdf"
  "../../etc/passwd"   => "_._.._etc_passwd"
  "/tmp/x"             => "_tmp_x"
  `C:\x`               => "C__x"
  ".profile"           => "_profile"
  ".."                 => "_."
  "-rf"                => "_rf"
  ""                   => "_"
  "a\nwhole: b\u{0}"   => "a_whole_ b_"
  "\u{1b}[2J\u{202e}"  => "_[2J_"
}

// FileName's rule is checked as each one is made, so these would panic if they broke it.
test "any bytes make a safe name, with alternatives that differ" (suggested: List<u8>, taken: u16) {
  name = safe(suggested)
  expect safe(name) == name
  expect alternative(name, BlockId(1), taken) != alternative(name, BlockId(1), Int(taken) + 1)
}

test "a long name is cut between characters, and an alternative keeps its extension" {
  expect safe([u8(0xff); 255]) == "\u{fffd}".repeat(85)
  expect safe("é".repeat(200)) == "é".repeat(127)
  expect alternative("{"é".repeat(125)}.jpeg", BlockId(0xab), 2)
    == "000000ab-2-{"é".repeat(119)}.jpeg"
}
