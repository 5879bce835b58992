test "a heading reads back" (heading: Heading) { expect parse(heading.payload()) == heading }

test "a payload that's too short, or has an impossible size, isn't a heading" {
  expect parse([u8(0); 24]) is not none
  expect parse([u8(0); 23]) is none
  expect parse([u8(0x7f); 24]) is none
  expect parse([u8(0xff); 24]) is none
}

test "a name of 255 bytes is kept, and a longer one is cut" {
  name = "n".repeat(each(255, 256, 1000))
  expect Heading.new(0, [0; 16], name).name.size == 255
}
