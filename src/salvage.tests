import ./buffer { max_text }
import ./guesser { max_guess }
import ./mail { fold, quote }
import ./section { forged }

const hello_line = forged(17, "hello", block: 7)

// Returns the payloads that are found.
fn salvaged(text: [u8]) -> List<Text> {
  var salvage = Salvage.new(), found = List<Text>()
  for chunk in text.chunks(1000) {
    var at = 0
    while at < chunk.size {
      at += salvage.read(chunk[at..])
      if salvage.section() is some(section) { found.push(section.payload.utf8_lossy()) }
    }
  }

  found
}

test "the longest prefix is tried, and the longest text is kept" {
  pieces = fold(hello_line, 12)
  longest = quote(pieces, "{"x".repeat(max_guess - 1)}y")
  expect salvaged(longest.replace("\{", "talk \{")) == ["hello"]
  expect salvaged(longest.replace("\n", "")) == ["hello"]
  expect salvaged(quote(pieces, "{"x".repeat(max_guess)}y")) == []

  text = quote(pieces, "X").trim_prefix("X").trim_end().trim_suffix("}")
  expect salvaged("{"talk ".repeat(5000)}{text.pad_end(max_text)}}") == ["hello"]

  // Here the section's pieces are spread out, so that none of the text can be spared.
  narrow = quote(fold(hello_line, 1), "X").trim_prefix("X").trim_end().trim_suffix("}")
  spread = narrow.replace("\n", "{" ".repeat(16 * 1024 / narrow.count("\n") - 4)}\n")
  expect salvaged("{"talk ".repeat(5000)}{spread.pad_end(16 * 1024)}}") == ["hello"]
  expect salvaged("{spread.replace(" ", "    ")}}") == []
}

test "a line may end with either character, or both" {
  text = quote(fold(hello_line, 5), "X").replace("\n", each("\r", "\r\n", "\n\n"))
  expect salvaged(text) == ["hello"]
}

test "a closing brace may quote the lines, and also stand first on each of them" {
  moved = quote(fold(hello_line, 12), "Ann> ").replace("\n", "").trim_suffix("}")
  text = "}{moved}\n".repeat(3) + "}"
  expect salvaged(quote(text, each("", "} "))) == ["hello", "hello", "hello"]
}
