import ./allowance { max_savings }

// Weighs each closing brace of a text that begins with its only opening one.
fn efforts(text: Str, savings: Size = max_savings) -> List<Effort> {
  var closers = Closers.new(), allowance = Allowance.new(savings), weighed = List<Effort>()
  for at, byte in text.bytes {
    if byte != closer { continue }
    weighed.push(closers.weigh(Excerpt { text: text.bytes[..at], opener_at: 0 }, edit allowance))
  }

  weighed
}

test "text with no number and comma gets no guesses" {
  expect efforts("\{a, b} 1,}") == [:no_guesses, :all_guesses]
}

test "the more lines start with a closing brace, the less it's tried" {
  expect efforts("\{1,a\n} b\n} c\n} d}")
    == [:all_guesses, :quick_guesses, :no_guesses, :all_guesses]
}

test "only so many closing braces are tried, and only the first if the allowance is spent" {
  expect efforts("\{1,{"a}".repeat(max_tries + 1)}")
    == List.filled(max_slow_tries, Effort.all_guesses)
      + List.filled(max_tries - max_slow_tries, Effort.quick_guesses)
      + [:no_guesses]
  expect efforts("\{1,a}b}", savings: 0) == [:all_guesses, :no_guesses]
}
