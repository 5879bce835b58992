// The steps of the proof that the scanner finds every section's line.
part of scanner

// No section's line is under way at the end of this text.
spec fn is_idle(text: [u8]) -> Bool {
  if open_symbols(text) is some(symbols) { is_hopeless(symbols) } else { true }
}

spec fn follows(text: [u8], state: State, kept: [u8]) -> Bool {
  is_idle(text) or (state != :chatter and open_symbols(text) == kept)
}

spec fn ends_no_line(before: [u8], chunk: [u8], done: Int) -> Bool {
  0 <= done <= chunk.size and every sent: Section {
    every size in 1..=done { not ends_with_line(before + chunk[..size], sent) }
  }
}

proof fn keeps_symbols(text: [u8], more: [u8]) {
  require not more.has('{'), not more.has('}')

  claim if open_symbols(text) is some(symbols) {
    open_symbols(text + more) == symbols + more.filter(byte => is_symbol(byte))
  } else {
    open_symbols(text + more) is none
  }

  if more.size > 0 { keeps_symbols(text, more[..more.size - 1]) }
}

proof fn steps_over_byte(before: [u8], chunk: [u8], at: Int) {
  require 0 <= at < chunk.size

  spec was = before + chunk[..at]
  spec now = before + chunk[..at + 1]
  claim if chunk[at] == '{' { open_symbols(now) is some(symbols) and symbols.is_empty() }
  claim if chunk[at] == '}' { open_symbols(now) is none }
  claim if chunk[at] is not '{' | '}' and not is_symbol(chunk[at]) {
    open_symbols(now) == open_symbols(was)
  }

  claim if is_idle(was) and chunk[at] != '{' { is_idle(now) }
  claim every sent: Section {
    if ends_with_line(now, sent) {
      chunk[at] == '}' and not is_idle(was) and open_symbols(was) == sent.symbols()
    }
  }

  prove every sent: Section { not is_hopeless(sent.symbols()) } by {
    section.has_only_symbols(sent)
  }
}

proof fn steps_over_chatter(before: [u8], chunk: [u8], at: Int, next: Int) {
  require 0 <= at <= next <= chunk.size, every i in at..next { chunk[i] != '{' }
  require is_idle(before + chunk[..at]), ends_no_line(before, chunk, at)
  decreases next - at

  claim is_idle(before + chunk[..next]) and ends_no_line(before, chunk, next)

  if at < next {
    steps_over_byte(before, chunk, at)
    steps_over_chatter(before, chunk, at + 1, next)
  }
}

proof fn steps_over_word(before: [u8], chunk: [u8], at: Int, next: Int) {
  require 0 <= at <= next <= chunk.size, every i in at..next { is_symbol(chunk[i]) }
  require ends_no_line(before, chunk, at)

  spec was = before + chunk[..at]
  spec now = before + chunk[..next]
  claim if open_symbols(was) is some(symbols) { open_symbols(now) == symbols + chunk[at..next] }
  claim if is_idle(was) { is_idle(now) }
  claim ends_no_line(before, chunk, next)

  keeps_symbols(was, chunk[at..next])
  if open_symbols(was) is some(symbols) { section.stays_hopeless(symbols, chunk[at..next]) }
}
