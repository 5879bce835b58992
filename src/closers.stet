// Some people quote with a closing brace, so a section may have many before its real end. This
// decides how hard to try each one as that end.

must not panic

import ./allowance { Allowance }
import ./byte_class { cut_last_line }
import ./excerpt { Excerpt }
import ./section { closer }

// A wrap may leave hundreds of closing braces among a section's data. This many are tried as its
// end, and the slow guesses are made at the first few.
const max_tries = 1024
const max_slow_tries = 16

// This many lines before a closing brace show whether they're quoted with one.
const sample_lines = 8

pub type Effort = no_guesses | quick_guesses | all_guesses

// The closing braces since a section's opening one.
pub type Closers { tries: Size = 0 }

pub fn Closers.new() -> Closers { Closers {} }

// Weighs the closing brace that follows the excerpt, and charges for looking. A section's first
// closing brace is tried even if the allowance is spent.
pub fn Closers.weigh(edit self, excerpt: Excerpt, edit allowance: Allowance) -> Effort {
  is_skipped = @tries >= max_tries
    or (@tries > 0 and (allowance.is_spent() or is_surely_quote(excerpt.inside(), edit allowance)))
  if is_skipped { return :no_guesses }

  @tries += 1
  allowance.spend(excerpt.text.size)
  if not excerpt.has_number() { return :no_guesses }

  // Slow guesses at a quote mark would leave nothing for the section's real end.
  if @tries > max_slow_tries or is_likely_quote(excerpt.text) {
    :quick_guesses
  } else {
    :all_guesses
  }
}

// Whether a closing brace after this text has another right above it, after the same start.
fn is_likely_quote(text: [u8]) -> Bool {
  if not text.has(closer) { return false }  // This is much quicker than finding the lines.
  (before, last) = cut_last_line(text) else return false
  lines = before.trim_end()
  has_closer_after(if cut_last_line(lines) is some((_, above)) { above } else { lines }, last)
}

// One line isn't enough to be sure. This also takes two of the last few lines that start the same
// way, and none with a closing brace that starts otherwise.
fn is_surely_quote(text: [u8], edit allowance: Allowance) -> Bool {
  (before, last) = cut_last_line(text) else return false
  if not is_likely_quote(text) { return false }
  var earlier = before, alike = 0
  for _ in 0..sample_lines {
    (rest, line) = cut_last_line(earlier) else {
      allowance.spend(earlier.size)
      break
    }

    allowance.spend(line.size)
    earlier = rest
    if not line.has(closer) { continue }
    if not has_closer_after(line, last) { return false }
    alike += 1
  }

  alike >= 2
}

fn has_closer_after(line: [u8], start: [u8]) -> Bool {
  line.starts_with(start) and line.get(start.size) == closer
}
