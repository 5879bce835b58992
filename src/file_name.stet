// Chooses what to call a recovered file. The name in its heading is only a stranger's suggestion.
import ./section { BlockId }

// Most file systems allow no more.
const max_bytes = 255

// It names one file, which isn't hidden and can't be taken for an option.
pub type FileName = Text
  where 1 <= it.size <= max_bytes and not it.has('/') and it[0] != '.' and it[0] != '-'

// Puts an underscore in place of each character that could do harm, in a path or in the report.
pub fn safe(suggested: [u8]) -> FileName {
  var name = ""
  for char in suggested.utf8_lossy().chars {
    is_harmful = char.is_unsafe_to_print()
      or char is '/' | '\\' | ':' | '\t' | '\n'
      or (name.is_empty() and char is '.' | '-')
    name.push_char(if is_harmful { '_' } else { char })
  }

  if name.is_empty() { "_" } else { name.first_bytes(max_bytes) }
}

// Returns the name to try after this many were taken. It keeps the extension.
pub fn alternative(name: FileName, block: BlockId, taken: Size) -> FileName {
  if taken == 0 { return name }
  id = u32(block).hex(8)
  start = if taken == 1 { "{id}-" } else { "{id}-{taken}-" }
  "{start}{name.last_bytes(max_bytes - start.size)}"
}
