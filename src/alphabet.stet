// The 64 printable symbols that stand for six bits each.

must not panic

// It has none of the signs that mail and chat use to quote or to format, such as > | : # * _ and ~.
// The digits come first, so that a digit's value is the number that it shows.
const symbols: [u8] = "0123456789aAbBcCdDeEfFgGhHiIjJkKlLmMnNoOpPqQrRsStTuUvVwWxXyYzZ,?".bytes

pub const symbol_set = ascii_set_where(byte => symbols.has(byte))

pub type Value = u8 where it < 64

const values = value_table()

fn value_table() -> [Value; 256] {
  var by_byte = [Value(0); 256]
  for value in 0..64 { by_byte[symbols[value]] = u8(value) }
  by_byte
}

pub fn symbol_of(value: Value) -> u8 {
  claim value_of(result) == value
  claim result is '0'..='9' | 'a'..='z' | 'A'..='Z' | ',' | '?'

  symbols[value]
}

// The result only has a meaning for a byte that's in `symbol_set`.
pub fn value_of(symbol: u8) -> Value { values[symbol] }

// Appends the symbols for these bytes, highest bit first. The last is padded with zero bits.
pub fn pack(bytes: [u8], edit text: List<u8>) {
  start = text.size
  text.grow_by((bytes.size * 4 + 2) / 3, 0)
  edit room = text[start..]

  groups = bytes.size / 3
  for group in 0..groups {
    bits = u32(bytes.load_be16(3 * group)) << 8 | u32(bytes[3 * group + 2])
    for i in 0..4 {
      room[4 * group + i] = symbol_of(u8((bits >> (18 - 6 * i)) & 63))
    }
  }

  var last_bits = u32(0)
  for i, byte in bytes[3 * groups..] { last_bits |= u32(byte) << (16 - 8 * i) }
  for i, edit symbol in room[4 * groups..] {
    symbol = symbol_of(u8((last_bits >> (18 - 6 * i)) & 63))
  }
}

// How far unpacking has got: the number of whole bytes, and the bits that are left over after them.
pub type Progress { pub readonly size: Size = 0, bits: u32 = 0, bit_count: BitCount = 0 }

type BitCount = Int where 0 <= it < 8

pub fn Progress.new() -> Progress { Progress {} }

// Turns symbols into bytes, and stores them after those that are in `out` already. The symbols may
// be cut anywhere, since the bits that don't fill a byte are carried to the next call. Returns
// false, and changes nothing, if they don't fit.
pub fn Progress.unpack(edit self, text: [u8], edit out: [u8]) -> Bool {
  if @size + (@bit_count + 6 * text.size) / 8 > out.size { return false }

  // Four symbols make three bytes, and leave over as many bits as there were before.
  var bits = @bits, bit_count = @bit_count, size = @size
  groups = text.size / 4
  for group in 0..groups {
    for i in 0..4 { bits = bits <<% 6 | u32(value_of(text[4 * group + i])) }
    out.store_be16(size, u16.wrap(bits >> (bit_count + 8)))
    out[size + 2] = u8.wrap(bits >> bit_count)
    size += 3
  }

  for i, symbol in text[4 * groups..] {
    // Every bit so far is either in a byte or left over, which is why the bytes fit.
    invariant 8 * size + bit_count == 8 * @size + @bit_count + 24 * groups + 6 * i

    bits = bits <<% 6 | u32(value_of(symbol))
    if bit_count >= 2 {
      bit_count -= 2
      out[size] = u8.wrap(bits >> bit_count)
      size += 1
    } else {
      bit_count += 6
    }
  }

  self = Progress { size, bits: bits & ((u32(1) << bit_count) - 1), bit_count }
  true
}

// Whether the leftover bits are just the padding that `pack` would have written.
pub fn Progress.is_at_end(self) -> Bool { @bit_count < 6 and @bits == 0 }
