// The 64 printable symbols that stand for six bits each.

must not panic

part proofs/alphabet

// It has none of the signs that mail and chat use to quote or to format, such as > | : # * _ and ~.
// The digits come first, so that a digit's value is the number that it shows.
const symbols: [u8] = "0123456789aAbBcCdDeEfFgGhHiIjJkKlLmMnNoOpPqQrRsStTuUvVwWxXyYzZ,?".bytes

pub const symbol_set = ascii_set_where(byte => symbols.has(byte))

pub type Value = u8 where it < 64

const values = value_table()

fn value_table() -> [Value; 256] {
  var by_byte = [Value(0); 256]
  for value in 0..64 { by_byte[symbols[value]] = u8(value) }
  by_byte
}

pub spec fn is_symbol(byte: u8) -> Bool { byte is '0'..='9' | 'a'..='z' | 'A'..='Z' | ',' | '?' }

pub fn symbol_of(value: Value) -> u8 {
  claim value_of(result) == value
  claim is_symbol(result)

  symbols[value]
}

// The result only has a meaning for a byte that's in `symbol_set`.
pub fn value_of(symbol: u8) -> Value { values[symbol] }

// The symbols for these bytes, highest bit first. The last is padded with zero bits.
pub spec fn packing(bytes: [u8]) -> [u8] {
  opaque

  claim result.size == (bytes.size * 4 + 2) / 3
  claim every i in 0..result.size { result[i] == symbol_of(six_bits(bytes, i)) }

  range_list(0, (bytes.size * 4 + 2) / 3).map(i => symbol_of(six_bits(bytes, i)))
}

spec fn six_bits(bytes: [u8], i: Int) -> Value {
  at = 3 * (i / 4)
  u8(match i % 4 {
    0 => byte_or_zero(bytes, at) / 4
    1 => byte_or_zero(bytes, at) % 4 * 16 + byte_or_zero(bytes, at + 1) / 16
    2 => byte_or_zero(bytes, at + 1) % 16 * 4 + byte_or_zero(bytes, at + 2) / 64
    else => byte_or_zero(bytes, at + 2) % 64
  })
}

spec fn byte_or_zero(bytes: [u8], at: Int) -> Int {
  if 0 <= at < bytes.size { bytes[at] } else { 0 }
}

pub fn pack(bytes: [u8], edit text: List<u8>) {
  claim text == old text + packing(bytes)

  start = text.size
  text.grow_by((bytes.size * 4 + 2) / 3, 0)
  edit room = text[start..]

  groups = bytes.size / 3
  for group in 0..groups {
    bits = u32(bytes.load_be16(3 * group)) << 8 | u32(bytes[3 * group + 2])
    proof group_has_six_bits(bytes, group, bits)
    for i in 0..4 {
      room[4 * group + i] = symbol_of(u8((bits >> (18 - 6 * i)) & 63))
    }
  }

  var last_bits = u32(0)
  for i, byte in bytes[3 * groups..] { last_bits |= u32(byte) << (16 - 8 * i) }
  proof group_has_six_bits(bytes, groups, last_bits)
  for i, edit symbol in room[4 * groups..] {
    symbol = symbol_of(u8((last_bits >> (18 - 6 * i)) & 63))
  }
}

// How far unpacking has got: the number of whole bytes, and the bits that are left over after them.
pub type Progress {
  pub readonly size: Size = 0,
  bits: u32 = 0,
  bit_count: BitCount = 0,
  pub readonly symbols: ProofOnly<List<u8>> = proof_only([]),  // all that it has unpacked
}
  claim 8 * @size + @bit_count == 6 * @symbols.size
  claim Int(@bits) == value_at(@symbols, @symbols.size - 1) % (1 << @bit_count)

// Whether `out` begins with the bytes that its symbols stand for.
pub spec fn Progress.has_filled(self, out: [u8]) -> Bool {
  @size <= out.size and every k in 0..@size { Int(out[k]) == eight_bits(@symbols, k) }
}

spec fn eight_bits(text: [u8], k: Int) -> Int {
  at = 4 * (k / 3)
  match k % 3 {
    0 => value_at(text, at) * 4 + value_at(text, at + 1) / 16
    1 => value_at(text, at + 1) % 16 * 16 + value_at(text, at + 2) / 4
    else => value_at(text, at + 2) % 4 * 64 + value_at(text, at + 3)
  }
}

spec fn value_at(text: [u8], at: Int) -> Int {
  claim 0 <= result < 64

  if 0 <= at < text.size { value_of(text[at]) } else { 0 }
}

// Unpacking undoes packing, however the symbols were cut between the calls of `unpack`.
pub proof fn unpacks(progress: Progress, out: [u8], bytes: [u8]) {
  require progress.symbols == packing(bytes), progress.has_filled(out)

  claim progress.size == bytes.size and out[..bytes.size] == bytes and progress.is_at_end()

  prove every k in 0..bytes.size { eight_bits(packing(bytes), k) == bytes[k] } by {
    byte_reads_back(bytes, k)
  }
}

type BitCount = Int where 0 <= it < 8

pub fn Progress.new() -> Progress {
  claim result.symbols.is_empty() and result.size == 0

  Progress {}
}

// Turns symbols into bytes, and stores them after those that are in `out` already. The symbols may
// be cut anywhere, since the bits that don't fill a byte are carried to the next call. Returns
// false, and changes nothing, if they don't fit.
pub fn Progress.unpack(edit self, text: [u8], edit out: [u8]) -> Bool {
  claim result == (6 * (old @symbols.size + text.size) / 8 <= out.size)
  claim @symbols == if result { old @symbols + text } else { old @symbols }
  claim if (old self).has_filled(old out) { @has_filled(out) }

  if @size + (@bit_count + 6 * text.size) / 8 > out.size { return false }

  // Four symbols make three bytes, and leave over as many bits as there were before.
  var bits = @bits, bit_count = @bit_count, size = @size
  spec all = @symbols + text
  spec was_filled = @has_filled(out)
  groups = text.size / 4
  for group in 0..groups {
    invariant if was_filled {
      every k in 0..size { Int(out[k]) == eight_bits(all, k) }
    }

    spec earlier = bits
    for i in 0..4 { bits = bits <<% 6 | u32(value_of(text[4 * group + i])) }
    proof group_makes_bytes(all, @symbols.size + 4 * group, size, bit_count, earlier, bits)
    out.store_be16(size, u16.wrap(bits >> (bit_count + 8)))
    out[size + 2] = u8.wrap(bits >> bit_count)
    size += 3
  }

  for i, symbol in text[4 * groups..] {
    // Every bit so far is either in a byte or left over, which is why the bytes fit.
    invariant 8 * size + bit_count == 8 * @size + @bit_count + 24 * groups + 6 * i

    proof symbol_makes_byte(all, @symbols.size + 4 * groups + i, size, bit_count, bits)
    bits = bits <<% 6 | u32(value_of(symbol))
    if bit_count >= 2 {
      bit_count -= 2
      out[size] = u8.wrap(bits >> bit_count)
      size += 1
    } else {
      bit_count += 6
    }
  }

  self = Progress {
    size,
    bits: bits & ((u32(1) << bit_count) - 1),
    bit_count,
    symbols: proof_only(all),
  }

  true
}

// Whether the leftover bits are just the padding that `pack` would have written.
pub fn Progress.is_at_end(self) -> Bool { @bit_count < 6 and @bits == 0 }
