// The steps of the proofs about packing and unpacking.
part of alphabet

proof fn group_has_six_bits(bytes: [u8], group: Int, bits: u32) {
  require group >= 0,
    Int(bits)
      == 65536 * byte_or_zero(bytes, 3 * group)
        + 256 * byte_or_zero(bytes, 3 * group + 1)
        + byte_or_zero(bytes, 3 * group + 2)

  claim every i in 0..4 {
    u8((bits >> (18 - 6 * i)) & 63) == six_bits(bytes, 4 * group + i)
  }
}

proof fn packed_value(bytes: [u8], i: Int) {
  require 0 <= i < (bytes.size * 4 + 2) / 3

  claim value_at(packing(bytes), i) == six_bits(bytes, i)
}

proof fn byte_reads_back(bytes: [u8], k: Int) {
  require 0 <= k < bytes.size

  claim eight_bits(packing(bytes), k) == bytes[k]

  packed_value(bytes, 4 * (k / 3) + k % 3)
  packed_value(bytes, 4 * (k / 3) + k % 3 + 1)
}

// The lowest bits are those that are left over after this many symbols.
spec fn carries(bits: u32, bit_count: Int, text: [u8], done: Int) -> Bool {
  value = value_at(text, done - 1)
  match done % 4 {
    0 => bit_count == 0
    1 => bit_count == 6 and Int(bits) % 64 == value
    2 => bit_count == 4 and Int(bits) % 16 == value % 16
    else => bit_count == 2 and Int(bits) % 4 == value % 4
  }
}

spec fn with_symbol(bits: u32, text: [u8], at: Int) -> u32 { bits <<% 6 | u32(value_at(text, at)) }

proof fn symbol_makes_byte(text: [u8], done: Int, size: Int, bit_count: BitCount, bits: u32) {
  require done >= 0, 8 * size + bit_count == 6 * done, carries(bits, bit_count, text, done)

  spec next = with_symbol(bits, text, done)
  claim carries(next, (bit_count + 6) % 8, text, done + 1)
  claim if bit_count >= 2 {
    Int(u8.wrap(next >> (bit_count - 2))) == eight_bits(text, size)
  }
}

proof fn group_makes_bytes(
  text: [u8],
  done: Int,
  size: Int,
  bit_count: BitCount,
  earlier: u32,
  bits: u32,
) {
  require done >= 0, 8 * size + bit_count == 6 * done, carries(earlier, bit_count, text, done)
  require bits == with_symbol(
    with_symbol(with_symbol(with_symbol(earlier, text, done), text, done + 1), text, done + 2),
    text,
    done + 3,
  )

  claim carries(bits, bit_count, text, done + 4)
  claim Int(u16.wrap(bits >> (bit_count + 8)))
    == 256 * eight_bits(text, size) + eight_bits(text, size + 1)
  claim Int(u8.wrap(bits >> bit_count)) == eight_bits(text, size + 2)

  a = value_at(text, done)
  b = value_at(text, done + 1)
  c = value_at(text, done + 2)
  d = value_at(text, done + 3)
  four_symbols(earlier, u32(a), u32(b), u32(c), u32(d), bits)
  match done % 4 {
    0 => prove size % 3 == 0 and done == 4 * (size / 3)
    1 => prove size % 3 == 0 and done == 4 * (size / 3) + 1
    2 => prove size % 3 == 1 and done == 4 * (size / 3) + 2
    else => prove size % 3 == 2 and done == 4 * (size / 3) + 3
  }

  prove Int(u8.wrap(bits >> (bit_count + 16))) == eight_bits(text, size)
  prove Int(u8.wrap(bits >> (bit_count + 8))) == eight_bits(text, size + 1)
  prove Int(u16.wrap(bits >> (bit_count + 8)))
    == 256 * Int(u8.wrap(bits >> (bit_count + 16))) + Int(u8.wrap(bits >> (bit_count + 8))) by bits
}

// Each byte that four more symbols can make, for each number of bits that may be left over.
proof fn four_symbols(earlier: u32, a: u32, b: u32, c: u32, d: u32, bits: u32) {
  require a < 64, b < 64, c < 64, d < 64
  require bits == ((((earlier <<% 6 | a) <<% 6 | b) <<% 6 | c) <<% 6 | d)

  claim u8.wrap(bits >> 16) == a * 4 + b / 16
    and u8.wrap(bits >> 8) == b % 16 * 16 + c / 4
    and u8.wrap(bits >> 0) == c % 4 * 64 + d by bits
  claim u8.wrap(bits >> 18) == earlier % 4 * 64 + a
    and u8.wrap(bits >> 10) == b * 4 + c / 16
    and u8.wrap(bits >> 2) == c % 16 * 16 + d / 4 by bits
  claim u8.wrap(bits >> 20) == earlier % 16 * 16 + a / 4
    and u8.wrap(bits >> 12) == a % 4 * 64 + b
    and u8.wrap(bits >> 4) == c * 4 + d / 16 by bits
  claim u8.wrap(bits >> 22) == earlier % 64 * 4 + a / 16
    and u8.wrap(bits >> 14) == a % 16 * 16 + b / 4
    and u8.wrap(bits >> 6) == b % 4 * 64 + c by bits
}
