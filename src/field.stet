// Arithmetic in GF(256), where every byte but 0 has an inverse. Adding and subtracting are both
// XOR.

must not panic

const polynomial = 0x11d

const products = product_table()
const inverses = inverse_table()

// Each row's even entries double an earlier one, and its odd entries add `a` to that.
fn product_table() -> [[u8; 256]; 256] {
  var table = [[u8(0); 256]; 256]
  for a in 0..256 {
    for b in 1..256 {
      table[a][b] = if b % 2 == 0 { double(table[a][b / 2]) } else { table[a][b - 1] ^ u8(a) }
    }
  }

  table
}

fn double(a: u8) -> u8 {
  if a < 0x80 { a << 1 } else { u8((Int(a) << 1) ^ polynomial) }
}

fn inverse_table() -> [u8; 256] {
  var table = [u8(0); 256]
  for a in 1..256 {
    for b in 1..256 {
      if products[a][b] == 1 { table[a] = u8(b) }
    }
  }

  table
}

pub fn inverse(a: u8) -> u8 {
  require a != 0

  inverses[a]
}

// Multiplies each of the bytes by the factor, and adds it to the byte of `sum` at the same place.
pub fn add_multiple(edit sum: [u8], factor: u8, bytes: [u8]) {
  require bytes.size <= sum.size

  multiples = products[factor]
  for at, byte in bytes { sum[at] ^= multiples[byte] }
}
