// Multiplies two polynomials, and then takes the remainder by long division.
fn slow_product(a: u8, b: u8) -> u8 {
  var product = 0
  for bit in 0..8 {
    if ((b >> bit) & 1) == 1 { product ^= Int(a) << bit }
  }

  for bit in reverse 8..15 {
    if ((product >> bit) & 1) == 1 { product ^= 0x11d << (bit - 8) }
  }

  u8(product)
}

test "every product and every inverse is right" {
  bytes = List.filled_by(256, b => u8(b))
  for a in bytes {
    var sum = [u8(0x5a); 257]
    add_multiple(edit sum, a, bytes)
    expect sum[..256] == bytes.map(b => slow_product(a, b) ^ 0x5a) and sum[256] == 0x5a
    if a != 0 { expect slow_product(a, inverse(a)) == 1 }
  }
}
