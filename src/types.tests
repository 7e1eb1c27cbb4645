import random

test "the byte order decides which end of a byte comes first" {
  bits = Bits { skip: 6, width: 5 }
  expect bits.mask(:little) == [0b1100_0000, 0b0000_0111]
  expect bits.mask(:big) == [0b0000_0011, 0b1110_0000]
  expect bits.decode([0b0111_1111, 0b1111_1100], :little) == 0b100_01
  expect bits.decode([0b1111_1101, 0b1001_1111], :big) == 0b01_100
}

test "the largest and smallest integers keep their values" {
  expect Bits { width: 64 }.decode([u8(0xff); 8], :little) == u64.max_value()
  expect Bits { width: 64, is_signed: true }.decode([0x80, 0, 0, 0, 0, 0, 0, 0], :big)
    == Int.min_value()
}

test "every bit field agrees with reading it a bit at a time" {
  order = each(ByteOrder.all)
  var rng = random.new(1)
  for skip in 0..8 {
    for width in 1..=64 {
      for _ in 0..8 {
        bytes = List.filled_by((skip + width + 7) / 8, _ => u8(rng.below(256)))
        var number: i128 = 0, modulus: i128 = 1, mask = List.filled(bytes.size, u8(0))
        for rank in 0..width {
          at = if order == :little { skip + rank } else { skip + width - 1 - rank }
          bit = u8(1) << if order == :little { at % 8 } else { 7 - at % 8 }
          mask[at / 8] |= bit
          if (bytes[at / 8] & bit) != 0 { number += modulus }
          modulus *= 2
        }

        expect Bits { skip, width }.mask(order) == mask
        expect Bits { skip, width }.decode(bytes, order) == number
        expect Bits { skip, width, is_signed: true }.decode(bytes, order)
          == if number < modulus / 2 { number } else { number - modulus }
      }
    }
  }
}
