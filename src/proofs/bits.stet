// Why the shifts in `Bits.decode` pick out the right bits.

part of types

proof fn joins_ninth_byte(bytes: [u8], order: ByteOrder) {
  claim if bytes.size == 9 {
    number_in(bytes, order)
      == if order == :little {
        number_in(bytes[..8], order) + (Int(bytes[8]) << 64)
      } else {
        (number_in(bytes[..8], order) << 8) + bytes[8]
      }
  }
}

proof fn little_field(bits: Bits, word: u64, extra: u64) {
  require extra < 256

  spec low = (word >> bits.skip) | ((extra << 56) <<% (8 - bits.skip))
  claim (u64(low) <<% (64 - bits.width)) >> (64 - bits.width)
    == bits_of(Int(word) + (Int(extra) << 64), bits.skip, bits.width)

  // The field lies in the low 64 bits of what's left after the shift.
  keeps_low_bits((Int(word) + (Int(extra) << 64)) >> bits.skip, u64(low), bits.width)
}

proof fn keeps_low_bits(number: Int, low: u64, width: BitWidth) {
  require number >= 0, low == number % (1 << 64)
  claim (low <<% (64 - width)) >> (64 - width) == number % (1 << width)
}

proof fn big_field(bits: Bits, word: u64, extra: u64) {
  spec size = bits.size()

  require if size == 9 { extra < 256 } else { extra == 0 and word < 1 << (8 * size) }

  spec number = if size == 9 { (Int(word) << 8) + extra } else { Int(word) }
  claim ((word <<% (64 - 8 * min(size, 8) + bits.skip)) | (extra >> (8 - bits.skip)))
      >> (64 - bits.width)
    == bits_of(number, bits.bits_below(:big), bits.width)
}

proof fn sign_extends(word: u64, width: BitWidth) {
  spec unsigned = Int(word >> (64 - width))
  claim Int.wrap(word) >> (64 - width)
    == if unsigned >= 1 << (width - 1) { unsigned - (1 << width) } else { unsigned }
}
