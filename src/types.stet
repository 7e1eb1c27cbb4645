// The types of the debugged program, and how their numbers are stored.

must only panic explicitly

part proofs/bits

pub type ByteOrder = little | big
pub type IntegerSize = Int where 1 <= it <= 8

pub data Architecture { pointer_size: IntegerSize = 8, byte_order: ByteOrder = :little }

pub fn Architecture.last_address(self) -> u64 {
  claim result == (1 << (8 * @pointer_size)) - 1

  u64.max_value() >> (64 - 8 * @pointer_size)
}

// An integer's size is in bytes. A record is named and not spelled out, so that it can point to its
// own kind. A pointer may name a record that's never described, as `void *` would.
pub type Type =
  | unsigned(IntegerSize)
  | signed(IntegerSize)
  | bit_field(Bits)
  | float32
  | float64
  | pointer(Type)
  | array(Type, Size)
  | flexible_array(Type)
  | record(Text)

pub type BitOffset = Int where 0 <= it <= 7
pub type BitWidth = Int where 1 <= it <= 64

// An integer of `width` bits, which begins `skip` bits into its first byte. As in DWARF, they're
// counted from the low end on a little-endian machine, and from the high end on a big-endian one.
pub data Bits { skip: BitOffset = 0, width: BitWidth, is_signed: Bool = false }

// Returns how an integer type is stored, or none for any other type.
pub fn Type.integer_bits(self) -> Bits? {
  match self {
    :unsigned(size) => Bits { width: 8 * size }
    :signed(size) => Bits { width: 8 * size, is_signed: true }
    :bit_field(bits) => bits
    :float32 | :float64 | :pointer(_) | :array(_, _) | :flexible_array(_) | :record(_) => none
  }
}

// The number of bytes that hold any of the bits.
pub fn Bits.size(self) -> Size {
  claim 8 * (result - 1) < @skip + @width <= 8 * result

  (@skip + @width + 7) / 8
}

// The integer's bits in each of its bytes.
pub fn Bits.mask(self, order: ByteOrder) -> List<u8> {
  List.filled_by(@size(), at => {
    from = max(@skip - 8 * at, 0)
    to = min(@skip + @width - 8 * at, 8)
    from_low_end = u8((1 << to) - (1 << from))
    if order == :little { from_low_end } else { from_low_end.reverse_bits() }
  })
}

// The integer that's stored in these bytes, said plainly.
pub spec fn Bits.number_in(self, bytes: [u8], order: ByteOrder) -> Int {
  opaque
  unsigned = bits_of(number_in(bytes, order), @bits_below(order), @width)
  if @is_signed and unsigned >= 1 << (@width - 1) { unsigned - (1 << @width) } else { unsigned }
}

spec fn Bits.bits_below(self, order: ByteOrder) -> Int {
  if order == :little { @skip } else { 8 * @size() - @skip - @width }
}

spec fn bits_of(number: Int, from: BitOffset, width: BitWidth) -> Int {
  (number >> from) % (1 << width)
}

pub fn Bits.decode(self, bytes: [u8], order: ByteOrder) -> i128 {
  require bytes.size == @size()
  claim never panics
  claim result == @number_in(bytes, order)
  claim if @is_signed {
    Int.min_value() <= result <= Int.max_value()
  } else {
    0 <= result <= u64.max_value()
  }

  // A field that straddles nine bytes has one more than a word holds.
  var word = load_word(bytes.first_items(8), order)
  extra = if bytes.size == 9 { u64(bytes[8]) } else { 0 }

  proof joins_ninth_byte(bytes, order)
  proof if order == :little {
    little_field(self, word, extra)
  } else {
    big_field(self, word, extra)
  }

  // The field is moved to the top of the word, which drops the neighbors above it.
  match order {
    :little => {
      word = (word >> @skip) | ((extra << 56) <<% (8 - @skip))
      word = word <<% (64 - @width)
    }
    :big => {
      word = word <<% (64 - 8 * min(bytes.size, 8) + @skip)
      word |= extra >> (8 - @skip)
    }
  }

  proof sign_extends(word, @width)
  if @is_signed { Int.wrap(word) >> (64 - @width) } else { word >> (64 - @width) }
}

pub spec fn number_in(bytes: [u8], order: ByteOrder) -> Int {
  if order == :little { little_endian(bytes) } else { big_endian(bytes) }
}

// The unsigned number in up to eight bytes.
pub fn load_word(bytes: [u8], order: ByteOrder) -> u64 {
  require bytes.size <= 8
  claim result == number_in(bytes, order)

  if bytes.size == 8 {
    return if order == :little { bytes.load_le64(0) } else { bytes.load_be64(0) }
  }

  var word: u64 = 0
  match order {
    :little => for byte in reverse bytes { word = (word <<% 8) | byte }
    :big => for byte in bytes { word = (word <<% 8) | byte }
  }

  word
}
