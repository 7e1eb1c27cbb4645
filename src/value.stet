import codec
import ./route { Missing }
import ./types { Bits, ByteOrder, Type, load_word, number_in }

// A record or an array is given as its bytes, as they lie in memory but with zeros for padding.
pub type Value =
  | unsigned(u64)
  | signed(Int)
  | float(F64)
  | pointer(u64)
  | bytes(List<u8>)
  | missing(Missing)

Value is Shown {
  fn text(self) -> Text {
    match self {
      :unsigned(number) => "{number}"
      :signed(number) => "{number}"
      // Stet prints -0 as 0, which would make a change between them look like none.
      :float(number) if number.bits() == 1 << 63 => "-0"
      :float(number) => "{number}"
      :pointer(address) => "0x{address.hex(1)}"
      :bytes(bytes) => "bytes {codec.hex(bytes)}"
      :missing(:null_pointer) => "<null pointer>"
      :missing(:bad_index) => "<index out of range>"
      :missing(:unreadable) => "<unreadable>"
    }
  }
}

// Whether a value of this type can have this many bytes.
pub fn can_have_size(type: Type, size: Size) -> Bool {
  if type.integer_bits() is some(bits) { return size == bits.size() }
  match type {
    :float32 => size == 4
    :float64 => size == 8
    :pointer(_) => size <= 8
    else => true
  }
}

// Whether this is the value that some bytes hold.
pub spec fn Value.is_stored_in(self, bytes: [u8], type: Type, order: ByteOrder) -> Bool {
  opaque
  number = number_in(bytes, order)
  match type {
    :unsigned(size) => @is_integer_in(bytes, Bits { width: 8 * size }, order)
    :signed(size) => @is_integer_in(bytes, Bits { width: 8 * size, is_signed: true }, order)
    :bit_field(bits) => @is_integer_in(bytes, bits, order)
    :float32 => 0 <= number < 1 << 32 and identical(self, :float(F64(F32.from_bits(u32(number)))))
    :float64 => 0 <= number < 1 << 64 and identical(self, :float(F64.from_bits(u64(number))))
    :pointer(_) => self is :pointer(address) and address == number
    :array(_, _) | :flexible_array(_) | :record(_) => self is :bytes(held) and held == bytes
  }
}

spec fn Value.is_integer_in(self, bytes: [u8], bits: Bits, order: ByteOrder) -> Bool {
  match self {
    :signed(number) => bits.is_signed and number == bits.number_in(bytes, order)
    :unsigned(number) => not bits.is_signed and number == bits.number_in(bytes, order)
    else => false
  }
}

pub fn decode(type: Type, bytes: [u8], order: ByteOrder) -> Value {
  require can_have_size(type, bytes.size)
  claim never panics
  claim result.is_stored_in(bytes, type, order)

  if type.integer_bits() is some(bits) {
    number = bits.decode(bytes, order)
    return if bits.is_signed { :signed(Int(number)) } else { :unsigned(u64(number)) }
  }

  match type {
    :float32 => :float(F64(F32.from_bits(u32(load_word(bytes, order)))))
    :float64 => :float(F64.from_bits(load_word(bytes, order)))
    :pointer(_) => :pointer(load_word(bytes, order))
    else => :bytes(copy bytes)
  }
}
