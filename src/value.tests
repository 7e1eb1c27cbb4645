import ./types { Bits }

test "each kind of number is decoded in the machine's byte order" {
  (type, high_first, value) = each<(Type, List<u8>, Value)>(
    (:unsigned(3), [0x81, 2, 3], :unsigned(0x81_0203)),
    (:signed(2), [0xff, 0xfe], :signed(-2)),
    (:signed(8), [0x80, 0, 0, 0, 0, 0, 0, 0], :signed(Int.min_value())),
    (:bit_field(Bits { skip: 4, width: 8, is_signed: true }), [0x0f, 0xd0], :signed(-3)),
    (:float32, [0x3f, 0xc0, 0, 0], :float(1.5)),
    (:float64, [0xc0, 0x04, 0, 0, 0, 0, 0, 0], :float(-2.5)),
    (:pointer(:float32), [0x12, 0x34], :pointer(0x1234)),
    (:pointer(:float32), [0x80, 0, 0, 0, 0, 0, 0, 1], :pointer(0x8000_0000_0000_0001)),
  )

  expect decode(type, high_first, :big) == value
  expect decode(type, high_first.reversed(), :little) == value
}

test "a record or an array is given as it lies in memory" {
  type = each<Type>(:record("Word"), :array(:unsigned(1), 2))
  expect decode(type, [1, 2], each(ByteOrder.all)) == :bytes([1, 2])
}

test "a float prints as a number that reads back with the same bits" (number: F64) {
  for signed in [number, -number] {
    if not signed.is_finite() { continue }
    expect "{Value.float(signed)}".to_float()?.bits() == signed.bits()
  }
}
