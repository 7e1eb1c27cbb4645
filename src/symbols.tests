import random
import ./types { Bits }

fn field_at(name: Str, offset: Size, take type: Type) -> Field { Field { name, offset, type } }

test "a mask leaves out padding, in nested records, arrays and bit fields" {
  var symbols = Symbols()
  symbols.add_record("Flags", 3, [
    field_at("low", 0, :bit_field(Bits { width: 3 })),
    field_at("high", 0, :bit_field(Bits { skip: 7, width: 1 })),
    field_at("byte", 2, :unsigned(1)),
  ])

  symbols.add_record("Outer", 8, [field_at("flags", 1, :array(:record("Flags"), 2))])
  expect symbols.mask(:record("Outer")) == [0, 0x87, 0, 0xff, 0x87, 0, 0xff, 0]
}

test "a vast array of empty items adds nothing to a mask" {
  var symbols = Symbols()
  nothing = field_at("nothing", 0, :array(:array(:float64, 0), 1 << 55))
  symbols.add_record("A", 2, [nothing, field_at("byte", 1, :signed(1))])
  expect symbols.mask(:record("A")) == [0, 0xff]
}

// The state of a coroutine is like this, when it awaits the next one down in three places.
test "unions nested twenty deep get their mask at once" {
  var symbols = Symbols()
  symbols.add_record("State0", 2, [field_at("byte", 0, :unsigned(1))])
  for depth in 1..=20 {
    cases = List.filled_by(3, at => field_at("case{at}", 0, :record("State{depth - 1}")))
    symbols.add_record("State{depth}", 2, cases)
  }

  expect symbols.mask(:record("State20")) == [0xff, 0]
}

// Each record holds one bit of its own, and three of the last few records, plain or in arrays.
test "records that share their parts in any way get the right mask in good time" (seed: u64) {
  var rng = random.new(seed), symbols = Symbols(), masks = List<List<u8>>()
  for depth in 0..50 {
    size = 4 * depth + 1
    (offset, skip) = (rng.below(size), rng.below(8))
    var fields: List<Field> = [field_at("bit", offset, :bit_field(Bits { skip, width: 1 }))]
    var mask = List.filled_by(size, at => if at == offset { u8(1) << skip } else { 0 })
    for member in 0..min(depth, 3) {
      inner = depth - 1 - rng.below(min(depth, 3))
      start = rng.below(5)
      type: Type = :record("R{inner}")
      fields.push(
        field_at("m{member}", start, if rng.below(2) == 0 { type } else { :array(type, 1) })
      )
      for at, bits in masks[inner] { mask[start + at] |= bits }
    }

    symbols.add_record("R{depth}", size, fields)
    masks.push(mask)
  }

  expect symbols.mask(:record("R49")) == masks[49]
}

test "a record can point to itself, but can't hold itself" {
  var symbols = Symbols(Architecture { pointer_size: 4 })
  expect symbols.add_record("Node", 4, [
    field_at("next", 0, :record("Node")),
  ]) fails :unknown_record("Node")

  symbols.add_record("Node", 4, [field_at("next", 0, :pointer(:record("Node")))])
  expect symbols.size_of(:array(:record("Node"), 3)) == 12
}

test "a description that can't be right is refused" {
  var symbols = Symbols(Architecture { pointer_size: 4 })
  word = field_at("word", 1, :unsigned(4))
  expect symbols.add_record("A", 4, [word]) fails :field_outside_record("word")
  expect symbols.add_record("A", 8, [word, word]) fails :duplicate_name("word")
  symbols.add_record("A", 5, [word])
  expect symbols.add_record("A", 5, [word]) fails :duplicate_name("A")

  expect symbols.add_variable("x", 0xffff_fffd, :signed(4)) fails :variable_outside_memory("x")
  symbols.add_variable("x", 0xffff_fffc, :signed(4))
  expect symbols.add_variable("x", 0, :signed(4)) fails :duplicate_name("x")
  expect symbols.add_variable("y", 0, :array(:float64, 1 << 54)) fails :array_too_large
}

type Small = Int where 0 <= it <= 5

test "the quick count of a union's data is never too high" (parts: List<(Small, Small, Bool)>) {
  var symbols = Symbols(), fields = List<Field>()
  symbols.add_record("Padded", 3, [field_at("middle", 1, :unsigned(1))])
  for at, (offset, count, is_padded) in parts {
    item: Type = if is_padded { :record("Padded") } else { :unsigned(1) }
    fields.push(field_at("f{at}", offset, :array(item, count)))
  }

  symbols.add_record("Union", 20, fields)
  exact = symbols.mask(:record("Union")).count(bits => bits != 0)
  expect min(exact, 1) <= symbols.least_data(:record("Union")) <= exact
}
