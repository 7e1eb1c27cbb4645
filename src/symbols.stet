// What a debugger knows of a program: its records and its variables.

import ./types { Architecture, Type }

// Fields may overlap, as in a union. Bytes and bits that belong to no field are padding.
pub data Field { name: Text, offset: Size, type: Type }

pub data Variable { address: u64, type: Type }

type Record {
  size: Size,
  fields: Map<Text, Field>,
  // At least this many of its bytes aren't padding.
  least_data: Size,
}

pub type SymbolError =
  | duplicate_name(Text)
  | unknown_record(Text)
  | field_outside_record(Text)
  | variable_outside_memory(Text)
  | array_too_large

SymbolError is Shown {
  fn text(self) -> Text {
    match self {
      :duplicate_name(name) => "{name} is described twice"
      :unknown_record(name) => "the record {name} hasn't been described"
      :field_outside_record(name) => "the field {name} runs past the end of its record"
      :variable_outside_memory(name) => "the variable {name} runs past the last address"
      :array_too_large => "an array has more than 2^56 bytes"
    }
  }
}

pub type Symbols {
  pub readonly architecture: Architecture,
  records: Map<Text, Record>,
  variables: Map<Text, Variable>,
}

pub fn Symbols.new(architecture: Architecture = Architecture {}) -> Symbols {
  Symbols { architecture, records: Map(), variables: Map() }
}

// Describes a struct or a union. A record that it holds has to be described first, which keeps one
// from holding itself. One that it only points to can come later. A failure changes nothing.
pub fn Symbols.add_record(edit self, name: Str, size: Size, fields: [Field]) fails SymbolError {
  if @records.has(name) { fail :duplicate_name(name) }

  var record = Record { size, fields: Map(), least_data: 0 }, counted_to = 0
  for field in fields.sorted_by(field => field.offset) {
    end = field.offset + @size_of(field.type)
    if end > size { fail :field_outside_record(field.name) }
    if record.fields.has(field.name) { fail :duplicate_name(field.name) }
    record.fields[field.name] = field

    // Bytes that two fields share mustn't be counted twice.
    own = @least_data(field.type)
    shared = max(counted_to - field.offset, 0)
    record.least_data = max(record.least_data + max(own - shared, 0), own)
    counted_to = max(counted_to, end)
  }

  @records[name] = record
}

// Describes a variable that stays at one address. A failure changes nothing.
pub fn Symbols.add_variable(edit self, name: Str, address: u64, take type: Type) fails SymbolError {
  if @variables.has(name) { fail :duplicate_name(name) }
  if i128(address) + max(@size_of(type) - 1, 0) > @architecture.last_address() {
    fail :variable_outside_memory(name)
  }

  @variables[name] = Variable { address, type }
}

internal fn Symbols.variable(self, name: Str) -> read Variable? { @variables.get(name) }

internal fn Symbols.field(self, record: Str, name: Str) -> read Field? fails SymbolError {
  @record(record).fields.get(name)
}

fn Symbols.record(self, name: Str) -> read Record fails SymbolError {
  @records.get(name) else fail :unknown_record(name)
}

// A flexible array has no size of its own, as in C.
pub fn Symbols.size_of(self, type: Type) -> Size fails SymbolError {
  match type {
    :unsigned(size) | :signed(size) => size
    :bit_field(bits) => bits.size()
    :float32 => 4
    :float64 => 8
    :pointer(_) => @architecture.pointer_size
    :array(item, count) => Size.of(i128(@size_of(item)) * count) else fail :array_too_large
    :flexible_array(_) => 0
    :record(name) => @record(name).size
  }
}

// At least this many of a type's bytes aren't padding, and it's 0 only if all of them are. Unlike a
// mask, this costs nothing for a huge array.
internal fn Symbols.least_data(self, type: Type) -> Size fails SymbolError {
  match type {
    :array(item, count) => Size.of(i128(@least_data(item)) * count) else fail :array_too_large
    :record(name) => @record(name).least_data
    else => @size_of(type)
  }
}

// For each of a type's bytes, the bits that aren't padding.
internal fn Symbols.mask(self, type: Type) -> List<u8> fails SymbolError {
  var known = Map<Text, List<u8>>()
  @mask_using(type, edit known)
}

// `known` has the records' masks so far. Nested unions can reach one record in billions of ways.
// allow(may-not-terminate): a record can only hold those that were described before it.
fn Symbols.mask_using(self, type: Type, edit known: Map<Text, List<u8>>) -> List<u8>
    fails SymbolError {
  match type {
    :bit_field(bits) => bits.mask(@architecture.byte_order)
    :array(item, count) => {
      if @size_of(type) == 0 { [] } else { @mask_using(item, edit known).repeat(count) }
    }
    :record(name) => {
      if known.get(name) is some(mask) { return mask }
      record = @record(name)
      var mask = List.filled(record.size, u8(0))
      for _, field in record.fields {
        for at, bits in @mask_using(field.type, edit known) { mask[field.offset + at] |= bits }
      }

      known[name] = mask
      mask
    }
    else => List.filled(@size_of(type), u8(0xff))
  }
}
