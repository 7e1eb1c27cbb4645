// Turns the text of a path into a route. Paths are written as in C:
//
//     path    = "*" path | primary { "." name | "->" name | "[" (number | path) "]" }
//     primary = name | "(" path ")"

import scan { ParseError, Scanner }
import ./route { Index, Items, Offset, Route, Stride }
import ./symbols { Symbols }
import ./types { Type }

pub data Path { route: Route, type: Type }

// `at` is the offset in the path's text, in bytes.
pub data BadPath { at: Size, problem: Text }

BadPath is Shown {
  fn text(self) -> Text { "{@problem}, at offset {@at} of the path" }
}

pub fn parse(symbols: Symbols, text: Str) -> Path fails BadPath {
  var input = scan.new(text)
  path = parse_whole(symbols, edit input) catch e {
    fail match e {
      ParseError(error) => BadPath { at: error.offset, problem: error.message }
      TooDeep(_) => BadPath { at: input.offset(), problem: "the path is nested too deeply" }
      else => BadPath { at: input.offset(), problem: "{e}" }
    }
  }

  path
}

fn parse_whole(symbols: Symbols, edit input: Scanner) -> Path {
  path = parse_path(symbols, edit input)
  input.expect_end()
  if symbols.size_of(path.type) == 0 or symbols.least_data(path.type) == 0 {
    fail input.error_at(0, "it has no bytes to watch")
  }

  path
}

fn parse_path(symbols: Symbols, edit input: Scanner) -> Path {
  max_depth 256  // This guards the stack. C only promises 63 levels of parentheses.

  start = next_offset(edit input)
  if input.eat("*") {
    var path = parse_path(symbols, edit input)
    if not path.dereference() { fail input.error_at(start, "only a pointer can follow *") }
    return path
  }

  var path = if input.eat("(") {
    inner = parse_path(symbols, edit input)
    input.expect_token(")")
    inner
  } else {
    name = parse_name(edit input)
    variable = symbols.variable(name) else fail input.error_at(start, "there's no variable {name}")
    Path { route: Route { start: variable.address, steps: [] }, type: variable.type }
  }

  loop {
    at = next_offset(edit input)
    if input.eat("->") {
      if not path.dereference() { fail input.error_at(at, "only a pointer can come before ->") }
      path.add_field(symbols, edit input)
    } else if input.eat(".") {
      _ = path.dereference()  // As in gdb, a dot looks through a pointer.
      path.add_field(symbols, edit input)
    } else if input.eat("[") {
      path.add_index(symbols, edit input, at)
      input.expect_token("]")
    } else {
      return path
    }
  }
}

// Moves on to what a pointer points to. Returns false, and does nothing, for any other type.
fn Path.dereference(edit self) -> Bool {
  :pointer(target) = @type else return false
  @type = target
  @route.steps.push(:follow_pointer)
  true
}

fn Path.add_field(edit self, symbols: Symbols, edit input: Scanner) {
  at = next_offset(edit input)
  name = parse_name(edit input)
  :record(record) = @type else fail input.error_at(at, "only a record can have a field {name}")
  field = symbols.field(record, name) else fail input.error_at(at, "{record} has no field {name}")
  @type = field.type
  @add_offset(field.offset)
}

fn Path.add_index(edit self, symbols: Symbols, edit input: Scanner, bracket: Size) {
  var items = Items.pointer
  match copy @type {
    :array(item, count) => (@type, items) = (item, :array(count))
    :flexible_array(item) => (@type, items) = (item, :flexible_array)
    :pointer(_) => _ = @dereference()
    else => fail input.error_at(bracket, "only an array or a pointer can have an index")
  }

  item_size = symbols.size_of(@type)
  at = next_offset(edit input)
  if input.peek() is not some('0'..='9' | '-') {
    source = parse_path(symbols, edit input)
    bits = source.type.integer_bits() else fail input.error_at(at, "an index has to be an integer")
    stride = stride_of(item_size, input, at)
    @route.steps.push(:index(Index { route: source.route, bits, stride, within: items }))
    return
  }

  index = parse_number(edit input)
  if not items.has(index) {
    array = if items is :array(count) { "an array of {count}" } else { "a flexible array" }
    fail input.error_at(at, "the index {index} is outside {array}")
  }

  if index != 0 { @add_offset(i128(index) * stride_of(item_size, input, at)) }
}

// If the items are flexible arrays, there's no telling where any but the first begins.
fn stride_of(item_size: Size, input: Scanner, at: Size) -> Stride {
  Stride.of(item_size)
    else fail input.error_at(at, "the items have no size, so the index has to be 0")
}

fn Path.add_offset(edit self, bytes: Offset) {
  if bytes != 0 { @route.steps.push(:offset(bytes)) }
}

fn next_offset(edit input: Scanner) -> Size {
  _ = input.skip_to_token()
  input.offset()
}

fn is_in_name(c: Char) -> Bool {
  c is 'a'..='z' | 'A'..='Z' | '0'..='9' | '_' | '$' or Int(c) > 127
}

fn parse_name(edit input: Scanner) -> Str {
  name = input.eat_chars_while(is_in_name)
  if name.is_empty() { fail input.error("expected a name") }
  name
}

// Reads a whole number, in decimal or after 0x in hex.
fn parse_number(edit input: Scanner) -> Int {
  at = input.offset()
  sign = if input.eat("-") { -1 } else { 1 }
  radix = if input.eat("0x") or input.eat("0X") { 16 } else { 10 }
  digits = input.eat_chars_while(is_in_name)

  // C would read 010 as 8 and a person as 10, and a wrong guess would watch the wrong item.
  if radix == 10 and digits.size > 1 and digits.starts_with("0") {
    fail input.error_at(at, "an index can't begin with 0")
  }

  size = digits.parse_digits(radix) else fail input.error_at(at, "expected a 64-bit number")
  sign * (Int.of(size) else fail input.error_at(at, "expected a 64-bit number"))
}
