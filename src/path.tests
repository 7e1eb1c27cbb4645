import ./sample { current, heap, jobs, pointer, running, sample_machine, sample_symbols }
import ./route { Missing, place }
import ./simulator { Simulator }
import ./spans { Span }
import ./types { Architecture }

fn address_of(route: Route, machine: Simulator, edit links: List<Span>) -> u64 fails Missing {
  place(Architecture {}, route.follow(machine, Architecture {}, edit links), 1).first
}

// Where a path leads, and through which links. Job 1 is current, and it alone has an owner,
// whose id is 3. `running` is -1.
fn followed(text: Str) -> Text {
  symbols = sample_symbols()
  var machine = sample_machine(), links = List<Span>()
  _ = machine.write(current, pointer(jobs + 24))
  _ = machine.write(jobs + 24 + 8, pointer(heap))
  _ = machine.write(jobs + 24 + 16, pointer(u64.max_value() - 9))

  _ = machine.write(running, [0xff])
  _ = machine.write(heap, [3])

  route = parse(symbols, text).route
  end = address_of(route, machine, edit links).hex(1) catch e { e.name }
  "{end} by [{links.map(link => link.first.hex(1)).join(" ")}]"
}

test followed {
  "current"                       => "1000 by []"
  "jobs[3].next"                  => "1078 by []"
  "current->owner->status"        => "1102 by [1000 1040]"
  "current.owner.status"          => "1102 by [1000 1040]"
  " ( * current ) . owner [ 0 ] " => "1100 by [1000 1040]"
  "*current->owner"               => "1100 by [1000 1040]"
  "current[-1].owner"             => "1028 by [1000]"
  "current->owner->name[0x1f]"    => "112f by [1000 1040]"
  "current[1].owner->status"      => "null_pointer by [1000 1058]"
  "current[100].owner->status"    => "unreadable by [1000 19a0]"
  "current[-1000].owner"          => "unreadable by [1000]"
  "current->next->owner->id"      => "unreadable by [1000 1048]"
  "jobs[current->owner->id]"      => "1068 by [1000 1040 1100]"
  "current[running]"              => "1020 by [1000 1008]"
  "jobs[running].owner->id"       => "bad_index by [1008]"
  "jobs[jobs[0].owner->id]"       => "null_pointer by [1028]"
  "current->next->next"           => "unreadable by [1000 1048]"
  "current[-0x1].owner"           => "1028 by [1000]"
  "current->owner->name[0XFFFF]"  => "1110f by [1000 1040]"
  "current[0x0800000000000000]"   => "c000000000001038 by [1000]"
  "current[0x7fffffffffffffff]"   => "unreadable by [1000]"
  "current[-0x7fffffffffffffff]"  => "unreadable by [1000]"
}

// Where a path leads when `list` is a variable of some type at `heap`, whose first bytes point to
// itself, and `running` is `index`. Returns none if the path is refused or leads nowhere.
fn end_of(take type: Type, text: Str, index: i8) -> u64? {
  var symbols = sample_symbols(), machine = sample_machine(), links = List<Span>()
  symbols.add_variable("list", heap, type) catch _ { return none }
  _ = machine.write(heap, pointer(heap))
  _ = machine.write(running, [u8.wrap(index)])
  parsed = parse(symbols, text) catch _ { return none }
  address_of(parsed.route, machine, edit links) catch _ { none }
}

test "an index leads to its own item, and never out of an array" {
  (type, first, last) = each<(Type, Int, Int)>(
    (:array(:signed(2), 0), 0, -1),
    (:array(:signed(2), 5), 0, 4),
    (:flexible_array(:signed(2)), 0, 127),
    (:pointer(:signed(2)), -128, 127),
  )

  for index in -128..=127 {
    item = if first <= index <= last { some(u64(i128(heap) + 2 * index)) } else { none }
    expect end_of(type, "list[{index}]", 0) == item
    expect end_of(type, "list[running]", i8(index)) == item
  }
}

test "only where a path ends has to be an address, and not each sum on the way" {
  (row, column) = (each(-2..=1), each(0..=4))
  columns = Int(heap) + each(-2..=2)
  type: Type = :pointer(:array(:unsigned(1), columns))
  end = u64.of(i128(heap) + row * columns + column)
  expect end_of(type, "list[{row}][{column}]", 0) == end
  expect end_of(type, "list[running][{column}]", i8(row)) == end
  expect end_of(type, "list[{row}][running]", i8(column)) == end
}

test "two indexes never lead to the same place" (item: Type) {
  type = each<Type>(:array(item, 3), :flexible_array(item), :pointer(item))
  rest = each("", "[0]", "[0][0]")
  first = end_of(type, "list[0]{rest}", 0)
  for text in ["list[1]{rest}", "list[running]{rest}"] {
    if end_of(type, text, 1) is some(second) { expect first != second }
  }
}

fn refusal(text: Str) -> Text {
  symbols = sample_symbols()
  _ = parse(symbols, text) catch e { return "{e.at}: {e.problem}" }
  "accepted"
}

test refusal {
  ""                             => "0: expected a name"
  "curent"                       => "0: there's no variable curent"
  "current->ownr"                => "9: Job has no field ownr"
  "current->"                    => "9: expected a name"
  "current->share.x"             => "15: only a record can have a field x"
  "jobs[0]->owner"               => "7: only a pointer can come before ->"
  "*jobs[0]"                     => "0: only a pointer can follow *"
  "jobs[0][0]"                   => "7: only an array or a pointer can have an index"
  "jobs[4]"                      => "5: the index 4 is outside an array of 4"
  "jobs[-1]"                     => "5: the index -1 is outside an array of 4"
  "current->owner->name[-1]"     => "21: the index -1 is outside a flexible array"
  "jobs[current]"                => "5: an index has to be an integer"
  "jobs[]"                       => "5: expected a name"
  "jobs[01]"                     => "5: an index can't begin with 0"
  "current[9223372036854775808]" => "8: expected a 64-bit number"
  "current->owner->name"         => "0: it has no bytes to watch"
  "*handle"                      => "7: the record Opaque hasn't been described"
  "handle"                       => "accepted"
}

test "a target that's too large to exist is refused" {
  var symbols = sample_symbols()
  symbols.add_variable("vast", 0, :pointer(:array(:record("Job"), (1 << 56) / 22)))
  expect parse(symbols, "*vast") fails BadPath { problem: "an array has more than 2^56 bytes", .. }
}

// This is C's `int (*grid)[columns]`, where `columns` isn't a constant.
test "only the first of some rows of unknown length can be reached" {
  var symbols = sample_symbols()
  symbols.add_variable("grid", 0, :pointer(:flexible_array(:signed(4))))
  expect parse(symbols, each("grid[2][1]", "grid[running][1]")) fails BadPath { at: 5, .. }
  expect parse(symbols, "grid[0][1]").route == parse(symbols, "(*grid)[1]").route
}

test "a record that's all padding is refused" {
  var symbols = Symbols()
  symbols.add_record("Blank", 4, [])
  symbols.add_variable("blank", 0, :record("Blank"))
  expect parse(symbols, "blank") fails BadPath { problem: "it has no bytes to watch", .. }
}

test "a name can have whatever a C compiler allows" {
  name = each("Top_9", "$this", "größe")
  var symbols = Symbols()
  symbols.add_variable(name, 0x20, :unsigned(1))
  expect parse(symbols, name).route.start == 0x20
}

test "a path has to be whole" {
  symbols = sample_symbols()
  expect parse(symbols, each("jobs[0", "(current", "current)", "current jobs")) fails BadPath { .. }
}

test "a long path is accepted, but not one that would overflow the stack" {
  expect refusal("current" + "->next".repeat(1000)) == "accepted"
  expect refusal("(".repeat(100_000)) == "256: the path is nested too deeply"
  expect refusal("jobs[".repeat(100_000)).ends_with("the path is nested too deeply")
  expect refusal("jobs[".repeat(120) + "running" + "].owner->id".repeat(120)) == "accepted"
}
