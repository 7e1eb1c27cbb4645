// What's large mustn't slow down the calls that have nothing to do with it.

import watchpath { Field, Limits, Simulator, Symbols, Type }
import ../src/sample { pointer }
import ./debugger { Debugger, four_watches }
import ./programs { add_pair, large_buffer, large_program }
import ./work { after, time_for }

// Points `p` at 0x200 and 0x240 in turn, and returns the reports.
fn Debugger.move_p(edit self, times: Int) -> List<Text> {
  var reports = List<Text>()
  for round in 0..times {
    reports += @write(0x100, pointer(if round % 2 == 0 { 0x200 } else { 0x240 })).1
  }

  reports
}

fn moved_beside_buffer(limits: Limits) -> Debugger {
  var debugger = large_program(limits)
  debugger.symbols.add_variable("p", 0x100, :pointer(:unsigned(1)))
  _ = debugger.watch("*p")
  _ = debugger.watch("buffer", may_step: true)
  after(debugger, 100ms, (edit own) => {
    expect own.move_p(5000) == ["*p changed from <null pointer> to 0"]
  })
}

test "a padded array that's too large for the watches doesn't slow another path's moves" {
  var debugger = moved_beside_buffer(four_watches)
  expect debugger.stepped() == [2] and debugger.watches() == "0x100+8 0x240+1"

  debugger.machine.refuses_loads = true
  expect debugger.write(large_buffer + 1, [7]) == (false, [])
  debugger.machine.refuses_loads = false

  _ = debugger.machine.write(large_buffer + 4, [7])
  expect debugger.watcher.after_write(edit debugger.machine, large_buffer + 4, 1)
      is [:changed(change)]
    and change.path == "buffer"
}

test "a padded array that's only crowded out doesn't slow another path's moves" {
  var debugger = moved_beside_buffer(Limits { slots: 1, max_size: 8 << 20 })
  expect debugger.stepped() == [2] and debugger.watches() == "0x0+1024"

  _ = debugger.unwatch(1)
  expect debugger.stepped() == [] and debugger.watches() == "0x800000+{8 << 20}"
}

// A table of pointers that are each in a region of their own.
fn Debugger.fill_table(edit self, address: u64, count: Int) {
  for at in 0..count {
    _ = @machine.write(address + u64(8 * at), pointer(u64(at + 1) << 32))
  }
}

test "a write that suspends one path or thousands is quick beside a padded array" {
  wild_count = each(4, 2000)
  var debugger = large_program(Limits { slots: 4, max_size: 1 << 31 })
  debugger.symbols.add_variable("timers", 0x100, :pointer(:pointer(:record("Timer"))))
  for at in 0..2000 { _ = debugger.watch("timers[{at}]->status") }
  _ = debugger.watch("buffer")
  debugger.fill_table(0x1000, wild_count)

  reason = "it takes at least 5 watches, and the machine has 4"
  expected =
    List.filled_by(wild_count - 3, at => "timers[{at + 3}]->status is no longer watched: {reason}")
  expect after(debugger, 500ms, (edit own) => {
    expect own.write(0x100, pointer(0x1000)).1 == expected
  }).watches() == "0x0+{16 << 20} 0x100000000+1 0x200000000+1 0x300000000+1"
}

const array_at: u64 = 0x1_0000
const item_count = 2048

// An array of records with one byte of data each, and the largest watch. If that's smaller than a
// record, the array's watches aren't next to each other.
data Shape { record_shift: RecordShift, watch_shift: WatchShift }
type RecordShift = Int where 1 <= it <= 5
type WatchShift = Int where 0 <= it <= 11

fn Shape.size(self) -> Size { item_count << @record_shift }

fn Shape.watches_needed(self) -> Size { @size() >> max(@record_shift, @watch_shift) }

// `padded` and `solid` are the same bytes, with and without padding.
fn Shape.debugger(self, slots: Size) -> Debugger {
  var symbols = Symbols()
  symbols.add_record("Item", 1 << @record_shift, [
    Field { name: "status", offset: 0, type: :unsigned(1) },
  ])

  symbols.add_variable("padded", array_at, :array(:record("Item"), item_count))
  symbols.add_variable("solid", array_at, :array(:unsigned(1), @size()))
  limits = Limits { slots, max_size: u64(1) << @watch_shift }
  Debugger(Simulator(limits, 0, Size(array_at) + @size()), symbols)
}

// How many watches the machine has, beside the number that the array takes.
type Room = nothing | too_few | just_enough

test "whatever is stepped and whatever moves, padding costs the moves nothing" (
  shape: Shape,
  room: Room,
  may_step: Bool,
  moves_padded_record: Bool,
) {
  var debugger = shape.debugger(match room {
    :nothing => 0
    :too_few => shape.watches_needed() / 2
    :just_enough => shape.watches_needed()
  })

  add_pair(edit debugger.symbols)
  target: Type = if moves_padded_record { :record("Pair") } else { :unsigned(1) }
  debugger.symbols.add_variable("p", 0x100, :pointer(target))
  _ = debugger.watch("*p", may_step: may_step or room == :nothing)

  var without_padding = copy debugger
  _ = without_padding.watch("solid", may_step: true)
  limit = time_for(without_padding, (edit own) => { _ = own.move_p(200) }) * 2

  id = debugger.watch("padded", may_step: true)
  expect after(debugger, limit, (edit own) => { _ = own.move_p(200) }).watcher.is_stepped(id)
}

const path_count = 200
type Count = Int where 1 <= it <= path_count / 2

test "however many paths a write suspends, it takes a few times as long as if they fit, at most" (
  shape: Shape,
  fitting: Count,
  extra: Count,
) {
  // These are the watches that the pointer and its table take.
  for_links = 8.ceil_div(1 << shape.watch_shift) + (8 * path_count).ceil_div(1 << shape.watch_shift)
  var debugger = shape.debugger(shape.watches_needed() + for_links + fitting)
  debugger.symbols.add_variable("items", 0x100, :pointer(:pointer(:record("Item"))))
  for at in 0..path_count { _ = debugger.watch("items[{at}]->status") }
  _ = debugger.watch("padded")

  debugger.fill_table(0x1000, fitting)
  limit = 3 * time_for(debugger, (edit own) => { expect own.write(0x100, pointer(0x1000)).1 == [] })

  debugger.fill_table(0x1000, fitting + extra)
  _ = after(debugger, limit, (edit own) => {
    reports = own.write(0x100, pointer(0x1000)).1
    expect reports.any(report => report.contains("no longer watched"))
  })
}

test "a write to an array's padding isn't slowed by the padded records that are watched inside it" {
  var debugger = Debugger(Simulator(four_watches, 0, 4 * path_count))
  add_pair(edit debugger.symbols)
  debugger.symbols.add_variable("pairs", 0, :array(:record("Pair"), path_count))
  _ = debugger.watch("pairs", may_step: true)
  _ = debugger.watch("pairs[0]", may_step: true)
  limit = 3 * time_for(debugger, (edit own) => { own.write_padding() })

  for at in 1..path_count { _ = debugger.watch("pairs[{at}]", may_step: true) }
  _ = after(debugger, limit, (edit own) => { own.write_padding() })
}

fn Debugger.write_padding(edit self) {
  for round in 0..10 * path_count { expect @write(u64(round % path_count * 4 + 1), [1]).1 == [] }
}
