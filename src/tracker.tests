import ./path { parse }
import ./sample { current, heap, jobs, pointer, sample_machine, sample_symbols }
import ./simulator { Simulator }

type Rig { machine: Simulator, tracker: Tracker }

// Job 0 is current, and its owner is at the start of the heap.
fn Rig.new(text: Str) -> Rig {
  symbols = sample_symbols()
  var machine = sample_machine()
  _ = machine.write(current, pointer(jobs))
  _ = machine.write(jobs + 8, pointer(heap))
  parsed = parse(symbols, text)
  tracker = Tracker(machine, symbols.architecture, parsed, symbols.mask(parsed.type))
  Rig { machine, tracker }
}

fn Rig.write(edit self, address: u64, bytes: [u8]) -> Text {
  _ = @machine.write(address, bytes)
  written = Span.of(address, bytes.size) else panic("a test writes something")
  update = @tracker.after_write(@machine, written) else return "ignored"
  change = if update.change is some((before, after)) { "{before} to {after}" } else { "same" }
  if update.has_moved { "moved, {change}" } else { change }
}

test "it follows a value through moves, nulls and wild pointers" {
  var rig = Rig("current->owner->status")
  expect rig.write(heap + 2, [0xff]) == "0 to -1"
  expect rig.write(heap + 1, [9, 0xff, 9]) == "same"
  expect rig.write(heap, [1, 1]) == "ignored"
  expect rig.write(current, pointer(jobs)) == "same"
  expect rig.write(jobs + 8, [0x10]) == "moved, -1 to 0"
  expect rig.write(heap + 2, [7]) == "ignored"
  expect rig.write(jobs + 8, [0x20]) == "moved, same"
  expect rig.write(jobs + 8, pointer(0)) == "moved, 0 to <null pointer>"
  expect rig.write(current, pointer(8)) == "moved, same"
  expect rig.tracker.value() == :missing(:unreadable)
  expect rig.write(current, pointer(jobs)) == "moved, same"
  expect rig.write(jobs + 8, pointer(heap)) == "moved, <null pointer> to 7"
  expect rig.write(jobs + 8, pointer(0x9000)) == "moved, 7 to <unreadable>"
}

test "a bit field ignores the others in its byte" {
  var rig = Rig("current->owner->is_admin")
  expect rig.write(heap + 4, [0b1111_0111]) == "same"
  expect rig.write(heap + 4, [0b0000_1000]) == "0 to 1"
}

test "a record ignores its padding" {
  var rig = Rig("*current->owner")
  expect rig.write(heap + 5, [1, 1, 1]) == "ignored"
  expect rig.write(heap + 3, [1, 0xf0, 1]) == "same"
  expect rig.write(heap + 2, [5, 5])
    == "bytes 00000000000000000000000000000000 to bytes 00000500000000000000000000000000"

  var needs = List<Span>()
  rig.tracker.add_needs(edit needs)
  expect needs.map(span => "{span.first.hex(1)}-{span.last.hex(1)}")
    == ["1000-1007", "1028-102f", "1100-1102", "1104-1104", "1108-110f"]
}

test "floats are compared by their bits" {
  var rig = Rig("current->owner->load")
  expect rig.write(heap + 8, 1.5.bits().le_bytes()) == "0 to 1.5"
  expect rig.write(heap + 14, [0xff, 0x7f]) == "1.5 to NaN"
  expect rig.write(heap + 14, [0xff, 0x7f]) == "same"

  rig = Rig("current->share")
  expect rig.write(jobs + 3, [0x80]) == "0 to -0"
  expect rig.write(jobs, F32(0.25).bits().le_bytes()) == "-0 to 0.25"
}
