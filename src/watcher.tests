import ./sample { current, heap, jobs, pointer, running, sample_machine, sample_symbols }
import ./simulator { Simulator }
import ./strict_machine { StrictMachine }
import ./symbols { Field }
import ./types { Architecture, Type }

type Session { machine: StrictMachine, symbols: Symbols, watcher: Watcher }

// Job 0 is current, and its owner is at the start of the heap.
fn Session.new(slots: Size) -> Session {
  var machine = StrictMachine { simulator: sample_machine(slots) }
  _ = machine.write(current, pointer(jobs))
  _ = machine.write(jobs + 8, pointer(heap))
  Session { watcher: Watcher(machine.simulator.limits), machine, symbols: sample_symbols() }
}

fn Session.watch(edit self, text: Str) -> PathId { @watcher.watch(edit @machine, @symbols, text) }

// As in a real debugger, the watcher only hears of a write that traps.
fn Session.write(edit self, address: u64, bytes: [u8]) -> Text {
  if not @machine.write(address, bytes) { return "no trap" }
  @watcher.after_write(edit @machine, address, bytes.size).map(report => "{report}").join("; ")
}

fn Session.refresh(edit self) -> Text {
  @watcher.refresh(edit @machine).map(report => "{report}").join("; ")
}

fn Session.watches(self) -> Text { @machine.simulator.watches.map(watch => "{watch}").join(" ") }

test "the watches follow the current job's owner" {
  var session = Session(4)
  id = session.watch("current->owner->status")
  expect session.watches() == "0x1000+8 0x1028+8 0x1102+1"
  expect session.write(heap + 2, [1]) == "current->owner->status changed from 0 to 1"
  expect session.write(heap, [1, 1]) == "no trap"

  expect session.write(jobs + 32, pointer(heap + 16)) == "no trap"
  expect session.write(current, pointer(jobs + 24)) == "current->owner->status changed from 1 to 0"
  expect session.watches() == "0x1000+8 0x1040+8 0x1112+1"
  expect session.write(heap + 2, [2]) == "no trap"

  expect session.write(current, pointer(0))
    == "current->owner->status changed from 0 to <null pointer>"
  expect session.watches() == "0x1000+8"

  expect session.watcher.unwatch(edit session.machine, id) and session.watches() == ""
  expect not session.watcher.unwatch(edit session.machine, id)
  expect session.watcher.value(id) is none and session.watch("current") != id
}

test "paths share watches, and what lies between their fields is filtered out" {
  var session = Session(3)
  _ = session.watch("current->owner->status")
  level = session.watch("current->owner->level")
  expect session.watches() == "0x1000+8 0x1028+8 0x1100+8"
  expect session.write(heap, [1, 1]) == "" and session.write(heap + 3, [1]) == ""
  expect session.write(heap + 2, [3, 0, 5])
    == "current->owner->status changed from 0 to 3; current->owner->level changed from 0 to 5"

  _ = session.watcher.unwatch(edit session.machine, level)
  expect session.watches() == "0x1000+8 0x1028+8 0x1102+1"
}

test "a path that can't be covered is refused, and the others carry on" {
  var session = Session(3)
  _ = session.watch("current->owner->status")
  expect session.watch("jobs[2].share") fails NoRoom { needed: 4, slots: 3 }
  expect session.watch("jobs[2].shar") fails BadPath { .. }
  expect session.write(heap + 2, [1]) == "current->owner->status changed from 0 to 1"
}

test "a huge array is refused without being read" {
  var session = Session(4)
  session.symbols.add_variable("all", 0, :array(:record("Job"), 1 << 50))
  expect session.watch("all") fails NoRoom { needed: 0xa_0000_0000_0000, slots: 4 }
}

test "a huge record is refused even if only one field of it is described" {
  var session = Session(4)
  session.symbols.add_record("Arena", 1 << 45, [
    Field { name: "used", offset: 0, type: :signed(8) },
  ])
  session.symbols.add_variable("arena", heap, :record("Arena"))
  expect session.watch("arena") fails TooLarge { size: 0x2000_0000_0000, limit: 0x400_0000 }
  expect session.watch("arena.used") == 1
}

test "a debugger can choose the largest target, whose padding counts" {
  var machine = sample_machine(), symbols = sample_symbols()
  var watcher = Watcher(machine.limits, max_target_size: 24)
  expect watcher.watch(edit machine, symbols, "jobs[0]") == 1

  watcher = Watcher(machine.limits, max_target_size: 23)
  expect watcher.watch(edit machine, symbols, "jobs[0]") fails TooLarge { size: 24, limit: 23 }
  expect "{TooLarge { size: 24, limit: 23 }}"
    == "it has 24 bytes, and the watcher's max_target_size is 23"
}

test "a target that no memory could hold is refused, whatever its shape and the limits" {
  size = 1 << each(45..=56)
  limits = Limits { slots: each(4, 1 << 20), max_size: each(u64(8), 1 << 31, 1 << 63) }
  var symbols = Symbols(), machine = Simulator(limits, 0, 8), watcher = Watcher(limits)
  symbols.add_record("Sparse", size / 8, [Field { name: "byte", offset: 0, type: :unsigned(1) }])
  item = each<Type>(:record("Sparse"), :unsigned(1))
  symbols.add_variable("vast", 0, :pointer(:array(item, size / symbols.size_of(item))))
  _ = machine.write(0, pointer(each(0, 8)))

  expect watcher.watch(edit machine, symbols, "*vast") fails _
  expect machine.watches.is_empty()
}

test "a path that moves out of reach reports its change, and is then suspended" {
  var session = Session(4)
  status = session.watch("current->owner->status")
  owner = session.watch("jobs[0].owner->id")
  _ = session.write(jobs + 32, pointer(heap + 16))
  _ = session.write(heap + 18, [9])

  expect session.write(current, pointer(jobs + 24))
    == "current->owner->status changed from 0 to 9; current->owner->status is no longer watched: "
      + "it takes at least 5 watches, and the machine has 4"

  expect not session.watcher.is_active(status) and session.watcher.value(status) is none
  expect session.watcher.is_active(owner) and session.watches() == "0x1028+8 0x1100+2"
}

test "refresh finds what changed without a trap" {
  var session = Session(4)
  id = session.watch("current->owner->id")
  _ = session.machine.write(heap, [1, 1])
  expect session.watcher.refresh(edit session.machine) == [
    :changed(Change {
      id,
      path: "current->owner->id",
      before: :unsigned(0),
      after: :unsigned(257),
    }),
  ]

  expect session.watcher.refresh(edit session.machine).is_empty()
}

test "a resumed path reports what happened while it was suspended" {
  var session = Session(3)
  id = session.watch("current->owner->id")
  expect session.watcher.resume(edit session.machine, id) is none

  // Here the field straddles two blocks of eight, and so takes a fourth watch.
  expect session.write(jobs + 8, pointer(heap + 7)).contains("no longer watched")
  expect session.write(heap + 7, [4]) == "no trap"
  expect session.watcher.resume(edit session.machine, id) fails NoRoom { needed: 4, slots: 3 }

  expect session.write(jobs + 8, pointer(heap + 6)) == "no trap"
  expect session.watcher.resume(edit session.machine, id) is some(change)
    and "{change}" == "current->owner->id changed from 0 to 1024"

  expect session.write(heap + 7, [0]) == "current->owner->id changed from 1024 to 0"
  expect session.watcher.resume(edit session.machine, id + 1) fails UnknownPath { .. }
}

test "an index in memory is a link, just as a pointer is" {
  var session = Session(4)
  _ = session.watch("jobs[running].owner")
  expect session.watches() == "0x1008+1 0x1028+8"
  expect session.write(running, [1]) == "jobs[running].owner changed from 0x1100 to 0x0"
  expect session.watches() == "0x1008+1 0x1040+8"
  expect session.write(running, [4])
    == "jobs[running].owner changed from 0x0 to <index out of range>"
  expect session.watches() == "0x1008+1"
}

test "an empty stack has no top item, even if its array is flexible" {
  var session = Session(4)
  session.symbols.add_record("Stack", 2, [
    Field { name: "top", offset: 0, type: :signed(1) },
    Field { name: "pushes", offset: 1, type: :unsigned(1) },
    Field { name: "items", offset: 2, type: :flexible_array(:unsigned(1)) },
  ])

  session.symbols.add_variable("stack", heap, :record("Stack"))
  _ = session.watch("stack.items[stack.top]")
  expect session.write(heap, [0xff])
    == "stack.items[stack.top] changed from 0 to <index out of range>"
  expect session.write(heap + 1, [9]) == "no trap"
}

test "a field at address 0 is watched even if its record begins before that" {
  var machine = Simulator(Limits { slots: 3, max_size: 8 }, 0, 32), symbols = Symbols()
  symbols.add_record("Node", 14, [Field { name: "count", offset: 2, type: :unsigned(2) }])
  symbols.add_variable("head", 8, :pointer(:record("Node")))
  symbols.add_variable("pick", 16, :signed(1))
  _ = machine.write(8, pointer(376))
  _ = machine.write(16, [u8.wrap(-27)])
  var watcher = Watcher(machine.limits)
  id = watcher.watch(edit machine, symbols, "head[pick].count")
  expect watcher.value(id) == :unsigned(0) and machine.write(0, [1])
}

test "a write that wraps around the top of memory is noticed at the bottom" {
  architecture = Architecture { pointer_size: each(2, 8) }
  var machine = Simulator(Limits { slots: 1, max_size: 1 }, 0, 1), symbols = Symbols(architecture)
  symbols.add_variable("first", 0, :unsigned(1))
  var watcher = Watcher(machine.limits)
  _ = watcher.watch(edit machine, symbols, "first")

  _ = machine.write(0, [1])
  expect watcher.after_write(edit machine, 0, 0).is_empty()
  expect watcher.after_write(edit machine, architecture.last_address(), 2).size == 1
}

test "a write that maps in a target or a link is reported" {
  var session = Session(4)
  session.machine.set_mapped(jobs + 8, 8, false)
  session.machine.set_mapped(heap, 16, false)
  id = session.watch("current->owner->id")
  expect session.watcher.value(id) == :missing(:unreadable)
  expect session.watches() == "0x1000+8 0x1028+8"

  expect session.write(jobs + 8, pointer(heap)) == ""
  expect session.write(heap, [7]) == ""
  expect session.write(heap + 1, [0]) == "current->owner->id changed from <unreadable> to 7"
}

test "refresh reports a value that's unmapped, and again when it's back" {
  var session = Session(4)
  id = session.watch("current->owner->id")
  address = each(current + 7, jobs + 8, heap + 1)
  session.machine.set_mapped(address, 1, false)
  expect session.refresh() == "current->owner->id changed from 0 to <unreadable>"
  expect session.watcher.value(id) == :missing(:unreadable) and session.refresh() == ""

  session.machine.set_mapped(address, 1, true)
  expect session.refresh() == "current->owner->id changed from <unreadable> to 0"
  expect session.watches() == "0x1000+8 0x1028+8 0x1100+2"
}

test "a value is lost if the part that was written can't be read back" {
  var session = Session(4)
  id = session.watch("current->owner->id")
  expect session.machine.write(heap + 1, [1])
  session.machine.set_mapped(heap + 1, 1, false)
  expect session.watcher.after_write(edit session.machine, heap + 1, 1).map(report => "{report}")
    == ["current->owner->id changed from 0 to <unreadable>"]

  expect session.watcher.value(id) == :missing(:unreadable)
}

test "a record is unreadable while any of its padding is, which only refresh notices" {
  var session = Session(6)
  _ = session.watch("*current->owner")
  session.machine.set_mapped(heap + 6, 1, false)
  expect session.refresh().ends_with("00 to <unreadable>")
  expect session.write(heap + 6, [1]) == "no trap"
  expect session.refresh().contains("from <unreadable> to bytes")
}

test "refresh follows links that were redirected without a trap" {
  var session = Session(4)
  _ = session.watch("jobs[running].owner->status")
  _ = session.machine.write(running, [1])
  _ = session.machine.write(jobs + 32, pointer(heap + 16))
  _ = session.machine.write(heap + 18, [5])
  expect session.refresh() == "jobs[running].owner->status changed from 0 to 5"
  expect session.watches() == "0x1008+1 0x1040+8 0x1112+1"
}

test "refresh looks at both ends of memory" {
  address = each(0, u64(1) << 32, u64.max_value())
  var machine = Simulator(Limits { slots: 1, max_size: 1 }, address, 1), symbols = Symbols()
  symbols.add_variable("byte", address, :unsigned(1))
  var watcher = Watcher(machine.limits)
  _ = watcher.watch(edit machine, symbols, "byte")
  _ = machine.write(address, [1])
  expect watcher.refresh(edit machine).map(report => "{report}") == ["byte changed from 0 to 1"]
}

test "a link or a target that runs past the last address isn't loaded" {
  var session = Session(4)
  _ = session.watch("current->owner->id")
  lost = "current->owner->id changed from 0 to <unreadable>"
  expect session.write(each(current, jobs + 8), pointer(u64.max_value())) == lost
  expect session.write(current, pointer(u64.max_value() - 9)) == ""
  expect session.watches() == "0x1000+8"
}

test "a refused path doesn't use up an id" {
  var session = Session(3)
  session.symbols.add_variable("all", 0, :array(:record("Job"), 100))
  expect session.watch("current->owner->status") == 1
  expect session.watch(each("jobs[2].share", "all", "nothing")) fails _
  expect session.watch("current") == 2
}

test "a target that could never be covered is refused even while it's missing" {
  var session = Session(4)
  session.symbols.add_variable("fits", heap, :pointer(:array(:unsigned(1), 32)))
  session.symbols.add_variable("spills", heap, :pointer(:array(:unsigned(1), 33)))
  expect session.watch("*fits") == 1
  expect session.watch("*spills") fails NoRoom { needed: 5, slots: 4 }
}

test "a union that could never be covered is refused while it's missing too" {
  var session = Session(2)
  half: Type = :array(:unsigned(8), 2)
  session.symbols.add_record("Low", 32, [Field { name: "words", offset: 0, type: half }])
  session.symbols.add_record("High", 32, [Field { name: "words", offset: 16, type: half }])
  session.symbols.add_record("Either", 32, [
    Field { name: "low", offset: 0, type: :record("Low") },
    Field { name: "high", offset: 0, type: :record("High") },
  ])

  session.symbols.add_variable("either", heap, :pointer(:record("Either")))
  expect session.watch("*either") fails NoRoom { needed: 4, slots: 2 }
}

test "the machine's watches are only set when they differ" {
  var session = Session(4)
  _ = session.watch("current->owner->id")
  id = session.watch("current->owner")
  _ = session.watcher.unwatch(edit session.machine, id)
  expect session.refresh() == "" and session.machine.times_set == 1
}

test "a write may wrap around for any of a watcher's architectures" {
  var machine = Simulator(Limits { slots: 1, max_size: 1 }, 0, 1), watcher = Watcher(machine.limits)
  for pointer_size in [2, 8] {
    var symbols = Symbols(Architecture { pointer_size })
    symbols.add_variable("first", 0, :unsigned(1))
    _ = watcher.watch(edit machine, symbols, "first")
  }

  _ = machine.write(0, [1])
  expect watcher.after_write(edit machine, 0xffff, 2).size == 2
}

// The proofs start from a parsed path and its mask, and this tries what comes before.
test "a variable of any type is either watched or refused" (type: Type) {
  var session = Session(64)
  session.symbols.add_variable("any", heap, :pointer(type))
  _ = session.machine.write(heap, pointer(heap + 8))
  id = session.watch("*any") catch _ {
    expect session.watches() == ""
    return
  }

  expect session.watcher.is_active(id) and session.refresh() == ""
}

test "each message has the right noun for any number of watches, and plain digits" {
  count = each(0, 1, 2, 11, 21, 1000, 1 << 20)
  other = each(0, 1, 1000)
  noun = if count == 1 { "watch" } else { "watches" }
  expect "{NoRoom { needed: count, slots: other }}"
    == "it takes at least {count} {noun}, and the machine has {other}"
  expect "{TooMany { count: other, total: count }}"
    == "can't set aside {other} of the machine's {count} {noun}"
}
