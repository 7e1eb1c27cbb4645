import watchpath { Architecture, BadPath, Change, Field, Limits, NoRoom, Simulator, Symbols }
import watchpath { TooLarge, TooMany, Type, UnknownPath, Watcher }
import ../src/sample { current, heap, jobs, pointer, running }
import ./debugger { Debugger }
import ./programs { scheduler }

test "the watches follow the current job's owner" {
  var debugger = scheduler()
  id = debugger.watch("current->owner->status")
  expect debugger.watches() == "0x1000+8 0x1028+8 0x1102+1"
  expect debugger.write(heap + 2, [1]) == (true, ["current->owner->status changed from 0 to 1"])
  expect debugger.write(heap, [1, 1]) == (false, [])

  expect debugger.write(jobs + 32, pointer(heap + 16)) == (false, [])
  expect debugger.write(current, pointer(jobs + 24))
    == (true, ["current->owner->status changed from 1 to 0"])
  expect debugger.watches() == "0x1000+8 0x1040+8 0x1112+1"
  expect debugger.write(heap + 2, [2]) == (false, [])

  expect debugger.write(current, pointer(0))
    == (true, ["current->owner->status changed from 0 to <null pointer>"])
  expect debugger.watches() == "0x1000+8"

  expect debugger.unwatch(id) and debugger.watches() == ""
  expect not debugger.unwatch(id)
  expect debugger.watcher.value(id) is none and debugger.watch("current") != id
}

test "paths share watches, and what lies between their fields is filtered out" {
  var debugger = scheduler(3)
  _ = debugger.watch("current->owner->status")
  level = debugger.watch("current->owner->level")
  expect debugger.watches() == "0x1000+8 0x1028+8 0x1100+8"
  expect debugger.write(heap, [1, 1]) == (true, []) and debugger.write(heap + 3, [1]) == (true, [])
  expect debugger.write(heap + 2, [3, 0, 5])
    == (
      true,
      ["current->owner->status changed from 0 to 3", "current->owner->level changed from 0 to 5"],
    )

  _ = debugger.unwatch(level)
  expect debugger.watches() == "0x1000+8 0x1028+8 0x1102+1"
}

test "a path that can't be covered is refused, and the others carry on" {
  var debugger = scheduler(3)
  _ = debugger.watch("current->owner->status")
  expect debugger.watch("jobs[2].share") fails NoRoom { needed: 4, slots: 3 }
  expect debugger.watch("jobs[2].shar") fails BadPath { .. }
  expect debugger.write(heap + 2, [1]) == (true, ["current->owner->status changed from 0 to 1"])
}

test "a huge array is refused without being read" {
  var debugger = scheduler()
  debugger.symbols.add_variable("all", 0, :array(:record("Job"), 1 << 50))
  expect debugger.watch("all") fails NoRoom { needed: 0xa_0000_0000_0000, slots: 4 }
}

test "a huge record is refused even if only one field of it is described" {
  var debugger = scheduler()
  debugger.symbols.add_record("Arena", 1 << 45, [
    Field { name: "used", offset: 0, type: :signed(8) },
  ])
  debugger.symbols.add_variable("arena", heap, :record("Arena"))
  expect debugger.watch("arena") fails TooLarge { size: 0x2000_0000_0000, limit: 0x400_0000 }
  expect debugger.watch("arena.used") == 1
}

test "a debugger can choose the largest target, whose padding counts" {
  var debugger = scheduler()
  limits = debugger.machine.simulator.limits
  debugger.watcher = Watcher(limits, max_target_size: 24)
  expect debugger.watch("jobs[0]") == 1

  debugger.watcher = Watcher(limits, max_target_size: 23)
  expect debugger.watch("jobs[0]") fails TooLarge { size: 24, limit: 23 }
  expect "{TooLarge { size: 24, limit: 23 }}"
    == "it has 24 bytes, and the watcher's max_target_size is 23"
}

test "a target that no memory could hold is refused, whatever its shape and the limits" {
  size = 1 << each(45..=56)
  limits = Limits { slots: each(4, 1 << 20), max_size: each(u64(8), 1 << 31, 1 << 63) }
  var symbols = Symbols()
  symbols.add_record("Sparse", size / 8, [Field { name: "byte", offset: 0, type: :unsigned(1) }])
  item = each<Type>(:record("Sparse"), :unsigned(1))
  symbols.add_variable("vast", 0, :pointer(:array(item, size / symbols.size_of(item))))
  var debugger = Debugger(Simulator(limits, 0, 8), symbols)
  _ = debugger.machine.write(0, pointer(each(0, 8)))

  expect debugger.watch("*vast") fails _
  expect debugger.watches() == ""
}

test "a path that moves out of reach reports its change, and is then suspended" {
  var debugger = scheduler()
  status = debugger.watch("current->owner->status")
  owner = debugger.watch("jobs[0].owner->id")
  _ = debugger.write(jobs + 32, pointer(heap + 16))
  _ = debugger.write(heap + 18, [9])

  reason = "it takes at least 5 watches, and the machine has 4"
  (has_trapped, reports) = debugger.write(current, pointer(jobs + 24))
  expect has_trapped
    and reports == [
      "current->owner->status changed from 0 to 9",
      "current->owner->status is no longer watched: {reason}",
    ]

  expect not debugger.watcher.is_active(status) and debugger.watcher.value(status) is none
  expect debugger.watcher.is_active(owner) and debugger.watches() == "0x1028+8 0x1100+2"
}

test "refresh finds what changed without a trap" {
  var debugger = scheduler()
  id = debugger.watch("current->owner->id")
  _ = debugger.machine.write(heap, [1, 1])
  expect debugger.watcher.refresh(edit debugger.machine) == [
    :changed(Change {
      id,
      path: "current->owner->id",
      before: :unsigned(0),
      after: :unsigned(257),
    }),
  ]

  expect debugger.watcher.refresh(edit debugger.machine).is_empty()
}

test "a resumed path reports what happened while it was suspended" {
  var debugger = scheduler(3)
  id = debugger.watch("current->owner->id")
  expect debugger.resume(id) is none

  // Here the field straddles two blocks of eight, and so takes a fourth watch.
  reason = "it takes at least 4 watches, and the machine has 3"
  expect debugger.write(jobs + 8, pointer(heap + 7))
    == (true, ["current->owner->id is no longer watched: {reason}"])

  expect debugger.write(heap + 7, [4]) == (false, [])
  expect debugger.resume(id) fails NoRoom { needed: 4, slots: 3 }

  expect debugger.write(jobs + 8, pointer(heap + 6)) == (false, [])
  expect debugger.resume(id) is some(change)
    and "{change}" == "current->owner->id changed from 0 to 1024"

  expect debugger.write(heap + 7, [0]) == (true, ["current->owner->id changed from 1024 to 0"])
  expect debugger.resume(id + 1) fails UnknownPath { .. }
}

test "an index in memory is a link, just as a pointer is" {
  var debugger = scheduler()
  _ = debugger.watch("jobs[running].owner")
  expect debugger.watches() == "0x1008+1 0x1028+8"
  expect debugger.write(running, [1]) == (true, ["jobs[running].owner changed from 0x1100 to 0x0"])
  expect debugger.watches() == "0x1008+1 0x1040+8"
  expect debugger.write(running, [4])
    == (true, ["jobs[running].owner changed from 0x0 to <index out of range>"])
  expect debugger.watches() == "0x1008+1"
}

test "an empty stack has no top item, even if its array is flexible" {
  var debugger = scheduler()
  debugger.symbols.add_record("Stack", 2, [
    Field { name: "top", offset: 0, type: :signed(1) },
    Field { name: "pushes", offset: 1, type: :unsigned(1) },
    Field { name: "items", offset: 2, type: :flexible_array(:unsigned(1)) },
  ])

  debugger.symbols.add_variable("stack", heap, :record("Stack"))
  _ = debugger.watch("stack.items[stack.top]")
  expect debugger.write(heap, [0xff])
    == (true, ["stack.items[stack.top] changed from 0 to <index out of range>"])
  expect debugger.write(heap + 1, [9]) == (false, [])
}

test "a field at address 0 is watched even if its record begins before that" {
  var debugger = Debugger(Simulator(Limits { slots: 3, max_size: 8 }, 0, 32))
  debugger.symbols.add_record("Node", 14, [Field { name: "count", offset: 2, type: :unsigned(2) }])
  debugger.symbols.add_variable("head", 8, :pointer(:record("Node")))
  debugger.symbols.add_variable("pick", 16, :signed(1))
  _ = debugger.machine.write(8, pointer(376))
  _ = debugger.machine.write(16, [u8.wrap(-27)])
  id = debugger.watch("head[pick].count")
  expect debugger.watcher.value(id) == :unsigned(0) and debugger.machine.write(0, [1])
}

test "a write that wraps around the top of memory is noticed at the bottom" {
  architecture = Architecture { pointer_size: each(2, 8) }
  var debugger = Debugger(Simulator(Limits { slots: 1, max_size: 1 }, 0, 1), Symbols(architecture))
  debugger.symbols.add_variable("first", 0, :unsigned(1))
  _ = debugger.watch("first")

  _ = debugger.machine.write(0, [1])
  expect debugger.after_write(0, 0).is_empty()
  expect debugger.after_write(architecture.last_address(), 2).size == 1
}

test "a write that maps in a target or a link is reported" {
  var debugger = scheduler()
  debugger.machine.set_mapped(jobs + 8, 8, false)
  debugger.machine.set_mapped(heap, 16, false)
  id = debugger.watch("current->owner->id")
  expect debugger.watcher.value(id) == :missing(:unreadable)
  expect debugger.watches() == "0x1000+8 0x1028+8"

  expect debugger.write(jobs + 8, pointer(heap)) == (true, [])
  expect debugger.write(heap, [7]) == (true, [])
  expect debugger.write(heap + 1, [0])
    == (true, ["current->owner->id changed from <unreadable> to 7"])
}

test "refresh reports a value that's unmapped, and again when it's back" {
  var debugger = scheduler()
  id = debugger.watch("current->owner->id")
  address = each(current + 7, jobs + 8, heap + 1)
  debugger.machine.set_mapped(address, 1, false)
  expect debugger.refresh() == ["current->owner->id changed from 0 to <unreadable>"]
  expect debugger.watcher.value(id) == :missing(:unreadable) and debugger.refresh() == []

  debugger.machine.set_mapped(address, 1, true)
  expect debugger.refresh() == ["current->owner->id changed from <unreadable> to 0"]
  expect debugger.watches() == "0x1000+8 0x1028+8 0x1100+2"
}

test "a value is lost if the part that was written can't be read back" {
  var debugger = scheduler()
  id = debugger.watch("current->owner->id")
  expect debugger.machine.write(heap + 1, [1])
  debugger.machine.set_mapped(heap + 1, 1, false)
  expect debugger.after_write(heap + 1, 1) == ["current->owner->id changed from 0 to <unreadable>"]

  expect debugger.watcher.value(id) == :missing(:unreadable)
}

test "a record is unreadable while any of its padding is, which only refresh notices" {
  var debugger = scheduler(6)
  _ = debugger.watch("*current->owner")
  debugger.machine.set_mapped(heap + 6, 1, false)
  expect debugger.refresh() is [lost] and lost.ends_with("00 to <unreadable>")
  expect debugger.write(heap + 6, [1]) == (false, [])
  expect debugger.refresh() is [found] and found.contains("from <unreadable> to bytes")
}

test "refresh follows links that were redirected without a trap" {
  var debugger = scheduler()
  _ = debugger.watch("jobs[running].owner->status")
  _ = debugger.machine.write(running, [1])
  _ = debugger.machine.write(jobs + 32, pointer(heap + 16))
  _ = debugger.machine.write(heap + 18, [5])
  expect debugger.refresh() == ["jobs[running].owner->status changed from 0 to 5"]
  expect debugger.watches() == "0x1008+1 0x1040+8 0x1112+1"
}

test "refresh looks at both ends of memory" {
  address = each(0, u64(1) << 32, u64.max_value())
  var debugger = Debugger(Simulator(Limits { slots: 1, max_size: 1 }, address, 1))
  debugger.symbols.add_variable("byte", address, :unsigned(1))
  _ = debugger.watch("byte")
  _ = debugger.machine.write(address, [1])
  expect debugger.refresh() == ["byte changed from 0 to 1"]
}

test "a link or a target that runs past the last address isn't loaded" {
  var debugger = scheduler()
  _ = debugger.watch("current->owner->id")
  lost = "current->owner->id changed from 0 to <unreadable>"
  expect debugger.write(each(current, jobs + 8), pointer(u64.max_value())) == (true, [lost])
  expect debugger.write(current, pointer(u64.max_value() - 9)) == (true, [])
  expect debugger.watches() == "0x1000+8"
}

test "a refused path doesn't use up an id" {
  var debugger = scheduler(3)
  debugger.symbols.add_variable("all", 0, :array(:record("Job"), 100))
  expect debugger.watch("current->owner->status") == 1
  expect debugger.watch(each("jobs[2].share", "all", "nothing")) fails _
  expect debugger.watch("current") == 2
}

test "a target that could never be covered is refused even while it's missing" {
  var debugger = scheduler()
  debugger.symbols.add_variable("fits", heap, :pointer(:array(:unsigned(1), 32)))
  debugger.symbols.add_variable("spills", heap, :pointer(:array(:unsigned(1), 33)))
  expect debugger.watch("*fits") == 1
  expect debugger.watch("*spills") fails NoRoom { needed: 5, slots: 4 }
}

test "a union that could never be covered is refused while it's missing too" {
  var debugger = scheduler(2)
  half: Type = :array(:unsigned(8), 2)
  debugger.symbols.add_record("Low", 32, [Field { name: "words", offset: 0, type: half }])
  debugger.symbols.add_record("High", 32, [Field { name: "words", offset: 16, type: half }])
  debugger.symbols.add_record("Either", 32, [
    Field { name: "low", offset: 0, type: :record("Low") },
    Field { name: "high", offset: 0, type: :record("High") },
  ])

  debugger.symbols.add_variable("either", heap, :pointer(:record("Either")))
  expect debugger.watch("*either") fails NoRoom { needed: 4, slots: 2 }
}

test "the machine's watches are only set when they differ" {
  var debugger = scheduler()
  _ = debugger.watch("current->owner->id")
  id = debugger.watch("current->owner")
  _ = debugger.unwatch(id)
  expect debugger.refresh() == [] and debugger.machine.times_set == 1
}

test "a write may wrap around for any of a watcher's architectures" {
  var debugger = Debugger(Simulator(Limits { slots: 1, max_size: 1 }, 0, 1))
  for pointer_size in [2, 8] {
    debugger.symbols = Symbols(Architecture { pointer_size })
    debugger.symbols.add_variable("first", 0, :unsigned(1))
    _ = debugger.watch("first")
  }

  _ = debugger.machine.write(0, [1])
  expect debugger.after_write(0xffff, 2).size == 2
}

// The proofs start from a parsed path and its mask, and this tries what comes before.
test "a variable of any type is either watched or refused" (type: Type) {
  var debugger = scheduler(64)
  debugger.symbols.add_variable("any", heap, :pointer(type))
  _ = debugger.machine.write(heap, pointer(heap + 8))
  id = debugger.watch("*any") catch _ {
    expect debugger.watches() == ""
    return
  }

  expect debugger.watcher.is_active(id) and debugger.refresh() == []
}

test "each message has the right noun for any number of watches, and plain digits" {
  count = each(0, 1, 2, 11, 21, 1000, 1 << 20)
  other = each(0, 1, 1000)
  noun = if count == 1 { "watch" } else { "watches" }
  expect "{NoRoom { needed: count, slots: other }}"
    == "it takes at least {count} {noun}, and the machine has {other}"
  expect "{TooMany { count: other, total: count }}"
    == "can't set aside {other} of the machine's {count} {noun}"
}
