// Paths that `watch` turns away.

import watchpath { BadPath, Field, Limits, NoRoom, Simulator, Symbols, TooLarge, Type, Watcher }
import ../src/sample { heap, pointer }
import ./debugger { Debugger }
import ./programs { scheduler }

test "a path that can't be covered is refused, and the others carry on" {
  var debugger = scheduler(3)
  _ = debugger.watch("current->owner->status")
  expect debugger.watch("jobs[2].share") fails NoRoom { needed: 4, slots: 3 }
  expect debugger.watch("jobs[2].shar") fails BadPath { .. }
  expect debugger.write(heap + 2, [1]) == (true, ["current->owner->status changed from 0 to 1"])
}

test "a refused path doesn't use up an id" {
  var debugger = scheduler(3)
  debugger.symbols.add_variable("all", 0, :array(:record("Job"), 100))
  expect debugger.watch("current->owner->status") == 1
  expect debugger.watch(each("jobs[2].share", "all", "nothing")) fails _
  expect debugger.watch("current") == 2
}

test "a target that could never be covered is refused even while it's missing" {
  var debugger = scheduler()
  debugger.symbols.add_variable("fits", heap, :pointer(:array(:unsigned(1), 32)))
  debugger.symbols.add_variable("spills", heap, :pointer(:array(:unsigned(1), 33)))
  expect debugger.watch("*fits") == 1
  expect debugger.watch("*spills") fails NoRoom { needed: 5, slots: 4 }
}

test "a union that could never be covered is refused while it's missing too" {
  var debugger = scheduler(2)
  half: Type = :array(:unsigned(8), 2)
  debugger.symbols.add_record("Low", 32, [Field { name: "words", offset: 0, type: half }])
  debugger.symbols.add_record("High", 32, [Field { name: "words", offset: 16, type: half }])
  debugger.symbols.add_record("Either", 32, [
    Field { name: "low", offset: 0, type: :record("Low") },
    Field { name: "high", offset: 0, type: :record("High") },
  ])

  debugger.symbols.add_variable("either", heap, :pointer(:record("Either")))
  expect debugger.watch("*either") fails NoRoom { needed: 4, slots: 2 }
}

test "a huge array is refused without being read" {
  var debugger = scheduler()
  debugger.symbols.add_variable("all", 0, :array(:record("Job"), 1 << 50))
  expect debugger.watch("all") fails NoRoom { needed: 0xa_0000_0000_0000, slots: 4 }
}

test "a huge record is refused even if only one field of it is described" {
  var debugger = scheduler()
  debugger.symbols.add_record("Arena", 1 << 45, [
    Field { name: "used", offset: 0, type: :signed(8) },
  ])
  debugger.symbols.add_variable("arena", heap, :record("Arena"))
  expect debugger.watch("arena") fails TooLarge { size: 0x2000_0000_0000, limit: 0x400_0000 }
  expect debugger.watch("arena.used") == 1
}

test "a debugger can choose the largest target, whose padding counts" {
  var debugger = scheduler()
  limits = debugger.machine.simulator.limits
  debugger.watcher = Watcher(limits, max_target_size: 24)
  expect debugger.watch("jobs[0]") == 1

  debugger.watcher = Watcher(limits, max_target_size: 23)
  expect debugger.watch("jobs[0]") fails TooLarge { size: 24, limit: 23 }
}

test "a target that no memory could hold is refused, whatever its shape and the limits" {
  size = 1 << each(45..=56)
  limits = Limits { slots: each(4, 1 << 20), max_size: each(u64(8), 1 << 31, 1 << 63) }
  var symbols = Symbols()
  symbols.add_record("Sparse", size / 8, [Field { name: "byte", offset: 0, type: :unsigned(1) }])
  item = each<Type>(:record("Sparse"), :unsigned(1))
  symbols.add_variable("vast", 0, :pointer(:array(item, size / symbols.size_of(item))))
  var debugger = Debugger(Simulator(limits, 0, 8), symbols)
  _ = debugger.machine.write(0, pointer(each(0, 8)))

  expect debugger.watch("*vast") fails _
  expect debugger.watches() == ""
}

// The proofs start from a parsed path and its mask, and this tries what comes before.
test "a variable of any type is either watched or refused" (type: Type) {
  var debugger = scheduler(64)
  debugger.symbols.add_variable("any", heap, :pointer(type))
  _ = debugger.machine.write(heap, pointer(heap + 8))
  id = debugger.watch("*any") catch _ {
    expect debugger.watches() == ""
    return
  }

  expect debugger.watcher.is_active(id) and debugger.refresh() == []
}
