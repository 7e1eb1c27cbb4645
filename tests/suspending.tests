// Plain paths that move to where the watches can't cover them.

import watchpath { Field, NoRoom, UnknownPath }
import ../src/sample { current, heap, jobs, pointer }
import ./debugger { Debugger }
import ./programs { scheduler }

test "a path that moves out of reach reports its change, and is then suspended" {
  var debugger = scheduler()
  status = debugger.watch("current->owner->status")
  owner = debugger.watch("jobs[0].owner->id")
  _ = debugger.write(jobs + 32, pointer(heap + 16))
  _ = debugger.write(heap + 18, [9])

  reason = "it takes at least 5 watches, and the machine has 4"
  (has_trapped, reports) = debugger.write(current, pointer(jobs + 24))
  expect has_trapped
    and reports == [
      "current->owner->status changed from 0 to 9",
      "current->owner->status is no longer watched: {reason}",
    ]

  expect not debugger.watcher.is_active(status) and debugger.watcher.value(status) is none
  expect debugger.watcher.is_active(owner) and debugger.watches() == "0x1028+8 0x1100+2"
}

test "a resumed path reports what happened while it was suspended" {
  var debugger = scheduler(3)
  id = debugger.watch("current->owner->id")
  expect debugger.resume(id) is none

  // Here the field straddles two blocks of eight, and so takes a fourth watch.
  reason = "it takes at least 4 watches, and the machine has 3"
  expect debugger.write(jobs + 8, pointer(heap + 7))
    == (true, ["current->owner->id is no longer watched: {reason}"])

  expect debugger.write(heap + 7, [4]) == (false, [])
  expect debugger.resume(id) fails NoRoom { needed: 4, slots: 3 }

  expect debugger.write(jobs + 8, pointer(heap + 6)) == (false, [])
  expect debugger.resume(id) is some(change)
    and "{change}" == "current->owner->id changed from 0 to 1024"

  expect debugger.write(heap + 7, [0]) == (true, ["current->owner->id changed from 1024 to 0"])
  expect debugger.resume(id + 1) fails UnknownPath { .. }
}

test "a younger path gets the room that a suspended one couldn't use, and keeps it" {
  var debugger = Debugger()
  debugger.symbols.add_record("Big", 40, [
    Field { name: "words", offset: 0, type: :array(:unsigned(8), 4) },
    Field { name: "flag", offset: 32, type: :unsigned(1) },
  ])

  debugger.symbols.add_variable("p", 0x100, :pointer(:record("Big")))
  _ = debugger.watch("p->words")
  _ = debugger.watch("p->flag")
  expect debugger.write(0x100, pointer(0x200)).1 == [
    "p->words changed from <null pointer> to bytes {"00".repeat(32)}",
    "p->flag changed from <null pointer> to 0",
    "p->words is no longer watched: it takes at least 5 watches, and the machine has 4",
  ]

  expect debugger.watches() == "0x100+8 0x220+1"
  expect debugger.set_aside(3) fails NoRoom(reason)
    and "{reason}" == "it takes at least 2 watches, and the machine has 1"

  debugger.set_aside(2)
  expect debugger.watches() == "0x100+8 0x220+1"
}
