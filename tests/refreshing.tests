// Memory that's mapped, unmapped or changed without a trap.

import watchpath { Change, Limits, Simulator }
import ../src/sample { current, heap, jobs, pointer, running }
import ./debugger { Debugger }
import ./programs { scheduler }

test "refresh finds what changed without a trap" {
  var debugger = scheduler()
  id = debugger.watch("current->owner->id")
  _ = debugger.machine.write(heap, [1, 1])
  expect debugger.watcher.refresh(edit debugger.machine) == [
    :changed(Change {
      id,
      path: "current->owner->id",
      before: :unsigned(0),
      after: :unsigned(257),
    }),
  ]

  expect debugger.watcher.refresh(edit debugger.machine).is_empty()
}

test "refresh follows links that were redirected without a trap" {
  var debugger = scheduler()
  _ = debugger.watch("jobs[running].owner->status")
  _ = debugger.machine.write(running, [1])
  _ = debugger.machine.write(jobs + 32, pointer(heap + 16))
  _ = debugger.machine.write(heap + 18, [5])
  expect debugger.refresh() == ["jobs[running].owner->status changed from 0 to 5"]
  expect debugger.watches() == "0x1008+1 0x1040+8 0x1112+1"
}

test "refresh looks at both ends of memory" {
  address = each(0, u64(1) << 32, u64.max_value())
  var debugger = Debugger(Simulator(Limits { slots: 1, max_size: 1 }, address, 1))
  debugger.symbols.add_variable("byte", address, :unsigned(1))
  _ = debugger.watch("byte")
  _ = debugger.machine.write(address, [1])
  expect debugger.refresh() == ["byte changed from 0 to 1"]
}

test "refresh reports a value that's unmapped, and again when it's back" {
  var debugger = scheduler()
  id = debugger.watch("current->owner->id")
  address = each(current + 7, jobs + 8, heap + 1)
  debugger.machine.set_mapped(address, 1, false)
  expect debugger.refresh() == ["current->owner->id changed from 0 to <unreadable>"]
  expect debugger.watcher.value(id) == :missing(:unreadable) and debugger.refresh() == []

  debugger.machine.set_mapped(address, 1, true)
  expect debugger.refresh() == ["current->owner->id changed from <unreadable> to 0"]
  expect debugger.watches() == "0x1000+8 0x1028+8 0x1100+2"
}

test "a write that maps in a target or a link is reported" {
  var debugger = scheduler()
  debugger.machine.set_mapped(jobs + 8, 8, false)
  debugger.machine.set_mapped(heap, 16, false)
  id = debugger.watch("current->owner->id")
  expect debugger.watcher.value(id) == :missing(:unreadable)
  expect debugger.watches() == "0x1000+8 0x1028+8"

  expect debugger.write(jobs + 8, pointer(heap)) == (true, [])
  expect debugger.write(heap, [7]) == (true, [])
  expect debugger.write(heap + 1, [0])
    == (true, ["current->owner->id changed from <unreadable> to 7"])
}

test "a value is lost if the part that was written can't be read back" {
  var debugger = scheduler()
  id = debugger.watch("current->owner->id")
  expect debugger.machine.write(heap + 1, [1])
  debugger.machine.set_mapped(heap + 1, 1, false)
  expect debugger.after_write(heap + 1, 1) == ["current->owner->id changed from 0 to <unreadable>"]

  expect debugger.watcher.value(id) == :missing(:unreadable)
}

test "a record is unreadable while any of its padding is, which only refresh notices" {
  var debugger = scheduler(6)
  _ = debugger.watch("*current->owner")
  debugger.machine.set_mapped(heap + 6, 1, false)
  expect debugger.refresh() is [lost] and lost.ends_with("00 to <unreadable>")
  expect debugger.write(heap + 6, [1]) == (false, [])
  expect debugger.refresh() is [found] and found.contains("from <unreadable> to bytes")
}
