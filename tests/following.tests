// Following a path through its pointers and indexes, and reporting its changes.

import watchpath { Architecture, BadPath, Change, Field, Limits, Simulator, Symbols, UnknownPath }
import ../src/sample { current, heap, jobs, pointer, running }
import ./debugger { Debugger }
import ./programs { scheduler }

test "the watches follow the current job's owner" {
  var debugger = scheduler()
  id = debugger.watch("current->owner->status")
  expect debugger.watches() == "0x1000+8 0x1028+8 0x1102+1"
  expect debugger.write(heap + 2, [1]) == (true, ["current->owner->status changed from 0 to 1"])
  expect debugger.write(heap, [1, 1]) == (false, [])

  expect debugger.write(jobs + 32, pointer(heap + 16)) == (false, [])
  expect debugger.write(current, pointer(jobs + 24))
    == (true, ["current->owner->status changed from 1 to 0"])
  expect debugger.watches() == "0x1000+8 0x1040+8 0x1112+1"
  expect debugger.write(heap + 2, [2]) == (false, [])

  expect debugger.write(current, pointer(0))
    == (true, ["current->owner->status changed from 0 to <null pointer>"])
  expect debugger.watches() == "0x1000+8"

  expect debugger.unwatch(id) and debugger.watches() == ""
  expect not debugger.unwatch(id)
  expect debugger.watcher.value(id) is none and debugger.watch("current") != id
}

test "paths share watches, and what lies between their fields is filtered out" {
  var debugger = scheduler(3)
  _ = debugger.watch("current->owner->status")
  level = debugger.watch("current->owner->level")
  expect debugger.watches() == "0x1000+8 0x1028+8 0x1100+8"
  expect debugger.write(heap, [1, 1]) == (true, []) and debugger.write(heap + 3, [1]) == (true, [])
  expect debugger.write(heap + 2, [3, 0, 5])
    == (
      true,
      ["current->owner->status changed from 0 to 3", "current->owner->level changed from 0 to 5"],
    )

  _ = debugger.unwatch(level)
  expect debugger.watches() == "0x1000+8 0x1028+8 0x1102+1"
}

test "an index in memory is a link, just as a pointer is" {
  var debugger = scheduler()
  _ = debugger.watch("jobs[running].owner")
  expect debugger.watches() == "0x1008+1 0x1028+8"
  expect debugger.write(running, [1]) == (true, ["jobs[running].owner changed from 0x1100 to 0x0"])
  expect debugger.watches() == "0x1008+1 0x1040+8"
  expect debugger.write(running, [4])
    == (true, ["jobs[running].owner changed from 0x0 to <index out of range>"])
  expect debugger.watches() == "0x1008+1"
}

test "an empty stack has no top item, even if its array is flexible" {
  var debugger = scheduler()
  debugger.symbols.add_record("Stack", 2, [
    Field { name: "top", offset: 0, type: :signed(1) },
    Field { name: "pushes", offset: 1, type: :unsigned(1) },
    Field { name: "items", offset: 2, type: :flexible_array(:unsigned(1)) },
  ])

  debugger.symbols.add_variable("stack", heap, :record("Stack"))
  _ = debugger.watch("stack.items[stack.top]")
  expect debugger.write(heap, [0xff])
    == (true, ["stack.items[stack.top] changed from 0 to <index out of range>"])
  expect debugger.write(heap + 1, [9]) == (false, [])
}

test "a field at address 0 is watched even if its record begins before that" {
  var debugger = Debugger(Simulator(Limits { slots: 3, max_size: 8 }, 0, 32))
  debugger.symbols.add_record("Node", 14, [Field { name: "count", offset: 2, type: :unsigned(2) }])
  debugger.symbols.add_variable("head", 8, :pointer(:record("Node")))
  debugger.symbols.add_variable("pick", 16, :signed(1))
  _ = debugger.machine.write(8, pointer(376))
  _ = debugger.machine.write(16, [u8.wrap(-27)])
  id = debugger.watch("head[pick].count")
  expect debugger.watcher.value(id) == :unsigned(0) and debugger.machine.write(0, [1])
}

test "a link or a target that runs past the last address isn't loaded" {
  var debugger = scheduler()
  _ = debugger.watch("current->owner->id")
  lost = "current->owner->id changed from 0 to <unreadable>"
  expect debugger.write(each(current, jobs + 8), pointer(u64.max_value())) == (true, [lost])
  expect debugger.write(current, pointer(u64.max_value() - 9)) == (true, [])
  expect debugger.watches() == "0x1000+8"
}

test "a record leaves out its flexible array, whose items can be watched one by one" {
  var debugger = Debugger()
  debugger.symbols.add_record("Message", 4, [
    Field { name: "size", offset: 0, type: :unsigned(4) },
    Field { name: "text", offset: 4, type: :flexible_array(:unsigned(1)) },
  ])

  debugger.symbols.add_variable("m", 0x100, :record("Message"))
  _ = debugger.watch("m")
  expect debugger.watches() == "0x100+4" and debugger.write(0x104, [7]) == (false, [])
  expect debugger.watch("m.txt") fails BadPath(problem)
    and "{problem}" == "Message has no field txt, at offset 2 of the path"

  _ = debugger.watch("m.text[0]")
  expect debugger.write(0x104, [9]) == (true, ["m.text[0] changed from 7 to 9"])
}

test "an unsigned index doesn't wrap around to where a negative one leads" {
  var debugger = Debugger(symbols: Symbols(Architecture { pointer_size: 4 }))
  debugger.symbols.add_variable("p", 0x100, :pointer(:unsigned(4)))
  debugger.symbols.add_variable("i", 0x108, :unsigned(4))
  debugger.symbols.add_variable("j", 0x108, :signed(4))
  _ = debugger.machine.write(0x100, u32(0x204).le_bytes())
  _ = debugger.machine.write(0x200, [5])
  _ = debugger.watch("p[i]")
  _ = debugger.watch("p[j]")
  expect debugger.write(0x108, [0xff; 4])
    == (true, ["p[i] changed from 0 to <unreadable>", "p[j] changed from 0 to 5"])
  expect debugger.watches() == "0x100+4 0x108+4 0x200+4"
}

test "one NaN to another is a change, and the same one again isn't" {
  var debugger = Debugger()
  debugger.symbols.add_variable("f", 0x100, :float64)
  _ = debugger.machine.write(0x100, u64(0x7ff8_0000_0000_0000).le_bytes())
  _ = debugger.watch("f")
  expect debugger.write(0x100, [1]) == (true, ["f changed from NaN to NaN"])
  expect debugger.write(0x100, [1]) == (true, [])
}

test "a path that's watched twice shares its watch, and is reported for each request" {
  var debugger = Debugger()
  debugger.symbols.add_variable("x", 0x100, :unsigned(1))
  expect debugger.watch("x") == 1 and debugger.watch("x") == 2 and debugger.watches() == "0x100+1"
  expect debugger.write(0x100, [3]) == (true, ["x changed from 0 to 3", "x changed from 0 to 3"])

  expect debugger.unwatch(1) and debugger.watches() == "0x100+1"
  expect debugger.machine.write(0x100, [4])
  expect debugger.watcher.after_write(edit debugger.machine, 0x100, 1)
    == [:changed(Change { id: 2, path: "x", before: :unsigned(3), after: :unsigned(4) })]
  expect debugger.resume(1) fails UnknownPath(unknown) and "{unknown}" == "there's no path 1"
}

test "a big-endian number that straddles two of the smallest watches gets one larger one" {
  limits = Limits { slots: 4, min_size: 4, max_size: 8 }
  var debugger = Debugger(Simulator(limits, 0x100, 16), Symbols(Architecture { byte_order: :big }))
  debugger.symbols.add_variable("n", 0x103, :unsigned(2))
  _ = debugger.watch("n")
  expect debugger.watches() == "0x100+8"
  expect debugger.write(0x103, [1]) == (true, ["n changed from 0 to 256"])
  expect debugger.write(0x105, [1]) == (true, [])
}
