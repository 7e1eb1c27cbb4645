// Setting watches aside, as a debugger sees it.

import watchpath { NoRoom, TooMany }
import ../src/sample { pointer }
import ./debugger { Debugger }
import ./programs { buffer, guest, guest_login, login, root, server, status, text }

const flags = buffer

fn start() -> Debugger {
  var debugger = server(text_size: 32)
  debugger.symbols.add_variable("flags", flags, :array(:unsigned(1), 8))
  debugger
}

test "a path has to fit in the watches that are left" {
  var debugger = start()
  expect debugger.watcher.aside == 0
  debugger.set_aside(2)
  expect debugger.watch(status) fails NoRoom { needed: 3, slots: 2 }

  debugger.set_aside(1)
  expect debugger.watcher.aside == 1
  expect debugger.watch(status) == 1 and debugger.watches() == "0x100+8 0x140+8 0x200+1"
}

test "watches are merged as they're set aside, and split as they're given back" {
  var debugger = start()
  for path in ["root.status", "flags[0]", "flags[3]", "flags[7]"] { _ = debugger.watch(path) }
  debugger.set_aside(1)
  expect debugger.watches() == "0x200+1 0x300+4 0x307+1"

  debugger.set_aside(2)
  expect debugger.watches() == "0x200+1 0x300+8"
  expect debugger.write(flags + 1, [9]) == (true, [])
  expect debugger.write(flags + 7, [5]) == (true, ["flags[7] changed from 0 to 5"])

  debugger.set_aside(0)
  expect debugger.watches() == "0x200+1 0x300+1 0x303+1 0x307+1"
}

test "a path that may step gives way to a breakpoint, and comes back" {
  var debugger = start()
  _ = debugger.watch("root.quota")
  _ = debugger.watch(status, may_step: true)
  expect debugger.stepped() == []

  debugger.set_aside(1)
  expect debugger.stepped() == [2] and debugger.watches() == "0x208+8"
  expect debugger.write(root, [3]) == (false, ["{status} changed from 1 to 3"])

  debugger.set_aside(0)
  expect debugger.stepped() == [] and debugger.watches() == "0x100+8 0x140+8 0x200+1 0x208+8"
}

test "giving watches back doesn't resume a suspended path" {
  var debugger = start()
  debugger.set_aside(1)
  _ = debugger.watch("root.status")
  id = debugger.watch(status)
  expect debugger.write(login, pointer(guest_login)).1 == [
    "{status} changed from 1 to 2",
    "{status} is no longer watched: it takes at least 4 watches, and the machine has 3",
  ]

  debugger.set_aside(0)
  expect not debugger.watcher.is_active(id) and debugger.watches() == "0x200+1"
  expect debugger.resume(id) is none
  expect debugger.watches() == "0x100+8 0x150+8 0x200+1 0x240+1"
}

test "all of the watches can be set aside" {
  var debugger = start()
  _ = debugger.watch(status, may_step: true)
  debugger.set_aside(4)
  expect debugger.stepped() == [1] and debugger.watches() == ""
  expect debugger.write(login, pointer(guest_login)) == (false, ["{status} changed from 1 to 2"])

  debugger.set_aside(1)
  expect debugger.stepped() == [] and debugger.watches() == "0x100+8 0x150+8 0x240+1"
}

test "more watches than the machine has can't be set aside" {
  var debugger = start()
  _ = debugger.watch("root.status")
  debugger.set_aside(1)
  expect debugger.set_aside(5) fails TooMany { count: 5, total: 4 }
  expect debugger.watcher.aside == 1 and debugger.watches() == "0x200+1"
}

test "a target that the watches left could never cover is refused while it's missing" {
  var debugger = start()
  debugger.set_aside(1)
  expect debugger.watch("*text") fails NoRoom { needed: 4, slots: 3 }

  debugger.set_aside(0)
  expect debugger.watch("*text") == 1 and debugger.watches() == "0x108+8"
}

test "watches that the plain paths need can't be set aside" {
  var debugger = start()
  id = debugger.watch(status)
  _ = debugger.watch("guest.status", may_step: true)
  expect debugger.set_aside(2) fails NoRoom { needed: 3, slots: 2 }
  expect debugger.watcher.aside == 0 and debugger.stepped() == []
  expect debugger.watches() == "0x100+8 0x140+8 0x200+1 0x240+1"
  expect debugger.write(root, [3]) == (true, ["{status} changed from 1 to 3"])

  _ = debugger.unwatch(id)
  debugger.set_aside(2)
  expect debugger.write(guest, [4]) == (true, ["guest.status changed from 2 to 4"])
}

test "a plain path with no target stays until it gets one that doesn't fit" {
  var debugger = start()
  id = debugger.watch("*text")
  debugger.set_aside(3)
  expect debugger.watcher.is_active(id) and debugger.watches() == "0x108+8"
  expect debugger.write(text, pointer(buffer)).1 == [
    "*text changed from <null pointer> to bytes {"00".repeat(32)}",
    "*text is no longer watched: it takes at least 5 watches, and the machine has 1",
  ]

  // A suspended path doesn't stand in the way.
  debugger.set_aside(4)
  _ = debugger.write(text, pointer(0))
  expect debugger.resume(id) fails NoRoom { needed: 1, slots: 0 }
  debugger.set_aside(3)
  expect debugger.resume(id) is not none
  expect debugger.watches() == "0x108+8"
}

test "setting aside watches that aren't in use leaves the machine alone" {
  var debugger = start()
  _ = debugger.watch(status)
  for count in [1, 1, 0] { debugger.set_aside(count) }
  expect debugger.machine.times_set == 1
}
