// Paths that may step, as a debugger sees them.

import random
import watchpath { BadPath, Change, NoRoom, Notice, TooLarge }
import ../src/sample { pointer }
import ./debugger { Debugger }
import ./programs { add_pair, add_timer, buffer, guest, guest_login, login, root, root_login }
import ./programs { server, status, text }

const takes_five = "it takes at least 5 watches, and the machine has 4"
const zeros = "bytes " + "00".repeat(64)

// Paths 1 and 2 are plain, and path 3 just fits beside them until the login changes.
fn crowded(may_step: Bool) -> Debugger {
  var debugger = server()
  _ = debugger.watch("root.status")
  _ = debugger.watch("root.quota")
  _ = debugger.watch(status, may_step)
  debugger
}

test "a path that moves out of reach is stepped, and comes back by itself" {
  var debugger = crowded(may_step: true)
  expect debugger.stepped() == []
  expect debugger.write(login, pointer(guest_login))
    == (true, ["{status} changed from 1 to 2", "{status} needs stepping: {takes_five}"])

  expect debugger.watcher.is_active(3) and debugger.watcher.value(3) == :unsigned(2)
  expect debugger.stepped() == [3] and debugger.watches() == "0x200+1 0x208+8"

  expect debugger.write(guest, [3]) == (false, ["{status} changed from 2 to 3"])
  debugger.machine.refuses_loads = true
  expect debugger.write(guest + 1, [9]) == (false, [])
  debugger.machine.refuses_loads = false

  expect debugger.write(guest_login, pointer(root))
    == (false, ["{status} changed from 3 to 1", "{status} no longer needs stepping"])

  expect debugger.stepped() == [] and debugger.watches() == "0x100+8 0x150+8 0x200+1 0x208+8"
}

test "a path that may step takes the room that a plain one leaves, and gives it back" {
  var debugger = crowded(may_step: true)
  _ = debugger.write(login, pointer(guest_login))
  expect debugger.unwatch(2)
  expect debugger.stepped() == [] and debugger.watches() == "0x100+8 0x150+8 0x200+1 0x240+1"

  expect debugger.watch("root.quota") == 4
  expect debugger.stepped() == [3] and debugger.watches() == "0x200+1 0x208+8"
}

test "a suspended path can be resumed so that it may step" {
  var debugger = crowded(may_step: false)
  expect debugger.write(login, pointer(guest_login))
    == (true, ["{status} changed from 1 to 2", "{status} is no longer watched: {takes_five}"])
  expect debugger.stepped() == []

  expect debugger.write(guest, [3]) == (false, [])
  expect debugger.resume(3) fails NoRoom { needed: 5, slots: 4 }
  expect debugger.resume(3, may_step: true)
    == Change { id: 3, path: status, before: :unsigned(2), after: :unsigned(3) }
  expect debugger.watcher.is_active(3) and debugger.stepped() == [3]

  // A plain resume doesn't make it plain again.
  expect debugger.resume(3) is none and debugger.stepped() == [3]
}

test "a path that's resumed so that it may step keeps its age" {
  var debugger = crowded(may_step: false)
  _ = debugger.write(login, pointer(guest_login))
  _ = debugger.unwatch(2)
  expect debugger.watch("guest.quota", may_step: true) == 4 and debugger.stepped() == []
  expect debugger.resume(3, may_step: true) is none
  expect debugger.stepped() == [4]
}

test "resuming an active path doesn't let it step" {
  var debugger = crowded(may_step: false)
  expect debugger.resume(3, may_step: true) is none
  _ = debugger.write(login, pointer(guest_login))
  expect not debugger.watcher.is_active(3) and debugger.stepped() == []
}

test "a target with more data than the watches could cover is stepped" {
  var debugger = server()
  expect debugger.watch("buffer") fails NoRoom { needed: 8, slots: 4 }
  expect debugger.watch("buffer", may_step: true) == 1
  expect debugger.stepped() == [1] and debugger.watches() == "" and debugger.machine.times_set == 1

  expect debugger.write(buffer + 63, [7])
    == (false, ["buffer changed from {zeros} to bytes {"00".repeat(63)}07"])
  expect debugger.write(buffer + 63, [7]) == (false, [])

  expect debugger.unwatch(1) and debugger.stepped() == []
}

test "the older of the paths that may step get room first, even from one that didn't move" {
  var debugger = server()
  for path in ["buffer", status, "guest.quota", "root.quota"] {
    _ = debugger.watch(path, may_step: true)
  }

  expect debugger.stepped() == [1, 4]
  expect debugger.write(login, pointer(0))
    == (true, ["{status} changed from 1 to <null pointer>", "root.quota no longer needs stepping"])

  expect debugger.stepped() == [1]
  expect debugger.write(login, pointer(root_login))
    == (
      true,
      ["{status} changed from <null pointer> to 1", "root.quota needs stepping: {takes_five}"],
    )

  expect debugger.stepped() == [1, 4]
}

test "a stepped path takes no watch, even for its links" {
  var debugger = server()
  _ = debugger.watch("*text", may_step: true)
  expect debugger.stepped() == [] and debugger.watches() == "0x108+8"

  expect debugger.write(text, pointer(buffer))
    == (
      true,
      [
        "*text changed from <null pointer> to {zeros}",
        "*text needs stepping: it takes at least 9 watches, and the machine has 4",
      ],
    )

  expect debugger.watches() == ""
  expect debugger.write(text, pointer(0))
    == (false, ["*text changed from {zeros} to <null pointer>", "*text no longer needs stepping"])

  expect debugger.watches() == "0x108+8"
}

test "notices follow the suspensions, oldest first" {
  var debugger = server()
  _ = debugger.watch("*text", may_step: true)
  _ = debugger.watch("guest.quota", may_step: true)
  _ = debugger.watch("login->owner->quota")
  expect debugger.stepped() == [2]

  // At this address a quota straddles two blocks of eight, which leaves no room for the others.
  expect debugger.write(root_login, pointer(root + 1)).1 == ["*text needs stepping: {takes_five}"]
  expect debugger.write(root_login, pointer(root)).1 == ["*text no longer needs stepping"]

  _ = debugger.watch("root.status")
  expect debugger.stepped() == [1, 2]
  expect debugger.write(root_login, pointer(guest - 7)).1 == [
    "login->owner->quota is no longer watched: {takes_five}",
    "*text no longer needs stepping",
    "guest.quota no longer needs stepping",
  ]
}

test "a refresh gives notices too, with each path's id, and only once" {
  var debugger = crowded(may_step: true)
  _ = debugger.machine.write(guest, [1])
  _ = debugger.machine.write(login, pointer(guest_login))
  expect debugger.watcher.refresh(edit debugger.machine)
    == [:notice(Notice { id: 3, path: status, reason: NoRoom { needed: 5, slots: 4 } })]
  expect debugger.watcher.refresh(edit debugger.machine) == []

  _ = debugger.machine.write(login, pointer(root_login))
  expect debugger.watcher.refresh(edit debugger.machine)
    == [:notice(Notice { id: 3, path: status, reason: none })]
}

test "a machine with no watches can step" {
  var debugger = server(slots: 0)
  _ = debugger.watch(status, may_step: true)
  expect debugger.stepped() == [1]
  expect debugger.write(login, pointer(guest_login)) == (false, ["{status} changed from 1 to 2"])
}

test "any number of paths can be stepped" {
  var debugger = server(slots: 0)
  ids = List.filled_by(20, at => Int(debugger.watch("buffer[{at}]", may_step: true)))
  expect debugger.stepped() == ids
}

test "a bad path or a target over the size limit is refused even if it may step" {
  var debugger = server()
  debugger.symbols.add_variable("vast", 0, :array(:unsigned(1), (64 << 20) + 1))
  expect debugger.watch("root.name", may_step: true) fails BadPath { .. }
  expect debugger.watch("vast", may_step: true) fails TooLarge {
    size: 0x400_0001,
    limit: 0x400_0000,
  }

  expect debugger.stepped() == [] and debugger.watch("root") == 1
}

test "a stepped array that has moved ignores writes to its old place and to its padding" {
  var debugger = Debugger()
  add_timer(edit debugger.symbols)
  debugger.symbols.add_variable("q", 0x100, :pointer(:array(:record("Timer"), 8)))
  _ = debugger.machine.write(0x100, pointer(0x200))
  _ = debugger.watch("*q", may_step: true)
  expect debugger.stepped() == [1] and debugger.write(0x100, pointer(0x300)) == (false, [])

  debugger.machine.refuses_loads = true
  expect debugger.write(0x200, [7]) == (false, []) and debugger.write(0x301, [7]) == (false, [])
  debugger.machine.refuses_loads = false

  expect debugger.write(0x304, [7])
    == (false, ["*q changed from {zeros} to bytes 0000000007{"00".repeat(59)}"])
}

test "a write is found among padded targets that lie inside each other" (seed: u64) {
  var rng = random.new(seed), debugger = server(slots: rng.below(5))
  add_pair(edit debugger.symbols)
  arrays = List.filled_by(rng.below(7), _ => (rng.below(64), 1 + rng.below(1 + rng.below(16))))
  for at, (start, count) in arrays {
    debugger.symbols.add_variable("a{at}", buffer + u64(start), :array(:record("Pair"), count))
    _ = debugger.watch("a{at}", may_step: true)
  }

  for offset in 0..128 {
    changed = arrays.count(
      ((start, count)) => 0 <= offset - start < 4 * count and (offset - start) % 2 == 0
    )
    debugger.machine.refuses_loads = changed == 0
    expect debugger.write(buffer + u64(offset), [1]).1.size == changed
  }
}
