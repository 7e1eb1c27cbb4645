// The wording of the failures.

import watchpath { NoRoom, TooLarge, TooMany }
import ./programs { server }

test "each message has the right noun for any number of watches, and plain digits" {
  count = each(0, 1, 2, 11, 21, 1000, 1 << 20)
  other = each(0, 1, 1000)
  noun = if count == 1 { "watch" } else { "watches" }
  expect "{NoRoom { needed: count, slots: other }}"
    == "it takes at least {count} {noun}, and the machine has {other}"
  expect "{TooMany { count: other, total: count }}"
    == "can't set aside {other} of the machine's {count} {noun}"
}

test "a message that counts one watch says so" {
  var debugger = server()
  debugger.symbols.add_variable("x", 0x100, :unsigned(1))
  debugger.set_aside(4)
  expect debugger.watch("x") fails NoRoom(reason)
    and "{reason}" == "it takes at least 1 watch, and the machine has 0"
  expect debugger.set_aside(5) fails TooMany(of_four)
    and "{of_four}" == "can't set aside 5 of the machine's 4 watches"

  debugger = server(slots: 1)
  expect debugger.set_aside(2) fails TooMany(of_one)
    and "{of_one}" == "can't set aside 2 of the machine's 1 watch"
}

test "a refusal gives both the number that was asked for and the limit" {
  expect "{TooMany { count: 5, total: 4 }}" == "can't set aside 5 of the machine's 4 watches"
  expect "{TooLarge { size: 24, limit: 23 }}"
    == "it has 24 bytes, and the watcher's max_target_size is 23"
}
