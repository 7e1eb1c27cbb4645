// A new watcher on a machine that an earlier one has used.

import watchpath { TooMany, Watcher }
import ./debugger { Debugger }

const all_four = "0x100+8 0x108+8 0x110+8 0x118+8"

fn start() -> Debugger {
  var debugger = Debugger.large()
  debugger.symbols.add_variable("a", 0x100, :array(:unsigned(8), 4))
  _ = debugger.watch("a")
  debugger.watcher = Watcher(debugger.machine.simulator.limits)
  debugger
}

test "setting a watch aside clears the watches that were left, unless it's refused" {
  var debugger = start()
  expect debugger.watcher.set_aside(edit debugger.machine, 5) fails TooMany { count: 5, total: 4 }
  expect debugger.watches() == all_four

  debugger.watcher.set_aside(edit debugger.machine, 1)
  expect debugger.watches() == ""
}

test "a first path that's stepped clears them too, and only once" {
  var debugger = start()
  _ = debugger.watch("buffer", may_step: true)
  expect debugger.stepped() == [1] and debugger.watches() == ""

  times_set = debugger.machine.times_set
  expect debugger.watcher.refresh(edit debugger.machine) == []
  expect debugger.machine.times_set == times_set
}
