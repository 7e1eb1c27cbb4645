// A new watcher on a machine that an earlier one has used.

import watchpath { TooMany, Watcher }
import ./debugger { Debugger }
import ./programs { large_program }

const all_four = "0x100+8 0x108+8 0x110+8 0x118+8"

fn start() -> Debugger {
  var debugger = large_program()
  debugger.symbols.add_variable("a", 0x100, :array(:unsigned(8), 4))
  _ = debugger.watch("a")
  debugger.watcher = Watcher(debugger.machine.simulator.limits)
  debugger
}

test "setting a watch aside clears the watches that were left, unless it's refused" {
  var debugger = start()
  expect debugger.set_aside(5) fails TooMany { count: 5, total: 4 }
  expect debugger.watches() == all_four

  debugger.set_aside(1)
  expect debugger.watches() == ""
}

test "a first path that's stepped clears them too, and only once" {
  var debugger = start()
  _ = debugger.watch("buffer", may_step: true)
  expect debugger.stepped() == [1] and debugger.watches() == ""

  times_set = debugger.machine.times_set
  expect debugger.refresh() == []
  expect debugger.machine.times_set == times_set
}
