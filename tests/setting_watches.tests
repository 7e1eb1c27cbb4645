// When a watcher sets the machine's watches, and when it leaves them alone.

import watchpath { TooMany, Watcher }
import ./debugger { Debugger }
import ./programs { large_program, scheduler }

test "the machine's watches are only set when they differ" {
  var debugger = scheduler()
  _ = debugger.watch("current->owner->id")
  id = debugger.watch("current->owner")
  _ = debugger.unwatch(id)
  expect debugger.refresh() == [] and debugger.machine.times_set == 1
}

const all_four = "0x100+8 0x108+8 0x110+8 0x118+8"

// A new watcher, on a machine that an earlier one has left with all four watches set.
fn taking_over() -> Debugger {
  var debugger = large_program()
  debugger.symbols.add_variable("a", 0x100, :array(:unsigned(8), 4))
  _ = debugger.watch("a")
  debugger.watcher = Watcher(debugger.machine.simulator.limits)
  debugger
}

test "a new watcher clears the old watches when it sets one aside, unless that's refused" {
  var debugger = taking_over()
  expect debugger.set_aside(5) fails TooMany { count: 5, total: 4 }
  expect debugger.watches() == all_four

  debugger.set_aside(1)
  expect debugger.watches() == ""
}

test "a new watcher clears the old watches for a first path that's stepped, and only once" {
  var debugger = taking_over()
  _ = debugger.watch("buffer", may_step: true)
  expect debugger.stepped() == [1] and debugger.watches() == ""

  times_set = debugger.machine.times_set
  expect debugger.refresh() == []
  expect debugger.machine.times_set == times_set
}
