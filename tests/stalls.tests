// What's large mustn't slow down the calls that have nothing to do with it.

import watchpath { Limits }
import ../src/sample { pointer }
import ./debugger { Debugger, large_buffer }
import ./work { after }

// Points `p` at 0x200 and 0x240 in turn, and returns the reports.
fn Debugger.move_p(edit self, times: Int) -> List<Text> {
  var reports = List<Text>()
  for round in 0..times {
    reports += @write(0x100, pointer(if round % 2 == 0 { 0x200 } else { 0x240 })).1
  }

  reports
}

fn moved_beside_buffer(limits: Limits) -> Debugger {
  var debugger = Debugger.large(limits)
  debugger.symbols.add_variable("p", 0x100, :pointer(:unsigned(1)))
  _ = debugger.watch("*p")
  _ = debugger.watch("buffer", may_step: true)
  after(debugger, 100ms, (edit own) => {
    expect own.move_p(5000) == ["*p changed from <null pointer> to 0"]
  })
}

test "a padded array that's too large for the watches doesn't slow another path's moves" {
  var debugger = moved_beside_buffer(Limits { slots: 4, max_size: 8 })
  expect debugger.stepped() == [2] and debugger.watches() == "0x100+8 0x240+1"

  debugger.machine.refuses_loads = true
  expect debugger.write(large_buffer + 1, [7]) == (false, [])
  debugger.machine.refuses_loads = false

  _ = debugger.machine.write(large_buffer + 4, [7])
  expect debugger.watcher.after_write(edit debugger.machine, large_buffer + 4, 1)
      is [:changed(change)]
    and change.path == "buffer"
}

test "nor does one that's only crowded out" {
  var debugger = moved_beside_buffer(Limits { slots: 1, max_size: 8 << 20 })
  expect debugger.stepped() == [2] and debugger.watches() == "0x0+1024"

  _ = debugger.watcher.unwatch(edit debugger.machine, 1)
  expect debugger.stepped() == [] and debugger.watches() == "0x800000+{8 << 20}"
}
