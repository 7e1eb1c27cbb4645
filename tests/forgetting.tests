// One watcher that's used for programs with different pointer sizes.

import watchpath { Architecture, Limits, PathId, Simulator, Symbols, Watcher }
import ../src/strict_machine { StrictMachine }
import ./debugger { Debugger }

fn start(base: u64, size: Size) -> Debugger {
  limits = Limits { slots: 4, max_size: 8 }
  machine = StrictMachine { simulator: Simulator(limits, base, size) }
  Debugger { machine, symbols: Symbols(), watcher: Watcher(limits) }
}

fn Debugger.watch_in_32_bits(edit self, name: Str, address: u64) -> PathId {
  var symbols = Symbols(Architecture { pointer_size: 4 })
  symbols.add_variable(name, address, :unsigned(1))
  @watcher.watch(edit @machine, symbols, name)
}

test "a forgotten 32-bit path doesn't make a write above 4 GiB read memory" {
  base: u64 = 0x5555_0000_0000
  var debugger = start(base, 16 << 20)
  x = debugger.watch_in_32_bits("x", 0x100)
  _ = debugger.watcher.unwatch(edit debugger.machine, x)
  debugger.symbols.add_variable("array", base, :array(:unsigned(1), 8 << 20))
  _ = debugger.watch("array", may_step: true)
  expect debugger.stepped() == [2]

  debugger.machine.refuses_loads = true
  for round in 0..50_000 {
    expect debugger.write(base + 0xc0_0000, [u8.wrap(round)]) == (false, [])
  }
}

test "a write still wraps around for a 32-bit path that's left" {
  var debugger = start(0, 0x200)
  x = debugger.watch_in_32_bits("x", 0x100)
  _ = debugger.watch_in_32_bits("low", 0)
  _ = debugger.watcher.unwatch(edit debugger.machine, x)

  // This is the second of two bytes written at 0xffff_ffff.
  expect debugger.machine.write(0, [7])
  expect debugger.watcher.after_write(edit debugger.machine, 0xffff_ffff, 2)
      .map(report => "{report}")
    == ["low changed from 0 to 7"]
}
