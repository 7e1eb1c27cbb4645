// Writes that run past the last address, which depends on the pointer sizes of a watcher's paths.

import watchpath { Architecture, IntegerSize, Limits, PathId, Simulator, Symbols }
import ../src/sample { pointer }
import ./debugger { Debugger, four_watches }

fn Debugger.watch_byte(edit self, pointer_size: IntegerSize, name: Str, address: u64) -> PathId {
  @symbols = Symbols(Architecture { pointer_size })
  @symbols.add_variable(name, address, :unsigned(1))
  @watch(name)
}

test "a write that wraps around the top of memory is noticed at the bottom" {
  architecture = Architecture { pointer_size: each(2, 8) }
  var debugger = Debugger(Simulator(Limits { slots: 1, max_size: 1 }, 0, 1), Symbols(architecture))
  debugger.symbols.add_variable("first", 0, :unsigned(1))
  _ = debugger.watch("first")

  _ = debugger.machine.write(0, [1])
  expect debugger.after_write(0, 0).is_empty()
  expect debugger.after_write(architecture.last_address(), 2).size == 1
}

test "a write may wrap around for any of a watcher's architectures" {
  var debugger = Debugger(Simulator(Limits { slots: 1, max_size: 1 }, 0, 1))
  _ = debugger.watch_byte(2, "first", 0)
  _ = debugger.watch_byte(8, "first", 0)

  _ = debugger.machine.write(0, [1])
  expect debugger.after_write(0xffff, 2).size == 2
}

test "a forgotten 32-bit path doesn't make a write above 4 GiB read memory" {
  base: u64 = 0x5555_0000_0000
  var debugger = Debugger(Simulator(four_watches, base, 16 << 20))
  x = debugger.watch_byte(4, "x", 0x100)
  _ = debugger.unwatch(x)
  debugger.symbols = Symbols()
  debugger.symbols.add_variable("array", base, :array(:unsigned(1), 8 << 20))
  _ = debugger.watch("array", may_step: true)
  expect debugger.stepped() == [2]

  debugger.machine.refuses_loads = true
  for round in 0..50_000 {
    expect debugger.write(base + 0xc0_0000, [u8.wrap(round)]) == (false, [])
  }
}

test "a write still wraps around for a 32-bit path that's left" {
  var debugger = Debugger(Simulator(four_watches, 0, 0x200))
  x = debugger.watch_byte(4, "x", 0x100)
  _ = debugger.watch_byte(4, "low", 0)
  _ = debugger.unwatch(x)

  // This is the second of two bytes written at 0xffff_ffff.
  expect debugger.machine.write(0, [7])
  expect debugger.after_write(0xffff_ffff, 2) == ["low changed from 0 to 7"]
}

type Step = watch(IntegerSize) | watch_and_suspend(IntegerSize) | forget(u8)

// Watches a path that outgrows the watches once its pointer is set.
fn Debugger.suspend_one(edit self, pointer_size: IntegerSize) -> PathId {
  @symbols = Symbols(Architecture { pointer_size })
  @symbols.add_variable("p", 0x10, :pointer(:array(:unsigned(8), 4)))
  id = @watch("*p")
  _ = @write(0x10, pointer(0x40))
  _ = @write(0x10, pointer(0))
  expect not @watcher.is_active(id)
  id
}

test "only the paths that are left decide whether a write wraps around" (steps: List<Step>) {
  var debugger = Debugger(Simulator(four_watches, 0, 0x100))
  var paths = List<(PathId, IntegerSize)>()
  var value: u8 = 0
  low = debugger.watch_byte(8, "low", 0)
  for step in steps {
    match step {
      :watch(size) => paths.push((debugger.watch_byte(size, "x", 1), size))
      :watch_and_suspend(size) => paths.push((debugger.suspend_one(size), size))
      :forget(pick) => if not paths.is_empty() {
        _ = debugger.unwatch(paths.remove(pick % paths.size).0)
      }
    }

    for pointer_size in 1..=8 {
      wraps = pointer_size == 8 or paths.any(((_, size)) => size <= pointer_size)
      if wraps {
        value = value +% 1
        _ = debugger.machine.write(0, [value])
      }

      debugger.machine.refuses_loads = not wraps
      last = Architecture { pointer_size }.last_address()
      _ = debugger.after_write(last, 2)
      expect debugger.watcher.value(low) == :unsigned(value)
    }
  }
}
