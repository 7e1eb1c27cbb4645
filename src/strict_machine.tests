// A machine whose memory can be mapped and unmapped, and which fails the test if it's asked for
// anything that the trait Machine rules out.

import ./cover { Watch }
import ./machine { Machine }
import ./simulator { Simulator }
import ./types { Architecture }

pub data StrictMachine {
  simulator: Simulator,
  architecture: Architecture = Architecture {},
  unmapped: Set<u64> = Set(),
  times_set: Int = 0,
  // While this is set, any load fails the test.
  refuses_loads: Bool = false,
}

// Memory keeps its contents while it's unmapped.
pub fn StrictMachine.set_mapped(edit self, address: u64, size: Size, is_mapped: Bool) {
  for at in 0..size {
    if is_mapped {
      _ = @unmapped.swap_remove(address + u64(at))
    } else {
      @unmapped.add(address + u64(at))
    }
  }
}

// Maps in the bytes that it stores, and returns whether that trapped.
pub fn StrictMachine.write(edit self, address: u64, bytes: [u8]) -> Bool {
  @set_mapped(address, bytes.size, true)
  @simulator.write(address, bytes)
}

pub StrictMachine is Machine {
  fn load(self, address: u64, edit bytes: [u8]) -> Bool {
    if @refuses_loads { panic("memory was read needlessly") }
    if bytes.is_empty() { panic("an empty range was loaded") }
    if i128(address) + bytes.size - 1 > @architecture.last_address() {
      panic("a load ran past the last address")
    }

    is_mapped = every at in 0..bytes.size { not @unmapped.has(address + u64(at)) }
    if is_mapped and @simulator.load(address, edit bytes) { return true }

    // A load that fails may leave anything behind.
    for edit byte in bytes { byte = 0xa5 }
    false
  }

  // The simulator checks their number and sizes.
  fn set_watches(edit self, watches: [Watch]) {
    if watches.any(watch => watch.address % watch.size != 0) { panic("a watch is misaligned") }
    @simulator.set_watches(watches)
    @times_set += 1
  }
}
