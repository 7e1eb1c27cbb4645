// A small machine to try a watcher on: one stretch of memory, and some watch registers.

import ./cover { Limits, Watch, is_watched }
import ./machine { Machine, Model, memory_of }
import ./memory { Memory }
import ./spans { Span }

pub type Simulator {
  pub readonly limits: Limits,
  pub readonly watches: List<Watch>,
  base: u64,
  memory: List<u8>,
}
  claim @base + @memory.size <= 1 << 64

pub data Unmapped { address: u64 }

Unmapped is Shown {
  fn text(self) -> Text { "the write at 0x{@address.hex(1)} goes outside memory" }
}

// A machine with `size` bytes of zeros at `base`.
pub fn Simulator.new(limits: Limits, base: u64, size: Size) -> Simulator {
  require i128(base) + size - 1 <= u64.max_value()

  Simulator { limits, watches: [], base, memory: List.filled(size, u8(0)) }
}

// Stores some bytes, and returns whether that trapped.
pub fn Simulator.write(edit self, address: u64, bytes: [u8]) -> Bool fails Unmapped {
  spec end = address + bytes.size

  claim @watches == old @watches
    and memory_of(old self).is_written_in(memory_of(self), address, end)
  claim if bytes.size > 0 {
    succeeds == memory_of(old self).can_read(address, bytes.size)
  }

  claim if succeeds {
    memory_of(self).bytes(address, bytes.size) == bytes
      and result == any place: u64 { address <= place < end and is_watched(@watches, place) }
  }

  at = @offset_of(address, bytes.size) else fail Unmapped { address }
  @memory[at..at + bytes.size].copy_from(bytes)

  written = Span.of(address, bytes.size) else return false
  prove every watch in @watches {
    if watch.address < end and address < watch.address + watch.size {
      is_watched(@watches, max(address, watch.address))
    }
  }

  @watches.any(watch => written.overlaps(Span { first: watch.address, last: watch.last() }))
}

fn Simulator.offset_of(self, address: u64, size: Size) -> Size? {
  at = i128(address) - @base
  if 0 <= at <= @memory.size - size { Size(at) } else { none }
}

spec fn contents(base: u64, bytes: [u8]) -> Memory {
  opaque
  Memory { cells: range_list(0, base + bytes.size).map(address => bytes.get(address - base)) }
}

proof fn contents_at(base: u64, bytes: [u8], address: Int) {
  about contents(base, bytes).at(address)
  claim contents(base, bytes).at(address) == bytes.get(address - base)
}

pub Simulator is Machine {
  spec fn as_model(self) -> Model? {
    Model { memory: contents(@base, @memory), watches: @watches }
  }

  fn load(self, address: u64, edit bytes: [u8]) -> Bool {
    at = @offset_of(address, bytes.size) else return false
    bytes.copy_from(@memory[at..at + bytes.size])
    true
  }

  // It panics where real hardware would misbehave, so that a test notices.
  fn set_watches(edit self, watches: [Watch]) {
    if watches.size > @limits.slots { panic("there are more watches than slots") }
    if not watches.all(watch => @limits.min_size <= watch.size <= @limits.max_size) {
      panic("the machine has no watch of that size")
    }

    @watches.clear()
    @watches.extend(watches)
  }
}
