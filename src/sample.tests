// A small scheduler, for the tests to debug.

import ./cover { Limits }
import ./simulator { Simulator }
import ./symbols { Field, Symbols }
import ./types { Bits }

// Where the variables are. From `heap` on, there's room for jobs and users.
pub const current: u64 = 0x1000
pub const running: u64 = 0x1008
pub const jobs: u64 = 0x1020
pub const heap: u64 = 0x1100

pub fn sample_symbols() -> Symbols {
  var symbols = Symbols()
  symbols.add_record("User", 16, [
    Field { name: "id", offset: 0, type: :unsigned(2) },
    Field { name: "status", offset: 2, type: :signed(1) },
    Field { name: "level", offset: 4, type: :bit_field(Bits { width: 3 }) },
    Field { name: "is_admin", offset: 4, type: :bit_field(Bits { skip: 3, width: 1 }) },
    Field { name: "load", offset: 8, type: :float64 },
    Field { name: "name", offset: 16, type: :flexible_array(:unsigned(1)) },
  ])

  symbols.add_record("Job", 24, [
    Field { name: "share", offset: 0, type: :float32 },
    Field { name: "owner", offset: 8, type: :pointer(:record("User")) },
    Field { name: "next", offset: 16, type: :pointer(:record("Job")) },
  ])

  symbols.add_variable("current", current, :pointer(:record("Job")))
  symbols.add_variable("running", running, :signed(1))
  symbols.add_variable("handle", 0x1010, :pointer(:record("Opaque")))
  symbols.add_variable("jobs", jobs, :array(:record("Job"), 4))
  symbols
}

pub fn sample_machine(slots: Size = 4) -> Simulator {
  Simulator(Limits { slots, max_size: 8 }, 0x1000, 0x200)
}

pub fn pointer(address: u64) -> [u8; 8] { address.le_bytes() }
