// A debugger and a small program, for tests that use the package as its users do.

import watchpath { Field, Limits, PathId, Simulator, Symbols, Watcher }
import ../src/sample { pointer }
import ../src/strict_machine { StrictMachine }

pub const current: u64 = 0x100
pub const text: u64 = 0x108
pub const root_job: u64 = 0x140
pub const guest_job: u64 = 0x150
pub const root: u64 = 0x200
pub const guest: u64 = 0x240
pub const buffer: u64 = 0x300
pub const status = "current->owner->status"

pub data Debugger { machine: StrictMachine, symbols: Symbols, watcher: Watcher }

// `text` is a null pointer to `text_size` bytes.
pub fn Debugger.new(slots: Size = 4, text_size: Size = 64) -> Debugger {
  var symbols = Symbols()
  symbols.add_record("User", 16, [
    Field { name: "status", offset: 0, type: :unsigned(1) },
    Field { name: "quota", offset: 8, type: :unsigned(8) },
  ])

  symbols.add_record("Job", 8, [
    Field { name: "owner", offset: 0, type: :pointer(:record("User")) },
  ])
  symbols.add_variable("current", current, :pointer(:record("Job")))
  symbols.add_variable("text", text, :pointer(:array(:unsigned(1), text_size)))
  symbols.add_variable("root", root, :record("User"))
  symbols.add_variable("guest", guest, :record("User"))
  symbols.add_variable("buffer", buffer, :array(:unsigned(1), 64))

  limits = Limits { slots, max_size: 8 }
  var machine = StrictMachine { simulator: Simulator(limits, 0x100, 0x300) }
  _ = machine.write(current, pointer(root_job))
  _ = machine.write(root_job, pointer(root))
  _ = machine.write(guest_job, pointer(guest))
  _ = machine.write(root, [1])
  _ = machine.write(guest, [2])
  Debugger { machine, symbols, watcher: Watcher(limits) }
}

pub const large_buffer: u64 = 0x80_0000

// Another program, in 16 MiB of zeros. Its `buffer` is an 8 MiB array of padded records.
pub fn Debugger.large(limits: Limits = Limits { slots: 4, max_size: 8 }) -> Debugger {
  var symbols = Symbols()
  symbols.add_record("Job", 8, [
    Field { name: "status", offset: 0, type: :unsigned(1) },
    Field { name: "ticks", offset: 4, type: :unsigned(4) },
  ])

  symbols.add_variable("buffer", large_buffer, :array(:record("Job"), 1 << 20))
  machine = StrictMachine { simulator: Simulator(limits, 0, 16 << 20) }
  Debugger { machine, symbols, watcher: Watcher(limits) }
}

pub fn Debugger.watch(edit self, path: Str, may_step: Bool = false) -> PathId {
  @watcher.watch(edit @machine, @symbols, path, may_step)
}

// Returns whether a write trapped, and its reports.
pub fn Debugger.write(edit self, address: u64, bytes: [u8]) -> (Bool, List<Text>) {
  has_trapped = @machine.write(address, bytes)
  if not has_trapped and not @watcher.needs_stepping() { return (false, []) }
  reports = @watcher.after_write(edit @machine, address, bytes.size)
  (has_trapped, reports.map(report => "{report}"))
}

pub fn Debugger.watches(self) -> Text {
  @machine.simulator.watches.map(watch => "{watch}").join(" ")
}

// The ids of the stepped paths.
pub fn Debugger.stepped(self) -> List<Int> {
  ids = List.filled_by(9, id => id).filter(id => @watcher.is_stepped(PathId(id)))
  expect @watcher.needs_stepping() == not ids.is_empty()
  ids
}
