// The programs that tests debug, and the records that several tests describe.

import watchpath { Field, Limits, Simulator, Symbols }
import ../src/sample { current, heap, jobs, pointer, sample_machine, sample_symbols }
import ./debugger { Debugger, four_watches }

// The scheduler of src/sample.tests. Job 0 is current, and its owner is at the start of the heap.
pub fn scheduler(slots: Size = 4) -> Debugger {
  var debugger = Debugger(sample_machine(slots), sample_symbols())
  _ = debugger.machine.write(current, pointer(jobs))
  _ = debugger.machine.write(jobs + 8, pointer(heap))
  debugger
}

// Where things are in `server`.
pub const login: u64 = 0x100
pub const text: u64 = 0x108
pub const root_login: u64 = 0x140
pub const guest_login: u64 = 0x150
pub const root: u64 = 0x200
pub const guest: u64 = 0x240
pub const buffer: u64 = 0x300

pub const status = "login->owner->status"

// A server with two accounts. Root is logged in, and has the status 1, and the guest's is 2. `text`
// is a null pointer to `text_size` bytes.
pub fn server(slots: Size = 4, text_size: Size = 64) -> Debugger {
  var symbols = Symbols()
  symbols.add_record("Account", 16, [
    Field { name: "status", offset: 0, type: :unsigned(1) },
    Field { name: "quota", offset: 8, type: :unsigned(8) },
  ])

  symbols.add_record("Login", 8, [
    Field { name: "owner", offset: 0, type: :pointer(:record("Account")) },
  ])

  symbols.add_variable("login", login, :pointer(:record("Login")))
  symbols.add_variable("text", text, :pointer(:array(:unsigned(1), text_size)))
  symbols.add_variable("root", root, :record("Account"))
  symbols.add_variable("guest", guest, :record("Account"))
  symbols.add_variable("buffer", buffer, :array(:unsigned(1), 64))

  var debugger = Debugger(Simulator(Limits { slots, max_size: 8 }, 0x100, 0x300), symbols)
  _ = debugger.machine.write(login, pointer(root_login))
  _ = debugger.machine.write(root_login, pointer(root))
  _ = debugger.machine.write(guest_login, pointer(guest))
  _ = debugger.machine.write(root, [1])
  _ = debugger.machine.write(guest, [2])
  debugger
}

pub const large_buffer: u64 = 0x80_0000

// A program in 16 MiB of zeros. Its `buffer` is an 8 MiB array of Timers.
pub fn large_program(limits: Limits = four_watches) -> Debugger {
  var debugger = Debugger(Simulator(limits, 0, 16 << 20))
  add_timer(edit debugger.symbols)
  debugger.symbols.add_variable("buffer", large_buffer, :array(:record("Timer"), 1 << 20))
  debugger
}

// A Timer has three bytes of padding between its fields.
pub fn add_timer(edit symbols: Symbols) {
  symbols.add_record("Timer", 8, [
    Field { name: "status", offset: 0, type: :unsigned(1) },
    Field { name: "ticks", offset: 4, type: :unsigned(4) },
  ])
}

// A Pair has a byte of padding after each of its two bytes.
pub fn add_pair(edit symbols: Symbols) {
  symbols.add_record("Pair", 4, [
    Field { name: "left", offset: 0, type: :unsigned(1) },
    Field { name: "right", offset: 2, type: :unsigned(1) },
  ])
}
