// Debugs a tiny scheduler on a machine with four watches of up to eight bytes, as on x86-64.

import watchpath { Field, Limits, Simulator, Symbols, Watcher }

const current: u64 = 0x1000
const build_job: u64 = 0x1100
const backup_job: u64 = 0x1110
const ann: u64 = 0x1200
const bo: u64 = 0x1210

// struct User { uint16_t id; uint8_t status; /* padding */ uint16_t group; };
// struct Job { uint32_t ticks; struct User *owner; };
// struct Job *current;
fn describe_program() -> Symbols {
  var symbols = Symbols()
  symbols.add_record("User", 6, [
    Field { name: "id", offset: 0, type: :unsigned(2) },
    Field { name: "status", offset: 2, type: :unsigned(1) },
    Field { name: "group", offset: 4, type: :unsigned(2) },
  ])

  symbols.add_record("Job", 16, [
    Field { name: "ticks", offset: 0, type: :unsigned(4) },
    Field { name: "owner", offset: 8, type: :pointer(:record("User")) },
  ])

  symbols.add_variable("current", current, :pointer(:record("Job")))
  symbols
}

type Debugger { symbols: Symbols, machine: Simulator, watcher: Watcher }

fn Debugger.watch(edit self, path: Str) {
  Console.print("watch {path}")
  _ = @watcher.watch(edit @machine, @symbols, path) catch e {
    Console.print("    refused: {e}")
    return
  }

  @show_watches()
}

// Runs one statement of the debugged program.
fn Debugger.step(edit self, statement: Str, address: u64, bytes: [u8]) {
  Console.print(statement)
  if not @machine.write(address, bytes) { return Console.print("    no trap") }

  watches = @machine.watches
  reports = @watcher.after_write(edit @machine, address, bytes.size)
  if reports.is_empty() { Console.print("    trapped, with nothing to report") }
  for report in reports { Console.print("    {report}") }
  if @machine.watches != watches { @show_watches() }
}

fn Debugger.show_watches(self) { Console.print("    watching {@machine.watches}") }

fn main() {
  limits = Limits { slots: 4, max_size: 8 }
  var machine = Simulator(limits, 0x1000, 0x1000)
  _ = machine.write(current, build_job.le_bytes())
  _ = machine.write(build_job + 8, ann.le_bytes())
  _ = machine.write(backup_job + 8, bo.le_bytes())

  var debugger = Debugger { symbols: describe_program(), machine, watcher: Watcher(limits) }
  debugger.watch("current->owner->status")
  debugger.step("ann.status = 1", ann + 2, [1])
  debugger.step("ann.id = 7", ann, [7, 0])
  debugger.step("current = &backup", current, backup_job.le_bytes())
  debugger.step("ann.status = 2", ann + 2, [2])

  debugger.watch("current->owner->group")
  debugger.watch("current->ticks")
  debugger.step("bo.id = 8", bo, [8, 0])
  debugger.watch("current[1].owner")

  // A user at this address has its status and its group in different blocks of eight.
  debugger.step("backup.owner = (struct User *)0x1224", backup_job + 8, u64(0x1224).le_bytes())
  debugger.step("current = NULL", current, u64(0).le_bytes())
}
