// The debugger that tests drive a watcher with. It uses the package as its users do.

import watchpath { Change, Limits, PathId, Report, Simulator, Symbols, Watcher }
import ../src/strict_machine { StrictMachine }

pub const four_watches = Limits { slots: 4, max_size: 8 }

pub data Debugger {
  machine: StrictMachine,
  symbols: Symbols,
  watcher: Watcher,
  last_id: PathId = 0,
}

pub fn Debugger.new(
  take simulator: Simulator = Simulator(four_watches, 0, 0x400),
  take symbols: Symbols = Symbols(),
) -> Debugger {
  watcher = Watcher(simulator.limits)
  machine = StrictMachine { simulator, architecture: symbols.architecture }
  Debugger { machine, symbols, watcher }
}

pub fn Debugger.watch(edit self, path: Str, may_step: Bool = false) -> PathId {
  @last_id = @watcher.watch(edit @machine, @symbols, path, may_step)
  @last_id
}

pub fn Debugger.unwatch(edit self, id: PathId) -> Bool { @watcher.unwatch(edit @machine, id) }

pub fn Debugger.resume(edit self, id: PathId, may_step: Bool = false) -> Change? {
  @watcher.resume(edit @machine, id, may_step)
}

// It fails the test if the call reads memory.
pub fn Debugger.set_aside(edit self, count: Size) {
  @machine.refuses_loads = true
  @watcher.set_aside(edit @machine, count) catch e {
    @machine.refuses_loads = false
    fail e
  }

  @machine.refuses_loads = false
}

// Returns whether a write trapped, and its reports. As in a real debugger, the watcher only hears
// of a write that traps, unless it needs stepping.
pub fn Debugger.write(edit self, address: u64, bytes: [u8]) -> (Bool, List<Text>) {
  has_trapped = @machine.write(address, bytes)
  if not has_trapped and not @watcher.needs_stepping() { return (false, []) }
  (has_trapped, @after_write(address, bytes.size))
}

// Tells the watcher of a write, without making one.
pub fn Debugger.after_write(edit self, address: u64, size: Size) -> List<Text> {
  texts_of(@watcher.after_write(edit @machine, address, size))
}

pub fn Debugger.refresh(edit self) -> List<Text> { texts_of(@watcher.refresh(edit @machine)) }

fn texts_of(reports: [Report]) -> List<Text> { reports.map(report => "{report}") }

pub fn Debugger.watches(self) -> Text {
  @machine.simulator.watches.map(watch => "{watch}").join(" ")
}

// The ids of the stepped paths. It asks about every id so far, and some that were never given out.
pub fn Debugger.stepped(self) -> List<Int> {
  ids = List.filled_by(Int(@last_id) + 9, id => id).filter(id => @watcher.is_stepped(PathId(id)))
  expect @watcher.needs_stepping() == not ids.is_empty()
  ids
}
