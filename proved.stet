// What's proved of a whole session. Nothing calls these functions. The generic ones are proved for
// every machine that has a model, knowing only what the trait Machine says.

import ./src/cover { Limits, is_watched }
import ./src/machine { Machine, is_modeled, memory_of, watches_of }
import ./src/memory { Memory }
import ./src/messages { PathId, Report }
import ./src/simulator { Simulator, Unmapped }
import ./src/symbols { Symbols }
import ./src/watcher { Watcher, untrapped_write_changes_nothing }

// Whether the machine has the watcher's watches, and the watcher knows what's in `memory`.
spec fn is_in_step(watcher: Watcher, machine: any Machine, memory: Memory) -> Bool {
  is_modeled(machine) and watches_of(machine) == watcher.watches and watcher.is_current(memory)
}

pub fn start(limits: Limits, base: u64, size: Size) -> (Watcher, Simulator) {
  claim is_in_step(result.0, result.1, memory_of(result.1))

  (Watcher(limits), Simulator(limits, base, size))
}

// Each Bool says whether the path may step.
pub type Command =
  | watch(Text, Bool)
  | unwatch(PathId)
  | resume(PathId, Bool)
  | refresh
  | set_aside(Size)

// No command of the user's puts a watcher out of step, whether or not it's refused.
pub fn obey(edit watcher: Watcher, edit machine: any Machine, symbols: Symbols, command: Command) {
  spec memory = memory_of(old machine)

  claim if is_in_step(old watcher, old machine, memory) { is_in_step(watcher, machine, memory) }
  claim memory_of(machine) == memory

  match command {
    :watch(text, may_step) => _ = watcher.watch(edit machine, symbols, text, may_step) catch _ {}
    :unwatch(id) => _ = watcher.unwatch(edit machine, id)
    :resume(id, may_step) => _ = watcher.resume(edit machine, id, may_step) catch _ {}
    :refresh => _ = watcher.refresh(edit machine)
    :set_aside(count) => watcher.set_aside(edit machine, count) catch _ {}
  }
}

// Whatever watches a machine has, a new watcher is in step with it from its first success in
// watching a path or setting watches aside. Until then, it leaves those watches alone.
pub fn take_over(
  edit machine: any Machine,
  limits: Limits,
  symbols: Symbols,
  commands: [Command],
) -> Watcher? {
  claim if is_modeled(old machine) {
    match result {
      some(watcher) => is_in_step(watcher, machine, memory_of(old machine))
        and watches_of(machine).size + watcher.aside <= limits.slots
      none => identical(machine, old machine)
    }
  }

  var watcher = Watcher(limits)
  spec fresh = watcher
  for command in commands {
    invariant identical(watcher, fresh) and identical(machine, old machine)

    match command {
      :watch(text, may_step) => {
        _ = watcher.watch(edit machine, symbols, text, may_step) catch _ { continue }
        return watcher
      }
      :set_aside(count) => {
        watcher.set_aside(edit machine, count) catch _ { continue }
        return watcher
      }
      :unwatch(id) => _ = watcher.unwatch(edit machine, id)
      :resume(id, may_step) => _ = watcher.resume(edit machine, id, may_step) catch _ {}
      :refresh => _ = watcher.refresh(edit machine)
    }
  }

  none
}

// A watcher that only hears of the writes that trap, unless it needs stepping, still reports every
// change, and nothing else.
pub fn hear_of_write(
  edit watcher: Watcher,
  edit machine: any Machine,
  address: u64,
  size: Size,
  has_trapped: Bool,
) -> List<Report> {
  spec after = memory_of(old machine)
  spec should_trap = any place: u64 {
    address <= place < address + size and is_watched(watches_of(old machine), place)
  }

  claim memory_of(machine) == after
  claim every before: Memory {
    if is_in_step(old watcher, old machine, before)
        and before.is_written_in(after, address, address + size)
        and (has_trapped or not should_trap) {
      is_in_step(watcher, machine, after)
        and watcher.has_caught_up(old watcher, before, after, result)
    }
  }

  if has_trapped or watcher.needs_stepping() {
    return watcher.after_write(edit machine, address, size)
  }

  prove every before: Memory {
    if is_in_step(watcher, machine, before)
        and before.is_written_in(after, address, address + size)
        and not should_trap {
      watcher.has_caught_up(watcher, before, after, [])
    }
  } by {
    untrapped_write_changes_nothing(watcher, before, after, address, address + size)
  }

  []
}

// The simulator's writes are such writes.
pub fn write(
  edit watcher: Watcher,
  edit machine: Simulator,
  address: u64,
  bytes: [u8],
) -> List<Report> fails Unmapped {
  spec before = memory_of(old machine)

  claim if bytes.size > 0 { succeeds == before.can_read(address, bytes.size) }
  claim if succeeds and is_in_step(old watcher, old machine, before) {
    is_in_step(watcher, machine, memory_of(machine))
      and watcher.has_caught_up(old watcher, before, memory_of(machine), result)
  }

  if machine.write(address, bytes) or watcher.needs_stepping() {
    return watcher.after_write(edit machine, address, bytes.size)
  }

  proof if is_in_step(watcher, machine, before) {
    untrapped_write_changes_nothing(
      watcher,
      before,
      memory_of(machine),
      address,
      address + bytes.size,
    )
  }

  []
}

pub type Call =
  | after_write(u64, Size)
  | refresh
  | resume(PathId, Bool)
  | unwatch(PathId)
  | set_aside(Size)

// Whatever a machine gives for its memory, with or without a model, none of these panics unless the
// machine does. That leaves out running out of stack, but the planner's tree has at most 65 levels,
// and the parser limits how deeply a path is nested.
pub fn survive(edit watcher: Watcher, edit machine: any Machine, call: Call) {
  claim never panics except ["deep recursion"]

  match call {
    :after_write(address, size) => _ = watcher.after_write(edit machine, address, size)
    :refresh => _ = watcher.refresh(edit machine)
    :resume(id, may_step) => _ = watcher.resume(edit machine, id, may_step) catch _ {}
    :unwatch(id) => _ = watcher.unwatch(edit machine, id)
    :set_aside(count) => watcher.set_aside(edit machine, count) catch _ {}
  }
}
