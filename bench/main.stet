// Times what a debugger pays for each kind of write, the simulated machine's own work included.

import watchpath { Field, Limits, NoRoom, Simulator, Symbols, Watcher }

// `jobs` is an array of pointers at `base`. Each job has two copies on the heap, to switch between.
const base: u64 = 0x1000
const heap: u64 = 0x10_0000
const buffer: u64 = 0x100_0000
const buffer_items = 1 << 20

type Rig { symbols: Symbols, machine: Simulator, watcher: Watcher }

fn job_at(job: Int, version: Int) -> u64 { heap + u64(job * 200 + version % 2 * 72) }

fn Rig.new(limits: Limits, job_count: Size, may_step: Bool) -> Rig {
  var symbols = Symbols()
  symbols.add_record("Job", 8, [
    Field { name: "status", offset: 0, type: :unsigned(1) },
    Field { name: "ticks", offset: 4, type: :unsigned(4) },
  ])

  symbols.add_variable("jobs", base, :array(:pointer(:record("Job")), job_count))
  symbols.add_variable("buffer", buffer, :array(:record("Job"), buffer_items))

  var machine = Simulator(limits, 0, Size(buffer) + 8 * buffer_items), watcher = Watcher(limits)
  for job in 0..job_count {
    _ = machine.write(base + u64(8 * job), job_at(job, 0).le_bytes())
    _ = watcher.watch(edit machine, symbols, "jobs[{job}]->status", may_step)
  }

  Rig { symbols, machine, watcher }
}

// Returns the number of reports. The watcher is called even if the write didn't trap.
fn Rig.write(edit self, address: u64, bytes: [u8]) -> Int {
  _ = @machine.write(address, bytes)
  @watcher.after_write(edit @machine, address, bytes.size).size
}

// Sets one watch aside in an odd round, and gives it back in an even one. There are no reports.
fn Rig.set_aside(edit self, round: Int) -> Int {
  @watcher.set_aside(edit @machine, round % 2)
  0
}

fn time<E>(name: Str, count: Int, work: fn(Int) -> Int fails E) fails E {
  start = Clock.monotonic()
  var reports = 0
  for round in 1..=count { reports += work(round) }
  nanoseconds = (Clock.monotonic() - start).micros() * 1000 / count
  Console.print(
    "  {name.pad_end(24)}{nanoseconds.with_commas().pad_start(12)} ns, {reports} reports"
  )
}

fn time_writes(limits: Limits, job_count: Size, count: Int, may_step: Bool = false) {
  kind = if may_step { "paths that may step" } else { "paths" }
  Console.print("{job_count} {kind} on {limits.slots} watches of up to {limits.max_size} bytes")
  var rig = Rig(limits, job_count, may_step)
  time("a neighbor", count, round => rig.write(job_at(0, 0) + 1, [u8.wrap(round)]))
  time("the same value", count, _ => rig.write(job_at(0, 0), [0]))
  time("a new value", count, round => rig.write(job_at(0, 0), [u8(round % 2)]))
  time("a redirected pointer", count, round => rig.write(base, job_at(0, round).le_bytes()))
  time("setting aside", count, round => rig.set_aside(round)) catch NoRoom(reason) {
    Console.print("  no watch can be set aside: {reason}")
  }
}

fn time_large_target(limits: Limits, may_step: Bool = false) {
  kind = if may_step { "a stepped array" } else { "an array" }
  Console.print("{kind} of {buffer_items} padded records, and a path beside it")
  var rig = Rig(limits, 1, may_step: false)
  time("starting to watch", 1, _ => {
    _ = rig.watcher.watch(edit rig.machine, rig.symbols, "buffer", may_step)
    0
  })

  time("padding", 200_000, round => rig.write(buffer + u64(8 * round + 2), [1]))
  time("the same value", 200_000, round => rig.write(buffer + u64(8 * round), [0]))
  time("a new value", 20, round => rig.write(buffer + u64(8 * round), [1]))
  moves = if may_step { 200_000 } else { 20 }
  time("a redirected pointer", moves, round => rig.write(base, job_at(0, round).le_bytes()))
  time("setting aside", moves, round => rig.set_aside(round))
}

// Points 2,000 plain paths at a table with some wild pointers in it. Three of those fit.
fn time_suspending(wild_count: Size) {
  var rig = Rig(Limits { slots: 4, max_size: 1 << 31 }, 0, may_step: false)
  rig.symbols.add_variable("table", 0x100, :pointer(:pointer(:record("Job"))))
  for at in 0..2000 {
    _ = rig.watcher.watch(edit rig.machine, rig.symbols, "table[{at}]->status")
  }

  _ = rig.watcher.watch(edit rig.machine, rig.symbols, "buffer")
  for at in 0..wild_count {
    _ = rig.machine.write(base + u64(8 * at), u64((at + 1) << 32).le_bytes())
  }

  time("{wild_count} wild pointers", 1, _ => rig.write(0x100, base.le_bytes()))
}

fn main() {
  small = Limits { slots: 4, max_size: 8 }
  large = Limits { slots: 16, max_size: 1 << 31 }
  time_writes(small, 2, 2_000_000)
  time_writes(large, 32, 200_000)
  time_writes(large, 2000, 10_000)
  time_large_target(large)

  time_writes(small, 3, 2_000_000, may_step: true)
  time_writes(small, 2000, 2000, may_step: true)
  time_writes(large, 2000, 2000, may_step: true)
  time_large_target(small, may_step: true)

  Console.print("2000 paths behind one pointer, beside an array of {buffer_items} padded records")
  for wild_count in [3, 4, 2000] { time_suspending(Size(wild_count)) }
}
