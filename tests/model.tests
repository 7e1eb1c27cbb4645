// Runs a watcher beside a plain model, which works out every path afresh after every write. The
// watcher only hears of the writes that trap, unless it says that it needs stepping. Now and then
// memory is mapped, unmapped or changed without a trap, and then the watcher is refreshed.

import random
import watchpath { Architecture, Bits, Change, Field, Limits, Missing, NoRoom, Notice, PathId }
import watchpath { Report, Simulator, Suspension, Symbols, TooMany, Value, Watch, Watcher }
import ../src/plain_cover { plain_best }
import ../src/strict_machine { StrictMachine }
import ../src/machine { Machine }

const memory_size = 128
const node_size = 14

// Each path has a case of the same name in `Walk.value`.
table Wanted | source: Str {
  head       | "head"
  count      | "head->count"
  flag       | "head->flag"
  node       | "*head"
  next_count | "head->next->count"
  picked     | "table[pick]->count"
  flagged    | "table[head->flag]"
  neighbor   | "head[pick].count"
}

// How many bytes of a path's target aren't padding.
fn Wanted.data_size(self, architecture: Architecture) -> Int {
  match self {
    :flag => 1
    :count | :next_count | :picked | :neighbor => 2
    :head | :flagged => architecture.pointer_size
    :node => 3 + architecture.pointer_size
  }
}

fn symbols_for(architecture: Architecture, base: u64) -> Symbols {
  var symbols = Symbols(architecture)
  symbols.add_record("Node", node_size, [
    Field { name: "flag", offset: 0, type: :bit_field(Bits { skip: 1, width: 2 }) },
    Field { name: "count", offset: 2, type: :unsigned(2) },
    Field { name: "next", offset: 4, type: :pointer(:record("Node")) },
  ])

  symbols.add_variable("head", base, :pointer(:record("Node")))
  symbols.add_variable("pick", base + 9, :signed(1))
  symbols.add_variable("table", base + 16, :array(:pointer(:record("Node")), 3))
  symbols
}

// One evaluation of a path, which notes each byte that it depends on.
type Walk {
  architecture: Architecture,
  base: i128,
  memory: List<u8>,
  is_mapped: List<Bool>,
  needs: List<i128> = [],
}

// Reads an object, and depends on those of its bytes that aren't padding.
fn Walk.load(edit self, address: i128, mask: [u8]) -> List<u8> fails Missing {
  var end: i128 = 1
  for _ in 0..@architecture.pointer_size { end *= 256 }
  if address < 0 or address + mask.size > end { fail :unreadable }
  for at, bits in mask {
    if bits != 0 { @needs.push(address + at) }
  }

  if address < @base or address + mask.size > @base + memory_size { fail :unreadable }
  offset = Int(address - @base)
  if @is_mapped[offset..offset + mask.size].has(false) { fail :unreadable }
  List.filled_by(mask.size, at => @memory[offset + at] & mask[at])
}

fn Walk.number(edit self, address: i128, size: Size) -> i128 fails Missing {
  var bytes = @load(address, List.filled(size, u8(0xff))), number: i128 = 0
  if @architecture.byte_order == :little { bytes.reverse() }
  for byte in bytes { number = number * 256 + byte }
  number
}

fn Walk.target(edit self, pointer: i128) -> i128 fails Missing {
  address = @number(pointer, @architecture.pointer_size)
  if address == 0 { fail :null_pointer }
  address
}

fn Walk.flag_unit(self) -> u8 {
  if @architecture.byte_order == :little { 2 } else { 32 }
}

fn Walk.flag(edit self) -> i128 fails Missing { @number(@target(@base), 1) / @flag_unit() % 4 }

fn Walk.pick(edit self) -> i128 fails Missing { (@number(@base + 9, 1) + 128) % 256 - 128 }

fn Walk.table_item(self, index: i128) -> i128 fails Missing {
  if not 0 <= index < 3 { fail :bad_index }
  @base + 16 + index * @architecture.pointer_size
}

fn Walk.count(edit self, node: i128) -> Value fails Missing { :unsigned(u64(@number(node + 2, 2))) }

fn Walk.value(edit self, wanted: Wanted) -> Value fails Missing {
  size = @architecture.pointer_size
  match wanted {
    :head => :pointer(u64(@number(@base, size)))
    :count => @count(@target(@base))
    :flag => :unsigned(u64(@flag()))
    :node => {
      mask = List.filled_by(node_size, at => {
        if at == 0 { 3 * @flag_unit() } else if 2 <= at < 4 + size { u8(0xff) } else { 0 }
      })

      :bytes(@load(@target(@base), mask))
    }
    :next_count => @count(@target(@target(@base) + 4))
    :picked => @count(@target(@table_item(@pick())))
    :flagged => :pointer(u64(@number(@table_item(@flag()), size)))
    :neighbor => @count(@target(@base) + @pick() * node_size)
  }
}

type Modeled {
  id: PathId,
  wanted: Wanted,
  value: Value,
  needs: List<i128>,
  is_active: Bool,
  may_step: Bool,
  is_stepped: Bool = false,
}

type World {
  start: Walk,
  paths: List<Modeled>,
  last_id: PathId,
  aside: Size = 0,
  // Whether a `watch` or a `set_aside` has succeeded yet.
  has_taken_over: Bool = false,
  // The watches that the machine had when they were last compared, if the watcher had set them.
  last_watches: List<Watch>? = none,
  machine: StrictMachine,
  symbols: Symbols,
  watcher: Watcher,
}

fn World.limits_left(self) -> Limits {
  limits = @machine.simulator.limits
  Limits { ..limits, slots: limits.slots - @aside }
}

fn World.evaluate(self, id: PathId, wanted: Wanted, may_step: Bool) -> Modeled {
  var walk = copy @start
  value: Value = walk.value(wanted) catch reason { :missing(reason) }
  Modeled { id, wanted, value, needs: walk.needs, is_active: true, may_step }
}

// The bytes that some of the active paths depend on.
fn World.needs(self, is_wanted: fn(Modeled) -> Bool) -> List<i128> {
  @paths
    .filter(path => path.is_active and is_wanted(path))
    .flat_map(path => copy path.needs)
    .sorted()
}

// Whether a path has to find room beside another that's active.
fn gives_way_to(path: Modeled, other: Modeled) -> Bool {
  not other.may_step or (path.may_step and other.id < path.id and not other.is_stepped)
}

fn World.shortage(self, path: Modeled) -> NoRoom? {
  shortage_of(@needs(other => gives_way_to(path, other)) + path.needs, @limits_left())
}

fn shortage_of(needs: [i128], limits: Limits) -> NoRoom? {
  var blocks = needs.sorted().map(address => address / limits.max_size)
  blocks.dedup()
  if blocks.size > limits.slots {
    NoRoom { needed: blocks.size, slots: limits.slots }
  } else {
    none
  }
}

// Works out which paths are stepped, and returns the notices that a write would give.
fn World.share_room(edit self) -> List<Report> {
  var notices = List<Report>()
  for at in 0..@paths.size {
    path = copy @paths[at]
    if not path.may_step { continue }
    reason = @shortage(path)
    @paths[at].is_stepped = reason is not none
    if @paths[at].is_stepped != path.is_stepped {
      notices.push(:notice(Notice { id: path.id, path: path.wanted.source, reason }))
    }
  }

  notices
}

fn change_between(before: Modeled, after: Modeled) -> Change? {
  if before.value == after.value or (before.value is :missing(_) and after.value is :missing(_)) {
    return none
  }

  Change { id: before.id, path: before.wanted.source, before: before.value, after: after.value }
}

fn World.watch(edit self, wanted: Wanted, may_step: Bool) {
  limits = @limits_left()
  needed = wanted.data_size(@start.architecture).ceil_div(Int(limits.max_size))
  refusal: NoRoom? = if needed > limits.slots {
    NoRoom { needed, slots: limits.slots }
  } else {
    @shortage(@evaluate(0, wanted, may_step: false))
  }

  id = @watcher.watch(edit @machine, @symbols, wanted.source, may_step) catch NoRoom(reason) {
    expect not may_step and refusal == reason
    return
  }

  @last_id += 1
  @has_taken_over = true
  expect (may_step or refusal is none) and id == @last_id
  @paths.push(@evaluate(id, wanted, may_step))
  _ = @share_room()
}

fn World.unwatch(edit self, at: Int) {
  expect @watcher.unwatch(edit @machine, @paths.remove(at).id)
  _ = @share_room()
}

fn World.resume(edit self, at: Int, may_step: Bool) {
  before = copy @paths[at]
  if before.is_active {
    expect @watcher.resume(edit @machine, before.id, may_step) is none
    return
  }

  after = @evaluate(before.id, before.wanted, may_step)
  missed = @watcher.resume(edit @machine, before.id, may_step) catch NoRoom(reason) {
    expect not may_step and @shortage(after) == reason
    return
  }

  expect (may_step or @shortage(after) is none) and missed == change_between(before, after)
  @paths[at] = after
  _ = @share_room()
}

fn World.set_aside(edit self, count: Size) {
  limits = @machine.simulator.limits
  plain_needs = @needs(path => not path.may_step)
  @machine.refuses_loads = true
  if count > limits.slots {
    expect @watcher.set_aside(edit @machine, count) fails TooMany(refusal)
      and refusal == TooMany { count, total: limits.slots }
  } else if shortage_of(plain_needs, Limits { ..limits, slots: limits.slots - count })
      is some(reason) {
    expect @watcher.set_aside(edit @machine, count) fails NoRoom(refusal) and refusal == reason
  } else {
    @watcher.set_aside(edit @machine, count)
    @aside = count
    @has_taken_over = true
    _ = @share_room()
  }

  @machine.refuses_loads = false
}

// Works out every active path again, and returns what the user should be told.
fn World.catch_up(edit self) -> List<Report> {
  var expected = List<Report>(), moved = List<Int>()
  for at in 0..@paths.size {
    before = copy @paths[at]
    if not before.is_active { continue }
    after = @evaluate(before.id, before.wanted, before.may_step)
    if change_between(before, after) is some(change) { expected.push(:changed(change)) }
    needs_room = not before.may_step and after.needs != before.needs
    if needs_room { moved.push(at) }
    @paths[at] = Modeled { ..after, is_active: not needs_room, is_stepped: before.is_stepped }
  }

  for at in moved {
    if @shortage(@paths[at]) is some(reason) {
      path = @paths[at]
      expected.push(:suspended(Suspension { id: path.id, path: path.wanted.source, reason }))
    } else {
      @paths[at].is_active = true
    }
  }

  expected + @share_room()
}

fn World.refresh(edit self) { expect @watcher.refresh(edit @machine) == @catch_up() }

fn World.set_mapped(edit self, offset: Int, size: Size, is_mapped: Bool) {
  for at in offset..offset + size { @start.is_mapped[at] = is_mapped }
  @machine.set_mapped(u64(@start.base + offset), size, is_mapped)
}

// Returns whether the write trapped.
fn World.store(edit self, offset: Int, bytes: [u8]) -> Bool {
  @set_mapped(offset, bytes.size, true)
  @start.memory[offset..offset + bytes.size].copy_from(bytes)
  @machine.write(u64(@start.base + offset), bytes)
}

fn World.write(edit self, offset: Int, bytes: [u8]) {
  address = u64(@start.base + offset)
  maps_in = @start.is_mapped[offset..offset + bytes.size].has(false)
  has_trapped = @store(offset, bytes)

  // Padding isn't watched, so it takes a refresh to find that a record has become readable by a
  // write to nothing else.
  if maps_in and @paths.any(path => may_be_padding(path, address, bytes.size)) { return @refresh() }

  is_told = has_trapped or @watcher.needs_stepping()
  @machine.refuses_loads = not @needs(_ => true).any(need => 0 <= need - address < bytes.size)
  expect @catch_up()
    == if is_told { @watcher.after_write(edit @machine, address, bytes.size) } else { [] }
  @machine.refuses_loads = false
}

fn may_be_padding(path: Modeled, address: i128, size: Size) -> Bool {
  path.is_active
    and path.wanted == :node
    and not path.needs.any(need => address <= need < address + size)
}

// Mostly writes pointers and small indexes where the paths will find them, and sometimes junk.
fn World.choose_write(self, edit rng: random.Rng) -> (Int, List<u8>) {
  size = @start.architecture.pointer_size
  nodes = [48, 64, 80, 48 + node_size, rng.below(memory_size - node_size), memory_size - 8]
  node = nodes[rng.below(5)]
  match rng.below(8) {
    0..=3 => {
      address = match rng.below(10) {
        0 => u64(0)
        1 => u64.max_value() - u64(rng.below(16))
        else => u64(@start.base + nodes[rng.below(6)])
      }

      var bytes = copy address.le_bytes()[..size]
      if @start.architecture.byte_order == :big { bytes.reverse() }
      ([0, 16 + size * rng.below(3), node + 4][rng.below(3)], bytes)
    }
    4 => (9, [u8.wrap(rng.below(5) - 1)])
    5 | 6 => (node + rng.below(node_size) / 2, [u8(rng.below(256))])
    else => {
      offset = rng.below(memory_size)
      length = min(rng.below(24), memory_size - offset)
      (offset, List.filled_by(length, _ => u8(rng.below(256))))
    }
  }
}

// Maps or unmaps a few bytes, often ones that a path depends on.
fn World.remap_something(edit self, edit rng: random.Rng) {
  needed =
    @needs(_ => true).map(address => address - @start.base).filter(at => 0 <= at < memory_size)
  offset = if rng.below(2) == 0 { rng.choice(needed) else 0 } else { rng.below(memory_size) }
  match rng.below(3) {
    0 => @set_mapped(0, memory_size, true)
    else => @set_mapped(Int(offset), min(1 + rng.below(4), memory_size - Int(offset)), false)
  }
}

fn World.expect_agreement(edit self) {
  for path in @paths {
    expect @watcher.is_active(path.id) == path.is_active
    expect @watcher.value(path.id) == if path.is_active { some(path.value) } else { none }
    expect @watcher.is_stepped(path.id) == path.is_stepped
  }

  expect @watcher.needs_stepping() == @paths.any(path => path.is_stepped)

  times_set = replace(edit @machine.times_set, 0)
  if not @has_taken_over {
    expect times_set == 0
    return
  }

  watches = @machine.simulator.watches
  expect times_set == Int(@last_watches != watches)
  @last_watches = watches

  limits = @limits_left()
  expect @watcher.watches == watches
  expect @watcher.aside == @aside and watches.size <= limits.slots
  needs = @needs(path => not path.is_stepped)
  sizes = [1, 2, 4, 8, 16, 32].filter(size => limits.min_size <= size <= limits.max_size)
  expect needs.all(address => watches.any(watch => 0 <= address - watch.address < watch.size))
  expect plain_best(needs, limits.slots, sizes)
    == (watches.sum(watch => Int(watch.size)), watches.size)
}

test "a watcher agrees with working out every path after every write" (seed: u64) {
  run_session(seed, allows_stepping: false)
}

test "a watcher agrees with the plain model when some paths may step" (seed: u64) {
  run_session(seed, allows_stepping: true)
}

test "a watcher agrees with the plain model while watches are set aside and given back" (
  seed: u64,
  allows_stepping: Bool,
) {
  run_session(seed, allows_stepping, sets_aside: true)
}

fn run_session(seed: u64, allows_stepping: Bool, sets_aside: Bool = false) {
  var rng = random.new(seed)
  architecture = Architecture {
    pointer_size: 2 << rng.below(3),
    byte_order: if rng.below(2) == 0 { :little } else { :big },
  }

  base = if rng.below(2) == 0 { 0x100 } else { architecture.last_address() - (memory_size - 1) }
  min_size = u64(1) << rng.below(3)
  slots = if allows_stepping { rng.below(7) } else { 2 + rng.below(5) }
  limits = Limits { slots, min_size, max_size: min_size << (1 + rng.below(3)) }
  var world = World {
    start: Walk {
      architecture,
      base,
      memory: List.filled(memory_size, u8(0)),
      is_mapped: List.filled(memory_size, true),
    },
    paths: [],
    last_id: 0,
    machine: StrictMachine { simulator: Simulator(limits, base, memory_size), architecture },
    symbols: symbols_for(architecture, base),
    watcher: Watcher(limits),
  }

  // An earlier watcher may have left some watches set.
  world.machine.simulator.set_watches(List.filled_by(rng.below(slots + 1), at => {
    Watch { address: base + u64(at) * min_size, size: min_size }
  }))

  for _ in 0..225 {
    if sets_aside and rng.below(8) == 0 {
      // Small numbers come up most, so that paths usually have some room.
      world.set_aside(rng.below(1 + rng.below(slots + 2)))
      world.expect_agreement()
    }

    step = rng.below(18)
    may_step = allows_stepping and rng.below(2) == 0
    if world.paths.is_empty() or (step < 2 and world.paths.size < 5) {
      world.watch(Wanted.all[rng.below(Wanted.all.size)], may_step)
    } else if step == 2 {
      world.unwatch(rng.below(world.paths.size))
    } else if step < 6 {
      world.resume(rng.below(world.paths.size), may_step)
    } else if step == 6 {
      world.remap_something(edit rng)
      world.refresh()
    } else if step == 7 {
      for _ in 0..rng.below(4) {
        (offset, bytes) = world.choose_write(edit rng)
        _ = world.store(offset, bytes)
      }

      world.refresh()
    } else {
      (offset, bytes) = world.choose_write(edit rng)
      world.write(offset, bytes)
    }

    world.expect_agreement()
  }
}
