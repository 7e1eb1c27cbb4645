// Shares a machine's few watches among the paths that a user has asked for.
//
// This file has the watcher's calls, and what each one claims. Its parts do the work:
// - watcher_entry has what's kept for each path.
// - watcher_coverage keeps the paths together, and moves the watches after a call has changed them.
// - watcher_catch_up finds what a write has changed, and finds room for plain paths that moved.
// - watcher_sharing chooses which paths are stepped.
// - watcher_filter tells whether a write touches a path that may step.
// - watcher_terms defines the terms that the claims use.

part watcher_catch_up, watcher_coverage, watcher_entry, watcher_filter, watcher_sharing
part watcher_terms, proofs/reports, proofs/sharing

import ./cover { Limits, Watch, fewest_watches, is_allowed, is_cover, is_watched }
import ./cover { WatchSize, are_no_larger, none_takes_fewer }
import ./machine { Machine, is_modeled, memory_of }
import ./memory { Memory }
import ./messages { Change, NoRoom, Notice, PathId, Report, Suspension, TooLarge, TooMany }
import ./messages { UnknownPath }
import ./path { BadPath, parse }
import ./placer { Placer, keeps_machine }
import ./room { Regions, Taken, check_data_size, check_spans, regions_are_enough, spans_fit }
import ./sight { Reading, Sight, Subject, is_change, only_needs_matter }
import ./spans { Span, any_overlaps, covers, is_merged, merge }
import ./symbols { Symbols }
import ./tracker { Tracker }
import ./value { Value }

// A watcher belongs to one machine, and takes as its own all the watches that aren't set aside. It
// replaces any that the machine has when `watch` or `set_aside` first succeeds.
pub type Watcher {
  coverage: Coverage,
  last_id: PathId,
  // All that the machine has, whatever is set aside.
  machine_limits: Limits,
  // The top of the debugged program's memory, or the lowest one if its paths differ.
  last_address: u64,
  max_target_size: Size,
  // What the machine was last told to watch.
  pub readonly watches: List<Watch>,
  // How many of the machine's watches are set aside.
  pub readonly aside: Size,
}
  claim @coverage.limits().slots + @aside == @machine_limits.slots
    and @coverage.limits().min_size == @machine_limits.min_size
    and @coverage.limits().max_size == @machine_limits.max_size
  // The debugger always has the watches that it set aside.
  claim @watches.size + @aside <= @machine_limits.slots
  claim every pub method { @machine_limits == old @machine_limits }
  claim every pub method except [set_aside] { @aside == old @aside }
  claim is_merged(@coverage.plain_needs)
    and are_plain_needs_of(@coverage.plain_needs, @coverage.entries)
  // Each byte that an active plain path depends on is watched, by watches that the machine can
  // take.
  claim is_cover(@watches, @coverage.plain_needs) and is_allowed(@watches, @coverage.limits())
  // So is each that a path which may step depends on, unless it's stepped for lack of room.
  claim @coverage.is_right_for(@watches)
  claim every entry in @coverage.entries { entry.state != :moved }
  // A path that may step is never suspended.
  claim are_active_if_may_step(@coverage.entries)
  claim have_regions(@coverage.entries, @coverage.limits().max_size)
  claim every entry in @coverage.entries {
    @last_address <= entry.tracker.subject.architecture.last_address()
  }
  // A path that's been forgotten has no say in it.
  claim @last_address == u64.max_value() or any entry in @coverage.entries {
    @last_address == entry.tracker.subject.architecture.last_address()
  }
  claim are_in_id_order(@coverage.entries)
    and @last_id >= 0
    and every entry in @coverage.entries { 1 <= entry.id <= @last_id }

// A watcher keeps copies of each target, and running out of memory would end the debugger. So it
// refuses a target of more than `max_target_size` bytes.
pub fn Watcher.new(limits: Limits, max_target_size: Size = 64 << 20) -> Watcher {
  claim result.coverage.entries.is_empty()
    and result.watches.is_empty()
    and result.coverage.limits() == limits
  claim result.max_target_size == max_target_size
  claim result.machine_limits == limits
    and result.aside == 0
    and not result.coverage.placer.has_set_watches

  Watcher {
    coverage: Coverage { placer: Placer(limits) },
    last_id: 0,
    machine_limits: limits,
    last_address: u64.max_value(),
    max_target_size,
    watches: [],
    aside: 0,
  }
}

const undescribed = "parse only accepts a path whose type is fully described"

// Starts to watch a path, such as "current->owner->status". It needn't have a value yet. A failure
// changes nothing. A path that `may_step` is stepped whenever there's no room for it, and so is
// never refused or suspended for that. Any other path is plain, and comes first.
pub fn Watcher.watch(
  edit self,
  edit machine: any Machine,
  symbols: Symbols,
  text: Str,
  may_step: Bool = false,
) -> PathId fails BadPath | NoRoom | TooLarge {
  spec memory = memory_of(old machine)

  claim keeps_machine(old machine, old @watches, machine, @watches)
  claim if fails {
    identical(self, old self) and identical(machine, old machine)
  }

  claim if may_step { never fails NoRoom(_) }
  claim (fails BadPath(_)) == (parse(symbols, text) fails _)
  claim if succeeds { @adds_path(old self, result, text, may_step) }
  claim if succeeds {
    @coverage.placer.takes_over(old @coverage.placer, machine, @watches)
  }

  claim if is_modeled(machine) and (old self).is_current(memory) { @is_current(memory) }

  // The new path is the one that was asked for, and it's refused only if it's too large, or is
  // plain and can't be covered along with the other plain ones.
  claim if parse(symbols, text) returns parsed
      and symbols.size_of(parsed.type) returns target_size
      and symbols.mask(parsed.type) returns bits
      and symbols.least_data(parsed.type) returns least_size {
    subject = Subject { path: parsed, architecture: symbols.architecture, mask: bits }
    data_size = bits.count(byte => byte != 0)
    most_covered = @coverage.limits().slots * @coverage.limits().max_size
    if succeeds {
      @coverage.entries.last() is some(entry)
        and entry.tracker.subject == subject
        and target_size <= @max_target_size
        and (may_step or data_size <= most_covered)
        and (not is_modeled(machine) or entry.tracker.is_current(memory))
    } else if fails TooLarge(_) {
      target_size > @max_target_size
    } else {
      max(least_size, data_size) > most_covered
        or not is_modeled(machine)
        or @coverage.has_no_room_for(subject, memory)
    }
  }

  path = parse(symbols, text)

  // A value that could never be covered or kept is refused before any memory is set aside for it.
  limits = @coverage.limits()
  least_data = symbols.least_data(path.type) catch _ { panic(undescribed) }
  if not may_step { check_data_size(least_data, limits) }
  size = symbols.size_of(path.type) catch _ { panic(undescribed) }
  if size > @max_target_size { fail TooLarge { size, limit: @max_target_size } }

  // A union may have more data than that quick count found.
  mask = symbols.mask(path.type) catch _ { panic(undescribed) }
  if not may_step { check_data_size(mask.count(bits => bits != 0), limits) }

  tracker = Tracker(machine, symbols.architecture, path, mask)
  proof none_takes_fewer(@coverage.plain_needs, limits, @watches)
  if not may_step { @coverage.plain_needs = @coverage.plain_needs_with(tracker) }

  @last_address = min(@last_address, symbols.architecture.last_address())
  @last_id += 1
  kind = if may_step { stepping_kind(tracker, limits.max_size) } else { :plain }
  @coverage.entries.push(Entry { id: @last_id, text, tracker, state: :active, kind })
  _ = @coverage.update(edit machine, edit @watches)
  @last_id
}

// Forgets a path, and frees the watches that only it needed. Returns false if there's no such path.
pub fn Watcher.unwatch(edit self, edit machine: any Machine, id: PathId) -> Bool {
  claim keeps_machine(old machine, old @watches, machine, @watches)
  claim result == (old @coverage.entries).any(entry => entry.id == id)
  claim result or (identical(self, old self) and identical(machine, old machine))
  claim @coverage.entries == (old @coverage.entries).filter(entry => entry.id != id)
  claim @last_id == old @last_id and @coverage.limits() == (old @coverage).limits()

  at = @position(id) else return false
  @coverage.entries.remove(at)
  @last_address =
    @coverage.entries.map(entry => entry.tracker.last_address()).min() else u64.max_value()
  gather(@coverage.entries, edit @coverage.plain_needs, entry => entry.is_active_plain())
  proof none_takes_fewer(@coverage.plain_needs, @coverage.limits(), @watches)
  _ = @coverage.update(edit machine, edit @watches)
  true
}

// Watches a suspended path again, wherever it leads now. If its value isn't what it was when it was
// suspended, that's returned as a change. With `may_step`, it may step from then on, and so doesn't
// need room. An active path is left alone. A failure changes nothing.
pub fn Watcher.resume(
  edit self,
  edit machine: any Machine,
  id: PathId,
  may_step: Bool = false,
) -> Change? fails NoRoom | UnknownPath {
  spec memory = memory_of(old machine)

  claim keeps_machine(old machine, old @watches, machine, @watches)
  claim if fails {
    identical(self, old self) and identical(machine, old machine)
  }

  claim if may_step { never fails NoRoom(_) }
  claim (fails UnknownPath) == not (old @coverage.entries).any(entry => entry.id == id)
  claim @last_id == old @last_id and @coverage.limits() == (old @coverage).limits()
  claim @coverage.entries.size == old @coverage.entries.size
    and every at, was in old @coverage.entries {
      if was.id != id or was.state == :active {
        @coverage.entries[at] == was and (was.id != id or (succeeds and result is none))
      } else if succeeds {
        @coverage.entries[at].resumes(was, result)
          and @coverage.entries[at].may_step() == may_step
          and (not is_modeled(machine) or @coverage.entries[at].tracker.is_current(memory))
      } else {
        not is_modeled(machine) or @coverage.has_no_room_for(was.tracker.subject, memory)
      }
    }

  at = @position(id) else fail UnknownPath { id }
  if @coverage.entries[at].state == :active { return none }

  // This works on a copy, so that a failure doesn't swallow a change.
  var tracker = copy @coverage.entries[at].tracker
  update = tracker.reload(machine)
  proof none_takes_fewer(@coverage.plain_needs, @coverage.limits(), @watches)
  if may_step {
    @coverage.entries[at].kind = stepping_kind(tracker, @coverage.limits().max_size)
  } else {
    @coverage.plain_needs = @coverage.plain_needs_with(tracker)
  }

  @coverage.entries[at].tracker = tracker
  @coverage.entries[at].state = :active
  _ = @coverage.update(edit machine, edit @watches)

  (before, after) = try update.change
  Change { id, path: @coverage.entries[at].text, before, after }
}

// Leaves `count` of the machine's watches to the debugger, in place of any earlier number, and fits
// the paths into the rest at once. Paths that may step can go on or off the watches, with no
// notice. A plain path never gives way, so this fails with `NoRoom` if the active ones wouldn't
// fit. A failure changes nothing.
pub fn Watcher.set_aside(edit self, edit machine: any Machine, count: Size) fails NoRoom | TooMany {
  claim keeps_machine(old machine, old @watches, machine, @watches)
  claim if fails {
    identical(self, old self) and identical(machine, old machine)
  }

  claim if succeeds {
    @aside == count
      and @watches.size + count <= @machine_limits.slots
      and @coverage.placer.takes_over(old @coverage.placer, machine, @watches)
  }

  claim @coverage.entries == old @coverage.entries and @last_id == old @last_id

  // It's refused only if the machine hasn't that many, or the plain paths can't do without them.
  claim (fails TooMany(_)) == (count > @machine_limits.slots)
  claim if fails NoRoom(_) {
    every others: List<Watch> {
      if is_allowed(others, @machine_limits) and is_cover(others, @coverage.plain_needs) {
        others.size + count > @machine_limits.slots
      }
    }
  }

  total = @machine_limits.slots
  if count > total { fail TooMany { count, total } }

  limits = Limits { ..@machine_limits, slots: total - count }
  check_spans(@coverage.plain_needs, limits)

  @aside = count
  @coverage.placer.set_limits(limits)
  _ = @coverage.update(edit machine, edit @watches)
}

// Whether changes to a path are being reported.
pub fn Watcher.is_active(self, id: PathId) -> Bool {
  claim result == any entry in @coverage.entries { entry.id == id and entry.state == :active }

  @position(id) is some(at) and @coverage.entries[at].state == :active
}

// Whether a path is active but off the watches, so that a write can change it without a trap.
pub fn Watcher.is_stepped(self, id: PathId) -> Bool {
  // The debugger is never asked to step needlessly, or for a plain path.
  claim if result {
    any at, entry in @coverage.entries {
      entry.id == id and entry.may_step() and @coverage.has_no_room_left_for(at)
    }
  }

  // Nor is it ever left waiting for a trap that can't come.
  claim result or every entry in @coverage.entries {
    entry.id != id or entry.state != :active or every address: u64 {
      if entry.tracker.needs(address) { is_watched(@watches, address) }
    }
  }

  @coverage.stepped.has(id)
}

// Whether any path is stepped. While one is, call `after_write` after every write, trapped or not.
// Any call that edits the watcher can change the answer.
pub fn Watcher.needs_stepping(self) -> Bool {
  claim result == any entry in @coverage.entries { @is_stepped(entry.id) }

  not @coverage.stepped.is_empty()
}

// Returns the value of an active path, or none for any other.
pub fn Watcher.value(self, id: PathId) -> Value? {
  claim never panics
  claim (result is not none) == @is_active(id)
  claim every entry in @coverage.entries {
    if entry.id == id and result is some(value) {
      entry.tracker.subject.shows(value, entry.tracker.reading())
    }
  }

  entry = @coverage.entries[try @position(id)]
  if entry.state == :active { entry.tracker.value() } else { none }
}

fn Watcher.position(self, id: PathId) -> Int? {
  @coverage.entries.find_where(entry => entry.id == id)
}

// Call this when a write has trapped, and after every write while `needs_stepping` says so, once
// all of its bytes are in memory and before the next one. It moves the watches if it has to, and
// returns what the user should be told: the changes, then the suspensions and then the notices,
// each from the oldest path to the newest. If there's nothing, the program can go on. A call for
// any other write does no harm.
pub fn Watcher.after_write(
  edit self,
  edit machine: any Machine,
  address: u64,
  size: Size,
) -> List<Report> {
  spec after = memory_of(old machine)

  claim keeps_machine(old machine, old @watches, machine, @watches)
  claim every before: Memory {
    if is_modeled(machine)
        and (old self).is_current(before)
        and (old self).may_be_write(before, after, address, address + size) {
      @has_caught_up(old self, before, after, result)
    }
  }

  prove every before: Memory {
    if @is_current(before) and @is_missed_by(before, after, address, address + size) {
      @has_caught_up(self, before, after, [])
    }
  } by {
    write_beside_changes_nothing(self, before, after, address, address + size)
  }

  if size == 0 { return [] }

  // A write that runs past the top of memory may have wrapped around to the bottom.
  if i128(address) + size - 1 > @last_address { return @refresh(edit machine) }

  written = Span { first: address, last: address + u64(size - 1) }
  if not any_overlaps(@coverage.plain_needs, written)
      and not @coverage.filter.is_touched_by(written, @coverage.entries) {
    return []
  }

  @catch_up(edit machine, written)
}

// Like `after_write`, but takes it that any byte may have changed. Call this after a trap whose
// address or size you don't know, and after memory is mapped, unmapped or changed without a trap.
pub fn Watcher.refresh(edit self, edit machine: any Machine) -> List<Report> {
  claim keeps_machine(old machine, old @watches, machine, @watches)
  claim every before: Memory {
    if is_modeled(machine) and (old self).is_current(before) {
      @has_caught_up(old self, before, memory_of(machine), result)
    }
  }

  claim if (old @coverage.entries).is_empty() {
    identical(self, old self) and identical(machine, old machine)
  }

  @catch_up(edit machine, Span { first: 0, last: u64.max_value() })
}
