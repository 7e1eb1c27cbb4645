// The terms that a watcher's claims use.

part of watcher

// Whether each active path has the place and the value that following it afresh would find.
pub spec fn Watcher.is_current(self, memory: Memory) -> Bool {
  are_current(@coverage.entries, memory)
}

spec fn are_current(entries: [Entry], memory: Memory) -> Bool {
  every entry in entries { entry.state != :active or entry.tracker.is_current(memory) }
}

// Whether a write to the addresses in `from..to` could have turned one memory into the other. One
// that runs past the last address may have done anything.
pub spec fn Watcher.may_be_write(self, before: Memory, after: Memory, from: Int, to: Int) -> Bool {
  every entry in @coverage.entries {
    subject = entry.tracker.subject
    entry.state != :active
      or subject.is_write(before, after, from, to)
      or (from < to and to - 1 > subject.architecture.last_address())
  }
}

// Whether the watcher has caught up with a change from one memory to another, and the reports are
// just what its user should be told of that.
pub spec fn Watcher.has_caught_up(
  self,
  earlier: Watcher,
  before: Memory,
  after: Memory,
  reports: [Report],
) -> Bool {
  @is_current(after)
    and @has_paths_of(earlier)
    and are_in_report_order(reports)
    // No change is missed.
    and (every entry in earlier.coverage.entries {
      not entry.changes(before, after)
        or any report in reports { report is :changed(change) and change.id == entry.id }
    })
    // No change is made up, and each has the right values.
    and (every report in reports {
      if report is :changed(change) {
        any entry in earlier.coverage.entries {
          entry.changes(before, after)
            and entry.is_told_by(change, entry.reading_in(before), entry.reading_in(after))
        }
      }
    })
    and @reports_suspensions(earlier, reports)
    and gives_notices(reports, @coverage.entries, earlier.coverage.stepped, @coverage.stepped)
}

spec fn Entry.reading_in(self, memory: Memory) -> Reading {
  @tracker.subject.sight_in(memory).reading
}

spec fn Entry.changes(self, before: Memory, after: Memory) -> Bool {
  @state == :active and is_change(@reading_in(before), @reading_in(after))
}

spec fn Entry.is_told_by(self, change: Change, before: Reading, after: Reading) -> Bool {
  change.id == @id
    and change.path == @text
    and @tracker.subject.shows(change.before, before)
    and @tracker.subject.shows(change.after, after)
}

// Whether it has the same requests as an earlier watcher, and those that were suspended are as they
// were.
spec fn Watcher.has_paths_of(self, earlier: Watcher) -> Bool {
  @last_id == earlier.last_id
    and @coverage.limits() == earlier.coverage.limits()
    and @coverage.entries.size == earlier.coverage.entries.size
    and every at, was in earlier.coverage.entries {
      @coverage.entries[at].is_same_request(was)
        and (was.state == :active or @coverage.entries[at] == was)
    }
}

spec fn Entry.is_same_request(self, other: Entry) -> Bool {
  @is_same_path(other) and @may_step() == other.may_step()
}

spec fn Entry.is_same_path(self, other: Entry) -> Bool {
  @id == other.id and @text == other.text and @tracker.subject == other.tracker.subject
}

// Whether each path that's no longer active is reported, and each that's reported had moved to
// where no watches could cover it along with the plain paths that are still active.
spec fn Watcher.reports_suspensions(self, earlier: Watcher, reports: [Report]) -> Bool {
  @coverage.entries.size == earlier.coverage.entries.size
    and (every at, entry in @coverage.entries {
      entry.state == earlier.coverage.entries[at].state or any report in reports {
        report is :suspended(suspension) and suspension.id == entry.id
      }
    })
    and every report in reports {
      if report is :suspended(suspension) {
        any at, entry in @coverage.entries {
          earlier.coverage.entries[at].state == :active
            and entry.has_moved_since(earlier.coverage.entries[at])
            and entry.is_suspended_for_lack_of_room(
              suspension,
              @coverage.plain_needs,
              @coverage.limits(),
            )
        }
      }
    }
}

spec fn Entry.has_moved_since(self, earlier: Entry) -> Bool {
  (now, was) = (@tracker.sight(), earlier.tracker.sight())
  now.links != was.links or now.target != was.target
}

// Whether this is the path that a suspension tells of, and no watches could cover it beside
// `needs`.
spec fn Entry.is_suspended_for_lack_of_room(
  self,
  suspension: Suspension,
  needs: [Span],
  limits: Limits,
) -> Bool {
  @state == :suspended
    and suspension.id == @id
    and suspension.path == @text
    and has_no_room(needs, @tracker.subject, @tracker.sight(), limits)
}

// Whether there's a notice for just the paths that have gone on or off the watches, which says
// which.
spec fn gives_notices(
  reports: [Report],
  entries: [Entry],
  was_stepped: Set<PathId>,
  stepped: Set<PathId>,
) -> Bool {
  (every entry in entries {
    stepped.has(entry.id) == was_stepped.has(entry.id)
      or any report in reports { report is :notice(notice) and notice.id == entry.id }
  })
    and every report in reports {
      if report is :notice(notice) {
        stepped.has(notice.id) != was_stepped.has(notice.id)
          and stepped.has(notice.id) == (notice.reason is not none)
          and any entry in entries { entry.id == notice.id and entry.text == notice.path }
      }
    }
}

// Whether the changes come first, then the suspensions and then the notices, and each kind is in
// order of id. So nothing is said twice.
spec fn are_in_report_order(reports: [Report]) -> Bool {
  every j in 0..reports.size {
    every i in 0..j { comes_before(reports[i], reports[j]) }
  }
}

spec fn comes_before(a: Report, b: Report) -> Bool {
  if rank_of(a) == rank_of(b) { id_in(a) < id_in(b) } else { rank_of(a) < rank_of(b) }
}

spec fn rank_of(report: Report) -> Int {
  match report {
    :changed(_) => 0
    :suspended(_) => 1
    :notice(_) => 2
  }
}

spec fn id_in(report: Report) -> PathId {
  match report {
    :changed(change) => change.id
    :suspended(suspension) => suspension.id
    :notice(notice) => notice.id
  }
}

// Whether it has an earlier watcher's paths as they were, and then an active one with the next id.
spec fn Watcher.adds_path(self, earlier: Watcher, id: PathId, text: Str, may_step: Bool) -> Bool {
  id == earlier.last_id + 1
    and @last_id == id
    and @coverage.limits() == earlier.coverage.limits()
    and @coverage.entries.last() is some(entry)
    and @coverage.entries == earlier.coverage.entries + [entry]
    and entry.id == id
    and entry.text == text
    and entry.may_step() == may_step
    and entry.state == :active
}

// Whether this is an earlier entry made active, and `missed` is just how its value has changed.
spec fn Entry.resumes(self, earlier: Entry, missed: Change?) -> Bool {
  (before, after) = (earlier.tracker.reading(), @tracker.reading())
  @is_same_path(earlier) and @state == :active and match missed {
    none => not is_change(before, after)
    some(change) => is_change(before, after) and @is_told_by(change, before, after)
  }
}

// Whether an active plain path depends on an address.
spec fn is_plain_need(entries: [Entry], address: u64) -> Bool {
  any entry in entries {
    entry.state == :active and not entry.may_step() and entry.tracker.needs(address)
  }
}

spec fn are_plain_needs_of(needs: [Span], entries: [Entry]) -> Bool {
  every address: u64 { covers(needs, address) == is_plain_need(entries, address) }
}

spec fn are_active_if_may_step(entries: [Entry]) -> Bool {
  every entry in entries { not entry.may_step() or entry.state == :active }
}

spec fn have_regions(entries: [Entry], size: WatchSize) -> Bool {
  every entry in entries {
    if entry.kind is :may_step(regions) { are_regions_of(regions, entry.tracker, size) }
  }
}

// Whether the regions hold all that a path depends on, and covering it takes a watch in each.
spec fn are_regions_of(regions: Regions, tracker: Tracker, size: WatchSize) -> Bool {
  (every address: u64 {
    if tracker.needs(address) { regions.holds(address, size) }
  })
    and every watches: List<Watch> {
      if are_no_larger(watches, size) and every address: u64 {
        if tracker.needs(address) { is_watched(watches, address) }
      } {
        regions.are_watched_by(watches, size)
      }
    }
}

// Whether each path that may step is either covered by the watches, or stepped for lack of room.
spec fn Coverage.is_right_for(self, watches: [Watch]) -> Bool {
  @filter.is_for(@entries)
    and (every entry in @entries {
      not entry.may_step() or @stepped.has(entry.id) or every address: u64 {
        if entry.tracker.needs(address) { is_watched(watches, address) }
      }
    })
    and need_stepping(@stepped, @entries, @plain_needs, @limits())
}

// Whether each of some paths may step, and has no room.
spec fn need_stepping(
  stepped: Set<PathId>,
  entries: [Entry],
  plain_needs: [Span],
  limits: Limits,
) -> Bool {
  (every id in stepped {
    any entry in entries { entry.id == id and entry.may_step() }
  })
    and every at, entry in entries {
      if stepped.has(entry.id) { has_no_room_left(entries, at, plain_needs, stepped, limits) }
    }
}

spec fn Coverage.has_no_room_left_for(self, at: Int) -> Bool {
  has_no_room_left(@entries, at, @plain_needs, @stepped, @limits())
}

// Whether no watches that the machine can take would cover entry `at` along with the plain paths,
// and the older ones that aren't stepped.
spec fn has_no_room_left(
  entries: [Entry],
  at: Int,
  plain_needs: [Span],
  stepped: Set<PathId>,
  limits: Limits,
) -> Bool {
  every watches: List<Watch> {
    not (is_allowed(watches, limits) and covers_in_turn(watches, entries, at, plain_needs, stepped))
  }
}

spec fn covers_in_turn(
  watches: [Watch],
  entries: [Entry],
  at: Int,
  plain_needs: [Span],
  stepped: Set<PathId>,
) -> Bool {
  0 <= at < entries.size and every address: u64 {
    if entries[at].tracker.needs(address)
        or is_needed_ahead(entries, at, plain_needs, stepped, address) {
      is_watched(watches, address)
    }
  }
}

// Whether a path that gets room ahead of entry `at` depends on an address. Those are the plain
// paths, and the older ones that aren't stepped.
spec fn is_needed_ahead(
  entries: [Entry],
  at: Int,
  plain_needs: [Span],
  stepped: Set<PathId>,
  address: u64,
) -> Bool {
  covers(plain_needs, address) or any older, entry in entries {
    older < at and entry.may_step() and not stepped.has(entry.id) and entry.tracker.needs(address)
  }
}

spec fn are_in_id_order(entries: [Entry]) -> Bool {
  every j in 0..entries.size {
    every i in 0..j { entries[i].id < entries[j].id }
  }
}

spec fn Coverage.has_no_room_for(self, subject: Subject, memory: Memory) -> Bool {
  has_no_room(@plain_needs, subject, subject.sight_in(memory), @limits())
}

// Whether no watches that the machine can take would cover a path along with `needs`.
spec fn has_no_room(needs: [Span], subject: Subject, sight: Sight, limits: Limits) -> Bool {
  every watches: List<Watch> {
    not (is_allowed(watches, limits) and is_cover(watches, needs) and every address: u64 {
      if subject.needs(sight, address) { is_watched(watches, address) }
    })
  }
}
