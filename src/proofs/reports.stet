// Why a watcher reports just what it should after a write, whether or not it has to catch up.

part of watcher

// Whether this is the same request as an earlier entry. Only an active one is followed again, and
// a plain one is marked as moved unless it's where it was.
spec fn Entry.is_update_of(self, earlier: Entry) -> Bool {
  if earlier.state != :active { return self == earlier }
  @is_same_request(earlier)
    and @state == if not @may_step() and @has_moved_since(earlier) { State.moved } else { :active }
}

// Whether this is an earlier entry, made active or suspended if it had moved.
spec fn Entry.is_settled_from(self, earlier: Entry) -> Bool {
  @id == earlier.id
    and @text == earlier.text
    and @tracker == earlier.tracker
    and @kind == earlier.kind
    and if earlier.state == :moved { @state != :moved } else { @state == earlier.state }
}

spec fn Entry.has_changed_since(self, earlier: Entry) -> Bool {
  earlier.state == :active and is_change(earlier.tracker.reading(), @tracker.reading())
}

// Whether the first `count` entries have been updated for a write that's now in the machine's
// memory.
spec fn are_updated(
  entries: [Entry],
  earlier: [Entry],
  count: Int,
  written: Span,
  machine: any Machine,
) -> Bool {
  0 <= count <= entries.size
    and entries.size == earlier.size
    and (every at in 0..count { entries[at].is_update_of(earlier[at]) })
    and (every at in count..entries.size { entries[at] == earlier[at] })
    and every before: Memory {
      every at in 0..count {
        was = earlier[at].tracker
        if is_modeled(machine)
            and earlier[at].state == :active
            and was.is_current(before)
            and was.may_be_write(written, before, memory_of(machine)) {
          entries[at].tracker.is_current(memory_of(machine))
        }
      }
    }
}

// Whether the reports are the changes of the first `count` entries.
spec fn are_changes(reports: [Report], entries: [Entry], earlier: [Entry], count: Int) -> Bool {
  0 <= count <= entries.size
    and entries.size == earlier.size
    and are_in_report_order(reports)
    and (every at in 0..count {
      not entries[at].has_changed_since(earlier[at])
        or any report in reports { report is :changed(change) and change.id == earlier[at].id }
    })
    and every report in reports {
      report is :changed(change) and any at in 0..count {
        entries[at].has_changed_since(earlier[at])
          and earlier[at].is_told_by(
            change,
            earlier[at].tracker.reading(),
            entries[at].tracker.reading(),
          )
      }
    }
}

// Whether the reports are `changes`, and then the suspensions of the first `count` entries.
spec fn adds_suspensions(
  reports: [Report],
  changes: [Report],
  entries: [Entry],
  earlier: [Entry],
  count: Int,
  needs: [Span],
  limits: Limits,
) -> Bool {
  0 <= count <= entries.size
    and entries.size == earlier.size
    and changes.is_prefix_of(reports)
    and are_in_report_order(reports)
    and (every at in 0..count {
      earlier[at].state != :moved or entries[at].state == :active or any report in reports {
        report is :suspended(suspension) and suspension.id == earlier[at].id
      }
    })
    and every place in changes.size..reports.size {
      reports[place] is :suspended(suspension) and any at in 0..count {
        earlier[at].state == :moved
          and entries[at].is_suspended_for_lack_of_room(suspension, needs, limits)
      }
    }
}

// Whether memory changed by a write to `from..to` that touched nothing that a path depends on.
spec fn Watcher.is_missed_by(self, before: Memory, after: Memory, from: Int, to: Int) -> Bool {
  (every entry in @coverage.entries {
    entry.state != :active or entry.tracker.subject.is_write(before, after, from, to)
  })
    and every address: u64 {
      if from <= address < to {
        not covers(@coverage.plain_needs, address) and not any entry in @coverage.entries {
          entry.may_step() and entry.tracker.needs(address)
        }
      }
    }
}

proof fn write_beside_changes_nothing(
  watcher: Watcher,
  before: Memory,
  after: Memory,
  from: Int,
  to: Int,
) {
  require watcher.is_current(before) and watcher.is_missed_by(before, after, from, to)
  claim watcher.has_caught_up(watcher, before, after, [])

  prove every entry in watcher.coverage.entries {
    if entry.state == :active {
      entry.tracker.subject.sight_in(after) == entry.tracker.subject.sight_in(before)
    }
  } by {
    only_needs_matter(entry.tracker.subject, before, after, from, to)
  }
}

// While no path is stepped, a write that doesn't trap leaves nothing to report.
pub proof fn untrapped_write_changes_nothing(
  watcher: Watcher,
  before: Memory,
  after: Memory,
  from: Int,
  to: Int,
) {
  require not watcher.needs_stepping()
  require watcher.is_current(before) and before.is_written_in(after, from, to)
  require every address: u64 {
    if from <= address < to { not is_watched(watcher.watches, address) }
  }

  claim watcher.has_caught_up(watcher, before, after, [])

  write_beside_changes_nothing(watcher, before, after, from, to)
}
