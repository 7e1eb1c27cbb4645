// The stages by which a watcher catches up with a write. It follows each path again, finds room for
// the plain ones that have moved, and then moves the watches.

part of watcher

fn Watcher.catch_up(edit self, edit machine: any Machine, written: Span) -> List<Report> {
  spec after = memory_of(old machine)

  claim keeps_machine(old machine, old @watches, machine, @watches)
  claim every before: Memory {
    if is_modeled(old machine)
        and (old self).is_current(before)
        and every entry in old @coverage.entries {
          entry.state != :active or entry.tracker.may_be_write(written, before, after)
        } {
      @has_caught_up(old self, before, after, result)
    }
  }

  claim if (old @coverage.entries).is_empty() {
    identical(self, old self) and identical(machine, old machine)
  }

  spec earlier = @coverage
  var reports = List<Report>()
  if not @coverage.update_entries(machine, written, edit reports) {
    proof stays_right(@coverage, earlier, @watches)
    return reports
  }

  @coverage.make_room(proof_only(@watches), edit reports)
  notices = @coverage.update(edit machine, edit @watches)
  reports.append(notices)
  reports
}

// Reports each active path that a write has changed, and marks the plain ones that have moved.
// Returns whether any path has moved.
fn Coverage.update_entries(
  edit self,
  machine: any Machine,
  written: Span,
  edit reports: List<Report>,
) -> Bool {
  proved require reports.is_empty()
    and are_in_id_order(@entries)
    and have_regions(@entries, @limits().max_size)
  claim have_regions(@entries, @limits().max_size)
  claim are_updated(@entries, old @entries, @entries.size, written, machine)
  claim are_changes(reports, @entries, old @entries, @entries.size)
  claim result == any at, entry in @entries { entry.has_moved_since((old @entries)[at]) }

  max_size = @limits().max_size
  var has_any_moved = false
  for at, edit entry in @entries {
    invariant are_updated(@entries, old @entries, at, written, machine)
    invariant have_regions(@entries, max_size)
    invariant are_changes(reports, @entries, old @entries, at)  // The rest have yet to be reported.

    if entry.state != :active { continue }
    update = entry.tracker.after_write(machine, written) else continue
    if update.has_moved {
      has_any_moved = true
      if entry.may_step() {
        entry.kind = stepping_kind(entry.tracker, max_size)
      } else {
        entry.state = :moved
      }
    }

    if take update.change is some((before, after)) {
      reports.push(:changed(Change { id: entry.id, path: entry.text, before, after }))
    }
  }

  has_any_moved
}

// Makes each plain path that has moved active again, or else suspends it. `_watches` are those from
// before the write, which show the prover that the other paths fit.
fn Coverage.make_room(edit self, _watches: ProofOnly<List<Watch>>, edit reports: List<Report>) {
  proved require is_allowed(_watches, @limits()) and every address: u64 {
    if is_plain_need(@entries, address) { is_watched(_watches, address) }
  }

  proved require are_in_id_order(@entries) and are_active_if_may_step(@entries)
  proved require are_in_report_order(reports) and every report in reports { report is :changed(_) }
  claim adds_suspensions(
    reports,
    old reports,
    @entries,
    old @entries,
    @entries.size,
    @plain_needs,
    @limits(),
  )
  claim is_merged(@plain_needs) and are_plain_needs_of(@plain_needs, @entries)
  claim fewest_watches(@plain_needs, @limits().max_size) <= @limits().slots
  claim @entries.size == old @entries.size
  claim every at, entry in @entries { entry.is_settled_from((old @entries)[at]) }

  limits = @limits()
  gather(@entries, edit @plain_needs, entry => not entry.may_step() and entry.state != :suspended)
  if spans_fit(@plain_needs, limits) {
    for edit entry in @entries {
      if entry.state == :moved { entry.state = :active }
    }

    return
  }

  // The paths that stayed where they were fitted before, so they still do. The others are offered
  // room in turn, from the oldest on.
  gather(@entries, edit @plain_needs, entry => entry.is_active_plain())
  proof none_takes_fewer(@plain_needs, limits, _watches)
  var taken = Taken.of(@plain_needs, limits.max_size)
  for at, edit entry in @entries {
    invariant adds_suspensions(
      reports,
      old reports,
      @entries,
      old @entries,
      at,
      @plain_needs,
      limits,
    )
    invariant taken.is_around(@plain_needs, limits.max_size) and taken.count() <= limits.slots

    if entry.state != :moved { continue }
    taken.admit(regions_of(entry.tracker, limits.max_size), limits) catch reason {
      entry.state = :suspended
      reports.push(:suspended(Suspension { id: entry.id, path: entry.text, reason }))
      continue
    }

    entry.tracker.add_needs(edit @plain_needs)
    entry.state = :active
  }

  merge(edit @plain_needs)
  proof regions_are_enough(taken, @plain_needs, limits.max_size)
}
