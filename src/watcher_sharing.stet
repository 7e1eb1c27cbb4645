// Shares the room that the plain paths leave among the paths that may step.

part of watcher

type Sharing {
  // The bytes that the paths which may step depend on, whether or not they're stepped.
  may_step_needs: List<Span> = [],
  stepped: Set<PathId> = Set(),
  // This is scratch space, so that moving the watches doesn't allocate.
  new_watches: List<Watch> = [],
}

// Works out afresh which paths are stepped, and moves the watches to cover the others. Returns a
// notice for each path that has gone on or off the watches.
fn Sharing.update(
  edit self,
  edit machine: any Machine,
  edit planner: Planner,
  entries: [Entry],
  plain_needs: [Span],
  edit watches: List<Watch>,
) -> List<Report> {
  gather(entries, edit @may_step_needs, entry => entry.may_step)
  was_stepped = replace(edit @stepped, Set())

  // A debugger that never allows stepping doesn't pay for a copy of its needs.
  if not entries.any(entry => entry.may_step) {
    place_watches(edit machine, edit planner, plain_needs, edit watches, edit @new_watches)
    return []
  }

  var needs = copy plain_needs, notices = List<Report>()
  for entry in entries {
    if not entry.may_step { continue }
    needs = needs_with(needs, entry.tracker, planner.limits) catch reason {
      @stepped.add(entry.id)
      if not was_stepped.has(entry.id) { notices.push(entry.notice(reason)) }
      continue
    }

    if was_stepped.has(entry.id) { notices.push(entry.notice(none)) }
  }

  place_watches(edit machine, edit planner, needs, edit watches, edit @new_watches)
  notices
}

fn Entry.notice(self, reason: NoRoom?) -> Report {
  :notice(Notice { id: @id, path: @text, reason })
}
