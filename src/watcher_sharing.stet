// Shares the room that the plain paths leave among the paths that may step.

part of watcher

type Sharing {
  // The bytes that the paths which may step depend on, whether or not they're stepped.
  may_step_needs: List<Span> = [],
  stepped: Set<PathId> = Set(),
  // This is scratch space, so that moving the watches doesn't allocate.
  new_watches: List<Watch> = [],
}

// Works out afresh which paths are stepped, and moves the watches to cover the others.
fn Sharing.update(
  edit self,
  edit machine: any Machine,
  edit planner: Planner,
  entries: [Entry],
  plain_needs: [Span],
  edit watches: List<Watch>,
) {
  gather(entries, edit @may_step_needs, entry => entry.may_step)
  @stepped.clear()

  // A debugger that never allows stepping doesn't pay for a copy of its needs.
  if not entries.any(entry => entry.may_step) {
    return place_watches(edit machine, edit planner, plain_needs, edit watches, edit @new_watches)
  }

  var needs = copy plain_needs
  for entry in entries {
    if not entry.may_step { continue }
    needs = needs_with(needs, entry.tracker, planner.limits) catch _ {
      @stepped.add(entry.id)
      continue
    }
  }

  place_watches(edit machine, edit planner, needs, edit watches, edit @new_watches)
}
