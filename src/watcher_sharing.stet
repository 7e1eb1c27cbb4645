// Shares the room that the plain paths leave among the paths that may step.

part of watcher

type Sharing {
  // The bytes that the paths which may step depend on, whether or not they're stepped.
  may_step_needs: List<Span> = [],
  stepped: Set<PathId> = Set(),
  // This is scratch space, so that moving the watches doesn't allocate.
  new_watches: List<Watch> = [],
}

// Works out afresh which paths are stepped, and moves the watches to cover the others. Returns a
// notice for each path that has gone on or off the watches.
fn Sharing.update(
  edit self,
  edit machine: any Machine,
  edit planner: Planner,
  entries: [Entry],
  plain_needs: [Span],
  edit watches: List<Watch>,
) -> List<Report> {
  // A debugger that never allows stepping doesn't pay for gathering its needs again.
  if not entries.any(entry => entry.may_step) {
    @may_step_needs.clear()
    @stepped.clear()
    place_watches(edit machine, edit planner, plain_needs, edit watches, edit @new_watches)
    return []
  }

  var notices = List<Report>()
  @stepped = choose_stepped(entries, plain_needs, planner.limits, @stepped, edit notices)
  gather(entries, edit @may_step_needs, entry => entry.may_step)

  var needs = List<Span>()
  gather(entries, edit needs, entry => entry.state == :active and not @stepped.has(entry.id))
  place_watches(edit machine, edit planner, needs, edit watches, edit @new_watches)
  notices
}

// Offers room to each path that may step, from the oldest on, and returns those that didn't fit.
fn choose_stepped(
  entries: [Entry],
  plain_needs: [Span],
  limits: Limits,
  was_stepped: Set<PathId>,
  edit notices: List<Report>,
) -> Set<PathId> {
  // Keeping only whole blocks keeps this list short, however many paths share them.
  var taken = widened(plain_needs, limits.max_size), stepped = Set<PathId>()
  for entry in entries {
    if not entry.may_step { continue }
    needs = needs_with(taken, entry.tracker, limits) catch reason {
      stepped.add(entry.id)
      if not was_stepped.has(entry.id) { notices.push(entry.notice(reason)) }
      continue
    }

    taken = widened(needs, limits.max_size)
    if was_stepped.has(entry.id) { notices.push(entry.notice(none)) }
  }

  stepped
}

fn Entry.notice(self, reason: NoRoom?) -> Report {
  :notice(Notice { id: @id, path: @text, reason })
}
