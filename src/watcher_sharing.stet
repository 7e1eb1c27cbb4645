// Shares the room that the plain paths leave among the paths that may step.

part of watcher

type Sharing { filter: Filter = Filter {}, stepped: Set<PathId> = Set() }

// Works out afresh which paths are stepped, and moves the watches to cover the others. Returns a
// notice for each path that has gone on or off the watches.
fn Sharing.update(
  edit self,
  edit machine: any Machine,
  edit placer: Placer,
  entries: [Entry],
  plain_needs: [Span],
  edit watches: List<Watch>,
) -> List<Report> {
  proved require is_in_order(entries) and are_active_if_may_step(entries)
  proved require have_regions(entries, placer.limits().max_size)
  proved require is_merged(plain_needs) and are_needs_of(plain_needs, entries)
  proved require fewest_watches(plain_needs, placer.limits().max_size) <= placer.limits().slots
  proved require every entry in entries { entry.may_step() or not @stepped.has(entry.id) }
  claim placer.limits() == (old placer).limits()
  claim is_cover(watches, plain_needs) and is_allowed(watches, placer.limits())
  claim @is_right_for(entries, plain_needs, watches, placer.limits())
  claim keeps_machine(old machine, old watches, machine, watches)
  claim placer.takes_over(old placer, machine, watches)
  claim are_notices(result) and gives_notices(result, entries, old @stepped, @stepped)

  // A debugger that never allows stepping doesn't pay for gathering its needs again.
  if not entries.any(entry => entry.may_step()) {
    @filter = Filter {}
    @stepped.clear()
    placer.place(edit machine, plain_needs, edit watches)
    return []
  }

  var notices = List<Report>()
  @stepped = choose_stepped(entries, plain_needs, placer.limits(), @stepped, edit notices)
  @filter.fill(entries)

  var needs = List<Span>()
  gather(entries, edit needs, entry => entry.state == :active and not @stepped.has(entry.id))
  placer.place(edit machine, needs, edit watches)
  notices
}

// Offers room to each path that may step, from the oldest on, and returns those that didn't fit.
fn choose_stepped(
  entries: [Entry],
  plain_needs: [Span],
  limits: Limits,
  was_stepped: Set<PathId>,
  edit notices: List<Report>,
) -> Set<PathId> {
  proved require is_in_order(entries)
    and have_regions(entries, limits.max_size)
    and notices.is_empty()
  proved require is_merged(plain_needs)
    and fewest_watches(plain_needs, limits.max_size) <= limits.slots
  proved require every entry in entries { entry.may_step() or not was_stepped.has(entry.id) }
  claim need_stepping(result, entries, plain_needs, limits)
  claim are_notices(notices) and gives_notices(notices, entries, was_stepped, result)

  // The others fit.
  claim every needs: List<Span> {
    if is_merged(needs) and every address: u64 {
      if covers(needs, address) {
        is_taken(entries, entries.size, plain_needs, result, address)
      }
    } {
      fewest_watches(needs, limits.max_size) <= limits.slots
    }
  }

  var taken = Taken.of(plain_needs, limits.max_size), stepped = Set<PathId>()
  for at, entry in entries {
    invariant taken.count() <= limits.slots

    // The regions stand for just the bytes of the paths that have room so far.
    invariant is_room_taken(taken, entries, at, plain_needs, stepped, limits.max_size)
    invariant need_stepping(stepped, entries, plain_needs, limits)
    invariant every later in at..entries.size { not stepped.has(entries[later].id) }
    invariant are_notices(notices) and gives_notices(notices, entries[..at], was_stepped, stepped)

    :may_step(regions) = entry.kind else continue
    taken.admit(regions, limits) catch reason {
      prove has_no_room_left(entries, at, plain_needs, stepped, limits)
      stepped.add(entry.id)
      if not was_stepped.has(entry.id) { notices.push(entry.notice(reason)) }
      continue
    }

    if was_stepped.has(entry.id) { notices.push(entry.notice(none)) }
  }

  prove every needs: List<Span> {
    if is_merged(needs) and every address: u64 {
      if covers(needs, address) { taken.holds(address, limits.max_size) }
    } {
      fewest_watches(needs, limits.max_size) <= limits.slots
    }
  } by {
    regions_are_enough(taken, needs, limits.max_size)
  }

  stepped
}

fn Entry.notice(self, reason: NoRoom?) -> Report {
  :notice(Notice { id: @id, path: @text, reason })
}
