// Shares the room that the plain paths leave among the paths that may step.

part of watcher

// Offers room to each path that may step, from the oldest on, and returns those that didn't fit.
fn choose_stepped(
  entries: [Entry],
  plain_needs: [Span],
  limits: Limits,
  was_stepped: Set<PathId>,
  edit notices: List<Report>,
) -> Set<PathId> {
  proved require are_in_id_order(entries)
    and have_regions(entries, limits.max_size)
    and notices.is_empty()
  proved require is_merged(plain_needs)
    and fewest_watches(plain_needs, limits.max_size) <= limits.slots
  proved require every entry in entries { entry.may_step() or not was_stepped.has(entry.id) }
  claim need_stepping(result, entries, plain_needs, limits)
  claim are_notices(notices) and gives_notices(notices, entries, was_stepped, result)

  // The others fit.
  claim every needs: List<Span> {
    if is_merged(needs) and every address: u64 {
      if covers(needs, address) {
        is_needed_ahead(entries, entries.size, plain_needs, result, address)
      }
    } {
      fewest_watches(needs, limits.max_size) <= limits.slots
    }
  }

  var taken = Taken.of(plain_needs, limits.max_size), stepped = Set<PathId>()
  for at, entry in entries {
    invariant taken.count() <= limits.slots

    // The regions stand for just the bytes of the paths that have room so far.
    invariant is_room_taken(taken, entries, at, plain_needs, stepped, limits.max_size)
    invariant need_stepping(stepped, entries, plain_needs, limits)
    invariant every later in at..entries.size { not stepped.has(entries[later].id) }
    invariant are_notices(notices) and gives_notices(notices, entries[..at], was_stepped, stepped)

    :may_step(regions) = entry.kind else continue
    taken.admit(regions, limits) catch reason {
      prove has_no_room_left(entries, at, plain_needs, stepped, limits)
      spec before = stepped
      stepped.add(entry.id)

      // Stepping this path frees nothing that's ahead of it, or ahead of an older one.
      prove every older in 0..=at {
        every watches: List<Watch> {
          if covers_in_turn(watches, entries, older, plain_needs, stepped) {
            covers_in_turn(watches, entries, older, plain_needs, before)
          }
        }
      }

      if not was_stepped.has(entry.id) { notices.push(entry.notice(reason)) }
      continue
    }

    if was_stepped.has(entry.id) { notices.push(entry.notice(none)) }
  }

  prove every needs: List<Span> {
    if is_merged(needs) and every address: u64 {
      if covers(needs, address) { taken.holds(address, limits.max_size) }
    } {
      fewest_watches(needs, limits.max_size) <= limits.slots
    }
  } by {
    regions_are_enough(taken, needs, limits.max_size)
  }

  stepped
}

fn Entry.notice(self, reason: NoRoom?) -> Report {
  :notice(Notice { id: @id, path: @text, reason })
}
