// The stages by which the paths that may step share the room.

part of watcher

// Whether `taken` holds all that the paths ahead of entry `at` depend on, and covering them takes a
// watch in each of its regions.
spec fn is_room_taken(
  taken: Taken,
  entries: [Entry],
  at: Int,
  plain_needs: [Span],
  stepped: Set<PathId>,
  size: WatchSize,
) -> Bool {
  (every address: u64 {
    if is_taken(entries, at, plain_needs, stepped, address) { taken.holds(address, size) }
  })
    and every watches: List<Watch> {
      if are_no_larger(watches, size) and every address: u64 {
        if is_taken(entries, at, plain_needs, stepped, address) { is_watched(watches, address) }
      } {
        taken.is_watched_by(watches, size)
      }
    }
}

// Whether the reports are all notices, in order.
spec fn are_notices(reports: [Report]) -> Bool {
  are_in_order(reports) and every report in reports { report is :notice(_) }
}

// Paths that are where they were share the watches as they did.
proof fn stays_right(
  sharing: Sharing,
  entries: [Entry],
  earlier: [Entry],
  plain_needs: [Span],
  watches: [Watch],
  limits: Limits,
) {
  require sharing.is_right_for(earlier, plain_needs, watches, limits)
  require entries.size == earlier.size and every at, entry in entries {
    entry.is_same_request(earlier[at]) and not entry.has_moved_since(earlier[at])
  }

  claim sharing.is_right_for(entries, plain_needs, watches, limits)

  prove every at, entry in entries {
    every address: u64 {
      entry.tracker.needs(address) == earlier[at].tracker.needs(address)
    }
  }

  prove every at in 0..entries.size {
    every others: List<Watch> {
      if covers_in_turn(others, entries, at, plain_needs, sharing.stepped) {
        covers_in_turn(others, earlier, at, plain_needs, sharing.stepped)
      }
    }
  }
}
