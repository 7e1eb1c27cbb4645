// The stages by which the paths that may step share the room.

part of watcher

// Whether `taken` holds all that the paths ahead of entry `at` depend on, and covering them takes a
// watch in each of its regions.
spec fn is_room_taken(
  taken: Taken,
  entries: [Entry],
  at: Int,
  plain_needs: [Span],
  stepped: Set<PathId>,
  size: WatchSize,
) -> Bool {
  (every address: u64 {
    if is_needed_ahead(entries, at, plain_needs, stepped, address) { taken.holds(address, size) }
  })
    and every watches: List<Watch> {
      if are_no_larger(watches, size) and every address: u64 {
        if is_needed_ahead(entries, at, plain_needs, stepped, address) {
          is_watched(watches, address)
        }
      } {
        taken.is_watched_by(watches, size)
      }
    }
}

// Whether the reports are all notices, in order.
spec fn are_notices(reports: [Report]) -> Bool {
  are_in_report_order(reports) and every report in reports { report is :notice(_) }
}

// Paths that are where they were share the watches as they did.
proof fn stays_right(now: Coverage, earlier: Coverage, watches: [Watch]) {
  require earlier.is_right_for(watches)
    and identical(now, Coverage { ..earlier, entries: now.entries })
  require now.entries.size == earlier.entries.size and every at, entry in now.entries {
    entry.is_same_request(earlier.entries[at]) and not entry.has_moved_since(earlier.entries[at])
  }

  claim now.is_right_for(watches)

  prove every at, entry in now.entries {
    every address: u64 {
      entry.tracker.needs(address) == earlier.entries[at].tracker.needs(address)
    }
  }

  prove every at in 0..now.entries.size {
    every others: List<Watch> {
      if covers_in_turn(others, now.entries, at, now.plain_needs, now.stepped) {
        covers_in_turn(others, earlier.entries, at, now.plain_needs, now.stepped)
      }
    }
  }
}
