// The stages by which the paths that may step share the room.

part of watcher

// Whether `taken` has all that the paths ahead of entry `at` depend on, and asks no more of watches
// of the largest size.
spec fn is_room_taken(
  taken: [Span],
  entries: [Entry],
  at: Int,
  plain_needs: [Span],
  stepped: Set<PathId>,
  size: WatchSize,
) -> Bool {
  (every address: u64 {
    if is_taken(entries, at, plain_needs, stepped, address) { covers(taken, address) }
  })
    and every watches: List<Watch> {
      if all_have_size(watches, size) and every address: u64 {
        if is_taken(entries, at, plain_needs, stepped, address) { is_watched(watches, address) }
      } {
        is_cover(watches, taken)
      }
    }
}

// A path that doesn't fit beside whole blocks wouldn't fit beside the bytes that they stand for.
proof fn blocks_crowd_out_no_more(
  taken: [Span],
  entries: [Entry],
  at: Int,
  plain_needs: [Span],
  stepped: Set<PathId>,
  limits: Limits,
) {
  require 0 <= at < entries.size
  require is_room_taken(taken, entries, at, plain_needs, stepped, limits.max_size)
  require has_no_room(taken, entries[at].tracker.subject, entries[at].tracker.sight(), limits)
  claim has_no_room_left(entries, at, plain_needs, stepped, limits)

  prove every watches: List<Watch> {
    if is_allowed(watches, limits) {
      not covers_in_turn(watches, entries, at, plain_needs, stepped)
    }
  } by {
    enlarging_loses_nothing(watches, limits)
  }
}

// Whether the reports are all notices, in order.
spec fn are_notices(reports: [Report]) -> Bool {
  are_in_order(reports) and every report in reports { report is :notice(_) }
}

// Paths that are where they were share the watches as they did.
proof fn stays_right(
  sharing: Sharing,
  entries: [Entry],
  earlier: [Entry],
  plain_needs: [Span],
  watches: [Watch],
  limits: Limits,
) {
  require sharing.is_right_for(earlier, plain_needs, watches, limits)
  require entries.size == earlier.size and every at, entry in entries {
    entry.is_same_request(earlier[at]) and not entry.has_moved_since(earlier[at])
  }

  claim sharing.is_right_for(entries, plain_needs, watches, limits)

  prove every at, entry in entries {
    every address: u64 {
      entry.tracker.needs(address) == earlier[at].tracker.needs(address)
    }
  }

  prove every at in 0..entries.size {
    every others: List<Watch> {
      if covers_in_turn(others, entries, at, plain_needs, sharing.stepped) {
        covers_in_turn(others, earlier, at, plain_needs, sharing.stepped)
      }
    }
  }
}
