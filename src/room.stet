// Tells whether paths fit on a machine's watches. Every `NoRoom` comes from here.
//
// A region is an aligned block of the largest size that a watch can have. Bytes fit if the machine
// has a watch for each region that they lie in. There are two ways to count those regions:
//
// - `check_spans` goes through the bytes. That's the quicker way to ask once about all the paths,
//   since it builds nothing, and the planner needs their merged bytes anyway.
// - `Taken.admit` goes through the regions. That's for offering room to one path after another. A
//   padded array can have millions of pieces in a few regions, and going through those again for
//   each of 2,000 paths would take minutes.

part room_regions, proofs/taken

import ./cover { Limits, Watch, WatchSize, are_no_larger, fewest_watches }
import ./cover { first_in_region, is_allowed, is_cover, is_touched, none_takes_fewer, region }
import ./cover { touched_between, touched_is_watched }
import ./messages { NoRoom }
import ./spans { Span, any_overlaps, covers, is_merged, merge }

fn check_count(needed: i128, limits: Limits) fails NoRoom {
  if needed > limits.slots { fail NoRoom { needed, slots: limits.slots } }
}

// Fails if all of the watches together couldn't cover this many bytes, wherever they lay.
pub fn check_data_size(data_size: Size, limits: Limits) fails NoRoom {
  claim fails == (data_size > limits.slots * limits.max_size)

  check_count(u64(data_size).ceil_div(limits.max_size), limits)
}

// Fails if no choice of watches would cover some merged spans.
pub fn check_spans(spans: [Span], limits: Limits) fails NoRoom {
  proved require is_merged(spans)
  claim never panics
  claim succeeds == (fewest_watches(spans, limits.max_size) <= limits.slots)
  claim if fails {
    every watches: List<Watch> {
      not (is_allowed(watches, limits) and is_cover(watches, spans))
    }
  }

  needed = fewest_watches(spans, limits.max_size)
  prove every watches: List<Watch> {
    if is_allowed(watches, limits) and is_cover(watches, spans) { needed <= watches.size }
  } by {
    none_takes_fewer(spans, limits, watches)
  }

  check_count(needed, limits)
}

pub fn spans_fit(spans: [Span], limits: Limits) -> Bool {
  proved require is_merged(spans)
  claim result == (fewest_watches(spans, limits.max_size) <= limits.slots)

  check_spans(spans, limits) catch _ { return false }
  true
}

// Adds one more path's regions, if the machine has a watch for each.
pub fn Taken.admit(edit self, wanted: Regions, limits: Limits) fails NoRoom {
  spec size = limits.max_size

  claim never panics
  claim every at: u64 {
    @has(at) == ((old self).has(at) or (succeeds and wanted.has(at)))
  }

  claim if succeeds { @count() <= limits.slots } else { identical(self, old self) }
  claim if fails {
    every watches: List<Watch> {
      if @is_watched_by(watches, size) and wanted.are_watched_by(watches, size) {
        watches.size > limits.slots
      }
    }
  }

  needed = @count_with(wanted)
  prove every watches: List<Watch> {
    if @is_watched_by(watches, size) and wanted.are_watched_by(watches, size) {
      needed <= watches.size
    }
  } by {
    regions_take_watches(self, wanted, watches, size)
  }

  check_count(needed, limits)
  @add(wanted)
}
