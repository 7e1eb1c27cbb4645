// Tells whether a write touches any path that may step, whether or not it's stepped.
//
// This is built again whenever a path moves, so it mustn't list each piece of a padded target. It
// finds the targets that a write overlaps, and leaves their padding to their trackers.

part of watcher

type Filter {
  // The links, and the targets that are in one piece.
  spans: List<Span> = [],
  // The other targets, in order of address.
  padded: List<Padded> = [],
}

// `bounds` begins where the target does, and ends with the furthest target so far. That keeps both
// ends in order for a binary search, even if targets overlap.
type Padded { entry: Size, bounds: Span }

fn Filter.fill(edit self, entries: [Entry]) {
  claim @is_for(entries)

  @spans.clear()
  @padded.clear()
  for at, entry in entries {
    invariant @lists(entries, at)

    if not entry.may_step { continue }
    if entry.tracker.padded_target() is some(bounds) {
      @spans.extend(entry.tracker.links)
      @padded.push(Padded { entry: at, bounds })
    } else {
      entry.tracker.add_needs(edit @spans)
    }
  }

  merge(edit @spans)
  @padded.sort_by(target => target.bounds.first)
  for at in 1..@padded.size {
    @padded[at].bounds.last = max(@padded[at].bounds.last, @padded[at - 1].bounds.last)
  }
}

fn Filter.is_touched_by(self, written: Span, entries: [Entry]) -> Bool {
  proved require @is_for(entries)
  claim result == any entry in entries { entry.may_step and entry.tracker.needs_any_of(written) }

  not (@spans.is_empty() and @padded.is_empty()) and @search(written, entries)
}

fn Filter.search(self, written: Span, entries: [Entry]) -> Bool {
  proved require @is_for(entries)
  claim result == any entry in entries { entry.may_step and entry.tracker.needs_any_of(written) }

  // This keeps `after_write` small enough to be inlined where it's called.
  hint.no_inline()
  prove every span in @spans {
    if span.overlaps(written) { covers(@spans, max(span.first, written.first)) }
  }

  if any_overlaps(@spans, written) { return true }
  from = @padded.partition_point(target => target.bounds.last < written.first)
  for target in @padded[from..] {
    if target.bounds.first > written.last { break }
    if entries[target.entry].tracker.part_touched_by(written) is not none { return true }
  }

  false
}

// Whether it leads to just the bytes that the paths which may step depend on.
spec fn Filter.is_for(self, entries: [Entry]) -> Bool {
  is_merged(@spans) and @lists(entries, entries.size) and every j in 0..@padded.size {
    every i in 0..j {
      @padded[i].bounds.first <= @padded[j].bounds.first
        and @padded[i].bounds.last <= @padded[j].bounds.last
    }
  }
}

// Whether it has the first `count` entries that may step, and nothing that no such entry needs.
spec fn Filter.lists(self, entries: [Entry], count: Int) -> Bool {
  (every address: u64 {
    if covers(@spans, address) {
      any entry in entries { entry.may_step and entry.tracker.needs(address) }
    }
  })
    and (every target in @padded {
      target.entry < entries.size and entries[target.entry].may_step
    })
    and every at, entry in entries {
      every address: u64 {
        if at < count and entry.may_step and entry.tracker.needs(address) {
          covers(@spans, address)
            or (entry.tracker.target_needs(address)
              and any target in @padded { target.entry == at and target.bounds.has(address) })
        }
      }
    }
}
