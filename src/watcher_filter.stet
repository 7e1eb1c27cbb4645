// Tells whether a write touches any path that may step, whether or not it's stepped.
//
// This is built again whenever a path moves, so it mustn't list each piece of a padded target. It
// finds the targets that a write overlaps, and leaves their padding to their trackers.

part of watcher

type Filter {
  // The links, and the targets that are in one piece.
  spans: List<Span> = [],
  // The other targets, in order of address.
  padded: List<Padded> = [],
}

// Targets may overlap. Of those before this one in the list, only the first `outer` can end later.
type Padded { entry: Size, bounds: Span, outer: Size = 0 }

fn Filter.fill(edit self, entries: [Entry]) {
  claim @is_for(entries)

  @spans.clear()
  @padded.clear()
  for at, entry in entries {
    invariant @lists(entries, at) and every target in @padded { target.outer == 0 }

    if not entry.may_step() { continue }
    if entry.tracker.padded_target() is some(bounds) {
      @spans.extend(entry.tracker.links)
      @padded.push(Padded { entry: at, bounds })
    } else {
      entry.tracker.add_needs(edit @spans)
    }
  }

  merge(edit @spans)
  @padded.sort_by(target => target.bounds.first)
  for at in 1..@padded.size {
    invariant @lists(entries, entries.size) and are_nested(@padded, at)

    last = @padded[at].bounds.last
    var outer: Size = at
    while outer > 0 and @padded[outer - 1].bounds.last <= last {
      invariant outer <= at and every i in outer..at { @padded[i].bounds.last <= last }

      outer = @padded[outer - 1].outer
    }

    @padded[at].outer = outer
  }
}

fn Filter.is_touched_by(self, written: Span, entries: [Entry]) -> Bool {
  proved require @is_for(entries)
  claim result == any entry in entries { entry.may_step() and entry.tracker.needs_any_of(written) }

  prove every span in @spans {
    if span.overlaps(written) { covers(@spans, max(span.first, written.first)) }
  }

  if any_overlaps(@spans, written) { return true }

  var left = @padded.partition_point(target => target.bounds.first <= written.last)
  while left > 0 {
    invariant left <= @padded.size and every target in @padded[left..] {
      not target.bounds.overlaps(written)
        or not entries[target.entry].tracker.target_needs_any_of(written)
    }

    target = @padded[left - 1]
    if target.bounds.last < written.first {
      left = target.outer
    } else {
      if entries[target.entry].tracker.part_touched_by(written) is not none { return true }
      left -= 1
    }
  }

  false
}

// Whether it leads to just the bytes that the paths which may step depend on.
spec fn Filter.is_for(self, entries: [Entry]) -> Bool {
  is_merged(@spans) and @lists(entries, entries.size) and are_nested(@padded, @padded.size)
}

// Whether the targets are in order, and the first `count` have a right `outer`.
spec fn are_nested(padded: [Padded], count: Int) -> Bool {
  every j, target in padded {
    target.outer <= j and every i in 0..j {
      padded[i].bounds.first <= target.bounds.first
        and (j >= count or i < target.outer or padded[i].bounds.last <= target.bounds.last)
    }
  }
}

// Whether it has the first `count` entries that may step, and nothing that no such entry needs.
spec fn Filter.lists(self, entries: [Entry], count: Int) -> Bool {
  (every address: u64 {
    if covers(@spans, address) {
      any entry in entries { entry.may_step() and entry.tracker.needs(address) }
    }
  })
    and (every target in @padded {
      target.entry < entries.size and entries[target.entry].may_step()
    })
    and every at, entry in entries {
      every address: u64 {
        if at < count and entry.may_step() and entry.tracker.needs(address) {
          covers(@spans, address)
            or (entry.tracker.target_needs(address)
              and any target in @padded { target.entry == at and target.bounds.has(address) })
        }
      }
    }
}
