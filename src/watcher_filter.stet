// Tells whether a write touches any path that may step, whether or not it's stepped.
//
// This is built again whenever a path moves, so it mustn't list each piece of a padded target. It
// finds the targets that a write overlaps, and leaves their padding to their trackers.

part of watcher

type Filter {
  // The links, and the targets that are in one piece.
  spans: List<Span> = [],
  // The other targets, in order of address.
  padded: List<Padded> = [],
}

// A search goes back through the targets that start no later than a write ends. It can't stop at
// one that ends before the write, since an earlier target may reach further, as an array does past
// its items. But trying them all would make a write to an array's padding go through every record
// that's watched inside the array.
//
// So each target has a shortcut: of those before it, only the first `skip_to` can end later than it
// does. For an item, that leads back past the other items to the array.
type Padded { entry: Size, bounds: Span, skip_to: Size = 0 }

fn Filter.fill(edit self, entries: [Entry]) {
  claim @is_for(entries)

  @spans.clear()
  @padded.clear()
  for at, entry in entries {
    invariant @lists(entries, at) and every target in @padded { target.skip_to == 0 }

    if not entry.may_step() { continue }
    if entry.tracker.padded_target() is some(bounds) {
      @spans.extend(entry.tracker.links)
      @padded.push(Padded { entry: at, bounds })
    } else {
      entry.tracker.add_needs(edit @spans)
    }
  }

  merge(edit @spans)
  @padded.sort_by(target => target.bounds.first)
  add_shortcuts(edit @padded)
}

// Works out each target's `skip_to`. It follows the shortcuts that it has so far, and so takes time
// in proportion to the number of targets.
fn add_shortcuts(edit padded: [Padded]) {
  proved require have_shortcuts(padded, 0)
  claim have_shortcuts(padded, padded.size)
  claim every at, target in padded {
    target.entry == (old padded)[at].entry and target.bounds == (old padded)[at].bounds
  }

  for at in 1..padded.size {
    last = padded[at].bounds.last
    var skip_to: Size = at
    while skip_to > 0 and padded[skip_to - 1].bounds.last <= last {
      // None of the targets that it has passed ends later than this one.
      invariant skip_to <= at and every i in skip_to..at { padded[i].bounds.last <= last }

      skip_to = padded[skip_to - 1].skip_to
    }

    padded[at].skip_to = skip_to
  }
}

fn Filter.is_touched_by(self, written: Span, entries: [Entry]) -> Bool {
  proved require @is_for(entries)
  claim result == any entry in entries { entry.may_step() and entry.tracker.needs_any_of(written) }

  prove every span in @spans {
    if span.overlaps(written) { covers(@spans, max(span.first, written.first)) }
  }

  if any_overlaps(@spans, written) { return true }

  var left = @padded.partition_point(target => target.bounds.first <= written.last)
  while left > 0 {
    invariant left <= @padded.size and every target in @padded[left..] {
      not target.bounds.overlaps(written)
        or not entries[target.entry].tracker.target_needs_any_of(written)
    }

    target = @padded[left - 1]
    if target.bounds.last < written.first {
      // The targets that this skips end no later, so they're all before the write too.
      left = target.skip_to
    } else {
      if entries[target.entry].tracker.part_touched_by(written) is not none { return true }
      left -= 1
    }
  }

  false
}

// Whether it leads to just the bytes that the paths which may step depend on.
spec fn Filter.is_for(self, entries: [Entry]) -> Bool {
  is_merged(@spans) and @lists(entries, entries.size) and have_shortcuts(@padded, @padded.size)
}

// Whether the targets are in order, and the first `count` have a right `skip_to`.
spec fn have_shortcuts(padded: [Padded], count: Int) -> Bool {
  every j, target in padded {
    target.skip_to <= j and every i in 0..j {
      padded[i].bounds.first <= target.bounds.first
        and (j >= count or i < target.skip_to or padded[i].bounds.last <= target.bounds.last)
    }
  }
}

// Whether it has the first `count` entries that may step, and nothing that no such entry needs.
spec fn Filter.lists(self, entries: [Entry], count: Int) -> Bool {
  (every address: u64 {
    if covers(@spans, address) {
      any entry in entries { entry.may_step() and entry.tracker.needs(address) }
    }
  })
    and (every target in @padded {
      target.entry < entries.size and entries[target.entry].may_step()
    })
    and every at, entry in entries {
      every address: u64 {
        if at < count and entry.may_step() and entry.tracker.needs(address) {
          covers(@spans, address)
            or (entry.tracker.target_needs(address)
              and any target in @padded { target.entry == at and target.bounds.has(address) })
        }
      }
    }
}
