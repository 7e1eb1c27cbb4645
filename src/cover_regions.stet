// Tells whether paths fit together, without going through their bytes.

part of cover

// The regions that some bytes lie in. A region is an aligned block of the largest size that a watch
// can have, so each takes one watch, however much of it is padding.
pub type Regions {
  // The regions' numbers.
  runs: List<Span>,
  pub readonly count: i128,
}
  claim is_merged(@runs) and @count == range_list(0, 1 << 64).count(at => @has(at))

pub spec fn Regions.has(self, at: Int) -> Bool {
  any run in @runs { run.first <= at <= run.last }
}

pub fn Regions.new() -> Regions { Regions { runs: [], count: 0 } }

// The spans may be in any order, and may overlap.
pub fn Regions.of(spans: [Span], size: WatchSize) -> Regions {
  claim never panics
  claim result.are_around(spans, size)
  claim if is_merged(spans) { result.count == fewest_watches(spans, size) }

  shift = size.trailing_zeros()
  var runs = List<Span>()
  for done, span in spans {
    invariant every at: u64 { covers(runs, at) == is_touched(spans[..done], size, at) }

    // Joining an array's pieces as they come keeps the list short.
    next = Span { first: span.first >> shift, last: span.last >> shift }
    if edit runs.last() is some(run) and run.first <= next.first <= i128(run.last) + 1 {
      run.last = max(run.last, next.last)
    } else {
      runs.push(next)
    }
  }

  merge(edit runs)
  regions = Regions { count: fewest_watches(runs, 1), runs }
  prove every watches: List<Watch> {
    every at: Int {
      if are_no_larger(watches, size) and is_cover(watches, spans) and regions.has(at) {
        any watch in watches { region(watch.address, size) == at }
      }
    }
  } by {
    touched_is_watched(spans, size, watches, at)
  }

  regions
}

// Adds some more regions, unless that would make more than `most` in all. Returns how many it
// makes, either way. If it adds none, the work goes by the smaller of the two sets.
pub fn Regions.add_within(edit self, more: Regions, most: Size) -> i128 {
  claim never panics
  claim result == range_list(0, 1 << 64).count(at => (old self).has(at) or more.has(at))
  claim every at: Int {
    @has(at) == ((old self).has(at) or (result <= most and more.has(at)))
  }

  claim @count == if result <= most { result } else { old @count }

  total = if more.count < @count {
    @count + more.count_outside(self)
  } else {
    more.count + @count_outside(more)
  }

  if @count < total <= most {
    @runs.extend(more.runs)
    merge(edit @runs)
    @count = total
  }

  total
}

fn Regions.count_outside(self, other: Regions) -> i128 {
  claim result == range_list(0, 1 << 64).count(at => @has(at) and not other.has(at))

  var count: i128 = 0
  for run in @runs {
    for at in run.first..=run.last {
      if not any_overlaps(other.runs, Span { first: at, last: at }) { count += 1 }
    }
  }

  count
}
