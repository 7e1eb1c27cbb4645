// Sets of regions, which can be counted without going through the bytes that lie in them.

part of room

// The regions that some bytes lie in. Each takes one watch, however much of it is padding.
pub type Regions {
  // The regions' numbers.
  runs: List<Span>,
  count: i128,
}
  claim is_merged(@runs) and @count == range_list(0, 1 << 64).count(at => @has(at))

pub spec fn Regions.has(self, at: Int) -> Bool {
  opaque
  any run in @runs { run.first <= at <= run.last }
}

fn Regions.includes(self, number: u64) -> Bool {
  claim result == @has(number)

  any_overlaps(@runs, Span { first: number, last: number })
}

// The spans may be in any order, and may overlap.
pub fn Regions.of(spans: [Span], size: WatchSize) -> Regions {
  claim never panics
  claim every at: u64 { result.has(at) == is_touched(spans, size, at) }
  claim every address: u64 {
    if covers(spans, address) { result.holds(address, size) }
  }

  claim every watches: List<Watch> {
    if are_no_larger(watches, size) and is_cover(watches, spans) {
      result.are_watched_by(watches, size)
    }
  }

  shift = size.trailing_zeros()
  var runs = List<Span>()
  for done, span in spans {
    invariant every at: u64 { covers(runs, at) == is_touched(spans[..done], size, at) }

    // Joining an array's pieces as they come keeps the list short.
    next = Span { first: span.first >> shift, last: span.last >> shift }
    if edit runs.last() is some(run) and run.first <= next.first <= i128(run.last) + 1 {
      run.last = max(run.last, next.last)
    } else {
      runs.push(next)
    }
  }

  merge(edit runs)
  regions = Regions { count: count_numbers(runs), runs }
  prove every watches: List<Watch> {
    every at: u64 {
      if are_no_larger(watches, size) and is_cover(watches, spans) and regions.has(at) {
        has_watch_in(watches, size, at)
      }
    }
  } by {
    touched_is_watched(spans, size, watches, at)
  }

  regions
}

// How many numbers some merged runs hold. Taken as addresses, each would need a one-byte watch of
// its own, so `fewest_watches` gives that count, and is already proved to.
fn count_numbers(runs: [Span]) -> i128 {
  proved require is_merged(runs)

  fewest_watches(runs, 1)
}

// The regions that paths have been given so far. It's a set, so that adding a few to many is quick.
pub type Taken { numbers: Set<u64> }

pub spec fn Taken.has(self, at: Int) -> Bool {
  opaque
  0 <= at < 1 << 64 and @numbers.has(u64(at))
}

pub spec fn Taken.count(self) -> Int { range_list(0, 1 << 64).count(at => @has(at)) }

pub fn Taken.of(spans: [Span], size: WatchSize) -> Taken {
  proved require is_merged(spans)
  claim result.is_around(spans, size) and result.count() == fewest_watches(spans, size)

  var taken = Taken { numbers: Set() }
  taken.add(Regions.of(spans, size))
  proof counts_touched(taken, spans, size)
  taken
}

fn Taken.add(edit self, regions: Regions) {
  claim never panics
  claim every at: u64 { @has(at) == ((old self).has(at) or regions.has(at)) }

  for place, run in regions.runs {
    invariant every at: u64 {
      @has(at) == ((old self).has(at) or (regions.has(at) and at < regions.end_of(place)))
    }

    for number in run.first..=run.last {
      invariant every at: u64 {
        @has(at) == ((old self).has(at) or (regions.has(at) and at < number))
      }

      @numbers.add(number)
    }
  }
}

// How many regions there would be with some more. It only goes through the smaller of the two sets.
fn Taken.count_with(self, more: Regions) -> i128 {
  claim never panics
  claim result == @count_below(more, 1 << 64)

  if more.count > @numbers.size {
    proof counts_others(self, more)
    return more.count + @numbers.count(number => not more.includes(number))
  }

  proof counts_numbers(self, more)
  var count: i128 = @numbers.size
  for place, run in more.runs {
    invariant count == @count_below(more, more.end_of(place))

    proof has_run(more, place)
    for number in run.first..=run.last {
      invariant count == @count_below(more, number)

      proof counts_next(self, more, number)
      if not @numbers.has(number) { count += 1 }
    }
  }

  proof counts_gap(self, more, more.end_of(more.runs.size), 1 << 64)
  count
}
