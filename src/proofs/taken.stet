// Why counting the regions that paths lie in tells whether they fit.

part of room

spec fn has_watch_in(watches: [Watch], size: WatchSize, at: Int) -> Bool {
  any watch in watches { region(watch.address, size) == at }
}

pub spec fn Regions.holds(self, address: u64, size: WatchSize) -> Bool {
  @has(region(address, size))
}

pub spec fn Taken.holds(self, address: u64, size: WatchSize) -> Bool { @has(region(address, size)) }

// Whether there's a watch in each of the regions.
pub spec fn Regions.are_watched_by(self, watches: [Watch], size: WatchSize) -> Bool {
  every at: u64 {
    if @has(at) { has_watch_in(watches, size, at) }
  }
}

pub spec fn Taken.is_watched_by(self, watches: [Watch], size: WatchSize) -> Bool {
  every at: u64 {
    if @has(at) { has_watch_in(watches, size, at) }
  }
}

// Whether it holds some spans, and covering those takes a watch in each of its regions.
pub spec fn Taken.is_around(self, spans: [Span], size: WatchSize) -> Bool {
  (every address: u64 {
    if covers(spans, address) { @holds(address, size) }
  })
    and every watches: List<Watch> {
      if are_no_larger(watches, size) and is_cover(watches, spans) { @is_watched_by(watches, size) }
    }
}

// Bytes take no more watches than there are regions that hold them.
pub proof fn regions_are_enough(taken: Taken, spans: [Span], size: WatchSize) {
  require is_merged(spans)
  require every address: u64 {
    if covers(spans, address) { taken.holds(address, size) }
  }

  claim fewest_watches(spans, size) <= taken.count()

  prove every at: u64 {
    if is_touched(spans, size, at) { taken.has(at) }
  } by {
    if spans.first_where(span => region(span.first, size) <= at <= region(span.last, size))
        is some(span) {
      address = first_in_region(span, size, u64(at))
      prove covers(spans, address)
    }
  }

  prove touched_between(spans, size, 0, 1 << 64) <= taken.count()
}

proof fn counts_touched(taken: Taken, spans: [Span], size: WatchSize) {
  require is_merged(spans), every at: u64 { taken.has(at) == is_touched(spans, size, at) }
  claim taken.count() == fewest_watches(spans, size)
}

// Each region takes a watch of its own.
proof fn regions_take_watches(taken: Taken, more: Regions, watches: [Watch], size: WatchSize) {
  require taken.is_watched_by(watches, size), more.are_watched_by(watches, size)
  claim taken.count_below(more, 1 << 64) <= watches.size

  either = range_list(0, 1 << 64).filter(at => taken.has(at) or (more.has(at) and at < 1 << 64))
  watched = watches.map(watch => region(watch.address, size))
  pigeonhole(either, at => at, watched)
}

// How many regions there would be with those of `more` that come before `end`.
spec fn Taken.count_below(self, more: Regions, end: Int) -> Int {
  range_list(0, 1 << 64).count(at => @has(at) or (more.has(at) and at < end))
}

// The number after those of the first `count` runs.
spec fn Regions.end_of(self, count: Int) -> Int {
  if 0 < count <= @runs.size { @runs[count - 1].last + 1 } else { 0 }
}

proof fn has_run(regions: Regions, place: Int) {
  require 0 <= place < regions.runs.size

  spec run = regions.runs[place]
  claim regions.end_of(place) <= run.first
  claim every at in regions.end_of(place)..run.last + 1 { regions.has(at) == (at >= run.first) }
}

proof fn counts_gap(taken: Taken, more: Regions, from: Int, to: Int) {
  require from <= to, every at in from..to { not more.has(at) }
  claim taken.count_below(more, from) == taken.count_below(more, to)
}

proof fn counts_next(taken: Taken, more: Regions, number: u64) {
  require more.has(number)
  claim taken.count_below(more, number + 1)
    == taken.count_below(more, number) + Int(not taken.numbers.has(number))

  count_differs_at(
    range_list(0, 1 << 64),
    number,
    at => taken.has(at) or (more.has(at) and at < number + 1),
    at => taken.has(at) or (more.has(at) and at < number),
  )
}

proof fn counts_numbers(taken: Taken, more: Regions) {
  claim taken.numbers.size == taken.count_below(more, 0)

  counts_distinct(taken.numbers.keys(), _ => true)
}

proof fn counts_others(taken: Taken, more: Regions) {
  claim taken.count_below(more, 1 << 64)
    == more.count + taken.numbers.keys().count(at => not more.has(at))

  counts_distinct(taken.numbers.keys(), at => not more.has(at))
}

// Going through some numbers counts the same as going through every number, and looking for each.
proof fn counts_distinct(numbers: [u64], is_wanted: fn(Int) -> Bool) {
  require numbers.all_distinct(number => number)
  claim numbers.count(number => is_wanted(number))
    == range_list(0, 1 << 64).count(at => is_wanted(at) and any number in numbers { number == at })

  if numbers.last() is some(last) {
    rest = numbers[..numbers.size - 1]
    counts_distinct(rest, is_wanted)
    count_differs_at(
      range_list(0, 1 << 64),
      last,
      at => is_wanted(at) and any number in numbers { number == at },
      at => is_wanted(at) and any number in rest { number == at },
    )
  }
}
