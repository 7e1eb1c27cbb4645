// Counts watches by regions. A region is an aligned block of the largest size that a watch can
// have, so each region that some spans touch takes a watch of its own.

part of cover

// The number of the region that an address is in.
spec fn region(address: u64, size: WatchSize) -> Int {
  claim result >= 0

  address >> size.trailing_zeros()
}

spec fn is_touched(spans: [Span], size: WatchSize, at: Int) -> Bool {
  any span in spans { region(span.first, size) <= at <= region(span.last, size) }
}

// How many of the regions in `from..to` the spans touch.
spec fn touched_between(spans: [Span], size: WatchSize, from: Int, to: Int) -> Int {
  range_list(from, to).count(at => is_touched(spans, size, at))
}

// How many of the regions that overlap a window the spans touch.
spec fn touched_in(spans: [Span], size: WatchSize, window: Span) -> Int {
  touched_between(spans, size, region(window.first, size), region(window.last, size) + 1)
}

// The region after the last one that the first `count` spans touch.
spec fn regions_to(spans: [Span], size: WatchSize, count: Int) -> Int {
  if 0 < count <= spans.size { region(spans[count - 1].last, size) + 1 } else { 0 }
}

proof fn regions_rise(a: u64, b: u64, size: WatchSize) {
  about region(a, size), region(b, size)
  claim if a <= b { region(a, size) <= region(b, size) }
}

proof fn counts_add_up(spans: [Span], size: WatchSize, from: Int, middle: Int, to: Int) {
  require from <= middle <= to
  claim touched_between(spans, size, from, to)
    == touched_between(spans, size, from, middle) + touched_between(spans, size, middle, to)
}

proof fn counts_one_span(spans: [Span], size: WatchSize, at: Int) {
  require is_merged(spans), 0 <= at < spans.size

  spec done = regions_to(spans, size, at)
  spec first = region(spans[at].first, size)
  spec end = region(spans[at].last, size) + 1

  claim done - 1 <= first < end
  claim touched_between(spans, size, 0, end)
    == touched_between(spans, size, 0, done) + end - max(done, first)

  start = max(done, first)
  prove every gap in done..start { not is_touched(spans, size, gap) }
  prove touched_between(spans, size, done, start) == 0
  prove every own in start..end { is_touched(spans, size, own) }
  prove touched_between(spans, size, start, end) == end - start
  counts_add_up(spans, size, 0, done, start)
  counts_add_up(spans, size, 0, start, end)
}

proof fn counts_every_span(spans: [Span], size: WatchSize) {
  require is_merged(spans)

  spec done = regions_to(spans, size, spans.size)
  spec end = region(u64.max_value(), size) + 1

  claim touched_between(spans, size, 0, done) == touched_between(spans, size, 0, end)

  prove every gap in done..end { not is_touched(spans, size, gap) }
  prove touched_between(spans, size, done, end) == 0
}

// The first of a span's addresses that's in a region which it touches.
spec fn first_in_region(span: Span, size: WatchSize, at: u64) -> u64 {
  require region(span.first, size) <= at <= region(span.last, size)
  claim span.has(result) and region(result, size) == at

  max(span.first, at <<% size.trailing_zeros())
}

proof fn watch_is_in_one_region(watch: Watch, size: WatchSize, address: u64) {
  require watch.size <= size, watch.address <= address < watch.address + watch.size
  claim region(address, size) == region(watch.address, size)
}

proof fn touched_is_watched(spans: [Span], limits: Limits, watches: [Watch], at: Int) {
  spec size = limits.max_size

  require is_allowed(watches, limits), is_cover(watches, spans), is_touched(spans, size, at)

  claim any watch in watches { region(watch.address, size) == at }

  if spans.first_where(span => region(span.first, size) <= at <= region(span.last, size))
      is some(span) {
    address = first_in_region(span, size, u64(at))
    prove covers(spans, address)
    if watches.first_where(watch => watch.address <= address < watch.address + watch.size)
        is some(watch) {
      watch_is_in_one_region(watch, size, address)
    }
  }
}

// Leaving out some bytes never makes the rest take more watches.
pub proof fn part_takes_no_more(fewer: [Span], more: [Span], size: WatchSize) {
  require is_merged(fewer), is_merged(more)
  require every address: u64 {
    if covers(fewer, address) { covers(more, address) }
  }

  claim fewest_watches(fewer, size) <= fewest_watches(more, size)

  prove every at in 0..region(u64.max_value(), size) + 1 {
    if is_touched(fewer, size, at) { is_touched(more, size, at) }
  } by {
    part_touches_no_more(fewer, more, size, at)
  }
}

proof fn part_touches_no_more(fewer: [Span], more: [Span], size: WatchSize, at: Int) {
  require every address: u64 {
    if covers(fewer, address) { covers(more, address) }
  }

  require is_touched(fewer, size, at)
  claim is_touched(more, size, at)

  if fewer.first_where(span => region(span.first, size) <= at <= region(span.last, size))
      is some(span) {
    address = first_in_region(span, size, u64(at))
    prove covers(fewer, address)
  }
}

proof fn rounds_to_regions(address: u64, size: WatchSize) {
  claim region(address & ~u64(size - 1), size) == region(address, size)
  claim region(address | u64(size - 1), size) == region(address, size)

  region_by_mask(address | u64(size - 1), address, size)
}

proof fn largest_watch_is_region(watch: Watch, address: u64) {
  claim (watch.address <= address < watch.address + watch.size)
    == (region(address, watch.size) == region(watch.address, watch.size))
}

// Watches of the largest size that cover some spans cover each region that those touch.
proof fn regions_are_watched(spans: [Span], blocks: [Span], size: WatchSize, watches: [Watch]) {
  require all_have_size(watches, size), is_cover(watches, spans)
  require every at: u64 {
    if is_touched(blocks, size, at) { is_touched(spans, size, at) }
  }

  claim is_cover(watches, blocks)

  prove every address: u64 {
    if covers(blocks, address) { is_watched(watches, address) }
  } by {
    at = u64(region(address, size))

    // Something else that's needed is in the same region.
    prove is_touched(blocks, size, at)
    region_is_watched(spans, size, watches, address)
  }
}

proof fn region_is_watched(spans: [Span], size: WatchSize, watches: [Watch], address: u64) {
  spec at = region(address, size)

  require all_have_size(watches, size), is_cover(watches, spans), is_touched(spans, size, at)

  claim is_watched(watches, address)

  if spans.first_where(span => region(span.first, size) <= at <= region(span.last, size))
      is some(span) {
    // The watch on this needed byte takes in all of its region.
    needed = first_in_region(span, size, u64(at))
    prove covers(spans, needed)
    if watches.first_where(watch => watch.address <= needed < watch.address + watch.size)
        is some(watch) {
      // So both addresses are in the watch's own region.
      largest_watch_is_region(watch, needed)
      largest_watch_is_region(watch, address)
    }
  }
}

pub spec fn enlarged(watches: [Watch], size: WatchSize) -> [Watch] {
  watches.map(watch => Watch { address: watch.address & ~u64(size - 1), size })
}

pub proof fn enlarging_loses_nothing(watches: [Watch], limits: Limits) {
  spec larger = enlarged(watches, limits.max_size)

  require is_allowed(watches, limits)

  claim is_allowed(larger, limits) and all_have_size(larger, limits.max_size)
  claim every address: u64 {
    if is_watched(watches, address) { is_watched(larger, address) }
  }

  prove every address: u64 {
    if is_watched(watches, address) { is_watched(larger, address) }
  } by {
    if watches.find_where(watch => watch.address <= address < watch.address + watch.size)
        is some(at) {
      watch_is_in_one_region(watches[at], limits.max_size, address)
      rounds_to_regions(watches[at].address, limits.max_size)
      largest_watch_is_region(larger[at], address)
    }
  }
}
