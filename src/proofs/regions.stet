// Counts watches by regions. A region is an aligned block of the largest size that a watch can
// have, so each region that some spans touch takes a watch of its own.

part of cover

// The number of the region that an address is in.
pub spec fn region(address: u64, size: WatchSize) -> Int {
  claim result >= 0

  address >> size.trailing_zeros()
}

pub spec fn is_touched(spans: [Span], size: WatchSize, at: Int) -> Bool {
  any span in spans { region(span.first, size) <= at <= region(span.last, size) }
}

// How many of the regions in `from..to` the spans touch.
pub spec fn touched_between(spans: [Span], size: WatchSize, from: Int, to: Int) -> Int {
  range_list(from, to).count(at => is_touched(spans, size, at))
}

// How many of the regions that overlap a window the spans touch.
spec fn touched_in(spans: [Span], size: WatchSize, window: Span) -> Int {
  touched_between(spans, size, region(window.first, size), region(window.last, size) + 1)
}

// The region after the last one that the first `count` spans touch.
spec fn regions_to(spans: [Span], size: WatchSize, count: Int) -> Int {
  if 0 < count <= spans.size { region(spans[count - 1].last, size) + 1 } else { 0 }
}

proof fn regions_rise(a: u64, b: u64, size: WatchSize) {
  about region(a, size), region(b, size)
  claim if a <= b { region(a, size) <= region(b, size) }
}

proof fn counts_add_up(spans: [Span], size: WatchSize, from: Int, middle: Int, to: Int) {
  require from <= middle <= to
  claim touched_between(spans, size, from, to)
    == touched_between(spans, size, from, middle) + touched_between(spans, size, middle, to)
}

proof fn counts_one_span(spans: [Span], size: WatchSize, at: Int) {
  require is_merged(spans), 0 <= at < spans.size

  spec done = regions_to(spans, size, at)
  spec first = region(spans[at].first, size)
  spec end = region(spans[at].last, size) + 1

  claim done - 1 <= first < end
  claim touched_between(spans, size, 0, end)
    == touched_between(spans, size, 0, done) + end - max(done, first)

  start = max(done, first)
  prove every gap in done..start { not is_touched(spans, size, gap) }
  prove touched_between(spans, size, done, start) == 0
  prove every own in start..end { is_touched(spans, size, own) }
  prove touched_between(spans, size, start, end) == end - start
  counts_add_up(spans, size, 0, done, start)
  counts_add_up(spans, size, 0, start, end)
}

// No region after the last span's is touched, so a count can go on to any later end.
proof fn counts_to_any_end(spans: [Span], size: WatchSize, end: Int) {
  spec done = regions_to(spans, size, spans.size)

  require is_merged(spans), done <= end

  claim touched_between(spans, size, 0, done) == touched_between(spans, size, 0, end)

  prove touched_between(spans, size, done, end) == 0
}

// The first of a span's addresses that's in a region which it touches.
pub spec fn first_in_region(span: Span, size: WatchSize, at: u64) -> u64 {
  require region(span.first, size) <= at <= region(span.last, size)
  claim span.has(result) and region(result, size) == at

  max(span.first, at <<% size.trailing_zeros())
}

proof fn watch_is_in_one_region(watch: Watch, size: WatchSize, address: u64) {
  require watch.size <= size, watch.address <= address < watch.address + watch.size
  claim region(address, size) == region(watch.address, size)
}

pub proof fn touched_is_watched(spans: [Span], size: WatchSize, watches: [Watch], at: Int) {
  require are_no_larger(watches, size), is_cover(watches, spans), is_touched(spans, size, at)

  claim any watch in watches { region(watch.address, size) == at }

  if spans.first_where(span => region(span.first, size) <= at <= region(span.last, size))
      is some(span) {
    address = first_in_region(span, size, u64(at))
    prove covers(spans, address)
    if watches.first_where(watch => watch.address <= address < watch.address + watch.size)
        is some(watch) {
      watch_is_in_one_region(watch, size, address)
    }
  }
}
