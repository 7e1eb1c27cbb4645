// Runs of addresses.

// A span holds its last address and not the one after it, so that it can reach the top of memory.
pub data Span { first: u64, last: u64 } where first <= last

// Returns none if there are no bytes, or if they would run past the top of memory.
pub fn Span.of(address: u64, size: Size) -> Span? {
  if size == 0 { return none }
  Span { first: address, last: try address.checked_add(u64(size - 1)) }
}

pub fn Span.overlaps(self, other: Span) -> Bool { @first <= other.last and other.first <= @last }

// Whether the spans are in order, with a gap between each and the next.
pub fn is_merged(spans: [Span]) -> Bool {
  every i in 1..spans.size { i128(spans[i - 1].last) + 1 < spans[i].first }
}

// Sorts the spans, and joins those that overlap or touch.
pub fn merge(edit spans: List<Span>) {
  if spans.is_empty() { return }
  spans.sort_with((a, b) => a.first < b.first)

  var open = 0
  for at in 1..spans.size {
    next = spans[at]
    if next.first <= i128(spans[open].last) + 1 {
      spans[open].last = max(spans[open].last, next.last)
    } else {
      open += 1
      spans[open] = next
    }
  }

  spans.truncate(open + 1)
}

// Whether any of the spans overlaps `other`. They have to be merged.
pub fn any_overlaps(spans: [Span], other: Span) -> Bool {
  at = spans.partition_point(span => span.last < other.first)
  at < spans.size and spans[at].first <= other.last
}
