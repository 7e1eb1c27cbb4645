// Runs of addresses.

must only panic explicitly

// A span holds its last address and not the one after it, so that it can reach the top of memory.
pub data Span { first: u64, last: u64 } where first <= last

// Returns none if there are no bytes, or if they would run past the top of memory.
pub fn Span.of(address: u64, size: Size) -> Span? {
  if size == 0 { return none }
  Span { first: address, last: try address.checked_add(u64(size - 1)) }
}

pub fn Span.overlaps(self, other: Span) -> Bool {
  claim result == (max(@first, other.first) <= min(@last, other.last))

  @first <= other.last and other.first <= @last
}

pub spec fn Span.has(self, address: Int) -> Bool { @first <= address <= @last }

pub spec fn Span.holds(self, inner: Span) -> Bool { @first <= inner.first and inner.last <= @last }

pub spec fn Span.size(self) -> Int { @last - @first + 1 }

pub spec fn covers(spans: [Span], address: u64) -> Bool {
  any span in spans { span.first <= address <= span.last }
}

// Whether the spans are in order, with a gap between each and the next.
pub fn is_merged(spans: [Span]) -> Bool {
  every j in 0..spans.size {
    every i in 0..j { i128(spans[i].last) + 1 < spans[j].first }
  }
}

// Sorts the spans, and joins those that overlap or touch.
pub fn merge(edit spans: List<Span>) {
  claim is_merged(spans)
  claim every address: u64 { covers(spans, address) == covers(old spans, address) }

  if spans.is_empty() { return }
  spans.sort_by(span => span.first)
  spec sorted = spans

  var open = 0
  for at in 1..spans.size {
    invariant every i in at..spans.size {
      spans[i] == sorted[i] and spans[open].first <= sorted[i].first
    }

    invariant every address: u64 {
      covers(spans[..open + 1], address) == covers(sorted[..at], address)
    }

    next = spans[at]
    if next.first <= i128(spans[open].last) + 1 {
      spans[open].last = max(spans[open].last, next.last)
    } else {
      open += 1
      spans[open] = next
    }
  }

  spans.truncate(open + 1)
}

// Whether any of the spans overlaps `other`.
pub fn any_overlaps(spans: [Span], other: Span) -> Bool {
  proved require is_merged(spans)
  claim result == spans.any(span => span.overlaps(other))

  at = spans.partition_point(span => span.last < other.first)
  at < spans.size and spans[at].first <= other.last
}
