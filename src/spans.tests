const top = u64.max_value()

test Span.of {
  8, 4       => Span { first: 8, last: 11 }
  8, 0       => none
  top - 3, 4 => Span { first: top - 3, last: top }
  top - 3, 5 => none
}

test "spans that overlap or touch are joined, up to the top of memory" {
  var spans: List<Span> = [
    Span { first: top, last: top },
    Span { first: 4, last: 7 },
    Span { first: 9, last: top },
    Span { first: 0, last: 3 },
  ]

  merge(edit spans)
  expect spans == [Span { first: 0, last: 7 }, Span { first: 9, last: top }]
}

type Length = u8 where it < 12

fn span_at(first: u8, length: Length) -> Span { Span { first, last: u64(first) + length } }

test "merging keeps the same addresses, and a search finds them" (parts: List<(u8, Length)>) {
  given = parts.map(((first, length)) => span_at(first, length))
  var merged = copy given
  merge(edit merged)
  expect is_merged(merged)

  for first in 0..256 {
    probe = span_at(u8(first), u8(first % 2 * 2))
    expect any_overlaps(merged, probe) == given.any(span => span.overlaps(probe))
  }
}
