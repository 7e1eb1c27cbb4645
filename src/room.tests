const top = u64.max_value()

test "regions are counted once each, up to the top of memory" {
  parts: List<(u64, u64)> = [(top, top), (1, 2), (5, 5), (15, 16), (0, 0)]
  regions = Regions.of(parts.map(((first, last)) => Span { first, last }), 8)
  expect regions.runs == [Span { first: 0, last: 2 }, Span { first: top >> 3, last: top >> 3 }]
  expect regions.count == 4

  taken = Taken.of([Span { first: top - 1, last: top }], 1)
  expect taken.count_with(Regions.of([Span { first: 0, last: top }], 1)) == i128(top) + 1
  expect taken.count_with(Regions.of([Span { first: top, last: top }], 1)) == 2
}
