// The plain version of the planner, for tests to compare with.

// Goes through sorted addresses, and tries each size of watch for the first that isn't covered yet.
// Returns the fewest bytes, and then the fewest watches, or none if there's no cover.
pub fn plain_best(needed: [i128], slots: Int, sizes: [Int]) -> (Int, Int)? {
  first = needed.first() else return (0, 0)
  if slots == 0 { return none }

  sizes
    .filter_map(size => {
      end = first / size * size + size
      (bytes, count) = try plain_best(needed.filter(address => address >= end), slots - 1, sizes)
      some((bytes + size, count + 1))
    })
    .min()
}
