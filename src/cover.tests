import random
import ./plain_cover { plain_best }
import ./spans { merge }

const top = u64.max_value()

fn planned(limits: Limits, parts: [(u64, u64)]) -> Text {
  var planner = Planner(limits), watches = List<Watch>()
  planner.plan(parts.map(((first, last)) => Span { first, last }), edit watches)
  watches.map(watch => "{watch}").join(" ")
}

test "nearby ranges are merged only when the watches run short" {
  parts: List<(u64, u64)> = [(0x10, 0x11), (0x14, 0x14), (0x40, 0x47)]
  expect planned(Limits { slots: 4, max_size: 8 }, parts) == "0x10+2 0x14+1 0x40+8"
  expect planned(Limits { slots: 2, max_size: 8 }, parts) == "0x10+8 0x40+8"
  expect planned(Limits { slots: 1, max_size: 256 }, parts) == "0x0+128"
  expect planned(Limits { slots: 0, max_size: 8 }, []) == ""
}

test "a split that saves nothing is made only if it leads to one that does" {
  parts: List<(u64, u64)> = [(0, 0), (7, 8), (15, 15)]
  expect planned(Limits { slots: 2, max_size: 16 }, parts) == "0x0+16"
  expect planned(Limits { slots: 4, max_size: 16 }, parts) == "0x0+1 0x7+1 0x8+1 0xf+1"
}

test "all of memory can be covered" {
  limits = Limits { slots: 2, max_size: 1 << 63 }
  expect planned(limits, [(0, top)]) == "0x0+{u64(1) << 63} 0x8000000000000000+{u64(1) << 63}"
  expect planned(limits, [(0, 0), (top, top)]) == "0x0+1 0xffffffffffffffff+1"
  expect fewest_watches([Span { first: 0, last: top }], 1) == i128(top) + 1
}

// Plans for the bytes at `base + needed[i]`, and compares that with the plain version.
fn expect_best_plan(edit planner: Planner, base: u64, needed: [Int]) {
  limits = planner.limits
  sizes = [1, 2, 4, 8, 16, 32, 64].filter(size => limits.min_size <= size <= limits.max_size)
  var spans = needed.map(at => Span { first: base + u64(at), last: base + u64(at) })
  merge(edit spans)

  best = plain_best(needed.map(at => i128(base) + at), limits.slots, sizes)
  expect (best is not none) == (fewest_watches(spans, limits.max_size) <= limits.slots)
  if best is none { return }

  var watches = List<Watch>()
  planner.plan(spans, edit watches)
  expect best == (watches.sum(watch => Int(watch.size)), watches.size)
  expect watches.all(watch => sizes.has(Int(watch.size)) and watch.address % watch.size == 0)
  expect watches.is_sorted_by(watch => watch.address)
  for at in needed {
    expect watches.any(watch => watch.address <= base + u64(at) <= watch.last())
  }
}

test "every set of bytes among ten gets the best plan" {
  (min_size, max_size) = each((u64(1), u64(4)), (u64(1), u64(16)), (u64(2), u64(8)))
  var planner = Planner(Limits { slots: each(1..5), min_size, max_size })
  for set in 0..1 << 10 {
    needed = List.filled_by(10, at => at + 3).filter(at => ((set >> (at - 3)) & 1) == 1)
    expect_best_plan(edit planner, 0, needed)
  }
}

type Shift = Int where 0 <= it <= 6

test "scattered ranges get the best plan, at either end of memory" (seed: u64, a: Shift, b: Shift) {
  var rng = random.new(seed)
  limits = Limits {
    slots: rng.below(7),
    min_size: u64(1) << min(a, b),
    max_size: u64(1) << max(a, b),
  }

  var planner = Planner(limits)
  for base in [0, top - 127] {
    runs = List.filled_by(rng.below(6), _ => (rng.below(128), 1 + rng.below(9)))
    needed = List
      .filled_by(128, at => at)
      .filter(at => runs.any(((first, size)) => first <= at < first + size))

    expect_best_plan(edit planner, base, needed)
  }
}
