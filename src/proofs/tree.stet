// What the planner's tree of blocks is like, and the facts about blocks that keep it so.

part of cover

// Whether each of `spans` overlaps the window, and they cover just what `all` do inside it.
spec fn is_part(spans: [Span], all: [Span], window: Span) -> Bool {
  spans.size > 0
    and (every span in spans { span.first <= window.last and window.first <= span.last })
    and every address: u64 {
      if window.has(address) { covers(spans, address) == covers(all, address) }
    }
}

// Whether a node's block lies in a window, and holds all that the spans cover there.
spec fn Node.stands_for(self, window: Span, spans: [Span]) -> Bool {
  window.holds(@block) and every address: u64 {
    if window.has(address) and covers(spans, address) { @block.has(address) }
  }
}

spec fn Node.is_block(self, limits: Limits, spans: [Span]) -> Bool {
  is_block(@block)
    and @block.size() >= limits.min_size
    and @is_too_large == (@block.size() > limits.max_size)
    and touched_in(spans, limits.max_size, @block) >= 1
}

// Whether watching two halves does for a node, and takes no more watches than it allows for.
spec fn Node.splits_into(self, low: Node, high: Node, size: WatchSize, spans: [Span]) -> Bool {
  price = if @is_too_large { 0 } else { 1 }
  @block.holds(low.block)
    and @block.holds(high.block)
    and low.block.last < high.block.first
    and (every address: u64 {
      if @block.has(address) and covers(spans, address) {
        low.block.has(address) or high.block.has(address)
      }
    })
    and @most_spare - price <= low.most_spare + high.most_spare
    and touched_in(spans, size, low.block) + touched_in(spans, size, high.block)
      <= touched_in(spans, size, @block) + price
}

spec fn Planner.has_table(self, at: Int) -> Bool {
  0 <= at < @nodes.size
    and @nodes[at].table + @nodes[at].most_spare < @costs.size
    and every place in @nodes[at].table..@nodes[at].table + @nodes[at].most_spare + 1 {
      0 <= @costs[place] <= @nodes[at].block.size()
    }
}

spec fn Planner.is_sound(self) -> Bool {
  every at, node in @nodes {
    @has_table(at) and node.is_block(@limits, @spans) and match node.halves {
      none => not node.is_too_large
      some((low, high)) => low < at
        and high < at
        and node.splits_into(@nodes[low], @nodes[high], @limits.max_size, @spans)
    }
  }
}

spec fn Planner.extends(self, earlier: Planner) -> Bool {
  @limits == earlier.limits
    and @spans == earlier.spans
    and earlier.nodes.is_prefix_of(@nodes)
    and earlier.costs.is_prefix_of(@costs)
}

// Whether the watches have sizes that the machine has, and come in order before `end`.
spec fn is_laid_out(watches: [Watch], limits: Limits, end: Int) -> Bool {
  are_in_address_order(watches) and every watch in watches {
    limits.min_size <= watch.size <= limits.max_size and watch.address + watch.size <= end
  }
}

// Whether a number is some zeros and then some ones.
spec fn is_low_mask(bits: u64) -> Bool { (bits & (bits +% 1)) == 0 }

proof fn larger_mask_has_smaller(small: u64, large: u64) {
  require is_low_mask(small), is_low_mask(large), small <= large
  claim (small & large) == small
}

proof fn size_of_block(block: Span) {
  require is_block(block)
  claim block.last - block.first == (block.first ^ block.last)
}

proof fn fills_no_more(bits: u64, mask: u64) {
  require is_low_mask(mask), (bits & mask) == bits
  claim (fill_low_bits(bits) & mask) == fill_low_bits(bits)
}

proof fn shares_high_bits(block: Span, address: u64) {
  require is_block(block)
  claim block.has(address) == ((address & ~(block.first ^ block.last)) == block.first)
}

proof fn widening_keeps_high_bits(address: u64, low_bits: u64, mask: u64) {
  require (low_bits & mask) == low_bits
  claim (address & ~low_bits & ~mask) == (address & ~mask)
  claim ((address | low_bits) & ~mask) == (address & ~mask)
}

proof fn half_of_mask(small: u64, large: u64) {
  require is_low_mask(small), is_low_mask(large), small < large
  claim large % 2 == 1 and small <= large / 2
}

// No block that holds a span is smaller than `block_around`'s, and both of its halves are needed.
proof fn smallest_block(span: Span, min_size: WatchSize, outer: Span) {
  spec block = block_around(span, min_size)

  require is_block(outer), outer.holds(span), outer.size() >= min_size

  claim outer.holds(block)
  claim if block.size() > min_size {
    span.first <= block.first + (block.last - block.first) / 2 < span.last
  }

  mask = outer.first ^ outer.last
  least = u64(min_size - 1)
  size_of_block(outer)
  larger_mask_has_smaller(least, mask)
  shares_high_bits(outer, span.first)
  shares_high_bits(outer, span.last)
  fills_no_more((span.first ^ span.last) | least, mask)

  // Both ends of the block have the outer one's high bits, and so lie inside it.
  shares_high_bits(outer, block.first)
  shares_high_bits(outer, block.last)
  low_bits = fill_low_bits((span.first ^ span.last) | least)
  prove block.last - block.first == low_bits
  widening_keeps_high_bits(span.first, low_bits, mask)
  if low_bits > least { crosses_middle(span, least, low_bits) }
}

proof fn crosses_middle(span: Span, least: u64, low_bits: u64) {
  require is_low_mask(least), low_bits > least
  require low_bits == fill_low_bits((span.first ^ span.last) | least)
  claim span.first <= (span.first & ~low_bits) + low_bits / 2 < span.last

  varying = span.first ^ span.last
  prove low_bits / 2 < varying <= low_bits
  prove is_low_mask(low_bits)
}

proof fn region_by_mask(a: u64, b: u64, size: WatchSize) {
  claim (region(a, size) == region(b, size)) == ((a ^ b) < size)

  shift = size.trailing_zeros()
  prove (a >> shift == b >> shift) == ((a ^ b) < u64(1) << shift)
}

proof fn splits_in_two(block: Span, limits: Limits, middle: u64) {
  require is_block(block), block.size() > limits.min_size
  require middle == block.first + (block.last - block.first) / 2
  claim block.first <= middle < block.last
  claim is_block(Span { first: block.first, last: middle })
  claim is_block(Span { first: middle + 1, last: block.last })
  claim middle - block.first + 1 >= limits.min_size and block.last - middle >= limits.min_size
  claim if block.size() > limits.max_size {
    region(middle, limits.max_size) < region(middle + 1, limits.max_size)
  } else {
    region(block.first, limits.max_size) == region(block.last, limits.max_size)
  }

  mask = block.first ^ block.last
  size_of_block(block)
  half_of_mask(u64(limits.min_size - 1), mask)
  prove (middle ^ u64(middle + 1)) == mask
  region_by_mask(middle, u64(middle + 1), limits.max_size)
  region_by_mask(block.first, block.last, limits.max_size)
}

proof fn covered_is_touched(spans: [Span], size: WatchSize, window: Span, address: u64) {
  require window.has(address), covers(spans, address)
  claim touched_in(spans, size, window) >= 1

  at = region(address, size)
  counts_add_up(spans, size, region(window.first, size), at + 1, region(window.last, size) + 1)
}

// Two parts of a block touch no more regions than it does, unless they share one.
proof fn parts_touch_no_more(spans: [Span], size: WatchSize, block: Span, low: Span, high: Span) {
  require block.holds(low), block.holds(high)
  claim if region(low.last, size) < region(high.first, size) {
    touched_in(spans, size, low) + touched_in(spans, size, high) <= touched_in(spans, size, block)
  }

  claim if region(block.first, size) == region(block.last, size) {
    touched_in(spans, size, low) <= 1 and touched_in(spans, size, high) <= 1
  }
}
