// Chooses the watches that cover some spans with the fewest bytes.
//
// Aligned blocks form a binary tree, in which a block's children are its halves. One watch covers a
// group of spans best as the smallest block around them, and each further watch lets one block be
// split in two and each half shrunk. Taking the best split each time won't do, since one that saves
// nothing can open the way to others that save a lot. So each block gets a table of its least cost
// for each number of splits, which is worked out from the tables of its halves.

part proofs/regions, proofs/tree

import ./spans { Span, covers, is_merged }

pub type WatchSize = u64 where it.is_power_of_two()

// What a machine can watch: `slots` ranges at once, each at a multiple of its own size.
pub data Limits { slots: Size, min_size: WatchSize = 1, max_size: WatchSize }
  where min_size <= max_size

pub data Watch { address: u64, size: WatchSize } where (address & (size - 1)) == 0

pub fn Watch.last(self) -> u64 {
  claim result == @address + @size - 1

  @address | (@size - 1)
}

Watch is Shown {
  fn text(self) -> Text { "0x{@address.hex(1)}+{@size}" }
}

// Whether a write to this address traps.
pub spec fn is_watched(watches: [Watch], address: u64) -> Bool {
  any watch in watches { watch.address <= address < watch.address + watch.size }
}

// Whether a machine with these limits can take these watches. Their type says that they're aligned.
pub spec fn is_allowed(watches: [Watch], limits: Limits) -> Bool {
  watches.size <= limits.slots
    and every watch in watches { limits.min_size <= watch.size <= limits.max_size }
}

pub spec fn are_no_larger(watches: [Watch], size: WatchSize) -> Bool {
  every watch in watches { watch.size <= size }
}

pub spec fn is_cover(watches: [Watch], spans: [Span]) -> Bool {
  every address: u64 {
    if covers(spans, address) { is_watched(watches, address) }
  }
}

// The fewest watches that can cover some merged spans, which is how many of the largest blocks they
// touch.
pub fn fewest_watches(spans: [Span], max_size: WatchSize) -> i128 {
  proved require is_merged(spans)
  claim never panics
  claim result == touched_in(spans, max_size, Span { first: 0, last: u64.max_value() })
  claim result == touched_between(spans, max_size, 0, 1 << 64)

  shift = max_size.trailing_zeros()
  var count: i128 = 0
  for at, span in spans {
    invariant count == touched_between(spans, max_size, 0, regions_to(spans, max_size, at))

    proof counts_one_span(spans, max_size, at)
    count += (span.last >> shift) - (span.first >> shift)
    if at == 0 or spans[at - 1].last >> shift != span.first >> shift { count += 1 }
  }

  // The two claims end their counts at the top of memory, and after every u64.
  proof counts_to_any_end(spans, max_size, region(u64.max_value(), max_size) + 1)
  proof counts_to_any_end(spans, max_size, 1 << 64)
  count
}

// No choice of watches covers some spans with fewer than `fewest_watches` says.
pub proof fn none_takes_fewer(spans: [Span], limits: Limits, watches: [Watch]) {
  require is_merged(spans), is_allowed(watches, limits), is_cover(watches, spans)
  claim fewest_watches(spans, limits.max_size) <= watches.size

  size = limits.max_size
  touched =
    range_list(0, region(u64.max_value(), size) + 1).filter(at => is_touched(spans, size, at))
  watched = watches.map(watch => region(watch.address, size))
  prove every at in touched { watched.has(at) } by { touched_is_watched(spans, size, watches, at) }

  pigeonhole(touched, at => at, watched)
}

// Whether a span's size is a power of two, and its address a multiple of that.
spec fn is_block(span: Span) -> Bool {
  varying = span.first ^ span.last
  (varying & (varying +% 1)) == 0 and (span.first & varying) == 0
}

// The smallest aligned block that holds a span, and has at least `min_size` bytes.
fn block_around(span: Span, min_size: WatchSize) -> Span {
  claim result.first <= span.first and span.last <= result.last
  claim is_block(result) and result.last - result.first + 1 >= min_size

  low_bits = fill_low_bits((span.first ^ span.last) | (min_size - 1))
  Span { first: span.first & ~low_bits, last: span.first | low_bits }
}

// Sets every bit below the highest one that's set.
fn fill_low_bits(bits: u64) -> u64 {
  claim (result & bits) == bits and (result & (result +% 1)) == 0

  if bits == 0 { 0 } else { u64.max_value() >> bits.leading_zeros() }
}

type Node {
  block: Span,
  // A block that's too large for a watch has to be split, so that doesn't use up a spare watch.
  is_too_large: Bool,
  halves: (Size, Size)?,
  // `costs[table + n]` is the fewest bytes that cover this block's spans with n spare watches.
  table: Size,
  most_spare: Size,
}

// Keeps its lists from one plan to the next, so that moving the watches doesn't allocate.
pub type Planner {
  pub readonly limits: Limits,
  nodes: List<Node>,
  costs: List<i128>,
  // What the nodes are to cover.
  spans: ProofOnly<List<Span>> = proof_only([]),
}

pub fn Planner.new(limits: Limits) -> Planner { Planner { limits, nodes: [], costs: [] } }

// Replaces `watches` with those that cover some merged spans with the fewest bytes, in order of
// address. Among plans that are equally good, it takes one with the fewest watches. The spans have
// to fit, which `fewest_watches` tells.
pub fn Planner.plan(edit self, spans: [Span], edit watches: List<Watch>) {
  proved require is_merged(spans)
  proved require fewest_watches(spans, @limits.max_size) <= @limits.slots
  claim never panics except ["deep recursion"]
  claim @limits == old @limits
  claim is_allowed(watches, @limits) and is_cover(watches, spans)
  claim are_in_address_order(watches)

  watches.clear()
  if spans.is_empty() { return }

  spare = Size(@limits.slots - fewest_watches(spans, @limits.max_size))
  @nodes.clear()
  @costs.clear()
  @spans = proof_only(spans)
  root = @add_node(spans, Span { first: 0, last: u64.max_value() }, spare)

  var used = @nodes[root].most_spare
  while used > 0 and @cost(root, used - 1) == @cost(root, used) { used -= 1 }
  @add_watches(root, used, edit watches)
}

// Whether each watch ends before the next begins.
spec fn are_in_address_order(watches: [Watch]) -> Bool {
  every i in 1..watches.size {
    watches[i - 1].address + watches[i - 1].size <= watches[i].address
  }
}

fn Planner.cost(self, node: Size, spare: Int) -> i128 { @costs[@nodes[node].table + spare] }

// Builds the tree for what lies inside `window` of these spans, which all overlap it. Returns its
// root.
// allow(deep-input): each level at least halves the window, so there are at most 65.
fn Planner.add_node(edit self, spans: [Span], window: Span, spare: Size) -> Size {
  proved require @is_sound() and is_block(window) and window.size() >= @limits.min_size
  proved require is_merged(spans) and is_part(spans, @spans, window)
  claim @is_sound() and @extends(old self)
  claim result < @nodes.size and @nodes[result].stands_for(window, @spans)
  claim @nodes[result].most_spare <= spare
  claim terminates
  decreases window.last - window.first

  needed = Span {
    first: max(spans[0].first, window.first),
    last: min(spans[spans.size - 1].last, window.last),
  }

  block = block_around(needed, @limits.min_size)
  proof smallest_block(needed, @limits.min_size, window)
  proof covered_is_touched(@spans, @limits.max_size, block, needed.first)
  prove every address: u64 {
    if window.has(address) and covers(spans, address) { needed.has(address) }
  }

  low_bits = block.last - block.first
  is_too_large = low_bits >= @limits.max_size
  is_exact = spans.size == 1 and needed == block
  if not is_too_large and (spare == 0 or is_exact or low_bits < @limits.min_size) {
    @nodes.push(Node { block, is_too_large, halves: none, table: @costs.size, most_spare: 0 })
    @costs.push(i128(low_bits) + 1)
    return @nodes.size - 1
  }

  // A span that crosses the middle goes to both halves.
  middle = block.first + low_bits / 2
  low_end = spans.partition_point(span => span.first <= middle)
  high_start = if spans[low_end - 1].last > middle { low_end - 1 } else { low_end }
  proof splits_in_two(block, @limits, middle)
  split_price = Int(not is_too_large)
  left = spare - split_price
  low = @add_node(spans[..low_end], Span { first: block.first, last: middle }, left)
  high = @add_node(spans[high_start..], Span { first: middle + 1, last: block.last }, left)

  proof parts_touch_no_more(@spans, @limits.max_size, block, @nodes[low].block, @nodes[high].block)

  table = @costs.size
  most_shared = min(left, @nodes[low].most_spare + @nodes[high].most_spare)
  if not is_too_large { @costs.push(i128(low_bits) + 1) }
  for shared in 0..=most_shared { @costs.push(@best_share(low, high, shared).cost) }

  most_spare = most_shared + split_price
  @nodes.push(Node { block, is_too_large, halves: (low, high), table, most_spare })
  @nodes.size - 1
}

type Share { for_low: Int, cost: i128 }

// The best way to share some spare watches between the halves of a block.
fn Planner.best_share(self, low: Size, high: Size, spare: Int) -> Share {
  proved require @has_table(low) and @has_table(high)
  proved require 0 <= spare <= @nodes[low].most_spare + @nodes[high].most_spare
  claim 0 <= result.for_low <= @nodes[low].most_spare
  claim 0 <= spare - result.for_low <= @nodes[high].most_spare
  claim 0 <= result.cost <= @nodes[low].block.size() + @nodes[high].block.size()

  var best = Share { for_low: 0, cost: i128.max_value() }
  for for_low in max(0, spare - @nodes[high].most_spare)..=min(spare, @nodes[low].most_spare) {
    cost = @cost(low, for_low) + @cost(high, spare - for_low)
    if cost < best.cost { best = Share { for_low, cost } }
  }

  best
}

// allow(deep-input): it goes down the tree that add_node built.
fn Planner.add_watches(self, at: Size, spare: Int, edit watches: List<Watch>) {
  proved require @is_sound() and at < @nodes.size and 0 <= spare <= @nodes[at].most_spare
  spec block = @nodes[at].block
  proved require is_laid_out(watches, @limits, block.first)
  claim is_laid_out(watches, @limits, block.last + 1)
  claim watches.size <= old watches.size + touched_in(@spans, @limits.max_size, block) + spare
  claim every address: u64 {
    if is_watched(old watches, address) or (block.has(address) and covers(@spans, address)) {
      is_watched(watches, address)
    }
  }

  claim terminates
  decreases at

  node = @nodes[at]
  if node.halves is some((low, high)) and (node.is_too_large or spare > 0) {
    shared = spare - Int(not node.is_too_large)
    for_low = @best_share(low, high, shared).for_low
    @add_watches(low, for_low, edit watches)
    @add_watches(high, shared - for_low, edit watches)
  } else {
    watches.push(Watch { address: node.block.first, size: node.block.last - node.block.first + 1 })
  }
}
