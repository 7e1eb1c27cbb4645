// Where a route leads in a given memory, said plainly. Claims compare `Route.follow` with this.

import ./memory { Memory }
import ./route { Index, Missing, Offset, Route, Step }
import ./spans { Span }
import ./types { Architecture, number_in }

pub spec type End = reached(Offset) | lost(Missing)

// `links` are the places that were read or tried on the way, in order.
pub spec data Trail { links: List<Span>, end: End }

pub spec fn trail_of(route: Route, architecture: Architecture, memory: Memory) -> Trail {
  trail_from(route.steps, 0, route.start, architecture, memory)
}

// The trail of the steps from `at` on.
pub spec fn trail_from(
  steps: [Step],
  at: Int,
  address: Offset,
  architecture: Architecture,
  memory: Memory,
) -> Trail {
  if not 0 <= at < steps.size { return Trail { links: [], end: :reached(address) } }
  first = trail_of_step(steps[at], address, architecture, memory)
  :reached(next) = first.end else return first
  rest = trail_from(steps, at + 1, next, architecture, memory)
  Trail { links: first.links + rest.links, end: rest.end }
}

pub spec fn trail_of_step(
  step: Step,
  address: Offset,
  architecture: Architecture,
  memory: Memory,
) -> Trail {
  match step {
    :offset(bytes) => Trail { links: [], end: end_at(address + bytes) }
    :follow_pointer => pointer_trail(address, architecture, memory)
    :index(index) => {
      source = trail_from(index.route.steps, 0, index.route.start, architecture, memory)
      :reached(place) = source.end else return source
      last = index_trail(index, place, address, architecture, memory)
      Trail { links: source.links + last.links, end: last.end }
    }
  }
}

pub spec fn pointer_trail(address: Offset, architecture: Architecture, memory: Memory) -> Trail {
  size = architecture.pointer_size
  link = span_at(address, size, architecture)
    else return Trail { links: [], end: :lost(:unreadable) }
  if not memory.can_read(address, size) { return Trail { links: [link], end: :lost(:unreadable) } }
  pointer = number_in(memory.bytes(address, size), architecture.byte_order)
  Trail { links: [link], end: if pointer == 0 { :lost(:null_pointer) } else { end_at(pointer) } }
}

// The step to an item of the array at `address`, whose index is stored at `place`.
pub spec fn index_trail(
  index: Index,
  place: Offset,
  address: Offset,
  architecture: Architecture,
  memory: Memory,
) -> Trail {
  size = index.bits.size()
  link = span_at(place, size, architecture) else return Trail { links: [], end: :lost(:unreadable) }
  if not memory.can_read(place, size) { return Trail { links: [link], end: :lost(:unreadable) } }
  item = index.bits.number_in(memory.bytes(place, size), architecture.byte_order)
  is_outside =
    (item < 0 and index.within is not :pointer) or (index.within is :array(count) and item >= count)

  Trail {
    links: [link],
    end: if is_outside { :lost(:bad_index) } else { end_at(address + item * index.stride) },
  }
}

spec fn end_at(address: Int) -> End {
  if -(1 << 120) <= address <= 1 << 120 { :reached(address) } else { :lost(:unreadable) }
}

// An object's span, if it lies within the machine's addresses.
pub spec fn span_at(address: Offset, size: Int, architecture: Architecture) -> Span? {
  last = address + size - 1
  if 0 <= address <= last <= architecture.last_address() {
    Span { first: u64(address), last: u64(last) }
  } else {
    none
  }
}

// Only a change to one of a trail's links can change the trail.
pub proof fn only_links_matter(
  steps: [Step],
  at: Int,
  address: Offset,
  architecture: Architecture,
  before: Memory,
  after: Memory,
) {
  require before.agrees_on(after, trail_from(steps, at, address, architecture, before).links)
  claim trail_from(steps, at, address, architecture, after)
    == trail_from(steps, at, address, architecture, before)

  if 0 <= at < steps.size {
    first = trail_of_step(steps[at], address, architecture, before)
    only_links_matter_to_step(steps[at], address, architecture, before, after)
    if first.end is :reached(next) {
      only_links_matter(steps, at + 1, next, architecture, before, after)
    }
  }
}

proof fn only_links_matter_to_step(
  step: Step,
  address: Offset,
  architecture: Architecture,
  before: Memory,
  after: Memory,
) {
  require before.agrees_on(after, trail_of_step(step, address, architecture, before).links)
  claim trail_of_step(step, address, architecture, after)
    == trail_of_step(step, address, architecture, before)

  // A step reads nothing but its own links.
  if step is :follow_pointer {
    reads_alike(before, after, address, architecture.pointer_size)
  }

  if step is :index(index) {
    only_links_matter(index.route.steps, 0, index.route.start, architecture, before, after)
    if trail_of(index.route, architecture, before).end is :reached(place) {
      reads_alike(before, after, place, index.bits.size())
    }
  }
}

proof fn reads_alike(before: Memory, after: Memory, address: Int, size: Int) {
  claim if every place in address..address + size { before.at(place) == after.at(place) } {
    before.can_read(address, size) == after.can_read(address, size)
      and before.bytes(address, size) == after.bytes(address, size)
  }
}
