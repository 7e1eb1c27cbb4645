// A path with its names looked up, and how to follow it through memory.

must only panic explicitly

import ./machine { Machine, is_modeled, load_within, memory_of }
import ./spans { Span }
import ./trail { trail_from, trail_of }
import ./types { Architecture, Bits, load_word }

// The farthest that a constant index can lead is a 64-bit number of the largest items.
pub type Offset = i128 where -(1 << 120) <= it <= 1 << 120

// Each step leads from one address to the next.
pub type Step = offset(Offset) | follow_pointer | index(Index)

// An index that's read from memory, as in `jobs[running]`.
pub data Index { route: Route, bits: Bits, stride: Stride, within: Items }

// The bytes from one item to the next.
pub type Stride = Size where it > 0

// What's being indexed. A flexible array has a start but no known end, and a pointer has neither.
pub type Items = array(Size) | flexible_array | pointer

pub fn Items.has(self, index: i128) -> Bool {
  match self {
    :array(count) => 0 <= index < count
    :flexible_array => 0 <= index
    :pointer => true
  }
}

pub data Route { start: u64, steps: List<Step> }

// Why a path has no value.
pub type Missing = null_pointer | bad_index | unreadable

// Returns how far from address 0 a route leads. That may be outside memory, where a later step can
// lead back in, so it's left to `place` to say what's an address. Whether or not it gets there, it
// adds each place that it tried to read to `links`, since only a write to one of those can change
// the outcome.
pub fn Route.follow(
  self,
  machine: any Machine,
  architecture: Architecture,
  edit links: List<Span>,
) -> Offset fails Missing {
  spec memory = memory_of(machine)
  spec trail = trail_of(self, architecture, memory)

  claim never panics except ["deep recursion"]
  claim if is_modeled(machine) { links == old links + trail.links }
  claim if is_modeled(machine) and succeeds { trail.end == :reached(result) }
  claim if is_modeled(machine) and fails reason { trail.end == :lost(reason) }

  var address: Offset = @start, buffer = [u8(0); 9]
  for at, step in @steps {
    spec rest = trail_from(@steps, at, address, architecture, memory)

    invariant if is_modeled(machine) {
      links + rest.links == old links + trail.links and rest.end == trail.end
    }

    match step {
      :offset(bytes) => address = Offset.of(address + bytes) else fail Missing.unreadable
      :follow_pointer => {
        edit bytes = buffer[..architecture.pointer_size]
        load_link(machine, architecture, address, edit bytes, edit links)
        address = load_word(bytes, architecture.byte_order)
        if address == 0 { fail Missing.null_pointer }
      }
      :index(index) => {
        source = index.route.follow(machine, architecture, edit links)
        edit bytes = buffer[..index.bits.size()]
        load_link(machine, architecture, source, edit bytes, edit links)
        item = index.bits.decode(bytes, architecture.byte_order)
        if not index.within.has(item) { fail Missing.bad_index }
        address = Offset.of(address + item * index.stride) else fail Missing.unreadable
      }
    }
  }

  address
}

fn load_link(
  machine: any Machine,
  architecture: Architecture,
  address: Offset,
  edit bytes: [u8],
  edit links: List<Span>,
) fails Missing {
  require bytes.size > 0

  link = place(architecture, address, bytes.size)
  links.push(link)
  if not load_within(machine, architecture, link.first, edit bytes) { fail :unreadable }
}

// The span of an object, which has to lie within the machine's addresses.
pub fn place(architecture: Architecture, address: Offset, size: Size) -> Span fails Missing {
  require size > 0
  claim fails == (address < 0 or address + size - 1 > architecture.last_address())
  claim if fails reason { reason == :unreadable }
  claim if succeeds {
    result.first == address and result.last == address + size - 1
  }

  last = address + size - 1
  if address < 0 or last > architecture.last_address() { fail :unreadable }
  Span { first: u64(address), last: u64(last) }
}
