// What a path's value is in a given memory, and which bytes that depends on, said plainly. Claims
// compare a tracker with this.

import ./memory { Memory }
import ./path { Path }
import ./route { Missing }
import ./spans { Span, covers }
import ./trail { only_links_matter, span_at, trail_of }
import ./types { Architecture }
import ./value { Value }

// What a user asked to watch. `mask` has the bits of each of the target's bytes that aren't
// padding.
pub spec data Subject { path: Path, architecture: Architecture, mask: List<u8> }

// A target's bytes, with zeros for padding.
pub spec type Reading = present(List<u8>) | absent(Missing)

// All that's found by following a path. It has a target even if that can't be read.
pub spec data Sight { links: List<Span>, target: Span?, reading: Reading }

pub spec fn Subject.sight_in(self, memory: Memory) -> Sight {
  trail = trail_of(@path.route, @architecture, memory)
  match trail.end {
    :lost(reason) => Sight { links: trail.links, target: none, reading: :absent(reason) }
    :reached(address) => {
      target = span_at(address, @mask.size, @architecture)
      reading = if target is none {
        Reading.absent(:unreadable)
      } else {
        @reading_at(address, memory)
      }

      Sight { links: trail.links, target, reading }
    }
  }
}

pub spec fn Subject.reading_at(self, address: Int, memory: Memory) -> Reading {
  if not memory.can_read(address, @mask.size) { return :absent(:unreadable) }
  :present(masked(memory.bytes(address, @mask.size), @mask))
}

pub spec fn masked(bytes: [u8], mask: [u8]) -> [u8] {
  opaque

  require bytes.size == mask.size
  claim result.size == mask.size and every at in 0..mask.size { result[at] == bytes[at] & mask[at] }

  range_list(0, mask.size).map(at => bytes[at] & mask[at])
}

// Whether an address is in a link, or in a byte of the target that isn't all padding.
pub spec fn Subject.needs(self, sight: Sight, address: u64) -> Bool {
  covers(sight.links, address) or @bits_at(sight, address) is some(bits) and bits != 0
}

// The mask of the target's byte at an address, or none if that's outside it.
pub spec fn Subject.bits_at(self, sight: Sight, address: Int) -> u8? {
  if sight.target is some(target) { @mask.get(address - target.first) } else { none }
}

// Whether a write of the addresses in `from..to` could have turned one memory into the other. It
// may map or unmap what it writes, apart from the target's padding.
pub spec fn Subject.is_write(self, before: Memory, after: Memory, from: Int, to: Int) -> Bool {
  every address: u64 {
    if not from <= address < to {
      before.at(address) == after.at(address)
    } else if @bits_at(@sight_in(before), address) == 0 {
      (before.at(address) is none) == (after.at(address) is none)
    } else {
      true
    }
  }
}

// Having no value for a different reason isn't a change.
pub spec fn is_change(before: Reading, after: Reading) -> Bool {
  before != after and (before is :present(_) or after is :present(_))
}

// Whether a value is how a reading should be given to the user.
pub spec fn Subject.shows(self, value: Value, reading: Reading) -> Bool {
  match reading {
    :present(bytes) => value.is_stored_in(bytes, @path.type, @architecture.byte_order)
    :absent(reason) => value is :missing(shown) and shown == reason
  }
}

// Whether `change` has the old and new values if they differ, and is none if they don't.
pub spec fn Subject.tells(self, change: (Value, Value)?, before: Reading, after: Reading) -> Bool {
  match change {
    none => not is_change(before, after)
    some((was, now)) => is_change(before, after) and @shows(was, before) and @shows(now, after)
  }
}

// A write to no link leaves a path where it was.
pub proof fn stays_put(subject: Subject, before: Memory, after: Memory, from: Int, to: Int) {
  spec sight = subject.sight_in(before)

  require every address: u64 {
    if not from <= address < to { before.at(address) == after.at(address) }
  }

  require every link in sight.links { link.last < from or to <= link.first or to <= from }

  claim subject.sight_in(after).links == sight.links
    and subject.sight_in(after).target == sight.target
  claim if sight.target is none { subject.sight_in(after) == sight }

  route = subject.path.route
  only_links_matter(route.steps, 0, route.start, subject.architecture, before, after)
}

// A write to neighbors or padding alone changes nothing about a path.
pub proof fn only_needs_matter(
  subject: Subject,
  before: Memory,
  after: Memory,
  from: Int,
  to: Int,
) {
  spec sight = subject.sight_in(before)

  require subject.is_write(before, after, from, to)
  require every address: u64 {
    if from <= address < to { not subject.needs(sight, address) }
  }

  claim subject.sight_in(after) == sight

  prove every link in sight.links { link.last < from or to <= link.first or to <= from } by {
    if from <= link.first {
      prove subject.needs(sight, link.first)
    } else if from <= link.last {
      prove subject.needs(sight, u64(from))
    }
  }

  stays_put(subject, before, after, from, to)
}
