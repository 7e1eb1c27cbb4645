// Keeps up with one path: where it leads, which bytes it depends on, and its value.

part proofs/writes

import ./machine { Machine, is_modeled, load_within, memory_of }
import ./memory { Memory }
import ./path { Path }
import ./route { Missing, place }
import ./sight { Reading, Sight, Subject, only_needs_matter, stays_put }
import ./spans { Span, any_overlaps, covers, is_merged }
import ./types { Architecture }
import ./value { Value, can_have_size, decode }

pub type Tracker {
  path: Path,
  architecture: Architecture,
  // The bits of the target that aren't padding. It's empty if there's no padding.
  mask: List<u8>,
  // The runs of bytes that have any such bit, as offsets into the target.
  pieces: List<Span>,
  // The places that were read on the way to the target.
  pub readonly links: List<Span>,
  // It's kept even if it can't be read, in case a write is what maps it in.
  target: Span?,
  // The target's masked bytes, which mean nothing while the value is missing.
  bytes: List<u8>,
  missing: Missing?,
  // These are scratch space, so that an update doesn't allocate.
  new_links: List<Span>,
  new_bytes: List<u8>,
  pub readonly subject: ProofOnly<Subject>,
}
  claim @subject.path == @path and @subject.architecture == @architecture
  claim @bytes.size == @subject.mask.size and @new_bytes.size == @bytes.size
  claim can_have_size(@path.type, @bytes.size)
  claim if @mask.is_empty() {
    every bits in @subject.mask { bits == 0xff }
  } else {
    @mask == @subject.mask
  }
  claim @pieces.size > 0 and is_merged(@pieces) and are_pieces_of(@pieces, @subject.mask)
  claim if @target is some(target) { @is_place(target) }

// What the tracker last found.
pub spec fn Tracker.sight(self) -> Sight {
  Sight { links: @links, target: @target, reading: @reading() }
}

pub spec fn Tracker.reading(self) -> Reading {
  if @missing is some(reason) { :absent(reason) } else { :present(@bytes) }
}

// Whether it has found what following the path afresh in this memory would.
pub spec fn Tracker.is_current(self, memory: Memory) -> Bool {
  @sight() == @subject.sight_in(memory)
}

pub spec fn Tracker.needs(self, address: u64) -> Bool { @subject.needs(@sight(), address) }

pub spec fn Tracker.needs_any_of(self, span: Span) -> Bool {
  any address: u64 { span.has(address) and @needs(address) }
}

// Whether an address is in the target, and isn't all padding.
pub spec fn Tracker.target_needs(self, address: u64) -> Bool {
  @subject.bits_at(@sight(), address) is some(bits) and bits != 0
}

pub spec fn Tracker.target_needs_any_of(self, span: Span) -> Bool {
  any address: u64 { span.has(address) and @target_needs(address) }
}

// A write of every address stands for any change at all.
pub spec fn Tracker.may_be_write(self, written: Span, before: Memory, after: Memory) -> Bool {
  written.size() == 1 << 64 or @subject.is_write(before, after, written.first, written.last + 1)
}

// Whether an update says how the tracker differs from an earlier one.
pub spec fn Tracker.is_told_by(self, update: Update, earlier: Tracker) -> Bool {
  update.has_moved == (@links != earlier.links or @target != earlier.target)
    and @subject.tells(update.change, earlier.reading(), @reading())
}

spec fn Tracker.is_place(self, span: Span) -> Bool {
  span.size() == @bytes.size and span.last <= @architecture.last_address()
}

spec fn are_pieces_of(pieces: [Span], mask: [u8]) -> Bool {
  (every piece in pieces { piece.last < mask.size }) and every at in 0..mask.size {
    (mask[at] != 0) == any piece in pieces { piece.has(at) }
  }
}

pub data Update { has_moved: Bool, change: (Value, Value)? }

pub fn Tracker.new(
  machine: any Machine,
  architecture: Architecture,
  take path: Path,
  take mask: List<u8>,
) -> Tracker {
  require can_have_size(path.type, mask.size) and mask.any(bits => bits != 0)
  claim never panics except ["deep recursion"]
  claim result.subject == Subject { path, architecture, mask }
  claim if is_modeled(machine) { result.is_current(memory_of(machine)) }

  var tracker = Tracker {
    subject: proof_only(Subject { path, architecture, mask }),
    path,
    architecture,
    pieces: pieces_of(mask),
    links: [],
    target: none,
    bytes: List.filled(mask.size, u8(0)),
    missing: :unreadable,
    new_links: [],
    new_bytes: List.filled(mask.size, u8(0)),
    mask: if mask.all(bits => bits == 0xff) { [] } else { mask },
  }

  _ = tracker.reload(machine)
  tracker
}

fn pieces_of(mask: [u8]) -> List<Span> {
  claim is_merged(result) and are_pieces_of(result, mask)

  var pieces = List<Span>()
  for at, bits in mask {
    invariant is_merged(pieces) and are_pieces_of(pieces, mask[..at])

    if bits == 0 { continue }
    if edit pieces.last() is some(piece) and piece.last + 1 == at {
      piece.last = u64(at)
    } else {
      pieces.push(Span { first: u64(at), last: u64(at) })
    }
  }

  pieces
}

pub fn Tracker.value(self) -> Value {
  claim never panics
  claim @subject.shows(result, @reading())

  if @missing is some(reason) { return :missing(reason) }
  decode(@path.type, @bytes, @architecture.byte_order)
}

pub fn Tracker.last_address(self) -> u64 { @architecture.last_address() }

// Adds the spans where a write could change the value or move the path.
pub fn Tracker.add_needs(self, edit needs: List<Span>) {
  claim never panics
  claim every address: u64 {
    covers(needs, address) == (covers(old needs, address) or @needs(address))
  }

  needs.extend(@links)
  target = @target else return
  spec with_links = needs
  for at, piece in @pieces {
    invariant every address: u64 {
      covers(needs, address)
        == (covers(with_links, address)
          or any done in @pieces[..at] { done.has(address - target.first) })
    }

    needs.push(Span { first: target.first + piece.first, last: target.first + piece.last })
  }
}

// The target, if padding splits it into several pieces.
pub fn Tracker.padded_target(self) -> Span? {
  claim if result is some(target) {
    every address: u64 {
      if @target_needs(address) { target.has(address) }
    }
  }

  if @pieces.size > 1 { @target } else { none }
}

// The offsets in the target that a write overlaps, or none if it touched only neighbors and
// padding.
pub inline fn Tracker.part_touched_by(self, written: Span) -> Span? {
  claim (result is not none) == @target_needs_any_of(written)

  target = try @target
  if not target.overlaps(written) { return none }
  part = Span {
    first: max(written.first, target.first) - target.first,
    last: min(written.last, target.last) - target.first,
  }

  prove every piece in @pieces {
    if piece.overlaps(part) {
      @target_needs(u64(target.first + max(piece.first, part.first)))
    }
  }

  if any_overlaps(@pieces, part) { part } else { none }
}

// Catches up with a write. Returns none if it touched nothing that the path depends on.
pub fn Tracker.after_write(edit self, machine: any Machine, written: Span) -> Update? {
  spec after = memory_of(machine)

  claim never panics except ["deep recursion"]
  claim @subject == old @subject
  claim if result is some(update) {
    @is_told_by(update, old self)
  } else {
    @sight() == (old self).sight()
  }

  claim every before: Memory {
    if is_modeled(machine)
        and (old self).is_current(before)
        and (old self).may_be_write(written, before, after) {
      @is_current(after)
    }
  }

  if @links.any(link => link.overlaps(written)) { return @reload(machine) }

  prove every before: Memory {
    if @is_current(before) and @may_be_write(written, before, after) {
      @is_current_outside(written, after)
    }
  } by {
    write_leaves_the_rest(self, written, before, after)
  }

  target = try @target
  part = try @part_touched_by(written)
  if @missing is not none { return @reload(machine) }

  // The rest of the value can't have changed, however large it is.
  change = @load_part(machine, target, Size(part.first), Size(part.last + 1))
  Update { has_moved: false, change }
}

// Follows the path from its start, and reads all of its value.
pub fn Tracker.reload(edit self, machine: any Machine) -> Update {
  claim never panics except ["deep recursion"]
  claim @subject == old @subject and @is_told_by(result, old self)
  claim if is_modeled(machine) { @is_current(memory_of(machine)) }

  @new_links.clear()
  var target: Span? = none
  change = {
    address = @path.route.follow(machine, @architecture, edit @new_links)
    span = place(@architecture, address, @bytes.size)
    target = span
    @load_part(machine, span, 0, @bytes.size)
  } catch reason {
    @lose_value(reason)
  }

  has_moved = target != @target or @new_links != @links
  @target = target
  swap(edit @links, edit @new_links)
  Update { has_moved, change }
}

// Reads the target's bytes in `from..to`, and returns the old and new values if they differ.
// Bits are compared and not numbers, so that a NaN equals itself.
fn Tracker.load_part(
  edit self,
  machine: any Machine,
  target: Span,
  from: Size,
  to: Size,
) -> (Value, Value)? {
  spec memory = memory_of(machine)

  proved require @is_place(target) and from < to <= @bytes.size
  claim never panics
  claim @subject == old @subject and @subject.tells(result, (old self).reading(), @reading())
  claim if is_modeled(machine) {
    if memory.can_read(target.first + from, to - from) {
      @missing is none and every at, byte in @bytes {
        byte
          == if from <= at < to {
            (memory.at(target.first + at) else 0) & @subject.mask[at]
          } else {
            (old @bytes)[at]
          }
      }
    } else {
      @missing == :unreadable
    }
  }

  edit loaded = @new_bytes[from..to]
  if not load_within(machine, @architecture, target.first + u64(from), edit loaded) {
    return @lose_value(:unreadable)
  }

  if not @mask.is_empty() {
    for at, bits in @mask[from..to] { loaded[at] &= bits }
  }

  if @missing is none and loaded == @bytes[from..to] { return none }
  before = @value()
  @bytes[from..to].copy_from(@new_bytes[from..to])
  @missing = none
  (before, @value())
}

// Having no value for a different reason isn't a change.
fn Tracker.lose_value(edit self, reason: Missing) -> (Value, Value)? {
  claim @missing == reason and @subject.tells(result, (old self).reading(), :absent(reason))

  change: (Value, Value)? = if @missing is none { (@value(), :missing(reason)) } else { none }
  @missing = reason
  change
}
