// Keeps up with one path: where it leads, which bytes it depends on, and its value.

import ./machine { Machine }
import ./path { Path }
import ./route { Missing, place }
import ./spans { Span, any_overlaps, is_merged }
import ./types { Architecture }
import ./value { Value, decode }

pub type Tracker {
  path: Path,
  architecture: Architecture,
  // The bits of the target that aren't padding. It's empty if there's no padding.
  mask: List<u8>,
  // The runs of bytes that have any such bit, as offsets into the target.
  pieces: List<Span>,
  // The places that were read on the way to the target.
  links: List<Span>,
  // It's kept even if it can't be read, in case a write is what maps it in.
  target: Span?,
  // The target's masked bytes, which mean nothing while the value is missing.
  bytes: List<u8>,
  missing: Missing?,
  // These are scratch space, so that an update doesn't allocate.
  new_links: List<Span>,
  new_bytes: List<u8>,
}
  claim is_merged(@pieces)

pub data Update { has_moved: Bool, change: (Value, Value)? }

pub fn Tracker.new(
  machine: any Machine,
  architecture: Architecture,
  take path: Path,
  take mask: List<u8>,
) -> Tracker {
  var tracker = Tracker {
    path,
    architecture,
    pieces: pieces_of(mask),
    links: [],
    target: none,
    bytes: List.filled(mask.size, u8(0)),
    missing: :unreadable,
    new_links: [],
    new_bytes: List.filled(mask.size, u8(0)),
    mask: if mask.all(bits => bits == 0xff) { [] } else { mask },
  }

  _ = tracker.reload(machine)
  tracker
}

fn pieces_of(mask: [u8]) -> List<Span> {
  claim is_merged(result)

  var pieces = List<Span>()
  for at, bits in mask {
    invariant is_merged(pieces) and every piece in pieces { piece.last < at }

    if bits == 0 { continue }
    if edit pieces.last() is some(piece) and piece.last + 1 == at {
      piece.last = u64(at)
    } else {
      pieces.push(Span { first: u64(at), last: u64(at) })
    }
  }

  pieces
}

pub fn Tracker.value(self) -> Value {
  if @missing is some(reason) { return :missing(reason) }
  decode(@path.type, @bytes, @architecture.byte_order)
}

// Adds the spans where a write could change the value or move the path.
pub fn Tracker.add_needs(self, edit needs: List<Span>) {
  needs.extend(@links)
  target = @target else return
  for piece in @pieces {
    needs.push(Span { first: target.first + piece.first, last: target.first + piece.last })
  }
}

// Catches up with a write. Returns none if it touched nothing that the path depends on.
pub fn Tracker.after_write(edit self, machine: any Machine, written: Span) -> Update? {
  if @links.any(link => link.overlaps(written)) { return @reload(machine) }

  target = try @target
  if not target.overlaps(written) { return none }
  part = Span {
    first: max(written.first, target.first) - target.first,
    last: min(written.last, target.last) - target.first,
  }

  if not any_overlaps(@pieces, part) { return none }
  if @missing is not none { return @reload(machine) }

  // The rest of the value can't have changed, however large it is.
  change = @load_part(machine, target, Size(part.first), Size(part.last + 1))
  Update { has_moved: false, change }
}

// Follows the path from its start, and reads all of its value.
pub fn Tracker.reload(edit self, machine: any Machine) -> Update {
  @new_links.clear()
  var target: Span? = none
  change = {
    address = @path.route.follow(machine, @architecture, edit @new_links)
    span = place(@architecture, address, @bytes.size)
    target = span
    @load_part(machine, span, 0, @bytes.size)
  } catch reason {
    @lose_value(reason)
  }

  has_moved = target != @target or @new_links != @links
  @target = target
  swap(edit @links, edit @new_links)
  Update { has_moved, change }
}

// Reads the target's bytes in `from..to`, and returns the old and new values if they differ.
// Bits are compared and not numbers, so that a NaN equals itself.
fn Tracker.load_part(
  edit self,
  machine: any Machine,
  target: Span,
  from: Size,
  to: Size,
) -> (Value, Value)? {
  edit loaded = @new_bytes[from..to]
  if not machine.load(target.first + u64(from), edit loaded) { return @lose_value(:unreadable) }
  if not @mask.is_empty() {
    for at, bits in @mask[from..to] { loaded[at] &= bits }
  }

  if @missing is none and loaded == @bytes[from..to] { return none }
  before = @value()
  @bytes[from..to].copy_from(@new_bytes[from..to])
  @missing = none
  (before, @value())
}

// Having no value for a different reason isn't a change.
fn Tracker.lose_value(edit self, reason: Missing) -> (Value, Value)? {
  change: (Value, Value)? = if @missing is none { (@value(), :missing(reason)) } else { none }
  @missing = reason
  change
}
