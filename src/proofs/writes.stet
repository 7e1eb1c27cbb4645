// Why a tracker needn't look at more than a write touched.

part of tracker

// What's still right in a tracker, after a write that touched none of its links.
spec fn Tracker.is_current_outside(self, written: Span, memory: Memory) -> Bool {
  sight = @subject.sight_in(memory)
  target = @target else return @is_current(memory)
  sight.links == @links
    and sight.target == @target
    and (@is_current(memory) or any piece in @pieces {
      target.first + piece.first <= written.last and written.first <= target.first + piece.last
    })
    and (@missing is not none or every at, byte in @bytes {
      written.has(target.first + at)
        or (memory.at(target.first + at) is some(stored) and byte == stored & @subject.mask[at])
    })
}

proof fn write_leaves_the_rest(tracker: Tracker, written: Span, before: Memory, after: Memory) {
  require tracker.is_current(before) and tracker.may_be_write(written, before, after)
  require every link in tracker.links { not link.overlaps(written) }
  claim tracker.is_current_outside(written, after)

  stays_put(tracker.subject, before, after, written.first, written.last + 1)
  if tracker.target is some(target) and not any piece in tracker.pieces {
    target.first + piece.first <= written.last and written.first <= target.first + piece.last
  } {
    // A target has some data, so this isn't the write of every address.
    prove tracker.pieces[0].last < target.size()

    // It touched only neighbors and padding.
    only_needs_matter(tracker.subject, before, after, written.first, written.last + 1)
  }
}
