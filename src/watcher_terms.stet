// The terms that a watcher's claims use.

part of watcher

// Whether an active path depends on an address.
spec fn is_needed(entries: [Entry], address: u64) -> Bool {
  any entry in entries { entry.state == :active and entry.tracker.needs(address) }
}

spec fn are_needs_of(needs: [Span], entries: [Entry]) -> Bool {
  every address: u64 { covers(needs, address) == is_needed(entries, address) }
}

spec fn is_in_order(entries: [Entry]) -> Bool {
  every j in 0..entries.size {
    every i in 0..j { entries[i].id < entries[j].id }
  }
}

// Whether the machine still has the watches that the watcher thinks it has, and the same memory.
spec fn keeps_machine<M: Machine>(before: M, watched: [Watch], after: M, watches: [Watch]) -> Bool {
  is_modeled(after) == is_modeled(before)
    and memory_of(after) == memory_of(before)
    and (not is_modeled(before) or watches_of(before) != watched or watches_of(after) == watches)
}

// Whether no watches that the machine can take would cover a path along with `needs`.
spec fn has_no_room(needs: [Span], subject: Subject, sight: Sight, limits: Limits) -> Bool {
  every watches: List<Watch> {
    not (is_allowed(watches, limits) and is_cover(watches, needs) and every address: u64 {
      if subject.needs(sight, address) { is_watched(watches, address) }
    })
  }
}

// Whether this is the same request as an earlier entry. Only an active one is followed again, and
// it's marked as moved unless it's where it was.
spec fn Entry.is_update_of(self, earlier: Entry) -> Bool {
  if earlier.state != :active { return self == earlier }
  (now, was) = (@tracker.sight(), earlier.tracker.sight())
  @id == earlier.id
    and @text == earlier.text
    and @tracker.subject == earlier.tracker.subject
    and @state
      == if now.links == was.links and now.target == was.target { State.active } else { :moved }
}

// Whether this is an earlier entry, made active or suspended if it had moved.
spec fn Entry.is_settled_from(self, earlier: Entry) -> Bool {
  @id == earlier.id
    and @text == earlier.text
    and @tracker == earlier.tracker
    and if earlier.state == :moved { @state != :moved } else { @state == earlier.state }
}
