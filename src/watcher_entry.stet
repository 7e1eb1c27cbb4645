// What a watcher keeps for each path.

part of watcher

// Only a plain path is ever `moved`, and only during a call, until it's been found room or
// suspended.
type State = active | moved | suspended

// A path that may step is offered room whenever any path moves, so it keeps the regions that its
// bytes lie in until it moves itself. The box keeps entries small, and so quick to go through.
type Kind = plain | may_step(Box<Regions>)

type Entry { id: PathId, text: Text, tracker: Tracker, state: State, kind: Kind }

fn Entry.may_step(self) -> Bool { @kind is :may_step(_) }

fn Entry.is_active_plain(self) -> Bool { @state == :active and not @may_step() }

fn gather(entries: [Entry], edit needs: List<Span>, is_wanted: fn(Entry) -> Bool) {
  claim is_merged(needs)
  claim every address: u64 {
    covers(needs, address)
      == any entry in entries { is_wanted(entry) and entry.tracker.needs(address) }
  }

  needs.clear()
  for entry in entries {
    if is_wanted(entry) { entry.tracker.add_needs(edit needs) }
  }

  merge(edit needs)
}

// The kind of a path that may step, for where it is now.
fn stepping_kind(tracker: Tracker, max_size: WatchSize) -> Kind {
  :may_step(Box.of(regions_of(tracker, max_size)))
}

fn regions_of(tracker: Tracker, max_size: WatchSize) -> Regions {
  claim never panics
  claim are_regions_of(result, tracker, max_size)

  var needs = List<Span>()
  tracker.add_needs(edit needs)
  Regions.of(needs, max_size)
}
