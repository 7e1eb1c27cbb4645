// A watcher's paths, and how they're covered: by the machine's watches, or by stepping.

part of watcher

// A call changes the entries and `plain_needs`, and then has `update` bring the rest into line. The
// claims of Watcher don't hold in between, so `update` can't be one of its methods.
type Coverage {
  // In order of their ids.
  entries: List<Entry> = [],
  // The bytes that the active plain paths depend on. Only these decide whether a plain path fits.
  plain_needs: List<Span> = [],
  // Finds the bytes that the paths which may step depend on.
  filter: Filter = Filter {},
  stepped: Set<PathId> = Set(),
  placer: Placer,
}

// The limits of a machine with just the watches that aren't set aside.
fn Coverage.limits(self) -> Limits { @placer.limits() }

// Returns `plain_needs` with those of one more path, if the machine can cover them all.
fn Coverage.plain_needs_with(self, tracker: Tracker) -> List<Span> fails NoRoom {
  claim never panics
  claim if succeeds {
    is_merged(result)
      and fewest_watches(result, @limits().max_size) <= @limits().slots
      and every address: u64 {
        covers(result, address) == (covers(@plain_needs, address) or tracker.needs(address))
      }
  }

  claim if fails {
    has_no_room(@plain_needs, tracker.subject, tracker.sight(), @limits())
  }

  var all = copy @plain_needs
  tracker.add_needs(edit all)
  merge(edit all)
  check_spans(all, @limits())
  all
}

// Works out afresh which paths are stepped, and moves the watches to cover the others. Returns a
// notice for each path that has gone on or off the watches. The list of watches is passed in
// because it's a public field of Watcher.
fn Coverage.update(
  edit self,
  edit machine: any Machine,
  edit watches: List<Watch>,
) -> List<Report> {
  proved require are_in_id_order(@entries) and are_active_if_may_step(@entries)
  proved require have_regions(@entries, @limits().max_size)
  proved require is_merged(@plain_needs) and are_plain_needs_of(@plain_needs, @entries)
  proved require fewest_watches(@plain_needs, @limits().max_size) <= @limits().slots
  proved require every entry in @entries { entry.may_step() or not @stepped.has(entry.id) }
  claim @limits() == (old self).limits()
  claim is_cover(watches, @plain_needs) and is_allowed(watches, @limits())
  claim @is_right_for(watches)
  claim keeps_machine(old machine, old watches, machine, watches)
  claim @placer.takes_over(old @placer, machine, watches)
  claim are_notices(result) and gives_notices(result, @entries, old @stepped, @stepped)

  // A debugger that never allows stepping doesn't pay for gathering its needs again.
  if not @entries.any(entry => entry.may_step()) {
    @filter = Filter {}
    @stepped.clear()
    @placer.place(edit machine, @plain_needs, edit watches)
    return []
  }

  var notices = List<Report>()
  @stepped = choose_stepped(@entries, @plain_needs, @limits(), @stepped, edit notices)
  @filter.fill(@entries)

  var needs = List<Span>()
  gather(@entries, edit needs, entry => entry.state == :active and not @stepped.has(entry.id))
  @placer.place(edit machine, needs, edit watches)
  notices
}
