// Sets a machine's watches to cover some bytes.

import ./cover { Limits, Planner, Watch, fewest_watches, is_allowed, is_cover }
import ./machine { Machine, is_modeled, memory_of, watches_of }
import ./spans { Span, is_merged }

pub type Placer {
  planner: Planner,
  // Until this is true, the machine may have any watches, such as those of an earlier watcher.
  pub readonly has_set_watches: Bool = false,
  // This is scratch space, so that moving the watches doesn't allocate.
  new_watches: List<Watch> = [],
}

pub fn Placer.new(limits: Limits) -> Placer { Placer { planner: Planner(limits) } }

pub fn Placer.limits(self) -> Limits { @planner.limits }

// The machine's watches stay as they are until the next call of `place`.
pub fn Placer.set_limits(edit self, limits: Limits) { @planner = Planner(limits) }

// `watches` are those that were last set, and become the new ones. Setting a machine's watches may
// be slow, so after the first time that's only done when they differ.
pub fn Placer.place(
  edit self,
  edit machine: any Machine,
  needs: [Span],
  edit watches: List<Watch>,
) {
  proved require is_merged(needs)
  proved require fewest_watches(needs, @limits().max_size) <= @limits().slots
  claim @limits() == (old self).limits()
  claim is_cover(watches, needs) and is_allowed(watches, @limits())
  claim keeps_machine(old machine, old watches, machine, watches)
  claim @takes_over(old self, machine, watches)

  @planner.plan(needs, edit @new_watches)
  if @has_set_watches and @new_watches == watches { return }
  swap(edit watches, edit @new_watches)
  machine.set_watches(watches)
  @has_set_watches = true
}

// Whether the machine still has the watches that the watcher thinks it has, and the same memory.
pub spec fn keeps_machine<M: Machine>(
  before: M,
  watched: [Watch],
  after: M,
  watches: [Watch],
) -> Bool {
  is_modeled(after) == is_modeled(before)
    and memory_of(after) == memory_of(before)
    and (not is_modeled(before) or watches_of(before) != watched or watches_of(after) == watches)
}

// Whether the watches have been set, and if this was the first time, the machine has just those.
pub spec fn Placer.takes_over(
  self,
  earlier: Placer,
  machine: any Machine,
  watches: [Watch],
) -> Bool {
  @has_set_watches
    and (earlier.has_set_watches or not is_modeled(machine) or watches_of(machine) == watches)
}
