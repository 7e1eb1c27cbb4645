# Notes

## Rules that must always hold
A request can say that its path *may step*. Any other path is *plain*. These rules take it that I tell
the watcher of each trap, and of every write while any path is stepped. If I've *set aside* some of the
machine's watches, "the watches" are those that are left.

1. I never miss a change. If an active path's value changes, even because a pointer was redirected,
   I'm told the old and the new value, once. That write traps unless the path is stepped, and it
   doesn't matter how often the path has gone on and off the watches.
2. I'm never stopped for nothing. A write to a neighboring field or to padding, or one that leaves
   the value as it was, isn't reported as a change.
3. I'm never left believing that a path is watched when it isn't. A path that the watches can't cover
   is refused, suspended or stepped in that same call. It's refused or suspended only if it's plain
   and no choice of watches would cover it, or if its target is over the size limit.
4. The machine is never asked for more watches than it has, or for one that's misaligned or of a
   size that it lacks.
5. No other choice of watches would cover my active paths that aren't stepped with fewer needless
   bytes. Each byte counts the same, however often it's written.
6. Nothing that the debugged program leaves in memory, such as a null or wild pointer or a bad index,
   crashes the debugger.
7. I'm never asked to step needlessly. A path is stepped only if no choice of watches would cover it
   along with the plain and older paths that are on the watches.
8. A path that may step never costs a plain path its watches. Plain paths are accepted, refused,
   suspended and resumed just as if it weren't there, with the same numbers in their messages.
9. The watcher never sets more watches than I've left it. When setting watches aside succeeds, the
   machine has no more set than are left, whatever it had before this watcher.
10. If I set none aside, I get the same answers as if that weren't possible, as fast, and need no code
    for it.
11. A write that touches nothing that my paths depend on reads no memory, whatever I've watched and
    forgotten, unless it runs past the last address.

## Other rules
### Finding room
- When plain paths move and the watches run out, a plain path that didn't move never gives way. Among
  those that moved, the older request comes first, and one that doesn't fit is suspended until the
  debugger resumes it.
- A plain path is accepted while it fits, even if it will need too many watches once its pointers are
  set. But one whose target has more data than all the watches together could cover is refused, even
  while a null pointer leaves it with no target.
- A target of more than 64 MiB is refused, even if its path may step, unless the debugger passes a
  larger `max_target_size`.
- At the end of every call, the paths that may step share the room that's left, oldest first. So one
  gives way even if it didn't move, and comes back by itself. A stepped path takes no watch, even for
  its links.
- A path that's resumed so that it may step keeps its id and its age. Resuming an active path changes
  nothing, so an active plain path stays plain.
- Only a write or a refresh gives a notice that a path needs stepping, or no longer does. The number in
  one is the fewest watches for that path along with the plain and older paths that are on the watches.
- A write that touches nothing that any path depends on is as quick while a path is stepped.
- A write that runs past the last address may have wrapped around, so it counts as touching everything.
- While a path stays stepped and doesn't move, its padding doesn't slow the moves of other paths,
  whether it's too large for the watches or only crowded out.
- A write that suspends paths takes at most a few times as long as one where everything fits, however
  many it suspends.
- The first `watch` or `set_aside` that succeeds replaces whatever watches the machine has, even with
  none. After that, they're set only when they differ from the ones that this watcher last set.

### Setting watches aside
- If the active plain paths wouldn't fit in the watches that would be left, it's refused and changes
  nothing. The `NoRoom` gives the fewest watches that they take together, and the number that would
  have been left.
- Only the bytes that a plain path depends on now have to fit. So one with a null pointer stays active,
  and can be resumed, even if its target has more data than the watches that are left could cover. It's
  suspended when it gets that target.

### Paths and values
- Addresses don't wrap around. A place that lies below 0 or past the last address is `<unreadable>`, so
  on a 32-bit machine `p[0xffffffff]` isn't `p[-1]`.
- A path that has no value before a write and none after it hasn't changed, even if the reason has.
- Floats are compared by their bits: the same NaN is no change, and 0 to -0 is one. So is one NaN to
  another, though both print as NaN.
- A place that can't be read is still watched, in case a write is what maps it in. Its padding and
  its neighbors aren't, so if a write to just those makes it readable, that takes a `refresh` to find,
  even for a stepped path.
- A record or an array is read whole, so it's unreadable if any of its bytes are, even padding. Changes
  to its fields aren't reported until all of it can be read.
- A negative index is outside any array, even a flexible one. Only a pointer can have one.
- Items with no size, such as the rows of a pointer to a flexible array, can only have the index 0.
- A decimal index can't begin with 0, since C would read it as octal.
- `*`, parentheses and brackets can be nested about 250 deep.
