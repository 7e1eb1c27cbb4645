# Notes

## Rules that must always hold
A request can say that its path *may step*. Any other path is *plain*. These rules take it that I tell
the watcher of each trap, and of every write while any path is stepped. If I've *set aside* some of the
machine's watches, "the watches" are those that are left.

1. I never miss a change. If an active path's value changes, even because a pointer was redirected,
   I'm told the old and the new value, once. That write traps unless the path is stepped, and it
   doesn't matter how often the path has gone on and off the watches.
2. I'm never stopped for nothing. A write to a neighboring field or to padding, or one that leaves
   the value as it was, isn't reported as a change.
3. I'm never left believing that a path is watched when it isn't. A path that the watches can't cover
   is refused, suspended or stepped in that same call.
4. I'm never turned away or asked to step needlessly. A path is refused or suspended only if it's plain
   and no choice of watches would cover it, or if its target is over the size limit. It's stepped only
   if no choice would cover it along with the plain and older paths that are on the watches.
5. A path that may step never costs a plain path its watches. Plain paths are accepted, refused,
   suspended and resumed just as if it weren't there, with the same numbers in their messages.
6. The machine is never asked for more watches than I've left to the watcher, or for one that's
   misaligned or of a size that it lacks. When setting watches aside succeeds, it has no more set than
   are left, whatever it had before this watcher.
7. No other choice of watches would cover my active paths that aren't stepped with fewer needless
   bytes. Each byte counts the same, however often it's written.
8. Nothing that the debugged program leaves in memory, such as a null or wild pointer or a bad index,
   crashes the debugger.
9. A write that touches nothing that my paths depend on reads no memory, whatever I've watched and
   forgotten, unless it runs past the last address.

## Other rules
These are the ones that neither SPEC.md nor README.md gives.

### Finding room
- A plain path is accepted while it fits, even if it will need too many watches once its pointers are
  set.
- A path that may step can lose its room even if it didn't move, since the room is shared out again at
  the end of every call.
- A path that's resumed so that it may step keeps its id and its age. Resuming an active path changes
  nothing, so an active plain path stays plain.
- The number in a notice is the fewest watches for that path along with the plain and older paths that
  are on the watches.
- A write that touches nothing that any path depends on is as quick while a path is stepped.

### Setting watches aside
- When it's refused with `NoRoom`, that gives the fewest watches that the active plain paths take
  together, and the number that would have been left.
- Only the bytes that a plain path depends on now have to fit. So one with a null pointer stays active,
  and can be resumed, even if its target has more data than the watches that are left could cover. It's
  suspended when it gets that target.

### Paths and values
- Addresses don't wrap around. A place that lies below 0 or past the last address is `<unreadable>`, so
  on a 32-bit machine `p[0xffffffff]` isn't `p[-1]`.
- A path that has no value before a write and none after it hasn't changed, even if the reason has.
- Floats are compared by their bits: the same NaN is no change, and 0 to -0 is one. So is one NaN to
  another, though both print as NaN.
- A place that can't be read is still watched, in case a write is what maps it in. Its padding and
  its neighbors aren't, so if a write to just those makes it readable, that takes a `refresh` to find,
  even for a stepped path.
- A record or an array is read whole, so it's unreadable if any of its bytes are, even padding. Changes
  to its fields aren't reported until all of it can be read.
- A negative index is outside any array, even a flexible one. Only a pointer can have one.
- Items with no size, such as the rows of a pointer to a flexible array, can only have the index 0.
- A decimal index can't begin with 0, since C would read it as octal.
- `*`, parentheses and brackets can be nested about 250 deep.
