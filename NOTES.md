# Notes

## Open questions
- **Which path gives way when a pointer moves and the watches run out?** SPEC.md says only that the
  user is told at once. Here a path that didn't move never gives way, and among those that moved, the
  older request comes first. A path that doesn't fit is suspended until the debugger resumes it.
- **What are "needless traps"?** Nothing says how often a byte is written, so each counts the same:
  the watches cover as few bytes as they can.
- **How large may a target be?** SPEC.md sets no limit, but a watcher keeps copies of each target, and
  running out of memory ends the debugger. Here one of more than 64 MiB is refused, unless the
  debugger passes a larger `max_target_size`.
- **Should padding that can't be read hide a record?** Here it does. The record is `<unreadable>`, and
  changes to its fields aren't reported until all of it can be read. Reading only the fields would
  report them, at the cost of a load for each run of data.
- **Should addresses wrap around?** Here a place that lies below 0 or past the last address is
  `<unreadable>`. A 32-bit program that uses `p[i]` with an unsigned `i` of 0xffffffff really reaches
  `p[-1]`, which isn't watched.
- **Should a path be refused if it will need too many watches once its pointers are set?** Here it's
  accepted while it fits, unless its target alone has too much data, and is suspended when it doesn't.

## Rules that must always hold
1. I never miss a change. If an active path's value changes, even because a pointer was redirected,
   that write traps, and I'm told the old and the new value, once.
2. I'm never stopped for nothing. A write to a neighboring field or to padding, or one that leaves
   the value as it was, gives no report.
3. I'm never left believing that a path is watched when it isn't. A path that the watches can't cover
   is refused or suspended in that same call, and only if no choice of watches would cover it, or its
   target is over the size limit.
4. The machine is never asked for more watches than it has, or for one that's misaligned or of a
   size that it lacks.
5. No other choice of watches would cover my paths with fewer needless bytes.
6. Nothing that the debugged program leaves in memory, such as a null or wild pointer or a bad index,
   crashes the debugger.

## Other rules
- A path whose target has more data than all the watches together could cover is refused, even while a
  null pointer leaves it with no target.
- A path that has no value before a write and none after it hasn't changed, even if the reason has.
- Floats are compared by their bits: the same NaN is no change, and 0 to -0 is one. So is one NaN to
  another, though both print as NaN.
- A place that can't be read is still watched, in case a write is what maps it in. Its padding and
  its neighbors aren't, so if a write to just those makes it readable, that takes a `refresh` to find.
- A record or an array is read whole, so it's unreadable if any of its bytes are, even padding.
- The machine's watches are set only when they differ from the ones that it has.
- A negative index is outside any array, even a flexible one. Only a pointer can have one.
- Items with no size, such as the rows of a pointer to a flexible array, can only have the index 0.
- A decimal index can't begin with 0, since C would read it as octal.
- `*`, parentheses and brackets can be nested about 250 deep.
