# watchpath
Turns a debugger's requests to watch named fields, such as `current->owner->status`, into the few
aligned address watches that a machine has. It covers the field and each link on the way to it, moves
the watches when a link changes, and reports old and new values. When the watches run out, a path can
be kept up by stepping. It does no input or output itself.

Add it to a project with `stet add PATH/TO/THIS/FOLDER debug/watchpath`.

```stet
import debug/watchpath { Field, Limits, Simulator, Symbols, Watcher }

fn main() {
  var symbols = Symbols()  // 64-bit and little-endian, unless you pass an Architecture.
  symbols.add_record("User", 4, [Field { name: "status", offset: 2, type: :unsigned(1) }])
  symbols.add_record("Job", 8, [Field { name: "owner", offset: 0, type: :pointer(:record("User")) }])
  symbols.add_variable("job", 0x100, :record("Job"))

  limits = Limits { slots: 1, max_size: 8 }
  var machine = Simulator(limits, 0x100, 256), watcher = Watcher(limits)
  _ = watcher.watch(edit machine, symbols, "job.owner->status", may_step: true)

  // The program points job.owner at 0x140, and then sets that user's status.
  for (address, bytes) in [(u64(0x100), [u8(0x40), 1]), (0x142, [7, 0])] {
    has_trapped = machine.write(address, bytes)
    if has_trapped or watcher.needs_stepping() {
      for report in watcher.after_write(edit machine, address, bytes.size) {
        Console.print("{report}")
      }
    }
  }
}
```
```text
job.owner->status changed from <null pointer> to 0
job.owner->status needs stepping: it takes at least 2 watches, and the machine has 1
job.owner->status changed from 0 to 7
```
That's the loop that a debugger runs. On a real machine, ask `needs_stepping` each time before you let
the program go on. If it's true, run one instruction and tell the watcher of each write. Otherwise run
until a trap. A debugger that never passes `may_step` only has to tell of traps.

demo/main.stet is a longer session, in which watches are merged and run out. Build it with
`stet build demo/main.stet -o tmp/demo`, and run `tmp/demo`.

## The watcher
| Call | What it does |
|-|-|
| `watch(edit machine, symbols, path, may_step: false)` | Starts to watch a path, and returns its id. Fails with `BadPath`, `NoRoom` or `TooLarge`. |
| `after_write(edit machine, address, size)` | Call it after each write that traps, and after every write while a path is stepped. It moves the watches and returns reports. If there are none, let the program go on. |
| `refresh(edit machine)` | The same, for when you don't know what was written, or memory was mapped, unmapped or changed without a trap. |
| `resume(edit machine, id, may_step: false)` | Watches a suspended path again, and returns any change that it missed. Fails with `NoRoom` or `UnknownPath`. |
| `unwatch(edit machine, id)` | Forgets a path. |
| `set_aside(edit machine, count)` | Leaves `count` of the machine's watches to you. Fails with `TooMany` or `NoRoom`. |
| `needs_stepping()`, `is_stepped(id)` | Say whether any path is stepped, and whether this one is. Any call above can change that. |
| `value(id)`, `is_active(id)`, `watches`, `aside` | Say how things stand. |

A report is `:changed`, with the values before and after, `:suspended`, when a plain path has moved to
where the watches can't cover it, or a `:notice` about stepping. They come in that order, and each
kind from the oldest path to the newest. A suspended path isn't watched until you resume it. A value
is a number, a pointer, the bytes of a record or an array with zeros for padding, or `:missing`,
because of a null pointer, an index outside its array or unreadable memory. Gaining or losing a value
is a change. Being redirected to an equal value isn't.

**Stepping.** A path is *plain* unless you pass `may_step: true` to `watch`, or to `resume` while it's
suspended. One that may step never gets `NoRoom`, and is never suspended. Plain paths get the watches
first, and the others share what's left, oldest first. One that doesn't fit is *stepped*: it's still
active, but takes no watch until there's room again. When a write or a refresh takes a path off the
watches or puts it back, you get a `Notice`, whose `reason` is a `NoRoom` or none. `watch`, `resume`,
`unwatch` and `set_aside` give no notices.

**Setting watches aside.** If your breakpoints use the same registers, call `set_aside` before you set
one, and again after you clear one. Each call replaces the number, which starts at 0 and which `aside`
reads back. The paths are fitted into the watches that are left before it returns, without reading
memory, so ask `needs_stepping` afterwards. From then on, everything works as on a machine with just
those watches, and **"the machine has M" in a message gives the number left**, as does a `NoRoom`'s
`slots`. Giving watches back doesn't resume a suspended path.

The call fails with `TooMany` if the machine doesn't have that many in all, and with `NoRoom` if the
active plain paths wouldn't fit in what would be left. Then nothing changes, and the register isn't
yours. To make room, `unwatch` a plain path, and watch it again with `may_step` if you still want it.

**A new watcher** can take over a machine that an earlier one used. Its first `watch` or `set_aside`
that succeeds replaces the machine's watches, even with none. Don't use the earlier one after that.

**Paths** are written as in C, with `.`, `->`, `*`, parentheses and `[]`. A dot also looks through a
pointer. An index is a number or another path, as in `jobs[running].owner`, which is then watched too.
Unlike in C, an array doesn't stand for a pointer, so write `jobs[0]` and not `*jobs`.

**Types** are integers, bit fields, floats, pointers, arrays, flexible arrays, and records, whose
fields may overlap as in a union (src/types.stet). Variables stay at one address.

**Programs with different pointer sizes** can share a watcher. A write that runs past the last address
may have wrapped around, so it makes the watcher read every target again. While you have paths of
several sizes, active or suspended, the lowest last address counts for all of them. So with one 32-bit
path, each write above 4 GiB costs a `refresh`, until you `unwatch` that path.

**A target** can have up to 64 MiB, padding included, since the watcher keeps copies of it. To change
that, write `Watcher(limits, max_target_size: 1 << 30)`.

**Your own machine** needs the two methods of the trait `Machine`, `load` and `set_watches`
(src/machine.stet). `Limits` says how many watches it has, and their smallest and largest sizes. Sizes
are powers of two, and a watch's address is a multiple of its size. Of all the ways to cover the
paths, the watcher takes one that watches the fewest bytes. The trait's third member, `as_model`, is
for this package's proofs, and you can leave it out.

## Speed
These are from bench/main.stet, on one core, and include the simulated write.

| A write to | 2 paths on 4 watches | 32 on 16 | 2,000 on 16 | 3 that may step, on 4 | 2,000 that may step, on 16 |
|-|-:|-:|-:|-:|-:|
| a neighbor | 8 ns | 11 ns | 20 ns | 9 ns | 21 ns |
| a watched field | 40 ns | 80 ns | 4 µs | 45 ns | 4 µs |
| a pointer along a path | 180 ns | 2.5 µs | 160 µs | 350 ns | 250 µs |

`set_aside` takes about as long as a write to a pointer along a path, or less. A write that suspends
paths takes up to about twice as long as one where they fit. With 2,000 paths behind one pointer and an
8 MiB padded array on the watches, that's about 20 ms, whether it suspends one or nearly all.

A path holds twice its target's size in memory, and a report copies both values. Padding adds to that,
the more so the finer it is and the more watches there are. The figures below are peaks, over watching
an array, moving it and reporting a change. An 8 MiB array of padded 8-byte records takes about 80 MiB on
16 watches, and 500 MiB on 32. With 2-byte records, it's 230 MiB and 1 GiB. While the first of those is
on 16 watches, a report takes 1 ms, and a move of any path 10 to 20 ms.

A stepped path's padding adds nothing to the moves of other paths, which take about 200 ns beside that
array. It still costs memory, and time when the path itself moves. A stepped 64 MiB array of padded
8-byte records takes about 400 MiB, and 35 ms to move. With 2-byte records, it's 1.2 GiB and 0.1 s, or
2.2 GiB and 0.3 s if a watch can only be one byte. Without padding, it's 200 MiB and 6 ms.

## What's proved and what's tested
**Proved,** for every path, memory and set of limits:
- **Every change is reported, once,** with the right old and new values, even if it came from a
  pointer or an index, and however often the path goes on and off the watches. The watcher only
  has to hear of the writes that trap, unless it needs stepping. `refresh` does the same after any
  change at all, and `resume` returns the change that a path missed.
- **Nothing else is reported as a change.** A write to a neighbor or to padding, or one that leaves a
  value as it was, gives none.
- **An active path is always covered or stepped.** If one is suspended, you're told in that same call.
- **A path is only turned away when it has to be.** A plain path is refused or suspended for lack of
  room only if no choice of watches would cover it along with the active plain paths. The exception is
  that `watch` also refuses one whose target has more data than all the watches could cover, even
  behind a null pointer. Only a plain path that has moved is suspended. A path that may step is never
  turned away for lack of room, and never costs a plain one its watches. `watch` refuses any target
  that's over the size limit, and gives `TooLarge` for no other.
- **No path is stepped needlessly.** A path is stepped only if it may step, and no choice of watches
  would cover it along with the plain and older paths that are on the watches. `needs_stepping` is true
  just when some path is stepped. A write or a refresh gives one notice for each path that it takes off
  the watches or puts back. The notice says which happened, and there are no others.
- **The watcher never sets more watches than you've left it,** and when `set_aside` succeeds, the
  machine has no more than that. Only that call changes the number, and the rules above are about the
  watches that are left. It keeps every path's id, age and value, and neither suspends nor resumes one.
  It fails only if the machine hasn't that many watches, or no choice of those left would cover the
  active plain paths.
- **A new watcher replaces whatever watches the machine has,** the first time that `watch` or
  `set_aside` succeeds.
- **A `watch`, `resume` or `set_aside` that fails changes nothing.**
- **The watches suit the machine** in number, size and alignment. No load is empty or runs past the
  last address.
- **Nothing in memory makes it panic.** That covers all of `after_write`, `refresh`, `resume`,
  `unwatch`, `set_aside` and `value`, and the parts of `watch` that follow the path and plan the
  watches.
- **Integers, bit fields, floats and pointers are decoded rightly** in both byte orders.

proved.stet puts these together for a session. What a path's value is, and what the user should be
told, are said plainly in src/trail.stet, src/sight.stet and src/watcher_terms.stet.

**Where the proofs stop:**
- They start from a parsed path and the bits of its target that aren't padding. Parsing the path,
  which finds its fields' offsets and its arrays' bounds, is only tested. So are working out those
  bits and counting a target's size and data.
- They take it that the machine loads what's in memory, keeps the watches that it's given, and traps
  on a write that overlaps one. That's proved of `Simulator`, and nothing checks it of yours. The
  machine also has to have the `Limits` that the watcher was given, or `Simulator` panics.
- They take it that once a watcher has set the machine's watches, nothing else does while it's in use.
- They take it that you call `after_write` after each trap, and after every write while a path is
  stepped, before the next write is made. After memory is mapped, unmapped or changed in any other way,
  they take it that you call `refresh`. If a write maps in just the bytes that it stores, and none of
  them is a target's padding, `after_write` is enough.
- The rules on what the machine is asked are proved of the two functions that call it, `load_within`
  and `Placer.place`. Only the tests would catch a bad call that was added elsewhere.
- Running out of memory or stack isn't covered.

**Checked on every call** of `watch`: that the target has some data, and a size that suits its type.

**Only tested:** That the watches take the fewest bytes and none for a stepped path, that the older of
two moved plain paths gets room first, the numbers in a `NoRoom` or a notice, that a write to nothing
that a path depends on reads no memory, that `set_aside` reads none, that the watches are only set again when
they differ, and how reports print. tests/stalls.tests counts the work of moves beside a stepped array,
and of writes that suspend paths.
tests/model.tests runs random writes, mappings and refreshes beside a plain model that works out every
path after every step and tries every cover, with and without stepping and watches set aside, and with
16-, 32- and 64-bit pointers in both byte orders. Its machine may start with watches set, and fails the
test if it's asked for anything that `Machine` rules out.

A program that imports this package proves some of the claims again for its own machine, which takes
about half a minute the first time.
