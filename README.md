# watchpath
This is a Stet package for people who write debuggers. It lets a debugger stop when a named field
changes, such as `current->owner->status`, on a machine that can only watch a few aligned ranges of
addresses. Each of those ranges is called a *watch*.

You give the package a *path* to a field. It watches that field, which is the path's *target*, and each
pointer or index on the way to it, which are its *links*. When a link changes, it moves the watches.
When the value changes, it reports the old and the new one, and it ignores writes to neighboring fields
and to padding. If the watches can't cover a path, it tells you at once. It does no input or output
itself, and it comes with a simulated machine to try it on.

## A first session
Make a project, and add this package to it:
```sh
stet new hello tool empty
cd hello
stet add PATH/TO/THIS/FOLDER debug/watchpath
```
Replace src/main.stet with this program:
```stet
import debug/watchpath { Field, Limits, Simulator, Symbols, Watcher }

fn main() {
  // Describe the program that's being debugged. By default, it's 64-bit and little-endian.
  var symbols = Symbols()
  symbols.add_record("User", 4, [Field { name: "status", offset: 2, type: :unsigned(1) }])
  symbols.add_record("Job", 8, [
    Field { name: "owner", offset: 0, type: :pointer(:record("User")) },
  ])
  symbols.add_variable("job", 0x100, :record("Job"))

  // The machine has four watches of up to 8 bytes, and 256 bytes of zeros at 0x100.
  limits = Limits { slots: 4, max_size: 8 }
  var machine = Simulator(limits, 0x100, 256), watcher = Watcher(limits)
  _ = watcher.watch(edit machine, symbols, "job.owner->status")

  writes: List<(u64, List<u8>)> = [
    (0x100, [0x40, 1]),  // The program points job.owner at a user at 0x140.
    (0x142, [7]),        // It sets that user's status.
    (0x143, [9]),        // It writes to the padding after the status, which isn't reported.
    (0x100, [0x80, 1]),  // It points job.owner at another user, whose status is 0.
  ]

  for (address, bytes) in writes {
    has_trapped = machine.write(address, bytes)
    if has_trapped or watcher.needs_stepping() {
      for report in watcher.after_write(edit machine, address, bytes.size) {
        Console.print("{report}")
      }
    }
  }
}
```
Then `stet run src/main.stet` prints:
```text
job.owner->status changed from <null pointer> to 0
job.owner->status changed from 0 to 7
job.owner->status changed from 7 to 0
```
That loop is the one that a debugger runs. It tells the watcher of each write that traps, and shows the
reports. If there are none, it lets the program go on. `needs_stepping` is only ever true if you allow
[stepping](#when-the-watches-run-out).

demo/main.stet is a longer session, in which watches are merged and run out. To see it, run
`stet run demo/main.stet` in this folder.

## Using a watcher
| Call | What it does |
|-|-|
| `watch(edit machine, symbols, path, may_step: false)` | It starts to watch a path, and returns its id. It can fail with `BadPath`, `NoRoom` or `TooLarge`. |
| `after_write(edit machine, address, size)` | It moves the watches and returns reports. Call it after each write that traps, and after every write while a path is stepped. |
| `refresh(edit machine)` | It does the same when you don't know what was written, or when memory was mapped, unmapped or changed without a trap. |
| `unwatch(edit machine, id)` | It forgets a path. |
| `resume(edit machine, id, may_step: false)` | It watches a suspended path again, and returns any change that it missed. It can fail with `NoRoom` or `UnknownPath`. |
| `set_aside(edit machine, count)` | It leaves `count` of the machine's watches to you. It can fail with `TooMany` or `NoRoom`. |
| `needs_stepping()`, `is_stepped(id)` | They say whether any path is stepped, and whether this one is. Any call above can change that. |
| `value(id)`, `is_active(id)` | They give a path's value, and say whether its changes are being reported. |
| `watches`, `aside` | These fields have the watches that were last set, and the number that are set aside. |

**Paths** are written as in C, with `.`, `->`, `*`, parentheses and `[]`. A dot also looks through a
pointer. An index is a number or another path, as in `jobs[running].owner`, which is then watched too.
Unlike in C, an array doesn't stand for a pointer, so write `jobs[0]` and not `*jobs`.

**Types** are integers, bit fields, floats, pointers, arrays, flexible arrays, and records, whose
fields may overlap as in a union (src/types.stet). Variables stay at one address. For another pointer
size or byte order, pass an `Architecture` to `Symbols`.

**A report** is `:changed`, with the values before and after, or `:suspended`, when the watches can no
longer cover a path, or a `:notice` about stepping. They come in that order, and each kind goes from
the oldest path to the newest.

**A value** is a number, a pointer, or the bytes of a record or an array with zeros for padding. It's
`:missing` if there's a null pointer, an index outside its array or unreadable memory on the way.
Gaining or losing a value is a change. Being redirected to an equal value isn't.

**Your own machine** needs the two methods of the trait `Machine`, `load` and `set_watches`
(src/machine.stet). `Limits` says how many watches it has, and their smallest and largest sizes. Sizes
are powers of two, and a watch's address is a multiple of its size. Of all the ways to cover the
paths, the watcher takes one that watches the fewest bytes. The trait's third member, `as_model`, is
for this package's proofs, and you can leave it out.

### When the watches run out
A path is *plain* unless you say that it may step. `watch` refuses a plain path with `NoRoom` if it
doesn't fit. It also refuses one whose target has more data than all the watches could cover, even
while a null pointer leaves it with no target.

If a plain path moves to where it doesn't fit, it's *suspended*, and isn't watched until you resume it.
A plain path that didn't move never gives way. Among those that moved, the older one gets room first.

A path *may step* if you pass `may_step: true` to `watch`, or to `resume` while it's suspended. It then
never gets `NoRoom`, and is never suspended. Plain paths get the watches first, and the others share
what's left, oldest first. One that doesn't fit is *stepped*. It's still active, but it takes no watch,
even for its links, until there's room again and it comes back by itself.

On a real machine, ask `needs_stepping` each time before you let the program go on. If it's true, run
one instruction and tell the watcher of each write. Otherwise run until a trap.

When a write or a refresh takes a path off the watches or puts it back, you get a `Notice`, whose
`reason` is a `NoRoom` or none. `watch`, `resume`, `unwatch` and `set_aside` give no notices.

## Limits
- **A watched record leaves out its flexible array,** as C's `sizeof` does. The array's items can be
  watched one by one, as in `message.text[0]`.
- **A target can have up to 64 MiB,** padding included, since the watcher keeps copies of it. A larger
  one is refused even if its path may step. To change the limit, write
  `Watcher(limits, max_target_size: 1 << 30)`.
- **That size limit doesn't bound memory,** and running out ends the debugger. A 64 MiB array of padded
  2-byte records peaked at 7.4 GiB on 32 watches of up to 2 GiB. A union of 30 different 64 MiB records
  peaked at 2 GiB, with no padding.
- **Planning is slow on very many watches.** Watching an 8 MiB array of padded 8-byte records took
  0.5 s on 64 watches of up to 2 GiB, 4 s on 1,024 and 31 s on 8,192.

## What's proved and what's only tested
Stet's prover has checked these rules for every path, memory and set of limits:
- **Every change is reported, once,** with the right old and new values, even if it came from a
  pointer or an index, and however often the path goes on and off the watches. The watcher only
  has to hear of the writes that trap, unless it needs stepping. `refresh` does the same after any
  change at all, and `resume` returns the change that a path missed.
- **Nothing else is reported as a change.** A write to a neighbor or to padding, or one that leaves a
  value as it was, gives none.
- **An active path is always covered or stepped.** If one is suspended, you're told in that same call.
- **A path is only turned away when it has to be.** A plain path is refused or suspended for lack of
  room only if no choice of watches would cover it along with the active plain paths. The exception is
  that `watch` also refuses one whose target has more data than all the watches could cover, even
  behind a null pointer. Only a plain path that has moved is suspended. A path that may step is never
  turned away for lack of room, and never costs a plain one its watches. `watch` refuses any target
  that's over the size limit, and gives `TooLarge` for no other.
- **No path is stepped needlessly.** A path is stepped only if it may step, and no choice of watches
  would cover it along with the plain and older paths that are on the watches. `needs_stepping` is true
  just when some path is stepped. A write or a refresh gives one notice for each path that it takes off
  the watches or puts back. The notice says which happened, and there are no others.
- **The watcher never sets more watches than you've left it,** and when `set_aside` succeeds, the
  machine has no more than that. Only that call changes the number, and the rules above are about the
  watches that are left. It keeps every path's id, age and value, and neither suspends nor resumes one.
  It fails only if the machine hasn't that many watches, or no choice of those left would cover the
  active plain paths.
- **A new watcher replaces whatever watches the machine has,** the first time that `watch` or
  `set_aside` succeeds.
- **A `watch`, `resume` or `set_aside` that fails changes nothing.**
- **The watches suit the machine** in number, size and alignment. No load is empty or runs past the
  last address.
- **Nothing in memory makes it panic.** That covers all of `after_write`, `refresh`, `resume`,
  `unwatch`, `set_aside` and `value`, and the parts of `watch` that follow the path and plan the
  watches.
- **Integers, bit fields, floats and pointers are decoded rightly** in both byte orders.

The file proved.stet puts these together for a session. What a path's value is, and what the user
should be told, are said plainly in src/trail.stet, src/sight.stet and src/watcher_terms.stet.

**These rules are only tested:**
- A path's text is parsed rightly, and its target's padding, size and data are worked out rightly.
- The watches take the fewest bytes, and none is for a stepped path.
- The older of two plain paths that have moved gets room first.
- The numbers in a `NoRoom` or a notice are right, and reports and failures print as they should.
- A write to nothing that a path depends on reads no memory, and nor does `set_aside`.
- The watches are only set again when they differ.
- A stepped path's padding doesn't slow other paths' moves, and suspending paths takes at most a few
  times as long as fitting them. The tests in tests/stalls.tests count that work.

The main test, tests/model.tests, runs random writes, mappings and refreshes beside a plain model that
works out every path after every step and tries every cover. It does so with and without stepping and
watches set aside, and with 16-, 32- and 64-bit pointers in both byte orders. Its machine may start
with watches set, and fails the test if it's asked for anything that `Machine` rules out.

**One rule is checked on every call** of `watch`: the target has some data, and a size that suits its
type.

### Where the proofs stop
- They start from a parsed path and the bits of its target that aren't padding. Parsing is what
  finds the path's offsets and its arrays' bounds.
- They take it that the machine loads what's in memory, keeps the watches that it's given, and traps
  on a write that overlaps one. That's proved of `Simulator`, and nothing checks it of yours. The
  machine also has to have the `Limits` that the watcher was given, or `Simulator` panics.
- They take it that once a watcher has set the machine's watches, nothing else does while it's in use.
- They take it that you call `after_write` after each trap, and after every write while a path is
  stepped, before the next write is made. After memory is mapped, unmapped or changed in any other way,
  they take it that you call `refresh`. If a write maps in just the bytes that it stores, and none of
  them is a target's padding, `after_write` is enough.
- The rules on what the machine is asked are proved of the two functions that call it, `load_within`
  and `Placer.place`. Only the tests would catch a bad call that was added elsewhere.
- Running out of memory or stack isn't covered.

A program that imports this package proves some of the claims again for its own machine, which takes
about half a minute the first time.

## Finer points
NOTES.md has the rules that must always hold, and the smallest details of paths and values.

### Setting watches aside
If your breakpoints use the same registers as the watches, call `set_aside` before you set one, and
again after you clear one. Each call replaces the number, which starts at 0 and which `aside` reads
back. The paths are fitted into the watches that are left before it returns, without reading memory, so
ask `needs_stepping` afterwards. From then on, everything works as on a machine with just those
watches, and **"the machine has M" in a message gives the number left**, as does a `NoRoom`'s `slots`.
Giving watches back doesn't resume a suspended path.

The call fails with `TooMany` if the machine doesn't have that many in all, and with `NoRoom` if the
active plain paths wouldn't fit in what would be left. Then nothing changes, and the register isn't
yours. To make room, `unwatch` a plain path, and watch it again with `may_step` if you still want it.

### Taking over a machine
A new watcher can take over a machine that an earlier one used. Its first `watch` or `set_aside` that
succeeds replaces the machine's watches, even with none. Don't use the earlier watcher after that. From
then on, the watches are set only when they differ from the ones that this watcher last set.

### Programs with different pointer sizes
A write that runs past the last address may have wrapped around, so it makes the watcher read every
target again. Programs with different pointer sizes can share a watcher. While you have paths of
several sizes, active or suspended, the lowest last address counts for all of them. So with one 32-bit
path, each write above 4 GiB costs a `refresh`, until you `unwatch` that path.

### Time and memory
These times are from bench/main.stet, on one core, and include the simulated write.

| A write to | 2 paths on 4 watches | 32 on 16 | 2,000 on 16 | 3 that may step, on 4 | 2,000 that may step, on 16 |
|-|-:|-:|-:|-:|-:|
| a neighbor | 8 ns | 11 ns | 20 ns | 9 ns | 21 ns |
| a watched field | 40 ns | 80 ns | 4 µs | 45 ns | 4 µs |
| a pointer along a path | 180 ns | 2.5 µs | 160 µs | 350 ns | 250 µs |

`set_aside` takes about as long as a write to a pointer along a path, or less. A write that suspends
paths takes at most a few times as long as one where everything fits, however many it suspends. With
2,000 paths behind one pointer and an 8 MiB padded array on the watches, it takes about 20 ms, which is
twice as long.

A path holds twice its target's size in memory, and a report copies both values. Padding adds to that,
the more so the finer it is and the more watches there are. The figures below are peaks, over watching
an array, moving it and reporting a change. An 8 MiB array of padded 8-byte records takes about 80 MiB on
16 watches, and 500 MiB on 32. With 2-byte records, it's 230 MiB and 1 GiB. While the first of those is
on 16 watches, a report takes 1 ms, and a move of any path 10 to 20 ms.

While a path stays stepped and doesn't move, its padding doesn't slow the moves of other paths, whether
it's too large for the watches or only crowded out. Those moves take about 200 ns beside that array.
The padding still costs memory, and time when the path itself moves. A stepped 64 MiB array of padded
8-byte records takes about 400 MiB, and 35 ms to move. With 2-byte records, it's 1.2 GiB and 0.1 s, or
2.2 GiB and 0.3 s if a watch can only be one byte. Without padding, it's 200 MiB and 6 ms.

## Working on the package
Run `stet test` to test it, and `stet prove` to prove it. watchpath.stet lists what it exports. To read
the code, start with src/watcher.stet, which has the calls and says where the rest of the work is done.
