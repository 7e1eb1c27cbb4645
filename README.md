# watchpath
Turns a debugger's requests to watch named fields, such as `current->owner->status`, into the few
aligned address watches that a machine has. It covers the field and each link on the way to it, moves
the watches when a link changes, and reports old and new values. It does no input or output itself.

Add it to a project with `stet add PATH/TO/THIS/FOLDER debug/watchpath`.

```stet
import debug/watchpath { Field, Limits, Simulator, Symbols, Watcher }

fn main() {
  var symbols = Symbols()  // 64-bit and little-endian, unless you pass an Architecture.
  symbols.add_record("User", 4, [Field { name: "status", offset: 2, type: :unsigned(1) }])
  symbols.add_record("Job", 8, [Field { name: "owner", offset: 0, type: :pointer(:record("User")) }])
  symbols.add_variable("job", 0x100, :record("Job"))

  limits = Limits { slots: 4, max_size: 8 }
  var machine = Simulator(limits, 0x100, 256), watcher = Watcher(limits)
  _ = watcher.watch(edit machine, symbols, "job.owner->status")

  // The program points job.owner at 0x140, and then sets that user's status.
  for (address, bytes) in [(u64(0x100), [u8(0x40), 1]), (0x142, [7, 0])] {
    if machine.write(address, bytes) {
      for report in watcher.after_write(edit machine, address, bytes.size) {
        Console.print("{report}")
      }
    }
  }
}
```
```text
job.owner->status changed from <null pointer> to 0
job.owner->status changed from 0 to 7
```
demo/main.stet is a longer session, in which watches are merged and run out. Build it with
`stet build demo/main.stet -o tmp/demo`, and run `tmp/demo`.

## The watcher
| Call | What it does |
|-|-|
| `watch(edit machine, symbols, path)` | Starts to watch a path, and returns its id. Fails with `BadPath`, `NoRoom` or `TooLarge`. |
| `after_write(edit machine, address, size)` | Call it after each write that traps. It moves the watches and returns reports. If there are none, let the program go on. |
| `refresh(edit machine)` | The same, for when you don't know what was written, or memory was mapped, unmapped or changed without a trap. |
| `resume(edit machine, id)` | Watches a suspended path again, and returns any change that it missed. Fails with `NoRoom` or `UnknownPath`. |
| `unwatch(edit machine, id)` | Forgets a path. |
| `value(id)`, `is_active(id)`, `watches` | Say how things stand. |

A report is `:changed`, with the values before and after, or `:suspended`, when a path has moved to
where the watches can't cover it. A suspended path isn't watched until you resume it. A value is a
number, a pointer, the bytes of a record or an array with zeros for padding, or `:missing`, because
of a null pointer, an index outside its array or unreadable memory. Gaining or losing a value is a
change. Being redirected to an equal value isn't.

**Paths** are written as in C, with `.`, `->`, `*`, parentheses and `[]`. A dot also looks through a
pointer. An index is a number or another path, as in `jobs[running].owner`, which is then watched too.
Unlike in C, an array doesn't stand for a pointer, so write `jobs[0]` and not `*jobs`.

**Types** are integers, bit fields, floats, pointers, arrays, flexible arrays, and records, whose
fields may overlap as in a union (src/types.stet). Variables stay at one address.

**A target** can have up to 64 MiB, padding included, since the watcher keeps copies of it. To change
that, write `Watcher(limits, max_target_size: 1 << 30)`.

**Your own machine** needs the two methods of the trait `Machine`, `load` and `set_watches`
(src/machine.stet). `Limits` says how many watches it has, and their smallest and largest sizes. Sizes
are powers of two, and a watch's address is a multiple of its size. Of all the ways to cover the
paths, the watcher takes one that watches the fewest bytes. The trait's third member, `as_model`, is
for this package's proofs, and you can leave it out.

## Speed
These are from bench/main.stet, on one core, and include the simulated write.

| A write to | 2 paths on 4 watches | 32 on 16 | 2,000 on 16 |
|-|-:|-:|-:|
| a neighbor | 12 ns | 14 ns | 23 ns |
| a watched field | 80 ns | 160 ns | 6 µs |
| a pointer along a path | 300 ns | 4 µs | 240 µs |

A path holds twice its target's size in memory, and a report copies both values. Padding adds to that,
the more so the finer it is and the more watches there are. An 8 MiB array of padded 8-byte records
takes about 60 MiB on 16 watches, and 290 MiB on 32. With 2-byte records, it's 160 MiB and 1 GiB. With
the first of those being watched, a report takes 1.5 ms and a move about 20 ms.

## What's proved and what's tested
**Proved,** for every path, memory and set of limits:
- **Every change is reported, once,** with the right old and new values, even if it came from a
  pointer or an index, and even though the watcher only hears of the writes that trap. `refresh` does
  the same after any change at all, and `resume` returns the change that a path missed.
- **Nothing else is reported as a change.** A write to a neighbor or to padding, or one that leaves a
  value as it was, gives none.
- **An active path is always covered.** One that stops being active is reported in that same call.
  Only a path that has moved is suspended, and only if no choice of watches would cover it along with
  the active ones. `watch` and `resume` fail with `NoRoom` only for that reason, or because the target
  has more data than all the watches could cover. `watch` fails with `TooLarge` only for a target
  that's over the limit, and never accepts one. If they fail, nothing changes.
- **The watches suit the machine** in number, size and alignment. No load is empty or runs past the
  last address.
- **Nothing in memory makes it panic.** That covers all of `after_write`, `refresh`, `resume`,
  `unwatch` and `value`, and the parts of `watch` that follow the path and plan the watches.
- **Integers, bit fields, floats and pointers are decoded rightly** in both byte orders.

proved.stet puts these together for a session. What a path's value is, and what the user should be
told, are said plainly in src/trail.stet, src/sight.stet and src/watcher_terms.stet.

**Where the proofs stop:**
- They start from a parsed path and the bits of its target that aren't padding. Parsing the path,
  which finds its fields' offsets and its arrays' bounds, is only tested. So are working out those
  bits and counting a target's size and data.
- They take it that the machine loads what's in memory, keeps the watches that it's given, and traps
  on a write that overlaps one. That's proved of `Simulator`, and nothing checks it of yours. The
  machine also has to have the `Limits` that the watcher was given, or `Simulator` panics.
- They take it that you call `after_write` after each trap, and `refresh` after memory is mapped,
  unmapped or changed in any other way. `after_write` is also proved for a trapped write that maps in
  just the bytes that it stores, unless some are a target's padding.
- What the machine is asked is proved where it's called, in `load_within` and `place_watches`. Only
  the tests would catch a bad call that was added elsewhere.
- Running out of memory or stack isn't covered.

**Checked on every call** of `watch`: that the target has some data, and a size that suits its type.

**Only tested:** That the watches take the fewest bytes, that the older of two moved paths gets room
first, the numbers in a `NoRoom`, and how reports print. tests/model.tests runs random writes,
mappings and refreshes beside a plain model that works out every path after every step and tries every
cover, with 16-, 32- and 64-bit pointers in both byte orders. Its machine fails the test if it's asked
for anything that `Machine` rules out.

A program that imports this package proves some of the claims again for its own machine, which takes
about half a minute the first time.
