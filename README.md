# watchpath
Turns a debugger's requests to watch named fields, such as `current->owner->status`, into the few
aligned address watches that a machine has. It covers the field and each link on the way to it, moves
the watches when a link changes, and reports old and new values. It does no input or output itself.

Add it to a project with `stet add PATH/TO/THIS/FOLDER debug/watchpath`.

```stet
import debug/watchpath { Field, Limits, Simulator, Symbols, Watcher }

fn main() {
  var symbols = Symbols()  // 64-bit and little-endian, unless you pass an Architecture.
  symbols.add_record("User", 4, [Field { name: "status", offset: 2, type: :unsigned(1) }])
  symbols.add_record("Job", 8, [Field { name: "owner", offset: 0, type: :pointer(:record("User")) }])
  symbols.add_variable("job", 0x100, :record("Job"))

  limits = Limits { slots: 4, max_size: 8 }
  var machine = Simulator(limits, 0x100, 256), watcher = Watcher(limits)
  _ = watcher.watch(edit machine, symbols, "job.owner->status")

  // The program points job.owner at 0x140, and then sets that user's status.
  for (address, bytes) in [(u64(0x100), [u8(0x40), 1]), (0x142, [7, 0])] {
    if machine.write(address, bytes) {
      for report in watcher.after_write(edit machine, address, bytes.size) {
        Console.print("{report}")
      }
    }
  }
}
```
```text
job.owner->status changed from <null pointer> to 0
job.owner->status changed from 0 to 7
```
demo/main.stet is a longer session, in which watches are merged and run out. Build it with
`stet build demo/main.stet -o tmp/demo`, and run `tmp/demo`.

## The watcher
| Call | What it does |
|-|-|
| `watch(edit machine, symbols, path)` | Starts to watch a path, and returns its id. Fails with `BadPath` or `NoRoom`. |
| `after_write(edit machine, address, size)` | Call it after each write that traps. It moves the watches and returns reports. If there are none, let the program go on. |
| `refresh(edit machine)` | The same, for when you don't know what was written, or memory was mapped, unmapped or changed without a trap. |
| `resume(edit machine, id)` | Watches a suspended path again, and returns any change that it missed. Fails with `NoRoom` or `UnknownPath`. |
| `unwatch(edit machine, id)` | Forgets a path. |
| `value(id)`, `is_active(id)`, `watches` | Say how things stand. |

A report is `:changed`, with the values before and after, or `:suspended`, when a path has moved to
where the watches can't cover it. A suspended path isn't watched until you resume it. A value is a
number, a pointer, the bytes of a record or an array with zeros for padding, or `:missing`, because
of a null pointer, an index outside its array or unreadable memory. Gaining or losing a value is a
change. Being redirected to an equal value isn't.

**Paths** are written as in C, with `.`, `->`, `*`, parentheses and `[]`. A dot also looks through a
pointer. An index is a number or another path, as in `jobs[running].owner`, which is then watched too.

**Types** are integers, bit fields, floats, pointers, arrays, flexible arrays, and records, whose
fields may overlap as in a union (src/types.stet). Variables stay at one address.

**Your own machine** needs the two methods of the trait `Machine`, `load` and `set_watches`
(src/machine.stet). `Limits` says how many watches it has, and their smallest and largest sizes. Sizes
are powers of two, and a watch's address is a multiple of its size. Of all the ways to cover the
paths, the watcher takes one that watches the fewest bytes.

## Speed
These are from bench/main.stet, on one core, and include the simulated write.

| A write to | 2 paths on 4 watches | 32 on 16 | 2,000 on 16 |
|-|-:|-:|-:|
| a neighbor | 12 ns | 14 ns | 23 ns |
| a watched field | 80 ns | 160 ns | 6 µs |
| a pointer along a path | 300 ns | 4 µs | 240 µs |

A path holds two or three times its target's size in memory, and a report copies both values. With
an 8 MiB array of padded records being watched, a report takes 1.5 ms and a move about 20 ms.

## What's proved and what's tested
**Proved:** Merging the ranges that paths depend on loses no byte and adds none, and the search of
those ranges finds a write exactly when it touches one. The block that's chosen around a range holds
all of it, and is aligned. No pointer or index that's read from memory can overflow the arithmetic
that follows a path.

**Checked on every call:** No watch is misaligned, or has a size that isn't a power of two.

**Only tested:** That every change is reported and nothing else is, that a path is refused or
suspended just when it has to be, and that the watches cover the paths, fit the machine and take the
fewest bytes. tests/model.tests runs random writes beside a plain model that works out every path
after every write and tries every cover, with 16-, 32- and 64-bit pointers in both byte orders.
Parsing paths and decoding values are only tested too.
