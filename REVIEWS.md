# Reviews

## 2027-01-09, of c4e8586
### What I tried
- A program that imports the package and has its own machine, beside a separate model in Python, for
  20,000 random sessions (1.3 million commands). They had random records, unions, bit fields and paths,
  pointers of 1 to 8 bytes in both byte orders, 0 to 9 watches, unmapped memory, both ends of memory,
  stepping and watches set aside. The reports, stepped paths and fewest bytes all agreed.
- The ticket's seven cases, the README's example, the demo, the benchmark, odd path text and odd floats.
- Targets of up to 64 MiB, a machine that uses a port, and a second watcher on the same machine.

### Bugs
**1. With a new watcher on a machine that's been used, `set_aside` succeeds and frees nothing.** It's a
narrow case, but the ticket says that the owner does start new watchers in a session.

```stet
var symbols = Symbols()
symbols.add_variable("a", 0x100, :array(:unsigned(8), 4))
limits = Limits { slots: 4, max_size: 8 }
var machine = Simulator(limits, 0x100, 256), first = Watcher(limits)
_ = first.watch(edit machine, symbols, "a")

var second = Watcher(limits)
second.set_aside(edit machine, 1)
```
- **Right answer:** the machine has at most three watches set, and here none, as `second` has no paths.
  The ticket says, "When the call returns, the machine has no more watches set than are left." Nothing
  told the debugger to clear the machine first.
- **What it did:** the call succeeded, with `second.aside` 1 and `second.watches` empty, but
  `machine.watches` was still `[0x100+8, 0x108+8, 0x110+8, 0x118+8]`. So the debugger is told that a
  register is free while all four are in use. They also stay set after `set_aside(4)`, a `refresh`, or
  watching a path that's stepped. They go once the new watcher first puts a path on the watches.

### For the owner to decide
README.md or NOTES.md names each of these gaps, and I saw each happen.
1. **A padded array slows every other path, even while it's stepped.** On four watches, I watched `*p`,
   and an 8 MiB array of 8-byte records with 5 bytes of data, which was stepped. Writing `p` 5,000 times
   took 74 s. Without the padding, it took 1 ms.
2. **The 64 MiB limit doesn't keep memory small,** and running out ends the debugger. A 64 MiB array of
   2-byte records with 1 byte of data peaked at 1.7 GiB when stepped. On 32 watches of up to 2 GiB, it
   peaked at 7.4 GiB, and a move took 2.6 s. A union of 30 different 64 MiB records peaked at 2 GiB with
   no padding at all, which README.md's figures don't lead one to expect.
3. **`set_aside` is refused if the plain paths wouldn't fit,** which is the open question in NOTES.md.
   With just `current->owner->status` watched, two of four can't be set aside, so a debugger that
   ignores the failure uses a register that isn't its own.
4. **A path with a null pointer can be left with no hope of fitting.** With the ticket's `*text` watched,
   setting three aside succeeds. The path is then suspended as soon as `text` is set.

The next two were settled earlier (d918c00). They're here because each can hide a change.

5. **Unreadable padding hides a record's fields.** A 32-byte record had one field, at 0, and its last 16
   bytes unmapped. Writing 7 to the field gave no report, and the path stayed active and `<unreadable>`.
   Nor did a write that mapped the padding in give one.
6. **Addresses don't wrap.** On a 32-bit machine, if `p` is 0x204 and an unsigned `i` is 0xffffffff,
   the program's `p[i]` is the word at 0x200. The path is `<unreadable>`, and a write there gave no report.

## 2027-01-09, of 0c41a1f
The code is the same as in the review above, so its bug and its six gaps still stand.

### What I tried
- 300 random C programs built by gcc, with packed and nested structs, bit fields, arrays and pointers,
  each making 3,000 assignments. The package got gcc's layouts, the same path text and the bytes written.
  All 208,655 changes that it reported were the ones that the C programs saw, and none was missed.
- Six million mangled paths, a path of 100,000 links, and indexes nested 250 deep. Nothing panicked.
- The benchmark as it was before the ticket, on the code before and after it. The times are the same.
- Changing one thing and comparing times: the number of paths, of watches and of wild pointers, and one
  watcher used for programs with different pointer sizes. That found both bugs. Neither loses a report.

### Bugs
**1. One write that suspends one path can take minutes.** It takes many plain paths behind one pointer,
and a padded array that's on the watches. README.md times each of those, but not the two together.

```stet
var symbols = Symbols()
symbols.add_record("Job", 8, [
  Field { name: "status", offset: 0, type: :unsigned(1) },
  Field { name: "ticks", offset: 4, type: :unsigned(4) },
])
symbols.add_variable("jobs", 0x100, :pointer(:pointer(:record("Job"))))
symbols.add_variable("buffer", 0x10_0000, :array(:record("Job"), 8 << 20))
limits = Limits { slots: 4, max_size: 1 << 31 }
var machine = Simulator(limits, 0, 65 << 20), watcher = Watcher(limits)
for i in 0..2000 { _ = watcher.watch(edit machine, symbols, "jobs[{i}]->status") }
_ = watcher.watch(edit machine, symbols, "buffer")

// The program points `jobs` at a table with four wild pointers in it.
for i in 0..4 { _ = machine.write(u64(0x1000 + 8 * i), u64((i + 1) << 32).le_bytes()) }
_ = machine.write(0x100, u64(0x1000).le_bytes())
reports = watcher.after_write(edit machine, 0x100, 8)
```
- **Right answer:** `jobs[3]->status` is suspended, in about the time of any other move. With three wild
  pointers, so that everything fits, the same call takes 0.22 s. SPEC.md says that the user is told
  immediately, and a table with garbage in it is just what one debugs.
- **What it did:** it gave that one report after 155 s. With an 8 MiB `buffer`, for which README.md says
  that a move takes about 20 ms, it took 18 s, against 30 ms with three wild pointers. On 16 watches it
  was much the same, and there it took 8 ms without the padding, or 15 ms if the 2,000 paths may step.

**2. Once a watcher has had a 32-bit path, every write above 4 GiB reads all of its targets again,** even
after that path is forgotten. It's a narrow case: a debugger keeps its watcher while a 32-bit program
runs a 64-bit one. But `watch` takes the `Symbols` afresh each time, and nothing says that they must agree.

```stet
limits = Limits { slots: 4, max_size: 8 }
base: u64 = 0x5555_0000_0000
var machine = Simulator(limits, base, 16 << 20), watcher = Watcher(limits)
var small = Symbols(Architecture { pointer_size: 4 }), symbols = Symbols()
small.add_variable("x", 0x100, :unsigned(1))
id = watcher.watch(edit machine, small, "x")
_ = watcher.unwatch(edit machine, id)

symbols.add_variable("buffer", base, :array(:unsigned(1), 8 << 20))
_ = watcher.watch(edit machine, symbols, "buffer", may_step: true)
for i in 0..500_000 {
  _ = machine.write(base + (12 << 20), [u8.wrap(i)])
  _ = watcher.after_write(edit machine, base + (12 << 20), 1)
}
```
- **Right answer:** the loop reads no memory. NOTES.md says, "A write that touches nothing that any path
  depends on reads no memory, and is as quick while a path is stepped." Its exception doesn't apply, as
  these writes are far below the last address of the only path. If `x` is never watched, it takes 6 ms.
- **What it did:** the loop took 221 s. A machine that panics on any load showed that it reads memory,
  and that it reads none if `x` is never watched.

### For the owner to decide
These add to the six above.

7. **A watched record leaves out its flexible array.** With `m` watched, a `struct { uint32_t size;
   uint8_t text[]; }`, writing 7 to `m.text[0]` didn't trap and gave no report. That follows C's `sizeof`,
   but neither README.md nor NOTES.md warns of it. `m.text` by itself is refused.
8. **Very many watches make planning slow.** SPEC.md has only a few in mind, but `Limits` takes any number,
   as an emulator might give. Watching the 8 MiB padded array took 0.5 s on 64 watches of up to 2 GiB,
   2.8 s on 1,024, and 187 s on 65,536. README.md warns only of the memory.
