# Reviews

## 2027-01-09, of c4e8586
### What I tried
- A program that imports the package and has its own machine, beside a separate model in Python, for
  20,000 random sessions (1.3 million commands). They had random records, unions, bit fields and paths,
  pointers of 1 to 8 bytes in both byte orders, 0 to 9 watches, unmapped memory, both ends of memory,
  stepping and watches set aside. The reports, stepped paths and fewest bytes all agreed.
- The ticket's seven cases, the README's example, the demo, the benchmark, odd path text and odd floats.
- Targets of up to 64 MiB, a machine that uses a port, and a second watcher on the same machine.

### Bugs
**1. With a new watcher on a machine that's been used, `set_aside` succeeds and frees nothing.** It's a
narrow case, but the ticket says that the owner does start new watchers in a session.

```stet
var symbols = Symbols()
symbols.add_variable("a", 0x100, :array(:unsigned(8), 4))
limits = Limits { slots: 4, max_size: 8 }
var machine = Simulator(limits, 0x100, 256), first = Watcher(limits)
_ = first.watch(edit machine, symbols, "a")

var second = Watcher(limits)
second.set_aside(edit machine, 1)
```
- **Right answer:** the machine has at most three watches set, and here none, as `second` has no paths.
  The ticket says, "When the call returns, the machine has no more watches set than are left." Nothing
  told the debugger to clear the machine first.
- **What it did:** the call succeeded, with `second.aside` 1 and `second.watches` empty, but
  `machine.watches` was still `[0x100+8, 0x108+8, 0x110+8, 0x118+8]`. So the debugger is told that a
  register is free while all four are in use. They also stay set after `set_aside(4)`, a `refresh`, or
  watching a path that's stepped. They go once the new watcher first puts a path on the watches.

### For the owner to decide
README.md or NOTES.md names each of these gaps, and I saw each happen.
1. **A padded array slows every other path, even while it's stepped.** On four watches, I watched `*p`,
   and an 8 MiB array of 8-byte records with 5 bytes of data, which was stepped. Writing `p` 5,000 times
   took 74 s. Without the padding, it took 1 ms.
2. **The 64 MiB limit doesn't keep memory small,** and running out ends the debugger. A 64 MiB array of
   2-byte records with 1 byte of data peaked at 1.7 GiB when stepped. On 32 watches of up to 2 GiB, it
   peaked at 7.4 GiB, and a move took 2.6 s. A union of 30 different 64 MiB records peaked at 2 GiB with
   no padding at all, which README.md's figures don't lead one to expect.
3. **`set_aside` is refused if the plain paths wouldn't fit,** which is the open question in NOTES.md.
   With just `current->owner->status` watched, two of four can't be set aside, so a debugger that
   ignores the failure uses a register that isn't its own.
4. **A path with a null pointer can be left with no hope of fitting.** With the ticket's `*text` watched,
   setting three aside succeeds. The path is then suspended as soon as `text` is set.

The next two were settled earlier (d918c00). They're here because each can hide a change.

5. **Unreadable padding hides a record's fields.** A 32-byte record had one field, at 0, and its last 16
   bytes unmapped. Writing 7 to the field gave no report, and the path stayed active and `<unreadable>`.
   Nor did a write that mapped the padding in give one.
6. **Addresses don't wrap.** On a 32-bit machine, if `p` is 0x204 and an unsigned `i` is 0xffffffff,
   the program's `p[i]` is the word at 0x200. The path is `<unreadable>`, and a write there gave no report.
