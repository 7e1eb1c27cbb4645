import ./cover { Watch }

// What a watcher needs of the machine that's being debugged.
pub trait Machine {
  // Fills `bytes` from memory, or returns false if any of them can't be read. It's never asked for
  // a range that's empty or that runs past the last address.
  load(self, address: u64, edit bytes: [u8]) -> Bool

  // Replaces all of the machine's watches. From then on, a write that overlaps one has to trap.
  set_watches(edit self, watches: [Watch])
}
