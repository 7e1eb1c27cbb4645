import ./cover { Watch }
import ./memory { Memory }
import ./types { Architecture }

// What a watcher needs of the machine that's being debugged.
pub trait Machine {
  // Fills `bytes` from memory, or returns false if any of them can't be read. It's never asked for
  // a range that's empty or that runs past the last address.
  load(self, address: u64, edit bytes: [u8]) -> Bool
    claim if @as_model() is some(model) and 0 < bytes.size <= (1 << 64) - address {
      result == model.memory.can_read(address, bytes.size)
        and if result { bytes == model.memory.bytes(address, bytes.size) }
    }

  // Replaces all of the machine's watches. From then on, a write that overlaps one has to trap.
  set_watches(edit self, watches: [Watch])
    claim match (old self).as_model() {
      some(model) => @as_model() == Model { ..model, watches }
      none => @as_model() is none
    }

  // What proofs know of the machine. One that leaves this out has nothing to prove.
  spec as_model(self) -> Model? { none }
}

pub spec data Model { memory: Memory, watches: List<Watch> }

pub spec fn is_modeled(machine: any Machine) -> Bool { machine.as_model() is not none }

pub spec fn memory_of(machine: any Machine) -> Memory {
  if machine.as_model() is some(model) { model.memory } else { Memory { cells: [] } }
}

pub spec fn watches_of(machine: any Machine) -> [Watch] {
  if machine.as_model() is some(model) { model.watches } else { [] }
}

// Every load goes through here, so that each has to keep what the trait promises.
pub inline fn load_within(
  machine: any Machine,
  _architecture: Architecture,
  address: u64,
  edit bytes: [u8],
) -> Bool {
  proved require bytes.size > 0 and address + bytes.size - 1 <= _architecture.last_address()

  machine.load(address, edit bytes)
}
