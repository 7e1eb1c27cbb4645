// What a machine's memory holds at one moment. Only claims use this.

import ./spans { Span, covers }

// There's a cell for each address from 0 up, which is none if it can't be read. Nor can any address
// after the last cell.
pub spec data Memory { cells: List<u8?> }

pub spec fn Memory.at(self, address: Int) -> u8? {
  opaque
  if 0 <= address < @cells.size { @cells[address] } else { none }
}

pub spec fn Memory.can_read(self, address: Int, size: Int) -> Bool {
  every place in address..address + size { @at(place) is not none }
}

// A byte that can't be read is given as 0.
pub spec fn Memory.bytes(self, address: Int, size: Int) -> [u8] {
  opaque

  claim result.size == max(size, 0)
  claim every at in 0..size { result[at] == (@at(address + at) else 0) }

  range_list(0, size).map(at => @at(address + at) else 0)
}

// Whether two memories are alike at each address in some spans.
pub spec fn Memory.agrees_on(self, other: Memory, spans: [Span]) -> Bool {
  every span in spans {
    every place in span.first..span.last + 1 { @at(place) == other.at(place) }
  }
}

// Whether a write to the addresses in `from..to`, which maps and unmaps nothing, could have turned
// this memory into the other.
pub spec fn Memory.is_written_in(self, after: Memory, from: Int, to: Int) -> Bool {
  every address: u64 {
    if from <= address < to {
      (@at(address) is none) == (after.at(address) is none)
    } else {
      @at(address) == after.at(address)
    }
  }
}
