import ./machine { Machine }

fn small_machine() -> Simulator { Simulator(Limits { slots: 1, max_size: 8 }, 0x100, 16) }

test "a write traps if any of its bytes is watched" {
  var machine = small_machine()
  machine.set_watches([Watch { address: 0x104, size: 4 }])
  expect not machine.write(0x102, [1, 2]) and not machine.write(0x108, [1, 2])
  expect machine.write(0x103, [1, 2]) and machine.write(0x107, [1, 2])
  expect not machine.write(0x105, [])
}

test "only its own memory can be read and written" {
  var machine = small_machine(), bytes = [u8(0); 2]
  _ = machine.write(0x10e, [1, 2])
  expect machine.load(0x10e, edit bytes) and bytes == [1, 2]
  expect not machine.load(0x10f, edit bytes) and not machine.load(0xff, edit bytes)
  expect machine.write(0x10f, [1, 2]) fails Unmapped { address: 0x10f }
}
