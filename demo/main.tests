import system { FakeLog, FakeStdout }

const transcript = """
  watch current->owner->status
      watching [0x1000+8, 0x1108+8, 0x1202+1]
  ann.status = 1
      current->owner->status changed from 0 to 1
  ann.id = 7
      no trap
  current = &backup
      current->owner->status changed from 1 to 0
      watching [0x1000+8, 0x1118+8, 0x1212+1]
  ann.status = 2
      no trap
  watch current->owner->group
      watching [0x1000+8, 0x1118+8, 0x1212+1, 0x1214+2]
  watch current->ticks
      watching [0x1000+8, 0x1110+4, 0x1118+8, 0x1210+8]
  bo.id = 8
      trapped, with nothing to report
  watch current[1].owner
      refused: it takes at least 5 watches, and the machine has 4
  backup.owner = (struct User *)0x1224
      current->owner->group is no longer watched: it takes at least 5 watches, and the machine has 4
      watching [0x1000+8, 0x1110+4, 0x1118+8, 0x1226+1]
  current = NULL
      current->owner->status changed from 0 to <null pointer>
      current->ticks changed from 0 to <null pointer>
      watching [0x1000+8]
  """

test "the demo prints its session" {
  var stdout = FakeStdout.new()
  code = with Console = edit stdout, Log = FakeLog.new() { main() }
  expect code == 0
  expect stdout.out.utf8_lossy() == "{transcript}\n"
}
