// Limits on how much work some calls may do. A test counts CPU time in calls and passes of a loop,
// so it's the same on every machine.

import tasks
import ./debugger { Debugger }

// Runs `work` on a copy of the debugger, and fails the test if that takes longer than `limit`.
pub fn after<E: Copy>(
  debugger: Debugger,
  limit: Duration,
  work: concurrent fn(edit Debugger) fails E,
) -> Debugger fails E | tasks.StopReport {
  tasks.isolated(limits: tasks.Limits { cpu: :total(limit) }, () => {
    var own = copy debugger
    work(edit own)
    own
  })
}
