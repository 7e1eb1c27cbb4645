// Limits on how much work some calls may do. A test counts CPU time in calls and passes of a loop,
// so it's the same on every machine.

import sim
import tasks
import ./debugger { Debugger }

// Runs `work` on a copy of the debugger, and fails the test if that takes longer than `limit`.
pub fn after<E: Copy>(
  debugger: Debugger,
  limit: Duration,
  work: concurrent fn(edit Debugger) fails E,
) -> Debugger fails E | tasks.StopReport {
  tasks.isolated(limits: tasks.Limits { cpu: :total(limit) }, () => {
    var own = copy debugger
    work(edit own)
    own
  })
}

// How long `work` takes, rounded up by at most a half.
pub fn time_for<E: Copy>(debugger: Debugger, work: concurrent fn(edit Debugger) fails E) -> Duration
    fails E {
  sim.allow_panics(1000)
  var limit = 100us
  loop {
    _ = after(debugger, limit, work) catch tasks.StopReport(report) {
      expect report.reason == :cpu
      limit = limit * 3 / 2
      continue
    }

    return limit
  }
}
