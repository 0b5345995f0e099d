// Helps to test the mistakes that are bugs in a caller, and so panic.

import sim
import tasks
import ../test/support/takes { Frame, routine }

// These are the puppet's first frame with a joint too few, and with a value too many.
pub fn misfits() -> List<Frame> {
  var frames = List.filled(2, routine(1)[0])
  frames[0].pose.joints.truncate(11)
  frames[1].values.push(:integer(1))
  frames
}

pub fn panics<E: Copy>(call: concurrent fn() fails E) -> Bool fails E {
  sim.allow_panics(1)
  tasks.isolated(() => call()) catch tasks.StopReport(report) { return report.reason == :panic }
  false
}
