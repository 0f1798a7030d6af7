// What the scripts in test/ and slow/ share. tests/memory.tests uses `fits_in` too.

import tasks { Limits }

pub fn check(holds: Bool, what: Str) {
  if not holds { panic("expected that {what}") }
}

// Runs a load, and returns false if it's stopped for needing more than this many bytes.
pub fn fits_in<E: Copy>(memory: Int, load: fn() fails E) -> Bool fails E {
  tasks.isolated(limits: Limits { memory }, load) catch tasks.StopReport(report) {
    check(report.reason is :memory, "nothing but memory stops it: {report}")
    return false
  }

  true
}
