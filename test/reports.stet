// Checks the reports of the scripts' runs.

import joins { Report, Ticket }

pub fn check_idle(report: Report) {
  if report.stop != :idle { panic("a run wasn't idle") }
}

// A run has to end idle, with just these messages taken by each firing, and none expired.
pub fn check_taken(report: Report, expected: [List<Ticket>]) {
  check_idle(report)
  if report.firings.map(firing => firing.taken) != expected { panic("the wrong messages left") }
  if not report.expiries.is_empty() { panic("a message expired") }
}
