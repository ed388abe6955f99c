// Runs 100,000 duties that are each held for ages, and then expire unanswered.

import joins { Expiry, Machine }
import ../tests/depots { standby_depot }
import ./timing { check_time }

const count = 100_000
const gap = 1_000_000_000

// Posts the duties, latest first, and then runs to each of these times.
fn expire_all(times: [Int]) {
  depot = standby_depot()
  var machine = Machine.new(depot.book), expiries = List<Expiry>()
  for n in reverse 1..=count {
    machine.post(depot.duties, [n, 0], from: n * gap, until: n * gap + 1)
  }

  for time in times { expiries.append(machine.run_to(time).expiries) }

  late = machine.waiting(depot.late_duties)
  if expiries.size != count or late.size != count { panic("not every duty expired") }
  for at, expiry in expiries {
    n = at + 1
    if expiry.fields != [n, 0] or expiry.time != n * gap + 1 { panic("an expiry is out of place") }
    if late[at].fields != [n, 0] or expiry.overdue != late[at].ticket {
      panic("a late duty is out of place")
    }
  }
}

fn main() {
  check_time("one run", () => expire_all([Int.max_value()]))
  check_time("a run to each end", () => expire_all(List.filled_by(count, at => (at + 1) * gap + 1)))
}
