// Runs 100,000 duties that are each held for ages, and then expire unanswered.

import joins { Channel, Expiry, Machine, Rule, Rulebook }

const count = 100_000
const gap = 1_000_000_000

data Depot { machine: Machine, duties: Channel, late_duties: Channel }

fn new_depot() -> Depot {
  var book = Rulebook.new()
  duties = book.channel("duty", ["number", "ends"])
  late_duties = book.channel("late duty", ["number", "ends"])
  book.set_overdue(duties, late_duties)
  for (name, priority, work, staff) in [
    ("depart", 1, duties, book.channel("driver", ["badge"])),
    ("cover", 0, late_duties, book.channel("standby", ["badge"])),
  ] {
    var rule = Rule.new(name, priority)
    values = [rule.wait_for(work).field("number"), rule.wait_for(staff).field("badge"), :now]
    rule.act(book.action(name, ["number", "badge", "time"]), values)
    book.add(rule)
  }

  Depot { machine: Machine.new(book), duties, late_duties }
}

// Posts the duties, latest first, and then runs to each of these times.
fn check(name: Str, times: [Int]) {
  start = Clock.monotonic()
  var depot = new_depot(), expiries = List<Expiry>()
  for n in reverse 1..=count {
    depot.machine.post(depot.duties, [n, 0], from: n * gap, until: n * gap + 1)
  }

  for time in times { expiries.append(depot.machine.run_to(time).expiries) }
  elapsed = Clock.monotonic() - start
  Console.print("{name}: {elapsed.ms()} ms")
  if elapsed >= 2s { panic("it took two seconds or more") }

  late = depot.machine.waiting(depot.late_duties)
  if expiries.size != count or late.size != count { panic("not every duty expired") }
  for at, expiry in expiries {
    n = at + 1
    if expiry.fields != [n, 0] or expiry.time != n * gap + 1 { panic("an expiry is out of place") }
    if late[at].fields != [n, 0] or expiry.overdue != late[at].ticket {
      panic("a late duty is out of place")
    }
  }
}

fn main() {
  check("one run", [Int.max_value()])
  check("a run to each end", List.filled_by(count, at => (at + 1) * gap + 1))
}
