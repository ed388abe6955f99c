// Corrects each of 2,000 waiting drivers with a run after each, and then 100,000 drivers or buses
// before one run.

import joins { Machine, Rule, Rulebook }
import random
import ../tests/depots { crew_depot }
import ./reports { check_taken }
import ./timing { check_growth, check_time }

const driver_count = 2000
const duty_count = 200
const routes = 20

// No driver can stay for any duty, before or after.
fn correct_one_at_a_time(corrected: fn(Int) -> List<Int>) {
  depot = crew_depot()
  var machine = Machine.new(depot.book)
  numbers = List.filled_by(driver_count, at => at + 1)
  tickets = numbers.map(n => machine.post(depot.drivers, [n, n % routes, 1100]))
  for n in 1..=duty_count { machine.post(depot.duties, [n, n % routes, 1200]) }
  for n in reverse 1..=driver_count {
    if not machine.correct(tickets[n - 1], corrected(n)) { panic("a driver had gone") }
    check_taken(machine.run(), [])
  }

  listed = machine.waiting(depot.drivers)
  if listed.map(driver => driver.ticket) != tickets { panic("a driver is out of place") }
  if listed.map(driver => driver.fields) != numbers.map(corrected) { panic("a field is wrong") }
}

// Each route has 30 drivers and 30 duties.
fn correct_all_at_once(count: Size) {
  depot = crew_depot()
  var machine = Machine.new(depot.book)
  tickets = List.filled_by(count, n => machine.post(depot.drivers, [n, n / 30, 1100]))
  for n in 0..count { machine.post(depot.duties, [n, n / 30, 1200]) }
  check_taken(machine.run(), [])
  for n, ticket in tickets {
    if not machine.correct(ticket, [n, n / 30, 1000]) { panic("a driver had gone") }
  }

  check_taken(machine.run(), [])
}

// Yesterday's buses left in random order, so today's are scattered in memory.
fn check_buses(count: Size) {
  var book = Rulebook.new(), rule = Rule.new("departure"), rng = random.new(1)
  duties = book.channel("duty", ["number"])
  buses = book.channel("bus", ["fleet", "checked"])
  rule.wait_for(duties)
  rule.only_if(rule.wait_for(buses).field("checked").equals(:constant(1)))
  book.add(rule)

  var machine = Machine.new(book), order = List.filled_by(count, fleet => fleet)
  yesterday = List.filled_by(count, fleet => machine.post(buses, [fleet, 0]))
  rng.shuffle(edit order)
  for fleet in order {
    if not machine.withdraw(yesterday[fleet]) { panic("a bus had gone") }
  }

  today = List.filled_by(count, fleet => machine.post(buses, [fleet, 0]))
  rng.shuffle(edit order)
  for fleet in order {
    if not machine.correct(today[fleet], [fleet, 1]) { panic("a bus had gone") }
  }

  (first, second) = (machine.post(duties, [1]), machine.post(duties, [2]))
  check_taken(machine.run(), [[first, today[0]], [second, today[1]]])
}

fn main() {
  check_time("leaving earlier", () => correct_one_at_a_time(n => [n, n % routes, 1000]))
  check_time("changing routes", () => correct_one_at_a_time(n => [n, (n + 1) % routes, 1000]))
  check_growth("all at once", scale => correct_all_at_once(100_000 * scale))
  check_growth("checking buses", scale => check_buses(100_000 * scale))
}
