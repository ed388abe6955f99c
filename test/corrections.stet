// Corrects each of 2,000 waiting drivers with a run after each, and then 100,000 drivers or buses
// before one run.

import joins { Channel, Machine, Report, Rule, Rulebook }
import random
import ./timing { check_growth }

const driver_count = 2000
const duty_count = 200
const routes = 20

data Depot { machine: Machine, duties: Channel, drivers: Channel }

fn new_depot() -> Depot {
  var book = Rulebook.new(), rule = Rule.new("departure")
  duties = book.channel("duty", ["number", "route", "ends"])
  drivers = book.channel("driver", ["badge", "route", "until"])
  book.set_overdue(duties, book.channel("late duty", ["number", "route", "ends"]))
  duty = rule.wait_for(duties)
  driver = rule.wait_for(drivers)
  rule.only_if(driver.field("route").equals(duty.field("route")))
  rule.only_if(driver.field("until").at_least(duty.field("ends")))
  depart = book.action("depart", ["number", "badge", "until"])
  rule.act(depart, [duty.field("number"), driver.field("badge"), driver.field("until")])
  book.add(rule)
  Depot { machine: Machine.new(book), duties, drivers }
}

fn Depot.run_idly(edit self) {
  if @machine.run() != (Report { firings: [], stop: :idle }) { panic("a run wasn't idle") }
}

// No driver can stay for any duty, before or after.
fn check(name: Str, corrected: fn(Int) -> List<Int>) {
  start = Clock.monotonic()
  var depot = new_depot()
  numbers = List.filled_by(driver_count, at => at + 1)
  tickets = numbers.map(n => depot.machine.post(depot.drivers, [n, n % routes, 1100]))
  for n in 1..=duty_count { depot.machine.post(depot.duties, [n, n % routes, 1200]) }
  for n in reverse 1..=driver_count {
    if not depot.machine.correct(tickets[n - 1], corrected(n)) { panic("a driver had gone") }
    depot.run_idly()
  }

  listed = depot.machine.waiting(depot.drivers)
  elapsed = Clock.monotonic() - start
  Console.print("{name}: {elapsed.ms()} ms")
  if elapsed >= 2s { panic("it took two seconds or more") }
  if listed.map(driver => driver.ticket) != tickets { panic("a driver is out of place") }
  if listed.map(driver => driver.fields) != numbers.map(corrected) { panic("a field is wrong") }
}

// Each route has 30 drivers and 30 duties.
fn correct_all_at_once(count: Size) {
  var depot = new_depot()
  tickets = List.filled_by(count, n => depot.machine.post(depot.drivers, [n, n / 30, 1100]))
  for n in 0..count { depot.machine.post(depot.duties, [n, n / 30, 1200]) }
  depot.run_idly()
  for n, ticket in tickets {
    if not depot.machine.correct(ticket, [n, n / 30, 1000]) { panic("a driver had gone") }
  }

  depot.run_idly()
}

// Yesterday's buses left in random order, so today's are scattered in memory.
fn check_buses(count: Size) {
  var book = Rulebook.new(), rule = Rule.new("departure"), rng = random.new(1)
  duties = book.channel("duty", ["number"])
  buses = book.channel("bus", ["fleet", "checked"])
  rule.wait_for(duties)
  rule.only_if(rule.wait_for(buses).field("checked").equals(:constant(1)))
  book.add(rule)

  var machine = Machine.new(book), order = List.filled_by(count, fleet => fleet)
  yesterday = List.filled_by(count, fleet => machine.post(buses, [fleet, 0]))
  rng.shuffle(edit order)
  for fleet in order {
    if not machine.withdraw(yesterday[fleet]) { panic("a bus had gone") }
  }

  today = List.filled_by(count, fleet => machine.post(buses, [fleet, 0]))
  rng.shuffle(edit order)
  for fleet in order {
    if not machine.correct(today[fleet], [fleet, 1]) { panic("a bus had gone") }
  }

  expected = [machine.post(duties, [1]), today[0], machine.post(duties, [2]), today[1]]
  report = machine.run()
  if report.stop != :idle { panic("the run wasn't idle") }
  if report.firings.flat_map(firing => firing.taken) != expected { panic("the wrong buses left") }
}

fn main() {
  check("leaving earlier", n => [n, n % routes, 1000])
  check("changing routes", n => [n, (n + 1) % routes, 1000])
  check_growth("all at once", scale => correct_all_at_once(100_000 * scale))
  check_growth("checking buses", scale => check_buses(100_000 * scale))
}
