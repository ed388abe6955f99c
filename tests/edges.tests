// Corners that a caller can come to rely on, at a depot with one plain rule.

import joins { Expiry, Machine, Rule, Rulebook }
import ./depots { Depot }
import ./reading { lacks, nothing_fired, values }

// A duty needs a driver with its route, and any bus.
fn plain_depot(label: Int = 0) -> Depot {
  var depot = Depot.new(["number", "route"], ["badge", "route"], ["fleet"], label)
  var rule = Rule.new("departure", priority: 1)
  duty = rule.wait_for(depot.duties)
  driver = rule.wait_for(depot.drivers)
  rule.wait_for(depot.buses)
  rule.only_if(driver.field("route").equals(duty.field("route")))
  depart = depot.book.action("depart", ["number", "badge"])
  rule.act(depart, [duty.field("number"), driver.field("badge")])
  depot.book.add(rule)
  depot
}

test "a driver with no start waits from the clock's time, however far behind that is" {
  depot = plain_depot()
  var machine = Machine.new(depot.book)
  machine.post(depot.buses, [501])
  duty = machine.post(depot.duties, [1, 12], from: 300, until: 310)
  expect machine.run_to(305) == nothing_fired

  from = each(none, some(400))
  driver = machine.post(depot.drivers, [41, 12], from)
  report = machine.run_to(400)
  expect report.stop == :idle and machine.now() == 400
  if from is none {
    expect report.firings.map(firing => firing.time) == [305] and values(report) == [[1, 41]]
    expect report.expiries.is_empty()
  } else {
    expect report.firings.is_empty() and machine.is_waiting(driver)
    expect report.expiries == [Expiry { ticket: duty, fields: [1, 12], time: 310 }]
  }
}

test "a copy of a machine takes the original's tickets, and leaves the original alone" {
  depot = plain_depot()
  var machine = Machine.new(depot.book, label: 7)
  machine.post(depot.duties, [1, 12])
  machine.post(depot.buses, [501])
  driver = machine.post(depot.drivers, [41, 35])
  expect machine.run() == nothing_fired

  var trial = copy machine
  expect trial.correct(driver, [41, 12]) and values(trial.run_to(10)) == [[1, 41]]
  expect machine.run() == nothing_fired and machine.now() == 0
  expect machine.is_waiting(driver) and machine.fields(driver) == [41, 35]
  expect lacks(machine, depot.duties) == ["[1, 12] lacks [driver with route 12]"]
}

test "three duties are all said to have the one driver, until one of them takes it" {
  depot = plain_depot()
  var machine = Machine.new(depot.book)
  for number in 1..=3 { machine.post(depot.duties, [number, 12]) }
  machine.post(depot.drivers, [41, 12])
  expect machine.run() == nothing_fired
  expect lacks(machine, depot.duties) == [1, 2, 3].map(number => "[{number}, 12] lacks [bus]")

  machine.post(depot.buses, [501])
  expect values(machine.run()) == [[1, 41]]
  expect lacks(machine, depot.duties)
    == [2, 3].map(number => "[{number}, 12] lacks [driver with route 12, bus]")
}

test "a run with no firings left still moves the clock, until a rule has a match" {
  depot = plain_depot()
  var machine = Machine.new(depot.book)
  machine.post(depot.buses, [501])
  early = machine.post(depot.drivers, [40, 12], until: 200)
  machine.post(depot.drivers, [41, 12], from: 250)
  machine.post(depot.duties, [1, 12], from: 300)
  paused = machine.run_to(400, max_firings: 0)
  expect paused.expiries == [Expiry { ticket: early, fields: [40, 12], time: 200 }]
  expect paused.firings.is_empty() and paused.stop == :paused and machine.now() == 300

  rest = machine.run_to(400)
  expect values(rest) == [[1, 41]] and rest.firings[0].time == 300
  expect rest.stop == :idle and machine.now() == 400
}

fn error_text<E: Shown>(call: fn() fails E) -> Text? {
  call() catch error { return "{error}" }
  none
}

test "a run or a post that's refused says why" {
  depot = plain_depot()
  var machine = Machine.new(depot.book)
  expect machine.run_to(400) == nothing_fired
  expect error_text(() => { _ = machine.run_to(399) })
    == "can't run to 399, since the clock is already at 400"
  expect error_text(() => { machine.post(depot.buses, [501, 2]) })
    == "bus has 1 field, but was given 2"
  expect error_text(() => { machine.post(depot.drivers, [41]) })
    == "driver has 2 fields, but was given 1"
  expect error_text(() => { machine.post(plain_depot(label: 1).buses, [501]) })
    == "the channel comes from another rulebook"
}

test "a rule is refused for its name, then its slots, then its parts, and then its contents" {
  (name, bus_count, condition_count, text) = each(
    ("departure", 33, 4000, "the name departure is used twice"),
    ("huge", 33, 4000, "a rule can't have over 32 slots"),
    ("huge", 1, 4000, "a rule can't have over 10,000 parts"),
    ("huge", 1, 1, "bus has no field named flete"),
  )

  var depot = plain_depot(), rule = Rule.new(name)
  for _ in 0..bus_count { rule.wait_for(depot.buses) }
  for _ in 0..condition_count {
    rule.only_if(rule.slots[0].field("flete").equals(:constant(1)))
  }

  expect error_text(() => { depot.book.add(rule) }) == text
}

test "a rule with seven slots competes for a driver as any other does" {
  priority = each(2, 1, 0)
  var depot = plain_depot(), rule = Rule.new("special", priority)
  number = rule.wait_for(depot.specials).field("number")
  for _ in 0..6 { rule.wait_for(depot.drivers) }
  rule.act(depot.book.action("special", ["number"]), [number])
  depot.book.add(rule)

  var machine = Machine.new(depot.book)
  special = machine.post(depot.specials, [9])
  machine.post(depot.buses, [501])
  duty = machine.post(depot.duties, [1, 12])
  drivers = List.filled_by(5, at => machine.post(depot.drivers, [41 + at, 35]))
  expect machine.run() == nothing_fired

  last = machine.post(depot.drivers, [46, 12])
  report = machine.run()
  expect report.stop == :idle
  if priority == 2 {
    expect report.firings.map(firing => firing.taken) == [[special] + drivers + [last]]
    expect machine.is_waiting(duty)
  } else {
    expect values(report) == [[1, 46]]
    expect machine.is_waiting(special) and drivers.all(driver => machine.is_waiting(driver))
  }
}
