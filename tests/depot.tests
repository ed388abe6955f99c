// Mornings at a depot, through the package's public names.

import joins { Channel, Fault, Machine, Report, Rule, Rulebook }
import ./depots { Depot }
import ./reading { lacks, values }

// A duty needs a driver who knows its route and can stay to its end, and a bus of its type.
fn departure(edit depot: Depot, name: Str, priority: Int) -> Rule {
  var rule = Rule.new(name, priority)
  duty = rule.wait_for(depot.duties)
  driver = rule.wait_for(depot.drivers)
  bus = rule.wait_for(depot.buses)
  rule.only_if(driver.field("route").equals(duty.field("route")))
  rule.only_if(driver.field("until").at_least(duty.field("ends")))
  rule.only_if(bus.field("type").equals(duty.field("type")))
  depart = depot.book.action(name, ["duty", "driver", "bus"])
  rule.act(depart, [duty.field("number"), driver.field("badge"), bus.field("fleet")])
  rule
}

fn bus_depot() -> Depot {
  var depot =
    Depot.new(["number", "route", "type", "ends"], ["badge", "route", "until"], ["fleet", "type"])
  rule = departure(edit depot, "departure", 0)
  depot.book.add(rule)
  depot
}

test "a departure waits for all three, in whatever order they turn up" {
  depot = bus_depot()
  var machine = Machine.new(depot.book)
  var arrivals: List<(Channel, List<Int>)> = [
    (depot.duties, [1, 7, 2, 900]),
    (depot.drivers, [40, 7, 900]),
    (depot.buses, [500, 2]),
  ]

  for pick in [each(0..3), each(0..2), 0] {
    (channel, fields) = arrivals.remove(pick)
    machine.post(channel, fields)
    report = machine.run()
    expect report.stop == :idle
    expect values(report) == if arrivals.is_empty() { [[1, 40, 500]] } else { [] }
  }
}

test "the oldest duty that can leave gets its oldest suitable driver and bus" {
  depot = bus_depot()
  var machine = Machine.new(depot.book)
  for bus in [[500, 1], [501, 2], [502, 2], [503, 2]] { machine.post(depot.buses, bus) }
  for driver in [[40, 7, 899], [41, 8, 900], [42, 7, 900], [43, 7, 999]] {
    machine.post(depot.drivers, driver)
  }

  stuck = machine.post(depot.duties, [1, 7, 3, 900])
  machine.post(depot.duties, [2, 7, 2, 900])
  machine.post(depot.duties, [3, 7, 1, 800])
  expect values(machine.run()) == [[2, 42, 501], [3, 40, 500]]
  expect machine.fields(stuck) == [1, 7, 3, 900]
}

test "a higher priority wins the only bus, and a tie goes to the rule that was added first" {
  priority = each(Int.min_value(), 0, 1, Int.max_value())
  var depot = bus_depot(), school = departure(edit depot, "school", priority)
  school.only_if(school.slots[0].field("route").equals(:constant(9)))
  depot.book.add(school)

  var machine = Machine.new(depot.book)
  for duty in [[1, 7, 2, 900], [2, 9, 2, 900]] { machine.post(depot.duties, duty) }
  for driver in [[40, 7, 900], [41, 9, 900]] { machine.post(depot.drivers, driver) }
  machine.post(depot.buses, [500, 2])
  expect values(machine.run()) == if priority > 0 { [[2, 41, 500]] } else { [[1, 40, 500]] }
}

test "a driver who has signed out isn't sent, and one who has left can't sign out" {
  depot = bus_depot()
  var machine = Machine.new(depot.book)
  first = machine.post(depot.drivers, [40, 7, 900])
  expect machine.withdraw(first)
  second = machine.post(depot.drivers, [41, 7, 900])
  expect not machine.withdraw(first)

  machine.post(depot.duties, [1, 7, 2, 900])
  machine.post(depot.buses, [500, 2])
  expect values(machine.run()) == [[1, 41, 500]]
  expect not machine.withdraw(second)
}

test "each waiting duty says what it still lacks" {
  depot = bus_depot()
  var machine = Machine.new(depot.book)
  for duty in [[1, 7, 2, 900], [2, 8, 1, 900], [3, 7, 2, 950]] { machine.post(depot.duties, duty) }
  machine.post(depot.drivers, [40, 7, 900])
  machine.post(depot.buses, [500, 1])
  expect machine.run().firings.is_empty()
  expect lacks(machine, depot.duties) == [
    "[1, 7, 2, 900] lacks [bus with type 2]",
    "[2, 8, 1, 900] lacks [driver with route 8]",
    "[3, 7, 2, 950] lacks [driver with route 7, bus with type 2]",
  ]

  expect lacks(machine, depot.drivers) == ["[40, 7, 900] lacks [bus]"]
}

test "a post that doesn't fit its channel is refused" {
  depot = bus_depot()
  expect Machine.new(depot.book).post(depot.buses, [500]) fails :wrong_field_count("bus", 2, 1)
  expect Machine.new(Rulebook.new()).post(depot.buses, [500, 2]) fails :foreign_channel
}

test "two slots on one channel need two messages" {
  var book = Rulebook.new(), rule = Rule.new("crew")
  drivers = book.channel("driver", [])
  for _ in 0..2 { rule.wait_for(drivers) }
  book.add(rule)

  var machine = Machine.new(book)
  first = machine.post(drivers, [])
  expect machine.run().firings.is_empty()
  expect lacks(machine, drivers) == ["[] lacks [driver, driver]"]  // It could fill either slot.
  second = machine.post(drivers, [])
  expect machine.run().firings.map(firing => firing.taken) == [[first, second]]
}

test "a rule that feeds itself pauses at the limit, and stops whole at a value that's too large" {
  var book = Rulebook.new(), rule = Rule.new("double")
  counts = book.channel("count", ["n"])
  show = book.action("show", ["n"])
  n = rule.wait_for(counts).field("n")
  rule.act(show, [n])
  rule.send(counts, [n.plus(n)])
  id = book.add(rule)

  var machine = Machine.new(book)
  machine.post(counts, [1])
  expect machine.run(0).stop == :paused
  expect values(machine.run(3)) == [[1], [2], [4]]

  report = machine.run()
  expect values(report).last() == [1 << 61]
  culprit = report.firings[report.firings.size - 1].sent[0]
  expect report.stop == :faulted(Fault { rule: id, messages: [culprit] })
  expect machine.fields(culprit) == [1 << 62]
  expect machine.run() == Report { firings: [], stop: report.stop }
  expect machine.withdraw(culprit) and machine.run().stop == :idle
}

test "the bitmasks hold more channels and rules than a word has bits" {
  var book = Rulebook.new()
  stages = List.filled_by(200, at => book.channel("stage {at}", []))
  for at in 0..199 {
    var rule = Rule.new("pass {at}", priority: at % 7)
    rule.wait_for(stages[at])
    rule.send(stages[at + 1], [])
    book.add(rule)
  }

  var machine = Machine.new(book)
  machine.post(stages[0], [])
  report = machine.run(199)
  expect report.firings.map(firing => Int(firing.rule.number)) == List.filled_by(199, at => at)
  expect report.stop == :idle
}

// With the trainer missing, the bus is looked up by two fields that no other search uses together.
test "partners still have to suit each other when a slot before them is missing" {
  var book = Rulebook.new(), rule = Rule.new("training run")
  channels =
    ["duty", "trainer", "driver", "bus"].map(name => book.channel(name, ["bay", "model", "depot"]))
  [duty, trainer, driver, bus] = channels.map(each => rule.wait_for(each)) else panic("there are 4")
  for (name, other) in [("bay", trainer), ("model", driver), ("depot", duty)] {
    rule.only_if(bus.field(name).equals(other.field(name)))
  }

  book.add(rule)
  var machine = Machine.new(book)
  machine.post(duty.channel, [0, 0, 5])
  machine.post(driver.channel, [0, 2, 0])
  machine.post(bus.channel, [0, 3, 5])
  expect lacks(machine, duty.channel) == ["[0, 0, 5] lacks [trainer, bus with depot 5]"]
  machine.post(bus.channel, [0, 2, 5])
  expect lacks(machine, duty.channel) == ["[0, 0, 5] lacks [trainer]"]
}
