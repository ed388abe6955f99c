// A convoy that's a driver short, whose search would try every order of the buses.

import joins { Action, ActionKind, Channel, Machine, Report, Rule, RuleId, Rulebook, Ticket }
import ./views { read_survey }

data Depot {
  machine: Machine,
  duties: Channel,
  drivers: Channel,
  convoy: RuleId,
  repair_700: Action,
  wash_701: Action,
  // The duty, the buses, four drivers, the dirty bus and the defect.
  posted: List<Ticket>,
}

fn add_chore(edit book: Rulebook, name: Str, priority: Int, channel: Channel) -> ActionKind {
  var rule = Rule.new(name, priority)
  kind = book.action(name, ["fleet"])
  rule.act(kind, [rule.wait_for(channel).field("fleet")])
  book.add(rule)
  kind
}

fn new_depot(bus_count: Size, max_tries: Size?) -> Depot {
  var book = Rulebook.new(), rule = Rule.new("convoy", priority: 1)
  duties = book.channel("duty", ["number"])
  buses = book.channel("bus", ["fleet", "type"])
  drivers = book.channel("driver", ["badge", "licences"])
  defects = book.channel("defect", ["fleet"])
  dirty_buses = book.channel("dirty bus", ["fleet"])

  duty = rule.wait_for(duties)
  for _ in 0..4 {
    bus = rule.wait_for(buses)
    driver = rule.wait_for(drivers)
    rule.only_if(driver.field("licences").has_bits(bus.field("type")))
  }

  rule.act(book.action("convoy", ["number"]), [duty.field("number")])
  repair_700 = Action { kind: add_chore(edit book, "repair", 2, defects), values: [700] }
  convoy = book.add(rule)
  wash_701 = Action { kind: add_chore(edit book, "wash", 0, dirty_buses), values: [701] }

  var machine = Machine.new(book, max_tries: max_tries), posted = List<Ticket>()
  posted.push(machine.post(duties, [1]))
  for number in 0..bus_count { posted.push(machine.post(buses, [501 + number, 1])) }
  for driver in [[41, 1], [42, 1], [43, 1], [44, 2]] { posted.push(machine.post(drivers, driver)) }
  posted.push(machine.post(dirty_buses, [701]))
  posted.push(machine.post(defects, [700]))
  Depot { machine, duties, drivers, convoy, repair_700, wash_701, posted }
}

// With 100 buses, the run repairs one, and then can't tell whether there's a convoy.
fn undecided_depot() -> Depot {
  var depot = new_depot(100, 1_000_000)
  report = depot.machine.run()
  expect report.actions() == [depot.repair_700] and report.stop == :undecided(depot.convoy)
  depot
}

test "a run names the rule that it can't decide, and no worse one fires in its place" {
  var depot = undecided_depot()
  expect depot.posted.filter(ticket => not depot.machine.is_waiting(ticket))
    == depot.posted.last_items(1)

  // It can't say that it has paused either, since there may be no match.
  expect depot.machine.run(0) == Report { firings: [], stop: :undecided(depot.convoy) }
}

test "asking what the convoy's duty lacks says unknown, in both ways" {
  depot = undecided_depot()
  listed = depot.machine.waiting(depot.duties)
  expect read_survey(depot.machine, depot.duties) == listed
  [shortfall] = listed[0].shortfalls else panic("one rule waits for a duty")
  expect shortfall.rule == depot.convoy and shortfall.is_unknown()
  expect shortfall.missing.map(missing => "{missing}") == ["unknown"]
}

test "once the convoy's duty is withdrawn, dispatch goes on" {
  var depot = undecided_depot()
  expect depot.machine.withdraw(depot.posted[0])
  report = depot.machine.run()
  expect report.actions() == [depot.wash_701] and report.stop == :idle
}

test "the convoy leaves when its fourth driver signs in" {
  var depot = undecided_depot()
  depot.posted.push(depot.machine.post(depot.drivers, [45, 1]))
  numbers = Map.of(
    depot.posted.filter(ticket => depot.machine.is_waiting(ticket)),
    ticket => (ticket.serial, (depot.machine.fields(ticket) else panic("it's waiting"))[0]),
  )

  report = depot.machine.run()
  expect report.firings.size == 2 and report.firings[0].rule == depot.convoy
  expect report.firings[0].taken.map(ticket => numbers[ticket.serial])
    == [1, 501, 41, 502, 42, 503, 43, 504, 45]
  expect report.firings[1].actions == [depot.wash_701] and report.stop == :idle
  expect depot.machine.waiting(depot.drivers).map(driver => driver.fields[0]) == [44]
}

test "with four buses, the limit makes no difference" {
  var depot = new_depot(4, each(some(1_000_000), none))
  report = depot.machine.run()
  expect report.actions() == [depot.repair_700, depot.wash_701] and report.stop == :idle
  expect depot.machine.waiting(depot.duties)[0].shortfalls[0].missing.map(each => each.slot) == [8]
}

test "a search that gives up leaves other messages and other rules their answers" {
  var book = Rulebook.new(), pair = Rule.new("pair", priority: 1), single = Rule.new("single")
  duties = book.channel("duty", ["type"])
  buses = book.channel("bus", ["type", "seats"])
  duty = pair.wait_for(duties)
  front = pair.wait_for(buses)
  rear = pair.wait_for(buses)
  for bus in [front, rear] { pair.only_if(bus.field("type").equals(duty.field("type"))) }
  pair.only_if(rear.field("seats").above(front.field("seats")))
  for channel in [duties, buses] { single.wait_for(channel) }
  for rule in [pair, single] { book.add(rule) }

  // No two buses of type 1 make a pair, but it takes over 50 tries to find that out.
  var machine = Machine.new(book, max_tries: 50)
  for bus in List.filled(20, [1, 40]) + [[2, 40], [2, 50], [3, 40]] { machine.post(buses, bus) }
  for bus_type in 1..=3 { machine.post(duties, [bus_type]) }
  lacks = machine.waiting(duties).map(waiting => {
    waiting.shortfalls.map(each => each.missing.map(missing => "{missing}").join(", "))
  })

  expect lacks == [["unknown", ""], ["", ""], ["bus with type 3", ""]]
}
