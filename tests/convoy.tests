// A convoy that's a driver short, whose search would try every order of the buses.

import joins { Action, ActionKind, Channel, Machine, Report, Rule, RuleId, Rulebook, Ticket }
import ./reading { read_survey }

// A machine with all of the morning's messages posted.
data Morning {
  machine: Machine,
  duties: Channel,
  drivers: Channel,
  convoy: RuleId,
  repair_700: Action,
  wash_701: Action,
  // The duty, the buses, four drivers, the dirty bus and the defect.
  posted: List<Ticket>,
}

fn add_chore(edit book: Rulebook, name: Str, priority: Int, channel: Channel) -> ActionKind {
  var rule = Rule.new(name, priority)
  kind = book.action(name, ["fleet"])
  rule.act(kind, [rule.wait_for(channel).field("fleet")])
  book.add(rule)
  kind
}

fn new_morning(bus_count: Size, max_tries: Size?) -> Morning {
  var book = Rulebook.new(), rule = Rule.new("convoy", priority: 1)
  duties = book.channel("duty", ["number"])
  buses = book.channel("bus", ["fleet", "type"])
  drivers = book.channel("driver", ["badge", "licences"])
  defects = book.channel("defect", ["fleet"])
  dirty_buses = book.channel("dirty bus", ["fleet"])

  duty = rule.wait_for(duties)
  for _ in 0..4 {
    bus = rule.wait_for(buses)
    driver = rule.wait_for(drivers)
    rule.only_if(driver.field("licences").has_bits(bus.field("type")))
  }

  rule.act(book.action("convoy", ["number"]), [duty.field("number")])
  repair_700 = Action { kind: add_chore(edit book, "repair", 2, defects), values: [700] }
  convoy = book.add(rule)
  wash_701 = Action { kind: add_chore(edit book, "wash", 0, dirty_buses), values: [701] }

  var machine = Machine.new(book, max_tries: max_tries), posted = List<Ticket>()
  posted.push(machine.post(duties, [1]))
  for number in 0..bus_count { posted.push(machine.post(buses, [501 + number, 1])) }
  for driver in [[41, 1], [42, 1], [43, 1], [44, 2]] { posted.push(machine.post(drivers, driver)) }
  posted.push(machine.post(dirty_buses, [701]))
  posted.push(machine.post(defects, [700]))
  Morning { machine, duties, drivers, convoy, repair_700, wash_701, posted }
}

// With 100 buses, the run repairs one, and then can't tell whether there's a convoy.
fn undecided_morning() -> Morning {
  var morning = new_morning(100, 1_000_000)
  report = morning.machine.run()
  expect report.actions() == [morning.repair_700] and report.stop == :undecided(morning.convoy)
  morning
}

test "a run names the rule that it can't decide, and no worse one fires in its place" {
  var morning = undecided_morning()
  expect morning.posted.filter(ticket => not morning.machine.is_waiting(ticket))
    == morning.posted.last_items(1)

  // It can't say that it has paused either, since there may be no match.
  expect morning.machine.run(0) == Report { firings: [], stop: :undecided(morning.convoy) }
}

test "asking what the convoy's duty lacks says unknown, in both ways" {
  morning = undecided_morning()
  listed = morning.machine.waiting(morning.duties)
  expect read_survey(morning.machine, morning.duties) == listed
  [shortfall] = listed[0].shortfalls else panic("one rule waits for a duty")
  expect shortfall.rule == morning.convoy and shortfall.is_unknown()
  expect shortfall.missing.map(missing => "{missing}") == ["unknown"]
}

test "once the convoy's duty is withdrawn, dispatch goes on" {
  var morning = undecided_morning()
  expect morning.machine.withdraw(morning.posted[0])
  report = morning.machine.run()
  expect report.actions() == [morning.wash_701] and report.stop == :idle
}

test "the convoy leaves when its fourth driver signs in" {
  var morning = undecided_morning()
  morning.posted.push(morning.machine.post(morning.drivers, [45, 1]))
  numbers = Map.of(
    morning.posted.filter(ticket => morning.machine.is_waiting(ticket)),
    ticket => (ticket.serial, (morning.machine.fields(ticket) else panic("it's waiting"))[0]),
  )

  report = morning.machine.run()
  expect report.firings.size == 2 and report.firings[0].rule == morning.convoy
  expect report.firings[0].taken.map(ticket => numbers[ticket.serial])
    == [1, 501, 41, 502, 42, 503, 43, 504, 45]
  expect report.firings[1].actions == [morning.wash_701] and report.stop == :idle
  expect morning.machine.waiting(morning.drivers).map(driver => driver.fields[0]) == [44]
}

test "with four buses, the limit makes no difference" {
  var morning = new_morning(4, each(some(1_000_000), none))
  report = morning.machine.run()
  expect report.actions() == [morning.repair_700, morning.wash_701] and report.stop == :idle
  expect morning.machine.waiting(morning.duties)[0].shortfalls[0].missing.map(each => each.slot)
    == [8]
}

test "a search that gives up leaves other messages and other rules their answers" {
  var book = Rulebook.new(), pair = Rule.new("pair", priority: 1), single = Rule.new("single")
  duties = book.channel("duty", ["type"])
  buses = book.channel("bus", ["type", "seats"])
  duty = pair.wait_for(duties)
  front = pair.wait_for(buses)
  rear = pair.wait_for(buses)
  for bus in [front, rear] { pair.only_if(bus.field("type").equals(duty.field("type"))) }
  pair.only_if(rear.field("seats").above(front.field("seats")))
  for channel in [duties, buses] { single.wait_for(channel) }
  for rule in [pair, single] { book.add(rule) }

  // No two buses of type 1 make a pair, but it takes over 50 tries to find that out.
  var machine = Machine.new(book, max_tries: 50)
  for bus in List.filled(20, [1, 40]) + [[2, 40], [2, 50], [3, 40]] { machine.post(buses, bus) }
  for bus_type in 1..=3 { machine.post(duties, [bus_type]) }
  lacks = machine.waiting(duties).map(waiting => {
    waiting.shortfalls.map(each => each.missing.map(missing => "{missing}").join(", "))
  })

  expect lacks == [["unknown", ""], ["", ""], ["bus with type 3", ""]]
}
