// One morning at a bus depot. Duties, drivers and buses turn up in no useful order, and three rules
// turn them into departures. Times are written as on a timetable, so 930 is half past nine.
//
// This morning needs no clock. The next one, in timetabled.stet, is run by one.

import joins { ActionKind, Channel, Machine, Rule, Rulebook }
import ./timetabled

const single_decker = 1
const double_decker = 2
const school_route = 90

data Depot {
  book: Rulebook,
  duties: Channel,
  drivers: Channel,
  parked_buses: Channel,
  checked_buses: Channel,
  mechanics: Channel,
  depart: ActionKind,
  repair: ActionKind,
}

// A mechanic checks a bus, and is free again at once unless it needs work.
fn inspection(depot: Depot) -> Rule {
  var rule = Rule.new("inspection", priority: 2)
  bus = rule.wait_for(depot.parked_buses)
  mechanic = rule.wait_for(depot.mechanics)
  rule.branch(
    bus.field("defects").equals(:constant(0)),
    [
      :send(depot.checked_buses, [bus.field("fleet"), bus.field("decks")]),
      :send(depot.mechanics, [mechanic.field("badge")]),
    ],
    [:act(depot.repair, [bus.field("fleet"), mechanic.field("badge")])],
  )

  rule
}

// With a route, the rule takes only that route's duties.
fn departure(depot: Depot, name: Str, priority: Int, route: Int? = none) -> Rule {
  var rule = Rule.new(name, priority)
  duty = rule.wait_for(depot.duties)
  driver = rule.wait_for(depot.drivers)
  bus = rule.wait_for(depot.checked_buses)
  if route is some(number) { rule.only_if(duty.field("route").equals(:constant(number))) }
  rule.only_if(driver.field("route").equals(duty.field("route")))
  rule.only_if(driver.field("until").at_least(duty.field("ends")))
  rule.only_if(bus.field("decks").equals(duty.field("decks")))
  rule.act(depot.depart, [duty.field("number"), driver.field("badge"), bus.field("fleet")])
  rule
}

fn new_depot() -> Depot {
  var book = Rulebook.new()
  duties = book.channel("duty", ["number", "route", "decks", "ends"])
  drivers = book.channel("driver", ["badge", "route", "until"])
  parked_buses = book.channel("parked bus", ["fleet", "decks", "defects"])
  checked_buses = book.channel("checked bus", ["fleet", "decks"])
  mechanics = book.channel("mechanic", ["badge"])
  depart = book.action("depart", ["duty", "driver", "bus"])
  repair = book.action("repair", ["bus", "mechanic"])

  var depot = Depot {
    book,
    duties,
    drivers,
    parked_buses,
    checked_buses,
    mechanics,
    depart,
    repair,
  }

  depot.book.add(inspection(depot))
  depot.book.add(departure(depot, "school run", 1, school_route))
  depot.book.add(departure(depot, "departure", 0))
  depot
}

fn dispatch(edit machine: Machine, depot: Depot, news: Str) {
  Console.print(news)
  report = machine.run()
  for action in report.actions() {
    match action.values {
      [duty, driver, bus] if action.kind == depot.depart =>
        Console.print("  Duty {duty} LEAVES with driver {driver} and bus {bus}.")
      [bus, mechanic] if action.kind == depot.repair =>
        Console.print("  Mechanic {mechanic} takes bus {bus} to the workshop.")
      else => panic("the rules have no other actions")
    }
  }

  if report.stop != :idle {
    panic("the rules do no arithmetic, and the run had no limit")
  }

  for duty in machine.survey(depot.duties).messages() {
    // The first shortfall is for the best rule that could take this duty.
    best = duty.shortfalls().first() else panic("a departure takes any duty")
    lacks = best.missing().map(missing => "a suitable {missing}").join(", and ")
    Console.print("  Duty {duty.fields[0]} lacks {lacks}.")
  }
}

fn main() {
  depot = new_depot()
  var machine = Machine.new(depot.book)

  machine.post(depot.duties, [1, 12, double_decker, 1300])
  machine.post(depot.duties, [2, school_route, double_decker, 930])
  machine.post(depot.duties, [3, 35, single_decker, 1400])
  dispatch(edit machine, depot, "05:00 The duties go up. Duty 2 is the school run.")

  machine.post(depot.drivers, [41, 12, 1330])
  machine.post(depot.drivers, [42, school_route, 1000])
  machine.post(depot.drivers, [43, 35, 1100])
  dispatch(edit machine, depot, "05:20 Three drivers sign in, but 43 can't stay until duty 3 ends.")

  machine.post(depot.parked_buses, [501, double_decker, 0])
  machine.post(depot.parked_buses, [302, single_decker, 0])
  machine.post(depot.parked_buses, [502, double_decker, 1])
  machine.post(depot.mechanics, [7])
  dispatch(edit machine, depot, "05:40 A mechanic checks three buses. One double-decker passes.")

  machine.post(depot.drivers, [44, 35, 1500])
  dispatch(edit machine, depot, "05:55 A relief driver signs in for route 35.")

  machine.post(depot.parked_buses, [502, double_decker, 0])
  machine.post(depot.mechanics, [7])
  dispatch(edit machine, depot, "06:15 Bus 502 is back from the workshop.")

  Console.print("")
  timetabled.run_morning()
}
