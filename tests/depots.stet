// The rulebooks that tests and scripts share. This isn't a .tests file, since the scripts in test/
// couldn't import one.

import joins { Channel, Expr, Rule, Rulebook }

// Every depot has all of these channels, though its rules wait on only some.
pub data Depot {
  book: Rulebook,
  duties: Channel,
  late_duties: Channel,
  drivers: Channel,
  standbys: Channel,
  buses: Channel,
  specials: Channel,
}

// Takes the fields of a duty, a driver and a bus. It has no rules yet.
pub fn Depot.new(duty: [Text], driver: [Text], bus: [Text] = [], label: Int = 0) -> Depot {
  var book = Rulebook.new(label)
  duties = book.channel("duty", duty)
  late_duties = book.channel("late duty", duty)
  drivers = book.channel("driver", driver)
  standbys = book.channel("standby", driver)
  buses = book.channel("bus", bus)
  specials = book.channel("special", ["number"])
  Depot { book, duties, late_duties, drivers, standbys, buses, specials }
}

// A duty needs a crew of drivers who know its route and can stay to its end. There's an action for
// each of them.
pub fn crew_depot(crew_size: Size = 1, label: Int = 0) -> Depot {
  var depot = Depot.new(["number", "route", "ends"], ["badge", "route", "until"], label: label)
  depot.book.set_overdue(depot.duties, depot.late_duties)
  depart = depot.book.action("depart", ["number", "badge", "until"])

  var rule = Rule.new("departure", priority: 1)
  duty = rule.wait_for(depot.duties)
  for _ in 0..crew_size {
    driver = rule.wait_for(depot.drivers)
    rule.only_if(driver.field("route").equals(duty.field("route")))
    rule.only_if(driver.field("until").at_least(duty.field("ends")))
    rule.act(depart, [duty.field("number"), driver.field("badge"), driver.field("until")])
  }

  depot.book.add(rule)
  depot
}

// Any driver can take a duty, and any standby can cover one that's overdue.
pub fn standby_depot(drivers_return: Bool = false) -> Depot {
  var depot = Depot.new(["number", "ends"], ["badge"])
  depot.book.set_overdue(depot.duties, depot.late_duties)

  var depart = pairing(edit depot.book, "depart", 1, depot.duties, depot.drivers)
  if drivers_return {
    depart.send(
      depot.drivers,
      [depart.slots[1].field("badge")],
      from: depart.slots[0].field("ends").plus(:constant(30)),
      until: Expr.now.plus(:constant(600)),
    )
  }

  cover = pairing(edit depot.book, "cover", 0, depot.late_duties, depot.standbys)
  for rule in [depart, cover] { depot.book.add(rule) }
  depot
}

// Its action has the same name.
fn pairing(edit book: Rulebook, name: Str, priority: Int, work: Channel, staff: Channel) -> Rule {
  var rule = Rule.new(name, priority)
  values = [rule.wait_for(work).field("number"), rule.wait_for(staff).field("badge"), :now]
  rule.act(book.action(name, ["number", "badge", "time"]), values)
  rule
}
