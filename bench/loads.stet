// Loads that each stress the matcher in a different way. Each returns how many rules it fired.

import joins { Channel, Machine, Rule, Rulebook }
import random

pub data Depot { machine: Machine, duties: Channel, drivers: Channel, buses: Channel }

// Each extra rule outranks the departure, but also waits on a channel that stays empty.
pub fn Depot.new(extra_rules: Size = 0) -> Depot {
  var book = Rulebook.new(), rule = Rule.new("departure")
  duties = book.channel("duty", ["number", "route", "type", "ends"])
  drivers = book.channel("driver", ["badge", "route", "until"])
  buses = book.channel("bus", ["fleet", "type"])
  depart = book.action("depart", ["duty", "driver", "bus"])

  duty = rule.wait_for(duties)
  driver = rule.wait_for(drivers)
  bus = rule.wait_for(buses)
  rule.only_if(driver.field("route").equals(duty.field("route")))
  rule.only_if(driver.field("until").at_least(duty.field("ends")))
  rule.only_if(bus.field("type").equals(duty.field("type")))
  rule.act(depart, [duty.field("number"), driver.field("badge"), bus.field("fleet")])
  book.add(rule)

  for number in 0..extra_rules {
    var extra = Rule.new("diversion {number}", priority: 1)
    extra.wait_for(duties)
    extra.wait_for(book.channel("closure {number}", []))
    book.add(extra)
  }

  Depot { machine: Machine.new(book), duties, drivers, buses }
}

fn Depot.run(edit self) -> Size { @machine.run().firings.size }

// Message 3n is duty n, and the next two are a driver and a bus that suit it.
fn Depot.post_numbered(edit self, message: Size) {
  number = message / 3
  route = number % 97
  bus_type = number % 4
  match message % 3 {
    0 => @machine.post(@duties, [number, route, bus_type, 900])
    1 => @machine.post(@drivers, [number, route, 900])
    else => @machine.post(@buses, [number, bus_type])
  }
}

// Mornings of 500 duties, whose messages come in a random order, with a run after each.
pub fn mornings(edit depot: Depot, duties: Size) -> Int {
  var order = List.filled_by(1500, message => message), rng = random.new(1), fired = 0
  rng.shuffle(edit order)
  for first in 0..duties by 500 {
    for message in order {
      depot.post_numbered(3 * first + message)
      fired += depot.run()
    }
  }

  fired
}

// Everything is posted before one run.
pub fn one_batch(edit depot: Depot, duties: Size) -> Int {
  for message in 0..3 * duties { depot.post_numbered(message) }
  depot.run()
}

// All the duties are already waiting when all the drivers and buses come at once.
pub fn late_batch(edit depot: Depot, duties: Size) -> Int {
  post_backlog(edit depot, duties)
  for number in 0..duties {
    depot.post_numbered(3 * number + 1)
    depot.post_numbered(3 * number + 2)
  }

  depot.run()
}

// All the duties are already waiting, and the newest of them get their partners first.
pub fn backlog(edit depot: Depot, duties: Size) -> Int {
  var fired = 0
  for number in 0..duties {
    depot.machine.post(depot.duties, [number, number, number, 900])
  }

  for number in reverse 0..duties {
    depot.machine.post(depot.drivers, [number, number, 900])
    fired += depot.run()
    depot.machine.post(depot.buses, [number, number])
    fired += depot.run()
  }

  fired
}

// 100 late duties and 100 drivers who can't stay for them share a route, and wait all morning
// while other duties leave with the same type of bus.
pub fn stragglers(edit depot: Depot, duties: Size) -> Int {
  for number in 0..100 {
    depot.machine.post(depot.duties, [number, 0, 0, 2300])
    depot.machine.post(depot.drivers, [number, 0, 900])
  }

  var fired = 0
  for number in 0..duties {
    depot.machine.post(depot.duties, [number, 1, 0, 900])
    depot.machine.post(depot.drivers, [number, 1, 900])
    depot.machine.post(depot.buses, [number, 0])
    fired += depot.run()
  }

  fired
}

// Leaves the duties waiting after a search, since a driver and a bus that suit none are there too.
pub fn post_backlog(edit depot: Depot, duties: Size) {
  for number in 0..duties { depot.post_numbered(3 * number) }
  depot.machine.post(depot.drivers, [0, -1, 900])
  depot.machine.post(depot.buses, [0, -1])
  _ = depot.run()
}
