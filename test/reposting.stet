// Makes the same changes to a large depot by correcting, and by withdrawing and posting again.
// However they're spread, correcting has to take about as long.

import joins { Channel, Machine, Rule, Rulebook, Ticket }
import random { Rng }
import ./timing { check_no_slower }

const count = 40_000

type Target = drivers | duties

// What happens to each of the target's messages.
type Change = worsened | improved | rerouted | gathered

data Load { target: Target, change: Change, route_size: Size, is_batch: Bool }

data Depot { machine: Machine, duties: Channel, drivers: Channel, is_reposting: Bool }

fn Depot.new(is_reposting: Bool) -> Depot {
  var book = Rulebook.new(), rule = Rule.new("departure")
  duty = rule.wait_for(book.channel("duty", ["route", "ends"]))
  driver = rule.wait_for(book.channel("driver", ["route", "until"]))
  rule.only_if(driver.field("route").equals(duty.field("route")))
  rule.only_if(driver.field("until").at_least(duty.field("ends")))
  book.add(rule)
  Depot { machine: Machine.new(book), duties: duty.channel, drivers: driver.channel, is_reposting }
}

fn Depot.run(edit self) {
  if @machine.run().stop != :idle { panic("a run wasn't idle") }
}

fn Depot.change(edit self, ticket: Ticket, fields: [Int]) {
  if not @is_reposting {
    _ = @machine.correct(ticket, fields)
  } else if @machine.withdraw(ticket) {
    @machine.post(ticket.channel, fields)
  }
}

// Leaves the machine empty, with its free memory in random order.
fn Depot.wear_in(edit self, edit rng: Rng) {
  var tickets = List.filled_by(2 * count, n => @machine.post([@duties, @drivers][n % 2], [0, 0]))
  rng.shuffle(edit tickets)
  for ticket in tickets { _ = @machine.withdraw(ticket) }
}

fn play(load: Load, is_reposting: Bool) {
  var depot = Depot.new(is_reposting), order = List.filled_by(count, n => n), rng = random.new(1)
  depot.wear_in(edit rng)
  drivers = order.map(n => depot.machine.post(depot.drivers, [n / load.route_size, 1100]))
  duties = order.map(n => depot.machine.post(depot.duties, [n / load.route_size, 1200]))
  depot.run()

  rng.shuffle(edit order)
  for n in order {
    (route, gain) = match load.change {
      :worsened => (n / load.route_size, -100)
      :improved => (n / load.route_size, 100)
      :rerouted => (n % (count / load.route_size), 0)
      :gathered => (-1, 0)
    }

    match load.target {
      :drivers => depot.change(drivers[n], [route, 1100 + gain])
      :duties => depot.change(duties[n], [route, 1200 - gain])
    }

    if not load.is_batch { depot.run() }
  }

  // This batch has every duty searched again.
  for n in 0..count by load.route_size {
    depot.machine.post(depot.drivers, [n / load.route_size, 0])
  }

  depot.run()
}

// The duties, which are all on one route, have turned down just a few of its drivers.
fn play_latecomers(is_reposting: Bool) {
  var depot = Depot.new(is_reposting)
  for _ in 0..30 { depot.machine.post(depot.drivers, [0, 1100]) }
  for _ in 0..count { depot.machine.post(depot.duties, [0, 1200]) }
  depot.run()
  for _ in 0..count {
    depot.change(depot.machine.post(depot.drivers, [0, 1100]), [0, 1200])
  }

  depot.run()
}

fn check(load: Load) {
  check_no_slower("{load}", () => play(load, false), than: () => play(load, true))
}

fn main() {
  for target in Target.all {
    for change in Change.all {
      for route_size in [2, 40] {
        for is_batch in [true, false] { check(Load { target, change, route_size, is_batch }) }
      }
    }
  }

  check_no_slower("latecomers", () => play_latecomers(false), than: () => play_latecomers(true))
}
