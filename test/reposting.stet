// Makes the same changes to a large depot by correcting, and by withdrawing and posting again.
// However they're spread, correcting has to take about as long.

import joins { Machine, Ticket }
import random { Rng }
import ../tests/depots { Depot, crew_depot }
import ./reports { check_idle }
import ./timing { check_no_slower }

const count = 40_000

type Target = drivers | duties

// What happens to each of the target's messages.
type Change = worsened | improved | rerouted | gathered

data Load { target: Target, change: Change, route_size: Size, is_batch: Bool }

fn change(edit machine: Machine, ticket: Ticket, fields: [Int], is_reposting: Bool) {
  if not is_reposting {
    _ = machine.correct(ticket, fields)
  } else if machine.withdraw(ticket) {
    machine.post(ticket.channel, fields)
  }
}

// Returns a machine that's empty, with its free memory in random order.
fn used_machine(depot: Depot, edit rng: Rng) -> Machine {
  var machine = Machine.new(depot.book)
  channels = [depot.duties, depot.drivers]
  var tickets = List.filled_by(2 * count, n => machine.post(channels[n % 2], [n, 0, 0]))
  rng.shuffle(edit tickets)
  for ticket in tickets { _ = machine.withdraw(ticket) }
  machine
}

fn play(load: Load, is_reposting: Bool) {
  depot = crew_depot()
  var order = List.filled_by(count, n => n), rng = random.new(1)
  var machine = used_machine(depot, edit rng)
  drivers = order.map(n => machine.post(depot.drivers, [n, n / load.route_size, 1100]))
  duties = order.map(n => machine.post(depot.duties, [n, n / load.route_size, 1200]))
  check_idle(machine.run())

  rng.shuffle(edit order)
  for n in order {
    (route, gain) = match load.change {
      :worsened => (n / load.route_size, -100)
      :improved => (n / load.route_size, 100)
      :rerouted => (n % (count / load.route_size), 0)
      :gathered => (-1, 0)
    }

    match load.target {
      :drivers => change(edit machine, drivers[n], [n, route, 1100 + gain], is_reposting)
      :duties => change(edit machine, duties[n], [n, route, 1200 - gain], is_reposting)
    }

    if not load.is_batch { check_idle(machine.run()) }
  }

  // This batch has every duty searched again.
  for n in 0..count by load.route_size { machine.post(depot.drivers, [n, n / load.route_size, 0]) }

  check_idle(machine.run())
}

// The duties, which are all on one route, have turned down just a few of its drivers.
fn play_latecomers(is_reposting: Bool) {
  depot = crew_depot()
  var machine = Machine.new(depot.book)
  for n in 0..30 { machine.post(depot.drivers, [n, 0, 1100]) }
  for n in 0..count { machine.post(depot.duties, [n, 0, 1200]) }
  check_idle(machine.run())
  for n in 0..count {
    driver = machine.post(depot.drivers, [n, 0, 1100])
    change(edit machine, driver, [n, 0, 1200], is_reposting)
  }

  check_idle(machine.run())
}

fn check(load: Load) {
  check_no_slower("{load}", () => play(load, false), than: () => play(load, true))
}

fn main() {
  for target in Target.all {
    for change in Change.all {
      for route_size in [2, 40] {
        for is_batch in [true, false] { check(Load { target, change, route_size, is_batch }) }
      }
    }
  }

  check_no_slower("latecomers", () => play_latecomers(false), than: () => play_latecomers(true))
}
