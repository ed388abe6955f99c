// Counts the messages that a machine tries, to catch a search that does more work than it should.

import joins { Channel, Machine, Rule, Rulebook, Ticket }
import random { Rng }
import ../runtime/machine {
  draw_long_scan, is_batch, mailbox_of, ranked_rules, tries, tries_to_survey,
}
import ./depots { Depot }
import ./drawing { draw_book, draw_pattern, pick }
import ./traffic { Traffic, make_calls }

const key_and_time: List<Text> = ["key", "time"]

// The driver's time can't be less than the duty's.
fn keyed_depot(drivers_return: Bool = false) -> Depot {
  var depot = Depot.new(key_and_time, key_and_time, key_and_time), rule = Rule.new("departure")
  duty = rule.wait_for(depot.duties)
  driver = rule.wait_for(depot.drivers)
  bus = rule.wait_for(depot.buses)
  rule.only_if(driver.field("key").equals(duty.field("key")))
  rule.only_if(bus.field("key").equals(duty.field("key")))
  rule.only_if(driver.field("time").at_least(duty.field("time")))
  if drivers_return {
    rule.send(driver.channel, [driver.field("key"), driver.field("time")])
  }

  depot.book.add(rule)
  depot
}

// Runs, and returns the number of firings.
fn dispatch(edit machine: Machine) -> Size { machine.run().firings.size }

// With these waiting, the bitmask doesn't dismiss the rule.
fn post_misfits(edit machine: Machine, depot: Depot) {
  machine.post(depot.drivers, [-1, 0])
  machine.post(depot.buses, [-2, 0])
}

const many = 1000

test "a rule with an empty channel is dismissed without trying a message" {
  depot = keyed_depot()
  var machine = Machine.new(depot.book)
  for _ in 0..many {
    machine.post(depot.duties, [0, 0])
    machine.post(depot.drivers, [0, 0])
    expect dispatch(edit machine) == 0
  }

  expect tries(machine) == 0
}

test "a rule is dismissed again once one of its channels has emptied" {
  var book = Rulebook.new(), rule = Rule.new("pair")
  duties = book.channel("duty", [])
  buses = book.channel("bus", [])
  for channel in [duties, buses] { rule.wait_for(channel) }
  book.add(rule)

  var machine = Machine.new(book)
  expect machine.withdraw(machine.post(buses, []))
  for _ in 0..each(1, 20) { machine.post(duties, []) }
  expect machine.run().stop == :idle and tries(machine) == 0
}

test "a held message isn't tried, and a backlog isn't searched again at each moment" {
  depot = keyed_depot()
  var machine = Machine.new(depot.book)
  post_misfits(edit machine, depot)
  for _ in 0..many { machine.post(depot.duties, [1, 0]) }
  for number in 1..=many {
    for channel in [depot.duties, depot.drivers, depot.buses] {
      machine.post(channel, [0, 0], from: number)
    }
  }

  expect dispatch(edit machine) == 0 and tries(machine) <= many
  expect machine.run_to(many).firings.size == many and tries(machine) <= 10 * many
}

test "a backlog of duties isn't searched again for each arrival" {
  key_count = each(1, 10, many)
  batch = each(1, 5, many)
  depot = keyed_depot()
  var machine = Machine.new(depot.book), fired = 0
  post_misfits(edit machine, depot)
  for number in 0..many { machine.post(depot.duties, [number % key_count, 0]) }
  expect dispatch(edit machine) == 0

  for first in 0..many by batch {
    for channel in [depot.drivers, depot.buses] {
      for number in first..first + batch {
        machine.post(channel, [(many - 1 - number) % key_count, 0])
      }

      fired += dispatch(edit machine)
    }
  }

  expect fired == many and tries(machine) <= 10 * many
}

test "drivers who keep coming back don't pile up sweeps" {
  depot = keyed_depot(drivers_return: true)
  var machine = Machine.new(depot.book)
  post_misfits(edit machine, depot)
  for _ in 0..many { machine.post(depot.duties, [0, 0]) }
  expect dispatch(edit machine) == 0

  for _ in 0..100 { machine.post(depot.drivers, [0, 0]) }
  for _ in 0..many / 2 { machine.post(depot.buses, [0, 0]) }
  expect dispatch(edit machine) == many / 2 and tries(machine) <= 10 * many
}

test "a duty doesn't try the same unsuitable drivers again" {
  depot = keyed_depot()
  var machine = Machine.new(depot.book)
  for _ in 0..50 {
    machine.post(depot.duties, [0, 2300])
    machine.post(depot.drivers, [0, 900])
  }

  machine.post(depot.buses, [0, 0])
  expect dispatch(edit machine) == 0
  before = tries(machine)
  machine.post(depot.drivers, [0, 1000])
  expect dispatch(edit machine) == 0 and tries(machine) - before <= 2 * 50 + 1

  machine.post(depot.drivers, [0, 2300])
  expect dispatch(edit machine) == 1
}

// No driver suits any duty, and each duty remembers that. Returns the drivers.
fn post_stragglers(edit machine: Machine, depot: Depot, count: Size) -> List<Ticket> {
  drivers = List.filled_by(count, _ => machine.post(depot.drivers, [0, 900]))
  for _ in 0..count { machine.post(depot.duties, [0, 2300]) }
  machine.post(depot.buses, [0, 0])
  expect dispatch(edit machine) == 0
  drivers
}

test "after a correction, a duty tries just that driver again, and just once" {
  count = 100
  depot = keyed_depot()
  var machine = Machine.new(depot.book)
  drivers = post_stragglers(edit machine, depot, count)
  for driver in drivers[..3] {
    before = tries(machine)
    for _ in 0..each(1, 20) { expect machine.correct(driver, [0, 1000]) }
    machine.post(depot.buses, [0, 0])
    expect dispatch(edit machine) == 0 and tries(machine) - before <= 5 * count
  }
}

test "a driver who's corrected and leaves costs the other duties no second scan" {
  count = 100
  depot = keyed_depot()
  var machine = Machine.new(depot.book)
  drivers = post_stragglers(edit machine, depot, count)
  before = tries(machine)
  expect machine.correct(drivers[0], [0, 2300]) and dispatch(edit machine) == 1
  machine.post(depot.buses, [0, 0])
  expect dispatch(edit machine) == 0 and tries(machine) - before <= 2 * count
}

test "a duty takes the oldest of the corrected drivers, however many corrections it has missed" {
  depot = keyed_depot()
  var machine = Machine.new(depot.book)
  drivers = post_stragglers(edit machine, depot, 50)
  for _ in 0..each(0, 47, 48, 49, 200) { expect machine.correct(drivers[5], [0, 1000]) }
  for at in [30, 0, 49] { expect machine.correct(drivers[at], [0, 2300]) }
  for _ in 0..10 { machine.post(depot.buses, [0, 0]) }
  expect machine.run().firings.map(firing => firing.taken[1]) == [0, 30, 49].map(at => drivers[at])
}

test "a correction on a channel that a rule doesn't wait on costs it no tries" {
  var book = Rulebook.new(), rule = Rule.new("pair")
  channels = ["duty", "driver", "note"].map(name => book.channel(name, ["time"]))
  ends = rule.wait_for(channels[0]).field("time")
  rule.only_if(rule.wait_for(channels[1]).field("time").at_least(ends))
  book.add(rule)

  var machine = Machine.new(book)
  note = machine.post(channels[2], [0])
  for _ in 0..20 {
    machine.post(channels[0], [2300])
    machine.post(channels[1], [900])
    expect machine.run().firings.is_empty()
  }

  before = tries(machine)
  for time in 0..20 { expect machine.correct(note, [time]) }
  expect machine.run().firings.is_empty() and tries(machine) == before
}

// A duty needs some drivers who have its key, and perhaps a bus, which may have to as well.
fn draw_depot(edit rng: Rng) -> Depot {
  var depot = Depot.new(key_and_time, key_and_time, key_and_time), rule = Rule.new("departure")
  duty = rule.wait_for(depot.duties)
  for channel in List.filled(pick(edit rng, [1, 1, 2, 6]), depot.drivers)
      + List.filled(rng.below(2), depot.buses) {
    partner = rule.wait_for(channel)
    if channel == depot.drivers or rng.below(2) == 0 {
      rule.only_if(partner.field("key").equals(duty.field("key")))
    }

    rule.only_if(partner.field("time").at_least(duty.field("time")))
  }

  depot.book.add(rule)
  depot
}

// No driver suits any of these duties, but a bus may.
fn draw_straggler(edit rng: Rng, depot: Depot, channel: Channel, key_count: Size) -> List<Int> {
  time = if channel == depot.drivers { 900 } else { 2300 }
  [rng.below(key_count), time + rng.below(3)]
}

// Runs after posting one of each kind that suit each other, and returns the run's tries.
fn tries_to_dispatch(edit machine: Machine) -> Int {
  before = tries(machine)
  for layout in copy ranked_rules(machine)[0].slots { machine.post(layout.channel, [-1, 2400]) }
  expect dispatch(edit machine) == 1
  tries(machine) - before
}

// So any limit that leaves plenty to spare when messages are posted again will do for corrections.
test "a run after corrections takes about as many tries as after withdrawing and posting" (
  seed: u64,
) {
  set_time_limit(120s)
  var rng = random.new(seed)
  depot = draw_depot(edit rng)
  var correcting = Machine.new(depot.book), corrected = List<Ticket>()
  draw_long_scan(edit correcting, [1], edit rng)
  key_count = pick(edit rng, [1, 4, 20])
  channels = [depot.duties, depot.drivers, depot.buses]
  for _ in 0..300 {
    channel = pick(edit rng, channels)
    corrected.push(correcting.post(channel, draw_straggler(edit rng, depot, channel, key_count)))
  }

  expect dispatch(edit correcting) == 0
  var reposting = copy correcting, reposted = copy corrected
  for _ in 0..60 {
    var changes = Map<Size, List<Int>>()
    for _ in 0..pick(edit rng, [0, 1, 1, 2, 9, 30]) {
      at = rng.below(pick(edit rng, [3, corrected.size]))
      changes[at] = draw_straggler(edit rng, depot, corrected[at].channel, key_count)
      expect correcting.correct(corrected[at], changes[at])
    }

    for at, fields in changes {
      expect reposting.withdraw(reposted[at])
      reposted[at] = reposting.post(reposted[at].channel, fields)
    }

    expect tries_to_dispatch(edit correcting) <= 2 * tries_to_dispatch(edit reposting) + 50
  }
}

test "moving a duty and many drivers to another key doesn't have the other duties searched again" {
  depot = keyed_depot()
  var machine = Machine.new(depot.book)
  _ = post_stragglers(edit machine, depot, 20)
  duty = machine.post(depot.duties, [1, 2300])
  drivers = List.filled_by(50, _ => machine.post(depot.drivers, [1, 900]))
  expect dispatch(edit machine) == 0

  before = tries(machine)
  expect machine.correct(duty, [2, 2300])
  for driver in drivers { expect machine.correct(driver, [2, 900]) }
  expect dispatch(edit machine) == 0 and tries(machine) - before <= 2 * drivers.size + 1
}

test "asking about the drivers doesn't try every bus for every duty for every driver" {
  var book = Rulebook.new(), rule = Rule.new("departure")
  duty = rule.wait_for(book.channel("duty", ["ends", "seats"]))
  driver = rule.wait_for(book.channel("driver", ["until"]))
  bus = rule.wait_for(book.channel("bus", ["seats"]))
  rule.only_if(driver.field("until").at_least(duty.field("ends")))
  rule.only_if(bus.field("seats").at_least(duty.field("seats")))
  book.add(rule)

  count = 100
  var machine = Machine.new(book)
  for _ in 0..count {
    machine.post(duty.channel, [1000, 50])
    machine.post(driver.channel, [1100])
    machine.post(bus.channel, [40])
  }

  for waiting in machine.waiting(driver.channel) {
    expect waiting.shortfalls[0].missing.map(missing => missing.channel) == [bus.channel]
  }

  expect tries_to_survey(machine, driver.channel) <= 3 * count * count
}

// Draws a rule whose partners have their own channels and only have to suit the first slot, and
// posts `count` messages to most channels. Returns the tries of each channel's survey, and then of
// all the runs.
fn tries_with_partners(seed: u64, count: Size) -> List<Int> {
  var rng = random.new(seed), book = Rulebook.new(), rule = Rule.new("rule")
  lead = rule.wait_for(book.channel("lead", ["key", "time"]))
  var posts: List<(Channel, Int)> = [(lead.channel, 5)]
  for number in 0..2 + rng.below(6) {
    partner = rule.wait_for(book.channel("partner {number}", ["key", "time"]))
    if rng.below(2) == 0 { rule.only_if(partner.field("key").equals(lead.field("key"))) }
    time = partner.field("time")
    tested = pick(edit rng, [time, time.times(time)])
    rule.only_if(tested.at_least(lead.field("time")))
    if rng.below(8) > 0 { posts.push((partner.channel, pick(edit rng, [1, 9, 9]))) }
  }

  book.add(rule)
  var machine = Machine.new(book)
  is_one_run = rng.below(2) == 0
  for _ in 0..count {
    for (channel, time) in posts {
      machine.post(channel, [0, time])
      if not is_one_run { _ = machine.run() }
    }
  }

  surveys = rule.slots.map(slot => tries_to_survey(machine, slot.channel))
  _ = machine.run()
  surveys + [tries(machine)]
}

// With twice the messages, quadratic work is 4 times as much, and cubic work is 8 times.
test "if partners only have to suit the first slot, no survey or run is cubic" (seed: u64) {
  set_time_limit(120s)
  fewer = tries_with_partners(seed, 25)
  for at, more in tries_with_partners(seed, 50) { expect more <= 5 * fewer[at] }
}

test "a convoy that's one bus short doesn't try every order of the others" {
  size = 12
  var book = Rulebook.new(), rule = Rule.new("convoy")
  duties = book.channel("duty", ["type", "seats"])
  buses = book.channel("bus", ["type", "seats"])
  duty = rule.wait_for(duties)
  for place in 0..size {
    bus = rule.wait_for(buses)
    rule.only_if(bus.field("type").equals(duty.field("type")))
    rule.only_if(bus.field("seats").at_least(duty.field("seats").plus(:constant(place))))
  }

  book.add(rule)
  var machine = Machine.new(book)
  machine.post(duties, [1, 50])
  for _ in 1..size { machine.post(buses, [1, 80]) }
  for misfit in [[2, 80], [1, 49]] { machine.post(buses, misfit) }
  expect machine.run().firings.is_empty()
  expect machine.waiting(duties)[0].shortfalls[0].missing.map(missing => missing.slot) == [size]

  // The last bus only suits the first place, so the older ones all have to move down.
  last = machine.post(buses, [1, 50])
  expect machine.run().firings.map(firing => firing.taken[1]) == [last]
  expect tries(machine) <= size.pow(5)
}

test "a rule that waits on an empty channel changes no run, and costs none a try" (seed: u64) {
  set_time_limit(120s)
  var rng = random.new(seed)
  drawn = draw_book(edit rng, [3, 3, 3], 3, 2)
  var book = copy drawn.book
  var idle = draw_pattern(edit rng, "idle", drawn.channels, slot_counts: [1, 5, 6, 9])
  idle.wait_for(book.channel("empty", []))
  _ = book.add(idle) catch :too_wide { return }

  limit = pick(edit rng, [none, some(rng.below(80))])
  var with_idle = Machine.new(book, max_tries: limit)
  var without = Machine.new(drawn.book, max_tries: limit)
  var traffic = Traffic {
    channels: drawn.channels,
    post_counts: [0, 1, 1, 1, 2, 3, 9],
    correction_counts: [0, 1, 2, 9],
    crowd: (30, 30),
    is_lopsided: false,
  }

  for _ in 0..100 {
    make_calls(traffic.play_turn(edit without, edit rng), edit with_idle)
    report = without.run(20)
    expect with_idle.run(20) == report and tries(with_idle) == tries(without)
    traffic.note_sends(report)
  }
}

// The crew's two drivers look up their duties in different indexes, by route and by garage.
fn crew_machine(has_idle_rule: Bool) -> (Machine, Depot) {
  fields: List<Text> = ["route", "garage", "time"]
  var depot = Depot.new(fields, fields)
  var crew = Rule.new("crew")
  var idle = Rule.new("idle", priority: 1)
  duty = crew.wait_for(depot.duties)
  for key in ["route", "garage"] {
    driver = crew.wait_for(depot.drivers)
    crew.only_if(driver.field(key).equals(duty.field(key)))
    crew.only_if(driver.field("time").at_least(duty.field("time")))
  }

  depot.book.add(crew)

  // This is planned first, so it gets the index by garage built before the one by route.
  garage = idle.wait_for(depot.duties).field("garage")
  idle.only_if(idle.wait_for(depot.specials).field("number").equals(garage))
  if has_idle_rule { depot.book.add(idle) }
  (Machine.new(depot.book), depot)
}

// If sweeps that are at one duty went in the order of their indexes, this would take 15 tries with
// the idle rule, and 19 without.
test "a rule that waits on an empty channel changes no run's tries by renumbering the indexes" {
  outcomes = [false, true].map(has_idle_rule => {
    var (machine, depot) = crew_machine(has_idle_rule)
    for ends in [900, 1200, 1200] { machine.post(depot.duties, [12, 1, ends]) }
    for drivers in [[[12, 1, 900]], [[12, 2, 900], [12, 1, 1200]]] {
      for driver in drivers { machine.post(depot.drivers, driver) }

      // No rule waits for a standby, but these make the posts a batch.
      for _ in 0..20 { machine.post(depot.standbys, [0, 0, 0]) }
      expect is_batch(machine) and machine.run().stop == :idle
    }

    (mailbox_of(machine).queues[depot.duties.number].find_index([0]), tries(machine))
  })

  [(index, count), (index_with_idle, count_with_idle)] = outcomes else panic("there are 2")
  expect index != index_with_idle and count == count_with_idle
}
