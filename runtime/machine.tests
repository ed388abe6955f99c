// These count the messages that a machine tries, to catch a search that has become quadratic.

import random { Rng }
import ../tests/drawing { draw_book, draw_field, draw_fields, draw_pattern, pick }
import ./mailbox { row_of }
import ./rules { Expr, Rule }

data Depot { machine: Machine, duties: Channel, drivers: Channel, buses: Channel }

// Each message has a key and a time. The driver's time can't be less than the duty's.
fn new_depot(drivers_return: Bool = false) -> Depot {
  var book = Rulebook.new(), rule = Rule.new("departure")
  channels = ["duty", "driver", "bus"].map(name => book.channel(name, ["key", "time"]))
  [duty, driver, bus] = channels.map(channel => rule.wait_for(channel)) else panic("there are 3")
  rule.only_if(driver.field("key").equals(duty.field("key")))
  rule.only_if(bus.field("key").equals(duty.field("key")))
  rule.only_if(driver.field("time").at_least(duty.field("time")))
  if drivers_return {
    rule.send(driver.channel, [driver.field("key"), driver.field("time")])
  }

  book.add(rule)
  Depot {
    machine: Machine.new(book),
    duties: duty.channel,
    drivers: driver.channel,
    buses: bus.channel,
  }
}

fn Depot.run(edit self) -> Size { @machine.run().firings.size }

fn Depot.tries(self) -> Int { @machine.frame.tries }

// With these waiting, the bitmask doesn't dismiss the rule.
fn Depot.post_misfits(edit self) {
  @machine.post(@drivers, [-1, 0])
  @machine.post(@buses, [-2, 0])
}

const many = 1000

test "a rule with an empty channel is dismissed without trying a message" {
  var depot = new_depot()
  for _ in 0..many {
    depot.machine.post(depot.duties, [0, 0])
    depot.machine.post(depot.drivers, [0, 0])
    expect depot.run() == 0
  }

  expect depot.tries() == 0
}

test "a rule is dismissed again once one of its channels has emptied" {
  var book = Rulebook.new(), rule = Rule.new("pair")
  duties = book.channel("duty", [])
  buses = book.channel("bus", [])
  for channel in [duties, buses] { rule.wait_for(channel) }
  book.add(rule)

  var machine = Machine.new(book)
  expect machine.withdraw(machine.post(buses, []))
  for _ in 0..each(1, 20) { machine.post(duties, []) }
  expect machine.run().stop == :idle and machine.frame.tries == 0
}

test "a held message isn't tried, and a backlog isn't searched again at each moment" {
  var depot = new_depot()
  depot.post_misfits()
  for _ in 0..many { depot.machine.post(depot.duties, [1, 0]) }
  for number in 1..=many {
    for channel in [depot.duties, depot.drivers, depot.buses] {
      depot.machine.post(channel, [0, 0], from: number)
    }
  }

  expect depot.run() == 0 and depot.tries() <= many
  expect depot.machine.run_to(many).firings.size == many and depot.tries() <= 10 * many
}

test "a backlog of duties isn't searched again for each arrival" {
  key_count = each(1, 10, many)
  batch = each(1, 5, many)
  var depot = new_depot(), fired = 0
  depot.post_misfits()
  for number in 0..many { depot.machine.post(depot.duties, [number % key_count, 0]) }
  expect depot.run() == 0

  for first in 0..many by batch {
    for channel in [depot.drivers, depot.buses] {
      for number in first..first + batch {
        depot.machine.post(channel, [(many - 1 - number) % key_count, 0])
      }

      fired += depot.run()
    }
  }

  expect fired == many and depot.tries() <= 10 * many
}

test "drivers who keep coming back don't pile up sweeps" {
  var depot = new_depot(drivers_return: true)
  depot.post_misfits()
  for _ in 0..many { depot.machine.post(depot.duties, [0, 0]) }
  expect depot.run() == 0

  for _ in 0..100 { depot.machine.post(depot.drivers, [0, 0]) }
  for _ in 0..many / 2 { depot.machine.post(depot.buses, [0, 0]) }
  expect depot.run() == many / 2 and depot.tries() <= 10 * many
}

test "a duty doesn't try the same unsuitable drivers again" {
  var depot = new_depot()
  for _ in 0..50 {
    depot.machine.post(depot.duties, [0, 2300])
    depot.machine.post(depot.drivers, [0, 900])
  }

  depot.machine.post(depot.buses, [0, 0])
  expect depot.run() == 0
  before = depot.tries()
  depot.machine.post(depot.drivers, [0, 1000])
  expect depot.run() == 0 and depot.tries() - before <= 2 * 50 + 1

  depot.machine.post(depot.drivers, [0, 2300])
  expect depot.run() == 1
}

// No driver suits any duty, and each duty remembers that. Returns the drivers.
fn Depot.post_stragglers(edit self, count: Size) -> List<Ticket> {
  drivers = List.filled_by(count, _ => @machine.post(@drivers, [0, 900]))
  for _ in 0..count { @machine.post(@duties, [0, 2300]) }
  @machine.post(@buses, [0, 0])
  expect @run() == 0
  drivers
}

test "after a correction, a duty tries just that driver again, and just once" {
  count = 100
  var depot = new_depot()
  drivers = depot.post_stragglers(count)
  for driver in drivers[..3] {
    before = depot.tries()
    for _ in 0..each(1, 20) { expect depot.machine.correct(driver, [0, 1000]) }
    depot.machine.post(depot.buses, [0, 0])
    expect depot.run() == 0 and depot.tries() - before <= 5 * count
  }
}

test "a driver who's corrected and leaves costs the other duties no second scan" {
  count = 100
  var depot = new_depot()
  drivers = depot.post_stragglers(count)
  before = depot.tries()
  expect depot.machine.correct(drivers[0], [0, 2300]) and depot.run() == 1
  depot.machine.post(depot.buses, [0, 0])
  expect depot.run() == 0 and depot.tries() - before <= 2 * count
}

test "a duty takes the oldest of the corrected drivers, however many corrections it has missed" {
  var depot = new_depot()
  drivers = depot.post_stragglers(50)
  for _ in 0..each(0, 47, 48, 49, 200) { expect depot.machine.correct(drivers[5], [0, 1000]) }
  for at in [30, 0, 49] { expect depot.machine.correct(drivers[at], [0, 2300]) }
  for _ in 0..10 { depot.machine.post(depot.buses, [0, 0]) }
  expect depot.machine.run().firings.map(firing => firing.taken[1])
    == [0, 30, 49].map(at => drivers[at])
}

test "a correction on a channel that a rule doesn't wait on costs it no tries" {
  var book = Rulebook.new(), rule = Rule.new("pair")
  channels = ["duty", "driver", "note"].map(name => book.channel(name, ["time"]))
  ends = rule.wait_for(channels[0]).field("time")
  rule.only_if(rule.wait_for(channels[1]).field("time").at_least(ends))
  book.add(rule)

  var machine = Machine.new(book)
  note = machine.post(channels[2], [0])
  for _ in 0..20 {
    machine.post(channels[0], [2300])
    machine.post(channels[1], [900])
    expect machine.run().firings.is_empty()
  }

  before = machine.frame.tries
  for time in 0..20 { expect machine.correct(note, [time]) }
  expect machine.run().firings.is_empty() and machine.frame.tries == before
}

// A duty needs some drivers who have its key, and perhaps a bus, which may have to as well.
fn draw_depot(edit rng: Rng) -> Depot {
  var book = Rulebook.new(), rule = Rule.new("departure")
  [duties, drivers, buses] =
    ["duty", "driver", "bus"].map(name => book.channel(name, ["key", "time"])) else panic("3")
  duty = rule.wait_for(duties)
  for channel in List.filled(pick(edit rng, [1, 1, 2, 6]), drivers)
      + List.filled(rng.below(2), buses) {
    partner = rule.wait_for(channel)
    if channel == drivers or rng.below(2) == 0 {
      rule.only_if(partner.field("key").equals(duty.field("key")))
    }

    rule.only_if(partner.field("time").at_least(duty.field("time")))
  }

  book.add(rule)
  var machine = Machine.new(book)
  machine.frame.long_scan = pick(edit rng, [1, machine.frame.long_scan])
  Depot { machine, duties, drivers, buses }
}

// No driver suits any of these duties, but a bus may.
fn Depot.draw_straggler(self, channel: Channel, key_count: Size, edit rng: Rng) -> List<Int> {
  time = if channel == @drivers { 900 } else { 2300 }
  [rng.below(key_count), time + rng.below(3)]
}

// Runs after posting one of each kind that suit each other, and returns the run's tries.
fn Depot.tries_to_dispatch(edit self) -> Int {
  before = @tries()
  for layout in copy @machine.rules[0].slots { @machine.post(layout.channel, [-1, 2400]) }
  expect @run() == 1
  @tries() - before
}

// So any limit that leaves plenty to spare when messages are posted again will do for corrections.
test "a run after corrections takes about as many tries as after withdrawing and posting" (
  seed: u64,
) {
  set_time_limit(120s)
  var rng = random.new(seed), correcting = draw_depot(edit rng), corrected = List<Ticket>()
  key_count = pick(edit rng, [1, 4, 20])
  channels = [correcting.duties, correcting.drivers, correcting.buses]
  for _ in 0..300 {
    channel = pick(edit rng, channels)
    corrected.push(
      correcting.machine.post(channel, correcting.draw_straggler(channel, key_count, edit rng))
    )
  }

  expect correcting.run() == 0
  var reposting = copy correcting, reposted = copy corrected
  for _ in 0..60 {
    var changes = Map<Size, List<Int>>()
    for _ in 0..pick(edit rng, [0, 1, 1, 2, 9, 30]) {
      at = rng.below(pick(edit rng, [3, corrected.size]))
      changes[at] = correcting.draw_straggler(corrected[at].channel, key_count, edit rng)
      expect correcting.machine.correct(corrected[at], changes[at])
    }

    for at, fields in changes {
      expect reposting.machine.withdraw(reposted[at])
      reposted[at] = reposting.machine.post(reposted[at].channel, fields)
    }

    expect correcting.tries_to_dispatch() <= 2 * reposting.tries_to_dispatch() + 50
  }
}

test "moving a duty and many drivers to another key doesn't have the other duties searched again" {
  var depot = new_depot()
  _ = depot.post_stragglers(20)
  duty = depot.machine.post(depot.duties, [1, 2300])
  drivers = List.filled_by(50, _ => depot.machine.post(depot.drivers, [1, 900]))
  expect depot.run() == 0

  before = depot.tries()
  expect depot.machine.correct(duty, [2, 2300])
  for driver in drivers { expect depot.machine.correct(driver, [2, 900]) }
  expect depot.run() == 0 and depot.tries() - before <= 2 * drivers.size + 1
}

fn Machine.tries_to_survey(self, channel: Channel) -> Int {
  answer(
    @questions[channel.number],
    channel.number,
    @mailbox.queues,
    @rules,
    @frame.max_tries,
  ).tries
}

test "asking about the drivers doesn't try every bus for every duty for every driver" {
  var book = Rulebook.new(), rule = Rule.new("departure")
  duty = rule.wait_for(book.channel("duty", ["ends", "seats"]))
  driver = rule.wait_for(book.channel("driver", ["until"]))
  bus = rule.wait_for(book.channel("bus", ["seats"]))
  rule.only_if(driver.field("until").at_least(duty.field("ends")))
  rule.only_if(bus.field("seats").at_least(duty.field("seats")))
  book.add(rule)

  count = 100
  var machine = Machine.new(book)
  for _ in 0..count {
    machine.post(duty.channel, [1000, 50])
    machine.post(driver.channel, [1100])
    machine.post(bus.channel, [40])
  }

  for waiting in machine.waiting(driver.channel) {
    expect waiting.shortfalls[0].missing.map(missing => missing.channel) == [bus.channel]
  }

  expect machine.tries_to_survey(driver.channel) <= 3 * count * count
}

// Draws a rule whose partners have their own channels and only have to suit the first slot, and
// posts `count` messages to most channels. Returns the tries of each channel's survey, and then of
// all the runs.
fn tries_with_partners(seed: u64, count: Size) -> List<Int> {
  var rng = random.new(seed), book = Rulebook.new(), rule = Rule.new("rule")
  lead = rule.wait_for(book.channel("lead", ["key", "time"]))
  var posts: List<(Channel, Int)> = [(lead.channel, 5)]
  for number in 0..2 + rng.below(6) {
    partner = rule.wait_for(book.channel("partner {number}", ["key", "time"]))
    if rng.below(2) == 0 { rule.only_if(partner.field("key").equals(lead.field("key"))) }
    time = partner.field("time")
    tested = pick(edit rng, [time, time.times(time)])
    rule.only_if(tested.at_least(lead.field("time")))
    if rng.below(8) > 0 { posts.push((partner.channel, pick(edit rng, [1, 9, 9]))) }
  }

  book.add(rule)
  var machine = Machine.new(book)
  is_batch = rng.below(2) == 0
  for _ in 0..count {
    for (channel, time) in posts {
      machine.post(channel, [0, time])
      if not is_batch { _ = machine.run() }
    }
  }

  surveys = rule.slots.map(slot => machine.tries_to_survey(slot.channel))
  _ = machine.run()
  surveys + [machine.frame.tries]
}

// With twice the messages, quadratic work is 4 times as much, and cubic work is 8 times.
test "if partners only have to suit the first slot, no survey or run is cubic" (seed: u64) {
  set_time_limit(120s)
  fewer = tries_with_partners(seed, 25)
  for at, tries in tries_with_partners(seed, 50) { expect tries <= 5 * fewer[at] }
}

test "a convoy that's one bus short doesn't try every order of the others" {
  size = 12
  var book = Rulebook.new(), rule = Rule.new("convoy")
  duties = book.channel("duty", ["type", "seats"])
  buses = book.channel("bus", ["type", "seats"])
  duty = rule.wait_for(duties)
  for place in 0..size {
    bus = rule.wait_for(buses)
    rule.only_if(bus.field("type").equals(duty.field("type")))
    rule.only_if(bus.field("seats").at_least(duty.field("seats").plus(:constant(place))))
  }

  book.add(rule)
  var machine = Machine.new(book)
  machine.post(duties, [1, 50])
  for _ in 1..size { machine.post(buses, [1, 80]) }
  for misfit in [[2, 80], [1, 49]] { machine.post(buses, misfit) }
  expect machine.run().firings.is_empty()
  expect machine.waiting(duties)[0].shortfalls[0].missing.map(missing => missing.slot) == [size]

  // The last bus only suits the first place, so the older ones all have to move down.
  last = machine.post(buses, [1, 50])
  expect machine.run().firings.map(firing => firing.taken[1]) == [last]
  expect machine.frame.tries <= size.pow(5)
}

// The model can't cope with long queues or large rules. The search from scratch is tested against
// it.
test "single posts and batches, in any mix, find what a search from scratch does" (seed: u64) {
  set_time_limit(120s)
  expect_plain_firings(seed, correction_counts: [0])
}

test "corrections, alone or in batches, find what a search from scratch does" (seed: u64) {
  set_time_limit(120s)
  expect_plain_firings(seed, correction_counts: [0, 0, 1, 1, 1, 2, 3, 20])
}

fn expect_plain_firings(seed: u64, correction_counts: [Int]) {
  var rng = random.new(seed), book = Rulebook.new(), waiting = List<Ticket>()
  channels = ["w", "x", "y", "z"].map(name => book.channel(name, ["a", "b", "c"]))
  for number in 0..=rng.below(3) {
    _ = book.add(draw_pattern(edit rng, "rule {number}", channels)) catch :too_wide { continue }
  }

  if rng.below(5) == 0 {
    var large = Rule.new("large")
    for place in 0..7 { large.wait_for(channels[place % 2]) }
    book.add(large)
  }

  var machine = Machine.new(book), plain = Frame.new(machine.rules), busy = copy channels
  machine.frame.long_scan = pick(edit rng, [1, 3, machine.frame.long_scan])
  plans = machine.rules.map(
    rule => machine.mailbox.prepare(rule, List.filled_by(rule.slots.size, slot => slot))
  )
  for turn in 0..200 {
    if turn % 20 == 0 { busy = channels.map(_ => pick(edit rng, channels)) }
    for _ in 0..pick(edit rng, [1, 1, 1, 1, 2, 3, 8, 9, 20]) {
      waiting.push(machine.post(pick(edit rng, busy), draw_fields(edit rng)))
    }

    waiting.retain(ticket => machine.is_waiting(ticket))
    while waiting.size > 20 + rng.below(60) {
      expect machine.withdraw(waiting.swap_remove(rng.below(waiting.size)))
    }

    for _ in 0..pick(edit rng, correction_counts) {
      expect machine.correct(pick(edit rng, waiting), draw_fields(edit rng))
    }

    for _ in 0..pick(edit rng, [1, 2, 100, 100, 100]) {
      rank = plans.find_where(plan => plain.fill(plan, 0, machine.mailbox.queues)) else {
        expect machine.run() == Report { firings: [], stop: :idle }
        break
      }

      rule = machine.rules[rank]
      taken = List.filled_by(
        rule.slots.size,
        slot => machine.mailbox.ticket(rule.slots[slot].channel, plain.rows[slot]),
      )
      expect machine.run(1).firings == [Firing { rule: rule.id, taken }]
    }
  }
}

test "a search gives up just if it needs more tries than the limit, and goes no further" (
  seed: u64,
) {
  var rng = random.new(seed)
  for _ in 0..10 {
    drawn = draw_book(edit rng, [3, 3, 3], 3, 1, [1, 2, 3, 4, 5, 7])
    posts = List.filled_by(
      pick(edit rng, [4, 8, 16]),
      _ => (pick(edit rng, drawn.channels), draw_fields(edit rng)),
    )

    var free = machine_with(drawn.book, posts, none)
    stop = free.run(0).stop
    needed = free.frame.tries
    for limit in [0, rng.below(needed + 1), max(needed - 1, 0), needed] {
      var machine = machine_with(drawn.book, posts, limit)
      expect machine.run(0).stop == if limit < needed { :undecided(drawn.ids[0]) } else { stop }
      expect machine.frame.tries == min(needed, limit + 1)
    }
  }
}

// The limit changes from run to run, so a match that one search lost would be missed by the next.
test "in long queues, a search that gives up changes nothing that fires later" (seed: u64) {
  set_time_limit(120s)
  correction_count = each(0, 2)
  var rng = random.new(seed), waiting = List<Ticket>()
  drawn = draw_book(edit rng, [3, 3, 3, 3], 4, 3)
  var machine = Machine.new(drawn.book), free = Machine.new(drawn.book), busy = copy drawn.channels
  machine.frame.long_scan = pick(edit rng, [1, 3, machine.frame.long_scan])
  for turn in 0..200 {
    if turn % 20 == 0 { busy = busy.map(_ => pick(edit rng, drawn.channels)) }
    for _ in 0..pick(edit rng, [0, 1, 1, 1, 2, 3, 8, 9, 20]) {
      channel = pick(edit rng, busy)
      fields = draw_fields(edit rng)
      waiting.push(machine.post(channel, fields))
      free.post(channel, fields)
    }

    waiting.retain(ticket => machine.is_waiting(ticket))
    while waiting.size > 20 + rng.below(40) {
      ticket = waiting.swap_remove(rng.below(waiting.size))
      expect machine.withdraw(ticket) and free.withdraw(ticket)
    }

    for _ in 0..min(correction_count, waiting.size) {
      ticket = pick(edit rng, waiting)
      fields = draw_fields(edit rng)
      expect machine.correct(ticket, fields) and free.correct(ticket, fields)
    }

    machine.frame.last_try = Int.max_value()
    machine.frame.max_tries = pick(edit rng, [none, some(rng.below(8)), some(rng.below(80))])
    report = machine.run(20)
    for firing in report.firings { waiting.extend(firing.sent) }
    if report.stop is :undecided(_) {
      expect machine.frame.max_tries is not none
      expect report.firings == free.run(report.firings.size).firings
    } else {
      expect report == free.run(20)
    }
  }
}

test "a rule that waits on an empty channel changes no run, and costs none a try" (seed: u64) {
  set_time_limit(120s)
  expect_no_cost_of_idle_rule(seed)
}

test "nor does it by giving the indexes other numbers" { expect_no_cost_of_idle_rule(458_751) }

fn expect_no_cost_of_idle_rule(seed: u64) {
  var rng = random.new(seed), waiting = List<Ticket>()
  drawn = draw_book(edit rng, [3, 3, 3], 3, 2)
  var book = copy drawn.book
  var idle = draw_pattern(edit rng, "idle", drawn.channels, slot_counts: [1, 5, 6, 9])
  idle.wait_for(book.channel("empty", []))
  _ = book.add(idle) catch :too_wide { return }

  limit = pick(edit rng, [none, some(rng.below(80))])
  var with_idle = Machine.new(book, max_tries: limit)
  var without = Machine.new(drawn.book, max_tries: limit)
  for _ in 0..100 {
    for _ in 0..pick(edit rng, [0, 1, 1, 1, 2, 3, 9]) {
      (channel, fields) = (pick(edit rng, drawn.channels), draw_fields(edit rng))
      waiting.push(with_idle.post(channel, fields))
      without.post(channel, fields)
    }

    waiting.retain(ticket => without.is_waiting(ticket))
    for _ in 0..min(pick(edit rng, [0, 1, 2, 9]), waiting.size) {
      (ticket, fields) = (pick(edit rng, waiting), draw_fields(edit rng))
      expect with_idle.correct(ticket, fields) and without.correct(ticket, fields)
    }

    while waiting.size > 30 {
      ticket = waiting.swap_remove(rng.below(waiting.size))
      expect with_idle.withdraw(ticket) and without.withdraw(ticket)
    }

    report = without.run(20)
    expect with_idle.run(20) == report and with_idle.frame.tries == without.frame.tries
    for firing in report.firings { waiting.extend(firing.sent) }
  }
}

fn machine_with(book: Rulebook, posts: [(Channel, List<Int>)], max_tries: Size?) -> Machine {
  var machine = Machine.new(book, max_tries: max_tries)
  for (channel, fields) in posts { machine.post(channel, fields) }
  machine
}

// For each of a shortfall's other slots, a survey makes one pass through a queue and one search.
test "a survey keeps to the limit, and one that's high enough changes no answer" (seed: u64) {
  set_time_limit(120s)
  var rng = random.new(seed)
  drawn = draw_book(edit rng, [3, 3], 2, 1, [3, 4, 5, 7])
  posts = List.filled_by(10, _ => (pick(edit rng, drawn.channels), draw_fields(edit rng)))
  free = machine_with(drawn.book, posts, none)
  limit = rng.below(10)
  for channel in drawn.channels {
    listed = free.waiting(channel)
    expect machine_with(drawn.book, posts, free.tries_to_survey(channel)).waiting(channel) == listed

    pairs =
      drawn.rules.sum(rule => rule.slots.count(slot => slot.channel == channel) * rule.slots.size)
    expect machine_with(drawn.book, posts, limit).tries_to_survey(channel)
      <= listed.size * pairs * (posts.size + limit + 1)
  }
}

// The plain way: plan each set of slots afresh, and search it for one message.
fn missing_slots(
  rule: CompiledRule,
  slot: Size,
  ticket: Ticket,
  edit mailbox: Mailbox,
) -> List<Size>? {
  var filled = List<Size>(), missing = List<Size>(), frame = Frame.new([rule])
  for next in [slot]
      + List.filled_by(rule.slots.size, other => other).filter(other => other != slot) {
    plan = mailbox.prepare(rule, filled + [next])
    if not frame.try_first(plan.steps[0], mailbox.queues, row_of(ticket)) { return none }
    if frame.fill_children(plan, 0, mailbox.queues) {
      filled.push(next)
    } else {
      missing.push(next)
    }
  }

  missing
}

test "in long queues and large rules, a message lacks what a plain search says" (seed: u64) {
  set_time_limit(120s)
  var rng = random.new(seed), book = Rulebook.new()
  channels = List.filled_by(7, number => book.channel("channel {number}", ["a", "b", "c"]))
  for number in 0..3 {
    var rule = draw_pattern(edit rng, "rule {number}", channels[..3])
    for channel in channels[pick(edit rng, [3, 7, 7])..] {
      other = draw_field(edit rng, rule.slots)
      added = rule.wait_for(channel)
      rule.only_if(added.field("a").equals(other))
      rule.only_if(added.field("b").equals(draw_field(edit rng, rule.slots)))
    }

    _ = book.add(rule) catch :too_wide { continue }
  }

  var machine = Machine.new(book)
  for channel in channels {
    for _ in 0..pick(edit rng, [0, 2, 9, 20]) { machine.post(channel, draw_fields(edit rng)) }
  }

  expect_plain_shortfalls(machine, channels[0])
}

// Few partners suit a lead, so its scans are long enough to be remembered.
test "where leads turn down most partners, a message lacks what a plain search says" (seed: u64) {
  set_time_limit(120s)
  var rng = random.new(seed), book = Rulebook.new()
  channels = List.filled_by(7, number => book.channel("channel {number}", ["a", "b", "c"]))
  for number in 0..3 {
    var rule = Rule.new("rule {number}"), order = copy channels
    rng.shuffle(edit order)
    lead = rule.wait_for(order[0])
    for channel in order[1..pick(edit rng, [3, 3, 4, 7])] {
      other = if rng.below(4) == 0 { pick(edit rng, rule.slots) } else { lead }
      added = rule.wait_for(channel)
      margin: Expr = :constant(rng.below(100))
      rule.only_if(draw_field(edit rng, [added]).above(draw_field(edit rng, [other]).plus(margin)))
    }

    book.add(rule)
  }

  var machine = Machine.new(book)
  for channel in channels {
    for _ in 0..pick(edit rng, [0, 3, 30, 30, 30]) {
      machine.post(channel, List.filled_by(3, _ => rng.below(100)))
    }
  }

  for channel in channels { expect_plain_shortfalls(machine, channel) }
}

fn expect_plain_shortfalls(machine: Machine, channel: Channel) {
  var mailbox = copy machine.mailbox
  for message in machine.waiting(channel) {
    var expected = List<(RuleId, Size, List<Size>)>()
    for rule in machine.rules {
      for slot, layout in rule.slots {
        if layout.channel != channel { continue }
        expected.push(
          (rule.id, slot, missing_slots(rule, slot, message.ticket, edit mailbox) else continue)
        )
      }
    }

    expect message.shortfalls.map(
      each => (each.rule, each.slot, each.missing.map(missing => missing.slot))
    ) == expected
  }
}
