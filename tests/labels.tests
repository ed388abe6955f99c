// Tickets, channels and actions that come from a machine or a rulebook with another label.

import joins { Channel, Machine, Rule, Rulebook, Statement, Ticket }
import random
import ./drawing { draw_book, draw_fields, pick }
import ./reading { read_survey }

test "yesterday's ticket doesn't sign out today's driver" {
  var book = Rulebook.new()
  drivers = book.channel("driver", ["badge", "licences"])
  var yesterday = Machine.new(book, label: 20270107), today = Machine.new(book, label: 20270108)
  stale = yesterday.post(drivers, [41, 1])
  current = today.post(drivers, [77, 1])
  expect not today.withdraw(stale)
  expect not today.is_waiting(stale) and today.fields(stale) is none
  expect stale != current and today.fields(current) == [77, 1]
  expect yesterday.withdraw(stale)
}

test "another rulebook's bus isn't taken for a driver" {
  var book = Rulebook.new(label: 1), other = Rulebook.new(label: 2)
  drivers = book.channel("driver", ["badge"])
  _ = book.action("sign in", ["badge"])
  buses = other.channel("bus", ["fleet"])
  fuel = other.action("fuel", ["fleet"])

  var waits = Rule.new("waits"), sends = Rule.new("sends"), acts = Rule.new("acts")
  waits.wait_for(buses)
  sends.send(buses, [sends.wait_for(drivers).field("badge")])
  acts.act(fuel, [acts.wait_for(drivers).field("badge")])
  for rule in [waits, sends, acts] { expect book.add(rule) fails :foreign_handle }

  var machine = Machine.new(book)
  machine.post(drivers, [41])
  expect machine.post(buses, [501]) fails :foreign_channel
  expect machine.waiting(buses).is_empty() and read_survey(machine, buses).is_empty()
  expect machine.waiting(drivers).map(driver => driver.fields) == [[41]]
  expect read_survey(machine, drivers) == machine.waiting(drivers)
}

// Some of these differ only in their high bits.
const labels: List<Int> = [0, 1, -1, 1 << 32, Int.min_value()]

// `tickets` has every one that the machine has handed out, by any call.
data Morning { machine: Machine, channels: List<Channel>, tickets: List<Ticket> }

// Mornings with one seed differ in nothing but their labels.
fn draw_morning(seed: u64, label: Int, book_label: Int) -> Morning {
  var rng = random.new(seed)
  drawn = draw_book(edit rng, [3, 3, 3], 3, 2, label: book_label)
  var machine = Machine.new(drawn.book, label), tickets = List<Ticket>()
  for _ in 0..12 {
    tickets.push(machine.post(pick(edit rng, drawn.channels), draw_fields(edit rng)))
  }

  for firing in machine.run(2).firings { tickets.extend(firing.taken + firing.sent) }
  for channel in drawn.channels {
    listed = machine.waiting(channel) + read_survey(machine, channel)
    tickets.extend(listed.map(message => message.ticket))
  }

  Morning { machine, channels: drawn.channels, tickets }
}

test "a ticket or a channel works just where its labels are the same" (seed: u64) {
  var rng = random.new(seed)
  [label, book_label, other, other_book] =
    List.filled_by(4, _ => pick(edit rng, labels)) else panic("there are 4")
  var own = draw_morning(seed, label, book_label)
  twin = draw_morning(seed, other, other_book)
  is_same = other == label and other_book == book_label
  for at, ticket in twin.tickets {
    fields = own.machine.fields(own.tickets[at]).map(each => copy each)
    expect own.tickets.has(ticket) == is_same
    expect own.machine.is_waiting(ticket) == (is_same and fields is not none)
    expect own.machine.fields(ticket) == if is_same { fields } else { none }
    expect own.machine.withdraw(ticket) == (is_same and fields is not none)
    expect own.machine.fields(own.tickets[at]) == if is_same { none } else { fields }
  }

  for at, channel in twin.channels {
    before = own.machine.waiting(own.channels[at])
    expect own.machine.waiting(channel) == if other_book == book_label { before } else { [] }
    expect read_survey(own.machine, channel) == own.machine.waiting(channel)
    if other_book == book_label {
      expect own.machine.post(channel, [0, 0, 0]) succeeds
    } else {
      expect own.machine.post(channel, [0, 0, 0]) fails :foreign_channel
      expect own.machine.waiting(own.channels[at]) == before
    }
  }
}

test "a rule is refused if any channel or action in it has another label" {
  label = each(labels)
  var book = Rulebook.new(label), other = Rulebook.new(1), rule = Rule.new("rule")
  own = book.channel("bus", ["fleet"])
  buses = other.channel("bus", ["fleet"])
  _ = book.action("wash", ["fleet"])
  wash = other.action("wash", ["fleet"])

  var routine = List<Statement>(), stranger = Rule.new("stranger")
  fleet = rule.wait_for(own).field("fleet")
  match each(0..4) {
    0 => rule.wait_for(buses)
    1 => routine.push(:send(buses, [fleet]))
    2 => routine.push(:act(wash, [fleet]))
    else => routine.push(:send(own, [stranger.wait_for(buses).field("fleet")]))
  }

  // It makes no difference if the branch is never taken.
  if each(true, false) {
    rule.branch(:all_of([]), routine)
  } else {
    rule.branch(:all_of([]), [], routine)
  }

  if label == 1 {
    expect book.add(rule) succeeds
  } else {
    expect book.add(rule) fails :foreign_handle
  }
}
