// Tickets, channels and actions that come from a machine or a rulebook with another label.

import joins { Machine, Rule, Rulebook }
import ./views { read_survey }

test "yesterday's ticket doesn't sign out today's driver" {
  var book = Rulebook.new()
  drivers = book.channel("driver", ["badge", "licences"])
  var yesterday = Machine.new(book, label: 20270107), today = Machine.new(book, label: 20270108)
  stale = yesterday.post(drivers, [41, 1])
  current = today.post(drivers, [77, 1])
  expect not today.withdraw(stale)
  expect not today.is_waiting(stale) and today.fields(stale) is none
  expect stale != current and today.fields(current) == [77, 1]
  expect yesterday.withdraw(stale)
}

test "another rulebook's bus isn't taken for a driver" {
  var book = Rulebook.new(label: 1), other = Rulebook.new(label: 2)
  drivers = book.channel("driver", ["badge"])
  _ = book.action("sign in", ["badge"])
  buses = other.channel("bus", ["fleet"])
  fuel = other.action("fuel", ["fleet"])

  var waits = Rule.new("waits"), sends = Rule.new("sends"), acts = Rule.new("acts")
  waits.wait_for(buses)
  sends.send(buses, [sends.wait_for(drivers).field("badge")])
  acts.act(fuel, [acts.wait_for(drivers).field("badge")])
  for rule in [waits, sends, acts] { expect book.add(rule) fails :foreign_handle }

  var machine = Machine.new(book)
  machine.post(drivers, [41])
  expect machine.post(buses, [501]) fails :foreign_channel
  expect machine.waiting(buses).is_empty() and read_survey(machine, buses).is_empty()
  expect machine.waiting(drivers).map(driver => driver.fields) == [[41]]
  expect read_survey(machine, drivers) == machine.waiting(drivers)
}
