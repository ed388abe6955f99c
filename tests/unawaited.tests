// A depot whose rules are only partly written, so that some channels have no rule waiting on them.

import joins { Action, ActionKind, Channel, Machine, Report, Rule, Rulebook, Waiting }
import ./reading { nothing_fired, read_survey }

data Yard {
  book: Rulebook,
  parked: Channel,
  checked: Channel,
  duties: Channel,
  announce: ActionKind,
}

fn yard_without_rules() -> Yard {
  var book = Rulebook.new()
  parked = book.channel("parked bus", ["fleet", "decks"])
  checked = book.channel("checked bus", ["fleet", "decks", "bay"])
  duties = book.channel("duty", ["number", "route", "decks", "ends"])
  announce = book.action("checked", ["fleet"])
  Yard { book, parked, checked, duties, announce }
}

fn new_yard() -> Yard {
  var yard = yard_without_rules(), rule = Rule.new("check")
  bus = rule.wait_for(yard.parked)
  rule.act(yard.announce, [bus.field("fleet")])
  rule.send(yard.checked, [bus.field("fleet"), bus.field("decks"), :constant(7)])
  yard.book.add(rule)
  yard
}

fn Yard.announcement(self, fleet: Int) -> Action { Action { kind: @announce, values: [fleet] } }

// Expects both ways of asking to list messages with just these fields, and with no shortfalls.
fn expect_listed(machine: Machine, channel: Channel, expected: [List<Int>]) {
  listed = machine.waiting(channel)
  expect listed.map(message => message.fields) == expected
  expect listed.all(message => message.shortfalls.is_empty())
  expect read_survey(machine, channel) == listed
}

test "a message that's sent where no rule waits stays until it's withdrawn" {
  yard = new_yard()
  var machine = Machine.new(yard.book)
  parked = machine.post(yard.parked, [501, 2])
  report = machine.run()
  expect report.firings.size == 1 and report.stop == :idle
  expect report.actions() == [yard.announcement(501)]
  expect not machine.is_waiting(parked)

  checked = report.firings[0].sent[0]
  expect machine.fields(checked) == [501, 2, 7]
  expect_listed(machine, yard.checked, [[501, 2, 7]])
  expect machine.withdraw(checked)
  expect not machine.withdraw(checked)
}

test "a message that's posted where no rule waits stays through each run" {
  yard = new_yard()
  var machine = Machine.new(yard.book)
  duty = machine.post(yard.duties, [1, 12, 2, 1300])
  for _ in 0..2 { expect machine.run() == nothing_fired }
  expect machine.fields(duty) == [1, 12, 2, 1300]
}

test "a machine with no rules keeps what's posted" {
  yard = yard_without_rules()
  var machine = Machine.new(yard.book)
  bus = machine.post(yard.parked, [501, 2])
  expect machine.run() == nothing_fired
  expect machine.fields(bus) == [501, 2]
  expect_listed(machine, yard.parked, [[501, 2]])
}

test "a message that no rule waits for doesn't change why a run stops" {
  yard = new_yard()
  var machine = Machine.new(yard.book)
  duty = machine.post(yard.duties, [1, 12, 2, 1300])
  for bus in [[501, 2], [502, 1]] { machine.post(yard.parked, bus) }
  expect machine.run(0) == Report { firings: [], stop: :paused }

  first = machine.run(1)
  expect first.actions() == [yard.announcement(501)] and first.stop == :paused
  rest = machine.run()
  expect rest.actions() == [yard.announcement(502)] and rest.stop == :idle
  expect machine.is_waiting(duty)
  expect_listed(machine, yard.checked, [[501, 2, 7], [502, 1, 7]])
}

test "a batch can send all its messages where no rule waits" {
  yard = new_yard()
  var machine = Machine.new(yard.book)
  fleets = List.filled_by(20, at => 501 + at)
  for fleet in fleets { machine.post(yard.parked, [fleet, 2]) }
  report = machine.run()
  expect report.actions() == fleets.map(fleet => yard.announcement(fleet)) and report.stop == :idle
  expect_listed(machine, yard.checked, fleets.map(fleet => [fleet, 2, 7]))
}

test "nothing is waiting on a channel that was declared after the machine was made" {
  var yard = new_yard(), machine = Machine.new(yard.book)
  drivers = yard.book.channel("driver", ["badge"])
  expect machine.post(drivers, [41]) fails :foreign_channel
  expect_listed(machine, drivers, [])
}
