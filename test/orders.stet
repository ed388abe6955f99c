// One run over many messages is quick, in whatever order they were posted.

import joins { Machine, Rule, Rulebook, Ticket }
import ./reports { check_idle, check_taken }
import ./timing { check_growth }

// The junior of each pair comes first, and every third has no senior.
fn pairs(count: Size) {
  var book = Rulebook.new(), rule = Rule.new("pair"), expected = List<List<Ticket>>()
  drivers = book.channel("driver", ["duty", "grade"])
  (first, second) = (rule.wait_for(drivers), rule.wait_for(drivers))
  rule.only_if(first.field("duty").equals(second.field("duty")))
  rule.only_if(first.field("grade").above(second.field("grade")))
  book.add(rule)

  var machine = Machine.new(book)
  for duty in 0..count {
    junior = machine.post(drivers, [duty, 1])
    if duty % 3 != 0 { expected.push([machine.post(drivers, [duty, 2]), junior]) }
  }

  check_taken(machine.run(), expected)
}

// The second leg of each journey comes first, and every third has no driver.
fn journeys(count: Size) {
  var book = Rulebook.new(), rule = Rule.new("leg"), expected = List<Ticket>()
  duties = book.channel("duty", ["from", "to"])
  drivers = book.channel("driver", ["place"])
  duty = rule.wait_for(duties)
  rule.only_if(rule.wait_for(drivers).field("place").equals(duty.field("from")))
  rule.send(drivers, [duty.field("to")])
  book.add(rule)

  var machine = Machine.new(book)
  for n in 0..count {
    second_leg = machine.post(duties, [3 * n + 1, 3 * n + 2])
    first_leg = machine.post(duties, [3 * n, 3 * n + 1])
    if n % 3 == 0 { continue }
    machine.post(drivers, [3 * n])
    expected.extend([first_leg, second_leg])
  }

  report = machine.run()
  check_idle(report)
  if report.firings.map(firing => firing.taken[0]) != expected { panic("the wrong duties left") }
}

fn main() {
  check_growth("pairs", scale => pairs(150_000 * scale))
  check_growth("journeys", scale => journeys(150_000 * scale))
}
