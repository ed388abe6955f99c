// Runs the largest rule that's accepted, and searches that would take minutes without a limit.

import joins { Condition, Machine, Rule, Rulebook }

// It has 32 slots, and a condition that's nested 10,000 deep.
fn fires_the_largest_rule() -> Bool {
  var book = Rulebook.new(), rule = Rule.new("largest")
  buses = book.channel("bus", [])
  for _ in 0..32 { rule.wait_for(buses) }
  var condition: Condition = :all_of([])
  for _ in 1..10_000 { condition = :any_of([condition]) }
  rule.only_if(condition)
  book.add(rule)

  var machine = Machine.new(book)
  for _ in 0..32 { machine.post(buses, []) }
  machine.waiting(buses).all(bus => bus.shortfalls.all(each => each.missing.is_empty()))
    and machine.run().firings.size == 1
}

// A convoy of 15 buses is a driver short, with 100,000 buses to choose from.
fn gives_up_on_a_convoy() -> Bool {
  var book = Rulebook.new(), rule = Rule.new("convoy")
  duties = book.channel("duty", [])
  buses = book.channel("bus", ["type"])
  drivers = book.channel("driver", ["licences"])
  rule.wait_for(duties)
  for _ in 0..15 {
    bus = rule.wait_for(buses)
    driver = rule.wait_for(drivers)
    rule.only_if(driver.field("licences").has_bits(bus.field("type")))
  }

  convoy = book.add(rule)
  var machine = Machine.new(book, max_tries: 1_000_000)
  machine.post(duties, [])
  for _ in 0..100_000 { machine.post(buses, [1]) }
  for licences in List.filled(14, 1) + [2] { machine.post(drivers, [licences]) }
  machine.run().stop == :undecided(convoy) and machine.waiting(duties)[0].shortfalls[0].is_unknown()
}

fn main() {
  if not fires_the_largest_rule() { panic("the largest rule didn't match") }
  if not gives_up_on_a_convoy() { panic("the convoy's search didn't give up") }
}
