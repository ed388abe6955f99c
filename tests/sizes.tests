// How large a rule a rulebook accepts.

import joins { Channel, Machine, Rule, Rulebook, Statement }

const too_many_slots = "a rule can't have over 32 slots"
const too_many_parts = "a rule can't have over 10,000 parts"

// Adds a rule, or says why it was refused.
fn refusal(edit book: Rulebook, rule: Rule) -> Text? {
  _ = book.add(rule) catch error { return "{error}" }
  none
}

fn with_slots(buses: Channel, count: Size) -> Rule {
  var rule = Rule.new("rule")
  for _ in 0..count { rule.wait_for(buses) }
  rule
}

fn with_conditions(buses: Channel, count: Size) -> Rule {
  var rule = with_slots(buses, 1)
  for number in 0..count {
    rule.only_if(rule.slots[0].field("fleet").equals(:constant(number)))
  }

  rule
}

fn with_nested_branches(buses: Channel, depth: Size) -> Rule {
  var rule = with_slots(buses, 1), inner = List<Statement>()
  for _ in 1..depth { inner = [:branch(:all_of([]), inner, [])] }
  rule.branch(:all_of([]), inner)
  rule
}

test "a rule with 32 slots fires once it has 32 messages, and one with 33 is refused" {
  var book = Rulebook.new()
  buses = book.channel("bus", ["fleet"])
  expect refusal(edit book, with_slots(buses, 33)) == too_many_slots
  expect refusal(edit book, with_slots(buses, 32)) is none

  var machine = Machine.new(book)
  for count in 1..=32 {
    machine.post(buses, [count])
    expect machine.run().firings.size == Int(count == 32)
  }
}

test "a rule with 1,000 conditions is accepted, and one with 50,000 is refused" {
  var book = Rulebook.new()
  buses = book.channel("bus", ["fleet"])
  expect refusal(edit book, with_conditions(buses, 50_000)) == too_many_parts
  expect book.add(with_conditions(buses, 1000)).number == 0
}

test "a rule with branches nested a million deep is refused, and its name stays free" {
  var book = Rulebook.new()
  buses = book.channel("bus", ["fleet"])
  expect refusal(edit book, with_nested_branches(buses, 1_000_000)) == too_many_parts
  expect book.add(with_nested_branches(buses, 2)).number == 0
}
