// How large a rule a rulebook accepts.

import joins { Channel, Condition, Expr, Machine, Rule, Rulebook, Statement }
import random { Rng }
import ./drawing { pick }

const too_many_slots = "a rule can't have over 32 slots"
const too_many_parts = "a rule can't have over 10,000 parts"

// Adds a rule, or says why it was refused.
fn refusal(edit book: Rulebook, rule: Rule) -> Text? {
  _ = book.add(rule) catch error { return "{error}" }
  none
}

fn with_slots(buses: Channel, count: Size) -> Rule {
  var rule = Rule.new("rule")
  for _ in 0..count { rule.wait_for(buses) }
  rule
}

fn with_conditions(buses: Channel, count: Size) -> Rule {
  var rule = with_slots(buses, 1)
  for number in 0..count {
    rule.only_if(rule.slots[0].field("fleet").equals(:constant(number)))
  }

  rule
}

fn with_nested_branches(buses: Channel, depth: Size) -> Rule {
  var rule = with_slots(buses, 1), inner = List<Statement>()
  for _ in 1..depth { inner = [:branch(:all_of([]), inner, [])] }
  rule.branch(:all_of([]), inner)
  rule
}

test "a rule with 32 slots fires once it has 32 messages, and one with 33 is refused" {
  var book = Rulebook.new()
  buses = book.channel("bus", ["fleet"])
  expect refusal(edit book, with_slots(buses, 33)) == too_many_slots
  expect refusal(edit book, with_slots(buses, 32)) is none

  var machine = Machine.new(book)
  for count in 1..=32 {
    machine.post(buses, [count])
    expect machine.run().firings.size == Int(count == 32)
  }
}

test "a rule with 1,000 conditions is accepted, and one with 50,000 is refused" {
  var book = Rulebook.new()
  buses = book.channel("bus", ["fleet"])
  expect refusal(edit book, with_conditions(buses, 50_000)) == too_many_parts
  expect book.add(with_conditions(buses, 1000)).number == 0
}

test "a rule with branches nested a million deep is refused, and its name stays free" {
  var book = Rulebook.new()
  buses = book.channel("bus", ["fleet"])
  expect refusal(edit book, with_nested_branches(buses, 1_000_000)) == too_many_parts
  expect book.add(with_nested_branches(buses, 2)).number == 0
}

// Each way in which a rule can get deeper or longer.
type Growth = left | right | opposite | all_of | any_of | then | otherwise | conditions | statements

// Grows a value, a condition and a routine in some of those ways, and joins them into a rule that
// has just this many parts.
fn draw_rule(edit rng: Rng, edit book: Rulebook, ways: [Growth], parts: Size) -> Rule {
  var rule = with_slots(book.channel("bus", ["fleet"]), 1), left = parts - 5
  var value = rule.slots[0].field("fleet"), routine = List<Statement>()
  var condition: Condition = :all_of([])
  yard = book.channel("yard", ["fleet"])
  one: Expr = :constant(1)
  while left >= 2 {
    way = pick(edit rng, ways)
    left -= if way is :opposite | :all_of | :any_of | :conditions { 1 } else { 2 }
    match way {
      :left => value = value.min(one)
      :right => value = one.max(value)
      :opposite => condition = :opposite(condition)
      :all_of => condition = :all_of([condition])
      :any_of => condition = :any_of([condition])
      :then => routine = [:branch(:all_of([]), routine, [])]
      :otherwise => routine = [:branch(:any_of([]), [], routine)]
      :conditions => rule.only_if(:all_of([]))
      :statements => routine.push(:send(yard, [one]))
    }
  }

  // Either of these has three parts, besides the value and the condition that were grown.
  if rng.below(2) == 0 {
    rule.only_if(condition)
    rule.branch(
      :all_of([]),
      routine
        + if rng.below(2) == 0 {
          [Statement.send(yard, [value])]
        } else {
          [Statement.act(book.action("wash", ["fleet"]), [value])]
        },
    )
  } else {
    rule.branch(condition, routine)
    rule.only_if(if rng.below(2) == 0 { value.below(one) } else { value.above(one) })
  }

  if left == 1 { rule.only_if(:all_of([])) }
  rule
}

// Expects a rule to be refused just if it has too many parts, and otherwise to be usable.
fn try_size(edit rng: Rng, ways: [Growth], parts: Size) {
  var book = Rulebook.new()
  rule = draw_rule(edit rng, edit book, ways, parts)
  expect refusal(edit book, rule) == if parts > 10_000 { too_many_parts } else { none }

  var machine = Machine.new(book)
  buses = rule.slots[0].channel
  machine.post(buses, [0])
  expect machine.waiting(buses).size == 1 and machine.run().stop == :idle
}

test "however far a rule grows in one way, it's refused just if it has over 10,000 parts" {
  set_time_limit(120s)
  var rng = random.new(1)
  try_size(edit rng, [each(Growth.all)], each(10_000, 10_001, 500_000))
}

test "in any mix of parts, the 10,001st is the first that's refused" (seed: u64) {
  set_time_limit(120s)
  var rng = random.new(seed)
  ways = List.filled_by(4, _ => pick(edit rng, Growth.all))
  for parts in [10_000, 10_001] { try_size(edit rng, ways, parts) }
}
