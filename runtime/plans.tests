import ./queues { whole_index }
import ./rulebook { Rulebook, rules_of }
import ./rules { Condition, Rule, Slot }

// Plans a rule with three slots on different channels, in their own order.
fn plan_of(conditions: fn([Slot]) -> List<Condition>) -> List<Step> {
  var book = Rulebook.new(), rule = Rule.new("rule"), queues = List.filled(3, Queue.new(3))
  for name in ["x", "y", "z"] { rule.wait_for(book.channel(name, ["a", "b", "c"])) }
  rule.only_if(:all_of(conditions(rule.slots)))
  book.add(rule)
  plan(rules_of(book)[0], [0, 1, 2], edit queues).steps
}

test "partners that only have to suit the first message are looked up apart from each other" {
  steps = plan_of(slots => [
    slots[1].field("a").equals(slots[0].field("b")),
    slots[2].field("a").equals(slots[1].field("a")),
  ])

  expect steps.map(step => step.children) == [[1, 2], [], []]
  expect steps.map(step => step.lookup.sources)
    == [[zero, zero], [root + 1, zero], [root + 1, zero]]
  expect steps.all(step => step.sieve is none and step.extras is none)
}

test "a partner that has to suit another partner is its child" {
  steps = plan_of(slots => [slots[2].field("a").below(slots[1].field("a"))])
  expect steps.map(step => step.children) == [[1], [2], []]
  expect steps.all(step => step.lookup.index == whole_index)
}

test "a constant that doesn't fit in the key is checked instead" {
  steps = plan_of(slots => [
    slots[1].field("a").equals(:constant(1)),
    slots[1].field("c").equals(slots[0].field("c")),
    slots[1].field("b").equals(slots[0].field("b")),
  ])

  expect steps[1].lookup.sources == [root + 1, root + 2] and steps[1].extras is none
  sieve = try steps[1].sieve
  for a in 0..3 {
    expect sieve.passes_fixed(field => [a, 1, 1][field]) == (a == 1)
  }
}
