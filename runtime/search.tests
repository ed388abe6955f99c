import random
import ../tests/drawing { draw_fields, draw_pattern }
import ../tests/meaning { Message, oldest_match }
import ./rulebook { Rulebook, rules_of }

test "a search finds the combination that trying them all finds first" (seed: u64) {
  var rng = random.new(seed)
  for _ in 0..10 {
    var book = Rulebook.new(), queues = List.filled(3, Queue.new(3)), waiting = List<Message>()
    channels = ["x", "y", "z"].map(name => book.channel(name, ["a", "b", "c"]))

    // With fewer channels to choose from, more slots compete for the same messages.
    rule = draw_pattern(edit rng, "rule", channels[..1 + rng.below(3)])
    _ = book.add(rule) catch :too_wide { continue }
    for serial in 1..=12 {
      message = Message { serial, channel: rng.below(3), fields: draw_fields(edit rng) }
      _ = queues[message.channel].push(serial, message.fields)
      waiting.push(message)
    }

    compiled = rules_of(book)[0]
    planned = plans.plan(compiled, rule.slots.map(slot => slot.position), edit queues)
    var frame = Frame.new([compiled])
    expected = oldest_match(rule, waiting)
    expect frame.fill(planned, 0, queues) == (expected is not none)
    if expected is some(messages) {
      expect planned.steps.map(step => queues[step.lookup.channel].age_of(frame.rows[step.slot]))
        == messages.map(message => message.serial)
    }
  }
}
