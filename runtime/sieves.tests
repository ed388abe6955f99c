import random
import ../tests/drawing { draw_edge, draw_shaped }
import ../tests/meaning { field_names, holds }
import ./declarations { Declarations }
import ./rules { Condition, Rule }
import ./shapes { shape_of }

test "sieves pass just the messages that meet their conditions, even at an Int's ends" (seed: u64) {
  var rng = random.new(seed), known = Declarations.new(), rule = Rule.new("pair")
  channel = known.add_channel("x", ["a", "b", "c"])
  slots = [rule.wait_for(channel), rule.wait_for(channel)]
  for _ in 0..20 {
    var conditions = List<Condition>(), sieves = List<Sieve>()
    for _ in 0..=rng.below(4) {
      condition = draw_shaped(edit rng, slots)
      shape = shape_of(condition, known) else continue
      sides = match shape {
        :ordered(low, _, high) => [low, high]
        :overlap(a, b, _) => [a.field, b.field]
      }

      if not sides.any(side => side?.slot == 1) { continue }
      add_test(
        edit sieves,
        shape,
        1,
        shape.other_side(1).map(field => u32(field.offset + 1)) else zero,
      )
      conditions.push(condition)
    }

    for _ in 0..10 {
      messages = slots.map(_ => field_names.map(_ => draw_edge(edit rng)))
      values = [0] + messages[0]
      passes = sieves.all(sieve => {
        sieve.limits(source => values[source]) is some(limits)
          and sieve.passes(limits, field => messages[1][field])
      })

      expect passes == conditions.all(condition => holds(condition, messages))
    }
  }
}

test "shift times and a mask of routes fit one sieve" {
  var known = Declarations.new(), rule = Rule.new("pair"), sieves = List<Sieve>()
  duty = rule.wait_for(known.add_channel("duty", ["a", "b", "c"]))
  driver = rule.wait_for(known.add_channel("driver", ["a", "b", "c"]))
  for condition in [
    driver.field("a").has_bits(duty.field("a")),
    driver.field("b").plus(:constant(10)).at_most(duty.field("b")),
    driver.field("c").above(duty.field("c")),
  ] {
    add_test(edit sieves, try shape_of(condition, known), 1, 1)
  }

  expect sieves.size == 1
}
