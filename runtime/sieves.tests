import random { Rng }
import ../tests/drawing { pick }
import ../tests/meaning { field_names, holds }
import ./declarations { Declarations }
import ./rules { Condition, Expr, Rule, Slot }
import ./shapes { shape_of }

fn draw_edge(edit rng: Rng) -> Int {
  pick(edit rng, [Int.min_value(), -3, 0, Int.max_value() - 3]) + rng.below(4)
}

fn draw_side(edit rng: Rng, slot: Slot, kinds: Int) -> Expr {
  field = slot.field(pick(edit rng, field_names))
  constant: Expr = :constant(draw_edge(edit rng))
  [
    field,
    field,
    constant,
    field.plus(constant),
    constant.plus(field),
    field.minus(constant),
  ][rng.below(kinds)]
}

fn draw_shaped(edit rng: Rng, slots: [Slot]) -> Condition {
  first = rng.below(2)
  is_order = rng.below(2) == 0
  a = draw_side(edit rng, slots[first], if is_order { 6 } else { 3 })
  b = draw_side(edit rng, slots[1 - first], if is_order { 6 } else { 3 })
  condition = if is_order {
    pick(edit rng, [a.below(b), a.at_most(b)])
  } else {
    pick(edit rng, [
      a.has_bits(b),
      a.equals(a.masked_by(b)),
      a.masked_by(b).equals(:constant(rng.below(2))),
    ])
  }

  if rng.below(3) == 0 { :opposite(condition) } else { condition }
}

test "sieves pass just the messages that meet their conditions, even at an Int's ends" (seed: u64) {
  var rng = random.new(seed), known = Declarations.new(), rule = Rule.new("pair")
  channel = known.add_channel("x", ["a", "b", "c"])
  slots = [rule.wait_for(channel), rule.wait_for(channel)]
  for _ in 0..20 {
    var conditions = List<Condition>(), sieves = List<Sieve>()
    for _ in 0..=rng.below(4) {
      condition = draw_shaped(edit rng, slots)
      shape = shape_of(condition, known) else continue
      sides = match shape {
        :ordered(low, _, high) => [low, high]
        :overlap(a, b, _) => [a.field, b.field]
      }

      if not sides.any(side => side?.slot == 1) { continue }
      add_test(
        edit sieves,
        shape,
        1,
        shape.other_side(1).map(field => u32(field.offset + 1)) else zero,
      )
      conditions.push(condition)
    }

    for _ in 0..10 {
      messages = slots.map(_ => field_names.map(_ => draw_edge(edit rng)))
      values = [0] + messages[0]
      passes = sieves.all(sieve => {
        sieve.limits(source => values[source]) is some(limits)
          and sieve.passes(limits, field => messages[1][field])
      })

      expect passes == conditions.all(condition => holds(condition, messages))
    }
  }
}

test "shift times and a mask of routes fit one sieve" {
  var known = Declarations.new(), rule = Rule.new("pair"), sieves = List<Sieve>()
  duty = rule.wait_for(known.add_channel("duty", ["a", "b", "c"]))
  driver = rule.wait_for(known.add_channel("driver", ["a", "b", "c"]))
  for condition in [
    driver.field("a").has_bits(duty.field("a")),
    driver.field("b").plus(:constant(10)).at_most(duty.field("b")),
    driver.field("c").above(duty.field("c")),
  ] {
    add_test(edit sieves, try shape_of(condition, known), 1, 1)
  }

  expect sieves.size == 1
}
