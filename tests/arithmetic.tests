// Which arithmetic a rulebook accepts.

import joins { Channel, Expr, Machine, Operator, Rule, Rulebook }
import random { Rng }
import ./drawing { pick }
import ./meaning { letters }

test "arithmetic that's far from needing 128 bits is accepted" {
  var book = Rulebook.new(), rule = Rule.new("sign out")
  drivers = book.channel("driver", ["hours", "rates"])
  pay = book.action("pay", ["pence"])
  driver = rule.wait_for(drivers)
  hours = driver.field("hours")
  rates = driver.field("rates")
  byte: Expr = :constant(255)

  // Each is 8 hours at 20 pence a minute.
  pence = each(
    hours.masked_by(byte).times(rates.masked_by(byte)).times(:constant(60)),
    hours.max(:constant(0)).min(:constant(24)).times(rates.masked_by(byte)).times(:constant(60)),
  )
  rule.act(pay, [pence])
  expect book.add(rule) succeeds

  var machine = Machine.new(book)
  machine.post(drivers, [8, 256 + 20])
  expect machine.run().actions().map(action => action.values[0]) == [9600]
}

const extremes: List<Int> = [Int.min_value(), -1, 0, Int.max_value()]
const constants: List<Int> = extremes + [-(1 << 62), -3, -2, 1, 2, 60, 255, 1 << 32, 1 << 62]

// An expression, and the values that it takes as each of its fields goes through `extremes`.
// They're none if one of those takes any part of it past 128 bits.
data Drawn { expr: Expr, values: Set<i128>? }

fn constant(value: Int) -> Drawn {
  Drawn { expr: :constant(value), values: Set.of([i128(value)]) }
}

fn field(edit unused: List<Expr>) -> Drawn {
  expr = unused.pop() else panic("there's one for each leaf")
  Drawn { expr, values: Set.of(extremes.map(value => i128(value))) }
}

fn combine(operator: Operator, left: Drawn, right: Drawn) -> Drawn {
  Drawn {
    expr: :apply(operator, left.expr, right.expr),
    values: outcomes(operator, left.values, right.values),
  }
}

fn outcomes(operator: Operator, left: Set<i128>?, right: Set<i128>?) -> Set<i128>? {
  var values = Set<i128>()
  for a in try left {
    for b in try right {
      values.add(match operator {
        :add => try a.checked_add(b)
        :subtract => try a.checked_sub(b)
        :multiply => try a.checked_mul(b)
        :minimum => min(a, b)
        :maximum => max(a, b)
        :bit_and => a & b
      })
    }
  }

  values
}

// It uses no field twice, so its parts reach their extremes independently.
fn draw_arithmetic(
  edit rng: Rng,
  edit unused: List<Expr>,
  leaves: Int,
  operators: [Operator],
) -> Drawn {
  if leaves == 1 {
    return if rng.below(2) == 0 { field(edit unused) } else { constant(pick(edit rng, constants)) }
  }

  if leaves == 2 and rng.below(3) == 0 {
    mask = if rng.below(3) == 0 {
      field(edit unused)
    } else {
      constant(pick(edit rng, constants.filter(value => value >= 0)))
    }

    return combine(:bit_and, field(edit unused), mask)
  }

  on_left = 1 + rng.below(leaves - 1)
  left = draw_arithmetic(edit rng, edit unused, on_left, operators)
  right = draw_arithmetic(edit rng, edit unused, leaves - on_left, operators)
  combine(pick(edit rng, operators), left, right)
}

// Returns whether a rule with drawn arithmetic was accepted, and whether that arithmetic fits.
fn offer_a_rule(edit rng: Rng, operators: [Operator]) -> (Bool, Bool) {
  var book = Rulebook.new(), rule = Rule.new("rule")
  channel = book.channel("channel", letters)
  slot = rule.wait_for(channel)
  var unused = letters.map(name => slot.field(name))
  drawn = draw_arithmetic(edit rng, edit unused, 3 + rng.below(5), operators)
  is_positive = drawn.expr.above(:constant(0))
  match rng.below(3) {
    0 => rule.only_if(is_positive)
    1 => rule.branch(is_positive, [])
    else => rule.act(book.action("action", ["value"]), [drawn.expr])
  }

  _ = book.add(rule) catch :too_wide { return (false, drawn.values is not none) }
  (true, drawn.values is not none)
}

// Products are the likeliest to overflow, so they're drawn most.
const unmasked: List<Operator> = [
  :add,
  :subtract,
  :minimum,
  :maximum,
  :multiply,
  :multiply,
  :multiply,
]

test "a rule is refused as too wide just if some messages would overflow 128 bits" (seed: u64) {
  var rng = random.new(seed)
  for _ in 0..20 {
    (is_accepted, fits) = offer_a_rule(edit rng, unmasked)
    expect is_accepted == fits
  }
}

// Only a bound is promised where a mask is negative, or is applied to more than a field.
test "a rule that could overflow is refused, wherever its masks are" (seed: u64) {
  var rng = random.new(seed)
  for _ in 0..20 {
    (is_accepted, fits) = offer_a_rule(edit rng, unmasked + [:bit_and, :bit_and, :bit_and])
    expect fits or not is_accepted
  }
}
