import random { Rng }
import ../tests/drawing { Scope, draw_condition, draw_fields, draw_number, draw_routine }
import ../tests/meaning { Effect, effects_of, fits_ints, holds }
import ./bytecode { Outbox, execute }
import ./rules { Rule }

fn two_slots() -> (Declarations, Scope) {
  var known = Declarations.new(), rule = Rule.new("pair")
  channels = ["x", "y"].map(name => known.add_channel(name, ["a", "b", "c"]))
  actions = ["p", "q"].map(name => known.add_action(name, ["a", "b", "c"]))
  (known, Scope { slots: channels.map(channel => rule.wait_for(channel)), channels, actions })
}

fn loaded(assembler: Assembler, messages: [List<Int>]) -> List<i128> {
  var registers = assembler.inputs.map(input => i128(input?.constant else 0))
  for slot, layout in assembler.layouts {
    for offset, value in messages[slot] { registers[layout.first + offset] = value }
  }

  registers
}

test "a filter rejects just the messages that don't meet its condition" (seed: u64) {
  (known, scope) = two_slots()
  var rng = random.new(seed), outbox = Outbox {}
  for _ in 0..20 {
    var assembler = Assembler.new(known, scope.slots)
    condition = draw_condition(edit rng, scope.slots, 3)
    filter = assembler.filter(condition) catch :too_wide { continue }
    messages = [draw_fields(edit rng), draw_fields(edit rng)]
    var registers = loaded(assembler, messages)
    ending = execute(filter.program.code, edit registers, edit outbox)
    expect ending == if holds(condition, messages) { :finished } else { :rejected }
  }
}

fn effects_in(outbox: Outbox) -> List<Effect> {
  var effects = List<Effect>(), start = 0
  for output in outbox.outputs {
    values = outbox.values[start..output.end].map(value => i128(value))
    effects.push(match output.destination {
      :action(kind) => Effect { is_action: true, number: kind.number, values }
      :channel(channel) => Effect { is_action: false, number: channel.number, values }
      :timed(channel, times) => Effect {
        is_action: false,
        number: channel.number,
        values,
        start: times.start.map(time => i128(time)),
        end: times.end.map(time => i128(time)),
      }
    })

    start = output.end
  }

  effects
}

test "a routine's bytecode does what its statements say" (seed: u64) {
  var (known, scope) = two_slots()
  scope.has_times = each(false, true)
  var rng = random.new(seed)
  for _ in 0..20 {
    var assembler = Assembler.new(known, scope.slots), outbox = Outbox {}
    routine = draw_routine(edit rng, scope, 2)
    program = assembler.routine(routine) catch :too_wide { continue }
    messages = [draw_fields(edit rng), draw_fields(edit rng)]
    var registers = loaded(assembler, messages)
    now = draw_number(edit rng)
    ending = execute(program.code, edit registers, edit outbox, now)
    effects = effects_of(routine, messages, now)
    expect ending == if fits_ints(effects) { :finished } else { :out_of_range }
    if ending == :finished { expect effects_in(outbox) == effects }
  }
}

test "comparing two fields takes one instruction" {
  (known, scope) = two_slots()
  var assembler = Assembler.new(known, scope.slots)
  filter = assembler.filter(scope.slots[1].field("a").at_least(scope.slots[0].field("c")))
  expect filter.slots == [0, 1] and filter.program.code == [:skip_if_at_most(2, 3, 1), :reject]
}

test "arithmetic is refused only if it could overflow a register" {
  (known, scope) = two_slots()
  var assembler = Assembler.new(known, scope.slots)
  field = scope.slots[0].field("a")
  square = field.times(field)
  expect assembler.evaluate(square.plus(field.times(:constant(Int.max_value() - 1)))) succeeds
  expect assembler.evaluate(square.plus(square)) fails :too_wide
  expect assembler.evaluate(square.times(:constant(-2))) succeeds
  expect assembler.evaluate(square.times(:constant(each(-3, 2)))) fails :too_wide
}

test "no operator hides an overflow from the check" {
  (known, scope) = two_slots()
  var assembler = Assembler.new(known, scope.slots)
  field = scope.slots[0].field("a")
  square = field.times(field)
  product = field.times(scope.slots[1].field("a"))
  for too_wide in [
    square.max(:constant(0)).plus(square),
    field.min(:constant(0)).times(field).plus(square),
    square.minus(product).minus(product),
    Expr.constant(-3).masked_by(:constant(-2)).times(field).times(:constant(1 << 62)),
  ] {
    expect assembler.evaluate(too_wide) fails :too_wide
  }
}

test "a wrong name, slot or number of values is refused" {
  (known, scope) = two_slots()
  var assembler = Assembler.new(known, scope.slots), other = Rule.new("other")
  expect assembler.evaluate(scope.slots[1].field("d")) fails :unknown_field("y", "d")
  expect assembler.evaluate(other.wait_for(scope.channels[1]).field("a")) fails :foreign_handle
  expect assembler.routine([:act(scope.actions[0], [])]) fails :wrong_value_count("p", 3, 0)
}

test "each of an expression's methods does what its name says" {
  (known, scope) = two_slots()
  a = each(-1, 5, 6, 7)
  x = scope.slots[0].field("a")
  six: Expr = :constant(6)
  cases = [
    (x.below(six), a < 6),
    (x.above(six), a > 6),
    (x.at_most(six), a <= 6),
    (x.at_least(six), a >= 6),
    (x.differs_from(six), a != 6),
    (x.has_bits(six), a != 5),
    (x.plus(six).equals(:constant(a + 6)), true),
    (x.minus(six).equals(:constant(a - 6)), true),
    (x.times(six).equals(:constant(a * 6)), true),
    (x.min(six).equals(:constant(min(a, 6))), true),
    (x.max(six).equals(:constant(max(a, 6))), true),
  ]

  for (condition, expected) in cases {
    var assembler = Assembler.new(known, scope.slots), outbox = Outbox {}
    filter = assembler.filter(condition)
    var registers = loaded(assembler, [[a, 0, 0], [0, 0, 0]])
    expect (execute(filter.program.code, edit registers, edit outbox) == :finished) == expected
  }
}
