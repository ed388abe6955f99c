// Draws random parts of rules.

import random { Rng }
import ../runtime/declarations { ActionKind, Channel }
import ../runtime/rules { Comparison, Condition, Expr, Operator, Rule, Slot, Statement }
import ./meaning { field_names }

pub fn pick<T: Copy>(edit rng: Rng, choices: [T]) -> T { choices[rng.below(choices.size)] }

// Mostly one of three small numbers, so that fields are often equal.
pub fn draw_number(edit rng: Rng) -> Int {
  if rng.below(30) > 0 { return rng.below(3) }
  pick(edit rng, [Int.min_value(), -3, -2, Int.max_value()])
}

pub fn draw_fields(edit rng: Rng) -> List<Int> { field_names.map(_ => draw_number(edit rng)) }

pub fn draw_field(edit rng: Rng, slots: [Slot]) -> Expr {
  :field(pick(edit rng, slots), pick(edit rng, field_names))
}

pub fn draw_expr(edit rng: Rng, slots: [Slot], depth: Int) -> Expr {
  match rng.below(if depth > 0 { 6 } else { 4 }) {
    0 => :constant(draw_number(edit rng))
    1..=3 => draw_field(edit rng, slots)
    else => :apply(
      pick(edit rng, Operator.all),
      draw_expr(edit rng, slots, depth - 1),
      draw_expr(edit rng, slots, depth - 1),
    )
  }
}

pub fn draw_condition(edit rng: Rng, slots: [Slot], depth: Int) -> Condition {
  match rng.below(if depth > 0 { 6 } else { 3 }) {
    0..=2 => :compare(
      pick(edit rng, Comparison.all),
      draw_expr(edit rng, slots, depth),
      draw_expr(edit rng, slots, depth),
    )
    3 => :all_of(List.filled_by(rng.below(4), _ => draw_condition(edit rng, slots, depth - 1)))
    4 => :any_of(List.filled_by(rng.below(4), _ => draw_condition(edit rng, slots, depth - 1)))
    else => :opposite(draw_condition(edit rng, slots, depth - 1))
  }
}

// What a routine can refer to. Each channel and action has `field_names`.
pub data Scope { slots: List<Slot>, channels: List<Channel>, actions: List<ActionKind> }

pub fn draw_routine(edit rng: Rng, scope: Scope, depth: Int) -> List<Statement> {
  List.filled_by(rng.below(3), _ => draw_statement(edit rng, scope, depth))
}

fn draw_statement(edit rng: Rng, scope: Scope, depth: Int) -> Statement {
  values = field_names.map(_ => draw_expr(edit rng, scope.slots, depth))
  match rng.below(if depth > 0 { 3 } else { 2 }) {
    0 => :act(pick(edit rng, scope.actions), values)
    1 => :send(pick(edit rng, scope.channels), values)
    else => :branch(
      draw_condition(edit rng, scope.slots, depth),
      draw_routine(edit rng, scope, depth - 1),
      draw_routine(edit rng, scope, depth - 1),
    )
  }
}

// A rule with no routine yet. Most of its conditions are of the kinds that a plan treats specially.
pub fn draw_pattern(edit rng: Rng, name: Str, channels: [Channel]) -> Rule {
  var rule = Rule.new(name, priority: rng.below(3) - 1)
  for _ in 0..pick(edit rng, [1, 2, 2, 3, 3, 3, 4]) { rule.wait_for(pick(edit rng, channels)) }
  for _ in 0..rng.below(rule.slots.size + 3) {
    field = draw_field(edit rng, rule.slots)
    condition = match rng.below(8) {
      0..=3 => field.equals(draw_field(edit rng, rule.slots))
      4 => field.equals(:constant(rng.below(3)))
      5..=6 => field.at_most(draw_field(edit rng, rule.slots))
      else => draw_condition(edit rng, rule.slots, 1)
    }

    rule.only_if(condition)
  }

  rule
}
