// Draws random parts of rules.

import random { Rng }
import ../runtime/declarations { ActionKind, Channel }
import ../runtime/rulebook { RuleId, Rulebook }
import ../runtime/rules { Comparison, Condition, Expr, Operator, Rule, Slot, Statement }
import ./lettered { Lettered }
import ./meaning { field_names, letters }

// How many fields each channel has, unless a test says otherwise. They're named by `letters`.
const usual_widths: List<Size> = List.filled(7, field_names.size)
const usual_slot_counts: List<Int> = [1, 2, 2, 3, 3, 3, 4]

pub fn pick<T: Copy>(edit rng: Rng, choices: [T]) -> T { choices[rng.below(choices.size)] }

// Mostly one of three small numbers, so that fields are often equal.
pub fn draw_number(edit rng: Rng) -> Int {
  if rng.below(30) > 0 { return rng.below(3) }
  pick(edit rng, [Int.min_value(), -3, -2, Int.max_value()])
}

pub fn draw_fields(edit rng: Rng, width: Size = field_names.size) -> List<Int> {
  List.filled_by(width, _ => draw_number(edit rng))
}

// A constant stands in if the slot has no fields.
pub fn draw_field(edit rng: Rng, slots: [Slot], widths: [Size] = usual_widths) -> Expr {
  slot = pick(edit rng, slots)
  names = letters[..widths[slot.channel.number]]
  if names.is_empty() {
    :constant(draw_number(edit rng))
  } else {
    :field(slot, pick(edit rng, names))
  }
}

pub fn draw_expr(edit rng: Rng, slots: [Slot], depth: Int, widths: [Size] = usual_widths) -> Expr {
  match rng.below(if depth > 0 { 6 } else { 4 }) {
    0 => :constant(draw_number(edit rng))
    1..=3 => draw_field(edit rng, slots, widths)
    else => :apply(
      pick(edit rng, Operator.all),
      draw_expr(edit rng, slots, depth - 1, widths),
      draw_expr(edit rng, slots, depth - 1, widths),
    )
  }
}

pub fn draw_condition(
  edit rng: Rng,
  slots: [Slot],
  depth: Int,
  widths: [Size] = usual_widths,
) -> Condition {
  match rng.below(if depth > 0 { 6 } else { 3 }) {
    0..=2 => :compare(
      pick(edit rng, Comparison.all),
      draw_expr(edit rng, slots, depth, widths),
      draw_expr(edit rng, slots, depth, widths),
    )
    3 => :all_of(
      List.filled_by(rng.below(4), _ => draw_condition(edit rng, slots, depth - 1, widths))
    )
    4 => :any_of(
      List.filled_by(rng.below(4), _ => draw_condition(edit rng, slots, depth - 1, widths))
    )
    else => :opposite(draw_condition(edit rng, slots, depth - 1, widths))
  }
}

// What a routine can refer to. Each action has `field_names`.
pub data Scope {
  slots: List<Slot>,
  channels: List<Channel>,
  actions: List<ActionKind>,
  widths: List<Size> = usual_widths,
  has_times: Bool = false,
}

pub fn draw_routine(edit rng: Rng, scope: Scope, depth: Int) -> List<Statement> {
  List.filled_by(rng.below(3), _ => draw_statement(edit rng, scope, depth))
}

fn draw_values(edit rng: Rng, scope: Scope, depth: Int, count: Size) -> List<Expr> {
  List.filled_by(count, _ => draw_expr(edit rng, scope.slots, depth, scope.widths))
}

fn draw_statement(edit rng: Rng, scope: Scope, depth: Int) -> Statement {
  if scope.has_times and rng.below(2) == 0 { return draw_timed_statement(edit rng, scope, depth) }
  match rng.below(if depth > 0 { 3 } else { 2 }) {
    0 => :act(pick(edit rng, scope.actions), draw_values(edit rng, scope, depth, field_names.size))
    1 => {
      channel = pick(edit rng, scope.channels)
      :send(channel, draw_values(edit rng, scope, depth, scope.widths[channel.number]))
    }
    else => :branch(
      draw_condition(edit rng, scope.slots, depth, scope.widths),
      draw_routine(edit rng, scope, depth - 1),
      draw_routine(edit rng, scope, depth - 1),
    )
  }
}

// Mostly a time that's near the clock's.
fn draw_time(edit rng: Rng, scope: Scope) -> Expr {
  match rng.below(6) {
    0 => draw_expr(edit rng, scope.slots, 1, scope.widths)
    1 => :apply(pick(edit rng, Operator.all), draw_field(edit rng, scope.slots, scope.widths), :now)
    else => Expr.now.plus(:constant(rng.below(8) - 1))
  }
}

fn draw_timed_statement(edit rng: Rng, scope: Scope, depth: Int) -> Statement {
  match rng.below(if depth > 0 { 5 } else { 4 }) {
    0 => :act(pick(edit rng, scope.actions), field_names.map(_ => draw_time(edit rng, scope)))
    1..=3 => {
      channel = pick(edit rng, scope.channels)
      values = draw_values(edit rng, scope, 0, scope.widths[channel.number])
      start = if rng.below(3) > 0 { some(draw_time(edit rng, scope)) } else { none }
      end = if rng.below(3) > 0 { some(draw_time(edit rng, scope)) } else { none }
      :send_timed(channel, values, start, end)
    }
    else => :branch(
      Expr.now.masked_by(:constant(1)).equals(:constant(0)),
      draw_routine(edit rng, scope, depth - 1),
      draw_routine(edit rng, scope, depth - 1),
    )
  }
}

// A start or an end for a post, if it's to have one.
pub fn draw_moment(edit rng: Rng, now: Int) -> Int? {
  match rng.below(30) {
    0..=9 => none
    10 => draw_edge(edit rng)
    else => now + rng.below(12) - 2
  }
}

// A rule with no routine yet. Most of its conditions are of the kinds that a plan treats specially.
pub fn draw_pattern(
  edit rng: Rng,
  name: Str,
  channels: [Channel],
  widths: [Size] = usual_widths,
  slot_counts: [Int] = usual_slot_counts,
) -> Rule {
  var rule = Rule.new(name, priority: rng.below(3) - 1)
  for _ in 0..pick(edit rng, slot_counts) { rule.wait_for(pick(edit rng, channels)) }
  for _ in 0..rng.below(rule.slots.size + 3) {
    field = draw_field(edit rng, rule.slots, widths)
    condition = match rng.below(8) {
      0..=3 => field.equals(draw_field(edit rng, rule.slots, widths))
      4 => field.equals(:constant(rng.below(3)))
      5..=6 => field.at_most(draw_field(edit rng, rule.slots, widths))
      else => draw_condition(edit rng, rule.slots, 1, widths)
    }

    rule.only_if(condition)
  }

  rule
}

// Rules wait on just the first `awaited` channels, and send to any.
pub fn draw_book(
  edit rng: Rng,
  widths: [Size],
  awaited: Size,
  rule_count: Size,
  slot_counts: [Int] = usual_slot_counts,
  label: Int = 0,
  has_times: Bool = false,
) -> Lettered {
  var book = Rulebook.new(label), rules = List<Rule>(), ids = List<RuleId>()
  channels = List.filled_by(
    widths.size,
    number => book.channel("channel {number}", letters[..widths[number]]),
  )
  actions = ["p", "q"].map(name => book.action(name, field_names))
  for number in 0..rule_count {
    var rule = draw_pattern(edit rng, "rule {number}", channels[..awaited], widths, slot_counts)
    routine =
      draw_routine(edit rng, Scope { slots: rule.slots, channels, actions, widths, has_times }, 1)
    rule.branch(:all_of([]), routine)
    id = book.add(rule) catch :too_wide { continue }
    ids.push(id)
    rules.push(rule)
  }

  var overdue = Map<Int, Int>()
  for channel in channels {
    if not has_times { break }
    other = pick(edit rng, channels)
    book.set_overdue(channel, other) catch _ { continue }
    overdue[channel.number] = other.number
  }

  Lettered { book, channels, rules, ids, overdue }
}

// A channel may have no fields, or more than all of a rule's slots have together.
pub fn draw_widths(edit rng: Rng) -> List<Size> {
  List.filled_by(1 + rng.below(6), _ => pick(edit rng, [0, 1, 1, 2, 3, 5, letters.size]))
}

// A number near 0, or near one of an Int's ends.
pub fn draw_edge(edit rng: Rng) -> Int {
  pick(edit rng, [Int.min_value(), -3, 0, Int.max_value() - 3]) + rng.below(4)
}

fn draw_side(edit rng: Rng, slot: Slot, kinds: Int) -> Expr {
  field = slot.field(pick(edit rng, field_names))
  constant: Expr = :constant(draw_edge(edit rng))
  [
    field,
    field,
    constant,
    field.plus(constant),
    constant.plus(field),
    field.minus(constant),
  ][rng.below(kinds)]
}

// A condition on two slots, of a kind that a sieve can usually test.
pub fn draw_shaped(edit rng: Rng, slots: [Slot]) -> Condition {
  first = rng.below(2)
  is_order = rng.below(2) == 0
  a = draw_side(edit rng, slots[first], if is_order { 6 } else { 3 })
  b = draw_side(edit rng, slots[1 - first], if is_order { 6 } else { 3 })
  condition = if is_order {
    pick(edit rng, [a.below(b), a.at_most(b)])
  } else {
    pick(edit rng, [
      a.has_bits(b),
      a.equals(a.masked_by(b)),
      a.masked_by(b).equals(:constant(rng.below(2))),
    ])
  }

  if rng.below(3) == 0 { :opposite(condition) } else { condition }
}
