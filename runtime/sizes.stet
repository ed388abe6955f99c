// Refuses a rule that's too large to compile and plan.

import ./declarations { BuildError }
import ./rules { Condition, Expr, Rule, Statement }

pub const max_slots = 32

// Each Expr, Condition and Statement is a part, wherever it's nested.
pub const max_parts = 10_000

// The count stops at the limit, so it recurses no deeper than that, however deep the rule is.
pub fn check_size(rule: Rule) fails BuildError {
  if rule.slots.size > max_slots { fail :too_many_slots }

  var tally = Tally {}
  for condition in rule.conditions { tally.add_condition(condition) }
  for statement in rule.routine { tally.add_statement(statement) }
}

type Tally { parts: Size = 0 }

fn Tally.add_one(edit self) fails BuildError {
  if @parts == max_parts { fail :too_many_parts }
  @parts += 1
}

fn Tally.add_value(edit self, value: Expr) fails BuildError {
  @add_one()
  match value {
    :constant(_) | :field(_, _) | :now => {}
    :apply(_, left, right) => {
      @add_value(left)
      @add_value(right)
    }
  }
}

fn Tally.add_condition(edit self, condition: Condition) fails BuildError {
  @add_one()
  match condition {
    :compare(_, left, right) => {
      @add_value(left)
      @add_value(right)
    }
    :all_of(inner) | :any_of(inner) => for each in inner { @add_condition(each) }
    :opposite(inner) => @add_condition(inner)
  }
}

fn Tally.add_statement(edit self, statement: Statement) fails BuildError {
  @add_one()
  match statement {
    :act(_, values) | :send(_, values) => for value in values { @add_value(value) }
    :send_timed(_, values, start, end) => {
      for value in values { @add_value(value) }
      if start is some(time) { @add_value(time) }
      if end is some(time) { @add_value(time) }
    }
    :branch(condition, then, otherwise) => {
      @add_condition(condition)
      for each in then { @add_statement(each) }
      for each in otherwise { @add_statement(each) }
    }
  }
}
