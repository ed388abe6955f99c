// What expressions, conditions, statements and patterns mean, worked out in the slow and obvious
// way. It shares nothing with the assembler, the interpreter or the search.

import ../runtime/rules { Condition, Expr, Rule, Statement }

// Every channel in the generated tests has these fields.
pub const field_names: List<Text> = ["a", "b", "c"]

// A wider channel carries on through the alphabet.
pub const letters: List<Text> = ["a", "b", "c", "d", "e", "f", "g", "h"]

// `messages` has the fields of each slot's message.
pub fn value_of(expr: Expr, messages: [List<Int>], now: Int) -> i128 {
  match expr {
    :constant(value) => value
    :now => now
    :field(slot, name) => messages[slot.position][letters.find(name) else panic("no such field")]
    :apply(operator, left, right) => {
      a = value_of(left, messages, now)
      b = value_of(right, messages, now)
      match operator {
        :add => a + b
        :subtract => a - b
        :multiply => a * b
        :minimum => if a < b { a } else { b }
        :maximum => if a < b { b } else { a }
        :bit_and => a & b
      }
    }
  }
}

pub fn holds(condition: Condition, messages: [List<Int>], now: Int = 0) -> Bool {
  match condition {
    :compare(:equal, left, right) => value_of(left, messages, now) == value_of(right, messages, now)
    :compare(:less, left, right) => value_of(left, messages, now) < value_of(right, messages, now)
    :compare(:at_most, left, right) =>
      value_of(left, messages, now) <= value_of(right, messages, now)
    :all_of(parts) => parts.all(part => holds(part, messages, now))
    :any_of(parts) => parts.any(part => holds(part, messages, now))
    :opposite(inner) => not holds(inner, messages, now)
  }
}

pub data Effect {
  is_action: Bool,
  number: Int,
  values: List<i128>,
  start: i128? = none,
  end: i128? = none,
}

pub fn effects_of(routine: [Statement], messages: [List<Int>], now: Int = 0) -> List<Effect> {
  routine.flat_map(statement => match statement {
    :act(kind, values) => [effect(true, kind.number, values, messages, now)]
    :send(channel, values) => [effect(false, channel.number, values, messages, now)]
    :send_timed(channel, values, start, end) => [
      Effect {
        ..effect(false, channel.number, values, messages, now),
        start: start.map(time => value_of(time, messages, now)),
        end: end.map(time => value_of(time, messages, now)),
      },
    ]
    :branch(condition, then, otherwise) => if holds(condition, messages, now) {
      effects_of(then, messages, now)
    } else {
      effects_of(otherwise, messages, now)
    }
  })
}

fn effect(is_action: Bool, number: Int, values: [Expr], messages: [List<Int>], now: Int) -> Effect {
  Effect { is_action, number, values: values.map(value => value_of(value, messages, now)) }
}

pub fn fits_ints(effects: [Effect]) -> Bool {
  effects.all(
    effect => (effect.values + [effect.start else 0, effect.end else 0]).all(
      value => Int.of(value) is not none
    )
  )
}

// In a list of waiting messages, the oldest comes first.
pub data Message {
  serial: Int,
  channel: Int,
  fields: List<Int>,
  start: Int? = none,
  end: Int? = none,
}

// Tries every way to give each slot a different message from its channel, oldest first.
pub fn oldest_match(rule: Rule, waiting: [Message], chosen: [Message] = []) -> List<Message>? {
  slot = rule.slots.get(chosen.size) else {
    messages = chosen.map(message => message.fields)
    return if rule.conditions.all(each => holds(each, messages)) { copy chosen } else { none }
  }

  for message in waiting {
    if message.channel != slot.channel.number or chosen.has(message) { continue }
    if oldest_match(rule, waiting, chosen + [message]) is some(found) { return found }
  }

  none
}
