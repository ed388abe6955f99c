// What a waiting message lacks, worked out by trying every partial combination.

import joins { Condition, Expr, Missing, Rule, RuleId, Shortfall }
import ./meaning { Message, holds, letters }

// The messages that are in some of a rule's slots, by position.
type Chosen = Map<Int, Message>

// The values of the fields that have one, by position and name.
type Known = Map<(Int, Text), Int>

fn parts(conditions: [Condition]) -> List<Condition> {
  conditions.flat_map(each => if each is :all_of(inner) { parts(inner) } else { [each] })
}

fn has_value(expr: Expr, chosen: Chosen) -> Bool {
  match expr {
    :constant(_) => true
    :field(slot, _) => chosen.has(slot.position)
    :apply(_, left, right) => has_value(left, chosen) and has_value(right, chosen)
    :now => panic("no accepted rule's conditions use it")
  }
}

fn can_judge(condition: Condition, chosen: Chosen) -> Bool {
  match condition {
    :compare(_, left, right) => has_value(left, chosen) and has_value(right, chosen)
    :all_of(inner) | :any_of(inner) => inner.all(each => can_judge(each, chosen))
    :opposite(inner) => can_judge(inner, chosen)
  }
}

fn look_up(expr: Expr, known: Known) -> Int? {
  match expr {
    :constant(value) => value
    :field(slot, name) => try known.get((slot.position, name))
    :apply(_, _, _) | :now => none
  }
}

// Spreads values along the plain equalities into the empty slots. Returns none if two clash.
fn implied(rule: Rule, chosen: Chosen) -> Known? {
  var known = Map<(Int, Text), Int>()
  for position, message in chosen {
    for at, value in message.fields { known[(position, letters[at])] = value }
  }

  conditions = parts(rule.conditions)
  for _ in 0..=conditions.size {
    for condition in conditions {
      :compare(:equal, left, right) = condition else continue
      for (from, to) in [(left, right), (right, left)] {
        value = look_up(from, known) else continue
        if look_up(to, known) is some(other) and other != value { return none }
        if to is :field(slot, name) { known[(slot.position, name)] = value }
      }
    }
  }

  known
}

fn can_add(rule: Rule, waiting: [Message], chosen: Chosen, positions: [Int]) -> Bool {
  position = positions.first() else {
    messages = rule.slots.map(slot => copy (chosen.get(slot.position)?.fields else []))
    return parts(rule.conditions).all(each => not can_judge(each, chosen) or holds(each, messages))
      and implied(rule, chosen) is not none
  }

  waiting.any(message => {
    if message.channel != rule.slots[position].channel.number { return false }
    if chosen.any((_, other) => other == message) { return false }
    var more = copy chosen
    more[position] = message
    can_add(rule, waiting, more, positions[1..])
  })
}

pub fn expected_shortfalls(
  id: RuleId,
  rule: Rule,
  message: Message,
  waiting: [Message],
) -> List<Shortfall> {
  rule.slots.filter_map(own => {
    chosen: Chosen = Map.of_pairs([(own.position, message)])
    if own.channel.number != message.channel or not can_add(rule, waiting, chosen, []) {
      return none
    }

    known = try implied(rule, chosen)
    var found = List<Int>(), missing = List<Missing>()
    for slot in rule.slots.filter(other => other != own) {
      if can_add(rule, waiting, chosen, found + [slot.position]) {
        found.push(slot.position)
      } else {
        missing.push(Missing {
          slot: slot.position,
          channel: slot.channel,
          channel_name: "channel {slot.channel.number}",
          wanted: letters.filter_map(name => (name, try known.get((slot.position, name)))),
        })
      }
    }

    Shortfall { rule: id, slot: own.position, missing }
  })
}
