// Restates the large operator's rules with letters for the names of fields, as the model needs.

import joins { Channel, Condition, Expr, Rule, RuleId, Rulebook, Statement }
import random { Rng }
import ../bench/operator/network { Network }
import ../runtime/declarations { Declarations }
import ../runtime/rulebook { declarations_of }
import ./meaning { letters }

pub data Lettered {
  book: Rulebook,
  channels: List<Channel>,
  rules: List<Rule>,
  ids: List<RuleId>,
  overdue: Map<Int, Int> = Map(),
}

pub fn in_letters(operator: Network) -> Lettered {
  known = declarations_of(operator.book)
  var book = Rulebook.new(), channels = List<Channel>()
  for number, channel in known.channels {
    channels.push(book.channel("channel {number}", letters[..channel.fields.size]))
  }

  for action in known.actions { _ = book.action(action.name, action.fields) }
  rules = operator.rules.map(original => {
    var rule = Rule.new(original.name, original.priority)
    for slot in original.slots { rule.wait_for(slot.channel) }
    for each in original.conditions { rule.only_if(condition(each, known)) }
    rule.branch(:all_of([]), statements(original.routine, known))
    rule
  })

  Lettered { ids: rules.map(rule => book.add(rule)), book, channels, rules }
}

// The ranges are narrow, so that a short queue has both matches and misfits.
pub fn draw_real_fields(edit rng: Rng, operator: Network, channel: Channel) -> List<Int> {
  declarations_of(operator.book).channels[channel.number].fields.map(name => match name {
    "depot" | "route" | "type" | "electric" | "defects" => rng.below(2)
    "kind" | "grade" => rng.below(3)
    "route bit" | "model bit" => 1 << rng.below(2)
    "routes" | "models" => 1 + rng.below(3)
    "from" | "ends" => 290 + rng.below(4)
    "starts" => 301 + rng.below(4)
    "until" => 292 + 10 * rng.below(3)
    else => rng.below(1000)
  })
}

fn expr(original: Expr, known: Declarations) -> Expr {
  match original {
    :constant(_) | :now => original
    :field(slot, name) => {
      offset = known.channels[slot.channel.number].fields.find(name) else panic("no such field")
      :field(slot, letters[offset])
    }
    :apply(operator, left, right) => :apply(operator, expr(left, known), expr(right, known))
  }
}

fn condition(original: Condition, known: Declarations) -> Condition {
  :compare(comparison, left, right) = original else panic("the operator's rules only compare")
  :compare(comparison, expr(left, known), expr(right, known))
}

fn statements(originals: [Statement], known: Declarations) -> List<Statement> {
  originals.map(original => match original {
    :act(kind, values) => Statement.act(kind, values.map(value => expr(value, known)))
    :send(channel, values) => :send(channel, values.map(value => expr(value, known)))
    :send_timed(_, _, _, _) => panic("the operator's messages have no times")
    :branch(test, then, otherwise) =>
      :branch(condition(test, known), statements(then, known), statements(otherwise, known))
  })
}
