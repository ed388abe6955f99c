// What a rule's conditions and statements mean, for claims to use. Nothing here is built into a
// program.

import ./declarations { Declarations }
import ./rules { Condition, Expr, Operator, Slot, Statement }

// The fields of the message in each of a rule's slots, and the clock's time.
pub spec data Messages { by_slot: List<List<Int>>, now: Int }

pub spec fn Messages.at(self, time: Int) -> Messages { Messages { ..self, now: time } }

pub spec fn is_met(condition: Condition, known: Declarations, messages: Messages) -> Bool {
  match condition {
    :compare(comparison, left, right) => {
      a = value_of(left, known, messages)
      b = value_of(right, known, messages)
      match comparison {
        :equal => a == b
        :less => a < b
        :at_most => a <= b
      }
    }
    :all_of(parts) => every part in parts { is_met(part, known, messages) }
    :any_of(parts) => any part in parts { is_met(part, known, messages) }
    :opposite(inner) => not is_met(inner, known, messages)
  }
}

pub spec fn value_of(expr: Expr, known: Declarations, messages: Messages) -> Int {
  match expr {
    :constant(value) => value
    :field(slot, name) => messages.field(slot.position, offset_of(slot, name, known))
    :apply(operator, left, right) =>
      applied(operator, value_of(left, known, messages), value_of(right, known, messages))
    :now => messages.now
  }
}

pub spec fn applied(operator: Operator, a: Int, b: Int) -> Int {
  match operator {
    :add => a + b
    :subtract => a - b
    :multiply => a * b
    :minimum => min(a, b)
    :maximum => max(a, b)
    :bit_and => a & b
  }
}

// Whether each value that a routine would act on or send fits an Int, as does each start and end.
pub spec fn all_fit(statements: [Statement], known: Declarations, messages: Messages) -> Bool {
  every statement in statements { fits(statement, known, messages) }
}

pub spec fn fits(statement: Statement, known: Declarations, messages: Messages) -> Bool {
  match statement {
    :act(_, values) | :send(_, values) => are_ints(values, known, messages)
    :send_timed(_, values, start, end) => are_ints(values, known, messages)
      and (if start is some(time) { is_int(time, known, messages) })
      and if end is some(time) { is_int(time, known, messages) }
    :branch(condition, then, otherwise) => if is_met(condition, known, messages) {
      every each in then { fits(each, known, messages) }
    } else {
      every each in otherwise { fits(each, known, messages) }
    }
  }
}

pub spec fn are_ints(values: [Expr], known: Declarations, messages: Messages) -> Bool {
  every value in values { is_int(value, known, messages) }
}

pub spec fn is_int(value: Expr, known: Declarations, messages: Messages) -> Bool {
  Int.min_value() <= value_of(value, known, messages) <= Int.max_value()
}

// Whether it reads only these slots, and none that come from another rule.
pub spec fn is_about(condition: Condition, slots: [Slot]) -> Bool {
  match condition {
    :compare(_, left, right) => reads_only(left, slots) and reads_only(right, slots)
    :all_of(parts) | :any_of(parts) => every part in parts { is_about(part, slots) }
    :opposite(inner) => is_about(inner, slots)
  }
}

pub spec fn reads_only(expr: Expr, slots: [Slot]) -> Bool {
  match expr {
    :constant(_) | :now => true
    :field(slot, _) => slots.get(slot.position) == slot
    :apply(_, left, right) => reads_only(left, slots) and reads_only(right, slots)
  }
}

// A rule with an unknown name is refused, so the defaults here and below only make these total.
pub spec fn offset_of(slot: Slot, name: Text, known: Declarations) -> Size {
  channel = known.channels.get(slot.channel.number) else return 0
  channel.fields.find(name) else 0
}

pub spec fn Messages.fields(self, slot: Int) -> [Int] { @by_slot.get(slot) else [] }

pub spec fn Messages.field(self, slot: Int, offset: Int) -> Int { item_at(@fields(slot), offset) }

// A proof's numbers can be of any size, but a message's can't.
pub spec fn item_at(values: [Int], at: Int) -> Int {
  claim Int.min_value() <= result <= Int.max_value()

  if values.get(at) is some(value) and Int.min_value() <= value <= Int.max_value() {
    value
  } else {
    0
  }
}
