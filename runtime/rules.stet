// A rule as its author builds it, before it's checked and compiled.

part proofs/rules

import ./declarations { ActionKind, Channel, Declarations }
import ./semantics { Messages, is_met, value_of }

// One of the messages that a rule waits for. The first has position 0.
pub type Slot { pub readonly position: Size, pub readonly channel: Channel }
pub Slot is Equal

pub type Operator = add | subtract | multiply | minimum | maximum | bit_and

// A whole number that's worked out from a rule's messages. Its arithmetic is exact.
pub type Expr =
  | constant(Int)
  | field(Slot, Text)
  | apply(Operator, Expr, Expr)
  // The clock's time. Only a routine may use it.
  | now

pub type Comparison = equal | less | at_most

pub type Condition =
  | compare(Comparison, Expr, Expr)
  | all_of(List<Condition>)
  | any_of(List<Condition>)
  | opposite(Condition)

pub type Statement =
  // Hands an action to the caller.
  | act(ActionKind, List<Expr>)
  // Posts a message, which other rules may then take.
  | send(Channel, List<Expr>)
  // The same, with a start, an end or both.
  | send_timed(Channel, List<Expr>, Expr?, Expr?)
  // Runs the first list if the condition holds, and otherwise the second.
  | branch(Condition, List<Statement>, List<Statement>)

pub type Rule {
  pub readonly name: Text,
  pub readonly priority: Int,
  pub readonly slots: List<Slot> = [],
  pub readonly conditions: List<Condition> = [],
  pub readonly routine: List<Statement> = [],
}

// When several rules could fire, the one with the highest priority does.
pub fn Rule.new(name: Str, priority: Int = 0) -> Rule {
  claim result.priority == priority
  claim result.slots.is_empty() and result.conditions.is_empty() and result.routine.is_empty()

  Rule { name, priority }
}

// Makes the rule wait for one more message. Two slots on one channel get different messages.
//
// Age counts most in the first slot, then in the second, and so on. Matching is fastest if the
// first is the message that the others have to suit, such as the duty.
pub fn Rule.wait_for(edit self, channel: Channel) -> ignorable Slot {
  claim result.channel == channel and result.position == old @slots.size
  claim self == Rule { ..old self, slots: old @slots + [result] }

  slot = Slot { position: @slots.size, channel }
  @slots.push(slot)
  slot
}

// Adds a condition that the messages have to meet. An equality between two fields, or between a
// field and a constant, is looked up in an index. Others are tried on each candidate.
pub fn Rule.only_if(edit self, take condition: Condition) {
  claim self == Rule { ..old self, conditions: old @conditions + [old condition] }

  @conditions.push(condition)
}

// Has the routine hand an action to the caller.
pub fn Rule.act(edit self, kind: ActionKind, take values: List<Expr>) {
  claim self == Rule { ..old self, routine: old @routine + [:act(kind, old values)] }

  @routine.push(:act(kind, values))
}

// Has the routine post a message, which is held until `from` and expires at `until`.
pub fn Rule.send(
  edit self,
  channel: Channel,
  take values: List<Expr>,
  take from: Expr? = none,
  take until: Expr? = none,
) {
  spec statement = if old from is none and old until is none {
    Statement.send(channel, old values)
  } else {
    Statement.send_timed(channel, old values, old from, old until)
  }

  claim self == Rule { ..old self, routine: old @routine + [statement] }

  if from is none and until is none {
    @routine.push(:send(channel, values))
  } else {
    @routine.push(:send_timed(channel, values, from, until))
  }
}

// Has the routine run one list of statements or the other.
pub fn Rule.branch(
  edit self,
  take condition: Condition,
  take then: List<Statement>,
  take otherwise: List<Statement> = [],
) {
  claim self == Rule {
    ..old self,
    routine: old @routine + [:branch(old condition, old then, old otherwise)],
  }

  @routine.push(:branch(condition, then, otherwise))
}

// The name is checked when the rule is added to a rulebook.
pub fn Slot.field(self, name: Str) -> Expr { :field(self, name) }

pub fn Expr.plus(take self, take other: Expr) -> Expr { :apply(:add, self, other) }
pub fn Expr.minus(take self, take other: Expr) -> Expr { :apply(:subtract, self, other) }
pub fn Expr.times(take self, take other: Expr) -> Expr { :apply(:multiply, self, other) }
pub fn Expr.min(take self, take other: Expr) -> Expr { :apply(:minimum, self, other) }
pub fn Expr.max(take self, take other: Expr) -> Expr { :apply(:maximum, self, other) }
pub fn Expr.masked_by(take self, take other: Expr) -> Expr { :apply(:bit_and, self, other) }

pub fn Expr.equals(take self, take other: Expr) -> Condition { :compare(:equal, self, other) }
pub fn Expr.differs_from(take self, take other: Expr) -> Condition { :opposite(@equals(other)) }
pub fn Expr.below(take self, take other: Expr) -> Condition { :compare(:less, self, other) }
pub fn Expr.above(take self, take other: Expr) -> Condition { :compare(:less, other, self) }
pub fn Expr.at_most(take self, take other: Expr) -> Condition { :compare(:at_most, self, other) }
pub fn Expr.at_least(take self, take other: Expr) -> Condition { :compare(:at_most, other, self) }

// Holds if this has every bit that `wanted` has, as when a driver holds a set of licences.
pub fn Expr.has_bits(take self, wanted: Expr) -> Condition { @masked_by(wanted).equals(wanted) }
