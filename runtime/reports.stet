// What a machine tells its caller: the report of a run, and why a call was refused.

import ./declarations { ActionKind }
import ./mailbox { Ticket }
import ./rulebook { RuleId }

pub data Action { kind: ActionKind, values: List<Int> }

// One run of a rule's routine.
pub data Firing {
  rule: RuleId,
  // The messages that it took, in the order of the rule's slots.
  taken: List<Ticket>,
  actions: List<Action> = [],
  sent: List<Ticket> = [],
  // The clock's time.
  time: Int = 0,
}

// A message that went because its end had come.
pub data Expiry {
  ticket: Ticket,
  fields: List<Int>,
  // The clock's time.
  time: Int,
  // The message that joined its channel's overdue channel, if there is one.
  overdue: Ticket? = none,
}

// A routine that worked out a value too large for an Int. It did nothing, and its messages are
// still waiting, so each run stops at it again until one of them has gone or is corrected.
pub data Fault { rule: RuleId, messages: List<Ticket> }

pub type Stop =
  // No rule has a complete match, and the clock is at the time that was given.
  | idle
  // The run used up its firings, and a complete match is waiting.
  | paused
  | faulted(Fault)
  // This rule's search went over the machine's limit on tries. No better rule has a match.
  | undecided(RuleId)

pub data Report { firings: List<Firing>, stop: Stop, expiries: List<Expiry> = [] }

// Returns the actions of all the firings, in order.
pub fn Report.actions(self) -> List<Action> {
  claim result == @firings.flat_map(firing => firing.actions)

  var actions = List<Action>()
  for firing in @firings { actions.extend(firing.actions) }
  actions
}

pub type PostError =
  | foreign_channel
  // The channel's name, how many fields it has, and how many it was given.
  | wrong_field_count(Text, Size, Size)

PostError is Shown {
  fn text(self) -> Text {
    match self {
      :foreign_channel => "the channel comes from another rulebook"
      :wrong_field_count(name, wanted, given) =>
        "{name} has {wanted.with_noun("field", "fields")}, but was given {given}"
    }
  }
}

// The time that a run was given, and the clock's.
pub type RunError = before_clock(Int, Int)

RunError is Shown {
  fn text(self) -> Text {
    :before_clock(time, now) = self
    "can't run to {time}, since the clock is already at {now}"
  }
}
