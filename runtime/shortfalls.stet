// Explains why messages are still waiting.

import ./buckets { Row, no_key }
import ./declarations { Channel, Declarations }
import ./mailbox { Mailbox, Ticket }
import ./plans { Step, bindings_of, root }
import ./queues { by_arrival }
import ./rulebook { CompiledRule, RuleId, Term }
import ./search { Frame }

pub data Waiting {
  ticket: Ticket,
  fields: List<Int>,
  // One for each slot that the message could fill, with the highest priority first. A slot is left
  // out if the message breaks a condition by itself.
  shortfalls: List<Shortfall> = [],
}

// What a rule still needs before it can take a message in one of its slots.
//
// The other slots are considered in order. One is missing if it can't be filled together with those
// that weren't missing before it. So `missing` is empty just when the message has a complete match.
pub data Shortfall { rule: RuleId, slot: Size, missing: List<Missing> }

pub data Missing {
  slot: Size,
  channel: Channel,
  channel_name: Text,
  // The values that its fields need in order to equal the waiting message's, or a constant. It may
  // have to meet other conditions too.
  wanted: List<(Text, Int)>,
}

// For example, "bus with type 2 and depot 5".
Missing is Shown {
  fn text(self) -> Text {
    if @wanted.is_empty() { return @channel_name }
    "{@channel_name} with {@wanted.map(((field, value)) => "{field} {value}").join(" and ")}"
  }
}

// Searches from one slot of one rule. The keys of `plans` are the slots that each fills.
type Inquiry {
  rule: read CompiledRule,
  slot: Size,
  frame: Frame,
  plans: Map<List<Size>, List<Step>>,
}

// Lists a channel's messages, oldest first. The searches need indexes of their own, so this takes a
// copy of the mailbox, and later posts don't pay to keep those up.
pub fn explain(
  channel: Channel,
  take mailbox: Mailbox,
  rules: [CompiledRule],
  known: Declarations,
) -> List<Waiting> {
  rows = mailbox.queues[channel.number].rows(by_arrival, no_key)
  var all = rows.map(row => Waiting {
    ticket: mailbox.ticket(channel, row),
    fields: mailbox.queues[channel.number].fields(row),
  })

  for rule in rules {
    for slot, layout in rule.slots {
      if layout.channel != channel { continue }
      var inquiry = Inquiry { rule, slot, frame: Frame.new(rules), plans: Map() }
      for at, row in rows {
        if inquiry.shortfall(row, edit mailbox, known) is some(shortfall) {
          all[at].shortfalls.push(shortfall)
        }
      }
    }
  }

  all
}

fn Inquiry.shortfall(
  edit self,
  row: Row,
  edit mailbox: Mailbox,
  known: Declarations,
) -> Shortfall? {
  var filled: List<Size> = [@slot], missing = List<Missing>()
  if not @can_fill(filled, row, edit mailbox) { return none }
  for other in 0..@rule.slots.size {
    if other == @slot { continue }
    filled.push(other)
    if not @can_fill(filled, row, edit mailbox) {
      _ = filled.pop()
      missing.push(@describe(other, known))
    }
  }

  Shortfall { rule: @rule.id, slot: @slot, missing }
}

// Whether these slots can be filled together, with the message at `row` in the first of them.
fn Inquiry.can_fill(edit self, slots: [Size], row: Row, edit mailbox: Mailbox) -> Bool {
  edit steps = @plans.get_or_insert_by(slots, () => mailbox.prepare(@rule, slots))
  @frame.try_first(steps[0], mailbox.queues, row) and @frame.fill_children(steps, 0, mailbox.queues)
}

// The waiting message has to be in the frame.
fn Inquiry.describe(self, slot: Size, known: Declarations) -> Missing {
  layout = @rule.slots[slot]
  signature = known.channels[layout.channel.number]
  wanted = bindings_of(@rule, slot, [@slot])
    .filter(binding => binding.source.slot != slot)
    .sorted_by(binding => binding.register)
    .map(
      binding => (copy signature.fields[binding.register - layout.first], @value_of(binding.source))
    )

  Missing { slot, channel: layout.channel, channel_name: signature.name, wanted }
}

fn Inquiry.value_of(self, term: Term) -> Int {
  if term.slot is none { return Int(@rule.registers[term.register]) }
  @frame.values[root + term.register - @rule.slots[@slot].first]
}
