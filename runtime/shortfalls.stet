// Explains why messages are still waiting.

import ./answers { Answers }
import ./declarations { Channel, Declarations }
import ./mailbox { Mailbox, Ticket }
import ./questions { Need, Role, no_slot }
import ./rulebook { RuleId }

pub data Waiting {
  ticket: Ticket,
  fields: List<Int>,
  // One for each slot that the message could fill, with the highest priority first. A slot is left
  // out if the message breaks a condition by itself.
  shortfalls: List<Shortfall> = [],
}

// What a rule still needs before it can take a message in one of its slots.
//
// The other slots are considered in order. One is missing if it can't be filled together with those
// that weren't missing before it. So `missing` is empty just when the message has a complete match.
pub data Shortfall { rule: RuleId, slot: Size, missing: List<Missing> }

// Whether the machine's limit on tries kept this from being worked out. If so, `missing` has just a
// stand-in, which prints as "unknown", and whose slot and channel no rule has.
pub fn Shortfall.is_unknown(self) -> Bool { @missing.first()?.slot == no_slot }

pub data Missing {
  slot: Size,
  channel: Channel,
  channel_name: Text,
  // The values that its fields need in order to equal the waiting message's, or a constant. It may
  // have to meet other conditions too.
  wanted: List<(Text, Int)>,
}

// For example, "bus with type 2 and depot 5".
Missing is Shown {
  fn text(self) -> Text {
    if @wanted.is_empty() { return @channel_name }
    "{@channel_name} with {@wanted.map(((field, value)) => "{field} {value}").join(" and ")}"
  }
}

// Lists a channel's messages, oldest first.
pub fn explain(
  channel: Channel,
  answers: Answers,
  roles: [Role],
  mailbox: Mailbox,
  known: Declarations,
) -> List<Waiting> {
  List.filled_by(answers.rows.size, place => {
    row = answers.rows[place]
    fields = mailbox.queues[channel.number].fields(row)
    shortfalls = shortfalls_of(fields, answers.marks_of(place), roles, known)
    Waiting { ticket: mailbox.ticket(channel, row), fields, shortfalls }
  })
}

// Nearly all of the time goes on allocating, so each list is made at just the size that it needs.
fn shortfalls_of(
  fields: [Int],
  marks: [Bool],
  roles: [Role],
  known: Declarations,
) -> List<Shortfall> {
  var shortfalls = List<Shortfall>()
  shortfalls.reserve_exact(roles.count(role => marks[role.mark]))
  for role in roles {
    if not marks[role.mark] { continue }
    var next = 0
    missing = List.filled_by(role.needs.count(need => not marks[need.mark]), _ => {
      while marks[role.needs[next].mark] { next += 1 }
      next += 1
      describe(role.needs[next - 1], fields, known)
    })

    shortfalls.push(Shortfall { rule: role.rule, slot: role.slot, missing })
  }

  shortfalls
}

// `fields` are those of the waiting message.
pub inline fn describe(need: Need, fields: [Int], known: Declarations) -> Missing {
  if need.slot == no_slot {
    return Missing { slot: no_slot, channel: need.channel, channel_name: "unknown", wanted: [] }
  }

  signature = known.channels[need.channel.number]
  wanted = need.wanted.map(each => {
    value = if each.own_field is some(field) { fields[field] } else { each.constant }
    (copy signature.fields[each.field], value)
  })

  Missing { slot: need.slot, channel: need.channel, channel_name: signature.name, wanted }
}
