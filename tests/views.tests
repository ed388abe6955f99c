// Reads everything that a survey says, so that it can be compared with a list of Waiting.

import joins { Channel, Machine, Missing, Shortfall, Waiting }

pub fn read_survey(machine: Machine, channel: Channel) -> List<Waiting> {
  machine.survey(channel).messages().map(message => Waiting {
    ticket: message.ticket,
    fields: message.fields,
    shortfalls: message.shortfalls().map(shortfall => Shortfall {
      rule: shortfall.rule,
      slot: shortfall.slot,
      missing: shortfall.missing()
        .map(each => Missing { ..each.details(), slot: each.slot, channel: each.channel }),
    }),
  })
}
