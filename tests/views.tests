// Reads everything that a survey says, so that it can be compared with a list of Waiting.

import joins { Channel, Machine, Missing, Shortfall, ShortfallView, Waiting }

pub fn read_survey(machine: Machine, channel: Channel) -> List<Waiting> {
  machine.survey(channel).messages().map(message => Waiting {
    ticket: message.ticket,
    fields: message.fields,
    shortfalls: message.shortfalls().map(read_shortfall),
  })
}

fn read_shortfall(view: ShortfallView) -> Shortfall {
  missing =
    view.missing().map(each => Missing { ..each.details(), slot: each.slot, channel: each.channel })
  shortfall = Shortfall { rule: view.rule, slot: view.slot, missing }
  expect view.is_unknown() == shortfall.is_unknown()
  shortfall
}
