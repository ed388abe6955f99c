// Reads what a machine says into plain values that a test can compare.

import joins { Channel, Machine, Missing, Report, Shortfall, ShortfallView, Waiting }

pub const nothing_fired = Report { firings: [], stop: :idle }

// The values of each action.
pub fn values(report: Report) -> List<List<Int>> { report.actions().map(action => action.values) }

// Each waiting message's fields and what it lacks, which both ways of asking have to agree on.
pub fn lacks(machine: Machine, channel: Channel) -> List<Text> {
  listed = machine.waiting(channel)
  expect read_survey(machine, channel) == listed
  listed.map(each => "{each.fields} lacks {each.shortfalls.flat_map(one => one.missing)}")
}

// Everything that a survey says, in the form that `waiting` gives it.
pub fn read_survey(machine: Machine, channel: Channel) -> List<Waiting> {
  machine.survey(channel).messages().map(message => Waiting {
    ticket: message.ticket,
    fields: message.fields,
    shortfalls: message.shortfalls().map(read_shortfall),
  })
}

fn read_shortfall(view: ShortfallView) -> Shortfall {
  missing =
    view.missing().map(each => Missing { ..each.details(), slot: each.slot, channel: each.channel })
  shortfall = Shortfall { rule: view.rule, slot: view.slot, missing }
  expect view.is_unknown() == shortfall.is_unknown()
  shortfall
}
