// Lets tries.tests, limit.tests and plain.tests, which are in tests/, look inside a machine.

import random { Rng }
import ../tests/drawing { pick }
import ./plans { Plan }

// How many messages its runs have tried so far.
pub fn tries(machine: Machine) -> Int { machine.frame.tries }

pub fn tries_to_survey(machine: Machine, channel: Channel) -> Int {
  answer(
    machine.questions[channel.number],
    channel.number,
    machine.mailbox.queues,
    machine.rules,
    machine.frame.max_tries,
  ).tries
}

pub fn is_batch(machine: Machine) -> Bool { machine.arrivals.is_batch }

pub fn ranked_rules(machine: Machine) -> [CompiledRule] { machine.rules }

pub fn mailbox_of(machine: Machine) -> read Mailbox { machine.mailbox }

// Plans a search of the machine's queues.
pub fn prepare(edit machine: Machine, rule: CompiledRule, order: [Size]) -> Plan {
  machine.mailbox.prepare(rule, order)
}

pub fn set_max_tries(edit machine: Machine, limit: Size?) {
  machine.frame.last_try = Int.max_value()
  machine.frame.max_tries = limit
}

// May have it remember scans of one of these lengths, so that short queues have memos too.
pub fn draw_long_scan(edit machine: Machine, shorter: [Int], edit rng: Rng) {
  machine.frame.long_scan = pick(edit rng, shorter + [machine.frame.long_scan])
}
