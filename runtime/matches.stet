// What a match is, and which one wins, for claims to use. Nothing here is built into a program.
//
// `rows` has the row of the message in each of a rule's slots, in the queue of that slot's channel.

part proofs/matches

import ./buckets { Row }
import ./mailbox { Checkpoint, Mailbox }
import ./queues { Queue, correct_one, follow, unrevised, vacant }
import ./rulebook { CompiledRule }
import ./semantics { Messages }

// Each slot has a different waiting message from its own channel, and they suit each other.
pub spec fn is_match(rule: CompiledRule, queues: [Queue], rows: [Row]) -> Bool {
  opaque

  claim if result {
    every slot in 0..rule.slots.size { age_at(rule, queues, rows, slot) != vacant }
  }

  rule.accepts(messages_in(rule, queues, rows)) and every slot in 0..rule.slots.size {
    age_at(rule, queues, rows, slot) != vacant and every other in 0..rule.slots.size {
      if other != slot and share_a_channel(rule, other, slot) { rows.get(other) != rows.get(slot) }
    }
  }
}

pub spec fn has_match(rule: CompiledRule, queues: [Queue]) -> Bool {
  any rows: List<Row> { is_match(rule, queues, rows) }
}

// In the first slot where two matches differ, the older one has the older message.
pub spec fn is_as_old(rule: CompiledRule, queues: [Queue], rows: [Row], others: [Row]) -> Bool {
  opaque

  every slot in 0..rule.slots.size {
    if agree_before(slot, rows, others) {
      age_at(rule, queues, rows, slot) <= age_at(rule, queues, others, slot)
    }
  }
}

pub spec fn agree_before(slot: Int, rows: [Row], others: [Row]) -> Bool {
  every earlier in 0..slot { rows.get(earlier) == others.get(earlier) }
}

pub spec fn is_oldest_match(rule: CompiledRule, queues: [Queue], rows: [Row]) -> Bool {
  is_match(rule, queues, rows) and every others: List<Row> {
    if is_match(rule, queues, others) { is_as_old(rule, queues, rows, others) }
  }
}

// Whether it's the oldest of the matches that have its message in one slot.
pub spec fn is_oldest_with(slot: Size, rule: CompiledRule, queues: [Queue], rows: [Row]) -> Bool {
  is_match(rule, queues, rows) and every others: List<Row> {
    if is_match(rule, queues, others) and others.get(slot) == rows.get(slot) {
      is_as_old(rule, queues, rows, others)
    }
  }
}

pub spec fn has_match_with(slot: Size, row: Row, rule: CompiledRule, queues: [Queue]) -> Bool {
  any rows: List<Row> { is_match(rule, queues, rows) and rows.get(slot) == row }
}

// `found` is the best rank that has a match, if any does, and `rows` is its oldest.
pub spec fn is_winner(found: Size?, rows: [Row], ranked: [CompiledRule], queues: [Queue]) -> Bool {
  rank = found else return every rule in ranked { not has_match(rule, queues) }
  none_better_matches(rank, ranked, queues) and is_oldest_match(ranked[rank], queues, rows)
}

pub spec fn none_better_matches(rank: Size, ranked: [CompiledRule], queues: [Queue]) -> Bool {
  rank < ranked.size and every better in 0..rank { not has_match(ranked[better], queues) }
}

// Whether some slot from `first` on has a message that began to wait at this stamp or a later one.
pub spec fn has_newcomer(
  stamp: Int,
  first: Int,
  rule: CompiledRule,
  queues: [Queue],
  rows: [Row],
) -> Bool {
  any slot in first..rule.slots.size { age_at(rule, queues, rows, slot) >= stamp }
}

// Whether some slot from `first` on has a message that has come or been corrected since then.
pub spec fn has_newcomer_or_correction(
  since: Checkpoint,
  first: Int,
  rule: CompiledRule,
  queues: [Queue],
  rows: [Row],
) -> Bool {
  any slot in first..rule.slots.size {
    age_at(rule, queues, rows, slot) >= since.next_age
      or revision_at(rule, queues, rows, slot) > since.latest_revision
  }
}

// Whether every match has such a message.
pub spec fn are_all_recent(since: Checkpoint, rule: CompiledRule, queues: [Queue]) -> Bool {
  every rows: List<Row> {
    if is_match(rule, queues, rows) { has_newcomer_or_correction(since, 0, rule, queues, rows) }
  }
}

// Whether some slot has the message that's in this row of a channel.
pub spec fn includes(channel: Int, row: Row, rule: CompiledRule, rows: [Row]) -> Bool {
  any slot in 0..rule.slots.size { channel_of(rule, slot) == channel and rows.get(slot) == row }
}

// The age of a slot's message, or `vacant` if it has none that's waiting.
pub spec fn age_at(rule: CompiledRule, queues: [Queue], rows: [Row], slot: Int) -> Int {
  queue = queues.get(channel_of(rule, slot)) else return vacant
  if rows.get(slot) is some(row) { queue.age(row) } else { vacant }
}

pub spec fn revision_at(rule: CompiledRule, queues: [Queue], rows: [Row], slot: Int) -> Int {
  queue = queues.get(channel_of(rule, slot)) else return unrevised
  if rows.get(slot) is some(row) { queue.revision(row) } else { unrevised }
}

pub spec fn content_at(rule: CompiledRule, queues: [Queue], rows: [Row], slot: Int) -> [Int] {
  queue = queues.get(channel_of(rule, slot)) else return []
  if rows.get(slot) is some(row) { queue.content(row) } else { [] }
}

// No accepted rule's conditions use the time, so a search takes it to be 0.
pub spec fn messages_in(rule: CompiledRule, queues: [Queue], rows: [Row]) -> Messages {
  opaque

  claim result.now == 0
  claim every slot: Int { result.fields(slot) == content_at(rule, queues, rows, slot) }

  Messages {
    by_slot: range_list(0, rule.slots.size).map(slot => content_at(rule, queues, rows, slot)),
    now: 0,
  }
}

pub spec fn channel_of(rule: CompiledRule, slot: Int) -> Int {
  if rule.slots.get(slot) is some(layout) { layout.channel.number } else { -1 }
}

pub spec fn waits_on(rule: CompiledRule, channel: Int) -> Bool {
  any layout in rule.slots { layout.channel.number == channel }
}

pub spec fn share_a_channel(rule: CompiledRule, slot: Int, other: Int) -> Bool {
  channel_of(rule, slot) == channel_of(rule, other)
}

// Each slot has a queue, which is as wide as the slot.
pub spec fn has_queues(rule: CompiledRule, queues: [Queue]) -> Bool {
  every layout in rule.slots { queues.get(layout.channel.number)?.width == layout.width }
}
