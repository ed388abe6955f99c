// Facts about matches and their ages.

part of matches

// Only a new message can make a new match.
pub proof fn old_matches_were_there(
  rule: CompiledRule,
  before: [Queue],
  after: [Queue],
  horizon: Int,
) {
  require follow(before, after, horizon)
  claim every rows: List<Row> {
    if is_match(rule, after, rows) and not has_newcomer(horizon, 0, rule, after, rows) {
      is_match(rule, before, rows) and every slot in 0..rule.slots.size {
        age_at(rule, after, rows, slot) == age_at(rule, before, rows, slot)
          and revision_at(rule, after, rows, slot) == revision_at(rule, before, rows, slot)
          and content_at(rule, after, rows, slot) == content_at(rule, before, rows, slot)
      }
    }
  } by {
    prove messages_in(rule, after, rows) == messages_in(rule, before, rows)
  }
}

// A correction can only make a match that has the corrected message.
pub proof fn other_matches_were_there(
  rule: CompiledRule,
  before: [Queue],
  after: [Queue],
  channel: Int,
  row: Row,
) {
  require correct_one(before, after, channel, row)
  claim every rows: List<Row> {
    if is_match(rule, after, rows) and not includes(channel, row, rule, rows) {
      is_match(rule, before, rows) and every slot in 0..rule.slots.size {
        age_at(rule, after, rows, slot) == age_at(rule, before, rows, slot)
          and revision_at(rule, after, rows, slot) == revision_at(rule, before, rows, slot)
          and content_at(rule, after, rows, slot) == content_at(rule, before, rows, slot)
      }
    }
  } by {
    prove messages_in(rule, after, rows) == messages_in(rule, before, rows)
  }
}

pub proof fn oldest_lead_wins(rule: CompiledRule, queues: [Queue], rows: [Row]) {
  require is_oldest_with(0, rule, queues, rows)
  require every others: List<Row> {
    if is_match(rule, queues, others) {
      age_at(rule, queues, others, 0) >= age_at(rule, queues, rows, 0)
    }
  }

  claim is_oldest_match(rule, queues, rows)
}

// So the bitmask dismisses no rule that has a match.
pub proof fn matches_are_marked(rule: CompiledRule, mailbox: Mailbox) {
  claim every channel: Int {
    if has_match(rule, mailbox.queues) and waits_on(rule, channel) { mailbox.nonempty.has(channel) }
  }
}

// A frame has room for more slots than most rules have.
pub proof fn spare_rows_are_ignored(rule: CompiledRule, queues: [Queue], rows: [Row], same: [Row]) {
  require agree_before(rule.slots.size, rows, same) and is_match(rule, queues, rows)
  claim is_match(rule, queues, same)
  claim every others: List<Row> {
    if is_as_old(rule, queues, rows, others) { is_as_old(rule, queues, same, others) }
  }
}

pub proof fn age_is_transitive(rule: CompiledRule, queues: [Queue], a: [Row], b: [Row]) {
  require is_match(rule, queues, a) and is_as_old(rule, queues, a, b)
  claim every c: List<Row> {
    if is_as_old(rule, queues, b, c) { is_as_old(rule, queues, a, c) }
  } by {
    prove every slot in 0..rule.slots.size {
      if agree_before(slot, a, c) {
        age_at(rule, queues, a, slot) <= age_at(rule, queues, c, slot)
      }
    } by {
      is_between(slot, rule, queues, a, b, c)
    }
  }
}

proof fn is_between(slot: Int, rule: CompiledRule, queues: [Queue], a: [Row], b: [Row], c: [Row]) {
  require is_match(rule, queues, a)
    and is_as_old(rule, queues, a, b)
    and is_as_old(rule, queues, b, c)
  require 0 <= slot < rule.slots.size and agree_before(slot, a, c)
  claim agree_before(slot, a, b) and agree_before(slot, b, c)
  claim age_at(rule, queues, a, slot)
    <= age_at(rule, queues, b, slot)
    <= age_at(rule, queues, c, slot)

  if slot > 0 { is_between(slot - 1, rule, queues, a, b, c) }
}
