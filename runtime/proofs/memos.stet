// Why a memo hides no match, in any plan of its rule and however messages come and go.

part of memos

pub spec fn has_tables(purposes: [Purpose], rule: CompiledRule, first: Size) -> Bool {
  first + rule.slots.size <= purposes.size and every number in first..first + rule.slots.size {
    identical(purposes[number].rule, rule) and purposes[number].slot == number - first
  }
}

pub spec fn keep_tables(before: [Purpose], after: [Purpose]) -> Bool {
  before.size <= after.size
    and every number, purpose in before { identical(after[number], purpose) }
}

pub spec fn Memos.purpose_of(self, table: MemoTable) -> Purpose? {
  purpose = try @purposes.get(table.number)
  if table.lead_channel == channel_of(purpose.rule, 0) { purpose } else { none }
}

pub spec fn Memos.is_blank(self) -> Bool {
  every table in @tables { table.memos.size == 0 }
}

pub spec fn Memos.are_true(self, queues: [Queue]) -> Bool {
  opaque

  claim if @is_blank() { result }

  every number, table in @tables { table.is_true(@purposes[number], queues) }
}

spec fn Table.is_for(self, purpose: Purpose) -> Bool {
  @lead_channel == channel_of(purpose.rule, 0)
    and @channel == channel_of(purpose.rule, purpose.slot)
}

spec fn Table.is_true(self, purpose: Purpose, queues: [Queue]) -> Bool {
  every lead: Row {
    if @memos.get(lead) is some(memo) and memo.lead != vacant {
      queues.get(channel_of(purpose.rule, 0)) is some(leads)
        and memo.lead <= leads.latest_age
        and memo.lead_revision <= leads.latest_revision
        and if leads.age(lead) == memo.lead and leads.revision(lead) == memo.lead_revision {
          has_turned_down_but(memo.seen, purpose, queues, lead, memo.last.age)
        }
    }
  }
}

// No message up to this age can join the lead, and none with such an age is still to come.
pub spec fn has_turned_down(purpose: Purpose, queues: [Queue], lead: Row, last: Int) -> Bool {
  queues.get(channel_of(purpose.rule, purpose.slot)) is some(queue)
    and last <= queue.latest_age
    and every row: Row {
      if vacant < queue.age(row) <= last {
        not could_join(purpose.rule, purpose.slot, queues, lead, row)
      }
    }
}

// The same, except that one that's been corrected since `seen` may.
pub spec fn has_turned_down_but(
  seen: Int,
  purpose: Purpose,
  queues: [Queue],
  lead: Row,
  last: Int,
) -> Bool {
  queues.get(channel_of(purpose.rule, purpose.slot)) is some(queue)
    and last <= queue.latest_age
    and unrevised <= seen <= queue.latest_revision
    and every row: Row {
      if vacant < queue.age(row) <= last
          and could_join(purpose.rule, purpose.slot, queues, lead, row) {
        queue.revision(row) > seen
      }
    }
}

pub spec fn could_join(
  rule: CompiledRule,
  slot: Size,
  queues: [Queue],
  lead: Row,
  row: Row,
) -> Bool {
  leads = queues.get(channel_of(rule, 0)) else return false
  queue = queues.get(channel_of(rule, slot)) else return false
  (row != lead or not share_a_channel(rule, 0, slot))
    and could_pair(rule, slot, leads.content(lead), queue.content(row))
}

spec fn could_pair(rule: CompiledRule, slot: Size, lead: [Int], fields: [Int]) -> Bool {
  opaque

  any messages: Messages {
    messages.now == 0
      and messages.fields(0) == lead
      and messages.fields(slot) == fields
      and are_partners(rule, slot, messages)
  }
}

// Whether a slot's message suits the lead, whatever the order of the steps.
spec fn are_partners(rule: CompiledRule, slot: Size, messages: Messages) -> Bool {
  opaque

  (every filter in rule.filters {
    if filter.slots.has(slot) { filter.holds(messages) }
  }) and every group in rule.equalities { is_equal_to_lead(group, slot, messages) }
}

spec fn is_equal_to_lead(group: [Term], slot: Size, messages: Messages) -> Bool {
  every own in group {
    every other in group {
      if own.slot() == slot and (other.slot() == slot or (other.slot() else 0) == 0) {
        own.value(messages) == other.value(messages)
      }
    }
  }
}

pub proof fn Memos.stay_true(self, before: [Queue], after: [Queue], horizon: Int) {
  require @are_true(before) and follow(before, after, horizon)
  claim @are_true(after)
}

pub proof fn Memos.survive_correction(
  self,
  before: [Queue],
  after: [Queue],
  channel: Int,
  row: Row,
) {
  require @are_true(before) and correct_one(before, after, channel, row)
  claim @are_true(after)
}

// Once the lead is in its slot, a step that has a memo takes just the messages that could join it.
pub proof fn takes_what_could_join(
  outline: Outline,
  at: Size,
  queues: [Queue],
  rows: [Row],
  row: Row,
) {
  spec slot = outline.slot(at)
  spec lead = position(0, outline.order)
  spec tried = with_row(rows, slot, row)

  require lead < at < outline.order.size
    and slot < rows.size
    and only_meets_lead(outline.rule, slot)
  require outline.suits(0, queues, rows) and outline.suits(lead, queues, rows)

  claim outline.suits(at, queues, tried)
    == (age_at(outline.rule, queues, tried, slot) != vacant
      and could_join(outline.rule, slot, queues, rows[0], row))

  outline.only_ancestors_matter(0, queues, rows, tried)
  outline.only_ancestors_matter(lead, queues, rows, tried)
  unfold outline.suits(0, queues, tried)
  unfold outline.suits(lead, queues, tried)
  unfold outline.suits(at, queues, tried)
  order_is_no_matter(outline.rule, outline.order, at, messages_in(outline.rule, queues, tried))
  others_are_no_matter(outline.rule, slot, messages_in(outline.rule, queues, tried))
}

proof fn order_is_no_matter(rule: CompiledRule, order: [Size], at: Size, messages: Messages) {
  require position(0, order) < at < order.size and position(order[at], order) == at
  require only_meets_lead(rule, order[at])
  require passes_stage(rule, order, 0, messages)
    and passes_stage(rule, order, position(0, order), messages)
  claim passes_stage(rule, order, at, messages) == are_partners(rule, order[at], messages)

  prove every filter in rule.filters { is_due(filter, order, at) == filter.slots.has(order[at]) }
  prove every group in rule.equalities {
    every term in group {
      if (term.slot() else 0) == 0 { term.value(messages) == anchor(group, order).value(messages) }
    }
  }

  prove every group in rule.equalities {
    is_equal_to_lead(group, order[at], messages) == every term in group {
      if term.slot() == order[at] { term.value(messages) == anchor(group, order).value(messages) }
    }
  }

  unfold passes_stage(rule, order, at, messages)
  unfold are_partners(rule, order[at], messages)
}

proof fn others_are_no_matter(rule: CompiledRule, slot: Size, messages: Messages) {
  require only_meets_lead(rule, slot) and messages.now == 0
  claim could_pair(rule, slot, messages.fields(0), messages.fields(slot))
    == are_partners(rule, slot, messages)

  prove every others: Messages {
    if others.now == 0
        and others.fields(0) == messages.fields(0)
        and others.fields(slot) == messages.fields(slot)
        and are_partners(rule, slot, others) {
      are_partners(rule, slot, messages)
    }
  } by {
    unfold are_partners(rule, slot, others)
    unfold are_partners(rule, slot, messages)
    prove every filter in rule.filters {
      if filter.slots.has(slot) { filter.holds(messages) }
    } by {
      filter.reads_just_its_slots(rule.slots, messages, others)
    }
  }
}
