// Why a matcher's sweeps miss no match.

part of matcher

pub spec fn Matcher.rule(self) -> CompiledRule { @plan.outline.rule }

// Each match's lead is still to be visited, unless it has a message that hasn't started its sweep.
pub spec fn Matcher.keeps_up_with(self, mailbox: Mailbox) -> Bool {
  mailbox.has_reached(@seen) and @has_good_cursors(mailbox) and @misses_only_new(mailbox.queues)
}

pub spec fn Matcher.can_search(self, queues: [Queue], frame: Frame) -> Bool {
  frame.is_ready(@plan, 0, queues) and @has_indexes_in(queues)
}

pub spec fn Matcher.is_provided(self, queues: [Queue], purposes: [Purpose]) -> Bool {
  is_provided(@plan, queues, purposes) and @has_indexes_in(queues)
}

pub spec fn Matcher.has_indexes_in(self, queues: [Queue]) -> Bool {
  @plan.has_indexes_in(queues) and every waker in @wakers { waker.plan.has_indexes_in(queues) }
}

pub spec fn Matcher.uses_tables_from(self, first: Int) -> Bool { @plan.uses_tables_from(first) }

pub spec fn Matcher.is_unused(self) -> Bool {
  @seen == Checkpoint {} and @sweeps.size == 0 and @unvisited.from == 1
}

spec fn Waker.is_for(self, slot: Int, forward: Plan) -> Bool {
  identical(@plan.outline.rule, forward.outline.rule)
    and @plan.steps.size == 2
    and @plan.outline.slot(0) == slot
    and @plan.outline.slot(1) == 0
    and @plan.has_no_memos()
    and every at in @common_steps {
      at > 0
        and forward.outline.parents.get(at) == 0
        and has_one_key(forward.steps[at], @plan.steps[1])
    }
}

spec fn Matcher.has_good_cursors(self, mailbox: Mailbox) -> Bool {
  @can_use(@unvisited, mailbox) and every sweep in @sweeps.items() { @is_good(sweep, mailbox) }
}

spec fn Matcher.can_use(self, cursor: Cursor, mailbox: Mailbox) -> Bool {
  cursor.from <= mailbox.next_stamp
    and mailbox.queues.get(channel_of(@rule(), 0)) is some(leads)
    and leads.key_fields(cursor.index) is not none
}

spec fn Matcher.is_good(self, sweep: Sweep, mailbox: Mailbox) -> Bool {
  @can_use(sweep.cursor, mailbox) and match sweep.scope {
    :lead(lead) => sweep.cursor.index == @unvisited.index and lead.age <= sweep.cursor.from
    :bucket(number) =>
      @wakers.get(number) is some(waker) and waker.plan.steps[1].lookup.index == sweep.cursor.index
  }
}

spec fn is_at(cursor: Cursor, next: Row?, leads: Queue) -> Bool {
  leads.is_first(cursor.index, cursor.key, cursor.from, next)
}

// Whether a match's lead is ahead of a sweep, which won't end while the match is waiting.
spec fn leads_to(in_hand: Sweep?, rows: [Row], rule: CompiledRule, queues: [Queue]) -> Bool {
  sweep = in_hand else return false
  leads = queues.get(channel_of(rule, 0)) else return false
  lead = rows.get(0) else return false
  leads.lists(sweep.cursor.index, sweep.cursor.key, lead)
    and leads.age(lead) >= sweep.cursor.from
    and (if sweep.scope is :lead(only) { only == Handle { row: lead, age: leads.age(lead) } })
    and if sweep.partner is some(partner) {
      any slot in 1..rule.slots.size { is_in(partner, slot, rows, rule, queues) }
    }
}

spec fn is_in(
  partner: Partner,
  slot: Int,
  rows: [Row],
  rule: CompiledRule,
  queues: [Queue],
) -> Bool {
  channel_of(rule, slot) == partner.channel
    and rows.get(slot) == partner.message.row
    and age_at(rule, queues, rows, slot) == partner.message.age
}

spec fn Matcher.reaches(self, rows: [Row], queues: [Queue]) -> Bool {
  age_at(@rule(), queues, rows, 0) >= @unvisited.from
    or any sweep in @sweeps.items() { leads_to(sweep, rows, @rule(), queues) }
}

// `in_hand` is a sweep that's out of the heap for now.
spec fn Matcher.misses_nothing(self, queues: [Queue], in_hand: Sweep?) -> Bool {
  every rows: List<Row> {
    if is_match(@rule(), queues, rows) {
      @reaches(rows, queues) or leads_to(in_hand, rows, @rule(), queues)
    }
  }
}

spec fn Matcher.misses_only_new(self, queues: [Queue]) -> Bool {
  every rows: List<Row> {
    if is_match(@rule(), queues, rows) {
      @reaches(rows, queues)
        or has_newcomer_or_correction(@seen, 1, @rule(), queues, rows)
        or revision_at(@rule(), queues, rows, 0) > @seen.latest_revision
    }
  }
}

// It reaches each match that has one of these messages in a slot.
spec fn Matcher.reaches_each(self, messages: [Row], slot: Int, queues: [Queue]) -> Bool {
  every rows: List<Row> {
    if is_match(@rule(), queues, rows) and rows.get(slot) is some(row) and messages.has(row) {
      @reaches(rows, queues)
    }
  }
}

// It reaches each match that has a new partner in a slot before `end`.
spec fn Matcher.reaches_new(self, end: Int, queues: [Queue]) -> Bool {
  every rows: List<Row> {
    every slot in 1..end {
      if is_match(@rule(), queues, rows) and age_at(@rule(), queues, rows, slot) >= @seen.next_age {
        @reaches(rows, queues)
      }
    }
  }
}

// The same, for an older partner that has been corrected.
spec fn Matcher.reaches_corrected(self, end: Int, queues: [Queue]) -> Bool {
  every rows: List<Row> {
    every slot in 1..end {
      if @has_corrected(slot, @seen.next_age, rows, queues) { @reaches(rows, queues) }
    }
  }
}

// Whether it's a match whose message in a slot has an age below `end`, and has been corrected
// since the matcher last looked.
spec fn Matcher.has_corrected(self, slot: Int, end: Int, rows: [Row], queues: [Queue]) -> Bool {
  is_match(@rule(), queues, rows)
    and age_at(@rule(), queues, rows, slot) < end
    and revision_at(@rule(), queues, rows, slot) > @seen.latest_revision
}

spec fn Matcher.has_only_added_sweeps(self, before: Matcher, mailbox: Mailbox) -> Bool {
  @seen == before.seen
    and @unvisited == before.unvisited
    and @has_good_cursors(mailbox)
    and every sweep in before.sweeps.items() { @sweeps.items().has(sweep) }
}

spec fn Matcher.has_no_match(self, lead: Row?, queues: [Queue]) -> Bool {
  if lead is some(row) { not has_match_with(0, row, @rule(), queues) }
}

spec fn Matcher.has_lead_of(self, sweep: Sweep, queues: [Queue], frame: Frame) -> Bool {
  leads = queues.get(channel_of(@rule(), 0)) else return false
  frame.rows.get(0) is some(lead)
    and frame.has_first(@plan, queues, lead)
    and leads.lists(sweep.cursor.index, sweep.cursor.key, lead)
}

pub proof fn Matcher.starts_provided(
  self,
  first_table: Size,
  queues: [Queue],
  purposes: [Purpose],
) {
  require @uses_tables_from(first_table) and has_tables(purposes, @rule(), first_table)
  require has_queues(@rule(), queues) and @has_indexes_in(queues)
  claim @is_provided(queues, purposes)
}

// It needn't be told when messages come and go.
pub proof fn Matcher.keeps_up(self, before: Mailbox, after: Mailbox) {
  require @keeps_up_with(before) and after.follows(before)
  claim @keeps_up_with(after)

  prove @has_good_cursors(after)

  old_matches_were_there(@rule(), before.queues, after.queues, before.next_stamp)
}

// Nor when one is corrected, since that gives it a new revision.
pub proof fn Matcher.survives_correction(self, ticket: Ticket, before: Mailbox, after: Mailbox) {
  require @keeps_up_with(before)
    and after.has_only_corrected(ticket, before)
    and after.is_waiting(ticket)
  claim @keeps_up_with(after)

  prove @has_good_cursors(after)

  other_matches_were_there(
    @rule(),
    before.queues,
    after.queues,
    ticket.channel.number,
    row_of(ticket),
  )
}

// A match was reached before, or has a corrected lead, or a partner that's new or corrected.
proof fn Matcher.reaches_all(self, before: Matcher, mailbox: Mailbox) {
  spec queues = mailbox.queues

  require identical(@plan, before.plan) and @has_only_added_sweeps(before, mailbox)
  require before.misses_only_new(queues)
  require @reaches_new(@wakers.size + 1, queues) and @reaches_corrected(@wakers.size + 1, queues)
  require every rows: List<Row> {
    if @has_corrected(0, @unvisited.from, rows, queues) { @reaches(rows, queues) }
  }

  claim @misses_nothing(queues, none)
}

proof fn starts_in_right_bucket(plan: Plan, queues: [Queue]) {
  spec lookup = plan.steps[0].lookup

  require plan.steps.size > 0
    and has_queues(plan.outline.rule, queues)
    and plan.has_indexes_in(queues)

  claim every rows: List<Row> {
    if is_match(plan.outline.rule, queues, rows) {
      rows.get(plan.outline.slot(0)) is some(row)
        and queues[lookup.channel].lists(lookup.index, lookup.constants, row)
    }
  } by {
    prove lookup.key_in([0]) == lookup.constants
    looks_in_right_bucket(plan, 0, queues, [0], rows)
  }
}

// If one of a sweep's leads has a match, each common step has a bucket for the lead in the frame.
proof fn Matcher.shares_keys(
  self,
  sweep: Sweep,
  waker: Size,
  rows: [Row],
  mailbox: Mailbox,
  frame: Frame,
) {
  spec queues = mailbox.queues

  require sweep.scope == :bucket(waker)
    and @is_good(sweep, mailbox)
    and @can_search(queues, frame)
    and @has_lead_of(sweep, queues, frame)
  require is_match(@rule(), queues, rows) and leads_to(sweep, rows, @rule(), queues)

  claim every at in @wakers[waker].common_steps {
    rows.get(@plan.outline.slot(at)) is some(row)
      and is_listed(@plan.steps[at], queues, frame.values, row)
  } by {
    values = [0] + content_at(@rule(), queues, rows, 0)
    looks_in_right_bucket(@plan, at, queues, values, rows)
    leads = queues[channel_of(@rule(), 0)]
    prove leads.key_fields(sweep.cursor.index) == @wakers[waker].plan.steps[1].key_fields
    prove every source in @plan.steps[at].lookup.sources {
      if source >= root { item_at(values, source) == item_at(frame.values, source) }
    } by {
      prove has_one_key(@plan.steps[at], @wakers[waker].plan.steps[1])
      prove @wakers[waker].plan.steps[1].key_fields.has(source - root)
      leads.shares_key_field(
        source - root,
        sweep.cursor.index,
        sweep.cursor.key,
        rows[0],
        frame.rows[0],
      )
    }

    prove @plan.steps[at].lookup.key_in(values) == @plan.steps[at].lookup.key_in(frame.values)
  }
}
