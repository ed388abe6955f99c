// Why offering just the fresh messages misses no match.

part of arrivals

// What has to hold between searches.
pub spec fn Arrivals.keeps_up_with(self, mailbox: Mailbox) -> Bool {
  mailbox.has_reached(@idle_at)
    and (every rule in @ranked { are_all_recent(@idle_at, rule, mailbox.queues) })
    and are_watchful(@doors, mailbox.nonempty)
    and (@is_batch or offer_all(@fresh, @doors, @ranked, mailbox))
}

pub spec fn Arrivals.is_provided(self, queues: [Queue], purposes: [Purpose]) -> Bool {
  are_provided(@doors, @ranked, queues) and every rank, plans in @plans {
    rank < @ranked.size and are_plans_of(@ranked[rank], plans, queues, purposes)
  }
}

pub spec fn Arrivals.has_rules(self, count: Int) -> Bool {
  @plans.size == count and has_openings(@doors, @ranked, count)
}

pub spec fn Arrivals.is_unused(self) -> Bool {
  @idle_at == Checkpoint {} and @fresh.size == 0 and every door in @doors {
    every at in 0..door.openings.size { door.awake.has(at) }
  }
}

pub spec fn Arrivals.can_search(self, queues: [Queue], frame: Frame) -> Bool {
  @has_rules(@ranked.size)
    and @is_provided(queues, frame.memos.purposes)
    and frame.is_sound(queues)
    and every rule in @ranked { rule.slots.size <= frame.rows.size }
}

pub spec fn Arrivals.has_openings_of(self, before: Arrivals) -> Bool {
  have_same_openings(before.doors, @doors) and identical(@plans, before.plans)
}

pub spec fn is_right(
  finding: Finding,
  frame: Frame,
  ranked: [CompiledRule],
  queues: [Queue],
) -> Bool {
  match finding {
    :chosen(choice) => frame.bears_out(choice, ranked, queues)
    :unsearched(rank) => none_better_matches(rank, ranked, queues) and is_large(ranked[rank])
  }
}

// Each match has a fresh message that's still to be offered to its slot.
spec fn offer_all(fresh: [Fresh], doors: [Door], ranked: [CompiledRule], mailbox: Mailbox) -> Bool {
  every rank, rule in ranked {
    every rows: List<Row> {
      if is_match(rule, mailbox.queues, rows) {
        any each in fresh {
          mailbox.is_waiting(each.ticket)
            and will_offer(each, openings_for(each, doors), rank, rows)
        }
      }
    }
  }
}

spec fn will_offer(fresh: Fresh, openings: [Opening], rank: Int, rows: [Row]) -> Bool {
  any at, opening in openings {
    at >= fresh.next and opening.rank == rank and rows.get(opening.slot) == row_of(fresh.ticket)
  }
}

// An opening that's asleep will be woken by a channel that it needs, which is empty.
spec fn are_watchful(doors: [Door], nonempty: BitSet) -> Bool {
  every channel, door in doors {
    every at, opening in door.openings {
      door.awake.has(at) or any empty, waker in doors {
        opening.needs.has(empty)
          and not nonempty.has(empty)
          and any sleeper in waker.sleepers { sleeper.0 == channel and sleeper.1 == at }
      }
    }
  }
}

// Each slot of the first `count` rules has an opening.
spec fn has_openings(doors: [Door], ranked: [CompiledRule], count: Int) -> Bool {
  every rank, rule in ranked {
    every slot in 0..rule.slots.size {
      rank >= count or has_opening(doors, channel_of(rule, slot), rank, slot)
    }
  }
}

spec fn has_opening(doors: [Door], channel: Int, rank: Int, slot: Int) -> Bool {
  doors.get(channel) is some(door)
    and any opening in door.openings { opening.rank == rank and opening.slot == slot }
}

spec fn are_on_own_channels(doors: [Door], ranked: [CompiledRule]) -> Bool {
  every channel, door in doors {
    every opening in door.openings {
      ranked.get(opening.rank) is some(rule) and channel_of(rule, opening.slot) == channel
    }
  }
}

spec fn are_provided(doors: [Door], ranked: [CompiledRule], queues: [Queue]) -> Bool {
  every door in doors {
    every opening in door.openings {
      opening.rank < ranked.size and opening.is_for(ranked[opening.rank], queues)
    }
  }
}

spec fn Opening.is_for(self, rule: CompiledRule, queues: [Queue]) -> Bool {
  opaque

  has_queues(rule, queues)
    and (every channel: Int { @needs.has(channel) == waits_on(rule, channel) })
    and (if @sieve is some(sieve) { is_first_sieve(sieve, @slot, rule, queues) })
    and every gate in @gates { is_gate(gate, @slot, rule, queues) }
}

spec fn are_plans_of(
  rule: CompiledRule,
  plans: List<Plan>?,
  queues: [Queue],
  purposes: [Purpose],
) -> Bool {
  by_slot = plans else return is_large(rule)
  by_slot.size == rule.slots.size
    and every slot, plan in by_slot { is_plan_from(slot, plan, rule, queues, purposes) }
}

spec fn is_plan_from(
  slot: Size,
  plan: Plan,
  rule: CompiledRule,
  queues: [Queue],
  purposes: [Purpose],
) -> Bool {
  identical(plan.outline.rule, rule)
    and plan.outline.is_whole()
    and plan.outline.order.get(0) == slot
    and is_provided(plan, queues, purposes)
}

spec fn is_first_sieve(sieve: Sieve, slot: Size, rule: CompiledRule, queues: [Queue]) -> Bool {
  any plan: Plan {
    starts_from(slot, plan, rule) and plan.has_indexes_in(queues) and plan.steps[0].sieve == sieve
  }
}

spec fn is_gate(gate: Lookup, slot: Size, rule: CompiledRule, queues: [Queue]) -> Bool {
  any plan: Plan {
    is_pair(plan, slot, rule) and plan.has_indexes_in(queues) and plan.steps[1].lookup == gate
  }
}

spec fn is_pair(plan: Plan, slot: Size, rule: CompiledRule) -> Bool {
  starts_from(slot, plan, rule) and plan.steps.size == 2
}

spec fn starts_from(slot: Size, plan: Plan, rule: CompiledRule) -> Bool {
  identical(plan.outline.rule, rule) and plan.steps.size > 0 and plan.outline.slot(0) == slot
}

// Whether the best match so far, if there is one, has just the rule's slots.
spec fn is_kept(best: [Row], rule: CompiledRule, queues: [Queue]) -> Bool {
  best.size == 0 or (best.size == rule.slots.size and is_match(rule, queues, best))
}

spec fn beats(best: [Row], rows: [Row], rule: CompiledRule, queues: [Queue]) -> Bool {
  best.size > 0 and is_as_old(rule, queues, best, rows)
}

spec fn is_no_worse(best: [Row], other: [Row], rule: CompiledRule, queues: [Queue]) -> Bool {
  is_kept(best, rule, queues) and every rows: List<Row> {
    if beats(other, rows, rule, queues) { beats(best, rows, rule, queues) }
  }
}

// The message has passed only openings of this rule, and none where it has a match.
spec fn passes_no_match(
  was: Fresh,
  fresh: Fresh,
  openings: [Opening],
  rule: CompiledRule,
  queues: [Queue],
) -> Bool {
  fresh.ticket == was.ticket and every at, opening in openings {
    if was.next <= at < fresh.next {
      opening.rank == was.rank and every rows: List<Row> {
        not (is_match(rule, queues, rows) and rows.get(opening.slot) == row_of(was.ticket))
      }
    }
  }
}

// The message hasn't passed an opening where it has a match, and none of those beats the best.
spec fn has_offered(
  was: Fresh,
  fresh: Fresh,
  openings: [Opening],
  best: [Row],
  rule: CompiledRule,
  queues: [Queue],
) -> Bool {
  fresh.ticket == was.ticket and every at, opening in openings {
    if at >= was.next {
      (at >= fresh.next or opening.rank == was.rank) and every rows: List<Row> {
        if opening.rank == was.rank
            and is_match(rule, queues, rows)
            and rows.get(opening.slot) == row_of(was.ticket) {
          at >= fresh.next and beats(best, rows, rule, queues)
        }
      }
    }
  }
}

spec fn have_same_openings(before: [Door], after: [Door]) -> Bool {
  after.size == before.size and every channel, door in before {
    after[channel].openings.size == door.openings.size
      and every at, opening in door.openings { asks_no_more(opening, after[channel].openings[at]) }
  }
}

spec fn is_in_rank_order(doors: [Door]) -> Bool {
  every door in doors { are_in_order(door.openings) }
}

spec fn are_in_order(openings: [Opening]) -> Bool {
  every at, opening in openings {
    every earlier in 0..at { openings[earlier].rank <= opening.rank }
  }
}

pub spec fn Arrivals.has_only_ranks_below(self, limit: Int) -> Bool {
  every door in @doors {
    every opening in door.openings { opening.rank < limit }
  }
}

// The openings keep their places, and none whose channels are all marked nonempty goes to sleep.
spec fn none_wrongly_dismissed(before: [Door], after: [Door], nonempty: BitSet) -> Bool {
  after.size == before.size and every channel, door in before {
    after[channel].openings.size == door.openings.size and every at, opening in door.openings {
      asks_no_more(opening, after[channel].openings[at])
        and if nonempty.has_all(opening.needs) {
          after[channel].awake.has(at) == door.awake.has(at)
        }
    }
  }
}

// An opening's gates may be put in another order.
spec fn asks_no_more(before: Opening, after: Opening) -> Bool {
  identical(after, Opening { ..before, gates: after.gates })
    and every gate in after.gates { before.gates.has(gate) }
}

spec fn openings_for(fresh: Fresh, doors: [Door]) -> [Opening] {
  door = doors.get(fresh.ticket.channel.number) else return []
  door.openings
}

// Whether an opening is still to be tried for a message, and has all its channels marked nonempty.
spec fn is_ready(fresh: Fresh, at: Int, doors: [Door], nonempty: BitSet) -> Bool {
  door = doors.get(fresh.ticket.channel.number) else return false
  opening = door.openings.get(at) else return false
  at >= fresh.next and door.awake.has(at) and nonempty.has_all(opening.needs)
}

spec fn is_at_ready_opening(fresh: Fresh, doors: [Door], nonempty: BitSet) -> Bool {
  is_ready(fresh, fresh.next, doors, nonempty)
    and openings_for(fresh, doors)[fresh.next].rank == fresh.rank
}

// A ready opening is owed a search, unless the message has gone or a quick test turns it down.
spec fn is_owed(fresh: Fresh, at: Int, doors: [Door], mailbox: Mailbox) -> Bool {
  opening = openings_for(fresh, doors).get(at) else return false
  fields = mailbox.content(fresh.ticket)
  mailbox.is_waiting(fresh.ticket)
    and is_ready(fresh, at, doors, mailbox.nonempty)
    and opening.may_admit(fields)
    and every gate in opening.gates { has_partner(gate, fields, mailbox.queues) }
}

// Each opening that's owed a search is still ahead of the message in `kept`, and doesn't outrank
// the rule that was picked.
spec fn none_passed_over(
  fresh: Fresh,
  doors: [Door],
  mailbox: Mailbox,
  kept: [Fresh],
  picked: Size?,
) -> Bool {
  every at, opening in openings_for(fresh, doors) {
    if is_owed(fresh, at, doors, mailbox) {
      picked is some(rank)
        and rank <= opening.rank
        and any other in kept { other.ticket == fresh.ticket and other.next <= at }
    }
  }
}

spec fn Opening.may_admit(self, fields: [Int]) -> Bool {
  if @sieve is some(sieve) { sieve.is_within_fixed(fields) }
}

spec fn has_partner(gate: Lookup, fields: [Int], queues: [Queue]) -> Bool {
  queues.get(gate.channel) is some(queue)
    and any row: Row { queue.lists(gate.index, gate.key_in([0] + fields), row) }
}

pub proof fn Arrivals.stays_provided(
  self,
  before: Arrivals,
  old_queues: [Queue],
  queues: [Queue],
  old_purposes: [Purpose],
  purposes: [Purpose],
) {
  require before.is_provided(old_queues, old_purposes)
    and @has_openings_of(before)
    and identical(@ranked, before.ranked)
  require keep_indexes(old_queues, queues) and keep_tables(old_purposes, purposes)
  claim @is_provided(queues, purposes)
  claim every count: Int {
    if before.has_rules(count) { @has_rules(count) }
  }

  prove every channel, door in @doors {
    every at, opening in door.openings { opening.is_for(@ranked[opening.rank], queues) }
  } by {
    opening.stays_for(before.doors[channel].openings[at], @ranked[opening.rank], old_queues, queues)
  }
}

proof fn Opening.stays_for(
  self,
  before: Opening,
  rule: CompiledRule,
  old_queues: [Queue],
  queues: [Queue],
) {
  require before.is_for(rule, old_queues) and asks_no_more(before, self)
  require keep_indexes(old_queues, queues)
  claim @is_for(rule, queues)

  prove every plan: Plan {
    if plan.has_indexes_in(old_queues) { plan.has_indexes_in(queues) }
  }
}

// The bitmask and the quick tests turn down no message that has a match.
proof fn Opening.lets_matches_in(self, rule: CompiledRule, rows: [Row], mailbox: Mailbox) {
  spec queues = mailbox.queues
  spec fields = content_at(rule, queues, rows, @slot)

  require @is_for(rule, queues) and is_match(rule, queues, rows) and has_match(rule, queues)

  claim mailbox.nonempty.has_all(@needs) and @may_admit(fields)
  claim every gate in @gates { has_partner(gate, fields, queues) }

  matches_are_marked(rule, mailbox)
  prove every plan: Plan {
    if starts_from(@slot, plan, rule)
        and plan.has_indexes_in(queues)
        and plan.steps[0].sieve is some(sieve) {
      sieve.is_within_fixed(fields)
    }
  } by {
    looks_in_right_bucket(plan, 0, queues, [0], rows)
  }

  prove every plan: Plan {
    if is_pair(plan, @slot, rule) and plan.has_indexes_in(queues) {
      has_partner(plan.steps[1].lookup, fields, queues)
    }
  } by {
    looks_in_right_bucket(plan, 1, queues, [0] + fields, rows)
  }
}

proof fn Arrivals.owes_each_match(self, mailbox: Mailbox, purposes: [Purpose]) {
  require @is_provided(mailbox.queues, purposes) and offer_all(@fresh, @doors, @ranked, mailbox)
  require are_watchful(@doors, mailbox.nonempty)
  claim are_owed(@fresh, @doors, @ranked, mailbox)

  prove every fresh in @fresh {
    every at, opening in openings_for(fresh, @doors) {
      every rows: List<Row> {
        if mailbox.is_waiting(fresh.ticket)
            and at >= fresh.next
            and rows.get(opening.slot) == row_of(fresh.ticket)
            and is_match(@ranked[opening.rank], mailbox.queues, rows) {
          is_owed(fresh, at, @doors, mailbox)
        }
      }
    }
  } by {
    opening.lets_matches_in(@ranked[opening.rank], rows, mailbox)
  }
}

spec fn are_owed(fresh: [Fresh], doors: [Door], ranked: [CompiledRule], mailbox: Mailbox) -> Bool {
  every rank, rule in ranked {
    every rows: List<Row> {
      if is_match(rule, mailbox.queues, rows) {
        any each in fresh {
          any at, opening in openings_for(each, doors) {
            is_owed(each, at, doors, mailbox)
              and opening.rank == rank
              and rows.get(opening.slot) == row_of(each.ticket)
          }
        }
      }
    }
  }
}

proof fn Arrivals.has_advanced(self, before: Arrivals, picked: Size?, mailbox: Mailbox) {
  require are_owed(before.fresh, before.doors, @ranked, mailbox) and @has_openings_of(before)
  require every fresh in before.fresh {
    none_passed_over(fresh, before.doors, mailbox, @fresh, picked)
  }

  claim offer_all(@fresh, @doors, @ranked, mailbox)
  claim every rank, rule in @ranked {
    if has_match(rule, mailbox.queues) { picked is some(best) and best <= rank }
  }
}

// A match that has no new message is still offered, and still has one from since the last idle run.
proof fn Arrivals.keeps_old_matches(self, before: Mailbox, after: Mailbox) {
  require @keeps_up_with(before) and after.follows(before)
  claim every rule in @ranked { are_all_recent(@idle_at, rule, after.queues) } by {
    old_matches_were_there(rule, before.queues, after.queues, before.next_stamp)
  }

  claim every rank, rule in @ranked {
    every rows: List<Row> {
      if not @is_batch
          and is_match(rule, after.queues, rows)
          and not has_newcomer(before.next_stamp, 0, rule, after.queues, rows) {
        any each in @fresh {
          after.is_waiting(each.ticket) and will_offer(each, openings_for(each, @doors), rank, rows)
        }
      }
    }
  } by {
    old_matches_were_there(rule, before.queues, after.queues, before.next_stamp)
  }
}

// It needn't be told when a message goes.
pub proof fn Arrivals.keeps_up(self, before: Mailbox, after: Mailbox) {
  require @keeps_up_with(before) and after.has_only_lost(before)
  claim @keeps_up_with(after)

  @keeps_old_matches(before, after)
}

proof fn Arrivals.has_noted(
  self,
  earlier: Arrivals,
  ticket: Ticket,
  before: Mailbox,
  after: Mailbox,
) {
  require earlier.keeps_up_with(before)
    and earlier.has_rules(@ranked.size)
    and after.has_only_gained(ticket, before)
  require @has_openings_of(earlier)
    and identical(@ranked, earlier.ranked)
    and @idle_at == earlier.idle_at
  require are_watchful(@doors, before.nonempty)
    and @doors.get(ticket.channel.number)?.sleepers.size == 0
  require @is_batch or (not earlier.is_batch and @fresh == earlier.fresh + [Fresh { ticket }])
  claim @keeps_up_with(after)

  earlier.keeps_old_matches(before, after)
  prove are_watchful(@doors, after.nonempty)
  prove every rank, rule in @ranked {
    every rows: List<Row> {
      if has_newcomer(before.next_stamp, 0, rule, after.queues, rows) {
        will_offer(Fresh { ticket }, openings_for(Fresh { ticket }, @doors), rank, rows)
      }
    }
  }
}

proof fn Arrivals.has_noted_correction(
  self,
  earlier: Arrivals,
  ticket: Ticket,
  before: Mailbox,
  after: Mailbox,
) {
  spec channel = ticket.channel.number

  require earlier.keeps_up_with(before) and earlier.has_rules(@ranked.size)
  require after.has_only_corrected(ticket, before) and after.is_waiting(ticket)
  require identical(@doors, earlier.doors) and identical(@ranked, earlier.ranked)
  require @idle_at == earlier.idle_at
  require @is_batch
    or (not earlier.is_batch
      and @fresh.has(Fresh { ticket })
      and every fresh in earlier.fresh { fresh.ticket == ticket or @fresh.has(fresh) })

  claim @keeps_up_with(after)

  prove every rule in @ranked { are_all_recent(@idle_at, rule, after.queues) } by {
    other_matches_were_there(rule, before.queues, after.queues, channel, row_of(ticket))
  }

  prove every rank, rule in @ranked {
    every rows: List<Row> {
      if includes(channel, row_of(ticket), rule, rows) {
        will_offer(Fresh { ticket }, openings_for(Fresh { ticket }, @doors), rank, rows)
      }
    }
  }

  prove every rule in @ranked {
    every rows: List<Row> {
      if is_match(rule, after.queues, rows) {
        includes(channel, row_of(ticket), rule, rows) or is_match(rule, before.queues, rows)
      }
    }
  } by {
    other_matches_were_there(rule, before.queues, after.queues, channel, row_of(ticket))
  }

  prove every other: Ticket { after.is_waiting(other) == before.is_waiting(other) }
}
