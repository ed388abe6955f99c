// Finds the next match when only a few messages have come since the machine was last idle.
//
// Any match then includes one of those *fresh* messages. So each is offered to the slots that wait
// on its channel, best rule first, and the search starts from it. A slot that turns it down is
// never asked again, since only a newer message could change the answer, and that one will be
// offered too. A message that's corrected counts as one that has just come.
//
// The messages of a large batch would all find the same few partners, again and again. So a batch
// is left to the matchers, until the machine is next idle. A large rule is always left to its
// matcher, but only when its turn comes, so it makes no difference to the other rules.

part proofs/arrivals

import bitset { BitSet }
import ./agenda { mask_of }
import ./buckets { Row }
import ./mailbox { Checkpoint, Mailbox, Ticket, row_of }
import ./matches {
  agree_before, age_is_transitive, are_all_recent, channel_of, content_at, has_match, has_newcomer,
  has_queues, includes, is_as_old, is_match, is_oldest_match, matches_are_marked,
  none_better_matches, old_matches_were_there, other_matches_were_there, spare_rows_are_ignored,
  waits_on,
}
import ./memos { Purpose, has_tables, keep_tables }
import ./plans { Lookup, Plan, is_large, known_from, order_from }
import ./queues { Queue, keep_indexes, only_gained_indexes }
import ./rulebook { CompiledRule }
import ./search { Choice, Frame, is_provided, is_waiting, looks_in_right_bucket }
import ./sieves { Sieve }

const max_fresh = 8

// One slot of one rule.
pub data Opening {
  rank: Size,
  slot: Size,
  // The channels that the rule waits on.
  needs: BitSet,
  // Quick tests that can save a search. The sieve has conditions on this slot alone.
  sieve: Sieve? = none,
  // For each other slot, a bucket that its message has to be in, given just this slot's.
  gates: List<Lookup> = [],
}

// The openings on one channel, by rank and then by slot.
data Door {
  openings: List<Opening> = [],
  // An opening sleeps once it's found to need an empty channel, until a message arrives there.
  awake: BitSet = BitSet.new(),
  // The openings that this channel wakes, as a channel and a position.
  sleepers: List<(u32, u32)> = [],
}

// The openings before `next` have turned the message down. `rank` is that of the one at `next`.
data Fresh { ticket: Ticket, next: Size = 0, rank: Size = 0 }

// What offering the fresh messages came to.
pub type Finding =
  | chosen(Choice)
  // It's this large rule's turn, and no better rule has a match.
  | unsearched(Size)

pub type Arrivals {
  doors: List<Door>,
  // By rank and then by slot, a plan that fills that slot and then the others in order. A large
  // rule has none.
  plans: List<List<Plan>?> = [],
  fresh: List<Fresh> = [],
  pub readonly is_batch: Bool = false,
  // Every match includes a message that has come or been corrected since then.
  pub readonly idle_at: Checkpoint = Checkpoint {},
  best_rows: List<Row> = [],
  pub readonly ranked: ProofOnly<List<CompiledRule>>,
}
  claim is_in_rank_order(@doors)
  claim are_on_own_channels(@doors, @ranked)
  claim every method { identical(@ranked, old @ranked) }

pub fn Arrivals.new(ranked: ProofOnly<List<CompiledRule>>, channel_count: Size) -> Arrivals {
  Arrivals { doors: List.filled(channel_count, Door {}), ranked }
}

// Rules have to be added in order of rank. Its memos are in the tables from `first_table` on.
pub fn Arrivals.add_rule(
  edit self,
  rank: Size,
  rule: CompiledRule,
  first_table: Size,
  purposes: ProofOnly<List<Purpose>>,
  edit mailbox: Mailbox,
) {
  proved require @has_only_ranks_below(rank)
  proved require rank < @ranked.size and identical(rule, @ranked[rank])
  proved require has_queues(rule, mailbox.queues) and has_tables(purposes, rule, first_table)
  proved require @is_unused() and @has_rules(rank) and @is_provided(mailbox.queues, purposes)
  claim @has_only_ranks_below(rank + 1)
  claim @is_unused() and @has_rules(rank + 1) and @is_provided(mailbox.queues, purposes)
  claim only_gained_indexes(old mailbox.queues, mailbox.queues)

  spec start = mailbox.queues
  plans = plans_from_each_slot(rule, first_table, purposes, edit mailbox)
  proof @stays_provided(self, start, mailbox.queues, purposes, purposes)
  for slot, layout in rule.slots {
    invariant @is_unused() and @has_rules(rank) and @is_provided(mailbox.queues, purposes)
    invariant every done in 0..slot { has_opening(@doors, channel_of(rule, done), rank, done) }
    invariant @has_only_ranks_below(rank + 1)
      and only_gained_indexes(old mailbox.queues, mailbox.queues)
    invariant are_plans_of(rule, plans, mailbox.queues, purposes)

    spec queues = mailbox.queues
    opening = if plans is some(by_slot) {
      Opening.with_tests(rank, slot, rule, by_slot[slot], edit mailbox)
    } else {
      Opening { rank, slot, needs: mask_of(rule) }
    }

    proof @stays_provided(self, queues, mailbox.queues, purposes, purposes)
    edit door = @doors[layout.channel.number]
    door.awake.add(door.openings.size)
    door.openings.push(opening)
  }

  @plans.push(plans)
}

fn plans_from_each_slot(
  rule: CompiledRule,
  first_table: Size,
  purposes: ProofOnly<List<Purpose>>,
  edit mailbox: Mailbox,
) -> List<Plan>? {
  proved require has_queues(rule, mailbox.queues) and has_tables(purposes, rule, first_table)
  claim are_plans_of(rule, result, mailbox.queues, purposes)
  claim only_gained_indexes(old mailbox.queues, mailbox.queues)

  if is_large(rule) { return none }
  var plans = List<Plan>()
  for slot in 0..rule.slots.size {
    invariant only_gained_indexes(old mailbox.queues, mailbox.queues) and plans.size == slot
    invariant every done, plan in plans { is_plan_from(done, plan, rule, mailbox.queues, purposes) }

    var plan = mailbox.prepare(rule, order_from(slot, rule.slots.size))
    plan.add_memos(rule, first_table)
    plans.push(plan)
  }

  plans
}

// `plan` starts from the slot.
fn Opening.with_tests(
  rank: Size,
  slot: Size,
  rule: CompiledRule,
  plan: Plan,
  edit mailbox: Mailbox,
) -> Opening {
  proved require slot < rule.slots.size and has_queues(rule, mailbox.queues)
  proved require starts_from(slot, plan, rule) and plan.has_indexes_in(mailbox.queues)
  claim result.rank == rank and result.slot == slot and result.is_for(rule, mailbox.queues)
  claim only_gained_indexes(old mailbox.queues, mailbox.queues)

  var gates = List<Lookup>()
  for other in 0..rule.slots.size {
    invariant only_gained_indexes(old mailbox.queues, mailbox.queues)
      and plan.has_indexes_in(mailbox.queues)
    invariant every gate in gates { is_gate(gate, slot, rule, mailbox.queues) }

    if other == slot { continue }
    gate = mailbox.prepare(rule, [slot, other]).steps[1]
    if not gate.key_fields.is_empty() { gates.push(gate.lookup) }
  }

  Opening { rank, slot, needs: mask_of(rule), sieve: plan.steps[0].sieve, gates }
}

// `before` and `after` are the mailbox without the message and with it.
pub inline fn Arrivals.note(
  edit self,
  ticket: Ticket,
  before: ProofOnly<Mailbox>,
  after: ProofOnly<Mailbox>,
) {
  proved require @keeps_up_with(before)
    and @has_rules(@ranked.size)
    and after.has_only_gained(ticket, before)
  claim @keeps_up_with(after) and @has_openings_of(old self)

  while @doors[ticket.channel.number].sleepers.pop() is some((channel, at)) {
    invariant have_same_openings(old @doors, @doors) and are_watchful(@doors, before.nonempty)

    @doors[channel].awake.add(at)
  }

  @add_fresh(ticket)
  proof @has_noted(old self, ticket, before, after)
}

// For a waiting message that has new fields. It's fresh again, however old it is.
pub fn Arrivals.note_correction(
  edit self,
  ticket: Ticket,
  before: ProofOnly<Mailbox>,
  after: ProofOnly<Mailbox>,
) {
  proved require @keeps_up_with(before) and @has_rules(@ranked.size)
  proved require after.has_only_corrected(ticket, before) and after.is_waiting(ticket)
  claim @keeps_up_with(after) and @has_openings_of(old self)

  @fresh.retain(fresh => fresh.ticket != ticket)
  @add_fresh(ticket)
  proof @has_noted_correction(old self, ticket, before, after)
}

inline fn Arrivals.add_fresh(edit self, ticket: Ticket) {
  if @fresh.size == max_fresh { @is_batch = true }
  if not @is_batch { @fresh.push(Fresh { ticket }) }
}

// For when no rule has a match.
pub fn Arrivals.settle(edit self, now: Checkpoint) {
  @fresh.clear()
  @is_batch = false
  @idle_at = now
}

// Searches the rules in order, until it can choose one or comes to a large one.
pub inline fn Arrivals.find(edit self, mailbox: Mailbox, edit frame: Frame) -> Finding {
  require not @is_batch
  claim none_wrongly_dismissed(old @doors, @doors, mailbox.nonempty)
  proved require @keeps_up_with(mailbox) and @can_search(mailbox.queues, frame)
  claim @keeps_up_with(mailbox) and @can_search(mailbox.queues, frame)
  claim frame.follows(old frame, mailbox.queues)
  claim not @is_batch
  claim is_right(result, frame, @ranked, mailbox.queues)

  loop {
    invariant none_wrongly_dismissed(old @doors, @doors, mailbox.nonempty)

    spec before = self
    picked = @advance(mailbox)
    proof {
      before.owes_each_match(mailbox, frame.memos.purposes)
      @has_advanced(before, picked, mailbox)
      @stays_provided(
        before, mailbox.queues, mailbox.queues, frame.memos.purposes, frame.memos.purposes,
      )
    }

    rank = picked else return :chosen(:no_match)
    if @search(rank, mailbox, edit frame) is some(finding) { return finding }
  }
}

// Moves the fresh messages past a large rule that has been found to have no match.
pub fn Arrivals.pass(edit self, rank: Size, mailbox: ProofOnly<Mailbox>) {
  proved require @keeps_up_with(mailbox)
  proved require rank < @ranked.size and not has_match(@ranked[rank], mailbox.queues)
  claim @keeps_up_with(mailbox) and identical(self, Arrivals { ..old self, fresh: @fresh })

  for edit fresh in @fresh {
    openings = @doors[fresh.ticket.channel.number].openings
    while openings.get(fresh.next)?.rank == rank { fresh.next += 1 }
  }
}

// Moves each fresh message to the next opening that's worth a search, and returns the best rank.
fn Arrivals.advance(edit self, mailbox: Mailbox) -> Size? {
  // These say of a few posts what `Agenda.next` claims of a batch.
  claim none_wrongly_dismissed(old @doors, @doors, mailbox.nonempty)
  claim every fresh in old @fresh { none_passed_over(fresh, old @doors, mailbox, @fresh, result) }
  claim every fresh in @fresh { is_at_ready_opening(fresh, @doors, mailbox.nonempty) }
  claim if result is some(rank) {
    any fresh in @fresh { fresh.rank == rank }
  }

  claim every fresh in @fresh {
    mailbox.is_waiting(fresh.ticket) and result is some(rank) and rank <= fresh.rank
  }

  claim @has_openings_of(old self) and @is_batch == old @is_batch and @idle_at == old @idle_at
  claim if are_watchful(old @doors, mailbox.nonempty) { are_watchful(@doors, mailbox.nonempty) }

  var best: Size? = none
  for at in reverse 0..@fresh.size {
    invariant none_wrongly_dismissed(old @doors, @doors, mailbox.nonempty)
    invariant at <= @fresh.size and every left in 0..at { @fresh[left] == (old @fresh)[left] }
    invariant every done in at..(old @fresh).size {
      none_passed_over((old @fresh)[done], old @doors, mailbox, @fresh[at..], best)
    }

    invariant every done in at..@fresh.size {
      is_at_ready_opening(@fresh[done], @doors, mailbox.nonempty)
    }

    invariant if best is some(rank) {
      any done in at..@fresh.size { @fresh[done].rank == rank }
    }

    invariant every done in at..@fresh.size {
      mailbox.is_waiting(@fresh[done].ticket) and best is some(rank) and rank <= @fresh[done].rank
    }

    invariant have_same_openings(old @doors, @doors)
    invariant if are_watchful(old @doors, mailbox.nonempty) {
      are_watchful(@doors, mailbox.nonempty)
    }

    edit fresh = @fresh[at]
    if mailbox.is_waiting(fresh.ticket) and skip_closed(edit fresh, edit @doors, mailbox) {
      best = min(fresh.rank, best else fresh.rank)
    } else {
      @fresh.swap_remove(at)
    }
  }

  best
}

// Passes the openings that can be ruled out with no search. Returns false if that's all of them.
fn skip_closed(edit fresh: Fresh, edit doors: [Door], mailbox: Mailbox) -> Bool {
  proved require is_in_rank_order(doors)
  claim is_in_rank_order(doors)
  claim fresh.ticket == old fresh.ticket
  claim have_same_openings(old doors, doors)
  claim if are_watchful(old doors, mailbox.nonempty) { are_watchful(doors, mailbox.nonempty) }
  claim if result { is_at_ready_opening(fresh, doors, mailbox.nonempty) }
  claim none_wrongly_dismissed(old doors, doors, mailbox.nonempty)
  claim every at, opening in openings_for(old fresh, old doors) {
    if is_owed(old fresh, at, old doors, mailbox) {
      result and fresh.next <= at and fresh.rank <= opening.rank
    }
  }

  channel = fresh.ticket.channel.number
  fields = mailbox.queues[channel].fields(row_of(fresh.ticket))
  var from = fresh.next
  while doors[channel].awake.first_from(from) is some(at) {
    invariant none_wrongly_dismissed(old doors, doors, mailbox.nonempty)
    invariant have_same_openings(old doors, doors)
    invariant if are_watchful(old doors, mailbox.nonempty) { are_watchful(doors, mailbox.nonempty) }
    invariant every other in 0..from { not is_owed(old fresh, other, old doors, mailbox) }

    from = at + 1
    opening = doors[channel].openings[at]
    if not mailbox.nonempty.has_all(opening.needs) {
      empty = opening.needs.iter().first_where(other => not mailbox.nonempty.has(other))
        else panic("one is empty")
      doors[empty].sleepers.push((channel, u32(at)))
      doors[channel].awake.remove(at)
      continue
    }

    if not opening.admits(fields) { continue }
    closed = opening.gates.find_where(gate => not is_open(gate, fields, mailbox.queues)) else {
      fresh.next = at
      fresh.rank = opening.rank
      return true
    }

    // This gate is the likeliest to stop the next message too.
    if closed > 0 { doors[channel].openings[at].gates.swap(0, closed) }
  }

  false
}

// Tries just the quickest of the slot's conditions.
inline fn Opening.admits(self, fields: [Int]) -> Bool {
  claim result == @may_admit(fields)

  (@sieve else return true).passes_fixed(field => fields[field])
}

inline fn is_open(gate: Lookup, fields: [Int], queues: [Queue]) -> Bool {
  claim result == has_partner(gate, fields, queues)

  key = gate.key(source => known_from(fields, source))
  queues[gate.channel].bucket(gate.index, key) is not none
}

// Offers one rule's slots to the fresh messages that have reached it, and keeps the oldest match.
// Returns none if they have none.
fn Arrivals.search(edit self, rank: Size, mailbox: Mailbox, edit frame: Frame) -> Finding? {
  spec rule = (old @ranked)[rank]
  spec queues = mailbox.queues

  proved require none_better_matches(rank, @ranked, queues) and @can_search(queues, frame)
  proved require offer_all(@fresh, @doors, @ranked, mailbox)
  proved require every fresh in @fresh {
    mailbox.is_waiting(fresh.ticket)
      and rank <= fresh.rank
      and is_at_ready_opening(fresh, @doors, mailbox.nonempty)
  }

  claim identical(self, Arrivals { ..old self, fresh: @fresh, best_rows: @best_rows })
  claim offer_all(@fresh, @doors, @ranked, mailbox) and frame.follows(old frame, queues)
  claim if result is some(finding) { is_right(finding, frame, @ranked, queues) }

  plans = @plans[rank] else return :unsearched(rank)
  @best_rows.clear()
  frame.start_search()
  for at in 0..@fresh.size {
    invariant frame.follows(old frame, queues) and is_kept(@best_rows, rule, queues)
    invariant @fresh.size == old @fresh.size and every place, was in old @fresh {
      if place < at and was.rank == rank {
        has_offered(was, @fresh[place], openings_for(was, @doors), @best_rows, rule, queues)
      } else {
        @fresh[place] == was
      }
    }

    edit fresh = @fresh[at]
    if fresh.rank != rank { continue }
    openings = @doors[fresh.ticket.channel.number].openings
    offer(
      edit fresh,
      openings,
      plans,
      edit @best_rows,
      proof_only(@ranked[rank]),
      mailbox.queues,
      edit frame,
    )

    // Even if a match was found, this message could be in an older one.
    if frame.has_given_up() { return :chosen(:gave_up(rank)) }
  }

  if @best_rows.is_empty() { return none }
  for slot, row in @best_rows { frame.rows[slot] = row }
  proof spare_rows_are_ignored(rule, queues, @best_rows, frame.rows)
  :chosen(:matched(rank))
}

// Offers a message to the openings of the rule that it has reached.
inline fn offer(
  edit fresh: Fresh,
  openings: [Opening],
  plans: [Plan],
  edit best: List<Row>,
  rule: ProofOnly<CompiledRule>,
  queues: [Queue],
  edit frame: Frame,
) {
  proved require frame.is_sound(queues)
    and rule.slots.size <= frame.rows.size
    and is_kept(best, rule, queues)
  proved require are_in_order(openings) and openings.get(fresh.next)?.rank == fresh.rank
  proved require every opening in openings {
    if opening.rank == fresh.rank {
      plans.get(opening.slot) is some(plan)
        and is_plan_from(opening.slot, plan, rule, queues, frame.memos.purposes)
        and is_waiting(plan, 0, queues, row_of(fresh.ticket))
    }
  }

  claim frame.follows(old frame, queues) and is_no_worse(best, old best, rule, queues)
  claim passes_no_match(old fresh, fresh, openings, rule, queues)
  claim frame.has_given_up() or has_offered(old fresh, fresh, openings, best, rule, queues)

  var at = fresh.next
  while openings.get(at) is some(opening) and opening.rank == fresh.rank {
    invariant frame.follows(old frame, queues) and is_no_worse(best, old best, rule, queues)

    plan = plans[opening.slot]
    if frame.find_with(plan, queues, row_of(fresh.ticket)) {
      keep_older(edit best, frame.rows, plan, queues)
    } else if frame.has_given_up() {
      return
    } else if at == fresh.next {
      fresh.next += 1
    }

    at += 1
  }
}

inline fn keep_older(edit best: List<Row>, rows: [Row], plan: Plan, queues: [Queue]) {
  spec rule = plan.outline.rule

  proved require plan.outline.is_whole()
    and is_match(rule, queues, rows)
    and is_kept(best, rule, queues)
  claim is_no_worse(best, old best, rule, queues) and is_no_worse(best, rows, rule, queues)

  if best.is_empty() or is_older(rows, best, plan, queues) {
    proof if best.size > 0 { age_is_transitive(rule, queues, rows, best) }
    best.clear()
    best.extend(rows[..plan.steps.size])
    proof spare_rows_are_ignored(rule, queues, rows, best)
  } else {
    proof age_is_transitive(rule, queues, best, rows)
  }
}

// The first slot in which two matches differ decides.
fn is_older(rows: [Row], others: [Row], plan: Plan, queues: [Queue]) -> Bool {
  spec rule = plan.outline.rule

  proved require others.size == rule.slots.size
  claim if result {
    is_as_old(rule, queues, rows, others)
  } else {
    is_as_old(rule, queues, others, rows)
  }

  for slot, other in others {
    invariant agree_before(slot, rows, others)

    if rows[slot] == other { continue }
    step = plan.steps.first_where(each => each.slot == slot) else panic("the plan fills every slot")
    queue = queues[step.lookup.channel]
    return queue.age_of(rows[slot]) < queue.age_of(other)
  }

  false
}
