// Finds the next match when only a few messages have come since the machine was last idle.
//
// Any match then includes one of those *fresh* messages. So each is offered to the slots that wait
// on its channel, best rule first, and the search starts from it. A slot that turns it down is
// never asked again, since only a newer message could change the answer, and that one will be
// offered too.
//
// The messages of a large batch would all find the same few partners, again and again. So a batch
// is left to the matchers, until the machine is next idle.

import bitset { BitSet }
import ./buckets { Row }
import ./mailbox { Mailbox, Ticket, row_of }
import ./plans { Lookup, Plan, Step, known_from, max_planned_slots, order_from }
import ./queues { Queue, Serial }
import ./rulebook { CompiledRule }
import ./search { Frame }

const max_fresh = 8

// One slot of one rule.
pub data Opening {
  rank: Size,
  slot: Size,
  // The channels that the rule waits on.
  needs: BitSet,
  // For each other slot, a bucket that its message has to be in, given just this slot's.
  gates: List<Lookup> = [],
  // Fills this slot, and then the others in order. It's empty if the rule is too large.
  plan: Plan,
}

// The openings on one channel, by rank and then by slot.
data Door {
  openings: List<Opening> = [],
  // An opening sleeps once it's found to need an empty channel, until a message arrives there.
  awake: BitSet = BitSet.new(),
  // The openings that this channel wakes, as a channel and a position.
  sleepers: List<(u32, u32)> = [],
  has_large_rule: Bool = false,
}

// The openings before `next` have turned the message down. `rank` is that of the one at `next`.
data Fresh { ticket: Ticket, next: Size = 0, rank: Size = 0 }

pub type Arrivals {
  doors: List<Door>,
  fresh: List<Fresh> = [],
  pub readonly is_batch: Bool = false,
  // Every match includes a message with this serial or a higher one.
  pub readonly idle_at: Serial = 1,
  best_rows: List<Row> = [],
}
  claim is_in_rank_order(@doors)

pub fn Arrivals.new(channel_count: Size) -> Arrivals {
  Arrivals { doors: List.filled(channel_count, Door {}) }
}

// Rules have to be added in order of rank. Its memos are in the tables from `first_table` on.
pub fn Arrivals.add_rule(
  edit self,
  rank: Size,
  rule: CompiledRule,
  first_table: Size,
  edit mailbox: Mailbox,
) {
  proved require @has_only_ranks_below(rank)
  claim @has_only_ranks_below(rank + 1)

  needs = BitSet.of(rule.slots.map(layout => Int(layout.channel.number)))
  for slot, layout in rule.slots {
    edit door = @doors[layout.channel.number]
    var opening = Opening { rank, slot, needs, plan: mailbox.prepare(rule, []) }
    if rule.slots.size <= max_planned_slots {
      order = order_from(slot, rule.slots.size)
      opening.plan = mailbox.prepare(rule, order)
      opening.plan.add_memos(rule, first_table)
      for other in order[1..] {
        gate = mailbox.prepare(rule, [slot, other]).steps[1]
        if not gate.key_fields.is_empty() { opening.gates.push(gate.lookup) }
      }
    } else {
      door.has_large_rule = true
    }

    door.awake.add(door.openings.size)
    door.openings.push(opening)
  }
}

pub fn Arrivals.note(edit self, ticket: Ticket) {
  while @doors[ticket.channel.number].sleepers.pop() is some((channel, at)) {
    @doors[channel].awake.add(at)
  }

  if @fresh.size == max_fresh or @doors[ticket.channel.number].has_large_rule { @is_batch = true }
  if not @is_batch { @fresh.push(Fresh { ticket }) }
}

// For when no rule has a match.
pub fn Arrivals.settle(edit self, next_serial: Serial) {
  @fresh.clear()
  @is_batch = false
  @idle_at = next_serial
}

// Returns the rank of the best rule that has a match, and puts its oldest in the frame.
pub fn Arrivals.find(edit self, mailbox: Mailbox, edit frame: Frame) -> Size? {
  require not @is_batch
  claim none_wrongly_dismissed(old @doors, @doors, mailbox.nonempty)

  loop {
    rank = try @advance(mailbox)
    if @search(rank, mailbox, edit frame) { return rank }
  }
}

// Moves each fresh message to the next opening that's worth a search, and returns the best rank.
fn Arrivals.advance(edit self, mailbox: Mailbox) -> Size? {
  // These say of a few posts what `Agenda.next` claims of a batch.
  claim none_wrongly_dismissed(old @doors, @doors, mailbox.nonempty)
  claim every fresh in old @fresh { none_passed_over(fresh, old @doors, mailbox, @fresh, result) }
  claim every fresh in @fresh { is_at_ready_opening(fresh, @doors, mailbox.nonempty) }
  claim if result is some(rank) {
    any fresh in @fresh { fresh.rank == rank }
  }

  var best: Size? = none
  for at in reverse 0..@fresh.size {
    invariant none_wrongly_dismissed(old @doors, @doors, mailbox.nonempty)
    invariant at <= @fresh.size and every left in 0..at { @fresh[left] == (old @fresh)[left] }
    invariant every done in at..(old @fresh).size {
      none_passed_over((old @fresh)[done], old @doors, mailbox, @fresh[at..], best)
    }

    invariant every done in at..@fresh.size {
      is_at_ready_opening(@fresh[done], @doors, mailbox.nonempty)
    }

    invariant if best is some(rank) {
      any done in at..@fresh.size { @fresh[done].rank == rank }
    }

    edit fresh = @fresh[at]
    if mailbox.has(fresh.ticket) and skip_closed(edit fresh, edit @doors, mailbox) {
      best = min(fresh.rank, best else fresh.rank)
    } else {
      @fresh.swap_remove(at)
    }
  }

  best
}

// Passes the openings that can be ruled out with no search. Returns false if that's all of them.
fn skip_closed(edit fresh: Fresh, edit doors: [Door], mailbox: Mailbox) -> Bool {
  proved require is_in_rank_order(doors)
  claim is_in_rank_order(doors)
  claim fresh.ticket == old fresh.ticket
  claim if result { is_at_ready_opening(fresh, doors, mailbox.nonempty) }
  claim none_wrongly_dismissed(old doors, doors, mailbox.nonempty)
  claim every at, opening in openings_for(old fresh, old doors) {
    if is_owed(old fresh, at, old doors, mailbox) {
      result and fresh.next <= at and fresh.rank <= opening.rank
    }
  }

  channel = fresh.ticket.channel.number
  fields = mailbox.queues[channel].fields(row_of(fresh.ticket))
  var from = fresh.next
  while doors[channel].awake.first_from(from) is some(at) {
    invariant none_wrongly_dismissed(old doors, doors, mailbox.nonempty)
    invariant every other in 0..from { not is_owed(old fresh, other, old doors, mailbox) }

    from = at + 1
    opening = doors[channel].openings[at]
    if not mailbox.nonempty.has_all(opening.needs) {
      empty = opening.needs.iter().first_where(other => not mailbox.nonempty.has(other))
        else panic("one is empty")
      doors[empty].sleepers.push((channel, u32(at)))
      doors[channel].awake.remove(at)
      continue
    }

    if not opening.admits(fields) { continue }
    closed = opening.gates.find_where(gate => not is_open(gate, fields, mailbox.queues)) else {
      fresh.next = at
      fresh.rank = opening.rank
      return true
    }

    // This gate is the likeliest to stop the next message too.
    if closed > 0 { doors[channel].openings[at].gates.swap(0, closed) }
  }

  false
}

// Tries just the quickest of the slot's conditions.
inline fn Opening.admits(self, fields: [Int]) -> Bool {
  (@plan.steps[0].sieve else return true).passes_fixed(field => fields[field])
}

inline fn is_open(gate: Lookup, fields: [Int], queues: [Queue]) -> Bool {
  key = gate.key(source => known_from(fields, source))
  queues[gate.channel].bucket(gate.index, key) is not none
}

// Offers one rule's slots to the fresh messages that have reached it, and keeps the oldest match.
fn Arrivals.search(edit self, rank: Size, mailbox: Mailbox, edit frame: Frame) -> Bool {
  @best_rows.clear()
  for edit fresh in @fresh {
    if fresh.rank != rank { continue }
    openings = @doors[fresh.ticket.channel.number].openings
    var at = fresh.next
    while openings.get(at) is some(opening) and opening.rank == rank {
      steps = opening.plan.steps
      if frame.try_first(steps[0], mailbox.queues, row_of(fresh.ticket))
          and frame.fill_children(opening.plan, 0, mailbox.queues) {
        if @best_rows.is_empty() or is_older(frame.rows, @best_rows, steps, mailbox) {
          @best_rows.clear()
          @best_rows.extend(frame.rows[..steps.size])
        }
      } else if at == fresh.next {
        fresh.next += 1
      }

      at += 1
    }
  }

  for slot, row in @best_rows { frame.rows[slot] = row }
  not @best_rows.is_empty()
}

// The first slot in which two matches differ decides.
fn is_older(rows: [Row], others: [Row], steps: [Step], mailbox: Mailbox) -> Bool {
  for slot, other in others {
    if rows[slot] == other { continue }
    step = steps.first_where(each => each.slot == slot) else panic("the plan fills every slot")
    queue = mailbox.queues[step.lookup.channel]
    return queue.serial(rows[slot]) < queue.serial(other)
  }

  false
}

// The claims above are written in terms of these definitions.

spec fn is_in_rank_order(doors: [Door]) -> Bool {
  every door in doors {
    every at, opening in door.openings {
      every earlier in 0..at { door.openings[earlier].rank <= opening.rank }
    }
  }
}

pub spec fn Arrivals.has_only_ranks_below(self, limit: Int) -> Bool {
  every door in @doors {
    every opening in door.openings { opening.rank < limit }
  }
}

// The openings keep their places, and none whose channels are all marked nonempty goes to sleep.
spec fn none_wrongly_dismissed(before: [Door], after: [Door], nonempty: BitSet) -> Bool {
  after.size == before.size and every channel, door in before {
    after[channel].openings.size == door.openings.size and every at, opening in door.openings {
      asks_no_more(opening, after[channel].openings[at])
        and if nonempty.has_all(opening.needs) {
          after[channel].awake.has(at) == door.awake.has(at)
        }
    }
  }
}

// An opening's gates may be put in another order.
spec fn asks_no_more(before: Opening, after: Opening) -> Bool {
  identical(after, Opening { ..before, gates: after.gates })
    and every gate in after.gates { before.gates.has(gate) }
}

spec fn openings_for(fresh: Fresh, doors: [Door]) -> [Opening] {
  door = doors.get(fresh.ticket.channel.number) else return []
  door.openings
}

// Whether an opening is still to be tried for a message, and has all its channels marked nonempty.
spec fn is_ready(fresh: Fresh, at: Int, doors: [Door], nonempty: BitSet) -> Bool {
  door = doors.get(fresh.ticket.channel.number) else return false
  opening = door.openings.get(at) else return false
  at >= fresh.next and door.awake.has(at) and nonempty.has_all(opening.needs)
}

spec fn is_at_ready_opening(fresh: Fresh, doors: [Door], nonempty: BitSet) -> Bool {
  is_ready(fresh, fresh.next, doors, nonempty)
    and openings_for(fresh, doors)[fresh.next].rank == fresh.rank
}

// A ready opening is owed a search, unless the message has gone or a quick test turns it down.
spec fn is_owed(fresh: Fresh, at: Int, doors: [Door], mailbox: Mailbox) -> Bool {
  opening = openings_for(fresh, doors).get(at) else return false
  fields = mailbox.fields(fresh.ticket) else return false
  is_ready(fresh, at, doors, mailbox.nonempty)
    and (if opening.admits(fields) returns is_admitted { is_admitted })
    and every gate in opening.gates {
      if is_open(gate, fields, mailbox.queues) returns is_passed { is_passed }
    }
}

// Each opening that's owed a search is still ahead of the message in `kept`, and doesn't outrank
// the rule that was picked.
spec fn none_passed_over(
  fresh: Fresh,
  doors: [Door],
  mailbox: Mailbox,
  kept: [Fresh],
  picked: Size?,
) -> Bool {
  every at, opening in openings_for(fresh, doors) {
    if is_owed(fresh, at, doors, mailbox) {
      picked is some(rank)
        and rank <= opening.rank
        and any other in kept { other.ticket == fresh.ticket and other.next <= at }
    }
  }
}
