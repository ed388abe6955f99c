// Finds one rule's next match after a batch of posts, without searching again where nothing has
// changed.
//
// Call the message in a rule's first slot the *lead*, and the others its *partners*. The oldest
// match is that of the oldest lead which has one, so leads are visited in order of age. A lead that
// had no match can only get one from a partner that arrives later. So each new partner starts a
// *sweep* through the visited leads that share its key. A correction could give any lead a
// match, so then they're all visited again.
//
// What makes this right: every lead that has a match is either unvisited, or ahead of a sweep.

part proofs/matcher

import ./buckets { Row }
import ./mailbox { Mailbox, Ticket, row_of }
import ./matches {
  age_at, are_all_new, channel_of, content_at, has_match, has_new, has_queues, is_match,
  is_oldest_match, old_matches_were_there, oldest_lead_wins, other_matches_were_there, waits_on,
}
import ./memos { Purpose, has_tables }
import ./plans { Plan, Step, order_from, root }
import ./queues { Cursor, Handle, Queue, Serial, only_gained_indexes }
import ./rulebook { CompiledRule }
import ./search { Frame, is_listed, is_provided, is_waiting, looks_in_right_bucket }
import ./semantics { item_at }

// How to get from a new message in one of the partners' slots to the leads that it might suit.
data Waker {
  // Fills the partner's slot, and then the lead's.
  plan: Plan,
  // The steps of the rule's plan that look up the same key for all of those leads.
  common_steps: List<Size>,
}

data Sweep {
  cursor: Cursor,
  waker: Size,
  // The sweep can end once this partner has gone. It's none if the sweep stands for several.
  cause: Handle?,
}

pub type Matcher {
  plan: Plan,
  wakers: List<Waker>,
  unvisited: Cursor,
  // Partners with this serial or a higher one haven't started their sweeps yet.
  new_from: Serial = 1,
  sweeps: Heap<Sweep> = Heap(),
}
  claim @plan.outline.is_whole() and @plan.outline.order.get(0) == 0
  claim @wakers.size == @plan.outline.rule.slots.size - 1
  claim every number, waker in @wakers { waker.is_for(number + 1, @plan) }
  claim @unvisited.index == @plan.steps[0].lookup.index
    and @unvisited.key == @plan.steps[0].lookup.constants
  claim is_heap(@sweeps.items(), is_before)
  claim every method {
    identical(@plan, old @plan) and identical(@wakers, old @wakers)
  }

// The rule can use a table of memos for each of its slots, from `first_table` on.
pub fn Matcher.new(rule: CompiledRule, first_table: Size, edit mailbox: Mailbox) -> Matcher {
  claim identical(result.rule(), rule) and result.is_unused()
  claim result.uses_tables_from(first_table) and result.has_indexes_in(mailbox.queues)
  claim only_gained_indexes(old mailbox.queues, mailbox.queues)
    and mailbox.next_serial == old mailbox.next_serial

  var plan = mailbox.prepare(rule, order_from(0, rule.slots.size))
  plan.add_memos(rule, first_table)
  steps = plan.steps
  var wakers = List<Waker>()
  for slot in 1..rule.slots.size {
    invariant only_gained_indexes(old mailbox.queues, mailbox.queues)
      and plan.has_indexes_in(mailbox.queues)
    invariant wakers.size == slot - 1 and every number, waker in wakers {
      waker.is_for(number + 1, plan) and waker.plan.has_indexes_in(mailbox.queues)
    }

    backward = mailbox.prepare(rule, [slot, 0])
    common_steps = steps[0].children.filter(child => has_one_key(steps[child], backward.steps[1]))
    wakers.push(Waker { plan: backward, common_steps })
  }

  unvisited = Cursor { index: steps[0].lookup.index, key: steps[0].lookup.constants }
  Matcher { plan, wakers, unvisited }
}

// Counts the messages before this serial as searched, since there's no match among them.
pub fn Matcher.skip_to(edit self, serial: Serial) {
  claim every mailbox: Mailbox {
    if (old self).keeps_up_with(mailbox)
        and 0 < serial <= mailbox.next_serial
        and are_all_new(serial, @rule(), mailbox.queues) {
      @keeps_up_with(mailbox)
    }
  }

  if serial <= @new_from { return }
  @new_from = serial
  @sweeps.clear()
  @unvisited.from = serial
}

// For a waiting message that has new fields. Every match before that had a message from `idle_at`
// on. That no longer holds, so a rule that doesn't wait on its channel has to make use of it now.
pub fn Matcher.note_correction(
  edit self,
  ticket: Ticket,
  idle_at: Serial,
  before: ProofOnly<Mailbox>,
  after: ProofOnly<Mailbox>,
) {
  proved require @keeps_up_with(before) and after.has_only_corrected(ticket, before)
  proved require 0 < idle_at <= before.next_serial and are_all_new(idle_at, @rule(), before.queues)
  claim @keeps_up_with(after) and @has_plans_of(old self)

  if @plan.steps.any(step => step.lookup.channel == ticket.channel.number) {
    @start_over()
  } else {
    @skip_to(idle_at)
    proof @ignores_correction(ticket, before, after)
  }
}

// Forgets which leads have been visited.
inline fn Matcher.start_over(edit self) {
  @sweeps.clear()
  @unvisited.from = 1
}

// Puts the rule's oldest match in the frame, or returns false if it has none or the search gives
// up. It stays at that lead, so the next search tries it again if it's still waiting.
pub fn Matcher.find(edit self, mailbox: Mailbox, edit frame: Frame) -> Bool {
  proved require @keeps_up_with(mailbox) and @can_search(mailbox.queues, frame)
  claim @keeps_up_with(mailbox) and frame.follows(old frame, mailbox.queues)
  claim if result {
    is_oldest_match(@rule(), mailbox.queues, frame.rows)
  } else {
    frame.has_given_up() or not has_match(@rule(), mailbox.queues)
  }

  @start_sweeps(mailbox, edit frame)
  @new_from = mailbox.next_serial
  frame.start_search()

  // Sweeps only cover visited leads, which are older than the rest.
  while @next_sweep(mailbox) is some(sweep) {
    // Every lead that has a match is unvisited, or ahead of a sweep.
    invariant @has_good_cursors(mailbox) and @misses_nothing(mailbox.queues, none)

    if @resume(sweep, mailbox, edit frame) { return true }
    if frame.has_given_up() { return false }
  }

  @visit_the_rest(mailbox, edit frame)
}

inline fn Matcher.visit_the_rest(edit self, mailbox: Mailbox, edit frame: Frame) -> Bool {
  proved require @has_good_cursors(mailbox) and @misses_nothing(mailbox.queues, none)
  proved require @can_search(mailbox.queues, frame) and @sweeps.size == 0
  claim @has_good_cursors(mailbox) and @misses_nothing(mailbox.queues, none)
  claim frame.follows(old frame, mailbox.queues) and @new_from == old @new_from
  claim if result {
    is_oldest_match(@rule(), mailbox.queues, frame.rows)
  } else {
    frame.has_given_up() or not has_match(@rule(), mailbox.queues)
  }

  leads = mailbox.queues[@plan.steps[0].lookup.channel]
  proof starts_in_right_bucket(@plan, mailbox.queues)
  var next = leads.seek(edit @unvisited)
  while next is some(row) {
    invariant is_at(@unvisited, next, leads) and @unvisited.from <= mailbox.next_serial
    invariant @misses_nothing(mailbox.queues, none) and frame.follows(old frame, mailbox.queues)

    if @visit(row, mailbox, edit frame) {
      proof oldest_lead_wins(@rule(), mailbox.queues, frame.rows)
      return true
    }

    if frame.has_given_up() { return false }
    next = leads.pass(edit @unvisited, row)
  }

  false
}

// Puts a lead's oldest match in the frame, or returns false if it has none.
fn Matcher.visit(self, row: Row, mailbox: Mailbox, edit frame: Frame) -> Bool {
  frame.find_with(@plan, mailbox.queues, row)
}

fn Matcher.start_sweeps(edit self, mailbox: Mailbox, edit frame: Frame) {
  proved require @keeps_up_with(mailbox) and @can_search(mailbox.queues, frame)
  claim @has_good_cursors(mailbox) and @misses_nothing(mailbox.queues, none)
  claim frame.follows(old frame, mailbox.queues)

  proof starts_in_right_bucket(@plan, mailbox.queues)
  leads = mailbox.queues[@plan.steps[0].lookup.channel]
  oldest_lead = (leads.bucket(@unvisited.index, @unvisited.key) else return).oldest
  if leads.serial(oldest_lead) >= @unvisited.from { return }

  for number in 0..@wakers.size {
    // After so large a batch, it's cheaper to visit every lead again.
    if not @wake(number, leads.size(), mailbox, edit frame) {
      @start_over()
      return
    }
  }
}

// Starts the sweeps of one slot's new partners. Gives up if that makes more than `limit` in all.
inline fn Matcher.wake(
  edit self,
  number: Size,
  limit: Size,
  mailbox: Mailbox,
  edit frame: Frame,
) -> Bool {
  spec queues = mailbox.queues

  proved require @has_good_cursors(mailbox) and @misses_only_new(number + 1, queues)
  proved require @can_search(queues, frame) and number < @wakers.size
  claim if result {
    @has_good_cursors(mailbox) and @misses_only_new(number + 2, queues)
  }

  claim frame.follows(old frame, queues)

  lookup = @wakers[number].plan.steps[0].lookup
  partners = mailbox.queues[lookup.channel]
  proof starts_in_right_bucket(@wakers[number].plan, queues)
  var next = partners.bucket(lookup.index, lookup.constants)?.newest
  while next is some(row) and partners.serial(row) >= @new_from {
    invariant @has_good_cursors(mailbox) and frame.follows(old frame, queues)
    invariant if next is some(ahead) { partners.lists(lookup.index, lookup.constants, ahead) }
    invariant every rows: List<Row> {
      if is_match(@rule(), queues, rows) and not @reaches(rows, queues) {
        has_new(@new_from, number + 2, @rule(), queues, rows)
          or (next is some(ahead)
            and @new_from <= age_at(@rule(), queues, rows, number + 1) <= partners.age(ahead))
      }
    }

    next = partners.older(lookup.index, row)
    @add_sweep(@sweep_for(number, row, mailbox, edit frame) else continue)
    if @sweeps.size > limit { return false }
  }

  true
}

// Returns none if the partner could suit no lead that's been visited.
inline fn Matcher.sweep_for(
  self,
  number: Size,
  row: Row,
  mailbox: Mailbox,
  edit frame: Frame,
) -> Sweep? {
  spec queues = mailbox.queues

  proved require @can_search(queues, frame) and number < @wakers.size
  proved require is_waiting(@wakers[number].plan, 0, queues, row)
  claim frame.follows(old frame, queues) and if result is some(sweep) { @is_good(sweep, mailbox) }
  claim every rows: List<Row> {
    if is_match(@rule(), queues, rows) and rows.get(number + 1) == row {
      age_at(@rule(), queues, rows, 0) >= @unvisited.from or leads_to(result, rows, @rule(), queues)
    }
  }

  plan = @wakers[number].plan
  suits = frame.try_first(plan.steps[0], mailbox.queues, row)
  proof frame.tests_first(plan, queues)
  if not suits { return none }

  lookup = plan.steps[1].lookup
  leads = mailbox.queues[lookup.channel]
  var cursor = Cursor { index: lookup.index, key: frame.key_for(lookup) }
  prove every rows: List<Row> {
    if is_match(@rule(), queues, rows) and rows.get(number + 1) == row {
      leads.lists(cursor.index, cursor.key, rows[0])
    }
  } by {
    looks_in_right_bucket(plan, 1, queues, frame.values, rows)
  }

  cursor.from = leads.serial(try leads.seek(edit cursor))
  if cursor.from >= @unvisited.from { return none }
  Sweep { cursor, waker: number, cause: mailbox.queues[plan.steps[0].lookup.channel].handle(row) }
}

inline fn Matcher.add_sweep(edit self, take sweep: Sweep) {
  claim @unvisited == old @unvisited and @new_from == old @new_from
  claim every other in @sweeps.items() { other == sweep or (old @sweeps).items().has(other) }
  claim @sweeps.items().has(sweep)
    and every other in (old @sweeps).items() { @sweeps.items().has(other) }

  @sweeps.push(sweep, is_before)
}

inline fn Matcher.drop_first_sweep(edit self) {
  claim @unvisited == old @unvisited and @new_from == old @new_from
  claim every other in @sweeps.items() { (old @sweeps).items().has(other) }
  claim every other in (old @sweeps).items() {
    other == (old @sweeps).items()[0] or @sweeps.items().has(other)
  }

  @sweeps.pop(is_before)
}

// Takes out the sweep that's at the oldest lead, merged with any others that are at the same place.
fn Matcher.next_sweep(edit self, mailbox: Mailbox) -> Sweep? {
  proved require @has_good_cursors(mailbox) and @misses_nothing(mailbox.queues, none)
  claim @has_good_cursors(mailbox) and @misses_nothing(mailbox.queues, result)
  claim if result is some(sweep) { @is_good(sweep, mailbox) } else { @sweeps.size == 0 }
  claim @new_from == old @new_from

  var chosen: Sweep? = none
  while @sweeps.peek() is some(top) {
    invariant @has_good_cursors(mailbox) and @misses_nothing(mailbox.queues, chosen)
    invariant @new_from == old @new_from and if chosen is some(sweep) { @is_good(sweep, mailbox) }

    if chosen is some(sweep) and not is_same_place(sweep.cursor, top.cursor) { break }
    has_cause = if top.cause is some(cause) {
      mailbox.queues[@wakers[top.waker].plan.steps[0].lookup.channel].has(cause)
    } else {
      true
    }

    if has_cause {
      chosen = if chosen is none { top } else { Sweep { ..top, cause: none } }
    }

    @drop_first_sweep()
  }

  chosen
}

// Visits a sweep's leads until one has a match, the search gives up or another sweep is at an older
// one. In each case, the sweep goes back in the heap.
fn Matcher.resume(edit self, take sweep: Sweep, mailbox: Mailbox, edit frame: Frame) -> Bool {
  proved require @has_good_cursors(mailbox) and @misses_nothing(mailbox.queues, sweep)
  proved require @is_good(sweep, mailbox) and @can_search(mailbox.queues, frame)
  claim @has_good_cursors(mailbox) and @misses_nothing(mailbox.queues, none)
  claim frame.follows(old frame, mailbox.queues) and @new_from == old @new_from
  claim if result { is_oldest_match(@rule(), mailbox.queues, frame.rows) }

  leads = mailbox.queues[@plan.steps[0].lookup.channel]
  var next = leads.seek(edit sweep.cursor), is_first = true
  while next is some(row) and leads.serial(row) < @unvisited.from {
    invariant identical(self, old self) and frame.follows(old frame, mailbox.queues)
    invariant @is_good(sweep, mailbox) and is_at(sweep.cursor, next, leads)
    invariant @misses_nothing(mailbox.queues, sweep)

    sweep.cursor.from = leads.serial(row)
    prove @is_good(sweep, mailbox) and @misses_nothing(mailbox.queues, sweep)
    is_overtaken = @sweeps.peek() is some(other) and other.cursor.from < sweep.cursor.from
    is_found = not is_overtaken and @visit(row, mailbox, edit frame)
    if is_overtaken or is_found or frame.has_given_up() {
      proof if is_found {
        heap_root_is_minimum(@sweeps.items(), is_before)
        oldest_lead_wins(@rule(), mailbox.queues, frame.rows)
      }

      @add_sweep(sweep)
      return is_found
    }

    if is_first and @is_hopeless(sweep, mailbox, frame) { break }
    is_first = false
    next = leads.pass(edit sweep.cursor, row)
  }

  false
}

// Whether all of a sweep's leads need a key that no partner has. One of them has to be in the
// frame.
fn Matcher.is_hopeless(self, sweep: Sweep, mailbox: Mailbox, frame: Frame) -> Bool {
  proved require @is_good(sweep, mailbox) and @can_search(mailbox.queues, frame)
  proved require @has_lead_of(sweep, mailbox.queues, frame)
  claim every rows: List<Row> {
    if result and is_match(@rule(), mailbox.queues, rows) {
      not leads_to(sweep, rows, @rule(), mailbox.queues)
    }
  } by {
    @shares_keys(sweep, rows, mailbox, frame)
  }

  @wakers[sweep.waker].common_steps.any(
    at => not frame.has_bucket(@plan.steps[at].lookup, mailbox.queues)
  )
}

// A sweep's `from` is always the serial of a lead that was in its bucket, and a lead is in one
// bucket of each index. So sweeps that are at the same place come out together.
fn is_before(a: Sweep, b: Sweep) -> Bool {
  (a.cursor.from, a.cursor.index) < (b.cursor.from, b.cursor.index)
}

fn is_same_place(a: Cursor, b: Cursor) -> Bool {
  a.from == b.from and a.index == b.index and a.key == b.key
}

// Whether a step's key reads none of the lead's fields but those that `lead` looks it up by.
fn has_one_key(step: Step, lead: Step) -> Bool {
  step.lookup.sources.all(source => source < root or lead.key_fields.has(source - root))
}
