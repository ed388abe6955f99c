// Finds one rule's next match after a batch of posts, without searching again where nothing has
// changed.
//
// Call the message in a rule's first slot the *lead*, and the others its *partners*. The oldest
// match is that of the oldest lead which has one, so leads are visited in order of age. A lead that
// had no match can only get one from a partner that arrives later. So each new partner starts a
// *sweep* through the visited leads that share its key. A corrected partner counts as a new one,
// and a corrected lead starts a sweep that visits just itself.
//
// What makes this right: every lead that has a match is either unvisited, or ahead of a sweep.

part proofs/matcher

import ./buckets { Row }
import ./mailbox { Checkpoint, Mailbox, Ticket, row_of }
import ./matches {
  age_at, are_all_recent, channel_of, content_at, has_match, has_match_with,
  has_newcomer_or_correction, has_queues, is_match, is_oldest_match, is_oldest_with,
  old_matches_were_there, oldest_lead_wins, other_matches_were_there, revision_at,
}
import ./memos { Purpose, has_tables }
import ./plans { Plan, Step, order_from, root }
import ./queues { Age, Cursor, Handle, Queue, only_gained_indexes, unrevised }
import ./rulebook { CompiledRule }
import ./search { Frame, is_listed, is_provided, is_waiting, looks_in_right_bucket }
import ./semantics { item_at }

// How to get from a new message in one of the partners' slots to the leads that it might suit.
data Waker {
  // Fills the partner's slot, and then the lead's.
  plan: Plan,
  // The steps of the rule's plan that look up the same key for all of those leads.
  common_steps: List<Size>,
}

// The visited leads that a sweep is for.
type Scope =
  // One that has been corrected.
  | lead(Handle)
  // All those in the cursor's bucket. This is the number of the first waker that looks in its
  // index.
  | bucket(Size)

data Partner { channel: u32, message: Handle }

data Sweep {
  cursor: Cursor,
  scope: Scope,
  // If just one partner started the sweep, it only has to find the matches that include this.
  partner: Partner? = none,
}

pub type Matcher {
  plan: Plan,
  // One for each slot after the first.
  wakers: List<Waker>,
  unvisited: Cursor,
  // Messages that have come or been corrected since then haven't started their sweeps yet.
  seen: Checkpoint = Checkpoint {},
  sweeps: Heap<Sweep> = Heap(),
}
  claim @plan.outline.is_whole() and @plan.outline.order.get(0) == 0
  claim @wakers.size == @plan.outline.rule.slots.size - 1
  claim every number, waker in @wakers { waker.is_for(number + 1, @plan) }
  claim @unvisited.index == @plan.steps[0].lookup.index
    and @unvisited.key == @plan.steps[0].lookup.constants
  claim is_heap(@sweeps.items(), is_before)
  claim every method {
    identical(@plan, old @plan) and identical(@wakers, old @wakers)
  }

// The rule can use a table of memos for each of its slots, from `first_table` on.
pub fn Matcher.new(rule: CompiledRule, first_table: Size, edit mailbox: Mailbox) -> Matcher {
  claim identical(result.rule(), rule) and result.is_unused()
  claim result.uses_tables_from(first_table) and result.has_indexes_in(mailbox.queues)
  claim only_gained_indexes(old mailbox.queues, mailbox.queues)
    and mailbox.next_stamp == old mailbox.next_stamp

  var plan = mailbox.prepare(rule, order_from(0, rule.slots.size))
  plan.add_memos(rule, first_table)
  steps = plan.steps
  var wakers = List<Waker>()
  for slot in 1..rule.slots.size {
    invariant only_gained_indexes(old mailbox.queues, mailbox.queues)
      and plan.has_indexes_in(mailbox.queues)
    invariant wakers.size == slot - 1 and every number, waker in wakers {
      waker.is_for(number + 1, plan) and waker.plan.has_indexes_in(mailbox.queues)
    }

    backward = mailbox.prepare(rule, [slot, 0])
    common_steps = steps[0].children.filter(child => has_one_key(steps[child], backward.steps[1]))
    wakers.push(Waker { plan: backward, common_steps })
  }

  unvisited = Cursor { index: steps[0].lookup.index, key: steps[0].lookup.constants }
  Matcher { plan, wakers, unvisited }
}

// Counts the messages as searched up to a point when the machine was idle.
pub fn Matcher.skip_to(edit self, idle_at: Checkpoint) {
  claim every mailbox: Mailbox {
    if (old self).keeps_up_with(mailbox)
        and mailbox.has_reached(idle_at)
        and are_all_recent(idle_at, @rule(), mailbox.queues) {
      @keeps_up_with(mailbox)
    }
  }

  if idle_at.next_age <= @seen.next_age and idle_at.latest_revision <= @seen.latest_revision {
    return
  }

  @seen = idle_at
  @sweeps.clear()
  @unvisited.from = idle_at.next_age
}

// Forgets which leads have been visited.
inline fn Matcher.start_over(edit self) {
  @sweeps.clear()
  @unvisited.from = 1
}

// Puts the rule's oldest match in the frame, or returns false if it has none or the search gives
// up. It stays at that lead, so the next search tries it again if it's still waiting.
pub fn Matcher.find(edit self, mailbox: Mailbox, edit frame: Frame) -> Bool {
  proved require @keeps_up_with(mailbox) and @can_search(mailbox.queues, frame)
  claim @keeps_up_with(mailbox) and frame.follows(old frame, mailbox.queues)
  claim if result {
    is_oldest_match(@rule(), mailbox.queues, frame.rows)
  } else {
    frame.has_given_up() or not has_match(@rule(), mailbox.queues)
  }

  if not @start_sweeps(mailbox, edit frame) { @start_over() }
  @seen = mailbox.checkpoint()
  frame.start_search()

  // Sweeps only cover visited leads, which are older than the rest.
  var turned_down: Row? = none
  while @next_sweep(mailbox) is some(sweep) {
    // Every lead that has a match is unvisited, or ahead of a sweep.
    invariant @has_good_cursors(mailbox) and @misses_nothing(mailbox.queues, none)

    if @resume(sweep, edit turned_down, mailbox, edit frame) { return true }
    if frame.has_given_up() { return false }
  }

  @visit_the_rest(mailbox, edit frame)
}

inline fn Matcher.visit_the_rest(edit self, mailbox: Mailbox, edit frame: Frame) -> Bool {
  proved require @has_good_cursors(mailbox) and @misses_nothing(mailbox.queues, none)
  proved require @can_search(mailbox.queues, frame) and @sweeps.size == 0
  claim @has_good_cursors(mailbox) and @misses_nothing(mailbox.queues, none)
  claim frame.follows(old frame, mailbox.queues) and @seen == old @seen
  claim if result {
    is_oldest_match(@rule(), mailbox.queues, frame.rows)
  } else {
    frame.has_given_up() or not has_match(@rule(), mailbox.queues)
  }

  channel = @plan.steps[0].lookup.channel
  leads = mailbox.queues[channel]
  proof starts_in_right_bucket(@plan, mailbox.queues)
  var next = leads.seek(edit @unvisited, edit frame.signposts[channel])
  while next is some(row) {
    invariant is_at(@unvisited, next, leads) and @unvisited.from <= mailbox.next_stamp
    invariant @misses_nothing(mailbox.queues, none) and frame.follows(old frame, mailbox.queues)

    if @visit(row, mailbox, edit frame) {
      proof oldest_lead_wins(@rule(), mailbox.queues, frame.rows)
      return true
    }

    if frame.has_given_up() { return false }
    next = leads.pass(edit @unvisited, row)
  }

  false
}

// Puts a lead's oldest match in the frame, or returns false if it has none.
fn Matcher.visit(self, row: Row, mailbox: Mailbox, edit frame: Frame) -> Bool {
  frame.find_with(@plan, mailbox.queues, row)
}

// Starts the sweeps of the messages that have come or been corrected since it last looked. Returns
// false if there are so many that it's cheaper to visit every lead again.
fn Matcher.start_sweeps(edit self, mailbox: Mailbox, edit frame: Frame) -> Bool {
  proved require @keeps_up_with(mailbox) and @can_search(mailbox.queues, frame)
  claim @has_good_cursors(mailbox) and if result { @misses_nothing(mailbox.queues, none) }
  claim frame.follows(old frame, mailbox.queues)

  proof starts_in_right_bucket(@plan, mailbox.queues)
  leads = mailbox.queues[@plan.steps[0].lookup.channel]
  oldest_lead = (leads.bucket(@unvisited.index, @unvisited.key) else return true).oldest
  if leads.age_of(oldest_lead) >= @unvisited.from { return true }

  limit = @sweeps.size + leads.size()
  for number in 0..@wakers.size {
    invariant @has_only_added_sweeps(old self, mailbox) and frame.follows(old frame, mailbox.queues)
    invariant @reaches_new(number + 1, mailbox.queues)

    if not @wake(number, limit, mailbox, edit frame) { return false }
  }

  // Corrections have no such limit, or many on one key could hold up all the others.
  @wake_corrected(mailbox, edit frame)
  proof @reaches_all(old self, mailbox)

  // A message needs at most one for each slot. More pile up if run after run stops short of them.
  @sweeps.size <= 2 * @plan.steps.sum(step => mailbox.queues[step.lookup.channel].size())
}

// Starts the sweeps of one waker's new partners. Gives up if that makes more than `limit` in all.
inline fn Matcher.wake(
  edit self,
  number: Size,
  limit: Size,
  mailbox: Mailbox,
  edit frame: Frame,
) -> Bool {
  spec queues = mailbox.queues
  spec slot = number + 1

  proved require @has_good_cursors(mailbox) and @can_search(queues, frame)
  proved require number < @wakers.size
  claim @has_only_added_sweeps(old self, mailbox) and frame.follows(old frame, queues)
  claim every rows: List<Row> {
    if result
        and is_match(@rule(), queues, rows)
        and age_at(@rule(), queues, rows, slot) >= @seen.next_age {
      @reaches(rows, queues)
    }
  }

  lookup = @wakers[number].plan.steps[0].lookup
  partners = mailbox.queues[lookup.channel]
  proof starts_in_right_bucket(@wakers[number].plan, queues)
  var next = partners.bucket(lookup.index, lookup.constants)?.newest
  while next is some(row) and partners.age_of(row) >= @seen.next_age {
    invariant @has_only_added_sweeps(old self, mailbox) and frame.follows(old frame, queues)
    invariant if next is some(ahead) { partners.lists(lookup.index, lookup.constants, ahead) }
    invariant every rows: List<Row> {
      if is_match(@rule(), queues, rows) and age_at(@rule(), queues, rows, slot) >= @seen.next_age {
        @reaches(rows, queues)
          or (next is some(ahead) and age_at(@rule(), queues, rows, slot) <= partners.age(ahead))
      }
    }

    next = partners.older(lookup.index, row)
    @add_sweep(@sweep_for(number, row, mailbox, edit frame) else continue)
    if @sweeps.size > limit { return false }
  }

  true
}

// Starts the sweeps of the older partners and the visited leads that have been corrected.
inline fn Matcher.wake_corrected(edit self, mailbox: Mailbox, edit frame: Frame) {
  spec queues = mailbox.queues

  proved require @has_good_cursors(mailbox) and @can_search(queues, frame)
  proved require mailbox.has_reached(@seen)
  claim @has_only_added_sweeps(old self, mailbox) and frame.follows(old frame, queues)
  claim @reaches_corrected(@wakers.size + 1, queues)
  claim every rows: List<Row> {
    if @has_corrected(0, @unvisited.from, rows, queues) { @reaches(rows, queues) }
  }

  if mailbox.latest_revision == @seen.latest_revision { return }
  for number in 0..@wakers.size {
    partners = @corrected(@wakers[number].plan, @seen.next_age, mailbox.queues)
    for done, row in partners {
      invariant @has_only_added_sweeps(old self, mailbox) and frame.follows(old frame, queues)
      invariant @reaches_corrected(number + 1, queues)
      invariant @reaches_each(partners[..done], number + 1, queues)

      @add_sweep(@sweep_for(number, row, mailbox, edit frame) else continue)
    }
  }

  leads = @corrected(@plan, @unvisited.from, mailbox.queues)
  for done, row in leads {
    invariant @has_only_added_sweeps(old self, mailbox)
    invariant @reaches_each(leads[..done], 0, queues)

    @add_sweep(@own_sweep(row, mailbox.queues))
  }
}

// Returns the messages for a plan's first step that are older than `end`, and have been corrected
// since the matcher last looked.
inline fn Matcher.corrected(self, plan: Plan, end: Age, queues: [Queue]) -> List<Row> {
  spec slot = plan.outline.slot(0)

  proved require identical(plan.outline.rule, @rule()) and plan.steps.size > 0
  proved require has_queues(@rule(), queues) and plan.has_indexes_in(queues)
  proved require @seen.latest_revision >= unrevised
  claim every row in result { is_waiting(plan, 0, queues, row) }
  claim every rows: List<Row> {
    if @has_corrected(slot, end, rows, queues) { rows.get(slot) is some(row) and result.has(row) }
  }

  lookup = plan.steps[0].lookup
  queue = queues[lookup.channel]
  if queue.latest_revision <= @seen.latest_revision { return [] }
  proof starts_in_right_bucket(plan, queues)
  queue.revised_since(@seen.latest_revision, lookup.index, lookup.constants, end - 1)
}

inline fn Matcher.own_sweep(self, lead: Row, queues: [Queue]) -> Sweep {
  leads = queues[@plan.steps[0].lookup.channel]
  previous = leads.older(@unvisited.index, lead) else lead
  cursor = Cursor { ..@unvisited, from: leads.age_of(lead), previous }
  Sweep { cursor, scope: :lead(leads.handle(lead)) }
}

// Returns none if the partner could suit no lead that's been visited.
inline fn Matcher.sweep_for(
  self,
  number: Size,
  row: Row,
  mailbox: Mailbox,
  edit frame: Frame,
) -> Sweep? {
  spec queues = mailbox.queues
  spec slot = number + 1

  proved require @can_search(queues, frame) and number < @wakers.size
  proved require is_waiting(@wakers[number].plan, 0, queues, row)
  claim frame.follows(old frame, queues) and if result is some(sweep) { @is_good(sweep, mailbox) }
  claim every rows: List<Row> {
    if is_match(@rule(), queues, rows) and rows.get(slot) == row {
      age_at(@rule(), queues, rows, 0) >= @unvisited.from or leads_to(result, rows, @rule(), queues)
    }
  }

  plan = @wakers[number].plan
  suits = frame.try_first(plan.steps[0], mailbox.queues, row)
  proof frame.tests_first(plan, queues)
  if not suits { return none }

  lookup = plan.steps[1].lookup
  leads = mailbox.queues[lookup.channel]
  var cursor = Cursor { index: lookup.index, key: frame.key_for(lookup) }
  prove every rows: List<Row> {
    if is_match(@rule(), queues, rows) and rows.get(slot) == row {
      leads.lists(cursor.index, cursor.key, rows[0])
    }
  } by {
    looks_in_right_bucket(plan, 1, queues, frame.values, rows)
  }

  cursor.from = leads.age_of(try leads.seek(edit cursor, edit frame.signposts[lookup.channel]))
  if cursor.from >= @unvisited.from { return none }
  first = @wakers.find_where(waker => waker.plan.steps[1].lookup.index == lookup.index)
    else panic("this one does")
  channel = plan.steps[0].lookup.channel
  Sweep {
    cursor,
    scope: :bucket(first),
    partner: Partner { channel, message: mailbox.queues[channel].handle(row) },
  }
}

inline fn Matcher.add_sweep(edit self, take sweep: Sweep) {
  claim @unvisited == old @unvisited and @seen == old @seen
  claim every other in @sweeps.items() { other == sweep or (old @sweeps).items().has(other) }
  claim @sweeps.items().has(sweep)
    and every other in (old @sweeps).items() { @sweeps.items().has(other) }

  @sweeps.push(sweep, is_before)
}

inline fn Matcher.drop_first_sweep(edit self) {
  claim @unvisited == old @unvisited and @seen == old @seen
  claim every other in @sweeps.items() { (old @sweeps).items().has(other) }
  claim every other in (old @sweeps).items() {
    other == (old @sweeps).items()[0] or @sweeps.items().has(other)
  }

  @sweeps.pop(is_before)
}

// Takes out the sweep that's at the oldest lead, merged with any others that are at the same place.
fn Matcher.next_sweep(edit self, mailbox: Mailbox) -> Sweep? {
  proved require @has_good_cursors(mailbox) and @misses_nothing(mailbox.queues, none)
  claim @has_good_cursors(mailbox) and @misses_nothing(mailbox.queues, result)
  claim if result is some(sweep) { @is_good(sweep, mailbox) } else { @sweeps.size == 0 }
  claim @seen == old @seen

  var chosen: Sweep? = none
  while @sweeps.peek() is some(top) {
    invariant @has_good_cursors(mailbox) and @misses_nothing(mailbox.queues, chosen)
    invariant @seen == old @seen and if chosen is some(sweep) { @is_good(sweep, mailbox) }

    if chosen is some(sweep) and not can_merge(sweep, top) { break }
    if @is_needed(top, mailbox.queues) {
      chosen = if chosen is none or chosen?.partner == top.partner {
        top
      } else {
        Sweep { ..top, partner: none }
      }
    }

    @drop_first_sweep()
  }

  chosen
}

// A sweep can be dropped once the message that started it has gone.
inline fn Matcher.is_needed(self, sweep: Sweep, queues: [Queue]) -> Bool {
  match sweep.scope {
    :lead(lead) => queues[@plan.steps[0].lookup.channel].is_waiting(lead)
    :bucket(_) => {
      partner = sweep.partner else return true
      queues[partner.channel].is_waiting(partner.message)
    }
  }
}

// Visits a sweep's leads until one has a match, the search gives up or another sweep is at an older
// one. In each case, the sweep goes back in the heap.
inline fn Matcher.resume(
  edit self,
  take sweep: Sweep,
  edit turned_down: Row?,
  mailbox: Mailbox,
  edit frame: Frame,
) -> Bool {
  proved require @has_good_cursors(mailbox) and @misses_nothing(mailbox.queues, sweep)
  proved require @is_good(sweep, mailbox) and @can_search(mailbox.queues, frame)
  proved require @has_no_match(turned_down, mailbox.queues)
  claim @has_good_cursors(mailbox) and @misses_nothing(mailbox.queues, none)
  claim @has_no_match(turned_down, mailbox.queues)
  claim frame.follows(old frame, mailbox.queues) and @seen == old @seen
  claim if result { is_oldest_match(@rule(), mailbox.queues, frame.rows) }

  channel = @plan.steps[0].lookup.channel
  leads = mailbox.queues[channel]
  var next = leads.seek(edit sweep.cursor, edit frame.signposts[channel]), is_first = true
  while next is some(row) and leads.age_of(row) < @unvisited.from {
    invariant identical(self, old self) and frame.follows(old frame, mailbox.queues)
    invariant @is_good(sweep, mailbox) and is_at(sweep.cursor, next, leads)
    invariant @misses_nothing(mailbox.queues, sweep) and @has_no_match(turned_down, mailbox.queues)

    sweep.cursor.from = leads.age_of(row)
    prove @is_good(sweep, mailbox) and @misses_nothing(mailbox.queues, sweep)
    is_overtaken = @sweeps.peek() is some(other) and other.cursor.from < sweep.cursor.from
    is_found = not is_overtaken and @visit_for(sweep, row, edit turned_down, mailbox, edit frame)
    if is_overtaken or is_found or frame.has_given_up() {
      proof if is_found {
        heap_root_is_minimum(@sweeps.items(), is_before)
        oldest_lead_wins(@rule(), mailbox.queues, frame.rows)
      }

      @add_sweep(sweep)
      return is_found
    }

    is_done = match sweep.scope {
      :lead(_) => true
      :bucket(waker) => is_first and @is_hopeless(sweep, waker, row, mailbox, edit frame)
    }

    if is_done { break }
    is_first = false
    next = leads.pass(edit sweep.cursor, row)
  }

  false
}

// Visits one of a sweep's leads, unless there's a quicker way to tell that it needn't. Sweeps reach
// a lead one after another, so `turned_down` only keeps the last that had no match.
inline fn Matcher.visit_for(
  self,
  sweep: Sweep,
  row: Row,
  edit turned_down: Row?,
  mailbox: Mailbox,
  edit frame: Frame,
) -> Bool {
  spec queues = mailbox.queues

  proved require @is_good(sweep, mailbox) and @can_search(queues, frame)
  proved require is_waiting(@plan, 0, queues, row) and @has_no_match(turned_down, queues)
  claim frame.follows(old frame, queues) and @has_no_match(turned_down, queues)
  claim if result {
    frame.rows.get(0) == row and is_oldest_with(0, @rule(), queues, frame.rows)
  }

  claim every rows: List<Row> {
    if not result
        and not frame.has_given_up()
        and is_match(@rule(), queues, rows)
        and rows.get(0) == row {
      not leads_to(sweep, rows, @rule(), queues)
    }
  }

  if turned_down == row { return false }
  if sweep.partner is some(partner) and @rules_out(partner, row, mailbox.queues, edit frame) {
    return false
  }

  if @visit(row, mailbox, edit frame) { return true }
  if not frame.has_given_up() { turned_down = row }
  false
}

// Whether a partner is found to suit a lead in none of its slots. That saves scanning all the
// others again for its sake. A slot that has memos needs no such test, and a visit keeps them up to
// date.
inline fn Matcher.rules_out(
  self,
  partner: Partner,
  lead: Row,
  queues: [Queue],
  edit frame: Frame,
) -> Bool {
  proved require @can_search(queues, frame)
  claim frame.follows(old frame, queues)
  claim every rows: List<Row> {
    if result and is_match(@rule(), queues, rows) and rows.get(0) == lead {
      every slot in 1..@rule().slots.size { not is_in(partner, slot, rows, @rule(), queues) }
    }
  }

  for done, waker in @wakers {
    invariant every rows: List<Row> {
      if is_match(@rule(), queues, rows) and rows.get(0) == lead {
        every slot in 1..=done { not is_in(partner, slot, rows, @rule(), queues) }
      }
    }

    step = waker.plan.steps[0]
    if step.lookup.channel != partner.channel { continue }
    if @plan.steps[step.slot].memo is not none
        or not frame.rules_out(waker.plan, queues, partner.message.row, lead) {
      return false
    }
  }

  true
}

// Whether all of a sweep's leads need a key that no partner has, judging by one of them.
fn Matcher.is_hopeless(
  self,
  sweep: Sweep,
  waker: Size,
  lead: Row,
  mailbox: Mailbox,
  edit frame: Frame,
) -> Bool {
  proved require @is_good(sweep, mailbox)
    and @can_search(mailbox.queues, frame)
    and sweep.scope == :bucket(waker)
  proved require mailbox.queues[channel_of(@rule(), 0)].lists(
    sweep.cursor.index, sweep.cursor.key, lead,
  )
  claim frame.follows(old frame, mailbox.queues)
  claim every rows: List<Row> {
    if result and is_match(@rule(), mailbox.queues, rows) {
      not leads_to(sweep, rows, @rule(), mailbox.queues)
    }
  } by {
    @shares_keys(sweep, waker, rows, mailbox, frame)
  }

  frame.place_first(@plan, mailbox.queues, lead)
  @wakers[waker].common_steps.any(
    at => not frame.has_bucket(@plan.steps[at].lookup, mailbox.queues)
  )
}

// A sweep's `from` is always the age of a lead that was in its bucket, and a lead is in one
// bucket of each index. So sweeps that are at the same place usually come out together.
fn is_before(a: Sweep, b: Sweep) -> Bool {
  (a.cursor.from, a.scope.order()) < (b.cursor.from, b.scope.order())
}

// This goes by the rule's own slots, and not by the numbers of their indexes. Those depend on the
// other rules, which mustn't change how many tries this one takes.
fn Scope.order(self) -> Int {
  match self {
    :lead(_) => -1
    :bucket(waker) => waker
  }
}

fn can_merge(a: Sweep, b: Sweep) -> Bool {
  a.cursor.from == b.cursor.from and a.cursor.key == b.cursor.key and a.scope == b.scope
}

// Whether a step's key reads none of the lead's fields but those that `lead` looks it up by.
fn has_one_key(step: Step, lead: Step) -> Bool {
  step.lookup.sources.all(source => source < root or lead.key_fields.has(source - root))
}
