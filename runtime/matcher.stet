// Finds one rule's next match after a batch of posts, without searching again where nothing has
// changed.
//
// Call the message in a rule's first slot the *lead*, and the others its *partners*. The oldest
// match is that of the oldest lead which has one, so leads are visited in order of age. A lead that
// had no match can only get one from a partner that arrives later. So each new partner starts a
// *sweep* through the visited leads that share its key.
//
// What makes this right: every lead that has a match is either unvisited, or ahead of a sweep.

import ./buckets { Row }
import ./mailbox { Mailbox }
import ./plans { Plan, Step, order_from, root }
import ./queues { Cursor, Handle, Queue, Serial }
import ./rulebook { CompiledRule }
import ./search { Frame }

// How to get from a new message in one of the partners' slots to the leads that it might suit.
data Waker {
  partner: Step,
  lead: Step,
  // The steps of the rule's plan that look up the same key for all of those leads.
  common_steps: List<Size>,
}

data Sweep {
  cursor: Cursor,
  waker: Size,
  // The sweep can end once this partner has gone. It's none if the sweep stands for several.
  cause: Handle?,
}

pub type Matcher {
  plan: Plan,
  wakers: List<Waker>,
  unvisited: Cursor,
  // Partners with this serial or a higher one haven't started their sweeps yet.
  new_from: Serial = 1,
  sweeps: Heap<Sweep> = Heap(),
}

// The rule can use a table of memos for each of its slots, from `first_table` on.
pub fn Matcher.new(rule: CompiledRule, first_table: Size, edit mailbox: Mailbox) -> Matcher {
  var plan = mailbox.prepare(rule, order_from(0, rule.slots.size))
  plan.add_memos(rule, first_table)
  steps = plan.steps
  var wakers = List<Waker>()
  for slot in 1..rule.slots.size {
    backward = mailbox.prepare(rule, [slot, 0]).steps
    lead = backward[1]
    common_steps = steps[0].children.filter(child => has_one_key(steps[child], lead))
    wakers.push(Waker { partner: backward[0], lead, common_steps })
  }

  unvisited = Cursor { index: steps[0].lookup.index, key: steps[0].lookup.constants }
  Matcher { plan, wakers, unvisited }
}

// Counts the messages before this serial as searched, since there's no match among them.
pub fn Matcher.skip_to(edit self, serial: Serial) {
  if serial <= @new_from { return }
  @new_from = serial
  @sweeps.clear()
  @unvisited.jump_to(serial)
}

// Puts the rule's oldest match in the frame, or returns false if it has none. The search stays at
// that lead, so the same match is found again if the caller doesn't take it.
pub fn Matcher.find(edit self, mailbox: Mailbox, edit frame: Frame) -> Bool {
  @start_sweeps(mailbox.queues, edit frame)
  @new_from = mailbox.next_serial

  // Sweeps only cover visited leads, which are older than the rest.
  while @next_sweep(mailbox.queues) is some(sweep) {
    if @resume(sweep, mailbox, edit frame) { return true }
  }

  leads = mailbox.queues[@plan.steps[0].lookup.channel]
  var next = leads.seek(edit @unvisited)
  while next is some(row) {
    if @visit(row, mailbox, edit frame) { return true }
    next = leads.pass(edit @unvisited, row)
  }

  false
}

// Puts a lead's oldest match in the frame, or returns false if it has none.
fn Matcher.visit(self, row: Row, mailbox: Mailbox, edit frame: Frame) -> Bool {
  frame.try_first(@plan.steps[0], mailbox.queues, row)
    and frame.fill_children(@plan, 0, mailbox.queues)
}

fn Matcher.start_sweeps(edit self, queues: [Queue], edit frame: Frame) {
  leads = queues[@plan.steps[0].lookup.channel]
  oldest_lead = (leads.bucket(@unvisited.index, @unvisited.key) else return).oldest
  if leads.serial(oldest_lead) >= @unvisited.from { return }

  for number, waker in @wakers {
    partners = queues[waker.partner.lookup.channel]
    var next =
      partners.bucket(waker.partner.lookup.index, frame.key_for(waker.partner.lookup))?.newest
    while next is some(row) and partners.serial(row) >= @new_from {
      next = partners.older(waker.partner.lookup.index, row)
      if not frame.try_first(waker.partner, queues, row) { continue }
      var cursor = start_of(waker.lead, frame)
      cursor.from = leads.serial(leads.seek(edit cursor) else continue)
      if cursor.from >= @unvisited.from { continue }
      @sweeps.push(Sweep { cursor, waker: number, cause: partners.handle(row) }, is_before)

      // After so large a batch, it's cheaper to visit every lead again.
      if @sweeps.size > leads.size() {
        @sweeps.clear()
        @unvisited = start_of(@plan.steps[0], frame)
        return
      }
    }
  }
}

// Takes out the sweep that's at the oldest lead, merged with any others that are at the same place.
fn Matcher.next_sweep(edit self, queues: [Queue]) -> Sweep? {
  var chosen: Sweep? = none
  while @sweeps.peek() is some(top) {
    if chosen is some(sweep) and is_before(sweep, top) { break }
    has_cause = if top.cause is some(cause) {
      queues[@wakers[top.waker].partner.lookup.channel].has(cause)
    } else {
      true
    }

    if has_cause {
      chosen = if chosen is none { top } else { Sweep { ..top, cause: none } }
    }

    @sweeps.pop(is_before)
  }

  chosen
}

// Visits a sweep's leads until one has a match or another sweep is at an older one. Either way, the
// sweep goes back in the heap.
fn Matcher.resume(edit self, take sweep: Sweep, mailbox: Mailbox, edit frame: Frame) -> Bool {
  leads = mailbox.queues[@plan.steps[0].lookup.channel]
  var next = leads.seek(edit sweep.cursor), is_first = true
  while next is some(row) and leads.serial(row) < @unvisited.from {
    sweep.cursor.from = leads.serial(row)
    is_overtaken = @sweeps.peek() is some(other) and other.cursor.from < sweep.cursor.from
    if is_overtaken or @visit(row, mailbox, edit frame) {
      @sweeps.push(sweep, is_before)
      return not is_overtaken
    }

    if is_first and @is_hopeless(sweep, mailbox.queues, frame) { break }
    is_first = false
    next = leads.pass(edit sweep.cursor, row)
  }

  false
}

// Whether all of a sweep's leads need a key that no partner has. One of them has to be in the
// frame.
fn Matcher.is_hopeless(self, sweep: Sweep, queues: [Queue], frame: Frame) -> Bool {
  @wakers[sweep.waker].common_steps.any(at => not frame.has_bucket(@plan.steps[at].lookup, queues))
}

// A sweep's `from` is always the serial of a lead that was in its bucket, and a lead is in one
// bucket of each index. So if neither of two sweeps is before the other, they share a bucket.
fn is_before(a: Sweep, b: Sweep) -> Bool {
  (a.cursor.from, a.cursor.index) < (b.cursor.from, b.cursor.index)
}

fn start_of(step: Step, frame: Frame) -> Cursor {
  Cursor { index: step.lookup.index, key: frame.key_for(step.lookup) }
}

// Whether a step's key reads none of the lead's fields but those that `lead` looks it up by.
fn has_one_key(step: Step, lead: Step) -> Bool {
  step.lookup.sources.all(source => source < root or lead.key_fields.has(source - root))
}
