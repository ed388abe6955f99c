// Why a search finds the oldest way to fill a plan, if there is one.

part of search

// What has to hold of a frame between searches.
pub spec fn Frame.is_sound(self, queues: [Queue]) -> Bool {
  item_at(@values, 0) == 0 and @memos.are_true(queues)
}

pub spec fn Frame.follows(self, before: Frame, queues: [Queue]) -> Bool {
  @is_sound(queues)
    and @rows.size == before.rows.size
    and identical(@memos.purposes, before.memos.purposes)
}

// The rule that was picked wins, or else its search gave up. Either way, no better one has a match.
pub spec fn Frame.bears_out(self, choice: Choice, ranked: [CompiledRule], queues: [Queue]) -> Bool {
  match choice {
    :no_match => is_winner(none, @rows, ranked, queues)
    :matched(rank) => is_winner(rank, @rows, ranked, queues)
    :gave_up(rank) => @has_given_up() and none_better_matches(rank, ranked, queues)
  }
}

// A plan has its queues, its indexes and its tables of memos.
pub spec fn is_provided(plan: Plan, queues: [Queue], purposes: [Purpose]) -> Bool {
  has_queues(plan.outline.rule, queues)
    and plan.has_indexes_in(queues)
    and every step in plan.steps {
      if step.memo is some(table) {
        purposes.get(table.number) is some(purpose)
          and identical(purpose, Purpose { rule: plan.outline.rule, slot: step.slot })
      }
    }
}

// Whether a step can be filled next. A memo is about the lead, which is in one of the first two.
pub spec fn Frame.is_ready(self, plan: Plan, at: Size, queues: [Queue]) -> Bool {
  at < plan.steps.size
    and plan.outline.rule.slots.size <= @rows.size
    and @is_sound(queues)
    and is_provided(plan, queues, @memos.purposes)
    and has_ancestors(plan, at, queues, @values, @rows)
    and (at < 1 or plan.outline.suits(0, queues, @rows))
    and (at < 2 or plan.outline.suits(1, queues, @rows))
}

spec fn has_ancestors(plan: Plan, at: Size, queues: [Queue], values: [Int], rows: [Row]) -> Bool {
  opaque

  claim if at == 0 { result }

  every above in 0..at {
    if plan.outline.is_under(above, at) { has_loaded(plan, above, queues, values, rows) }
  }
}

spec fn has_loaded(plan: Plan, at: Size, queues: [Queue], values: [Int], rows: [Row]) -> Bool {
  step = plan.steps.get(at) else return false
  queues.get(step.lookup.channel) is some(queue)
    and rows.get(step.slot) is some(row)
    and has_message(values, step.first, queue, row)
}

pub spec fn has_message(values: [Int], first: Int, queue: Queue, row: Row) -> Bool {
  every source in first..first + queue.width {
    item_at(values, source) == item_at(queue.content(row), source - first)
  }
}

pub spec fn Frame.has_first(self, plan: Plan, queues: [Queue], row: Row) -> Bool {
  @rows.get(plan.outline.slot(0)) == row and has_loaded(plan, 0, queues, @values, @rows)
}

pub spec fn is_waiting(plan: Plan, at: Size, queues: [Queue], row: Row) -> Bool {
  age_or_end(plan, at, queues, row) != vacant
}

spec fn age_or_end(plan: Plan, at: Size, queues: [Queue], found: Row?) -> Int {
  queue = queues.get(channel_of(plan.outline.rule, plan.outline.slot(at))) else return vacant
  queue.age_or_end(found)
}

// What filling a step and its descendants comes to.
pub spec fn Frame.has_filled(
  self,
  is_found: Bool,
  before: Frame,
  plan: Plan,
  at: Size,
  queues: [Queue],
) -> Bool {
  @follows(before, queues)
    and @keeps_above(at, before, plan.outline)
    and if is_found {
      plan.outline.are_settled(at, at, queues, @rows)
    } else {
      @has_given_up() or plan.outline.is_stuck(at, queues, before.rows)
    }
}

// Whether a step has a message, so that its children can be filled.
spec fn Frame.is_placed(self, plan: Plan, at: Size, queues: [Queue]) -> Bool {
  @is_ready(plan, at, queues)
    and has_loaded(plan, at, queues, @values, @rows)
    and plan.outline.suits(at, queues, @rows)
}

// Only a step and its descendants have new messages.
spec fn Frame.keeps_above(self, at: Size, before: Frame, outline: Outline) -> Bool {
  are_kept(outline, at, at, before.rows, @rows)
    and start_alike(before.values, @values, outline.firsts.get(outline.slot(at)) else 0)
}

// Only its descendants do.
spec fn Frame.keeps_through(self, at: Size, before: Frame, outline: Outline) -> Bool {
  end = (outline.firsts.get(outline.slot(at)) else 0)
    + (outline.rule.slots.get(outline.slot(at))?.width else 0)
  are_kept(outline, at, at + 1, before.rows, @rows) and start_alike(before.values, @values, end)
}

spec fn are_kept(outline: Outline, top: Size, from: Int, before: [Row], after: [Row]) -> Bool {
  every at, slot in outline.order {
    (at >= from and outline.is_under(top, at)) or after.get(slot) == before.get(slot)
  }
}

spec fn start_alike(before: [Int], after: [Int], end: Int) -> Bool {
  every source in 0..end { item_at(after, source) == item_at(before, source) }
}

// No message older than `end` will do for a step.
spec fn has_passed(plan: Plan, at: Size, queues: [Queue], rows: [Row], end: Int) -> Bool {
  plan.outline.rules_out(at, queues, rows, end)
    and (plan.steps.get(at)?.memo is none or is_remembered(plan, at, queues, rows, end - 1))
}

spec fn is_remembered(plan: Plan, at: Size, queues: [Queue], rows: [Row], last: Int) -> Bool {
  purpose = Purpose { rule: plan.outline.rule, slot: plan.outline.slot(at) }
  has_turned_down(purpose, queues, rows.get(0) else 0, last)
}

spec fn is_remembered_but(
  seen: Int,
  plan: Plan,
  at: Size,
  queues: [Queue],
  rows: [Row],
  last: Int,
) -> Bool {
  purpose = Purpose { rule: plan.outline.rule, slot: plan.outline.slot(at) }
  has_turned_down_but(seen, purpose, queues, rows.get(0) else 0, last)
}

// A scan has got as far as this message, or to the end of its bucket.
spec fn Frame.has_reached(self, next: Row?, plan: Plan, at: Size, queues: [Queue]) -> Bool {
  @is_ready(plan, at, queues)
    and has_passed(plan, at, queues, @rows, age_or_end(plan, at, queues, next))
    and if next is some(row) { is_listed(plan.steps[at], queues, @values, row) }
}

spec fn Frame.has_stopped_at(self, found: Row?, plan: Plan, at: Size, queues: [Queue]) -> Bool {
  @has_reached(found, plan, at, queues)
    and if found is some(row) {
      @rows.get(plan.steps[at].slot) == row and plan.outline.suits(at, queues, @rows)
    }
}

// The plan can't be filled with this step's message and those of its ancestors.
spec fn leads_nowhere(outline: Outline, at: Size, queues: [Queue], rows: [Row]) -> Bool {
  every others: List<Row> {
    not (outline.is_filled(queues, others) and outline.agree_to(at, rows, others))
  }
}

spec fn are_done(outline: Outline, children: [Size], queues: [Queue], rows: [Row]) -> Bool {
  every child in children { outline.are_settled(child, child, queues, rows) }
}

// The choices have every message that a peer could end up with, unless there are `limit` of them.
spec fn are_choices(
  choices: [Row],
  limit: Int,
  member: Size,
  outline: Outline,
  at: Size,
  queues: [Queue],
  rows: [Row],
) -> Bool {
  choices.all_distinct(row => row) and every others: List<Row> {
    if choices.size < limit
        and outline.is_filled(queues, others)
        and outline.agree_above(at, rows, others) {
      others.get(outline.slot(member)) is some(row) and choices.has(row)
    }
  }
}

spec fn Frame.is_choice(
  self,
  row: Row,
  member: Size,
  plan: Plan,
  at: Size,
  queues: [Queue],
) -> Bool {
  step = plan.steps.get(member) else return false
  is_listed(step, queues, @values, row)
    and pass_tests(step, plan.outline.rule, queues, @values, with_row(@rows, step.slot, row))
    and at <= member
    and every rival in plan.steps[at].rivals() { @rows.get(rival) != row }
}

spec fn is_group(group: [Size], outline: Outline, at: Size) -> Bool {
  group.size <= outline.order.size
    and group.all_distinct(member => member)
    and every member in group {
      is_in_group(member, outline, at) and outline.is_under(at, member)
    }
}

proof fn can_try_steps(plan: Plan, at: Size, queues: [Queue]) {
  require at < plan.steps.size and has_queues(plan.outline.rule, queues)
  claim can_try(plan.steps[at], plan.outline.rule, queues)
}

// With the messages that it reads among the values, a step's key and tests decide its stage.
pub proof fn tests_decide(plan: Plan, at: Size, queues: [Queue], values: [Int], rows: [Row]) {
  spec outline = plan.outline
  spec step = plan.steps[at]
  spec messages = messages_in(outline.rule, queues, rows)

  require at < plan.steps.size and has_queues(outline.rule, queues) and plan.has_indexes_in(queues)
  require item_at(values, 0) == 0 and age_at(outline.rule, queues, rows, step.slot) != vacant
  require every above in 0..at {
    if depends(outline.rule, outline.order, at, above) {
      has_loaded(plan, above, queues, values, rows)
    }
  }

  claim passes_stage(outline.rule, outline.order, at, messages)
    == (pass_tests(step, outline.rule, queues, values, rows)
      and is_listed(step, queues, values, rows[step.slot]))
  claim if at == 0 and pass_tests(step, outline.rule, queues, values, rows) {
    is_listed(step, queues, values, rows[step.slot])
  }

  stage = stage_of(outline, at)
  scene = Scene { messages, values }
  prove stage.is_set(scene)
  prove if step.sieve is some(sieve) { step.tests().sieves[0] == sieve }
  prove stage.passes(step.tests().sieves, step.tests().filters, scene)
    == pass_tests(step, outline.rule, queues, values, rows)
}

// The first step can be handed any waiting message.
pub proof fn Frame.tests_first(self, plan: Plan, queues: [Queue]) {
  spec outline = plan.outline

  require @is_ready(plan, 0, queues)

  claim can_try(plan.steps[0], outline.rule, queues)
  claim if age_at(outline.rule, queues, @rows, outline.slot(0)) != vacant {
    outline.suits(0, queues, @rows)
      == pass_tests(plan.steps[0], outline.rule, queues, @values, @rows)
  }

  claim every others: List<Row> {
    if is_match(outline.rule, queues, others)
        and others.get(outline.slot(0)) == @rows.get(outline.slot(0)) {
      outline.is_filled(queues, others) and outline.suits(0, queues, @rows)
    }
  } by {
    outline.is_filled_by_match(queues, others)
    outline.only_ancestors_matter(0, queues, others, @rows)
  }

  if age_at(outline.rule, queues, @rows, outline.slot(0)) != vacant {
    tests_decide(plan, 0, queues, @values, @rows)
  }
}

// Two messages of a match suit each other, whatever is in the frame's other slots.
proof fn Frame.passes_second_step(self, rows: [Row], plan: Plan, queues: [Queue]) {
  spec outline = plan.outline

  require plan.steps.size == 2 and has_queues(outline.rule, queues) and plan.has_indexes_in(queues)
  require item_at(@values, 0) == 0 and has_loaded(plan, 0, queues, @values, @rows)
  require is_match(outline.rule, queues, rows) and outline.agree_to(1, rows, @rows)

  claim pass_tests(plan.steps[1], outline.rule, queues, @values, @rows)

  outline.is_filled_by_match(queues, rows)
  outline.only_ancestors_matter(1, queues, rows, @rows)
  tests_decide(plan, 1, queues, @values, @rows)
}

proof fn Frame.has_all_read_by(
  self,
  member: Size,
  row: Row,
  plan: Plan,
  at: Size,
  queues: [Queue],
) {
  spec outline = plan.outline

  require has_ancestors(plan, at, queues, @values, @rows) and is_in_group(member, outline, at)

  claim every above in 0..member {
    if depends(outline.rule, outline.order, member, above) {
      above < at
        and outline.is_under(above, at)
        and has_loaded(plan, above, queues, @values, with_row(@rows, outline.slot(member), row))
    }
  }
}

proof fn rivals_are_all(plan: Plan, at: Size, rows: [Row]) {
  spec outline = plan.outline
  spec step = plan.steps[at]

  require at < plan.steps.size

  claim outline.is_free(at, rows)
    == every rival in step.rivals() { rows.get(rival) != rows.get(step.slot) }
}

proof fn Frame.admits_what_suits(self, plan: Plan, at: Size, queues: [Queue]) {
  spec step = plan.steps[at]

  require @is_ready(plan, at, queues)

  claim every row: Row {
    admits(step, plan.outline.rule, queues, @values, @rows, row)
      == plan.outline.suits(at, queues, with_row(@rows, step.slot, row))
  } by {
    tried = with_row(@rows, step.slot, row)
    if age_at(plan.outline.rule, queues, tried, step.slot) != vacant {
      @has_all_read_by(at, row, plan, at, queues)
      tests_decide(plan, at, queues, @values, tried)
      rivals_are_all(plan, at, tried)
    }
  }
}

proof fn Frame.passes_on(self, from: Int, end: Int, plan: Plan, at: Size, queues: [Queue]) {
  spec outline = plan.outline
  spec slot = outline.slot(at)

  require @is_ready(plan, at, queues) and has_passed(plan, at, queues, @rows, from)
  require admits_none(plan.steps[at], outline.rule, queues, @values, @rows, from, end)
  require end <= age_or_end(plan, at, queues, none)

  claim has_passed(plan, at, queues, @rows, end)

  @admits_what_suits(plan, at, queues)
  prove every row: Row {
    if from <= age_or_end(plan, at, queues, row) < end {
      not outline.suits(at, queues, with_row(@rows, slot, row))
    }
  }

  @tries_any_filling(plan, at, queues)
  if plan.steps[at].memo is not none { @knows_lead(plan, at, queues) }
}

// A message that's part of some way to fill the plan suits the frame too.
proof fn Frame.tries_any_filling(self, plan: Plan, at: Size, queues: [Queue]) {
  spec outline = plan.outline
  spec slot = outline.slot(at)

  require @is_ready(plan, at, queues)

  claim every others: List<Row> {
    if outline.is_filled(queues, others) and outline.agree_above(at, @rows, others) {
      outline.suits(at, queues, others)
        and outline.suits(at, queues, with_row(@rows, slot, others[slot]))
    }
  } by {
    outline.only_ancestors_matter(at, queues, others, with_row(@rows, slot, others[slot]))
  }
}

proof fn Frame.knows_lead(self, plan: Plan, at: Size, queues: [Queue]) {
  spec outline = plan.outline

  require @is_ready(plan, at, queues) and plan.steps[at].memo is not none

  claim every row: Row {
    outline.suits(at, queues, with_row(@rows, outline.slot(at), row))
      == (is_waiting(plan, at, queues, row)
        and could_join(outline.rule, outline.slot(at), queues, @rows[0], row))
  } by {
    takes_what_could_join(outline, at, queues, @rows, row)
  }
}

// A memo holds up to any message that's before the oldest corrected one which passes the tests.
proof fn Frame.revises_memo(
  self,
  seen: Int,
  tried: [Row],
  found: Row?,
  last: Int,
  revised: Int,
  plan: Plan,
  at: Size,
  queues: [Queue],
) {
  spec step = plan.steps[at]
  spec queue = queues[step.lookup.channel]

  require @is_ready(plan, at, queues) and step.memo is not none
  require is_remembered_but(seen, plan, at, queues, @rows, last)
  require queue.is_in_order(tried) and every row: Row {
    if is_listed(step, queues, @values, row)
        and queue.age(row) <= last
        and queue.revision(row) > seen {
      tried.has(row)
    }
  }

  require @stops_in_time(found, tried, step, plan.outline.rule, queues)
  require revised <= last and if found is some(row) { revised < queue.age(row) }

  claim is_remembered(plan, at, queues, @rows, revised)

  @admits_what_suits(plan, at, queues)
  @knows_lead(plan, at, queues)
}

proof fn Frame.trusts_memo(self, last: Int, plan: Plan, at: Size, queues: [Queue]) {
  require @is_ready(plan, at, queues) and plan.steps[at].memo is not none
  require is_remembered(plan, at, queues, @rows, last)
  claim has_passed(plan, at, queues, @rows, last + 1)

  @tries_any_filling(plan, at, queues)
  @knows_lead(plan, at, queues)
}

// The messages that aren't in a step's bucket won't do.
proof fn Frame.skips_to(self, next: Row?, from: Int, plan: Plan, at: Size, queues: [Queue]) {
  spec lookup = plan.steps[at].lookup

  require @is_ready(plan, at, queues) and (from == 1 or has_passed(plan, at, queues, @rows, from))
  require queues[lookup.channel].is_first(lookup.index, lookup.key_in(@values), from, next)

  claim @has_reached(next, plan, at, queues)
  claim next is not none or plan.outline.is_stuck(at, queues, @rows)

  @tries_any_filling(plan, at, queues)
  @passes_on(from, age_or_end(plan, at, queues, next), plan, at, queues)
}

proof fn Frame.stays_ready(self, before: Frame, plan: Plan, at: Size, queues: [Queue]) {
  require before.is_ready(plan, at, queues)
  require @follows(before, queues) and @keeps_above(at, before, plan.outline)
  claim @is_ready(plan, at, queues) and plan.outline.agree_above(at, before.rows, @rows)
  claim plan.steps[at].lookup.key_in(@values) == plan.steps[at].lookup.key_in(before.values)
  claim plan.steps[at].memo is none or @rows.get(0) == before.rows.get(0)

  if at >= 1 {
    plan.outline.only_ancestors_matter(0, queues, before.rows, @rows)
  }

  if at >= 2 {
    plan.outline.only_ancestors_matter(1, queues, before.rows, @rows)
  }

  unfold has_ancestors(plan, at, queues, before.values, before.rows)
  unfold has_ancestors(plan, at, queues, @values, @rows)
}

proof fn Frame.ends_scan(self, start: Frame, found: Row?, plan: Plan, at: Size, queues: [Queue]) {
  require @has_stopped_at(found, plan, at, queues) and @keeps_above(at, start, plan.outline)
  claim found is not none or plan.outline.is_stuck(at, queues, start.rows)
  claim if found is not none and plan.steps[at].children.size == 0 {
    plan.outline.are_settled(at, at, queues, @rows)
  }

  children_lead_down(plan, at)
}

proof fn children_lead_down(plan: Plan, at: Size) {
  require at < plan.steps.size
  claim every step in at + 1..plan.steps.size {
    if plan.outline.is_under(at, step) {
      any child in plan.steps[at].children { plan.outline.is_under(child, step) }
    }
  } by {
    prove plan.steps[at].children.has(branch_to(plan.outline.parents, at, step))
  }
}

proof fn Frame.ends_descent(self, start: Frame, row: Row, plan: Plan, at: Size, queues: [Queue]) {
  spec outline = plan.outline

  require start.has_stopped_at(row, plan, at, queues) and outline.agree_to(at, start.rows, @rows)

  claim outline.is_settled(at, queues, @rows)
  claim if leads_nowhere(outline, at, queues, start.rows) and plan.steps[at].children.size > 0 {
    has_passed(plan, at, queues, @rows, age_or_end(plan, at, queues, row) + 1)
  }

  outline.stays_settled(at, queues, start.rows, @rows)
}

proof fn Frame.is_ready_for_child(
  self,
  start: Frame,
  plan: Plan,
  at: Size,
  done: Size,
  queues: [Queue],
) {
  spec outline = plan.outline
  spec children = plan.steps[at].children

  require start.is_placed(plan, at, queues) and done < children.size
  require @follows(start, queues) and @keeps_through(at, start, outline)
  require are_done(outline, children[..done], queues, @rows)

  claim @is_ready(plan, children[done], queues)

  outline.only_ancestors_matter(0, queues, start.rows, @rows)
  if at >= 1 {
    outline.only_ancestors_matter(1, queues, start.rows, @rows)
  } else {
    prove outline.parents[1] == 0 and children[0] == 1
    prove done == 0 or outline.is_settled(1, queues, @rows)
  }

  unfold has_ancestors(plan, at, queues, start.values, start.rows)
  unfold has_ancestors(plan, children[done], queues, @values, @rows)
}

proof fn Frame.is_stuck_with_child(
  self,
  start: Frame,
  before: Frame,
  plan: Plan,
  at: Size,
  child: Size,
  queues: [Queue],
) {
  require at < child and plan.outline.parents.get(child) == at
  require before.keeps_through(at, start, plan.outline)
    and @keeps_above(child, before, plan.outline)
  claim @keeps_through(at, start, plan.outline)
  claim if plan.outline.is_stuck(child, queues, before.rows) {
    leads_nowhere(plan.outline, at, queues, start.rows)
  }
}

proof fn Frame.leaves_siblings(
  self,
  before: Frame,
  plan: Plan,
  at: Size,
  done: Size,
  queues: [Queue],
) {
  spec outline = plan.outline
  spec children = plan.steps[at].children

  require at < plan.steps.size
    and done < children.size
    and @keeps_above(children[done], before, outline)
  require are_done(outline, children[..done], queues, before.rows)

  claim are_done(outline, children[..done], queues, @rows)

  prove every sibling in children[..done] {
    every step in 0..plan.steps.size {
      if outline.is_under(sibling, step) { outline.is_settled(step, queues, @rows) }
    }
  } by {
    prove not outline.is_under(sibling, children[done])
    outline.stays_settled(step, queues, before.rows, @rows)
  }
}

proof fn peers_are_a_group(plan: Plan, at: Size) {
  require at < plan.steps.size
  claim is_group(plan.steps[at].peers() + [at], plan.outline, at)

  pigeonhole_in_range(plan.steps[at].peers() + [at], member => member, 0, plan.steps.size)
}

// A peer reads only the step's ancestors, so it can be tried before the steps between them are
// filled.
proof fn Frame.can_test_peer(self, member: Size, plan: Plan, at: Size, queues: [Queue]) {
  spec outline = plan.outline
  spec slot = outline.slot(member)

  require @is_ready(plan, at, queues) and is_in_group(member, outline, at)

  claim every others: List<Row> {
    if outline.is_filled(queues, others) and outline.agree_above(at, @rows, others) {
      slot < others.size and @is_choice(others[slot], member, plan, at, queues)
    }
  } by {
    prove outline.suits(member, queues, others) and outline.is_under(at, member)
    unfold outline.suits(member, queues, others)
    prove every rival in plan.steps[at].rivals() { @rows.get(rival) != others[slot] } by {
      prove outline.is_under(position(rival, outline.order), at)
      prove @rows.get(rival) == others.get(rival)
    }

    @has_all_read_by(member, others[slot], plan, at, queues)
    tried = with_row(@rows, slot, others[slot])
    stages_are_local(
      outline.rule,
      outline.order,
      member,
      messages_in(outline.rule, queues, others),
      messages_in(outline.rule, queues, tried),
    )
    tests_decide(plan, member, queues, @values, tried)
  }
}

// A group and its rivals all need different messages from one queue.
proof fn needs_one_each(plan: Plan, at: Size, group: [Size], queues: [Queue], rows: [Row]) {
  spec outline = plan.outline
  spec step = plan.steps[at]

  require at < plan.steps.size
    and is_group(group, outline, at)
    and step.lookup.channel < queues.size
  require queues[step.lookup.channel].count() < step.rivals().size + group.size

  claim outline.is_stuck(at, queues, rows)

  steps = step.rivals().map(slot => position(slot, outline.order)) + group
  prove every others: List<Row> { not outline.is_filled(queues, others) } by {
    picks_differ(outline, at, steps, queues, others)
    queues[step.lookup.channel].counts_all(picks_of(steps, outline, others))
  }
}

proof fn needs_a_seating(
  outline: Outline,
  at: Size,
  group: [Size],
  choices: [List<Row>],
  queues: [Queue],
  rows: [Row],
) {
  require is_group(group, outline, at) and choices.size == group.size
  require every place, own in choices {
    are_choices(own, group.size, group[place], outline, at, queues, rows)
  }

  require every picks: List<Row> { not is_seating(picks, choices) }
  claim outline.is_stuck(at, queues, rows)

  prove every others: List<Row> {
    if outline.is_filled(queues, others) { not outline.agree_above(at, rows, others) }
  } by {
    picks_differ(outline, at, group, queues, others)
  }
}

spec fn picks_of(steps: [Size], outline: Outline, rows: [Row]) -> [Row] {
  steps.map(step => rows.get(outline.slot(step)) else 0)
}

proof fn picks_differ(outline: Outline, at: Size, steps: [Size], queues: [Queue], rows: [Row]) {
  spec channel = channel_of(outline.rule, outline.slot(at))

  require outline.is_filled(queues, rows) and steps.all_distinct(step => step)
  require every step in steps {
    step < outline.order.size and channel_of(outline.rule, outline.slot(step)) == channel
  }

  claim picks_of(steps, outline, rows).all_distinct(row => row)
  claim every row in picks_of(steps, outline, rows) {
    queues.get(channel) is some(queue) and queue.age(row) != vacant
  }

  prove every step in steps {
    outline.suits(step, queues, rows) and outline.is_free(step, rows)
  }
}

// The first step, or a child of it, looks in the right bucket for any match.
pub proof fn looks_in_right_bucket(
  plan: Plan,
  at: Size,
  queues: [Queue],
  values: [Int],
  rows: [Row],
) {
  spec outline = plan.outline

  require at < plan.steps.size and has_queues(outline.rule, queues) and plan.has_indexes_in(queues)
  require item_at(values, 0) == 0 and is_match(outline.rule, queues, rows)
  require at == 0 or (outline.parents[at] == 0 and has_loaded(plan, 0, queues, values, rows))

  claim rows.get(outline.slot(at)) is some(row) and is_listed(plan.steps[at], queues, values, row)
  claim if plan.steps[at].sieve is some(sieve) {
    sieve.lets_through(values, content_at(outline.rule, queues, rows, outline.slot(at)))
  }

  outline.is_filled_by_match(queues, rows)
  prove outline.suits(at, queues, rows)
  unfold outline.suits(at, queues, rows)
  tests_decide(plan, at, queues, values, rows)
}
