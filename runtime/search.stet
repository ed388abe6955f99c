// Follows a plan through the queues, to find the oldest messages that fill its steps.
//
// Most claims here have the condition `is_ready`. A run is proved to meet it, and a survey isn't.
//
// A search that goes over its limit returns false or none at every level. So before a caller takes
// that to mean that there's no match, it has to ask `has_given_up`.

part proofs/scans, proofs/search

import ./assembler { fits_slots }
import ./buckets { Key, Row }
import ./bytecode { Ending, Outbox, State, execute, finishes }
import ./matches {
  age_at, channel_of, content_at, has_match_with, has_queues, is_match, is_oldest_with, is_winner,
  messages_in, none_better_matches,
}
import ./memos {
  Memo, Memos, Purpose, could_join, has_turned_down, has_turned_down_but, no_message,
  takes_what_could_join,
}
import ./outlines { Outline, with_row }
import ./plans { Extras, Lookup, MemoTable, Plan, Step, is_in_group, root, stage_of }
import ./programs { FieldInput, Program }
import ./queues { Handle, Queue, Signposts, vacant }
import ./rulebook { CompiledRule }
import ./seating { can_seat_all, is_seating }
import ./semantics { item_at }
import ./sieves { Scene, Sieve, Source }
import ./stages { depends, passes_stage, position, stages_are_local }
import ./trees { branch_to }

// It's cheaper to repeat a shorter scan than to remember it.
const long_scan = 24

// What the search for the next match to fire came to. A rule goes by its rank.
pub type Choice =
  | no_match
  // This is the best rule that has a match, and its oldest is in the frame.
  | matched(Size)
  // This rule's search gave up, and no better rule has a match.
  | gave_up(Size)

// The messages that are in a rule's slots so far. One frame serves all of a machine's rules.
pub data Frame {
  // A zero, and then the fields of each step's message.
  values: List<Int>,
  // By slot.
  rows: List<Row>,
  registers: List<i128> = [],
  // Filters leave this empty.
  outbox: Outbox = Outbox {},
  memos: Memos = Memos.new(),
  // By channel.
  signposts: List<Signposts>,
  // Tests lower this, so that short queues have memos too.
  long_scan: Int = long_scan,
  // How many messages have been tried. Tests use it to measure work without a clock.
  tries: Int = 0,
  // The most that one search may try, and the count at which the latest one has used that up.
  max_tries: Size?,
  last_try: Int = Int.max_value(),
} where max_tries is not none or last_try == Int.max_value()

pub fn Frame.new(rules: [CompiledRule], max_tries: Size? = none) -> Frame {
  claim item_at(result.values, 0) == 0 and result.memos.is_blank()
  claim every rule in rules { rule.slots.size <= result.rows.size }

  var fields = 0, slots = 0, signposts = List<Signposts>()
  for rule in rules {
    fields = max(fields, rule.slots.sum(layout => layout.width))
    slots = max(slots, rule.slots.size)
    for layout in rule.slots {
      signposts.grow_to(Int(layout.channel.number) + 1, Signposts.new())
    }
  }

  Frame {
    values: List.filled(1 + fields, 0),
    rows: List.filled(slots, u32(0)),
    signposts,
    max_tries,
  }
}

// Gives the next search the whole of the limit.
pub inline fn Frame.start_search(edit self) {
  @last_try = if @max_tries is some(limit) { @tries + limit } else { Int.max_value() }
}

pub inline fn Frame.has_given_up(self) -> Bool { @tries > @last_try }

// The steps that the key reads have to be filled.
pub inline fn Frame.key_for(self, lookup: Lookup) -> Key {
  claim result == lookup.key_in(@values)

  lookup.key(source => @values[source])
}

pub inline fn Frame.has_bucket(self, lookup: Lookup, queues: [Queue]) -> Bool {
  queues[lookup.channel].bucket(lookup.index, @key_for(lookup)) is not none
}

// Finds the oldest match that has a message in the plan's first step, or returns false.
pub inline fn Frame.find_with(edit self, plan: Plan, queues: [Queue], row: Row) -> Bool {
  spec rule = plan.outline.rule
  spec slot = plan.outline.slot(0)
  spec is_ready = (old self).is_ready(plan, 0, queues)
    and plan.outline.is_whole()
    and is_waiting(plan, 0, queues, row)

  claim if is_ready {
    if result {
      @rows.get(slot) == row and is_oldest_with(slot, rule, queues, @rows)
    } else {
      @has_given_up() or not has_match_with(slot, row, rule, queues)
    }
  }

  claim if is_ready { @follows(old self, queues) and @has_first(plan, queues, row) }

  is_found = @try_first(plan.steps[0], queues, row) and not @has_given_up() and {
    proof if is_ready { @tests_first(plan, queues) }
    @fill_children(plan, 0, queues)
  }

  proof if is_ready {
    if is_found {
      plan.outline.settles_on_oldest(queues, @rows)
    } else {
      @tests_first(plan, queues)
    }
  }

  is_found
}

// Puts a message in the slot of a plan's first step, and returns whether it meets its conditions.
pub fn Frame.try_first(edit self, step: Step, queues: [Queue], row: Row) -> Bool {
  claim identical(@memos, old @memos) and item_at(@values, 0) == item_at(old @values, 0)
  claim @rows.size == old @rows.size and @rows.get(step.slot) == row
  claim every rule: CompiledRule {
    if can_try(step, rule, queues) and age_at(rule, queues, @rows, step.slot) != vacant {
      result == pass_tests(step, rule, queues, @values, @rows)
        and has_message(@values, root, queues[step.lookup.channel], row)
    }
  }

  @load_first(queues[step.lookup.channel], row)
  @meets_conditions(step, queues, row)
}

// Whether two messages can't fill a plan's first two steps together.
//
// This is a first look, to see if a search is worth starting, and that search would try the same
// pair. So it isn't counted as a try, and the shortcut can never be what makes a search give up.
pub fn Frame.rules_out(edit self, plan: Plan, queues: [Queue], first: Row, second: Row) -> Bool {
  spec outline = plan.outline

  proved require @is_ready(plan, 0, queues) and plan.steps.size == 2
  claim @follows(old self, queues)
  claim every rows: List<Row> {
    if result and is_match(outline.rule, queues, rows) {
      rows.get(outline.slot(0)) != first or rows.get(outline.slot(1)) != second
    }
  }

  @place_first(plan, queues, first)
  suits = @put_and_test(plan.steps[1], queues, second)
  prove every rows: List<Row> {
    if is_match(outline.rule, queues, rows)
        and rows.get(outline.slot(0)) == first
        and rows.get(outline.slot(1)) == second {
      suits
    }
  } by {
    can_try_steps(plan, 1, queues)
    @passes_second_step(rows, plan, queues)
  }

  not suits
}

// Puts a message in the slot of a plan's first step, without a test.
pub inline fn Frame.place_first(edit self, plan: Plan, queues: [Queue], row: Row) {
  @load_first(queues[plan.steps[0].lookup.channel], row)
  @rows[plan.steps[0].slot] = row
}

pub inline fn Frame.load_first(edit self, queue: Queue, row: Row) { @load(root, queue, row) }

inline fn Frame.load(edit self, first: Source, queue: Queue, row: Row) {
  claim @rows == old @rows and identical(@memos, old @memos)
  claim queue.age(row) == vacant or has_message(@values, first, queue, row)
  claim every source in 0..first { item_at(@values, source) == item_at(old @values, source) }

  fields = queue.fields(row)
  @values[first..first + fields.size].copy_from(fields)
}

// Tries a message for a step.
fn Frame.meets_conditions(edit self, step: Step, queues: [Queue], row: Row) -> Bool {
  @tries += 1
  @put_and_test(step, queues, row)
}

// The same, without counting a try.
inline fn Frame.put_and_test(edit self, step: Step, queues: [Queue], row: Row) -> Bool {
  claim @is_like(old self)
    and step.slot < @rows.size
    and @rows == with_row(old @rows, step.slot, row)
  claim every rule: CompiledRule {
    if can_try(step, rule, queues) and age_at(rule, queues, @rows, step.slot) != vacant {
      result == pass_tests(step, rule, queues, @values, @rows)
    }
  }

  @rows[step.slot] = row
  if step.sieve is some(sieve)
      and not sieve.passes_one(@values, queues[step.lookup.channel].fields(row)) {
    return false
  }

  @meets_extras(step, step.extras else return true, queues)
}

fn Frame.meets_extras(edit self, step: Step, extras: Extras, queues: [Queue]) -> Bool {
  claim @is_like(old self) and @rows == old @rows
  claim every rule: CompiledRule {
    if can_try(step, rule, queues)
        and step.extras is some(own)
        and own == extras
        and age_at(rule, queues, @rows, step.slot) != vacant {
      result == pass_extras(step, rule, queues, @values, @rows)
    }
  }

  fields = queues[step.lookup.channel].fields(@rows[step.slot])
  for sieve in extras.sieves {
    if not sieve.passes_one(@values, fields) { return false }
  }

  for done, filter in extras.filters {
    invariant @is_like(old self) and @rows == old @rows
    invariant every rule: CompiledRule {
      every each in extras.filters[..done] {
        if fits_slots(each, rule.slots) and has_queues(rule, queues) {
          each.passes(messages_in(rule, queues, @rows))
        }
      }
    }

    if @run(filter, queues) != :finished { return false }
  }

  true
}

fn Frame.fills_one_of(self, row: Row, slots: [Size]) -> Bool {
  slots.any(slot => @rows[slot] == row)
}

// Runs bytecode on the messages that are in the slots.
pub fn Frame.run(edit self, program: Program, queues: [Queue], now: Int = 0) -> Ending {
  claim @is_like(old self) and @rows == old @rows
  claim every rule: CompiledRule {
    if fits_slots(program, rule.slots) and has_queues(rule, queues) {
      (result == :finished) == program.passes(messages_in(rule, queues, @rows).at(now))
    }
  }

  if @registers.size < program.register_count { @registers.grow_to(program.register_count, 0) }
  for done, (register, value) in program.constants {
    invariant has_constants(@registers, program.constants[..done])

    @registers[register] = value
  }

  for done, input in program.fields {
    invariant has_fields(@registers, program.fields[..done], queues, @rows)

    @registers[input.register] = queues[input.channel].field(@rows[input.slot], input.offset)
  }

  prove every rule: CompiledRule {
    if fits_slots(program, rule.slots) and has_queues(rule, queues) {
      finishes(program.code, State { at: 0, registers: @registers, now })
        == program.passes(messages_in(rule, queues, @rows).at(now))
    }
  } by {
    program.runs_alike(
      State { at: 0, registers: @registers, now },
      messages_in(rule, queues, @rows).at(now),
    )
  }

  execute(program.code, edit @registers, edit @outbox, now)
}

// Fills the descendants of a step, and returns false if that can't be done.
//
// Each step takes its oldest message that leaves a way to fill the rest. Siblings don't affect each
// other, so this is also the combination that's oldest when compared in the order of the steps.
// allow(may-not-terminate): a child comes after its parent, so this is no deeper than the plan.
pub inline fn Frame.fill_children(edit self, plan: Plan, at: Size, queues: [Queue]) -> Bool {
  spec outline = plan.outline
  spec is_ready = (old self).is_placed(plan, at, queues)

  claim if is_ready {
    @follows(old self, queues) and @keeps_through(at, old self, outline)
  }

  claim if is_ready and result { outline.are_settled(at, at + 1, queues, @rows) }
  claim if is_ready and not result {
    @has_given_up() or leads_nowhere(outline, at, queues, old @rows)
  }

  children = plan.steps[at].children
  for done, child in children {
    invariant if is_ready {
      @follows(old self, queues) and @keeps_through(at, old self, outline)
    }

    invariant if is_ready { are_done(outline, children[..done], queues, @rows) }

    proof if is_ready { @is_ready_for_child(old self, plan, at, done, queues) }
    spec before = self
    if not @fill(plan, child, queues) {
      proof if is_ready {
        @is_stuck_with_child(old self, before, plan, at, child, queues)
      }

      return false
    }

    proof if is_ready { @leaves_siblings(before, plan, at, done, queues) }
  }

  proof children_lead_down(plan, at)
  true
}

// Fills a step and its descendants.
// allow(may-not-terminate): as above.
pub inline fn Frame.fill(edit self, plan: Plan, at: Size, queues: [Queue]) -> Bool {
  spec is_ready = (old self).is_ready(plan, at, queues)

  claim if is_ready { @has_filled(result, old self, plan, at, queues) }

  lookup = plan.steps[at].lookup
  oldest = queues[lookup.channel].bucket(lookup.index, @key_for(lookup))?.oldest
  proof if is_ready { @skips_to(oldest, 1, plan, at, queues) }
  @fill_from(plan, at, queues, oldest else return false)
}

fn Frame.fill_from(edit self, plan: Plan, at: Size, queues: [Queue], oldest: Row) -> Bool {
  spec is_ready = (old self).has_reached(oldest, plan, at, queues)

  claim if is_ready { @has_filled(result, old self, plan, at, queues) }

  step = plan.steps[at]
  queue = queues[step.lookup.channel]
  if step.memo is some(table) and @memos.get(table, queues, @rows[0]) is some(memo) {
    if memo.seen == queue.latest_revision { return @resume(plan, at, table, queues, memo.last) }
    last = @reconsider(plan, at, table, queues, memo) else return false
    proof if is_ready { @stays_ready(old self, plan, at, queues) }
    return @resume(plan, at, table, queues, last)
  }

  tries = @tries
  var from = oldest, is_known_enough = false
  loop {
    invariant if is_ready {
      @follows(old self, queues) and @keeps_above(at, old self, plan.outline)
    }

    invariant if is_ready { @has_reached(from, plan, at, queues) }

    found = @advance(plan, at, queues, from)
    if @has_given_up() { return false }
    if @tries - tries >= @long_scan and step.memo is some(table) {
      @remember(plan, at, table, queues, found)
    }

    proof if is_ready { @ends_scan(old self, found, plan, at, queues) }
    row = found else return false
    if step.children.is_empty() { return true }
    if @descend(plan, at, queues, row) { return true }
    if @has_given_up() { return false }

    // With 11 messages for 12 peers, the search would otherwise try all 11! orders of them.
    if step.extras is some(extras) and not is_known_enough {
      spec before = self
      if not @has_enough_for_peers(plan, at, extras, queues) { return false }
      proof if is_ready { @stays_ready(before, plan, at, queues) }
      is_known_enough = true
    }

    next = queue.newer(step.lookup.index, row)
    proof if is_ready { @skips_to(next, queue.age(row) + 1, plan, at, queues) }
    from = next else return false
  }
}

// Fills the descendants of a step that has just been given a message.
// allow(may-not-terminate): as above.
inline fn Frame.descend(edit self, plan: Plan, at: Size, queues: [Queue], row: Row) -> Bool {
  spec is_ready =
    (old self).has_stopped_at(row, plan, at, queues) and plan.steps[at].children.size > 0

  claim if is_ready {
    @follows(old self, queues) and @keeps_above(at, old self, plan.outline)
  }

  claim if is_ready and result { plan.outline.are_settled(at, at, queues, @rows) }
  claim if is_ready and not result and not @has_given_up() {
    @is_ready(plan, at, queues)
      and is_listed(plan.steps[at], queues, @values, row)
      and has_passed(plan, at, queues, @rows, age_or_end(plan, at, queues, row) + 1)
  }

  step = plan.steps[at]
  @load(step.first, queues[step.lookup.channel], row)
  proof if is_ready { @stays_ready(old self, plan, at, queues) }
  is_filled = @fill_children(plan, at, queues)
  proof if is_ready {
    @stays_ready(old self, plan, at, queues)
    @ends_descent(old self, row, plan, at, queues)
  }

  is_filled
}

// Scans for a step of a plan.
inline fn Frame.advance(edit self, plan: Plan, at: Size, queues: [Queue], from: Row) -> Row? {
  spec is_ready = (old self).has_reached(from, plan, at, queues)

  claim if is_ready {
    @follows(old self, queues) and @keeps_above(at, old self, plan.outline)
  }

  claim if is_ready and not @has_given_up() { @has_stopped_at(result, plan, at, queues) }

  found = @scan(plan.steps[at], queues, from)
  proof if is_ready and not @has_given_up() {
    can_try_steps(plan, at, queues)
    (old self).admits_what_suits(plan, at, queues)
    (old self).passes_on(
      age_or_end(plan, at, queues, from),
      age_or_end(plan, at, queues, found),
      plan,
      at,
      queues,
    )
    @stays_ready(old self, plan, at, queues)
    prove if found is some(row) { @rows == with_row(old @rows, plan.steps[at].slot, row) }
  }

  found
}

// Puts the first message from this one on that suits a step's ancestors in its slot.
pub inline fn Frame.scan(edit self, step: Step, queues: [Queue], from: Row) -> Row? {
  claim @is_like(old self) and differ_only_at(step.slot, old @rows, @rows)
  claim if result is some(row) { @rows.get(step.slot) == row }
  claim every rule: CompiledRule {
    if can_try(step, rule, queues)
        and is_listed(step, queues, @values, from)
        and not @has_given_up() {
      scanned = queues[step.lookup.channel]
      admits_none(
        step,
        rule,
        queues,
        @values,
        old @rows,
        scanned.age(from),
        scanned.age_or_end(result),
      )
        and if result is some(row) {
          scanned.age(row) >= scanned.age(from)
            and admits(step, rule, queues, @values, old @rows, row)
        }
    }
  }

  queue = queues[step.lookup.channel]
  var row = from
  loop {
    invariant @is_like(old self) and differ_only_at(step.slot, old @rows, @rows)
    invariant if is_listed(step, queues, @values, from) {
      is_listed(step, queues, @values, row) and queue.age(row) >= queue.age(from)
    }

    invariant every rule: CompiledRule {
      if can_try(step, rule, queues) and is_listed(step, queues, @values, from) {
        admits_none(step, rule, queues, @values, old @rows, queue.age(from), queue.age(row))
      }
    }

    if step.sieve is some(sieve) {
      (found, tries) = sift(sieve, @values, queue, step.lookup.index, row, @last_try - @tries)
      @tries += tries
      row = try found
    } else {
      @tries += 1
    }

    if @has_given_up() { return none }
    @rows[step.slot] = row
    prove @rows == with_row(old @rows, step.slot, row)
    extras = step.extras else return row
    if not @fills_one_of(row, extras.rivals) and @meets_extras(step, extras, queues) { return row }
    row = try queue.newer(step.lookup.index, row)
  }
}

// Returns the first message from this one on that passes a sieve, and how many it tried. If
// that's over `max_tries`, it's just where the scan stopped.
inline fn sift(
  sieve: Sieve,
  values: [Int],
  queue: Queue,
  index: Size,
  from: Row,
  max_tries: Int,
) -> (Row?, Int) {
  claim every key: Key {
    if queue.lists(index, key, from) and result.0 is some(row) {
      queue.lists(index, key, row) and queue.age(row) >= queue.age(from)
    }
  }

  claim every key: Key {
    if sieve.reads_within(queue.width) and queue.lists(index, key, from) {
      (if result.0 is some(row) and result.1 <= max_tries {
        sieve.lets_through(values, queue.content(row))
      })
        and every other: Row {
          if queue.lists(index, key, other)
              and queue.age(from) <= queue.age(other) < queue.age_or_end(result.0) {
            not sieve.lets_through(values, queue.content(other))
          }
        }
    }
  }

  limits = sieve.limits(source => values[source]) else return (none, 0)
  queue.find_from(
    index,
    from,
    max_tries,
    row => sieve.passes(limits, field => queue.field(row, field)),
  )
}

// Tries again the messages in a memo that have since been corrected, and cuts it short at the
// oldest that now suits. Returns where the memo then ends, or none if the search gives up.
fn Frame.reconsider(
  edit self,
  plan: Plan,
  at: Size,
  table: MemoTable,
  queues: [Queue],
  memo: Memo,
) -> Handle? {
  spec is_ready = (old self).is_ready(plan, at, queues)
    and plan.steps[at].memo == table
    and is_remembered_but(memo.seen, plan, at, queues, old @rows, memo.last.age)

  claim if is_ready {
    @follows(old self, queues) and @keeps_above(at, old self, plan.outline)
  }

  claim if is_ready {
    if result is some(end) {
      is_remembered(plan, at, queues, @rows, end.age)
    } else {
      @has_given_up()
    }
  }

  step = plan.steps[at]
  queue = queues[step.lookup.channel]
  rows = queue.revised_since(memo.seen, step.lookup.index, @key_for(step.lookup), memo.last.age)
  found = @first_to_pass(step, queues, rows)
  if @has_given_up() { return none }

  last = if found is some(row) {
    queue.older(step.lookup.index, row).map(older => queue.handle(older)) else no_message
  } else {
    memo.last
  }

  proof if is_ready {
    can_try_steps(plan, at, queues)
    (old self).revises_memo(memo.seen, rows, found, memo.last.age, last.age, plan, at, queues)
    @stays_ready(old self, plan, at, queues)
  }

  @memos.set(table, queues, @rows[0], last)
  last
}

// Returns the first of these messages that meets a step's conditions.
fn Frame.first_to_pass(edit self, step: Step, queues: [Queue], rows: [Row]) -> Row? {
  claim @is_like(old self) and differ_only_at(step.slot, old @rows, @rows)
  claim every rule: CompiledRule {
    if can_try(step, rule, queues) and not @has_given_up() {
      (old self).stops_in_time(result, rows, step, rule, queues)
    }
  }

  for done, row in rows {
    invariant @is_like(old self) and differ_only_at(step.slot, old @rows, @rows)
    invariant every rule: CompiledRule {
      if can_try(step, rule, queues) { (old self).fails_all(rows[..done], step, rule, queues) }
    }

    suits = @meets_conditions(step, queues, row)
    if @has_given_up() { return none }
    if suits { return row }
  }

  none
}

// Fills a step that has no children, from among the messages after `last`.
fn Frame.resume(
  edit self,
  plan: Plan,
  at: Size,
  table: MemoTable,
  queues: [Queue],
  last: Handle,
) -> Bool {
  spec is_ready = (old self).is_ready(plan, at, queues)
    and plan.steps[at].memo == table
    and is_remembered(plan, at, queues, old @rows, last.age)

  claim if is_ready { @has_filled(result, old self, plan, at, queues) }

  lookup = plan.steps[at].lookup
  next = queues[lookup.channel].first_after(
    lookup.index,
    @key_for(lookup),
    last,
    edit @signposts[lookup.channel],
  )
  proof if is_ready {
    @trusts_memo(last.age, plan, at, queues)
    @skips_to(next, last.age + 1, plan, at, queues)
  }

  found = @advance(plan, at, queues, next else return false)
  if @has_given_up() { return false }
  @remember(plan, at, table, queues, found)
  proof if is_ready { @ends_scan(old self, found, plan, at, queues) }
  found is not none
}

fn Frame.remember(edit self, plan: Plan, at: Size, table: MemoTable, queues: [Queue], found: Row?) {
  claim @rows == old @rows and @values == old @values
  claim if (old self).has_stopped_at(found, plan, at, queues) and plan.steps[at].memo == table {
    @follows(old self, queues) and @has_stopped_at(found, plan, at, queues)
  }

  lookup = plan.steps[at].lookup
  queue = queues[lookup.channel]
  last = if found is some(row) {
    queue.older(lookup.index, row)
  } else {
    queue.bucket(lookup.index, @key_for(lookup))?.newest
  }

  @memos.set(table, queues, @rows[0], last.map(row => queue.handle(row)))
}

// Whether a step and its peers can each have a message of their own, given the steps before them.
fn Frame.has_enough_for_peers(
  edit self,
  plan: Plan,
  at: Size,
  extras: Extras,
  queues: [Queue],
) -> Bool {
  spec is_ready = (old self).is_ready(plan, at, queues)

  proved require at < plan.steps.size
  proved require extras.peers == plan.steps[at].peers() and extras.rivals == plan.steps[at].rivals()
  claim @is_like(old self) and @keeps_above(at, old self, plan.outline)
  claim if is_ready and not result {
    @has_given_up() or plan.outline.is_stuck(at, queues, old @rows)
  }

  if extras.peers.is_empty() { return true }
  group = extras.peers + [at]
  proof peers_are_a_group(plan, at)
  if queues[plan.steps[at].lookup.channel].size() < extras.rivals.size + group.size {
    proof if is_ready { needs_one_each(plan, at, group, queues, @rows) }
    return false
  }

  var choices = List<List<Row>>()
  for done, member in group {
    invariant @is_like(old self)
      and @keeps_above(at, old self, plan.outline)
      and choices.size == done
    invariant every place, rows in choices {
      if is_ready {
        are_choices(rows, group.size, group[place], plan.outline, at, queues, old @rows)
      }
    }

    proof if is_ready { @stays_ready(old self, plan, at, queues) }
    choices.push(@choices_for(member, group.size, plan, proof_only(at), extras.rivals, queues))
    if @has_given_up() { return false }
  }

  is_enough = can_seat_all(choices)
  proof if is_ready and not is_enough {
    needs_a_seating(plan.outline, at, group, choices, queues, old @rows)
  }

  is_enough
}

// Lists the messages that would suit one of a group. With as many choices as the group has members,
// a step can always be seated last, so it stops there.
fn Frame.choices_for(
  edit self,
  member: Size,
  limit: Size,
  plan: Plan,
  at: ProofOnly<Size>,
  rivals: [Size],
  queues: [Queue],
) -> List<Row> {
  spec is_ready = (old self).is_ready(plan, at, queues)

  proved require is_in_group(member, plan.outline, at) and rivals == plan.steps[at].rivals()
  claim @is_like(old self) and differ_only_at(plan.steps[member].slot, old @rows, @rows)
  claim if is_ready and not @has_given_up() {
    are_choices(result, limit, member, plan.outline, at, queues, old @rows)
  }

  step = plan.steps[member]
  queue = queues[step.lookup.channel]
  var rows = List<Row>(), next = queue.bucket(step.lookup.index, @key_for(step.lookup))?.oldest
  proof if is_ready {
    can_try_steps(plan, member, queues)
    @can_test_peer(member, plan, at, queues)
  }

  while next is some(row) and rows.size < limit and not @has_given_up() {
    invariant @is_like(old self) and differ_only_at(step.slot, old @rows, @rows)
    invariant if next is some(ahead) { is_listed(step, queues, @values, ahead) }
    invariant queue.is_oldest_first(rows)
      and every listed in rows { queue.age(listed) < queue.age_or_end(next) }
    invariant every other: Row {
      if is_ready
          and queue.age(other) < queue.age_or_end(next)
          and (old self).is_choice(other, member, plan, at, queues) {
        rows.has(other)
      }
    }

    prove every other: Row {
      if queue.age(other) == queue.age(row) { other == row }
    }

    prove every rival in rivals {
      rival != step.slot and @rows.get(rival) == (old @rows).get(rival)
    }

    if not @fills_one_of(row, rivals) {
      if @meets_conditions(step, queues, row) { rows.push(row) }
      prove @rows == with_row(old @rows, step.slot, row)
    }

    next = queue.newer(step.lookup.index, row)
  }

  rows
}
