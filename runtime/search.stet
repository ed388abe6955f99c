// Follows a plan through the queues, to find the oldest messages that fill its steps.

part proofs/search

import ./assembler { fits_slots }
import ./buckets { Key, Row }
import ./bytecode { Ending, Outbox, State, execute }
import ./matches { age_at, channel_of, content_at, has_queues, messages_in }
import ./memos { Memos }
import ./outlines { with_row }
import ./plans { Extras, Lookup, MemoTable, Plan, Step, root }
import ./programs { FieldInput, Program }
import ./queues { Cursor, Handle, Queue, vacant }
import ./rulebook { CompiledRule }
import ./seating { can_seat_all }
import ./semantics { item_at }
import ./sieves { Sieve, Source, read_within }

// It's cheaper to repeat a shorter scan than to remember it.
const long_scan = 24

// The messages that are in a rule's slots so far. One frame serves all of a machine's rules.
pub data Frame {
  // A zero, and then the fields of each step's message.
  values: List<Int>,
  // By slot.
  rows: List<Row>,
  registers: List<i128> = [],
  // Filters leave this empty.
  outbox: Outbox = Outbox {},
  memos: Memos = Memos.new(),
  // Tests lower this, so that short queues have memos too.
  long_scan: Int = long_scan,
  // How many messages have been tried. Tests use it to measure work without a clock.
  tries: Int = 0,
}

pub fn Frame.new(rules: [CompiledRule]) -> Frame {
  var fields = 0, slots = 0
  for rule in rules {
    fields = max(fields, rule.slots.sum(layout => layout.width))
    slots = max(slots, rule.slots.size)
  }

  Frame { values: List.filled(1 + fields, 0), rows: List.filled(slots, u32(0)) }
}

// The steps that the key reads have to be filled.
pub inline fn Frame.key_for(self, lookup: Lookup) -> Key { lookup.key(source => @values[source]) }

pub inline fn Frame.has_bucket(self, lookup: Lookup, queues: [Queue]) -> Bool {
  queues[lookup.channel].bucket(lookup.index, @key_for(lookup)) is not none
}

// Puts a message in the slot of a plan's first step, and returns whether it meets its conditions.
pub fn Frame.try_first(edit self, step: Step, queues: [Queue], row: Row) -> Bool {
  @load_first(queues[step.lookup.channel], row)
  @meets_conditions(step, queues, row)
}

pub inline fn Frame.load_first(edit self, queue: Queue, row: Row) { @load(root, queue, row) }

inline fn Frame.load(edit self, first: Source, queue: Queue, row: Row) {
  fields = queue.fields(row)
  @values[first..first + fields.size].copy_from(fields)
}

fn Frame.meets_conditions(edit self, step: Step, queues: [Queue], row: Row) -> Bool {
  claim @is_like(old self)
    and step.slot < @rows.size
    and @rows == with_row(old @rows, step.slot, row)
  claim every rule: CompiledRule {
    if can_try(step, rule, queues) and age_at(rule, queues, @rows, step.slot) != vacant {
      result == pass_tests(step, rule, queues, @values, @rows)
    }
  }

  @tries += 1
  @rows[step.slot] = row
  if step.sieve is some(sieve)
      and not sieve.passes_one(@values, queues[step.lookup.channel].fields(row)) {
    return false
  }

  @meets_extras(step, step.extras else return true, queues)
}

fn Frame.meets_extras(edit self, step: Step, extras: Extras, queues: [Queue]) -> Bool {
  claim @is_like(old self) and @rows == old @rows
  claim every rule: CompiledRule {
    if can_try(step, rule, queues)
        and step.extras is some(own)
        and own == extras
        and age_at(rule, queues, @rows, step.slot) != vacant {
      result == pass_extras(step, rule, queues, @values, @rows)
    }
  }

  fields = queues[step.lookup.channel].fields(@rows[step.slot])
  for sieve in extras.sieves {
    if not sieve.passes_one(@values, fields) { return false }
  }

  for done, filter in extras.filters {
    invariant @is_like(old self) and @rows == old @rows
    invariant every rule: CompiledRule {
      every each in extras.filters[..done] {
        if fits_slots(each, rule.slots) and has_queues(rule, queues) {
          each.passes(messages_in(rule, queues, @rows))
        }
      }
    }

    if @run(filter, queues) != :finished { return false }
  }

  true
}

fn Frame.is_held(self, row: Row, slots: [Size]) -> Bool { slots.any(slot => @rows[slot] == row) }

// Runs bytecode on the messages that are in the slots.
pub fn Frame.run(edit self, program: Program, queues: [Queue]) -> Ending {
  claim @is_like(old self) and @rows == old @rows
  claim every rule: CompiledRule {
    if fits_slots(program, rule.slots) and has_queues(rule, queues) {
      (result == :finished) == program.passes(messages_in(rule, queues, @rows))
    }
  }

  if @registers.size < program.register_count { @registers.grow_to(program.register_count, 0) }
  for done, (register, value) in program.constants {
    invariant has_constants(@registers, program.constants[..done])

    @registers[register] = value
  }

  for done, input in program.fields {
    invariant has_constants(@registers, program.constants)
    invariant has_fields(@registers, program.fields[..done], queues, @rows)

    @registers[input.register] = queues[input.channel].field(@rows[input.slot], input.offset)
  }

  prove every rule: CompiledRule {
    if fits_slots(program, rule.slots) and has_queues(rule, queues) {
      bytecode.finishes(program.code, State { at: 0, registers: @registers })
        == program.passes(messages_in(rule, queues, @rows))
    }
  } by {
    program.runs_alike(State { at: 0, registers: @registers }, messages_in(rule, queues, @rows))
  }

  execute(program.code, edit @registers, edit @outbox)
}

// Fills the descendants of a step, and returns false if that can't be done.
//
// Each step takes its oldest message that leaves a way to fill the rest. Siblings don't affect each
// other, so this is also the combination that's oldest when compared in the order of the steps.
// allow(may-not-terminate): a child comes after its parent, so this is no deeper than the plan.
pub inline fn Frame.fill_children(edit self, plan: Plan, at: Size, queues: [Queue]) -> Bool {
  for child in plan.steps[at].children {
    step = plan.steps[child]
    bucket = queues[step.lookup.channel].bucket(step.lookup.index, @key_for(step.lookup))
    if not @fill_from(plan, child, queues, (bucket else return false).oldest) { return false }
  }

  true
}

// Fills a step and its descendants.
pub fn Frame.fill(edit self, plan: Plan, at: Size, queues: [Queue]) -> Bool {
  lookup = plan.steps[at].lookup
  bucket = queues[lookup.channel].bucket(lookup.index, @key_for(lookup)) else return false
  @fill_from(plan, at, queues, bucket.oldest)
}

fn Frame.fill_from(edit self, plan: Plan, at: Size, queues: [Queue], oldest: Row) -> Bool {
  step = plan.steps[at]
  if step.memo is some(table) and @memos.get(table, queues, @rows[0]) is some(last) {
    return @resume(step, table, queues, last)
  }

  queue = queues[step.lookup.channel]
  tries = @tries
  var from = oldest, is_known_enough = false
  loop {
    found = @scan(step, queues, from)
    if @tries - tries >= @long_scan and step.memo is some(table) {
      @remember(step, table, queues, found)
    }

    row = found else return false
    if step.children.is_empty() { return true }
    @load(step.first, queue, row)
    if @fill_children(plan, at, queues) { return true }

    // With 11 messages for 12 peers, the search would otherwise try all 11! orders of them.
    if step.extras is some(extras) and not is_known_enough {
      if not @has_enough_for_peers(plan, at, extras, queues) { return false }
      is_known_enough = true
    }

    from = queue.newer(step.lookup.index, row) else return false
  }
}

// Puts the first message from this one on that suits a step's ancestors in its slot.
pub inline fn Frame.scan(edit self, step: Step, queues: [Queue], from: Row) -> Row? {
  claim @is_like(old self) and differ_only_at(step.slot, old @rows, @rows)
  claim if result is some(row) { @rows.get(step.slot) == row }
  claim every rule: CompiledRule {
    if can_try(step, rule, queues) and is_listed(step, queues, @values, from) {
      scanned = queues[step.lookup.channel]
      admits_none(
        step,
        rule,
        queues,
        @values,
        old @rows,
        scanned.age(from),
        scanned.age_or_end(result),
      )
        and if result is some(row) {
          scanned.age(row) >= scanned.age(from)
            and admits(step, rule, queues, @values, old @rows, row)
        }
    }
  }

  queue = queues[step.lookup.channel]
  var row = from
  loop {
    invariant @is_like(old self) and differ_only_at(step.slot, old @rows, @rows)
    invariant if is_listed(step, queues, @values, from) {
      is_listed(step, queues, @values, row) and queue.age(row) >= queue.age(from)
    }

    invariant every rule: CompiledRule {
      if can_try(step, rule, queues) and is_listed(step, queues, @values, from) {
        admits_none(step, rule, queues, @values, old @rows, queue.age(from), queue.age(row))
      }
    }

    if step.sieve is some(sieve) {
      (found, tries) = sift(sieve, @values, queue, step.lookup.index, row)
      @tries += tries
      row = try found
    } else {
      @tries += 1
    }

    @rows[step.slot] = row
    prove @rows == with_row(old @rows, step.slot, row)
    extras = step.extras else return row
    if not @is_held(row, extras.rivals) and @meets_extras(step, extras, queues) { return row }
    row = try queue.newer(step.lookup.index, row)
  }
}

// Returns the first message from this one on that passes a sieve, and how many it tried.
inline fn sift(sieve: Sieve, values: [Int], queue: Queue, index: Size, from: Row) -> (Row?, Int) {
  claim every key: Key {
    if sieve.reads_within(queue.width) and queue.lists(index, key, from) {
      (if result.0 is some(row) {
        queue.lists(index, key, row)
          and queue.age(row) >= queue.age(from)
          and sieve.lets_through(values, queue.content(row))
      })
        and every other: Row {
          if queue.lists(index, key, other)
              and queue.age(from) <= queue.age(other) < queue.age_or_end(result.0) {
            not sieve.lets_through(values, queue.content(other))
          }
        }
    }
  }

  limits = sieve.limits(source => values[source]) else return (none, 0)
  queue.find_from(index, from, row => sieve.passes(limits, field => queue.field(row, field)))
}

// Fills a step that has no children, from among the messages after `last`.
fn Frame.resume(edit self, step: Step, table: MemoTable, queues: [Queue], last: Handle) -> Bool {
  key = @key_for(step.lookup)
  var cursor = Cursor { index: step.lookup.index, key, from: last.serial + 1, previous: last }
  next = queues[step.lookup.channel].seek(edit cursor) else return false
  found = @scan(step, queues, next)
  @remember(step, table, queues, found)
  found is not none
}

fn Frame.remember(edit self, step: Step, table: MemoTable, queues: [Queue], found: Row?) {
  queue = queues[step.lookup.channel]
  last = if found is some(row) {
    queue.older(step.lookup.index, row)
  } else {
    queue.bucket(step.lookup.index, @key_for(step.lookup))?.newest
  }

  @memos.set(table, queues, @rows[0], last.map(row => queue.handle(row)))
}

// Whether a step and its peers can each have a message of their own, given the steps before them.
fn Frame.has_enough_for_peers(
  edit self,
  plan: Plan,
  at: Size,
  extras: Extras,
  queues: [Queue],
) -> Bool {
  if extras.peers.is_empty() { return true }
  queue = queues[plan.steps[at].lookup.channel]
  group = extras.peers + [at]
  if queue.size() < extras.rivals.size + group.size { return false }

  choices = group.map(member => {
    step = plan.steps[member]
    var rows = List<Row>(), next = queue.bucket(step.lookup.index, @key_for(step.lookup))?.oldest

    // With as many choices as the group has members, a step can always be seated last.
    while next is some(row) and rows.size < group.size {
      if not @is_held(row, extras.rivals) and @meets_conditions(step, queues, row) {
        rows.push(row)
      }

      next = queue.newer(step.lookup.index, row)
    }

    rows
  })

  can_seat_all(choices)
}
