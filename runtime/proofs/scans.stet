// What a step's own tests say of a message, whatever plan the step came from.

part of search

// Whether nothing has changed that a search reads, except perhaps the rows.
pub spec fn Frame.is_like(self, before: Frame) -> Bool {
  @values == before.values and identical(@memos, before.memos)
}

spec fn differ_only_at(slot: Size, rows: [Row], others: [Row]) -> Bool {
  rows.size == others.size and every other, row in rows { other == slot or others[other] == row }
}

spec fn has_constants(registers: [i128], constants: [(u32, Int)]) -> Bool {
  every constant in constants {
    constant.0 < registers.size and registers[constant.0] == constant.1
  }
}

spec fn has_fields(registers: [i128], fields: [FieldInput], queues: [Queue], rows: [Row]) -> Bool {
  every input in fields {
    input.register < registers.size
      and input.slot < rows.size
      and queues.get(input.channel) is some(queue)
      and (input.offset >= queue.width
        or registers[input.register] == item_at(queue.content(rows[input.slot]), input.offset))
  }
}

spec fn can_try(step: Step, rule: CompiledRule, queues: [Queue]) -> Bool {
  has_queues(rule, queues)
    and step.lookup.channel == channel_of(rule, step.slot)
    and (if step.sieve is some(sieve) { sieve.reads_within(queues[step.lookup.channel].width) })
    and if step.extras is some(extras) {
      every filter in extras.filters { fits_slots(filter, rule.slots) }
    }
}

spec fn pass_extras(
  step: Step,
  rule: CompiledRule,
  queues: [Queue],
  values: [Int],
  rows: [Row],
) -> Bool {
  extras = step.extras else return true
  (every sieve in extras.sieves {
    sieve.lets_through(values, content_at(rule, queues, rows, step.slot))
  }) and every filter in extras.filters { filter.passes(messages_in(rule, queues, rows)) }
}

spec fn pass_tests(
  step: Step,
  rule: CompiledRule,
  queues: [Queue],
  values: [Int],
  rows: [Row],
) -> Bool {
  pass_extras(step, rule, queues, values, rows)
    and if step.sieve is some(sieve) {
      sieve.lets_through(values, content_at(rule, queues, rows, step.slot))
    }
}

// Whether a message is in the bucket that a step looks in.
pub spec fn is_listed(step: Step, queues: [Queue], values: [Int], row: Row) -> Bool {
  queues.get(step.lookup.channel) is some(queue)
    and queue.lists(step.lookup.index, step.lookup.key_in(values), row)
}

spec fn admits(
  step: Step,
  rule: CompiledRule,
  queues: [Queue],
  values: [Int],
  rows: [Row],
  row: Row,
) -> Bool {
  tried = with_row(rows, step.slot, row)
  is_listed(step, queues, values, row)
    and pass_tests(step, rule, queues, values, tried)
    and step.slot < rows.size
    and every rival in step.rivals() { tried.get(rival) != row }
}

spec fn admits_none(
  step: Step,
  rule: CompiledRule,
  queues: [Queue],
  values: [Int],
  rows: [Row],
  from: Int,
  end: Int,
) -> Bool {
  every row: Row {
    if queues.get(step.lookup.channel) is some(queue) and from <= queue.age(row) < end {
      not admits(step, rule, queues, values, rows, row)
    }
  }
}

spec fn Frame.fails_all(
  self,
  tried: [Row],
  step: Step,
  rule: CompiledRule,
  queues: [Queue],
) -> Bool {
  every row in tried {
    queues[step.lookup.channel].age(row) == vacant
      or not pass_tests(step, rule, queues, @values, with_row(@rows, step.slot, row))
  }
}

// `found` is one of these messages, if it's any, and none before it passes the step's tests.
spec fn Frame.stops_in_time(
  self,
  found: Row?,
  rows: [Row],
  step: Step,
  rule: CompiledRule,
  queues: [Queue],
) -> Bool {
  row = found else return @fails_all(rows, step, rule, queues)
  any at, each in rows { each == row and @fails_all(rows[..at], step, rule, queues) }
}
