// Follows a plan through the queues, to find the oldest messages that fill its steps.

import ./buckets { Key, Row, key_width, no_key }
import ./bytecode { Outbox, execute }
import ./plans { Step }
import ./queues { Queue, Serial }
import ./rulebook { CompiledRule }
import ./seating { can_seat_all }

// The messages that are in a rule's slots so far.
pub data Frame {
  registers: List<i128>,
  rows: List<Row>,
  // Filters leave this empty.
  outbox: Outbox = Outbox {},
  // How many messages have been tried. Tests use it to measure work without a clock.
  tries: Int = 0,
}

pub fn Frame.new(rule: CompiledRule) -> Frame {
  Frame { registers: rule.registers, rows: List.filled(rule.slots.size, u32(0)) }
}

// Returns the key that a step looks up. Its ancestors have to be filled.
pub fn Frame.key_for(self, step: Step) -> Key {
  var key = no_key
  for part in 0..key_width {
    if part < step.key.size { key[part] = Int(@registers[step.key[part]]) }
  }

  key
}

// Puts a message in a step's slot, and returns whether it suits the step's ancestors. Unless this
// is the first step, the message has to have the step's key.
pub fn Frame.try_message(edit self, step: Step, queue: Queue, row: Row) -> Bool {
  not @is_held(row, step.rivals) and @meets_conditions(step, queue, row)
}

fn Frame.is_held(self, row: Row, slots: [Size]) -> Bool { slots.any(slot => @rows[slot] == row) }

fn Frame.meets_conditions(edit self, step: Step, queue: Queue, row: Row) -> Bool {
  @tries += 1
  @rows[step.slot] = row
  for offset, value in queue.fields(row) { @registers[step.first + offset] = value }
  step.filter.is_empty() or execute(step.filter, edit @registers, edit @outbox) == :finished
}

// Whether a message with this serial or a higher one suits the step's ancestors.
pub fn Frame.suits_any_since(edit self, step: Step, queues: [Queue], since: Serial) -> Bool {
  queue = queues[step.channel]
  var next = queue.bucket(step.index, @key_for(step))?.newest
  while next is some(row) and queue.serial(row) >= since {
    if @try_message(step, queue, row) { return true }
    next = queue.older(step.index, row)
  }

  false
}

// Fills a step and its descendants, and returns false if that can't be done.
//
// Each step takes its oldest message that leaves a way to fill the rest. Siblings don't affect each
// other, so this is also the combination that's oldest when compared in the order of the steps.
// allow(may-not-terminate): a child comes after its parent, so this is no deeper than the plan.
pub fn Frame.fill(edit self, steps: [Step], at: Size, queues: [Queue]) -> Bool {
  step = steps[at]
  queue = queues[step.channel]
  var row = (queue.bucket(step.index, @key_for(step)) else return false).oldest
  var is_known_enough = step.peers.is_empty()
  loop {
    if @try_message(step, queue, row) {
      if @fill_children(steps, at, queues) { return true }

      // With 11 messages for 12 peers, the search would otherwise try all 11! orders of them.
      if not is_known_enough and not @has_enough_for_peers(steps, at, queue) { return false }
      is_known_enough = true
    }

    row = queue.newer(step.index, row) else return false
  }
}

// Whether a step and its peers can each have a message of their own, given the steps before them.
fn Frame.has_enough_for_peers(edit self, steps: [Step], at: Size, queue: Queue) -> Bool {
  rivals = steps[at].rivals
  group = steps[at].peers + [at]
  if queue.size() < rivals.size + group.size { return false }

  choices = group.map(member => {
    step = steps[member]
    var rows = List<Row>(), next = queue.bucket(step.index, @key_for(step))?.oldest

    // With as many choices as the group has members, a step can always be seated last.
    while next is some(row) and rows.size < group.size {
      if not @is_held(row, rivals) and @meets_conditions(step, queue, row) { rows.push(row) }
      next = queue.newer(step.index, row)
    }

    rows
  })

  can_seat_all(choices)
}

pub fn Frame.fill_children(edit self, steps: [Step], at: Size, queues: [Queue]) -> Bool {
  for child in steps[at].children {
    if not @fill(steps, child, queues) { return false }
  }

  true
}
