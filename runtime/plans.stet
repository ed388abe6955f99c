// Works out how to fill a rule's slots in a given order: which index each step looks in, which
// conditions it tries, and which earlier step to go back to if it finds nothing.

import ./buckets { Key, key_width }
import ./programs { Program, Term }
import ./queues { Queue }
import ./rulebook { CompiledRule }
import ./shapes { Field }
import ./sieves { Sieve, Source, add_test, zero }
import ./stages { Binding, bindings_of, is_due, is_impossible, steps_read }
import ./trees { parents_of }

// Picks a bucket. Each part of the key comes from a source or a constant, and the other is zero.
pub data Lookup {
  channel: u32,
  index: u32 = 0,
  sources: [Source; key_width] = [zero; key_width],
  constants: Key = [0; key_width],
}

pub inline fn Lookup.key(self, known: fn(Source) -> Int) -> Key {
  [known(@sources[0]) | @constants[0], known(@sources[1]) | @constants[1]]
}

// The parts of a step that most steps don't have.
pub data Extras {
  sieves: List<Sieve>,
  filters: List<Program>,
  // Earlier slots on the same channel, whose messages this one can't have.
  rivals: List<Size>,
  // Later steps on the same channel whose conditions read only steps before this one. They and this
  // step have nothing to agree on but who gets which message.
  peers: List<Size>,
}

// Where a search remembers the messages that a step has turned down for each message in slot 0.
pub data MemoTable { number: u32, lead_channel: u32 }

// Fills one slot.
pub data Step {
  slot: Size,
  // Where the candidate's fields go.
  first: Source,
  lookup: Lookup,
  // The fields of the lookup's index.
  key_fields: List<Size>,
  sieve: Sieve?,
  extras: Box<Extras>?,
  memo: MemoTable? = none,
  // The steps form a tree, whose root is the first. No condition links the subtrees of two
  // children, so if one can't be filled, there's no use in trying other messages in its siblings.
  children: List<Size> = [],
}

// The fields of a plan's first message start here.
pub const root: Source = 1

// Reads a source when just the first message is known, which has these fields.
pub inline fn known_from(fields: [Int], source: Source) -> Int {
  if source < root { 0 } else { fields[source - root] }
}

// A plan from every slot takes space that's quadratic in the slots, so a larger rule doesn't keep
// them.
pub const max_planned_slots = 6

// One slot, and then the others in their own order.
pub fn order_from(slot: Size, slot_count: Size) -> List<Size> {
  List.filled_by(slot_count, at => if at == 0 { slot } else { at - Int(at <= slot) })
}

// `order` has the positions of some or all of the rule's slots. A condition that reads any other
// slot is left out. The steps can't be used until they've been given their indexes.
pub fn draft(rule: CompiledRule, order: [Size]) -> List<Step> {
  var firsts = List.filled(rule.slots.size, zero), next = root
  for slot in order {
    firsts[slot] = next
    next += u32(rule.slots[slot].width)
  }

  needs = List.filled_by(order.size, at => steps_read(rule, order, at))
  var steps = List.filled_by(order.size, at => draft_step(rule, order, at, firsts, needs))
  parents = parents_of(steps.map(step => step.lookup.channel), needs)
  for at in 1..steps.size { steps[parents[at]].children.push(at) }
  steps
}

// Drafts a plan, and adds the indexes that it needs to the queues.
pub fn plan(rule: CompiledRule, order: [Size], edit queues: [Queue]) -> List<Step> {
  var steps = draft(rule, order)
  for edit step in steps {
    step.lookup.index = u32(queues[step.lookup.channel].index_on(step.key_fields))
  }

  steps
}

// A step with a memo only has to suit slot 0, so what it turns down is the same in any plan.
pub fn share_memos(edit steps: [Step], forward: [Step]) {
  lead = steps.find_where(step => step.slot == 0) else return
  for edit step in steps[lead + 1..] { step.memo = forward[step.slot].memo }
}

fn draft_step(
  rule: CompiledRule,
  order: [Size],
  at: Size,
  firsts: [Source],
  needs: [List<Size>],
) -> Step {
  slot = order[at]
  layout = rule.slots[slot]
  bindings = bindings_of(rule, order, at)
  keyed = choose_key(bindings, slot)
  var lookup = Lookup { channel: layout.channel.number }
  for part, binding in keyed {
    lookup.sources[part] = source_of(binding.source.field, firsts)
    lookup.constants[part] = binding.source.constant
  }

  // The first step can be handed a message that didn't come from its own index.
  unkeyed = bindings.filter(binding => at == 0 or not keyed.has(binding))
  var sieves = List<Sieve>()
  filters = add_conditions(edit sieves, rule, order, at, unkeyed, firsts)
  sieve = if sieves.is_empty() { none } else { some(sieves.remove(0)) }

  var rivals = List<Size>(), peers = List<Size>()
  for other, other_slot in order {
    if rule.slots[other_slot].channel != layout.channel { continue }
    if other < at { rivals.push(other_slot) }
    if other > at and needs[other].all(need => need < at) { peers.push(other) }
  }

  var extras: Box<Extras>? = none
  if sieves.size + filters.size + rivals.size + peers.size > 0 {
    extras = Box.of(Extras { sieves, filters, rivals, peers })
  }

  key_fields: List<Size> = keyed.map(part => part.offset)
  Step { slot, first: firsts[slot], lookup, key_fields, sieve, extras }
}

// Puts the conditions that are due at a step into sieves, and returns the bytecode of those
// that no sieve can test.
fn add_conditions(
  edit sieves: List<Sieve>,
  rule: CompiledRule,
  order: [Size],
  at: Size,
  bindings: [Binding],
  firsts: [Source],
) -> List<Program> {
  slot = order[at]
  var programs = List<Program>()
  if at == 0 and is_impossible(rule, order) { programs.push(Program.new([:reject], [], [])) }
  for binding in bindings {
    own = Field { slot, offset: binding.offset }
    Term { field: other, constant } = binding.source
    if other?.slot == slot or constant == Int.min_value() {
      programs.push(Program.equality(Term { field: own }, binding.source, rule.slots))
    } else {
      add_test(edit sieves, :ordered(other, constant, own), slot, source_of(other, firsts))
      add_test(edit sieves, :ordered(own, -constant, other), slot, source_of(other, firsts))
    }
  }

  for filter in rule.filters {
    if not is_due(filter, order, at) { continue }
    if filter.shape is some(shape) {
      add_test(edit sieves, shape, slot, source_of(shape.other_side(slot), firsts))
    } else {
      programs.push(filter.program)
    }
  }

  programs
}

fn source_of(field: Field?, firsts: [Source]) -> Source {
  if field is some(known) { firsts[known.slot] + u32(known.offset) } else { zero }
}

// If there are more bindings than a key can hold, constants are the first to be left out, since a
// flag such as "checked" tells few messages apart. The rest go in the order of their fields, so
// that rules which name them in different orders share an index.
fn choose_key(bindings: [Binding], slot: Size) -> List<Binding> {
  usable = bindings
    .filter(binding => binding.source.slot() != slot)
    .sorted_by(binding => binding.source.slot() is none)

  usable.first_items(key_width).sorted_by(binding => binding.offset)
}
