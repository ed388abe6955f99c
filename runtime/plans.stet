// Works out how to fill a rule's slots in a given order: which index each step looks in, which
// conditions it tries, and which earlier step to go back to if it finds nothing.

part proofs/plans

import ./assembler { Filter, fits_slots, is_in_slots, joined }
import ./buckets { Key, key_width }
import ./indexes { is_key_of }
import ./matches { channel_of, share_a_channel }
import ./outlines { Outline, are_apart, is_whole, outline_of }
import ./programs { Program, Term }
import ./queues { Queue, only_gained_indexes }
import ./rulebook { CompiledRule }
import ./semantics { item_at }
import ./shapes { Field, Shape }
import ./sieves { Scene, Sieve, Source, add_test, read_within, zero }
import ./stages {
  Binding, anchor, bindings_of, binds_all, depends, has_two_constants, is_binding, is_due,
  is_impossible, is_order, only_meets_lead, passes_stage, position, steps_read,
}
import ./trees { are_children, children_of, parents_of }

// Picks a bucket. Each part of the key comes from a source or a constant, and the other is zero.
pub data Lookup {
  channel: u32,
  index: u32 = 0,
  sources: [Source; key_width] = [zero; key_width],
  constants: Key = [0; key_width],
}

pub inline fn Lookup.key(self, known: fn(Source) -> Int) -> Key {
  [known(@sources[0]) | @constants[0], known(@sources[1]) | @constants[1]]
}

// The parts of a step that most steps don't have.
pub data Extras {
  sieves: List<Sieve>,
  filters: List<Program>,
  // Earlier slots on the same channel, whose messages this one can't have.
  rivals: List<Size>,
  // Later steps on the same channel whose conditions read only steps before this one. They and this
  // step have nothing to agree on but who gets which message.
  peers: List<Size>,
}

// Where a search remembers the messages that a step has turned down for each message in slot 0.
pub data MemoTable { number: u32, lead_channel: u32 }

// Fills one slot.
pub data Step {
  slot: Size,
  // Where the candidate's fields go.
  first: Source,
  lookup: Lookup,
  // The fields of the lookup's index.
  key_fields: List<Size>,
  sieve: Sieve?,
  extras: Box<Extras>?,
  memo: MemoTable? = none,
  // The steps form a tree, whose root is the first. No condition links the subtrees of two
  // children, so if one can't be filled, there's no use in trying other messages in its siblings.
  children: List<Size> = [],
}

// The fields of a plan's first message start here.
pub const root: Source = 1

// Reads a source when just the first message is known, which has these fields.
pub inline fn known_from(fields: [Int], source: Source) -> Int {
  if source < root { 0 } else { fields[source - root] }
}

// A plan from every slot takes space that's quadratic in the slots, so a larger rule doesn't keep
// them.
const max_planned_slots = 6

pub fn is_large(rule: CompiledRule) -> Bool { rule.slots.size > max_planned_slots }

// One slot, and then the others in their own order.
pub fn order_from(slot: Size, slot_count: Size) -> List<Size> {
  claim if slot < slot_count {
    is_whole(result, slot_count) and result[0] == slot and position(0, result) <= 1
  }

  order: List<Size> =
    List.filled_by(slot_count, at => if at == 0 { slot } else { at - Int(at <= slot) })
  prove every other in 0..slot_count { slot >= slot_count or order.has(other) } by {
    prove order[if other == slot { 0 } else { other + Int(other < slot) }] == other
  }

  order
}

pub type Plan { pub readonly steps: List<Step>, pub readonly outline: ProofOnly<Outline> }
  claim @steps.size == @outline.order.size
  claim every at, step in @steps { is_step_of(@outline, at, step) }
  claim every at, step in @steps { are_children(step.children, at, @outline.parents) }
  claim every at, step in @steps {
    if step.memo is some(table) {
      step.children.size == 0 and may_remember(@outline, at, table)
    }
  }
  claim every method { identical(@outline, old @outline) }

// `order` has the positions of some or all of the rule's slots. A condition that reads any other
// slot is left out. The steps can't be used until they've been given their indexes.
pub fn draft(rule: CompiledRule, order: [Size]) -> Plan {
  require is_order(order, rule.slots.size)
  claim result.is_for(rule, order) and result.has_no_memos()

  firsts = lay_out(rule, order)
  needs = List.filled_by(order.size, at => steps_read(rule, order, at))
  parents = parents_of(order.map(slot => rule.slots[slot].channel.number), needs)
  outline: ProofOnly<Outline> = proof_only(outline_of(rule, order, firsts, parents))
  var steps = List<Step>()
  for at in 0..order.size {
    invariant steps.size == at and every done, step in steps {
      is_step_of(outline, done, step)
        and are_children(step.children, done, parents)
        and step.memo is none
    }

    step = draft_step(rule, order, at, firsts, needs)
    steps.push(Step { ..step, children: children_of(at, parents) })
  }

  Plan { steps, outline }
}

fn lay_out(rule: CompiledRule, order: [Size]) -> List<Source> {
  proved require is_order(order, rule.slots.size)
  claim are_apart(rule, order, result, order.size)

  var firsts = List.filled(rule.slots.size, zero), next = root
  for at, slot in order {
    invariant are_apart(rule, order, firsts, at)
      and if at == 0 { next == root } else { next >= root }
    invariant every done in 0..at { firsts[order[done]] + rule.slots[order[done]].width <= next }

    firsts[slot] = next
    next += u32(rule.slots[slot].width)
  }

  firsts
}

// Drafts a plan, and adds the indexes that it needs to the queues.
pub fn plan(rule: CompiledRule, order: [Size], edit queues: [Queue]) -> Plan {
  claim result.is_for(rule, order) and result.has_no_memos() and result.has_indexes_in(queues)
  claim only_gained_indexes(old queues, queues)

  var drafted = draft(rule, order)
  for at in 0..drafted.steps.size {
    invariant every done in 0..at { drafted.steps[done].has_index_in(queues) }

    step = drafted.steps[at]
    drafted.set_index(at, queues[step.lookup.channel].index_on(step.key_fields))
  }

  drafted
}

pub fn Plan.set_index(edit self, at: Size, index: Size) { @steps[at].lookup.index = u32(index) }

// Gives a memo to each step that only has to suit slot 0. What it turns down is the same in any
// plan, so they all share the rule's tables, one for each slot from `first_table` on.
pub fn Plan.add_memos(edit self, rule: CompiledRule, first_table: Size) {
  proved require identical(rule, @outline.rule)
    and position(0, @outline.order) <= 1
    and @has_no_memos()
  claim @uses_tables_from(first_table)
  claim every at, step in @steps {
    step.lookup == (old @steps)[at].lookup and step.key_fields == (old @steps)[at].key_fields
  }

  lead_channel = rule.slots[0].channel.number
  for at in 1..@steps.size {
    edit step = @steps[at]
    if step.children.is_empty() and only_meets_lead(rule, step.slot) {
      step.memo = MemoTable { number: u32(first_table + step.slot), lead_channel }
    }
  }
}

fn draft_step(
  rule: CompiledRule,
  order: [Size],
  at: Size,
  firsts: [Source],
  needs: [List<Size>],
) -> Step {
  spec stage = Stage { rule, order, at, firsts }

  proved require stage.is_valid() and is_order(order, rule.slots.size)
  claim result.slot == order[at] and result.first == firsts[result.slot]
  claim result.lookup.channel == rule.slots[result.slot].channel.number
  claim result.memo is none and result.children.size == 0
  claim stage.is_decided_by(result.tests())
  claim stage.knows_source(result.lookup.sources[0])
    and stage.knows_source(result.lookup.sources[1])
  claim are_rivals(result.rivals(), rule, order, at)
    and are_peers(result.peers(), rule, order, at, needs)

  slot = order[at]
  bindings = bindings_of(rule, order, at)
  keyed = choose_key(bindings, slot)
  lookup = lookup_for(keyed, rule.slots[slot].channel.number, firsts)
  key_fields: List<Size> = keyed.map(part => part.offset)

  // The first step can be handed a message that didn't come from its own index.
  unkeyed = bindings.filter(binding => at == 0 or not keyed.has(binding))
  var sieves = List<Sieve>(), filters = List<Program>()
  if at == 0 and is_impossible(rule, order) {
    filters.push(Program.equality(Term { constant: 0 }, Term { constant: 1 }, rule.slots))
  }

  prove every binding in bindings { stage.can_test(binding) }
  add_bindings(edit sieves, edit filters, unkeyed, rule, order, at, firsts)
  add_filters(edit sieves, edit filters, rule, order, at, firsts)
  spec tests = Tests { lookup, key_fields, sieves, filters }
  proof stage.is_decided(tests, bindings, keyed, unkeyed)

  sieve = if sieves.is_empty() { none } else { some(sieves.remove(0)) }
  (rivals, peers) = on_same_channel(rule, order, at, needs)
  var extras: Box<Extras>? = none
  if sieves.size + filters.size + rivals.size + peers.size > 0 {
    extras = Box.of(Extras { sieves, filters, rivals, peers })
  }

  step = Step { slot, first: firsts[slot], lookup, key_fields, sieve, extras }
  step
}

fn lookup_for(keyed: [Binding], channel: u32, firsts: [Source]) -> Lookup {
  require keyed.size <= key_width
  claim result.channel == channel and result.index == 0
  claim has_part(result, 0, keyed, firsts) and has_part(result, 1, keyed, firsts)

  var lookup = Lookup { channel }
  for part in 0..key_width {
    binding = keyed.get(part) else break
    lookup.sources[part] = source_of(binding.source.field, firsts)
    lookup.constants[part] = binding.source.constant
  }

  lookup
}

// Returns a step's rivals and its peers.
fn on_same_channel(
  rule: CompiledRule,
  order: [Size],
  at: Size,
  needs: [List<Size>],
) -> (List<Size>, List<Size>) {
  proved require is_order(order, rule.slots.size)
  claim are_rivals(result.0, rule, order, at) and are_peers(result.1, rule, order, at, needs)

  channel = rule.slots[order[at]].channel.number
  rivals = order[..at].filter(slot => rule.slots[slot].channel.number == channel)
  var peers = List<Size>()
  for other in at + 1..order.size {
    invariant are_peers(peers, rule, order, at, needs) and every peer in peers { peer < other }

    if rule.slots[order[other]].channel.number == channel and needs[other].all(need => need < at) {
      peers.push(other)
    }
  }

  (rivals, peers)
}

// These two put conditions into sieves, or into `programs` if no sieve can test them.
fn add_bindings(
  edit sieves: List<Sieve>,
  edit programs: List<Program>,
  bindings: [Binding],
  rule: CompiledRule,
  order: [Size],
  at: Size,
  firsts: [Source],
) {
  spec stage = Stage { rule, order, at, firsts }

  proved require stage.is_valid() and stage.can_run(sieves, programs)
  proved require every binding in bindings { stage.can_test(binding) }
  claim stage.can_run(sieves, programs)
  claim every scene: Scene {
    if stage.is_set(scene) {
      stage.passes(sieves, programs, scene)
        == (stage.passes(old sieves, old programs, scene) and stage.keeps(bindings, scene))
    }
  }

  slot = order[at]
  for done, binding in bindings {
    invariant every scene: Scene {
      if stage.is_set(scene) {
        stage.passes(sieves, programs, scene)
          == (stage.passes(old sieves, old programs, scene)
            and stage.keeps(bindings[..done], scene))
      }
    }

    own = binding.own_term(slot)
    Term { field: other, constant } = binding.source
    if other?.slot == slot or constant == Int.min_value() {
      programs.push(Program.equality(own, binding.source, rule.slots))
    } else {
      add_test(edit sieves, :ordered(other, constant, own.field), slot, source_of(other, firsts))
      add_test(edit sieves, :ordered(own.field, -constant, other), slot, source_of(other, firsts))
    }
  }
}

fn add_filters(
  edit sieves: List<Sieve>,
  edit programs: List<Program>,
  rule: CompiledRule,
  order: [Size],
  at: Size,
  firsts: [Source],
) {
  spec stage = Stage { rule, order, at, firsts }

  proved require stage.is_valid() and stage.can_run(sieves, programs)
  claim stage.can_run(sieves, programs)
  claim every scene: Scene {
    if stage.is_set(scene) {
      stage.passes(sieves, programs, scene)
        == (stage.passes(old sieves, old programs, scene) and stage.meets(rule.filters, scene))
    }
  }

  slot = order[at]
  var coded = List<Filter>()
  for done, filter in rule.filters {
    invariant every scene: Scene {
      if stage.is_set(scene) {
        (stage.passes(sieves, programs, scene)
            and every each in coded { each.holds(scene.messages) })
          == (stage.passes(old sieves, old programs, scene)
            and stage.meets(rule.filters[..done], scene))
      }
    }

    if not is_due(filter, order, at) { continue }
    if filter.shape is some(shape) {
      proof stage.can_sieve(done, shape)
      add_test(edit sieves, shape, slot, source_of(shape.other_side(slot), firsts))
    } else {
      coded.push(filter)
    }
  }

  if not coded.is_empty() { programs.push(joined(coded, rule.slots, rule.inputs)) }
}

fn source_of(field: Field?, firsts: [Source]) -> Source {
  claim result == place_of(field, firsts)

  if field is some(known) { firsts[known.slot] + u32(known.offset) } else { zero }
}

// If there are more bindings than a key can hold, constants are the first to be left out, since a
// flag such as "checked" tells few messages apart. The rest go in the order of their fields, so
// that rules which name them in different orders share an index.
fn choose_key(bindings: [Binding], slot: Size) -> List<Binding> {
  claim result.size <= key_width
  claim every binding in result { bindings.has(binding) and binding.source.slot() != slot }

  usable = bindings
    .filter(binding => binding.source.slot() != slot)
    .sorted_by(binding => binding.source.slot() is none)

  usable.first_items(key_width).sorted_by(binding => binding.offset)
}
