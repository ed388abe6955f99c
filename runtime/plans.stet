// Works out how to fill a rule's slots in a given order: which index each step looks in, which
// conditions it tries, and which earlier step to go back to if it finds nothing.

import ./buckets { key_width }
import ./bytecode { Instruction, Register }
import ./queues { Queue }
import ./rulebook { CompiledRule, Term }

// Fills one slot.
pub data Step {
  slot: Size,
  channel: Size,
  // Where the candidate's fields go.
  first: Register,
  index: Size,
  // The registers of the index's fields, and those that hold the values to look up in it.
  key_fields: List<Register>,
  key: List<Register>,
  // Earlier slots on the same channel, whose messages this one can't have.
  rivals: List<Size>,
  // Later steps on the same channel whose conditions read only steps before this one. They and this
  // step have nothing to agree on but who gets which message.
  peers: List<Size> = [],
  filter: List<Instruction>,
  // The steps form a tree, whose root is the first. No condition links the subtrees of two
  // children, so if one can't be filled, there's no use in trying other messages in its siblings.
  children: List<Size> = [],
}

// A field of the slot that's being filled, and a term that's known by then, which it has to equal.
pub data Binding { register: Register, source: Term }

// `order` has the positions of some or all of the rule's slots. A condition that reads any other
// slot is left out. The indexes that the steps need are added to the queues.
pub fn plan(rule: CompiledRule, order: [Size], edit queues: [Queue]) -> List<Step> {
  var steps = List<Step>(), needs = List<List<Size>>()
  for at, slot in order {
    earlier = order[..at]
    layout = rule.slots[slot]
    bindings = bindings_of(rule, slot, earlier)
    keyed = choose_key(bindings, slot)
    var step = Step {
      slot,
      channel: layout.channel.number,
      first: layout.first,
      index: queues[layout.channel.number].index_on(
        keyed.map(part => Int(part.register - layout.first))
      ),
      key_fields: keyed.map(part => part.register),
      key: keyed.map(part => part.source.register),
      rivals: earlier.filter(other => rule.slots[other].channel == layout.channel),
      filter: if at == 0 { constant_checks(rule) } else { [] },
    }

    var slots_read = List<Size>()
    for binding in bindings {
      // The first step can be handed a message that didn't come from its own index.
      if at == 0 or not keyed.has(binding) {
        step.filter.extend(equality_check(binding.register, binding.source.register))
      }

      if binding.source.slot is some(other) { slots_read.push(other) }
    }

    for filter in rule.filters {
      is_ready = filter.slots.all(other => other == slot or earlier.has(other))
      if is_ready and (at == 0 or filter.slots.has(slot)) {
        step.filter.extend(filter.code)
        slots_read.extend(filter.slots)
      }
    }

    steps_read: List<Size> = slots_read.filter_map(other => earlier.find(other))
    rival_steps: List<Size> = step.rivals.filter_map(other => earlier.find(other))
    for rival in rival_steps {
      if steps_read.all(other => other < rival) { steps[rival].peers.push(at) }
    }

    steps.push(step)
    needs.push(steps_read + rival_steps)
  }

  arrange_as_tree(edit steps, needs)
  steps
}

// Each field in a group of equal terms is bound to the member that's known soonest.
pub fn bindings_of(rule: CompiledRule, slot: Size, earlier: [Size]) -> List<Binding> {
  var bindings = List<Binding>()
  for group in rule.equalities {
    own = group.filter(term => term.slot == slot)
    source = soonest_known(group, earlier) else own.first() else continue
    for term in own {
      if term != source { bindings.push(Binding { register: term.register, source }) }
    }
  }

  bindings
}

fn soonest_known(group: [Term], earlier: [Size]) -> Term? {
  if group.first_where(term => term.slot is none) is some(constant) { return constant }
  for slot in earlier {
    if group.first_where(term => term.slot == slot) is some(field) { return field }
  }

  none
}

// If there are more bindings than a key can hold, constants are the first to be left out, since a
// flag such as "checked" tells few messages apart. The rest go in the order of their fields, so
// that rules which name them in different orders share an index.
fn choose_key(bindings: [Binding], slot: Size) -> List<Binding> {
  usable = bindings
    .filter(binding => binding.source.slot != slot)
    .sorted_by(binding => binding.source.slot is none)

  usable.first_items(key_width).sorted_by(binding => binding.register)
}

// A rule that makes two different constants equal can never match.
fn constant_checks(rule: CompiledRule) -> List<Instruction> {
  if rule.equalities.any(group => group.count(term => term.slot is none) > 1) {
    [:reject]
  } else {
    []
  }
}

fn equality_check(a: Register, b: Register) -> [Instruction; 2] {
  [:skip_if_equal(a, b, 1), :reject]
}

// `needs` has the earlier steps that each step reads. A step's parent is the latest that it or any
// of its descendants reads, which makes this the elimination tree of the rule's conditions.
fn arrange_as_tree(edit steps: [Step], take needs: List<List<Size>>) {
  for at in reverse 1..steps.size {
    parent = needs[at].max() else 0
    for other in copy needs[at] {
      if other != parent { needs[parent].push_unique(other) }
    }

    steps[parent].children.insert(0, at)
  }
}
