// Shares out a rule's conditions among the steps that fill its slots in some order. Each condition
// is due at the first step that has all of its slots.

import ./assembler { Filter }
import ./programs { Term }
import ./rulebook { CompiledRule }
import ./semantics { Messages }
import ./shapes { Field }

// A field of the slot that's being filled, and a term that's known by then, which it has to equal.
pub data Binding { offset: Size, source: Term }

// Each field in a group of equal terms is bound to the member that's known soonest.
pub fn bindings_of(rule: CompiledRule, order: [Size], at: Size) -> List<Binding> {
  require at < order.size and position(order[at], order) == at
  claim every binding in result { is_binding(binding, rule, order, at) }
  claim every group in rule.equalities { binds_all(result, group, anchor(group, order), order[at]) }

  var bindings = List<Binding>()
  for group in rule.equalities {
    bindings.append(bind(group, soonest_known(group, order), order[at]))
  }

  bindings
}

fn bind(group: [Term], source: Term, slot: Size) -> List<Binding> {
  claim binds_all(result, group, source, slot)
  claim every binding in result {
    binding.source == source and group.has(binding.own_term(slot))
  }

  var bindings = List<Binding>()
  for term in group {
    if term != source and term.field is some(field) and field.slot == slot {
      bindings.push(Binding { offset: field.offset, source })
    }
  }

  bindings
}

pub fn Binding.own_term(self, slot: Size) -> Term {
  Term { field: Field { slot, offset: @offset } }
}

fn soonest_known(group: [Term], order: [Size]) -> Term {
  claim result == anchor(group, order)

  var best = group[0], soonest = known_at(group[0], order)
  for done in 1..group.size {
    invariant best == anchor(group[..done], order) and soonest == known_at(best, order)

    // Only the steps before the best so far matter, which saves time in a large rule.
    at = known_at(group[done], order[..max(soonest, 0)])
    if at < soonest { (best, soonest) = (group[done], at) }
  }

  best
}

// A constant is known before the first step.
fn known_at(term: Term, order: [Size]) -> Int {
  if term.field is some(field) { position(field.slot, order) } else { -1 }
}

// A slot that's left out comes after the last step.
pub fn position(slot: Size, order: [Size]) -> Size { order.find(slot) else order.size }

// Whether it names only slots that the rule has, and none twice.
pub fn is_order(order: [Size], slot_count: Size) -> Bool {
  every at, slot in order { slot < slot_count and position(slot, order) == at }
}

// Whether a slot's message only has to suit the one in slot 0.
pub fn only_meets_lead(rule: CompiledRule, slot: Size) -> Bool {
  slot != 0
    and (every other in 1..rule.slots.size {
      other == slot or rule.slots.get(slot)?.channel.number != rule.slots[other].channel.number
    })
    and rule.filters.all(
      filter => not filter.slots.has(slot) or filter.slots.all(read => read == 0 or read == slot)
    )
    and rule.equalities.all(group => {
      group.all(term => term.slot() != slot)
        or group.all(term => term.slot() == slot)
        or group.any(term => (term.slot() else 0) == 0)
    })
}

pub fn is_due(filter: Filter, order: [Size], at: Size) -> Bool {
  (at == 0 or filter.slots.any(slot => order.get(at) == slot))
    and filter.slots.all(slot => position(slot, order) <= at)
}

// Returns the earlier steps that a step's conditions read.
pub fn steps_read(rule: CompiledRule, order: [Size], at: Size) -> List<Size> {
  claim every earlier in result { earlier < at }
  claim every earlier in 0..at {
    if depends(rule, order, at, earlier) { result.has(earlier) }
  }

  var slots: List<Size> = bindings_of(rule, order, at).filter_map(binding => binding.source.slot())
  spec bound = slots
  for done, filter in rule.filters {
    invariant every slot in bound { slots.has(slot) }
    invariant every each in rule.filters[..done] {
      if is_due(each, order, at) {
        every slot in each.slots { slots.has(slot) }
      }
    }

    if is_due(filter, order, at) { slots.extend(filter.slots) }
  }

  slots.map(slot => position(slot, order)).filter(earlier => earlier < at)
}

// A rule that makes two different constants equal can never match.
pub fn is_impossible(rule: CompiledRule, order: [Size]) -> Bool {
  claim result == has_two_constants(rule, order)

  for group in rule.equalities {
    source = soonest_known(group, order)
    if group.any(term => term.field is none and term != source) { return true }
  }

  false
}

// The claims above, and those on plans, are written in terms of these definitions.

// Whether the messages meet the conditions that are due at one step.
pub spec fn passes_stage(rule: CompiledRule, order: [Size], at: Size, messages: Messages) -> Bool {
  opaque

  (every group in rule.equalities {
    every term in group {
      if max(known_at(term, order), 0) == at {
        term.value(messages) == anchor(group, order).value(messages)
      }
    }
  })
    and every filter in rule.filters {
      if is_due(filter, order, at) { filter.holds(messages) }
    }
}

// Whether a condition that's due at one step reads another step's message.
pub spec fn depends(rule: CompiledRule, order: [Size], at: Size, other: Int) -> Bool {
  opaque

  (any group in rule.equalities {
    known_at(anchor(group, order), order) == other
      and any term in group { known_at(term, order) == at }
  })
    or any filter in rule.filters {
      is_due(filter, order, at) and any slot in filter.slots { position(slot, order) == other }
    }
}

pub spec fn anchor(group: [Term], order: [Size]) -> Term {
  opaque

  claim group.size == 0 or group.has(result)
  claim every term in group { known_at(result, order) <= known_at(term, order) }

  last = group.last() else return Term {}
  best = anchor(group[..group.size - 1], order)
  if group.size == 1 or known_at(last, order) < known_at(best, order) { last } else { best }
}

pub spec fn has_two_constants(rule: CompiledRule, order: [Size]) -> Bool {
  any group in rule.equalities {
    any term in group { term.field is none and term != anchor(group, order) }
  }
}

pub spec fn is_binding(binding: Binding, rule: CompiledRule, order: [Size], at: Size) -> Bool {
  at < order.size and any group in rule.equalities {
    binding.source == anchor(group, order) and group.has(binding.own_term(order[at]))
  }
}

pub spec fn binds_all(bindings: [Binding], terms: [Term], source: Term, slot: Size) -> Bool {
  every term in terms {
    if term != source and term.field is some(field) and field.slot == slot {
      bindings.has(Binding { offset: field.offset, source })
    }
  }
}

// No step asks more than the rule does.
pub proof fn stages_ask_no_more(rule: CompiledRule, order: [Size], at: Size, messages: Messages) {
  require rule.accepts(messages)
  claim passes_stage(rule, order, at, messages)
}

// If the steps fill every slot, no condition is left out.
pub proof fn stages_ask_it_all(rule: CompiledRule, order: [Size], messages: Messages) {
  require every slot in 0..rule.slots.size { position(slot, order) < order.size }
  require every at in 0..order.size { passes_stage(rule, order, at, messages) }
  claim rule.accepts(messages)

  prove every group in rule.equalities {
    every term in group { term.value(messages) == anchor(group, order).value(messages) }
  } by {
    prove passes_stage(rule, order, max(known_at(term, order), 0), messages)
  }

  prove every filter in rule.filters { filter.holds(messages) } by {
    prove passes_stage(rule, order, last_position(filter.slots, order), messages)
  }
}

pub spec fn last_position(slots: [Size], order: [Size]) -> Size {
  claim result == 0 or any slot in slots { position(slot, order) == result }
  claim every slot in slots { position(slot, order) <= result }

  last = slots.last() else return 0
  max(last_position(slots[..slots.size - 1], order), position(last, order))
}

// A step's verdict depends on no other messages than it says.
pub proof fn stages_are_local(
  rule: CompiledRule,
  order: [Size],
  at: Size,
  a: Messages,
  b: Messages,
) {
  require at < order.size, a.now == b.now, a.fields(order[at]) == b.fields(order[at])
  require every earlier in 0..at {
    if depends(rule, order, at, earlier) { a.fields(order[earlier]) == b.fields(order[earlier]) }
  }

  claim passes_stage(rule, order, at, a) == passes_stage(rule, order, at, b)

  prove every filter in rule.filters {
    if is_due(filter, order, at) { filter.holds(a) == filter.holds(b) }
  } by {
    filter.reads_just_its_slots(rule.slots, a, b)
  }

  prove every group in rule.equalities {
    if any term in group { max(known_at(term, order), 0) == at } {
      anchor(group, order).value(a) == anchor(group, order).value(b)
    }
  }
}
