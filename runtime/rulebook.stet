// The channels, actions and rules of one program. A rule is checked and compiled as it's added.

import ./assembler { Assembler, Filter, SlotLayout, fit, fits_slots, is_in_slots }
import ./declarations { ActionKind, BuildError, Channel, Declarations, can_declare, was_declared }
import ./programs { Program, Term }
import ./rules { Condition, Expr, Rule }
import ./semantics { Messages, all_fit, is_met, value_of }
import ./sizes { check_size }

// Rules are numbered from 0, in the order in which they were added.
pub type RuleId { pub readonly number: u32 }
pub RuleId is Equal

pub type CompiledRule {
  pub readonly id: RuleId,
  pub readonly name: Text,
  pub readonly priority: Int,
  pub readonly slots: List<SlotLayout>,
  // What each of its registers holds.
  pub readonly inputs: List<Term?>,
  // Groups of terms that have to be equal. No term is in two groups. They aren't bytecode yet,
  // since which of them can be looked up in an index depends on the order in which the slots are
  // filled.
  pub readonly equalities: List<List<Term>>,
  // All the other conditions.
  pub readonly filters: List<Filter>,
  pub readonly routine: Program,
}
  // It has a slot, and reads only fields that its slots have.
  claim @slots.size > 0 and are_in_slots(@equalities, @slots)
  claim fits_slots(@routine, @slots) and every filter in @filters { filter.fits(@slots) }
  claim every input in @inputs { is_in_slots(input?.field, @slots) }
  claim every filter in @filters { filter.can_go_first(@inputs) }

pub type Rulebook { known: Declarations, compiled: List<CompiledRule> }
  claim every number, rule in @compiled { rule.id.number == number and fit(rule.slots, @known) }
  claim every method { @known.label == old @known.label }
  // Nothing that it has accepted is ever changed.
  claim every method {
    (old @known.channels).is_prefix_of(@known.channels) and every number, rule in old @compiled {
      number < @compiled.size and identical(@compiled[number], rule)
    }
  }

// The book and its machines take no channel or action from a book with another label.
pub fn Rulebook.new(label: Int = 0) -> Rulebook {
  claim declarations_of(result).label == label

  Rulebook { known: Declarations.new(label), compiled: [] }
}

// Declares a kind of message, each of which has an Int for each field.
pub fn Rulebook.channel(edit self, name: Str, fields: [Str]) -> Channel fails BuildError {
  spec before = declarations_of(old self).channels

  claim succeeds == can_declare(name, fields, before)
  claim if succeeds {
    was_declared(result.number, name, fields, before, declarations_of(self).channels)
      and result.label == declarations_of(self).label
  }

  @known.add_channel(name, fields)
}

// Declares a kind of action, each of which has an Int for each field.
pub fn Rulebook.action(edit self, name: Str, fields: [Str]) -> ActionKind fails BuildError {
  spec before = declarations_of(old self).actions

  claim succeeds == can_declare(name, fields, before)
  claim if succeeds {
    was_declared(result.number, name, fields, before, declarations_of(self).actions)
      and result.label == declarations_of(self).label
  }

  @known.add_action(name, fields)
}

// When a message on `channel` expires, a new one with the same fields and no times joins
// `overdue`. A channel can be given only one.
pub fn Rulebook.set_overdue(edit self, channel: Channel, overdue: Channel) fails BuildError {
  spec before = declarations_of(old self)

  claim succeeds
    == (before.has(channel)
      and before.has(overdue)
      and channel != overdue
      and before.channels[channel.number].fields.size == before.channels[overdue.number].fields.size
      and not before.overdue.has(channel))
  claim if fails { identical(self, old self) }
  claim if succeeds {
    every other: Channel {
      declarations_of(self).overdue.get(other)
        == if other == channel { some(overdue) } else { before.overdue.get(other) }
    }
  }

  @known.set_overdue(channel, overdue)
}

// Checks a rule and adds it. Among rules of equal priority, the one that was added first wins.
pub fn Rulebook.add(edit self, rule: Rule) -> ignorable RuleId fails BuildError {
  claim if fails { identical(self, old self) }
  claim if rule.slots.size > 32 { fails }
  claim every slot in rule.slots { fails or slot.channel.label == declarations_of(self).label }

  // This is in terms of the calls that a machine gets its rules by, so none is lost on the way.
  claim if succeeds {
    result.number == rules_of(old self).size
      and rules_of(self).size == result.number + 1
      and identical(rules_of(self)[..result.number], rules_of(old self))
      and is_compiled_from(rules_of(self)[result.number], rule, declarations_of(self))
  }

  if @compiled.any(other => other.name == rule.name) { fail :duplicate_name(rule.name) }
  id = RuleId { number: u32(@compiled.size) }
  @compiled.push(compile(id, rule, @known))
  id
}

pub fn declarations_of(book: Rulebook) -> read Declarations { book.known }

pub fn rules_of(book: Rulebook) -> [CompiledRule] { book.compiled }

fn compile(id: RuleId, rule: Rule, known: Declarations) -> CompiledRule fails BuildError {
  claim if succeeds {
    result.id == id and fit(result.slots, known) and is_compiled_from(result, rule, known)
  }

  // It would always match, and so fire forever.
  if rule.slots.is_empty() { fail :no_slots }
  check_size(rule)  // All that follows recurses as deep as the rule is.
  if rule.conditions.any(depends_on_time) { fail :time_in_condition }

  var assembler = Assembler.new(known, rule.slots)
  var equalities = List<List<Term>>(), filters = List<Filter>()
  conditions = conjuncts(rule.conditions)
  for done, condition in conditions {
    invariant every messages: Messages {
      all_met(conditions[..done], known, messages)
        == (are_equal(equalities, messages) and every filter in filters { filter.holds(messages) })
    }

    invariant every filter in filters { filter.can_go_first(assembler.inputs) }

    if condition is :compare(:equal, left, right) and is_term(left) and is_term(right) {
      a = assembler.term(left)
      b = assembler.term(right)
      equate(edit equalities, a, b)
    } else {
      filters.push(assembler.filter(condition))
    }
  }

  routine = assembler.routine(rule.routine)
  CompiledRule {
    id,
    name: rule.name,
    priority: rule.priority,
    slots: assembler.layouts,
    inputs: assembler.inputs,
    equalities,
    filters,
    routine,
  }
}

// A search remembers what doesn't match, so a match mustn't come about just by time passing.
fn depends_on_time(condition: Condition) -> Bool {
  claim every known: Declarations {
    every messages: Messages {
      result or is_met(condition, known, messages) == is_met(condition, known, messages.at(0))
    }
  }

  match condition {
    :compare(_, left, right) => uses_time(left) or uses_time(right)
    :all_of(parts) | :any_of(parts) => parts.any(part => depends_on_time(part))
    :opposite(inner) => depends_on_time(inner)
  }
}

fn uses_time(expr: Expr) -> Bool {
  claim every known: Declarations {
    every messages: Messages {
      result or value_of(expr, known, messages) == value_of(expr, known, messages.at(0))
    }
  }

  match expr {
    :constant(_) | :field(_, _) => false
    :apply(_, left, right) => uses_time(left) or uses_time(right)
    :now => true
  }
}

// Splits each `all_of`, so that every part is tried as soon as its own slots are filled.
fn conjuncts(conditions: [Condition]) -> List<Condition> {
  claim every known: Declarations {
    every messages: Messages {
      all_met(result, known, messages) == all_met(conditions, known, messages)
    }
  }

  var found = List<Condition>()
  for condition in conditions {
    if condition is :all_of(parts) { found.append(conjuncts(parts)) } else { found.push(condition) }
  }

  found
}

fn is_term(expr: Expr) -> Bool { expr is :constant(_) | :field(_, _) }

fn equate(edit groups: List<List<Term>>, a: Term, b: Term) {
  claim every messages: Messages {
    are_equal(groups, messages)
      == (are_equal(old groups, messages) and a.value(messages) == b.value(messages))
  }

  claim every group in groups {
    every term in group {
      term == a or term == b or any earlier in old groups { earlier.has(term) }
    }
  }

  first = group_of(edit groups, a)
  second = group_of(edit groups, b)
  if first == second { return }
  later = groups.remove(max(first, second))
  groups[min(first, second)].append(later)
}

fn group_of(edit groups: List<List<Term>>, member: Term) -> Size {
  claim result < groups.size and groups[result].has(member)
  claim groups == old groups or groups == old groups + [[member]]
  claim every messages: Messages {
    are_equal(groups, messages) == are_equal(old groups, messages)
  }

  if groups.find_where(group => group.has(member)) is some(known) { return known }
  groups.push([member])
  groups.size - 1
}

// The claims above are written in terms of these definitions.

// Whether these messages suit each other.
pub spec fn CompiledRule.accepts(self, messages: Messages) -> Bool {
  are_equal(@equalities, messages) and every filter in @filters { filter.holds(messages) }
}

pub spec fn are_equal(groups: [List<Term>], messages: Messages) -> Bool {
  every group in groups {
    every term in group { term.value(messages) == group[0].value(messages) }
  }
}

spec fn are_in_slots(groups: [List<Term>], slots: [SlotLayout]) -> Bool {
  every group in groups {
    every term in group { is_in_slots(term.field, slots) }
  }
}

spec fn all_met(conditions: [Condition], known: Declarations, messages: Messages) -> Bool {
  every condition in conditions { is_met(condition, known, messages) }
}

// A compiled rule has its author's priority, accepts just the messages that meet all of the
// author's conditions at any time, faults just if a value doesn't fit, and waits on the same
// channels in order.
spec fn is_compiled_from(compiled: CompiledRule, rule: Rule, known: Declarations) -> Bool {
  compiled.priority == rule.priority
    and (every messages: Messages {
      compiled.accepts(messages) == all_met(rule.conditions, known, messages)
        and compiled.accepts(messages.at(0)) == compiled.accepts(messages)
        and compiled.routine.passes(messages) == all_fit(rule.routine, known, messages)
    })
    and compiled.slots.size == rule.slots.size
    and every at, slot in rule.slots { compiled.slots[at].channel == slot.channel }
}
