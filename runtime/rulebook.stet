// The channels, actions and rules of one program. A rule is checked and compiled as it's added.

import ./assembler { Assembler, Filter, SlotLayout }
import ./declarations { ActionKind, BuildError, Channel, Declarations }
import ./programs { Program, Term }
import ./rules { Condition, Expr, Rule }

// Rules are numbered from 0, in the order in which they were added.
pub type RuleId { pub readonly number: u32 }
pub RuleId is Equal

pub data CompiledRule {
  id: RuleId,
  name: Text,
  priority: Int,
  slots: List<SlotLayout>,
  // Groups of terms that have to be equal. No term is in two groups. They aren't bytecode yet,
  // since which of them can be looked up in an index depends on the order in which the slots are
  // filled.
  equalities: List<List<Term>>,
  // All the other conditions.
  filters: List<Filter>,
  routine: Program,
}

pub type Rulebook { known: Declarations, compiled: List<CompiledRule> }
  claim every number, rule in @compiled { rule.id.number == number and rule.slots.size > 0 }

pub fn Rulebook.new() -> Rulebook { Rulebook { known: Declarations.new(), compiled: [] } }

// Declares a kind of message, each of which has an Int for each field.
pub fn Rulebook.channel(edit self, name: Str, fields: [Str]) -> Channel fails BuildError {
  @known.add_channel(name, fields)
}

// Declares a kind of action, each of which has an Int for each field.
pub fn Rulebook.action(edit self, name: Str, fields: [Str]) -> ActionKind fails BuildError {
  @known.add_action(name, fields)
}

// Checks a rule and adds it. Among rules of equal priority, the one that was added first wins.
pub fn Rulebook.add(edit self, rule: Rule) -> ignorable RuleId fails BuildError {
  claim if fails { identical(self, old self) }
  claim if succeeds {
    result.number == old @compiled.size
      and @compiled.size == result.number + 1
      and identical(@compiled[..result.number], old @compiled)
      and has_outline_of(@compiled[result.number], rule)
  }

  if @compiled.any(other => other.name == rule.name) { fail :duplicate_name(rule.name) }
  id = RuleId { number: u32(@compiled.size) }
  @compiled.push(compile(id, rule, @known))
  id
}

pub fn declarations_of(book: Rulebook) -> read Declarations { book.known }

pub fn rules_of(book: Rulebook) -> [CompiledRule] { book.compiled }

fn compile(id: RuleId, rule: Rule, known: Declarations) -> CompiledRule fails BuildError {
  claim if succeeds {
    result.id == id and result.slots.size > 0 and has_outline_of(result, rule)
  }

  // It would always match, and so fire forever.
  if rule.slots.is_empty() { fail :no_slots }

  var assembler = Assembler.new(known, rule.slots)
  var equalities = List<List<Term>>(), filters = List<Filter>()
  for condition in conjuncts(rule.conditions) {
    if condition is :compare(:equal, left, right) and is_term(left) and is_term(right) {
      a = assembler.term(left)
      b = assembler.term(right)
      equate(edit equalities, a, b)
    } else {
      filters.push(assembler.filter(condition))
    }
  }

  code = assembler.routine(rule.routine)
  routine = Program.new(code, assembler.layouts, assembler.inputs)
  CompiledRule {
    id,
    name: rule.name,
    priority: rule.priority,
    slots: assembler.layouts,
    equalities,
    filters,
    routine,
  }
}

// Splits each `all_of`, so that every part is tried as soon as its own slots are filled.
fn conjuncts(conditions: [Condition]) -> List<Condition> {
  conditions.flat_map(condition => {
    if condition is :all_of(parts) { conjuncts(parts) } else { [condition] }
  })
}

fn is_term(expr: Expr) -> Bool { expr is :constant(_) | :field(_, _) }

fn equate(edit groups: List<List<Term>>, a: Term, b: Term) {
  first = group_of(edit groups, a)
  second = group_of(edit groups, b)
  if first == second { return }
  later = groups.remove(max(first, second))
  groups[min(first, second)].append(later)
}

fn group_of(edit groups: List<List<Term>>, member: Term) -> Size {
  if groups.find_where(group => group.has(member)) is some(known) { return known }
  groups.push([member])
  groups.size - 1
}

// A compiled rule has its author's priority, and waits on the same channels in the same order.
spec fn has_outline_of(compiled: CompiledRule, rule: Rule) -> Bool {
  compiled.priority == rule.priority
    and compiled.slots.size == rule.slots.size
    and every at, slot in rule.slots { compiled.slots[at].channel == slot.channel }
}
