// Works out, once for each channel, what has to be asked to say what its messages lack.
//
// Many rules ask the same thing, such as whether a duty has a driver. So each distinct question
// gets one *mark*, which a survey sets for the messages whose answer is yes.

import ./declarations { Channel, no_channel }
import ./mailbox { Mailbox }
import ./plans { Plan, Step, draft, is_large, order_from, root }
import ./queues { only_gained_indexes }
import ./rulebook { CompiledRule, RuleId }
import ./sizes { max_slots }
import ./stages { bindings_of, position }

pub type Mark = u32

// A field of a missing message, which has to equal a field of the waiting one, or else a constant.
pub data Wanted { field: u32, own_field: u32?, constant: Int }

// Another slot of the rule, which is missing unless its mark is set.
pub data Need { slot: u32, channel: Channel, mark: Mark, wanted: List<Wanted> }

// No rule has a slot with this position.
pub const no_slot = max_slots

// A slot that a message could fill, if its mark is set.
pub data Role { rule: RuleId, slot: u32, mark: Mark, needs: List<Need> }

// Slots that have to suit each other, and not just the waiting message.
pub data Group {
  rank: Size,
  // The waiting message's slot, and then the group's.
  order: List<Size>,
  // The plans for its first three slots, its first four and so on, unless the rule is too large.
  plans: List<Plan>,
  // Whether the waiting message meets its own conditions.
  own: Mark,
  // If it does, just one of these is set. A role's groups all share them.
  worked_out: Mark,
  gave_up: Mark,
  // For each of the group's slots, whether it can be filled alone, and with those before it.
  alone: List<Mark>,
  together: List<Mark>,
}

// Whether a message has a partner for one step. `index` lists the waiting messages by the bucket
// that they look in.
pub data Partner { mark: Mark, index: Size }

// In the steps that are keys here, the waiting message has slot 0 and its partner has slot 1.
pub data Questions {
  roles: List<Role> = [],
  mark_count: Mark = 0,
  // Whether a message meets a rule's conditions on it alone.
  own: Map<Step, Mark> = Map(),
  partners: Map<Step, Partner> = Map(),
  groups: List<Group> = [],
}

// Roles have to be added in order of rank, and then of slot.
pub fn Questions.add_role(
  edit self,
  rank: Size,
  rule: CompiledRule,
  slot: Size,
  edit mailbox: Mailbox,
) {
  claim only_gained_indexes(old mailbox.queues, mailbox.queues)

  order = order_from(slot, rule.slots.size)
  var needs = List<Need>()
  for other in order[1..] {
    mark = @partner_mark(mailbox.prepare(rule, [slot, other]).steps, edit mailbox)
    needs.push(Need {
      slot: u32(other),
      channel: rule.slots[other].channel,
      mark,
      wanted: wanted(rule, slot, other),
    })
  }

  own = renumbered(draft(rule, [slot]).steps[0], slot)
  if not @own.has(own) { @own[own] = @new_mark() }
  linked = linked_places(rule, order)
  if linked.is_empty() {
    @roles.push(Role { rule: rule.id, slot: u32(slot), mark: @own[own], needs })
    return
  }

  worked_out = @new_mark()
  gave_up = @new_mark()
  for places in linked {
    var group = Group {
      rank,
      order: [slot],
      plans: [],
      own: @own[own],
      worked_out,
      gave_up,
      alone: [],
      together: [],
    }

    for place in places {
      mark = @new_mark()
      group.order.push(order[place])
      group.alone.push(replace(edit needs[place - 1].mark, mark))
      group.together.push(mark)
      if group.order.size > 2 and not is_large(rule) {
        group.plans.push(with_memos(mailbox.prepare(rule, group.order), rule, group.order))
      }
    }

    @groups.push(group)
  }

  // If a search gives up, the second role is reported in place of the first. Its one need keeps it
  // from reading as lacking nothing, and calls nothing real missing.
  stand_in = Need { slot: no_slot, channel: no_channel, mark: worked_out, wanted: [] }
  @roles.push(Role { rule: rule.id, slot: u32(slot), mark: worked_out, needs })
  @roles.push(Role { rule: rule.id, slot: u32(slot), mark: gave_up, needs: [stand_in] })
}

// Many messages may try the same lead, which would otherwise scan its partners again for each. A
// survey has tables for one rule at a time, and a plan that leaves out the lead can't use them.
pub fn with_memos(take plan: Plan, rule: CompiledRule, order: [Size]) -> Plan {
  proved require plan.is_for(rule, order) and plan.has_no_memos()

  if position(0, order) <= 1 { plan.add_memos(rule, first_table: 0) }
  plan
}

fn Questions.new_mark(edit self) -> Mark {
  @mark_count += 1
  @mark_count - 1
}

fn Questions.partner_mark(edit self, pair: [Step], edit mailbox: Mailbox) -> Mark {
  step = renumbered(pair[1], pair[0].slot)
  if @partners.get(step) is some(known) { return known.mark }
  var fields = List<Size>()
  for source in step.lookup.sources {
    if source >= root { fields.push_unique(source - root) }
  }

  index = mailbox.index_on(pair[0].lookup.channel, fields.sorted())
  mark = @new_mark()
  @partners[step] = Partner { mark, index }
  mark
}

// Rules that ask the same thing from different slots then have equal steps.
fn renumbered(take step: Step, own_slot: Size) -> Step {
  step.slot = Int(step.slot != own_slot)
  if edit step.extras is some(extras) {
    extras.rivals.fill(0)
    for edit filter in extras.filters { filter.renumber(own_slot) }
  }

  step
}

// Returns the sets of two or more places in `order` that can't be filled apart from each other.
fn linked_places(rule: CompiledRule, order: [Size]) -> List<List<Size>> {
  if is_large(rule) { return [List.filled_by(order.size - 1, at => at + 1)] }
  steps = draft(rule, order).steps
  steps[0].children.filter_map(child => {
    var places: List<Size> = [child]
    for at, step in steps {
      if places.has(at) { places.extend(step.children) }
    }

    if places.size > 1 { places.sorted() } else { none }
  })
}

fn wanted(rule: CompiledRule, own_slot: Size, slot: Size) -> List<Wanted> {
  bindings_of(rule, [own_slot, slot], 1)
    .filter(binding => binding.source.slot() != slot)
    .sorted_by(binding => binding.offset)
    .map(binding => Wanted {
      field: u32(binding.offset),
      own_field: binding.source.field.map(field => u32(field.offset)),
      constant: binding.source.constant,
    })
}
