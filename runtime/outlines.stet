// What proofs know of a plan, and what it means to fill its steps. Nothing here is built into a
// program.

import ./buckets { Row }
import ./matches {
  age_at, agree_before, is_as_old, is_match, is_oldest_with, messages_in, share_a_channel,
}
import ./plans { root }
import ./queues { Queue, vacant }
import ./rulebook { CompiledRule }
import ./sieves { Source }
import ./stages {
  depends, is_order, passes_stage, position, stages_are_local, stages_ask_it_all,
  stages_ask_no_more,
}
import ./trees { is_tree, is_under }

// `order` and `parents` go by step. `firsts` says where each slot's fields go in a search's values.
pub type Outline {
  pub readonly rule: CompiledRule,
  pub readonly order: List<Size>,
  pub readonly firsts: List<Source>,
  pub readonly parents: List<Size>,
}
  claim is_outline(@rule, @order, @firsts, @parents)

pub spec fn outline_of(
  rule: CompiledRule,
  order: [Size],
  firsts: [Source],
  parents: [Size],
) -> Outline {
  require is_outline(rule, order, firsts, parents)

  Outline { rule, order, firsts, parents }
}

spec fn is_outline(rule: CompiledRule, order: [Size], firsts: [Source], parents: [Size]) -> Bool {
  is_order(order, rule.slots.size)
    and are_apart(rule, order, firsts, order.size)
    and parents.size == order.size
    and is_tree(parents)
    and every at, slot in order {
      every earlier in 0..at {
        if depends(rule, order, at, earlier) or share_a_channel(rule, order[earlier], slot) {
          is_under(parents, earlier, at)
        }
      }
    }
}

// The fields of the first `count` steps start at `root`, and don't overlap.
pub spec fn are_apart(rule: CompiledRule, order: [Size], firsts: [Source], count: Int) -> Bool {
  firsts.size == rule.slots.size
    and (every slot in order { slot < firsts.size })
    and every at, slot in order {
      if at < count {
        (if at == 0 { firsts[slot] == root } else { firsts[slot] >= root })
          and every earlier in 0..at {
            firsts[order[earlier]] + rule.slots[order[earlier]].width <= firsts[slot]
          }
      }
    }
}

pub spec fn Outline.slot(self, at: Int) -> Size { @order.get(at) else 0 }

pub spec fn Outline.is_under(self, top: Int, at: Int) -> Bool { is_under(@parents, top, at) }

pub spec fn Outline.is_whole(self) -> Bool { is_whole(@order, @rule.slots.size) }

// It has every slot, and after the first they're in their own order.
pub spec fn is_whole(order: [Size], slot_count: Int) -> Bool {
  order.size == slot_count
    and (every slot in 0..slot_count { order.has(slot) })
    and every at in 1..order.size {
      every earlier in 1..at { order[earlier] < order[at] }
    }
}

// A step's message is waiting, isn't an earlier step's, and meets the conditions that are due.
pub spec fn Outline.suits(self, at: Size, queues: [Queue], rows: [Row]) -> Bool {
  opaque

  claim if result {
    at < @order.size and age_at(@rule, queues, rows, @slot(at)) != vacant
  }

  at < @order.size
    and age_at(@rule, queues, rows, @slot(at)) != vacant
    and @is_free(at, rows)
    and passes_stage(@rule, @order, at, messages_in(@rule, queues, rows))
}

pub spec fn Outline.is_free(self, at: Size, rows: [Row]) -> Bool {
  every earlier, slot in @order {
    if earlier < at and share_a_channel(@rule, slot, @slot(at)) {
      rows.get(slot) != rows.get(@slot(at))
    }
  }
}

pub spec fn Outline.is_filled(self, queues: [Queue], rows: [Row]) -> Bool {
  opaque

  claim if result {
    every at in 0..@order.size { @suits(at, queues, rows) }
  }

  every at in 0..@order.size { @suits(at, queues, rows) }
}

// Whether two combinations give the same messages to a step's ancestors.
pub spec fn Outline.agree_above(self, at: Int, rows: [Row], others: [Row]) -> Bool {
  every earlier, slot in @order {
    if earlier < at and @is_under(earlier, at) { rows.get(slot) == others.get(slot) }
  }
}

// The same, and to the step too.
pub spec fn Outline.agree_to(self, at: Int, rows: [Row], others: [Row]) -> Bool {
  @agree_above(at, rows, others) and rows.get(@slot(at)) == others.get(@slot(at))
}

// Given its ancestors' messages, the plan can't be filled with one older than `end` in this step.
pub spec fn Outline.rules_out(self, at: Size, queues: [Queue], rows: [Row], end: Int) -> Bool {
  every others: List<Row> {
    if @is_filled(queues, others) and @agree_above(at, rows, others) {
      age_at(@rule, queues, others, @slot(at)) >= end
    }
  }
}

// Given its ancestors' messages, the plan can't be filled at all.
pub spec fn Outline.is_stuck(self, at: Size, queues: [Queue], rows: [Row]) -> Bool {
  every others: List<Row> {
    not (@is_filled(queues, others) and @agree_above(at, rows, others))
  }
}

// A step has the oldest message that will do.
pub spec fn Outline.is_settled(self, at: Size, queues: [Queue], rows: [Row]) -> Bool {
  opaque

  claim if result { @suits(at, queues, rows) }

  @suits(at, queues, rows) and @rules_out(at, queues, rows, age_at(@rule, queues, rows, @slot(at)))
}

pub spec fn Outline.are_settled(self, top: Size, from: Int, queues: [Queue], rows: [Row]) -> Bool {
  every at in 0..@order.size {
    if at >= from and @is_under(top, at) { @is_settled(at, queues, rows) }
  }
}

pub spec fn with_row(rows: [Row], slot: Size, row: Row) -> [Row] {
  if slot < rows.size { rows.with_item_at(slot, row) } else { rows }
}

pub proof fn Outline.is_filled_by_match(self, queues: [Queue], rows: [Row]) {
  require is_match(@rule, queues, rows)
  claim @is_filled(queues, rows)

  prove every at in 0..@order.size { @suits(at, queues, rows) } by {
    // Each step tests only some of the rule's own conditions.
    stages_ask_no_more(@rule, @order, at, messages_in(@rule, queues, rows))
  }
}

pub proof fn Outline.fills_just_matches(self, queues: [Queue], rows: [Row]) {
  require @is_whole() and @is_filled(queues, rows)
  claim is_match(@rule, queues, rows)

  stages_ask_it_all(@rule, @order, messages_in(@rule, queues, rows))
  prove every slot in 0..@rule.slots.size {
    age_at(@rule, queues, rows, slot) != vacant and @is_free(position(slot, @order), rows)
  }
}

// So a search needn't go back to a step's siblings when it can't be filled.
pub proof fn Outline.only_ancestors_matter(
  self,
  at: Size,
  queues: [Queue],
  rows: [Row],
  others: [Row],
) {
  require @agree_to(at, rows, others) and @suits(at, queues, rows)
  claim @suits(at, queues, others)

  stages_are_local(
    @rule,
    @order,
    at,
    messages_in(@rule, queues, rows),
    messages_in(@rule, queues, others),
  )
}

pub proof fn Outline.stays_settled(self, at: Size, queues: [Queue], rows: [Row], others: [Row]) {
  require @agree_to(at, rows, others) and @is_settled(at, queues, rows)
  claim @is_settled(at, queues, others)

  @only_ancestors_matter(at, queues, rows, others)
}

// If each step has the oldest message that will do, they make the first message's oldest match.
pub proof fn Outline.settles_on_oldest(self, queues: [Queue], rows: [Row]) {
  require @is_whole() and @suits(0, queues, rows) and @are_settled(0, 1, queues, rows)
  claim is_oldest_with(@slot(0), @rule, queues, rows)

  prove every at in 1..@order.size { @is_under(0, at) and @is_settled(at, queues, rows) }

  @fills_just_matches(queues, rows)
  prove every others: List<Row> {
    if is_match(@rule, queues, others) and others.get(@slot(0)) == rows.get(@slot(0)) {
      is_as_old(@rule, queues, rows, others)
    }
  } by {
    @is_filled_by_match(queues, others)
    prove every slot in 0..@rule.slots.size {
      if slot != @slot(0) and agree_before(slot, rows, others) {
        age_at(@rule, queues, rows, slot) <= age_at(@rule, queues, others, slot)
      }
    } by {
      unfold @is_settled(position(slot, @order), queues, rows)
    }
  }
}
