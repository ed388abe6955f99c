// Remembers the long runs of partners that a lead has turned down. The lead is the message in a
// rule's first slot.
//
// Nothing here is told of a correction. When a lead is next searched, it tries a corrected partner
// again, as it would a new one, and so keeps the rest of its memo. A corrected lead has no memo.

part proofs/memos

import ./buckets { Row }
import ./matches { age_at, channel_of, messages_in, share_a_channel }
import ./outlines { Outline, with_row }
import ./plans { MemoTable }
import ./programs { Term }
import ./queues { Handle, Queue, Revision, Age, correct_one, follow, unrevised, vacant }
import ./rulebook { CompiledRule }
import ./semantics { Messages }
import ./stages { anchor, is_due, only_meets_lead, passes_stage, position }

// Comes before every message.
pub const no_message = Handle { row: 0, age: vacant }

// The lead with this age and revision has turned down every message up to and including `last`,
// as they were when their queue's latest revision was `seen`.
pub data Memo {
  lead: Age = vacant,
  lead_revision: Revision = unrevised,
  last: Handle = no_message,
  seen: Revision = unrevised,
}

data Table {
  lead_channel: u32,
  channel: u32,
  // By the lead's row.
  memos: List<Memo> = [],
}

// The slot whose messages a table is about.
pub data Purpose { rule: CompiledRule, slot: Size }

pub type Memos {
  tables: List<Table> = [],
  pub readonly purposes: ProofOnly<List<Purpose>> = proof_only([]),
}
  claim @purposes.size == @tables.size
  claim every number, table in @tables { table.is_for(@purposes[number]) }

pub fn Memos.new() -> Memos {
  claim result.is_blank()

  Memos {}
}

// Adds a table for each of a rule's slots, and returns the number of the first.
pub fn Memos.add_tables(edit self, rule: CompiledRule) -> Size {
  claim keep_tables(old @purposes, @purposes) and has_tables(@purposes, rule, result)
  claim if (old self).is_blank() { @is_blank() }

  first = @tables.size
  @tables.append(rule.slots.map(layout => Table {
    lead_channel: rule.slots[0].channel.number,
    channel: layout.channel.number,
  }))

  @purposes =
    proof_only(@purposes + range_list(0, rule.slots.size).map(slot => Purpose { rule, slot }))
  first
}

pub inline fn Memos.get(self, table: MemoTable, queues: [Queue], lead: Row) -> Memo? {
  claim if result is some(memo) and @are_true(queues) and @purpose_of(table) is some(purpose) {
    queues[table.lead_channel].age(lead) == vacant
      or has_turned_down_but(memo.seen, purpose, queues, lead, memo.last.age)
  }

  memo = try @tables[table.number].memos.get(lead)
  leads = queues[table.lead_channel]
  if memo.lead == leads.age_of(lead) and memo.lead_revision == leads.revision(lead) {
    memo
  } else {
    none
  }
}

pub fn Memos.set(edit self, table: MemoTable, queues: [Queue], lead: Row, last: Handle?) {
  claim identical(@purposes, old @purposes)
  claim if (old self).are_true(queues) and @purpose_of(table) is some(purpose) {
    @are_true(queues)
      or (last is some(handle) and not has_turned_down(purpose, queues, lead, handle.age))
  }

  edit own = @tables[table.number]
  own.memos.grow_to(Int(lead) + 1, Memo {})
  leads = queues[table.lead_channel]
  own.memos[lead] = if last is some(handle) {
    Memo {
      lead: leads.age_of(lead),
      lead_revision: leads.revision(lead),
      last: handle,
      seen: queues[own.channel].latest_revision,
    }
  } else {
    Memo {}
  }
}
