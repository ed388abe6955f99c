// Remembers the long runs of partners that a lead has turned down. The lead is the message in a
// rule's first slot.

part proofs/memos

import ./buckets { Row }
import ./matches { age_at, channel_of, messages_in, share_a_channel }
import ./outlines { Outline, with_row }
import ./plans { MemoTable }
import ./programs { Term }
import ./queues { Handle, Queue, Serial, follow, vacant }
import ./rulebook { CompiledRule }
import ./semantics { Messages }
import ./stages { anchor, is_due, only_meets_lead, passes_stage, position }

// The lead with this serial has turned down every message up to and including `last`.
data Memo { lead: Serial = vacant, last: Handle = Handle { row: 0, serial: vacant } }

// The slot whose messages a table is about.
pub data Purpose { rule: CompiledRule, slot: Size }

pub type Memos {
  // Each table goes by the lead's row.
  tables: List<List<Memo>> = [],
  pub readonly purposes: ProofOnly<List<Purpose>> = proof_only([]),
}
  claim @purposes.size == @tables.size

pub fn Memos.new() -> Memos {
  claim result.is_blank()

  Memos {}
}

// Adds a table for each of a rule's slots, and returns the number of the first.
pub fn Memos.add_tables(edit self, rule: CompiledRule) -> Size {
  claim keep_tables(old @purposes, @purposes) and has_tables(@purposes, rule, result)
  claim if (old self).is_blank() { @is_blank() }

  first = @tables.size
  @tables.grow_by(rule.slots.size, [])
  @purposes =
    proof_only(@purposes + range_list(0, rule.slots.size).map(slot => Purpose { rule, slot }))
  first
}

// Returns the last message that the lead is known to have turned down.
pub inline fn Memos.get(self, table: MemoTable, queues: [Queue], lead: Row) -> Handle? {
  claim if result is some(last) and @are_true(queues) and @purpose_of(table) is some(purpose) {
    queues[table.lead_channel].age(lead) == vacant
      or has_turned_down(purpose, queues, lead, last.serial)
  }

  memo = try @tables[table.number].get(lead)
  if memo.lead == queues[table.lead_channel].serial(lead) { memo.last } else { none }
}

// For when a waiting message has been corrected.
pub fn Memos.forget(edit self) {
  claim identical(@purposes, old @purposes) and @is_blank()

  for edit table in @tables { table.clear() }
}

pub fn Memos.set(edit self, table: MemoTable, queues: [Queue], lead: Row, last: Handle?) {
  claim identical(@purposes, old @purposes)
  claim if (old self).are_true(queues) and @purpose_of(table) is some(purpose) {
    @are_true(queues)
      or (last is some(handle) and not has_turned_down(purpose, queues, lead, handle.serial))
  }

  edit memos = @tables[table.number]
  memos.grow_to(Int(lead) + 1, Memo {})
  serial = queues[table.lead_channel].serial(lead)
  memos[lead] = if last is some(handle) { Memo { lead: serial, last: handle } } else { Memo {} }
}
