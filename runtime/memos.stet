// Remembers the long runs of partners that a lead has turned down. The lead is the message in a
// rule's first slot.
//
// A partner that's corrected is only listed. A lead tries it again when it's next searched, as it
// would a new one, and so keeps the rest of its memo.

part proofs/memos

import ./buckets { Row }
import ./matches { age_at, channel_of, messages_in, share_a_channel }
import ./outlines { Outline, with_row }
import ./plans { MemoTable }
import ./programs { Term }
import ./queues { Handle, Queue, Serial, correct_one, follow, vacant }
import ./rulebook { CompiledRule }
import ./semantics { Messages }
import ./stages { anchor, is_due, only_meets_lead, passes_stage, position }

// Comes before every message.
pub const no_message = Handle { row: 0, serial: vacant }

// The lead with this serial has turned down every message up to and including `last`, as they were
// when its table had `seen` corrections.
data Memo { lead: Serial = vacant, last: Handle = no_message, seen: Size = 0 }

data Table {
  lead_channel: u32,
  channel: u32,
  // By the lead's row.
  memos: List<Memo> = [],
  // The partners that have been corrected, in order, while it has had memos.
  corrected: List<Row> = [],
}

// The slot whose messages a table is about.
pub data Purpose { rule: CompiledRule, slot: Size }

pub type Memos {
  tables: List<Table> = [],
  pub readonly purposes: ProofOnly<List<Purpose>> = proof_only([]),
}
  claim @purposes.size == @tables.size
  claim every number, table in @tables { table.is_for(@purposes[number]) }

pub fn Memos.new() -> Memos {
  claim result.is_blank()

  Memos {}
}

// Adds a table for each of a rule's slots, and returns the number of the first.
pub fn Memos.add_tables(edit self, rule: CompiledRule) -> Size {
  claim keep_tables(old @purposes, @purposes) and has_tables(@purposes, rule, result)
  claim if (old self).is_blank() { @is_blank() }

  first = @tables.size
  @tables.append(rule.slots.map(layout => Table {
    lead_channel: rule.slots[0].channel.number,
    channel: layout.channel.number,
  }))

  @purposes =
    proof_only(@purposes + range_list(0, rule.slots.size).map(slot => Purpose { rule, slot }))
  first
}

// Returns the last message that the lead is known to have turned down. That no longer goes for
// those in `corrected_since`.
pub inline fn Memos.get(self, table: MemoTable, queues: [Queue], lead: Row) -> Handle? {
  claim if result is some(last) and @are_true(queues) and @purpose_of(table) is some(purpose) {
    queues[table.lead_channel].age(lead) == vacant
      or has_turned_down_but(@unseen(table, lead), purpose, queues, lead, last.serial)
  }

  memo = try @tables[table.number].memos.get(lead)
  if memo.lead == queues[table.lead_channel].serial(lead) { memo.last } else { none }
}

// For a lead that has a memo. A row may be listed more than once, and its message may have left.
pub inline fn Memos.corrected_since(self, table: MemoTable, lead: Row) -> [Row] {
  claim result == @unseen(table, lead)

  own = @tables[table.number]
  own.corrected[own.memos[lead].seen..]
}

pub fn Memos.set(edit self, table: MemoTable, queues: [Queue], lead: Row, last: Handle?) {
  claim identical(@purposes, old @purposes)
  claim if (old self).are_true(queues) and @purpose_of(table) is some(purpose) {
    @are_true(queues)
      or (last is some(handle) and not has_turned_down(purpose, queues, lead, handle.serial))
  }

  edit own = @tables[table.number]
  own.memos.grow_to(Int(lead) + 1, Memo {})
  serial = queues[table.lead_channel].serial(lead)
  own.memos[lead] = if last is some(handle) {
    Memo { lead: serial, last: handle, seen: own.corrected.size }
  } else {
    Memo {}
  }
}

// For a waiting message that has new fields. As a lead it loses its memos, and as a partner it's to
// be tried again.
pub fn Memos.note_correction(
  edit self,
  channel: Size,
  row: Row,
  before: ProofOnly<List<Queue>>,
  after: [Queue],
) {
  proved require @are_true(before) and correct_one(before, after, channel, row)
  claim identical(@purposes, old @purposes) and @are_true(after)

  for done, edit table in @tables {
    table.note_correction(channel, row, after[channel].size())
    proof table.stays_true((old @tables)[done], @purposes[done], before, after, channel, row)
  }
}

inline fn Table.note_correction(edit self, channel: Size, row: Row, queue_size: Size) {
  claim @has_noted(channel, row, old self)

  if @memos.is_empty() { return }
  if @lead_channel == channel and row < @memos.size { @memos[row] = Memo {} }
  if @channel != channel { return }
  @corrected.push(row)

  // After so many, it's as cheap to scan the queue again.
  if @corrected.size > queue_size {
    @memos.clear()
    @corrected.clear()
  }
}
