// All of a machine's messages, held or waiting, and a bitmask of the channels where any wait.

import bitset { BitSet }
import ./buckets { Row }
import ./declarations { Channel, Declarations }
import ./plans { Plan, plan }
import ./queues {
  Age, Queue, Revision, Serial, Stamp, correct_one, follow, only_gained_indexes, unrevised, vacant,
}
import ./rulebook { CompiledRule }

// A machine's label, and its rulebook's.
pub data Labels { machine: Int, book: Int }

// Refers to one message, in the machine that it was posted to. One that's posted or sent later has
// a higher serial.
pub type Ticket {
  pub readonly channel: Channel,
  row: Row,
  pub readonly serial: Serial,
  // The machine's label. The channel has the rulebook's.
  pub readonly label: Int,
}

pub Ticket is Equal

// How far a mailbox had got. A message that has begun to wait since then has at least this age, and
// one that has been corrected has a higher revision.
pub data Checkpoint { next_age: Age = 1, latest_revision: Revision = unrevised }

pub type Mailbox {
  pub readonly labels: Labels,
  pub readonly queues: List<Queue>,
  pub readonly nonempty: BitSet = BitSet.new(),
  // Each post, send and start uses up one stamp.
  pub readonly next_stamp: Stamp = 1,
  pub readonly latest_revision: Revision = unrevised,
}
  claim every ticket: Ticket {
    if @is_held_or_waiting(ticket) { ticket.serial < @next_stamp }
  }
  claim every method { @labels == old @labels }
  claim @next_stamp > vacant and every queue in @queues { queue.latest_age < @next_stamp }
  claim @latest_revision >= unrevised
    and every queue in @queues { queue.latest_revision <= @latest_revision }
  // A channel that has a waiting message is marked nonempty.
  claim every channel, queue in @queues {
    every row: Row {
      if queue.age(row) != vacant { @nonempty.has(channel) }
    }
  }

pub fn Mailbox.new(known: Declarations, label: Int = 0) -> Mailbox {
  claim result.labels == Labels { machine: label, book: known.label }
  claim every ticket: Ticket { not result.is_held_or_waiting(ticket) }
  claim result.queues.size == known.channels.size and every channel, queue in result.queues {
    queue.width == known.channels[channel].fields.size and queue.latest_age == vacant
  }

  queues = known.channels.map(channel => Queue.new(channel.fields.size))
  Mailbox { labels: Labels { machine: label, book: known.label }, queues }
}

// Plans a search, and builds the indexes that it needs.
pub fn Mailbox.prepare(edit self, rule: CompiledRule, order: [Size]) -> Plan {
  claim result.is_for(rule, order) and result.has_no_memos() and result.has_indexes_in(@queues)
  claim only_gained_indexes(old @queues, @queues) and @next_stamp == old @next_stamp

  plan(rule, order, edit @queues)
}

pub fn Mailbox.index_on(edit self, channel: Size, fields: [Size]) -> Size {
  claim only_gained_indexes(old @queues, @queues) and @next_stamp == old @next_stamp

  @queues[channel].index_on(fields)
}

pub inline fn Mailbox.checkpoint(self) -> Checkpoint {
  Checkpoint { next_age: @next_stamp, latest_revision: @latest_revision }
}

pub fn Mailbox.ticket(self, channel: Channel, row: Row) -> Ticket {
  Ticket { channel, row, serial: @queues[channel.number].serial_of(row), label: @labels.machine }
}

pub fn Mailbox.is_held_or_waiting(self, ticket: Ticket) -> Bool {
  ticket.label == @labels.machine
    and ticket.channel.label == @labels.book
    and @queues.get(ticket.channel.number) is some(queue)
    and queue.is_held_or_waiting(ticket.row, ticket.serial)
}

pub fn Mailbox.is_waiting(self, ticket: Ticket) -> Bool {
  @is_held_or_waiting(ticket) and @queues[ticket.channel.number].age_of(ticket.row) != vacant
}

pub fn Mailbox.is_held(self, ticket: Ticket) -> Bool {
  @is_held_or_waiting(ticket) and not @is_waiting(ticket)
}

pub fn Mailbox.fields(self, ticket: Ticket) -> [Int]? {
  claim if @is_held_or_waiting(ticket) { result == @content(ticket) } else { result is none }

  if @is_held_or_waiting(ticket) { @queues[ticket.channel.number].fields(ticket.row) } else { none }
}

pub fn Mailbox.post(edit self, channel: Channel, fields: [Int]) -> Ticket {
  require channel.label == @labels.book
  claim result.channel == channel and result.serial == old @next_stamp
  claim @next_stamp == old @next_stamp + 1
  claim @changed_only(result, old self) and @age(result) == result.serial
  claim @has_only_gained(result, old self) and @content(result) == fields

  serial = @next_stamp
  row = @queues[channel.number].push(serial, fields).row
  @next_stamp += 1
  @nonempty.add(channel.number)
  Ticket { channel, row, serial, label: @labels.machine }
}

// Adds a message that doesn't wait yet.
pub fn Mailbox.hold(edit self, channel: Channel, fields: [Int]) -> Ticket {
  require channel.label == @labels.book
  claim result.channel == channel and result.serial == old @next_stamp
  claim @next_stamp == old @next_stamp + 1
  claim @changed_only(result, old self) and @is_held(result)
  claim @has_only_lost(old self) and @content(result) == fields

  row = @queues[channel.number].hold(@next_stamp, fields)
  @next_stamp += 1
  @ticket(channel, row)
}

// Has a held message wait, behind all the others.
pub fn Mailbox.start(edit self, ticket: Ticket) {
  proved require @is_held(ticket)
  claim @changed_only(ticket, old self) and @age(ticket) == old @next_stamp
  claim @has_only_gained(ticket, old self) and @content(ticket) == (old self).content(ticket)

  @queues[ticket.channel.number].start(ticket.row, @next_stamp)
  @next_stamp += 1
  @nonempty.add(ticket.channel.number)
}

pub fn Mailbox.correct(edit self, ticket: Ticket, fields: [Int]) {
  proved require @is_held_or_waiting(ticket)
  claim @has_only_corrected(ticket, old self) and @content(ticket) == fields

  @latest_revision += 1
  @queues[ticket.channel.number].correct(ticket.row, fields, @latest_revision)
}

pub fn Mailbox.remove(edit self, ticket: Ticket) {
  proved require @is_held_or_waiting(ticket)
  claim @next_stamp == old @next_stamp
  claim @changed_only(ticket, old self) and not @is_held_or_waiting(ticket)
  claim @has_only_lost(old self)

  edit queue = @queues[ticket.channel.number]
  message = queue.handle(ticket.row)
  if message.age == vacant { queue.vacate(ticket.row) } else { queue.remove(message) }
  if queue.size() == 0 { @nonempty.remove(ticket.channel.number) }
}

pub fn row_of(ticket: Ticket) -> Row { ticket.row }

// The claims above are written in terms of these definitions.

// The fields of a message that's held or waiting.
pub spec fn Mailbox.content(self, ticket: Ticket) -> [Int] {
  queue = @queues.get(ticket.channel.number) else return []
  queue.content(ticket.row)
}

// A waiting message's place in the order in which they all began to wait.
pub spec fn Mailbox.age(self, ticket: Ticket) -> Age {
  queue = @queues.get(ticket.channel.number) else return vacant
  queue.age(ticket.row)
}

pub spec fn Mailbox.has_reached(self, point: Checkpoint) -> Bool {
  vacant < point.next_age <= @next_stamp and unrevised <= point.latest_revision <= @latest_revision
}

pub spec fn Mailbox.changed_only(self, ticket: Ticket, before: Mailbox) -> Bool {
  every other: Ticket {
    other == ticket
      or (@is_held_or_waiting(other) == before.is_held_or_waiting(other)
        and if @is_held_or_waiting(other) {
          @age(other) == before.age(other) and @content(other) == before.content(other)
        })
  }
}

// Whether this could be a later state of `before`: each waiting message has either joined its queue
// since, or is as it was.
pub spec fn Mailbox.follows(self, before: Mailbox) -> Bool {
  @labels == before.labels
    and @next_stamp >= before.next_stamp
    and @latest_revision >= before.latest_revision
    and follow(before.queues, @queues, before.next_stamp)
}

// No message has begun to wait.
pub spec fn Mailbox.has_only_lost(self, before: Mailbox) -> Bool {
  @follows(before)
    and before.nonempty.has_all(@nonempty)
    and every queue in @queues { queue.latest_age < before.next_stamp }
}

// Nothing has changed but one message's fields.
pub spec fn Mailbox.has_only_corrected(self, ticket: Ticket, before: Mailbox) -> Bool {
  identical(self, Mailbox { ..before, queues: @queues, latest_revision: @latest_revision })
    and @latest_revision > before.latest_revision
    and (if @is_waiting(ticket) {
      @queues[ticket.channel.number].revision(ticket.row) == @latest_revision
    })
    and correct_one(before.queues, @queues, ticket.channel.number, ticket.row)
}

pub spec fn Mailbox.has_only_gained(self, ticket: Ticket, before: Mailbox) -> Bool {
  @follows(before)
    and @is_waiting(ticket)
    and (every channel: Int {
      @nonempty.has(channel) == (before.nonempty.has(channel) or channel == ticket.channel.number)
    })
    and every channel, queue in @queues {
      every row: Row {
        if queue.age(row) >= before.next_stamp {
          channel == ticket.channel.number and row == ticket.row
        }
      }
    }
}
