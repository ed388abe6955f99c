// All of a machine's waiting messages, and a bitmask of the channels that have any.

import bitset { BitSet }
import ./buckets { Row }
import ./declarations { Channel, Declarations }
import ./plans { Plan, plan }
import ./queues { Handle, Queue, Serial, follow, only_gained_indexes, vacant }
import ./rulebook { CompiledRule }

// A machine's label, and its rulebook's.
pub data Labels { machine: Int, book: Int }

// Refers to one message, in the machine that it was posted to. A later message has a higher serial.
pub type Ticket {
  pub readonly channel: Channel,
  row: Row,
  pub readonly serial: Serial,
  // The machine's label. The channel has the rulebook's.
  pub readonly label: Int,
}

pub Ticket is Equal

pub type Mailbox {
  pub readonly labels: Labels,
  pub readonly queues: List<Queue>,
  pub readonly nonempty: BitSet = BitSet.new(),
  // The serial that the next message will get.
  pub readonly next_serial: Serial = 1,
}
  claim every ticket: Ticket {
    if @has(ticket) { ticket.serial < @next_serial }
  }
  claim every method { @labels == old @labels }
  claim @next_serial > vacant and every queue in @queues { queue.latest < @next_serial }
  // A channel that has a message is marked nonempty.
  claim every channel, queue in @queues {
    every row: Row {
      if queue.age(row) != vacant { @nonempty.has(channel) }
    }
  }

pub fn Mailbox.new(known: Declarations, label: Int = 0) -> Mailbox {
  claim result.labels == Labels { machine: label, book: known.label }
  claim result.queues.size == known.channels.size and every channel, queue in result.queues {
    queue.width == known.channels[channel].fields.size and queue.latest == vacant
  }

  queues = known.channels.map(channel => Queue.new(channel.fields.size))
  Mailbox { labels: Labels { machine: label, book: known.label }, queues }
}

// Plans a search, and builds the indexes that it needs.
pub fn Mailbox.prepare(edit self, rule: CompiledRule, order: [Size]) -> Plan {
  claim result.is_for(rule, order) and result.has_no_memos() and result.has_indexes_in(@queues)
  claim only_gained_indexes(old @queues, @queues) and @next_serial == old @next_serial

  plan(rule, order, edit @queues)
}

pub fn Mailbox.index_on(edit self, channel: Size, fields: [Size]) -> Size {
  claim only_gained_indexes(old @queues, @queues) and @next_serial == old @next_serial

  @queues[channel].index_on(fields)
}

pub fn Mailbox.ticket(self, channel: Channel, row: Row) -> Ticket {
  Ticket { channel, row, serial: @queues[channel.number].serial(row), label: @labels.machine }
}

pub fn Mailbox.has(self, ticket: Ticket) -> Bool {
  ticket.label == @labels.machine
    and ticket.channel.label == @labels.book
    and @queues.get(ticket.channel.number) is some(queue)
    and queue.has(handle_of(ticket))
}

pub fn Mailbox.fields(self, ticket: Ticket) -> [Int]? {
  claim if @has(ticket) { result == @content(ticket) } else { result is none }

  if @has(ticket) { @queues[ticket.channel.number].fields(ticket.row) } else { none }
}

pub fn Mailbox.post(edit self, channel: Channel, fields: [Int]) -> Ticket {
  require channel.label == @labels.book
  claim result.channel == channel and result.serial == old @next_serial
  claim @next_serial == old @next_serial + 1
  claim every ticket: Ticket { @has(ticket) == ((old self).has(ticket) or ticket == result) }
  claim @has_only_gained(result, old self) and @content(result) == fields

  Handle { row, serial } = @queues[channel.number].push(@next_serial, fields)
  @next_serial += 1
  @nonempty.add(channel.number)
  Ticket { channel, row, serial, label: @labels.machine }
}

pub fn Mailbox.remove(edit self, ticket: Ticket) {
  proved require @has(ticket)
  claim @next_serial == old @next_serial
  claim every other: Ticket { @has(other) == ((old self).has(other) and other != ticket) }
  claim @has_only_lost(old self)

  edit queue = @queues[ticket.channel.number]
  queue.remove(handle_of(ticket))
  if queue.size() == 0 { @nonempty.remove(ticket.channel.number) }
}

pub fn row_of(ticket: Ticket) -> Row { ticket.row }

fn handle_of(ticket: Ticket) -> Handle { Handle { row: ticket.row, serial: ticket.serial } }

// The claims above are written in terms of these definitions.

// The fields of a message that's waiting.
pub spec fn Mailbox.content(self, ticket: Ticket) -> [Int] {
  queue = @queues.get(ticket.channel.number) else return []
  queue.content(ticket.row)
}

// Whether this could be a later state of `before`: each message is either new, or is as it was.
pub spec fn Mailbox.follows(self, before: Mailbox) -> Bool {
  @labels == before.labels
    and @next_serial >= before.next_serial
    and follow(before.queues, @queues, before.next_serial)
}

pub spec fn Mailbox.has_only_lost(self, before: Mailbox) -> Bool {
  @follows(before) and @next_serial == before.next_serial and before.nonempty.has_all(@nonempty)
}

pub spec fn Mailbox.has_only_gained(self, ticket: Ticket, before: Mailbox) -> Bool {
  @follows(before)
    and @has(ticket)
    and (every channel: Int {
      @nonempty.has(channel) == (before.nonempty.has(channel) or channel == ticket.channel.number)
    })
    and every channel, queue in @queues {
      every row: Row {
        if queue.age(row) >= before.next_serial {
          channel == ticket.channel.number and row == ticket.row
        }
      }
    }
}
