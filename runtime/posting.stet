// Adds and removes messages, for the caller and for a run, and keeps the machine's parts in step.

part of machine

inline fn check_count(fields: [Int], signature: Signature) fails PostError {
  if fields.size != signature.fields.size {
    fail :wrong_field_count(signature.name, signature.fields.size, fields.size)
  }
}

// Adds a message that may have times.
fn Machine.admit(edit self, channel: Channel, fields: [Int], times: Times) -> Ticket {
  claim result.channel == channel and @mailbox.content(result) == fields
  claim result.serial == old @mailbox.next_stamp
  claim @has_admitted(result, times, old self)

  ticket = if times.include(@now()) {
    @deliver(channel, fields)
  } else {
    held = @mailbox.hold(channel, fields)
    proof makes_no_match(old self, @mailbox)
    held
  }

  @timetable.add(ticket, times)
  ticket
}

// Adds a message that waits at once.
fn Machine.deliver(edit self, channel: Channel, fields: [Int]) -> Ticket {
  claim result.channel == channel and @mailbox.content(result) == fields
  claim result.serial == old @mailbox.next_stamp
  claim @has_admitted(result, Times {}, old self)

  @agenda.wake_watchers(channel.number)
  ticket = @mailbox.post(channel, fields)
  @arrivals.note(ticket, proof_only(old @mailbox), proof_only(@mailbox))
  proof {
    need_no_telling(old self, @arrivals, @mailbox)
    wakes_in_time(old self, @agenda, ticket, @mailbox)
  }

  ticket
}

inline fn Machine.discard(edit self, ticket: Ticket) {
  proved require @mailbox.is_held_or_waiting(ticket)
  claim not @mailbox.is_held_or_waiting(ticket) and @mailbox.changed_only(ticket, old @mailbox)

  @mailbox.remove(ticket)
  @timetable.cancel(ticket)
  proof makes_no_match(old self, @mailbox)
}
