// Runs the winning rule's routine, takes its messages, and hands out its actions and sends.

part of machine

// The routine runs before any message is taken, so that a fault leaves nothing to undo.
fn Machine.fire(edit self, rank: Size) -> Firing fails Fault {
  // Only the best rule that has a match ever fires, and only with its oldest.
  proved require is_winner(rank, @frame.rows, @rules, @mailbox.queues)

  claim if fails {
    identical(@mailbox, old @mailbox) and identical(@timetable, old @timetable)
  }

  claim if fails Fault(fault) {
    wins(fault.rule, fault.messages, @rules, @mailbox, @now(), is_fault: true)
  }

  claim if succeeds {
    wins(result.rule, result.taken, @rules, old @mailbox, @now(), is_fault: false)
  }

  claim if succeeds {
    every ticket: Ticket {
      if @mailbox.is_held_or_waiting(ticket) {
        (old @mailbox).is_held_or_waiting(ticket) or result.sent.has(ticket)
      }
    }
  }

  claim if succeeds {
    result.rule == @rules[rank].id
      and has_one_per_slot(@rules[rank], result.taken)
      and all_differ(result.taken)
  }

  claim if succeeds {
    every ticket in result.taken { (old self).is_waiting(ticket) }
  }

  claim if succeeds {
    every ticket: Ticket {
      if (old @mailbox).is_held_or_waiting(ticket) {
        @mailbox.is_held_or_waiting(ticket) == not result.taken.has(ticket)
      }
    }
  }

  claim if succeeds {
    result.time == @now() and every ticket in result.sent {
      @mailbox.is_held_or_waiting(ticket) and ticket.serial >= old @mailbox.next_stamp
    }
  }

  taken = @run_routine(rank)
  for done, ticket in taken {
    invariant every other: Ticket {
      @mailbox.is_held_or_waiting(other)
        == ((old @mailbox).is_held_or_waiting(other) and not taken[..done].has(other))
    }

    @discard(ticket)
  }

  var firing = Firing { rule: @rules[rank].id, taken, time: @now() }, start = 0
  outbox = replace(edit @frame.outbox, Outbox {})
  for output in outbox.outputs {
    // No message that's sent gets the ticket of one that was just taken.
    invariant every ticket in firing.taken { is_gone(@mailbox, ticket) }

    values = outbox.values[start..output.end]
    match output.destination {
      :action(kind) => firing.actions.push(Action { kind, values })
      :channel(channel) => firing.sent.push(@deliver(channel, values))
      :timed(channel, times) => firing.sent.push(@admit(channel, values, times))
    }

    start = output.end
  }

  @frame.outbox = outbox  // The next routine reuses its lists.
  firing
}

// Runs a rule's routine on the match that's in the frame, and returns the match's tickets.
inline fn Machine.run_routine(edit self, rank: Size) -> List<Ticket> fails Fault {
  proved require is_winner(rank, @frame.rows, @rules, @mailbox.queues)
  claim identical(@mailbox, old @mailbox)
  claim if fails Fault(fault) {
    wins(fault.rule, fault.messages, @rules, @mailbox, @now(), is_fault: true)
  }

  claim if succeeds {
    wins(@rules[rank].id, result, @rules, @mailbox, @now(), is_fault: false)
  }

  claim if succeeds {
    are_tickets_of(result, @frame.rows, @rules[rank], @mailbox) and all_differ(result)
  }

  rule = @rules[rank]
  proof unfold is_match(rule, @mailbox.queues, @frame.rows)
  tickets = List.filled_by(
    rule.slots.size,
    slot => @mailbox.ticket(rule.slots[slot].channel, @frame.rows[slot]),
  )
  @frame.outbox.clear()
  if @frame.run(rule.routine, @mailbox.queues, @now()) != :finished {
    fail Fault { rule: rule.id, messages: tickets }
  }

  tickets
}
