// What a machine's claims mean. `is_run` is all that's promised of a run, and the rest spell it
// out. Nothing here is built into a program.

part of machine

// All that's claimed of a run to `time`.
spec fn is_run(
  before: Machine,
  time: Int,
  max_firings: Size?,
  report: Report,
  after: Machine,
) -> Bool {
  is_record_of(report.firings, report.expiries, before, after)
    and after.timetable.is_kept_by(after.mailbox, after.now())
    and keeps_to_limit(report, max_firings)
    and after.explains(report.stop)
    and after.now() <= time
    and if report.stop is :idle { after.now() == time }
}

// These firings and expiries are what happened between two states, and each of them was right.
spec fn is_record_of(
  firings: [Firing],
  expiries: [Expiry],
  before: Machine,
  after: Machine,
) -> Bool {
  opaque

  none_used_twice(before.mailbox, firings, expiries, after.mailbox)
    and none_lost(before.mailbox, firings, expiries, after.mailbox)
    and is_left_by(firings, expiries, before.mailbox, after.mailbox)
    and (every firing in firings { is_whole(firing, after.rules) })
    and each_won(firings, expiries, before.mailbox, after)
    and each_was_in_time(firings, before, after)
    and each_was_due(expiries, before, after)
}

// A run keeps to its limit, and pauses only there.
spec fn keeps_to_limit(report: Report, max_firings: Size?) -> Bool {
  (if max_firings is some(limit) { report.firings.size <= limit })
    and if report.stop is :paused | :faulted(_) {
      (report.stop is :paused) == (max_firings == report.firings.size)
    }
}

spec fn Machine.explains(self, stop: Stop) -> Bool {
  has_any_match = any rule in @rules { has_match(rule, @mailbox.queues) }
  match stop {
    :idle => not has_any_match
    :paused => has_any_match
    // A fault names the match that wins now, whose routine can't finish.
    :faulted(fault) =>
      has_any_match and wins(fault.rule, fault.messages, @rules, @mailbox, @now(), is_fault: true)
    // It's undecided only if there's a limit on tries, and no better rule has a match.
    :undecided(id) => @frame.max_tries is not none and any rank, rule in @rules {
      rule.id == id and none_better_matches(rank, @rules, @mailbox.queues)
    }
  }
}

// A firing takes a different message for each of its rule's slots, from that slot's channel.
spec fn is_whole(firing: Firing, rules: [CompiledRule]) -> Bool {
  all_differ(firing.taken) and any rule in rules {
    rule.id == firing.rule and has_one_per_slot(rule, firing.taken)
  }
}

// These waiting messages are the oldest match of the best rule that has one.
spec fn wins(
  id: RuleId,
  tickets: [Ticket],
  ranked: [CompiledRule],
  mailbox: Mailbox,
  time: Int,
  is_fault: Bool,
) -> Bool {
  opaque

  any rank, rule in ranked {
    rule.id == id and any rows: List<Row> {
      are_tickets_of(tickets, rows, rule, mailbox)
        and is_winner(rank, rows, ranked, mailbox.queues)
        and is_fault != rule.routine.passes(messages_in(rule, mailbox.queues, rows).at(time))
    }
  }
}

spec fn each_won(firings: [Firing], expiries: [Expiry], before: Mailbox, after: Machine) -> Bool {
  every at, firing in firings { has_won(firing, firings[..at], expiries, before, after) }
}

// A firing took the match that won among the messages that were waiting by then.
spec fn has_won(
  firing: Firing,
  earlier: [Firing],
  expiries: [Expiry],
  before: Mailbox,
  after: Machine,
) -> Bool {
  opaque

  any then: Mailbox {
    wins(firing.rule, firing.taken, after.rules, then, firing.time, is_fault: false)
      and then.next_stamp <= after.mailbox.next_stamp
      and after.timetable.is_kept_by(then, firing.time)
      and any count in 0..=expiries.size { is_left_by(earlier, expiries[..count], before, then) }
  }
}

// No rule takes a message before its start, or at or after its end.
spec fn each_was_in_time(firings: [Firing], before: Machine, after: Machine) -> Bool {
  every firing in firings {
    before.now() <= firing.time <= after.now() and every ticket in firing.taken {
      after.timetable.times_of(ticket).have_begun(firing.time)
        and not after.timetable.times_of(ticket).are_over(firing.time)
    }
  }
}

// Nothing expires early, and an overdue message joins the right channel. One that was there before
// the run is reported with its fields, as soon as its end has come.
spec fn each_was_due(expiries: [Expiry], before: Machine, after: Machine) -> Bool {
  every expiry in expiries {
    after.timetable.times_of(expiry.ticket).end is some(end)
      and max(end, before.now()) <= expiry.time <= after.now()
      and expiry.overdue?.channel == after.known.overdue.get(expiry.ticket.channel)
      and if before.mailbox.is_held_or_waiting(expiry.ticket) {
        expiry.time == max(end, before.now())
          and expiry.fields == before.mailbox.content(expiry.ticket)
      }
  }
}

// What's held or waiting is just what was before or was sent, less what was taken or has expired.
spec fn is_left_by(firings: [Firing], expiries: [Expiry], before: Mailbox, after: Mailbox) -> Bool {
  after.follows(before) and only_new_messages_came(before, after) and every ticket: Ticket {
    after.is_held_or_waiting(ticket)
      == ((before.is_held_or_waiting(ticket) or was_sent(ticket, firings, expiries))
        and not was_used(ticket, firings, expiries))
  }
}

spec fn are_tickets_of(
  tickets: [Ticket],
  rows: [Row],
  rule: CompiledRule,
  mailbox: Mailbox,
) -> Bool {
  has_one_per_slot(rule, tickets) and every slot, ticket in tickets {
    mailbox.is_waiting(ticket) and rows.get(slot) == row_of(ticket)
  }
}

spec fn has_one_per_slot(rule: CompiledRule, tickets: [Ticket]) -> Bool {
  tickets.size == rule.slots.size
    and every slot, ticket in tickets { ticket.channel == rule.slots[slot].channel }
}

spec fn all_differ(tickets: [Ticket]) -> Bool {
  every at, ticket in tickets {
    every earlier in 0..at { tickets[earlier] != ticket }
  }
}

// Whether a message was posted, and has since been taken or withdrawn, or has expired.
spec fn is_gone(mailbox: Mailbox, ticket: Ticket) -> Bool {
  ticket.serial < mailbox.next_stamp and not mailbox.is_held_or_waiting(ticket)
}

// If this holds across a change, a message that had gone is still gone, and one that's still there
// has its fields. If it was waiting, it has kept its place.
spec fn only_new_messages_came(before: Mailbox, after: Mailbox) -> Bool {
  after.next_stamp >= before.next_stamp and every ticket: Ticket {
    if after.is_held_or_waiting(ticket) and ticket.serial < before.next_stamp {
      before.is_held_or_waiting(ticket)
        and after.content(ticket) == before.content(ticket)
        and if before.is_waiting(ticket) { after.age(ticket) == before.age(ticket) }
    }
  }
}

// What's taken or expires goes. It hadn't already gone, and the report shows it just once.
spec fn none_used_twice(
  before: Mailbox,
  firings: [Firing],
  expiries: [Expiry],
  after: Mailbox,
) -> Bool {
  (every at, firing in firings {
    every ticket in firing.taken {
      not is_gone(before, ticket)
        and is_gone(after, ticket)
        and every earlier in 0..at { not firings[earlier].taken.has(ticket) }
    }
  })
    and every at, expiry in expiries {
      not is_gone(before, expiry.ticket)
        and is_gone(after, expiry.ticket)
        and not was_taken(expiry.ticket, firings)
        and every earlier in 0..at { expiries[earlier].ticket != expiry.ticket }
    }
}

// A message that was there, or was sent along the way, is still there unless the report shows that
// it was taken or expired.
spec fn none_lost(before: Mailbox, firings: [Firing], expiries: [Expiry], after: Mailbox) -> Bool {
  every ticket: Ticket {
    if before.is_held_or_waiting(ticket) or was_sent(ticket, firings, expiries) {
      after.is_held_or_waiting(ticket) or was_used(ticket, firings, expiries)
    }
  }
}

spec fn was_used(ticket: Ticket, firings: [Firing], expiries: [Expiry]) -> Bool {
  was_taken(ticket, firings) or any expiry in expiries { expiry.ticket == ticket }
}

spec fn was_taken(ticket: Ticket, firings: [Firing]) -> Bool {
  any firing in firings { firing.taken.has(ticket) }
}

// By a routine, or to an overdue channel.
spec fn was_sent(ticket: Ticket, firings: [Firing], expiries: [Expiry]) -> Bool {
  (any firing in firings { firing.sent.has(ticket) })
    or any expiry in expiries { expiry.overdue == ticket }
}

// A new message has its times. If they include the clock's, it's the newest that's waiting, and
// otherwise it's held.
spec fn Machine.has_admitted(self, ticket: Ticket, times: Times, before: Machine) -> Bool {
  @mailbox.changed_only(ticket, before.mailbox)
    and @timetable.times_of(ticket) == times
    and if times.include(@now()) {
      @is_waiting(ticket) and @mailbox.age(ticket) == before.mailbox.next_stamp
    } else {
      @is_held(ticket)
    }
}

// A higher priority comes first, and in a tie, the rule that was added first does.
spec fn is_ranked(rules: [CompiledRule]) -> Bool {
  every rank, rule in rules {
    every better in 0..rank {
      rules[better].priority > rule.priority
        or (rules[better].priority == rule.priority and rules[better].id.number < rule.id.number)
    }
  }
}
