// Why a machine's parts stay in step as messages come and go.

part of machine

spec fn are_provided(
  matchers: [Matcher],
  ranked: [CompiledRule],
  queues: [Queue],
  purposes: [Purpose],
) -> Bool {
  matchers.size <= ranked.size and every rank, matcher in matchers {
    identical(matcher.rule(), ranked[rank]) and matcher.is_provided(queues, purposes)
  }
}

// The first `count` rules have all that they need, and nothing has been searched yet.
spec fn are_planned(
  count: Int,
  matchers: [Matcher],
  arrivals: Arrivals,
  ranked: [CompiledRule],
  queues: [Queue],
  purposes: [Purpose],
) -> Bool {
  matchers.size == count
    and are_provided(matchers, ranked, queues, purposes)
    and (every matcher in matchers { matcher.is_unused() })
    and identical(arrivals.ranked, ranked)
    and arrivals.is_provided(queues, purposes)
    and arrivals.is_unused()
    and arrivals.has_rules(count)
    and arrivals.has_only_ranks_below(count)
}

// No rule that's asleep has a match, and each will be woken before it can.
spec fn is_alert(agenda: Agenda, ranked: [CompiledRule], mailbox: Mailbox) -> Bool {
  agenda.is_watchful(mailbox.nonempty)
    and every rank, rule in ranked { agenda.is_awake(rank) or not has_match(rule, mailbox.queues) }
}

proof fn starts_idle(rules: [CompiledRule], mailbox: Mailbox) {
  require every queue in mailbox.queues { queue.latest_age == 0 }
  claim every rule in rules {
    every rows: List<Row> { not is_match(rule, mailbox.queues, rows) }
  }
}

proof fn stay_provided(
  matchers: [Matcher],
  old_queues: [Queue],
  queues: [Queue],
  old_purposes: [Purpose],
  purposes: [Purpose],
) {
  require every matcher in matchers { matcher.is_provided(old_queues, old_purposes) }
  require keep_indexes(old_queues, queues) and keep_tables(old_purposes, purposes)
  claim every matcher in matchers { matcher.is_provided(queues, purposes) }
}

// Plans, matchers and memos stay right without hearing of a change.
proof fn need_no_telling(before: Machine, arrivals: Arrivals, mailbox: Mailbox) {
  spec purposes = before.frame.memos.purposes

  require mailbox.follows(before.mailbox)
  require arrivals.has_openings_of(before.arrivals) and identical(arrivals.ranked, before.rules)

  claim arrivals.can_search(mailbox.queues, before.frame)
  claim are_provided(before.matchers, before.rules, mailbox.queues, purposes)
  claim every matcher in before.matchers { matcher.keeps_up_with(mailbox) } by {
    matcher.keeps_up(before.mailbox, mailbox)
  }

  arrivals.stays_provided(
    before.arrivals, before.mailbox.queues, mailbox.queues, purposes, purposes,
  )
  before.frame.memos.stay_true(before.mailbox.queues, mailbox.queues, before.mailbox.next_stamp)
}

// The same goes for a correction.
proof fn need_no_telling_of_correction(
  before: Machine,
  arrivals: Arrivals,
  ticket: Ticket,
  mailbox: Mailbox,
) {
  spec purposes = before.frame.memos.purposes
  spec queues = before.mailbox.queues

  require mailbox.has_only_corrected(ticket, before.mailbox) and mailbox.is_waiting(ticket)
  require arrivals.has_openings_of(before.arrivals) and identical(arrivals.ranked, before.rules)

  claim arrivals.can_search(mailbox.queues, before.frame)
  claim are_provided(before.matchers, before.rules, mailbox.queues, purposes)
  claim every matcher in before.matchers { matcher.keeps_up_with(mailbox) } by {
    matcher.survives_correction(ticket, before.mailbox, mailbox)
  }

  arrivals.stays_provided(before.arrivals, queues, mailbox.queues, purposes, purposes)
  before.frame.memos.survive_correction(
    queues,
    mailbox.queues,
    ticket.channel.number,
    row_of(ticket),
  )
}

proof fn wakes_in_time(before: Machine, agenda: Agenda, ticket: Ticket, mailbox: Mailbox) {
  require mailbox.has_only_gained(ticket, before.mailbox)
    and agenda.has_woken(ticket.channel.number, before.agenda)
  claim is_alert(agenda, before.rules, mailbox)

  prove every rank, rule in before.rules {
    if has_match(rule, mailbox.queues) { agenda.is_awake(rank) }
  } by {
    old_matches_were_there(rule, before.mailbox.queues, mailbox.queues, before.mailbox.next_stamp)
    matches_are_marked(rule, mailbox)
    prove waits_on(rule, ticket.channel.number)
  }
}

proof fn wakes_for_correction(before: Machine, agenda: Agenda, ticket: Ticket, mailbox: Mailbox) {
  spec channel = ticket.channel.number

  require mailbox.has_only_corrected(ticket, before.mailbox)
    and agenda.has_woken(channel, before.agenda)

  claim is_alert(agenda, before.rules, mailbox)

  prove every rank, rule in before.rules {
    if has_match(rule, mailbox.queues) { agenda.is_awake(rank) }
  } by {
    other_matches_were_there(rule, before.mailbox.queues, mailbox.queues, channel, row_of(ticket))
    matches_are_marked(rule, mailbox)
    prove waits_on(rule, channel) or has_match(rule, before.mailbox.queues)
  }
}

// Holding a message, or removing one, is no news to any search.
proof fn makes_no_match(before: Machine, mailbox: Mailbox) {
  require mailbox.has_only_lost(before.mailbox)
  claim before.arrivals.can_search(mailbox.queues, before.frame)
  claim are_provided(before.matchers, before.rules, mailbox.queues, before.frame.memos.purposes)
  claim every matcher in before.matchers { matcher.keeps_up_with(mailbox) }
  claim before.arrivals.keeps_up_with(mailbox) and is_alert(before.agenda, before.rules, mailbox)

  need_no_telling(before, before.arrivals, mailbox)
  before.arrivals.keeps_up(before.mailbox, mailbox)
  prove every rule in before.rules {
    if has_match(rule, mailbox.queues) { has_match(rule, before.mailbox.queues) }
  } by {
    old_matches_were_there(rule, before.mailbox.queues, mailbox.queues, before.mailbox.next_stamp)
  }
}

// What every method claims of the states before and after it.
spec fn Machine.follows(self, before: Machine) -> Bool {
  identical(@rules, before.rules)
    and identical(@known, before.known)
    and @mailbox.follows(before.mailbox)
    and only_new_messages_came(before.mailbox, @mailbox)
    and @timetable.follows(before.timetable, before.mailbox.next_stamp)
}

// If the clock has moved, it has stopped at the end of each message that was there from the first.
spec fn has_passed_no_end(before: Machine, after: Machine) -> Bool {
  every ticket: Ticket {
    if after.now() > before.now()
        and before.mailbox.is_held_or_waiting(ticket)
        and after.mailbox.is_held_or_waiting(ticket) {
      not after.timetable.times_of(ticket).are_over(after.now() - 1)
    }
  }
}

proof fn each_still_won(
  firings: [Firing],
  expiries: [Expiry],
  more: [Expiry],
  before: Mailbox,
  then: Machine,
  after: Machine,
) {
  require each_won(firings, expiries, before, then)
  require expiries.is_prefix_of(more) and after.follows(then)
  claim each_won(firings, more, before, after)

  prove every count in 0..=expiries.size { more[..count] == expiries[..count] }
}

proof fn adds_nothing(
  firings: [Firing],
  expiries: [Expiry],
  before: Machine,
  then: Machine,
  after: Machine,
) {
  require is_record_of(firings, expiries, before, then) and after.follows(then)
  require every ticket: Ticket {
    after.mailbox.is_held_or_waiting(ticket) == then.mailbox.is_held_or_waiting(ticket)
  }

  claim is_record_of(firings, expiries, before, after)

  unfold is_record_of(firings, expiries, before, then)
  each_still_won(firings, expiries, expiries, before.mailbox, then, after)
}

proof fn adds_an_expiry(
  firings: [Firing],
  expiries: [Expiry],
  expiry: Expiry,
  before: Machine,
  then: Machine,
  after: Machine,
) {
  spec more = expiries + [expiry]

  require is_record_of(firings, expiries, before, then) and after.follows(then)
  require then.now() >= before.now() and has_passed_no_end(before, then)
  require then.mailbox.is_held_or_waiting(expiry.ticket) and expiry.time == then.now()
  require then.timetable.times_of(expiry.ticket).are_over(then.now())
  require expiry.fields == then.mailbox.content(expiry.ticket)
  require expiry.overdue?.channel == then.known.overdue.get(expiry.ticket.channel)
  require if expiry.overdue is some(overdue) { overdue.serial >= then.mailbox.next_stamp }
  require every ticket: Ticket {
    after.mailbox.is_held_or_waiting(ticket)
      == ((then.mailbox.is_held_or_waiting(ticket) and ticket != expiry.ticket)
        or expiry.overdue == ticket)
  }

  claim is_record_of(firings, more, before, after)

  unfold is_record_of(firings, expiries, before, then)
  each_still_won(firings, expiries, more, before.mailbox, then, after)
  prove every ticket: Ticket {
    was_sent(ticket, firings, more)
      == (was_sent(ticket, firings, expiries) or expiry.overdue == ticket)
  }

  prove every ticket: Ticket {
    was_used(ticket, firings, more)
      == (was_used(ticket, firings, expiries) or ticket == expiry.ticket)
  }

  prove none_used_twice(before.mailbox, firings, more, after.mailbox)
  prove is_left_by(firings, more, before.mailbox, after.mailbox)
  prove each_was_due(more, before, after)
}

proof fn adds_a_firing(
  firings: [Firing],
  expiries: [Expiry],
  firing: Firing,
  before: Machine,
  then: Machine,
  after: Machine,
) {
  spec more = firings + [firing]

  require is_record_of(firings, expiries, before, then) and after.follows(then)
  require then.timetable.is_kept_by(then.mailbox, then.now())
  require firing.time == then.now() and then.now() >= before.now()
  require wins(firing.rule, firing.taken, then.rules, then.mailbox, firing.time, is_fault: false)
  require is_whole(firing, then.rules) and every ticket in firing.taken { then.is_waiting(ticket) }
  require every ticket in firing.sent { ticket.serial >= then.mailbox.next_stamp }
  require every ticket: Ticket {
    after.mailbox.is_held_or_waiting(ticket)
      == ((then.mailbox.is_held_or_waiting(ticket) or firing.sent.has(ticket))
        and not firing.taken.has(ticket))
  }

  claim is_record_of(more, expiries, before, after)

  unfold is_record_of(firings, expiries, before, then)
  each_still_won(firings, expiries, expiries, before.mailbox, then, after)
  prove every ticket: Ticket {
    was_sent(ticket, more, expiries)
      == (was_sent(ticket, firings, expiries) or firing.sent.has(ticket))
  }

  prove every ticket: Ticket {
    was_taken(ticket, more) == (was_taken(ticket, firings) or firing.taken.has(ticket))
  }

  prove none_used_twice(before.mailbox, more, expiries, after.mailbox)
  prove is_left_by(more, expiries, before.mailbox, after.mailbox)
  prove every at in 0..firings.size { more[..at] == firings[..at] }
  prove is_left_by(firings, expiries[..expiries.size], before.mailbox, then.mailbox)
  prove after.timetable.is_kept_by(then.mailbox, firing.time)
  prove more[..firings.size] == firings
  prove has_won(firing, firings, expiries, before.mailbox, after)
  prove each_won(more, expiries, before.mailbox, after)
  prove each_was_in_time(more, before, after)
}
