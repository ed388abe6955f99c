// Why a machine's parts stay in step as messages come and go.

part of machine

spec fn are_provided(
  matchers: [Matcher],
  ranked: [CompiledRule],
  queues: [Queue],
  purposes: [Purpose],
) -> Bool {
  matchers.size <= ranked.size and every rank, matcher in matchers {
    identical(matcher.rule(), ranked[rank]) and matcher.is_provided(queues, purposes)
  }
}

// The first `count` rules have all that they need, and nothing has been searched yet.
spec fn are_planned(
  count: Int,
  matchers: [Matcher],
  arrivals: Arrivals,
  ranked: [CompiledRule],
  queues: [Queue],
  purposes: [Purpose],
) -> Bool {
  matchers.size == count
    and are_provided(matchers, ranked, queues, purposes)
    and (every matcher in matchers { matcher.is_unused() })
    and identical(arrivals.ranked, ranked)
    and arrivals.is_provided(queues, purposes)
    and arrivals.is_unused()
    and arrivals.has_rules(count)
    and arrivals.has_only_ranks_below(count)
}

// No rule that's asleep has a match, and each will be woken before it can.
spec fn is_alert(agenda: Agenda, ranked: [CompiledRule], mailbox: Mailbox) -> Bool {
  agenda.is_watchful(mailbox.nonempty)
    and every rank, rule in ranked { agenda.is_awake(rank) or not has_match(rule, mailbox.queues) }
}

proof fn starts_idle(rules: [CompiledRule], mailbox: Mailbox) {
  require every queue in mailbox.queues { queue.latest == 0 }
  claim every rule in rules {
    every rows: List<Row> { not is_match(rule, mailbox.queues, rows) }
  }
}

proof fn stay_provided(
  matchers: [Matcher],
  old_queues: [Queue],
  queues: [Queue],
  old_purposes: [Purpose],
  purposes: [Purpose],
) {
  require every matcher in matchers { matcher.is_provided(old_queues, old_purposes) }
  require keep_indexes(old_queues, queues) and keep_tables(old_purposes, purposes)
  claim every matcher in matchers { matcher.is_provided(queues, purposes) }
}

// Plans, matchers and memos stay right without hearing of a change.
proof fn need_no_telling(before: Machine, arrivals: Arrivals, mailbox: Mailbox) {
  spec purposes = before.frame.memos.purposes

  require mailbox.follows(before.mailbox)
  require arrivals.has_openings_of(before.arrivals) and identical(arrivals.ranked, before.rules)

  claim arrivals.can_search(mailbox.queues, before.frame)
  claim are_provided(before.matchers, before.rules, mailbox.queues, purposes)
  claim every matcher in before.matchers { matcher.keeps_up_with(mailbox) } by {
    matcher.keeps_up(before.mailbox, mailbox)
  }

  arrivals.stays_provided(
    before.arrivals, before.mailbox.queues, mailbox.queues, purposes, purposes,
  )
  before.frame.memos.stay_true(before.mailbox.queues, mailbox.queues, before.mailbox.next_serial)
}

proof fn wakes_in_time(before: Machine, agenda: Agenda, ticket: Ticket, mailbox: Mailbox) {
  require mailbox.has_only_gained(ticket, before.mailbox)
    and agenda.has_woken(ticket.channel.number, before.agenda)
  claim is_alert(agenda, before.rules, mailbox)

  prove every rank, rule in before.rules {
    if has_match(rule, mailbox.queues) { agenda.is_awake(rank) }
  } by {
    old_matches_were_there(rule, before.mailbox.queues, mailbox.queues, before.mailbox.next_serial)
    matches_are_marked(rule, mailbox)
    prove waits_on(rule, ticket.channel.number)
  }
}
