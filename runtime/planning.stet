// Plans a new machine's searches and surveys, and builds the indexes that they need.

part of machine

fn questions_of(ranked: [CompiledRule], edit mailbox: Mailbox) -> List<Questions> {
  claim result.size == mailbox.queues.size
  claim only_gained_indexes(old mailbox.queues, mailbox.queues)

  var questions = List.filled(mailbox.queues.size, Questions {})
  for rank, rule in ranked {
    for slot, layout in rule.slots {
      questions[layout.channel.number].add_role(rank, rule, slot, edit mailbox)
    }
  }

  questions
}

fn plan_searches(
  ranked: [CompiledRule],
  edit memos: Memos,
  edit mailbox: Mailbox,
) -> (List<Matcher>, Arrivals) {
  proved require memos.is_blank() and every rule in ranked { has_queues(rule, mailbox.queues) }
  claim memos.is_blank() and only_gained_indexes(old mailbox.queues, mailbox.queues)
  claim are_planned(ranked.size, result.0, result.1, ranked, mailbox.queues, memos.purposes)

  var matchers = List<Matcher>(), arrivals = Arrivals.new(proof_only(ranked), mailbox.queues.size)
  for rank, rule in ranked {
    invariant memos.is_blank() and only_gained_indexes(old mailbox.queues, mailbox.queues)
    invariant are_planned(rank, matchers, arrivals, ranked, mailbox.queues, memos.purposes)

    spec queues = mailbox.queues
    spec purposes = memos.purposes
    tables = memos.add_tables(rule)
    matcher = Matcher.new(rule, tables, edit mailbox)
    proof {
      matcher.starts_provided(tables, mailbox.queues, memos.purposes)
      stay_provided(matchers, queues, mailbox.queues, purposes, memos.purposes)
      arrivals.stays_provided(arrivals, queues, mailbox.queues, purposes, memos.purposes)
    }

    matchers.push(matcher)
    spec midway = mailbox.queues
    arrivals.add_rule(rank, rule, tables, memos.purposes, edit mailbox)
    proof stay_provided(matchers, midway, mailbox.queues, memos.purposes, memos.purposes)
  }

  (matchers, arrivals)
}
