// Chooses the match that fires next.
//
// After a few posts, the arrivals search from each new message. After a batch, the agenda goes
// through the rules in order, and each one's matcher searches.

part of machine

// Returns the rank of the best rule that has a match, which is then in its frame. If a search
// gives up first, it returns that rule's rank.
fn Machine.next_match(edit self) -> Size? {
  claim identical(@mailbox, old @mailbox) and @frame.has_picked(result, @rules, @mailbox.queues)

  found = if @arrivals.is_batch { @next_in_batch() } else { @next_after_a_few() }
  if found is none { @arrivals.settle(@mailbox.checkpoint()) }
  found
}

inline fn Machine.next_after_a_few(edit self) -> Size? {
  proved require not @arrivals.is_batch
  claim identical(@mailbox, old @mailbox) and @frame.has_picked(result, @rules, @mailbox.queues)

  loop {
    rank = try @arrivals.find(@rules, @mailbox, edit @frame)
    if not is_large(@rules[rank]) or @sweep(rank) or @frame.has_given_up() { return rank }
    @arrivals.pass(rank, proof_only(@mailbox))
  }
}

fn Machine.next_in_batch(edit self) -> Size? {
  claim identical(@mailbox, old @mailbox) and @frame.has_picked(result, @rules, @mailbox.queues)

  prove every rule in @rules {
    every channel: Int {
      if has_match(rule, @mailbox.queues) and waits_on(rule, channel) {
        @mailbox.nonempty.has(channel)
      }
    }
  } by {
    // A match has a message on each of its channels.
    matches_are_marked(rule, @mailbox)
  }

  while @agenda.next(@mailbox.nonempty) is some(rank) {
    // The agenda passes over no rule that has a match.
    prove every better in 0..rank { not has_match(@rules[better], @mailbox.queues) }
    if @sweep(rank) or @frame.has_given_up() { return rank }
    @agenda.put_to_sleep(rank)
  }

  none
}

// Has a rule's matcher put its oldest match in the frame. Returns false if it has none, or the
// search gives up.
inline fn Machine.sweep(edit self, rank: Size) -> Bool {
  proved require rank < @rules.size
  claim identical(self, Machine { ..old self, matchers: @matchers, frame: @frame })
  claim if result {
    is_oldest_match(@rules[rank], @mailbox.queues, @frame.rows)
  } else {
    @frame.has_given_up() or not has_match(@rules[rank], @mailbox.queues)
  }

  @matchers[rank].skip_to(@arrivals.idle_at)
  @matchers[rank].find(@mailbox, edit @frame)
}
