// Chooses the match that fires next.
//
// After a few posts, the arrivals search from each new message. After a batch, the agenda goes
// through the rules in order, and each one's matcher searches.

part of machine

fn Machine.choose(edit self) -> Choice {
  claim identical(@mailbox, old @mailbox) and @frame.bears_out(result, @rules, @mailbox.queues)

  choice = if @arrivals.is_batch { @choose_in_batch() } else { @choose_after_a_few() }
  if choice is :no_match { @arrivals.settle(@mailbox.checkpoint()) }
  choice
}

inline fn Machine.choose_after_a_few(edit self) -> Choice {
  proved require not @arrivals.is_batch
  claim identical(@mailbox, old @mailbox) and @frame.bears_out(result, @rules, @mailbox.queues)

  loop {
    match @arrivals.find(@mailbox, edit @frame) {
      :chosen(choice) => return choice
      :unsearched(rank) => {
        if @ask_matcher(rank) is some(choice) { return choice }
        @arrivals.pass(rank, proof_only(@mailbox))
      }
    }
  }
}

fn Machine.choose_in_batch(edit self) -> Choice {
  claim identical(@mailbox, old @mailbox) and @frame.bears_out(result, @rules, @mailbox.queues)

  prove every rule in @rules {
    every channel: Int {
      if has_match(rule, @mailbox.queues) and waits_on(rule, channel) {
        @mailbox.nonempty.has(channel)
      }
    }
  } by {
    // A match has a message on each of its channels.
    matches_are_marked(rule, @mailbox)
  }

  while @agenda.next(@mailbox.nonempty) is some(rank) {
    // The agenda passes over no rule that has a match.
    prove every better in 0..rank { not has_match(@rules[better], @mailbox.queues) }
    if @ask_matcher(rank) is some(choice) { return choice }
    @agenda.put_to_sleep(rank)
  }

  :no_match
}

// Has a rule's matcher search for its oldest match. Returns none if it's found to have none.
inline fn Machine.ask_matcher(edit self, rank: Size) -> Choice? {
  proved require none_better_matches(rank, @rules, @mailbox.queues)
  claim identical(self, Machine { ..old self, matchers: @matchers, frame: @frame })
  claim if result is some(choice) {
    @frame.bears_out(choice, @rules, @mailbox.queues)
  } else {
    not has_match(@rules[rank], @mailbox.queues)
  }

  @matchers[rank].skip_to(@arrivals.idle_at)
  if @matchers[rank].find(@mailbox, edit @frame) { return :matched(rank) }
  if @frame.has_given_up() { :gave_up(rank) } else { none }
}
