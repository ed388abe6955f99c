// Holds the messages that have been posted, and fires the rules that they complete.

part proofs/machine

import ./agenda { Agenda }
import ./answers { Answers, answer }
import ./arrivals { Arrivals }
import ./buckets { Row }
import ./bytecode { Outbox }
import ./declarations { ActionKind, Channel, Declarations }
import ./mailbox { Mailbox, Ticket, row_of }
import ./matcher { Matcher }
import ./matches {
  has_match, has_queues, is_match, is_winner, matches_are_marked, messages_in, none_better_matches,
  old_matches_were_there, waits_on,
}
import ./memos { Memos, Purpose, keep_tables }
import ./questions { Questions }
import ./queues { Queue, keep_indexes, only_gained_indexes }
import ./rulebook { CompiledRule, RuleId, Rulebook, declarations_of, rules_of }
import ./search { Frame }
import ./shortfalls { Waiting, explain }
import ./surveys { Survey, new_survey }

pub data Action { kind: ActionKind, values: List<Int> }

// One run of a rule's routine.
pub data Firing {
  rule: RuleId,
  // The messages that it took, in the order of the rule's slots.
  taken: List<Ticket>,
  actions: List<Action> = [],
  sent: List<Ticket> = [],
}

// A routine that worked out a value too large for an Int. It did nothing, and its messages are
// still waiting, so each run stops at it again until one of them has gone.
pub data Fault { rule: RuleId, messages: List<Ticket> }

pub type Stop =
  // No rule has a complete match.
  | idle
  // The run used up its firings, and a complete match is waiting.
  | paused
  | faulted(Fault)
  // This rule's search went over the machine's limit on tries. No better rule has a match.
  | undecided(RuleId)

pub data Report { firings: List<Firing>, stop: Stop }

pub type PostError =
  | foreign_channel
  // The channel's name, how many fields it has, and how many it was given.
  | wrong_field_count(Text, Size, Size)

PostError is Shown {
  fn text(self) -> Text {
    match self {
      :foreign_channel => "the channel comes from another rulebook"
      :wrong_field_count(name, wanted, given) =>
        "{name} has {wanted.with_noun("field", "fields")}, but was given {given}"
    }
  }
}

pub type Machine {
  known: Declarations,
  mailbox: Mailbox,
  arrivals: Arrivals,
  agenda: Agenda,
  frame: Frame,
  // By channel.
  questions: List<Questions>,
  // These two go by rank, so the highest priority is first.
  rules: List<CompiledRule>,
  matchers: List<Matcher>,
}
  claim is_ranked(@rules) and @questions.size == @mailbox.queues.size
  claim identical(@arrivals.ranked, @rules) and @arrivals.can_search(@mailbox.queues, @frame)
  claim @matchers.size == @rules.size
    and are_provided(@matchers, @rules, @mailbox.queues, @frame.memos.purposes)
  claim @mailbox.labels.book == @known.label and @known.channels.size == @mailbox.queues.size
  claim every rule in @rules {
    every layout in rule.slots { layout.channel.label == @known.label }
  }
  // None of the three has lost track of a match.
  claim @arrivals.keeps_up_with(@mailbox)
  claim every matcher in @matchers { matcher.keeps_up_with(@mailbox) }
  claim @agenda.is_for(@rules) and is_alert(@agenda, @rules, @mailbox)
  claim every method {
    identical(@rules, old @rules) and @frame.max_tries == old @frame.max_tries
  }
  // The labels never change, and a message keeps its fields for as long as it waits.
  claim every method { @mailbox.follows(old @mailbox) }

// Starts a machine with no messages. It keeps a copy of the book's rules as they are now. It
// takes no ticket from a machine with another label. With `max_tries`, a search that needs more
// tries than that gives up.
pub fn Machine.new(book: Rulebook, label: Int = 0, max_tries: Size? = none) -> Machine {
  claim is_permutation(result.rules, rules_of(book))
    and identical(result.known, declarations_of(book))
  claim every ticket: Ticket { not result.is_waiting(ticket) }
  claim result.mailbox.labels.machine == label and result.frame.max_tries == max_tries

  known = declarations_of(book)
  var rules = copy rules_of(book), mailbox = Mailbox.new(known, label)
  rules.sort_with((a, b) => a.priority > b.priority)
  var frame = Frame.new(rules, max_tries)
  questions = questions_of(rules, edit mailbox)
  (matchers, arrivals) = plan_searches(rules, edit frame.memos, edit mailbox)
  proof starts_idle(rules, mailbox)
  agenda = Agenda.new(rules, known.channels.size)
  Machine { known, mailbox, arrivals, agenda, frame, questions, rules, matchers }
}

fn questions_of(ranked: [CompiledRule], edit mailbox: Mailbox) -> List<Questions> {
  claim result.size == mailbox.queues.size
  claim only_gained_indexes(old mailbox.queues, mailbox.queues)

  var questions = List.filled(mailbox.queues.size, Questions {})
  for rank, rule in ranked {
    for slot, layout in rule.slots {
      questions[layout.channel.number].add_role(rank, rule, slot, edit mailbox)
    }
  }

  questions
}

fn plan_searches(
  ranked: [CompiledRule],
  edit memos: Memos,
  edit mailbox: Mailbox,
) -> (List<Matcher>, Arrivals) {
  proved require memos.is_blank() and every rule in ranked { has_queues(rule, mailbox.queues) }
  claim memos.is_blank() and only_gained_indexes(old mailbox.queues, mailbox.queues)
  claim are_planned(ranked.size, result.0, result.1, ranked, mailbox.queues, memos.purposes)

  var matchers = List<Matcher>(), arrivals = Arrivals.new(proof_only(ranked), mailbox.queues.size)
  for rank, rule in ranked {
    invariant memos.is_blank() and only_gained_indexes(old mailbox.queues, mailbox.queues)
    invariant are_planned(rank, matchers, arrivals, ranked, mailbox.queues, memos.purposes)

    spec queues = mailbox.queues
    spec purposes = memos.purposes
    tables = memos.add_tables(rule)
    matcher = Matcher.new(rule, tables, edit mailbox)
    proof {
      matcher.starts_provided(tables, mailbox.queues, memos.purposes)
      stay_provided(matchers, queues, mailbox.queues, purposes, memos.purposes)
      arrivals.stays_provided(arrivals, queues, mailbox.queues, purposes, memos.purposes)
    }

    matchers.push(matcher)
    spec midway = mailbox.queues
    arrivals.add_rule(rank, rule, tables, memos.purposes, edit mailbox)
    proof stay_provided(matchers, midway, mailbox.queues, memos.purposes, memos.purposes)
  }

  (matchers, arrivals)
}

// Adds a message, with a value for each of the channel's fields. No rule fires until `run`.
pub fn Machine.post(edit self, channel: Channel, fields: [Int]) -> ignorable Ticket
    fails PostError {
  claim succeeds
    == (channel.label == @known.label
      and @known.channels.get(channel.number)?.fields.size == fields.size)
  claim if fails { identical(self, old self) }
  claim if succeeds { result.serial == old @mailbox.next_serial }
  claim if succeeds {
    result.channel == channel and @mailbox.content(result) == fields
  }

  claim if succeeds {
    every ticket: Ticket {
      @is_waiting(ticket) == ((old self).is_waiting(ticket) or ticket == result)
    }
  }

  claim only_new_messages_came(old @mailbox, @mailbox)

  if not @known.has(channel) { fail :foreign_channel }
  signature = @known.channels[channel.number]
  if fields.size != signature.fields.size {
    fail :wrong_field_count(signature.name, signature.fields.size, fields.size)
  }

  @deliver(channel, fields)
}

// Takes a message back, as when a driver signs out. Returns false if it was no longer waiting.
pub fn Machine.withdraw(edit self, ticket: Ticket) -> Bool {
  claim result == (old self).is_waiting(ticket)
  claim every other: Ticket {
    @is_waiting(other) == ((old self).is_waiting(other) and other != ticket)
  }

  claim only_new_messages_came(old @mailbox, @mailbox)

  if not @mailbox.has(ticket) { return false }
  @discard(ticket)
  true
}

pub fn Machine.is_waiting(self, ticket: Ticket) -> Bool {
  // So a ticket with another label has no fields either, and can't be withdrawn.
  claim if result {
    ticket.label == @mailbox.labels.machine and ticket.channel.label == @known.label
  }

  @mailbox.has(ticket)
}

// Returns a message's fields, or none if it has been taken or withdrawn.
pub fn Machine.fields(self, ticket: Ticket) -> [Int]? {
  claim if @is_waiting(ticket) { result == @mailbox.content(ticket) } else { result is none }

  @mailbox.fields(ticket)
}

// Fires rules until none has a complete match. Rules that send each other messages can go on
// forever, so give those a limit, and a later run carries on from there.
pub fn Machine.run(edit self, max_firings: Size? = none) -> Report {
  claim none_used_twice(old @mailbox, result.firings, @mailbox)
  claim none_lost(old @mailbox, result.firings, @mailbox)
  claim only_new_messages_came(old @mailbox, @mailbox)
  claim every firing in result.firings { is_whole(firing, @rules) }

  // It keeps to its limit, and pauses only there.
  claim if max_firings is some(limit) { result.firings.size <= limit }
  claim if result.stop is :paused | :faulted(_) {
    (result.stop is :paused) == (max_firings == result.firings.size)
  }

  // Unless it's undecided, it says that it's idle just if no rule has a complete match.
  claim if result.stop is not :undecided(_) {
    (result.stop is :idle) == every rule in @rules { not has_match(rule, @mailbox.queues) }
  }

  // It's undecided only if there's a limit on tries, and no better rule has a match.
  claim if result.stop is :undecided(id) {
    @frame.max_tries is not none and any rank, rule in @rules {
      rule.id == id and none_better_matches(rank, @rules, @mailbox.queues)
    }
  }

  // Each firing took the match that won among the messages that were waiting by then.
  claim is_left_by(result.firings, old @mailbox, @mailbox)
  claim each_won(result.firings, @rules, old @mailbox)

  // A fault names the match that wins now, whose routine can't finish.
  claim if result.stop is :faulted(fault) {
    wins(fault.rule, fault.messages, @rules, @mailbox, is_fault: true)
  }

  var firings = List<Firing>()
  while @next_match() is some(rank) {
    invariant only_new_messages_came(old @mailbox, @mailbox)
    invariant is_left_by(firings, old @mailbox, @mailbox)
      and each_won(firings, @rules, old @mailbox)

    if @frame.has_given_up() { return Report { firings, stop: :undecided(@rules[rank].id) } }
    if max_firings == firings.size { return Report { firings, stop: :paused } }
    spec then = @mailbox
    firing = @fire(rank) catch fault { return Report { firings, stop: :faulted(fault) } }
    proof adds_a_firing(firings, firing, old @mailbox, then, @mailbox)
    firings.push(firing)
  }

  Report { firings, stop: :idle }
}

// Works out what each message on a channel still lacks. It searches for every message, so it's for
// a display, and not for after each post. A channel that's newer than the machine, or has another
// label, has no messages, since `post` refuses them.
pub fn Machine.survey(self, channel: Channel) -> Survey {
  if not @known.has(channel) {
    no_messages = Answers { rows: [], marks: [], mark_count: 0 }
    return new_survey(channel, no_messages, [], @mailbox, @known)
  }

  questions = @questions[channel.number]
  answers = answer(questions, channel.number, @mailbox.queues, @rules, @frame.max_tries)
  new_survey(channel, answers, questions.roles, @mailbox, @known)
}

// Lists all that a survey says, oldest message first, as a value that can be kept. With many rules,
// making its lists and names takes far longer than the survey does.
pub fn Machine.waiting(self, channel: Channel) -> List<Waiting> {
  claim every ticket: Ticket {
    (any message in result { message.ticket == ticket })
      == (ticket.channel == channel and @is_waiting(ticket))
  }

  claim every message in result { message.fields == @mailbox.content(message.ticket) }
  claim every at in 1..result.size { result[at - 1].ticket.serial < result[at].ticket.serial }

  if not @known.has(channel) { return [] }
  questions = @questions[channel.number]
  answers = answer(questions, channel.number, @mailbox.queues, @rules, @frame.max_tries)
  explain(channel, answers, questions.roles, @mailbox, @known)
}

// Returns the actions of all the firings, in order.
pub fn Report.actions(self) -> List<Action> {
  claim result == @firings.flat_map(firing => firing.actions)

  var actions = List<Action>()
  for firing in @firings { actions.extend(firing.actions) }
  actions
}

// Returns the rank of the best rule that has a match, which is then in its frame. If a search
// gives up first, it returns that rule's rank.
fn Machine.next_match(edit self) -> Size? {
  claim identical(@mailbox, old @mailbox) and @frame.has_picked(result, @rules, @mailbox.queues)

  found = if @arrivals.is_batch { @next_in_batch() } else { @arrivals.find(@mailbox, edit @frame) }
  if found is none { @arrivals.settle(@mailbox.next_serial) }
  found
}

fn Machine.next_in_batch(edit self) -> Size? {
  claim identical(@mailbox, old @mailbox) and @frame.has_picked(result, @rules, @mailbox.queues)

  prove every rule in @rules {
    every channel: Int {
      if has_match(rule, @mailbox.queues) and waits_on(rule, channel) {
        @mailbox.nonempty.has(channel)
      }
    }
  } by {
    // A match has a message on each of its channels.
    matches_are_marked(rule, @mailbox)
  }

  while @agenda.next(@mailbox.nonempty) is some(rank) {
    // The agenda passes over no rule that has a match.
    prove every better in 0..rank { not has_match(@rules[better], @mailbox.queues) }
    @matchers[rank].skip_to(@arrivals.idle_at)
    if @matchers[rank].find(@mailbox, edit @frame) or @frame.has_given_up() { return rank }
    @agenda.put_to_sleep(rank)
  }

  none
}

// The routine runs before any message is taken, so that a fault leaves nothing to undo.
fn Machine.fire(edit self, rank: Size) -> Firing fails Fault {
  // Only the best rule that has a match ever fires, and only with its oldest.
  proved require is_winner(rank, @frame.rows, @rules, @mailbox.queues)

  claim if fails { identical(@mailbox, old @mailbox) }
  claim if fails Fault(fault) {
    wins(fault.rule, fault.messages, @rules, @mailbox, is_fault: true)
  }

  claim if succeeds {
    wins(result.rule, result.taken, @rules, old @mailbox, is_fault: false)
  }

  claim if succeeds {
    every ticket: Ticket {
      if @is_waiting(ticket) { (old self).is_waiting(ticket) or result.sent.has(ticket) }
    }
  }

  claim if succeeds {
    result.rule == @rules[rank].id
      and has_one_per_slot(@rules[rank], result.taken)
      and all_differ(result.taken)
  }

  claim if succeeds {
    every ticket in result.taken { (old self).is_waiting(ticket) }
  }

  claim if succeeds {
    every ticket: Ticket {
      if (old self).is_waiting(ticket) { @is_waiting(ticket) == not result.taken.has(ticket) }
    }
  }

  claim if succeeds {
    every ticket in result.sent { @is_waiting(ticket) }
  }

  claim only_new_messages_came(old @mailbox, @mailbox)

  taken = @run_routine(rank)
  for done, ticket in taken {
    invariant every other: Ticket {
      @is_waiting(other) == ((old self).is_waiting(other) and not taken[..done].has(other))
    }

    @discard(ticket)
  }

  var firing = Firing { rule: @rules[rank].id, taken }, start = 0
  outbox = replace(edit @frame.outbox, Outbox {})
  for output in outbox.outputs {
    // No message that's sent gets the ticket of one that was just taken.
    invariant every ticket in firing.taken { is_gone(@mailbox, ticket) }

    values = outbox.values[start..output.end]
    match output.destination {
      :action(kind) => firing.actions.push(Action { kind, values })
      :channel(channel) => firing.sent.push(@deliver(channel, values))
    }

    start = output.end
  }

  @frame.outbox = outbox  // The next routine reuses its lists.
  firing
}

// Runs a rule's routine on the match that's in the frame, and returns the match's tickets.
inline fn Machine.run_routine(edit self, rank: Size) -> List<Ticket> fails Fault {
  proved require is_winner(rank, @frame.rows, @rules, @mailbox.queues)
  claim identical(@mailbox, old @mailbox)
  claim if fails Fault(fault) {
    wins(fault.rule, fault.messages, @rules, @mailbox, is_fault: true)
  }

  claim if succeeds {
    wins(@rules[rank].id, result, @rules, @mailbox, is_fault: false)
  }

  claim if succeeds {
    are_tickets_of(result, @frame.rows, @rules[rank], @mailbox) and all_differ(result)
  }

  rule = @rules[rank]
  proof unfold is_match(rule, @mailbox.queues, @frame.rows)
  tickets = List.filled_by(
    rule.slots.size,
    slot => @mailbox.ticket(rule.slots[slot].channel, @frame.rows[slot]),
  )
  @frame.outbox.clear()
  if @frame.run(rule.routine, @mailbox.queues) != :finished {
    fail Fault { rule: rule.id, messages: tickets }
  }

  tickets
}

fn Machine.deliver(edit self, channel: Channel, fields: [Int]) -> Ticket {
  claim result.channel == channel and @mailbox.content(result) == fields
  claim result.serial == old @mailbox.next_serial
  claim every ticket: Ticket {
    @is_waiting(ticket) == ((old self).is_waiting(ticket) or ticket == result)
  }

  @agenda.wake_watchers(channel.number)
  ticket = @mailbox.post(channel, fields)
  @arrivals.note(ticket, proof_only(old @mailbox), proof_only(@mailbox))
  proof {
    need_no_telling(old self, @arrivals, @mailbox)
    wakes_in_time(old self, @agenda, ticket, @mailbox)
  }

  ticket
}

inline fn Machine.discard(edit self, ticket: Ticket) {
  proved require @is_waiting(ticket)
  claim every other: Ticket {
    @is_waiting(other) == ((old self).is_waiting(other) and other != ticket)
  }

  @mailbox.remove(ticket)
  proof {
    need_no_telling(old self, @arrivals, @mailbox)
    @arrivals.keeps_up(old @mailbox, @mailbox)
    prove every rule in @rules {
      if has_match(rule, @mailbox.queues) { has_match(rule, old @mailbox.queues) }
    } by {
      old_matches_were_there(rule, old @mailbox.queues, @mailbox.queues, @mailbox.next_serial)
    }
  }
}

// The claims above are written in terms of these definitions.

// A higher priority comes first, and in a tie, the rule that was added first does.
spec fn is_ranked(rules: [CompiledRule]) -> Bool {
  every rank, rule in rules {
    every better in 0..rank {
      rules[better].priority > rule.priority
        or (rules[better].priority == rule.priority and rules[better].id.number < rule.id.number)
    }
  }
}

// A firing takes a different message for each of its rule's slots, from that slot's channel.
spec fn is_whole(firing: Firing, rules: [CompiledRule]) -> Bool {
  all_differ(firing.taken) and any rule in rules {
    rule.id == firing.rule and has_one_per_slot(rule, firing.taken)
  }
}

// These waiting messages are the oldest match of the best rule that has one.
spec fn wins(
  id: RuleId,
  tickets: [Ticket],
  ranked: [CompiledRule],
  mailbox: Mailbox,
  is_fault: Bool,
) -> Bool {
  opaque

  any rank, rule in ranked {
    rule.id == id and any rows: List<Row> {
      are_tickets_of(tickets, rows, rule, mailbox)
        and is_winner(rank, rows, ranked, mailbox.queues)
        and is_fault != rule.routine.passes(messages_in(rule, mailbox.queues, rows))
    }
  }
}

spec fn each_won(firings: [Firing], ranked: [CompiledRule], before: Mailbox) -> Bool {
  every at, firing in firings {
    any then: Mailbox {
      is_left_by(firings[..at], before, then)
        and wins(firing.rule, firing.taken, ranked, then, is_fault: false)
    }
  }
}

// What's waiting is just what was before or was sent, less what was taken.
spec fn is_left_by(firings: [Firing], before: Mailbox, after: Mailbox) -> Bool {
  after.follows(before) and every ticket: Ticket {
    after.has(ticket)
      == ((before.has(ticket) or was_sent(ticket, firings)) and not was_taken(ticket, firings))
  }
}

spec fn are_tickets_of(
  tickets: [Ticket],
  rows: [Row],
  rule: CompiledRule,
  mailbox: Mailbox,
) -> Bool {
  has_one_per_slot(rule, tickets)
    and every slot, ticket in tickets { mailbox.has(ticket) and rows.get(slot) == row_of(ticket) }
}

spec fn has_one_per_slot(rule: CompiledRule, tickets: [Ticket]) -> Bool {
  tickets.size == rule.slots.size
    and every slot, ticket in tickets { ticket.channel == rule.slots[slot].channel }
}

spec fn all_differ(tickets: [Ticket]) -> Bool {
  every at, ticket in tickets {
    every earlier in 0..at { tickets[earlier] != ticket }
  }
}

// Whether a message was posted, and has since been taken or withdrawn.
spec fn is_gone(mailbox: Mailbox, ticket: Ticket) -> Bool {
  ticket.serial < mailbox.next_serial and not mailbox.has(ticket)
}

// If this holds across a change, a message that had gone is still gone.
spec fn only_new_messages_came(before: Mailbox, after: Mailbox) -> Bool {
  after.next_serial >= before.next_serial and every ticket: Ticket {
    if is_gone(before, ticket) { not after.has(ticket) }
  }
}

// A firing takes nothing that had already gone or that an earlier one took, and what it takes goes.
spec fn none_used_twice(before: Mailbox, firings: [Firing], after: Mailbox) -> Bool {
  every at, firing in firings {
    every ticket in firing.taken {
      not is_gone(before, ticket)
        and is_gone(after, ticket)
        and every earlier in 0..at { not firings[earlier].taken.has(ticket) }
    }
  }
}

// A message that was waiting, or was sent along the way, is still waiting unless a firing took it.
spec fn none_lost(before: Mailbox, firings: [Firing], after: Mailbox) -> Bool {
  (every ticket: Ticket {
    if before.has(ticket) { after.has(ticket) or was_taken(ticket, firings) }
  })
    and every firing in firings {
      every ticket in firing.sent { after.has(ticket) or was_taken(ticket, firings) }
    }
}

spec fn was_taken(ticket: Ticket, firings: [Firing]) -> Bool {
  any firing in firings { firing.taken.has(ticket) }
}

spec fn was_sent(ticket: Ticket, firings: [Firing]) -> Bool {
  any firing in firings { firing.sent.has(ticket) }
}
