// Holds the messages that have been posted, and fires the rules that they complete as its clock
// moves on.

part proofs/machine

import ./agenda { Agenda }
import ./answers { Answers, answer }
import ./arrivals { Arrivals }
import ./buckets { Row }
import ./bytecode { Outbox }
import ./declarations { ActionKind, Channel, Declarations, Signature }
import ./mailbox { Mailbox, Ticket, row_of }
import ./matcher { Matcher }
import ./matches {
  has_match, has_queues, is_match, is_oldest_match, is_winner, matches_are_marked, messages_in,
  none_better_matches, old_matches_were_there, other_matches_were_there, waits_on,
}
import ./memos { Memos, Purpose, keep_tables }
import ./plans { is_large }
import ./questions { Questions }
import ./queues { Queue, keep_indexes, only_gained_indexes }
import ./rulebook { CompiledRule, RuleId, Rulebook, declarations_of, rules_of }
import ./search { Frame }
import ./shortfalls { Waiting, explain }
import ./surveys { Survey, new_survey }
import ./timetable { Entry, Times, Timetable }

pub data Action { kind: ActionKind, values: List<Int> }

// One run of a rule's routine.
pub data Firing {
  rule: RuleId,
  // The messages that it took, in the order of the rule's slots.
  taken: List<Ticket>,
  actions: List<Action> = [],
  sent: List<Ticket> = [],
  // The clock's time.
  time: Int = 0,
}

// A message that went because its end had come.
pub data Expiry {
  ticket: Ticket,
  fields: List<Int>,
  // The clock's time.
  time: Int,
  // The message that joined its channel's overdue channel, if there is one.
  overdue: Ticket? = none,
}

// A routine that worked out a value too large for an Int. It did nothing, and its messages are
// still waiting, so each run stops at it again until one of them has gone or is corrected.
pub data Fault { rule: RuleId, messages: List<Ticket> }

pub type Stop =
  // No rule has a complete match, and the clock is at the time that was given.
  | idle
  // The run used up its firings, and a complete match is waiting.
  | paused
  | faulted(Fault)
  // This rule's search went over the machine's limit on tries. No better rule has a match.
  | undecided(RuleId)

pub data Report { firings: List<Firing>, stop: Stop, expiries: List<Expiry> = [] }

pub type PostError =
  | foreign_channel
  // The channel's name, how many fields it has, and how many it was given.
  | wrong_field_count(Text, Size, Size)

PostError is Shown {
  fn text(self) -> Text {
    match self {
      :foreign_channel => "the channel comes from another rulebook"
      :wrong_field_count(name, wanted, given) =>
        "{name} has {wanted.with_noun("field", "fields")}, but was given {given}"
    }
  }
}

// The time that a run was given, and the clock's.
pub type RunError = before_clock(Int, Int)

RunError is Shown {
  fn text(self) -> Text {
    :before_clock(time, now) = self
    "can't run to {time}, since the clock is already at {now}"
  }
}

pub type Machine {
  known: Declarations,
  mailbox: Mailbox,
  timetable: Timetable = Timetable.new(),
  arrivals: Arrivals,
  agenda: Agenda,
  frame: Frame,
  // By channel.
  questions: List<Questions>,
  // These two go by rank, so the highest priority is first.
  rules: List<CompiledRule>,
  matchers: List<Matcher>,
}
  claim is_ranked(@rules) and @questions.size == @mailbox.queues.size
  claim identical(@arrivals.ranked, @rules) and @arrivals.can_search(@mailbox.queues, @frame)
  claim @matchers.size == @rules.size
    and are_provided(@matchers, @rules, @mailbox.queues, @frame.memos.purposes)
  claim @mailbox.labels.book == @known.label and @known.channels.size == @mailbox.queues.size
  claim every channel, queue in @mailbox.queues {
    queue.width == @known.channels[channel].fields.size
  }
  claim every rule in @rules {
    every layout in rule.slots { layout.channel.label == @known.label }
  }
  // None of the three has lost track of a match.
  claim @arrivals.keeps_up_with(@mailbox)
  claim every matcher in @matchers { matcher.keeps_up_with(@mailbox) }
  claim @agenda.is_for(@rules) and is_alert(@agenda, @rules, @mailbox)
  claim every method {
    identical(@rules, old @rules)
      and identical(@known, old @known)
      and @frame.max_tries == old @frame.max_tries
  }
  claim @timetable.is_for(@mailbox)
  // The labels never change, and a message keeps its fields and its times for as long as it's held
  // or waiting, except that `correct` changes its fields. The clock never goes back, and only
  // `run_to` moves it.
  claim every method except [correct] { @mailbox.follows(old @mailbox) }
  claim every method except [correct] { only_new_messages_came(old @mailbox, @mailbox) }
  claim every method { @timetable.follows(old @timetable, old @mailbox.next_stamp) }
  claim every method except [run_to, proceed, move_clock] { @now() == old @now() }

// Starts a machine with no messages. It keeps a copy of the book's rules as they are now. It
// takes no ticket from a machine with another label. With `max_tries`, a search that needs more
// tries than that gives up.
pub fn Machine.new(book: Rulebook, label: Int = 0, max_tries: Size? = none) -> Machine {
  claim is_permutation(result.rules, rules_of(book))
    and identical(result.known, declarations_of(book))
  claim result.now() == 0 and every ticket: Ticket { not result.mailbox.is_held_or_waiting(ticket) }
  claim result.mailbox.labels.machine == label and result.frame.max_tries == max_tries

  known = declarations_of(book)
  var rules = copy rules_of(book), mailbox = Mailbox.new(known, label)
  rules.sort_with((a, b) => a.priority > b.priority)
  var frame = Frame.new(rules, max_tries)
  questions = questions_of(rules, edit mailbox)
  (matchers, arrivals) = plan_searches(rules, edit frame.memos, edit mailbox)
  proof starts_idle(rules, mailbox)
  agenda = Agenda.new(rules, known.channels.size)
  Machine { known, mailbox, arrivals, agenda, frame, questions, rules, matchers }
}

fn questions_of(ranked: [CompiledRule], edit mailbox: Mailbox) -> List<Questions> {
  claim result.size == mailbox.queues.size
  claim only_gained_indexes(old mailbox.queues, mailbox.queues)

  var questions = List.filled(mailbox.queues.size, Questions {})
  for rank, rule in ranked {
    for slot, layout in rule.slots {
      questions[layout.channel.number].add_role(rank, rule, slot, edit mailbox)
    }
  }

  questions
}

fn plan_searches(
  ranked: [CompiledRule],
  edit memos: Memos,
  edit mailbox: Mailbox,
) -> (List<Matcher>, Arrivals) {
  proved require memos.is_blank() and every rule in ranked { has_queues(rule, mailbox.queues) }
  claim memos.is_blank() and only_gained_indexes(old mailbox.queues, mailbox.queues)
  claim are_planned(ranked.size, result.0, result.1, ranked, mailbox.queues, memos.purposes)

  var matchers = List<Matcher>(), arrivals = Arrivals.new(proof_only(ranked), mailbox.queues.size)
  for rank, rule in ranked {
    invariant memos.is_blank() and only_gained_indexes(old mailbox.queues, mailbox.queues)
    invariant are_planned(rank, matchers, arrivals, ranked, mailbox.queues, memos.purposes)

    spec queues = mailbox.queues
    spec purposes = memos.purposes
    tables = memos.add_tables(rule)
    matcher = Matcher.new(rule, tables, edit mailbox)
    proof {
      matcher.starts_provided(tables, mailbox.queues, memos.purposes)
      stay_provided(matchers, queues, mailbox.queues, purposes, memos.purposes)
      arrivals.stays_provided(arrivals, queues, mailbox.queues, purposes, memos.purposes)
    }

    matchers.push(matcher)
    spec midway = mailbox.queues
    arrivals.add_rule(rank, rule, tables, memos.purposes, edit mailbox)
    proof stay_provided(matchers, midway, mailbox.queues, memos.purposes, memos.purposes)
  }

  (matchers, arrivals)
}

// Adds a message, with a value for each of the channel's fields. No rule fires until `run`.
//
// The message is held until the clock reaches `from`, and expires when it reaches `until`.
pub inline fn Machine.post(
  edit self,
  channel: Channel,
  fields: [Int],
  from: Int? = none,
  until: Int? = none,
) -> ignorable Ticket fails PostError {
  spec times = Times { start: from, end: until }

  claim succeeds
    == (channel.label == @known.label
      and @known.channels.get(channel.number)?.fields.size == fields.size)
  claim if fails { identical(self, old self) }
  claim if succeeds { result.serial == old @mailbox.next_stamp }
  claim if succeeds {
    result.channel == channel and @mailbox.content(result) == fields
  }

  claim if succeeds { @has_admitted(result, times, old self) }

  if not @known.has(channel) { fail :foreign_channel }
  check_count(fields, @known.channels[channel.number])
  if from is none and until is none { return @deliver(channel, fields) }
  @admit(channel, fields, Times { start: from, end: until })
}

// Gives a held or waiting message a new value for each of its fields. It keeps its ticket, its
// times and its place in the queue, and no rule fires until `run`. Returns false if it was neither
// held nor waiting, whatever the values are.
pub fn Machine.correct(edit self, ticket: Ticket, fields: [Int]) -> Bool fails PostError {
  spec is_there = (old self).is_waiting(ticket) or (old self).is_held(ticket)

  claim fails == (is_there and fields.size != (old @mailbox).content(ticket).size)
  claim if succeeds { result == is_there }
  claim if fails or not is_there { identical(self, old self) }
  claim if succeeds and is_there { @mailbox.content(ticket) == fields }

  // Every other message is as it was. This one keeps its ticket, its times and its place, and is
  // waiting just if it was before.
  claim @mailbox.changed_only(ticket, old @mailbox) and identical(@timetable, old @timetable)
  claim @is_waiting(ticket) == (old self).is_waiting(ticket)
    and @is_held(ticket) == (old self).is_held(ticket)
    and @mailbox.age(ticket) == (old @mailbox).age(ticket)
  claim @mailbox.labels == old @mailbox.labels and @mailbox.next_stamp == old @mailbox.next_stamp

  if not @mailbox.is_held_or_waiting(ticket) { return false }
  channel = ticket.channel.number
  check_count(fields, @known.channels[channel])
  @mailbox.correct(ticket, fields)
  if @mailbox.is_held(ticket) {
    proof makes_no_match(old self, @mailbox)
    return true
  }

  @arrivals.note_correction(ticket, proof_only(old @mailbox), proof_only(@mailbox))
  @agenda.wake_watchers(channel)
  proof {
    need_no_telling_of_correction(old self, @arrivals, ticket, @mailbox)
    wakes_for_correction(old self, @agenda, ticket, @mailbox)
  }

  true
}

inline fn check_count(fields: [Int], signature: Signature) fails PostError {
  if fields.size != signature.fields.size {
    fail :wrong_field_count(signature.name, signature.fields.size, fields.size)
  }
}

// Takes a message back, as when a driver signs out. Returns false if it was neither held nor
// waiting.
pub fn Machine.withdraw(edit self, ticket: Ticket) -> Bool {
  claim result == ((old self).is_waiting(ticket) or (old self).is_held(ticket))
  claim not @mailbox.is_held_or_waiting(ticket) and @mailbox.changed_only(ticket, old @mailbox)

  if not @mailbox.is_held_or_waiting(ticket) { return false }
  @discard(ticket)
  true
}

pub fn Machine.is_waiting(self, ticket: Ticket) -> Bool {
  // So a ticket with another label has no fields either, and can't be withdrawn.
  claim if result {
    ticket.label == @mailbox.labels.machine and ticket.channel.label == @known.label
  }

  @mailbox.is_waiting(ticket)
}

// Whether a message is still to start, or came after its end and is still to expire.
pub fn Machine.is_held(self, ticket: Ticket) -> Bool {
  claim if result {
    ticket.label == @mailbox.labels.machine and ticket.channel.label == @known.label
  }

  @mailbox.is_held(ticket)
}

// Returns a message's fields, or none if it has been taken or withdrawn, or has expired.
pub fn Machine.fields(self, ticket: Ticket) -> [Int]? {
  claim if @is_waiting(ticket) or @is_held(ticket) {
    result == @mailbox.content(ticket)
  } else {
    result is none
  }

  @mailbox.fields(ticket)
}

// Returns the clock's time. It starts at 0, and only `run_to` moves it.
pub fn Machine.now(self) -> Int { @timetable.now }

// Returns the next time at which a message starts or expires, if there is one.
pub fn Machine.next_moment(self) -> Int? {
  claim if result is some(time) { time >= @now() }

  @timetable.next_moment()
}

// Fires rules until none has a complete match, and leaves the clock where it is. Rules that send
// each other messages can go on forever, so give those a limit, and a later run carries on from
// there.
pub fn Machine.run(edit self, max_firings: Size? = none) -> Report {
  claim is_run(old self, old @now(), max_firings, result, self)

  @proceed(@now(), max_firings)
}

// Runs as `run` does, but whenever no rule has a match, it moves the clock on to the next moment,
// as far as `time`. If it stops short of idle, the clock stays where it had got to.
pub fn Machine.run_to(edit self, time: Int, max_firings: Size? = none) -> Report fails RunError {
  claim fails == (time < old @now())
  claim if fails { identical(self, old self) }
  claim if succeeds { is_run(old self, time, max_firings, result, self) }

  if time < @now() { fail :before_clock(time, @now()) }
  @proceed(time, max_firings)
}

fn Machine.proceed(edit self, time: Int, max_firings: Size?) -> Report {
  proved require time >= @now()
  claim is_run(old self, time, max_firings, result, self)

  var firings = List<Firing>(), expiries = List<Expiry>()
  loop {
    invariant is_record_of(firings, expiries, old self, self) and @now() <= time
    invariant if max_firings is some(limit) { firings.size <= limit }
    invariant has_passed_no_end(old self, self)
    invariant @timetable.follows(old @timetable, old @mailbox.next_stamp)

    spec then = self
    if @timetable.due() is some(entry) {
      if entry.alarm.is_start {
        @start(entry)
        proof adds_nothing(firings, expiries, old self, then, self)
      } else {
        expiry = @expire(entry.ticket)
        proof adds_an_expiry(firings, expiries, expiry, old self, then, self)
        expiries.push(expiry)
      }

      continue
    }

    prove @timetable.is_kept_by(@mailbox, @now())
    found = @next_match()
    proof adds_nothing(firings, expiries, old self, then, self)
    spec ready = self
    rank = found else {
      if @now() == time { return Report { firings, expiries, stop: :idle } }
      @move_clock(time)
      proof adds_nothing(firings, expiries, old self, ready, self)
      continue
    }

    if @frame.has_given_up() {
      return Report { firings, expiries, stop: :undecided(@rules[rank].id) }
    }

    if max_firings == firings.size { return Report { firings, expiries, stop: :paused } }
    firing = @fire(rank) catch fault {
      proof adds_nothing(firings, expiries, old self, ready, self)
      return Report { firings, expiries, stop: :faulted(fault) }
    }

    proof adds_a_firing(firings, expiries, firing, old self, ready, self)
    firings.push(firing)
  }
}

// Works out what each message on a channel still lacks. It searches for every message, so it's for
// a display, and not for after each post. A channel that's newer than the machine, or has another
// label, has no messages, since `post` refuses them.
pub fn Machine.survey(self, channel: Channel) -> Survey {
  if not @known.has(channel) {
    no_messages = Answers { rows: [], marks: [], mark_count: 0 }
    return new_survey(channel, no_messages, [], @mailbox, @known)
  }

  questions = @questions[channel.number]
  answers = answer(questions, channel.number, @mailbox.queues, @rules, @frame.max_tries)
  new_survey(channel, answers, questions.roles, @mailbox, @known)
}

// Lists all that a survey says, oldest message first, as a value that can be kept. With many rules,
// making its lists and names takes far longer than the survey does.
pub fn Machine.waiting(self, channel: Channel) -> List<Waiting> {
  claim every ticket: Ticket {
    (any message in result { message.ticket == ticket })
      == (ticket.channel == channel and @is_waiting(ticket))
  }

  claim every message in result { message.fields == @mailbox.content(message.ticket) }
  claim every at in 1..result.size {
    @mailbox.age(result[at - 1].ticket) < @mailbox.age(result[at].ticket)
  }

  if not @known.has(channel) { return [] }
  questions = @questions[channel.number]
  answers = answer(questions, channel.number, @mailbox.queues, @rules, @frame.max_tries)
  explain(channel, answers, questions.roles, @mailbox, @known)
}

// Returns the actions of all the firings, in order.
pub fn Report.actions(self) -> List<Action> {
  claim result == @firings.flat_map(firing => firing.actions)

  var actions = List<Action>()
  for firing in @firings { actions.extend(firing.actions) }
  actions
}

// Returns the rank of the best rule that has a match, which is then in its frame. If a search
// gives up first, it returns that rule's rank.
fn Machine.next_match(edit self) -> Size? {
  claim identical(@mailbox, old @mailbox) and @frame.has_picked(result, @rules, @mailbox.queues)

  found = if @arrivals.is_batch { @next_in_batch() } else { @next_after_a_few() }
  if found is none { @arrivals.settle(@mailbox.checkpoint()) }
  found
}

inline fn Machine.next_after_a_few(edit self) -> Size? {
  proved require not @arrivals.is_batch
  claim identical(@mailbox, old @mailbox) and @frame.has_picked(result, @rules, @mailbox.queues)

  loop {
    rank = try @arrivals.find(@rules, @mailbox, edit @frame)
    if not is_large(@rules[rank]) or @sweep(rank) or @frame.has_given_up() { return rank }
    @arrivals.pass(rank, proof_only(@mailbox))
  }
}

fn Machine.next_in_batch(edit self) -> Size? {
  claim identical(@mailbox, old @mailbox) and @frame.has_picked(result, @rules, @mailbox.queues)

  prove every rule in @rules {
    every channel: Int {
      if has_match(rule, @mailbox.queues) and waits_on(rule, channel) {
        @mailbox.nonempty.has(channel)
      }
    }
  } by {
    // A match has a message on each of its channels.
    matches_are_marked(rule, @mailbox)
  }

  while @agenda.next(@mailbox.nonempty) is some(rank) {
    // The agenda passes over no rule that has a match.
    prove every better in 0..rank { not has_match(@rules[better], @mailbox.queues) }
    if @sweep(rank) or @frame.has_given_up() { return rank }
    @agenda.put_to_sleep(rank)
  }

  none
}

// Has a rule's matcher put its oldest match in the frame. Returns false if it has none, or the
// search gives up.
inline fn Machine.sweep(edit self, rank: Size) -> Bool {
  proved require rank < @rules.size
  claim identical(self, Machine { ..old self, matchers: @matchers, frame: @frame })
  claim if result {
    is_oldest_match(@rules[rank], @mailbox.queues, @frame.rows)
  } else {
    @frame.has_given_up() or not has_match(@rules[rank], @mailbox.queues)
  }

  @matchers[rank].skip_to(@arrivals.idle_at)
  @matchers[rank].find(@mailbox, edit @frame)
}

// The routine runs before any message is taken, so that a fault leaves nothing to undo.
fn Machine.fire(edit self, rank: Size) -> Firing fails Fault {
  // Only the best rule that has a match ever fires, and only with its oldest.
  proved require is_winner(rank, @frame.rows, @rules, @mailbox.queues)

  claim if fails {
    identical(@mailbox, old @mailbox) and identical(@timetable, old @timetable)
  }

  claim if fails Fault(fault) {
    wins(fault.rule, fault.messages, @rules, @mailbox, @now(), is_fault: true)
  }

  claim if succeeds {
    wins(result.rule, result.taken, @rules, old @mailbox, @now(), is_fault: false)
  }

  claim if succeeds {
    every ticket: Ticket {
      if @mailbox.is_held_or_waiting(ticket) {
        (old @mailbox).is_held_or_waiting(ticket) or result.sent.has(ticket)
      }
    }
  }

  claim if succeeds {
    result.rule == @rules[rank].id
      and has_one_per_slot(@rules[rank], result.taken)
      and all_differ(result.taken)
  }

  claim if succeeds {
    every ticket in result.taken { (old self).is_waiting(ticket) }
  }

  claim if succeeds {
    every ticket: Ticket {
      if (old @mailbox).is_held_or_waiting(ticket) {
        @mailbox.is_held_or_waiting(ticket) == not result.taken.has(ticket)
      }
    }
  }

  claim if succeeds {
    result.time == @now() and every ticket in result.sent {
      @mailbox.is_held_or_waiting(ticket) and ticket.serial >= old @mailbox.next_stamp
    }
  }

  taken = @run_routine(rank)
  for done, ticket in taken {
    invariant every other: Ticket {
      @mailbox.is_held_or_waiting(other)
        == ((old @mailbox).is_held_or_waiting(other) and not taken[..done].has(other))
    }

    @discard(ticket)
  }

  var firing = Firing { rule: @rules[rank].id, taken, time: @now() }, start = 0
  outbox = replace(edit @frame.outbox, Outbox {})
  for output in outbox.outputs {
    // No message that's sent gets the ticket of one that was just taken.
    invariant every ticket in firing.taken { is_gone(@mailbox, ticket) }

    values = outbox.values[start..output.end]
    match output.destination {
      :action(kind) => firing.actions.push(Action { kind, values })
      :channel(channel) => firing.sent.push(@deliver(channel, values))
      :timed(channel, times) => firing.sent.push(@admit(channel, values, times))
    }

    start = output.end
  }

  @frame.outbox = outbox  // The next routine reuses its lists.
  firing
}

// Runs a rule's routine on the match that's in the frame, and returns the match's tickets.
inline fn Machine.run_routine(edit self, rank: Size) -> List<Ticket> fails Fault {
  proved require is_winner(rank, @frame.rows, @rules, @mailbox.queues)
  claim identical(@mailbox, old @mailbox)
  claim if fails Fault(fault) {
    wins(fault.rule, fault.messages, @rules, @mailbox, @now(), is_fault: true)
  }

  claim if succeeds {
    wins(@rules[rank].id, result, @rules, @mailbox, @now(), is_fault: false)
  }

  claim if succeeds {
    are_tickets_of(result, @frame.rows, @rules[rank], @mailbox) and all_differ(result)
  }

  rule = @rules[rank]
  proof unfold is_match(rule, @mailbox.queues, @frame.rows)
  tickets = List.filled_by(
    rule.slots.size,
    slot => @mailbox.ticket(rule.slots[slot].channel, @frame.rows[slot]),
  )
  @frame.outbox.clear()
  if @frame.run(rule.routine, @mailbox.queues, @now()) != :finished {
    fail Fault { rule: rule.id, messages: tickets }
  }

  tickets
}

// Moves the clock to the next moment, or to `limit` if that's sooner.
fn Machine.move_clock(edit self, limit: Int) {
  // The clock never moves while a complete match is waiting.
  proved require every rule in @rules { not has_match(rule, @mailbox.queues) }
  proved require limit >= @now() and @timetable.has_none_due()
  claim identical(@mailbox, old @mailbox) and @now() <= limit

  // It passes no message's end.
  claim every ticket: Ticket {
    if @mailbox.is_held_or_waiting(ticket) { not @timetable.times_of(ticket).are_over(@now() - 1) }
  }

  @timetable.advance(limit)
}

fn Machine.expire(edit self, ticket: Ticket) -> Expiry {
  proved require @mailbox.is_held_or_waiting(ticket)
  claim result.ticket == ticket and result.time == @now()
  claim result.fields == (old @mailbox).content(ticket)
  claim result.overdue?.channel == @known.overdue.get(ticket.channel)
  claim if result.overdue is some(overdue) {
    overdue.serial == old @mailbox.next_stamp
      and @is_waiting(overdue)
      and @mailbox.content(overdue) == result.fields
      and @timetable.times_of(overdue) == Times {}
  }

  claim every other: Ticket {
    @mailbox.is_held_or_waiting(other)
      == (((old @mailbox).is_held_or_waiting(other) and other != ticket) or result.overdue == other)
  }

  fields = copy (@fields(ticket) else panic("a message that has gone has no alarm"))
  @discard(ticket)
  var expiry = Expiry { ticket, fields, time: @now() }
  if @known.overdue.get(ticket.channel) is some(channel) {
    expiry.overdue = @deliver(channel, expiry.fields)
  }

  expiry
}

fn Machine.start(edit self, entry: Entry) {
  proved require @timetable.is_due(entry) and entry.alarm.is_start
  claim @mailbox.changed_only(entry.ticket, old @mailbox) and (old self).is_held(entry.ticket)
  claim @is_waiting(entry.ticket) and @mailbox.age(entry.ticket) == old @mailbox.next_stamp

  @agenda.wake_watchers(entry.ticket.channel.number)
  @mailbox.start(entry.ticket)
  @arrivals.note(entry.ticket, proof_only(old @mailbox), proof_only(@mailbox))
  @timetable.await_end(entry)
  proof {
    need_no_telling(old self, @arrivals, @mailbox)
    wakes_in_time(old self, @agenda, entry.ticket, @mailbox)
  }
}

// Adds a message that may have times.
fn Machine.admit(edit self, channel: Channel, fields: [Int], times: Times) -> Ticket {
  claim result.channel == channel and @mailbox.content(result) == fields
  claim result.serial == old @mailbox.next_stamp
  claim @has_admitted(result, times, old self)

  ticket = if times.include(@now()) {
    @deliver(channel, fields)
  } else {
    held = @mailbox.hold(channel, fields)
    proof makes_no_match(old self, @mailbox)
    held
  }

  @timetable.add(ticket, times)
  ticket
}

// Adds a message that waits at once.
fn Machine.deliver(edit self, channel: Channel, fields: [Int]) -> Ticket {
  claim result.channel == channel and @mailbox.content(result) == fields
  claim result.serial == old @mailbox.next_stamp
  claim @has_admitted(result, Times {}, old self)

  @agenda.wake_watchers(channel.number)
  ticket = @mailbox.post(channel, fields)
  @arrivals.note(ticket, proof_only(old @mailbox), proof_only(@mailbox))
  proof {
    need_no_telling(old self, @arrivals, @mailbox)
    wakes_in_time(old self, @agenda, ticket, @mailbox)
  }

  ticket
}

inline fn Machine.discard(edit self, ticket: Ticket) {
  proved require @mailbox.is_held_or_waiting(ticket)
  claim not @mailbox.is_held_or_waiting(ticket) and @mailbox.changed_only(ticket, old @mailbox)

  @mailbox.remove(ticket)
  @timetable.cancel(ticket)
  proof makes_no_match(old self, @mailbox)
}

// The claims above are written in terms of these definitions.

// All that's claimed of a run to `time`.
spec fn is_run(
  before: Machine,
  time: Int,
  max_firings: Size?,
  report: Report,
  after: Machine,
) -> Bool {
  is_record_of(report.firings, report.expiries, before, after)
    and after.timetable.is_kept_by(after.mailbox, after.now())
    and keeps_to_limit(report, max_firings)
    and after.explains(report.stop)
    and after.now() <= time
    and if report.stop is :idle { after.now() == time }
}

// These firings and expiries are what happened between two states, and each of them was right.
spec fn is_record_of(
  firings: [Firing],
  expiries: [Expiry],
  before: Machine,
  after: Machine,
) -> Bool {
  opaque

  none_used_twice(before.mailbox, firings, expiries, after.mailbox)
    and none_lost(before.mailbox, firings, expiries, after.mailbox)
    and is_left_by(firings, expiries, before.mailbox, after.mailbox)
    and (every firing in firings { is_whole(firing, after.rules) })
    and each_won(firings, expiries, before.mailbox, after)
    and each_was_in_time(firings, before, after)
    and each_was_due(expiries, before, after)
}

// A run keeps to its limit, and pauses only there.
spec fn keeps_to_limit(report: Report, max_firings: Size?) -> Bool {
  (if max_firings is some(limit) { report.firings.size <= limit })
    and if report.stop is :paused | :faulted(_) {
      (report.stop is :paused) == (max_firings == report.firings.size)
    }
}

spec fn Machine.explains(self, stop: Stop) -> Bool {
  has_any_match = any rule in @rules { has_match(rule, @mailbox.queues) }
  match stop {
    :idle => not has_any_match
    :paused => has_any_match
    // A fault names the match that wins now, whose routine can't finish.
    :faulted(fault) =>
      has_any_match and wins(fault.rule, fault.messages, @rules, @mailbox, @now(), is_fault: true)
    // It's undecided only if there's a limit on tries, and no better rule has a match.
    :undecided(id) => @frame.max_tries is not none and any rank, rule in @rules {
      rule.id == id and none_better_matches(rank, @rules, @mailbox.queues)
    }
  }
}

// A new message has its times. If they include the clock's, it's the newest that's waiting, and
// otherwise it's held.
spec fn Machine.has_admitted(self, ticket: Ticket, times: Times, before: Machine) -> Bool {
  @mailbox.changed_only(ticket, before.mailbox)
    and @timetable.times_of(ticket) == times
    and if times.include(@now()) {
      @is_waiting(ticket) and @mailbox.age(ticket) == before.mailbox.next_stamp
    } else {
      @is_held(ticket)
    }
}

// A higher priority comes first, and in a tie, the rule that was added first does.
spec fn is_ranked(rules: [CompiledRule]) -> Bool {
  every rank, rule in rules {
    every better in 0..rank {
      rules[better].priority > rule.priority
        or (rules[better].priority == rule.priority and rules[better].id.number < rule.id.number)
    }
  }
}

// A firing takes a different message for each of its rule's slots, from that slot's channel.
spec fn is_whole(firing: Firing, rules: [CompiledRule]) -> Bool {
  all_differ(firing.taken) and any rule in rules {
    rule.id == firing.rule and has_one_per_slot(rule, firing.taken)
  }
}

// These waiting messages are the oldest match of the best rule that has one.
spec fn wins(
  id: RuleId,
  tickets: [Ticket],
  ranked: [CompiledRule],
  mailbox: Mailbox,
  time: Int,
  is_fault: Bool,
) -> Bool {
  opaque

  any rank, rule in ranked {
    rule.id == id and any rows: List<Row> {
      are_tickets_of(tickets, rows, rule, mailbox)
        and is_winner(rank, rows, ranked, mailbox.queues)
        and is_fault != rule.routine.passes(messages_in(rule, mailbox.queues, rows).at(time))
    }
  }
}

spec fn each_won(firings: [Firing], expiries: [Expiry], before: Mailbox, after: Machine) -> Bool {
  every at, firing in firings { has_won(firing, firings[..at], expiries, before, after) }
}

// A firing took the match that won among the messages that were waiting by then.
spec fn has_won(
  firing: Firing,
  earlier: [Firing],
  expiries: [Expiry],
  before: Mailbox,
  after: Machine,
) -> Bool {
  opaque

  any then: Mailbox {
    wins(firing.rule, firing.taken, after.rules, then, firing.time, is_fault: false)
      and then.next_stamp <= after.mailbox.next_stamp
      and after.timetable.is_kept_by(then, firing.time)
      and any count in 0..=expiries.size { is_left_by(earlier, expiries[..count], before, then) }
  }
}

// No rule takes a message before its start, or at or after its end.
spec fn each_was_in_time(firings: [Firing], before: Machine, after: Machine) -> Bool {
  every firing in firings {
    before.now() <= firing.time <= after.now() and every ticket in firing.taken {
      after.timetable.times_of(ticket).have_begun(firing.time)
        and not after.timetable.times_of(ticket).are_over(firing.time)
    }
  }
}

// Nothing expires early, and an overdue message joins the right channel. One that was there before
// the run is reported with its fields, as soon as its end has come.
spec fn each_was_due(expiries: [Expiry], before: Machine, after: Machine) -> Bool {
  every expiry in expiries {
    after.timetable.times_of(expiry.ticket).end is some(end)
      and max(end, before.now()) <= expiry.time <= after.now()
      and expiry.overdue?.channel == after.known.overdue.get(expiry.ticket.channel)
      and if before.mailbox.is_held_or_waiting(expiry.ticket) {
        expiry.time == max(end, before.now())
          and expiry.fields == before.mailbox.content(expiry.ticket)
      }
  }
}

// What's held or waiting is just what was before or was sent, less what was taken or has expired.
spec fn is_left_by(firings: [Firing], expiries: [Expiry], before: Mailbox, after: Mailbox) -> Bool {
  after.follows(before) and only_new_messages_came(before, after) and every ticket: Ticket {
    after.is_held_or_waiting(ticket)
      == ((before.is_held_or_waiting(ticket) or was_sent(ticket, firings, expiries))
        and not was_used(ticket, firings, expiries))
  }
}

spec fn are_tickets_of(
  tickets: [Ticket],
  rows: [Row],
  rule: CompiledRule,
  mailbox: Mailbox,
) -> Bool {
  has_one_per_slot(rule, tickets) and every slot, ticket in tickets {
    mailbox.is_waiting(ticket) and rows.get(slot) == row_of(ticket)
  }
}

spec fn has_one_per_slot(rule: CompiledRule, tickets: [Ticket]) -> Bool {
  tickets.size == rule.slots.size
    and every slot, ticket in tickets { ticket.channel == rule.slots[slot].channel }
}

spec fn all_differ(tickets: [Ticket]) -> Bool {
  every at, ticket in tickets {
    every earlier in 0..at { tickets[earlier] != ticket }
  }
}

// Whether a message was posted, and has since been taken or withdrawn, or has expired.
spec fn is_gone(mailbox: Mailbox, ticket: Ticket) -> Bool {
  ticket.serial < mailbox.next_stamp and not mailbox.is_held_or_waiting(ticket)
}

// If this holds across a change, a message that had gone is still gone, and one that's still there
// has its fields. If it was waiting, it has kept its place.
spec fn only_new_messages_came(before: Mailbox, after: Mailbox) -> Bool {
  after.next_stamp >= before.next_stamp and every ticket: Ticket {
    if after.is_held_or_waiting(ticket) and ticket.serial < before.next_stamp {
      before.is_held_or_waiting(ticket)
        and after.content(ticket) == before.content(ticket)
        and if before.is_waiting(ticket) { after.age(ticket) == before.age(ticket) }
    }
  }
}

// What's taken or expires goes. It hadn't already gone, and the report shows it just once.
spec fn none_used_twice(
  before: Mailbox,
  firings: [Firing],
  expiries: [Expiry],
  after: Mailbox,
) -> Bool {
  (every at, firing in firings {
    every ticket in firing.taken {
      not is_gone(before, ticket)
        and is_gone(after, ticket)
        and every earlier in 0..at { not firings[earlier].taken.has(ticket) }
    }
  })
    and every at, expiry in expiries {
      not is_gone(before, expiry.ticket)
        and is_gone(after, expiry.ticket)
        and not was_taken(expiry.ticket, firings)
        and every earlier in 0..at { expiries[earlier].ticket != expiry.ticket }
    }
}

// A message that was there, or was sent along the way, is still there unless the report shows that
// it was taken or expired.
spec fn none_lost(before: Mailbox, firings: [Firing], expiries: [Expiry], after: Mailbox) -> Bool {
  every ticket: Ticket {
    if before.is_held_or_waiting(ticket) or was_sent(ticket, firings, expiries) {
      after.is_held_or_waiting(ticket) or was_used(ticket, firings, expiries)
    }
  }
}

spec fn was_used(ticket: Ticket, firings: [Firing], expiries: [Expiry]) -> Bool {
  was_taken(ticket, firings) or any expiry in expiries { expiry.ticket == ticket }
}

spec fn was_taken(ticket: Ticket, firings: [Firing]) -> Bool {
  any firing in firings { firing.taken.has(ticket) }
}

// By a routine, or to an overdue channel.
spec fn was_sent(ticket: Ticket, firings: [Firing], expiries: [Expiry]) -> Bool {
  (any firing in firings { firing.sent.has(ticket) })
    or any expiry in expiries { expiry.overdue == ticket }
}
