// Holds the messages that have been posted, and fires the rules that they complete as its clock
// moves on.
//
// This file has the machine and its public calls. promises.stet defines what they claim, and the
// other parts do their work.

part planning, posting, running, choosing, firing, promises, proofs/machine

import ./agenda { Agenda }
import ./answers { Answers, answer }
import ./arrivals { Arrivals }
import ./buckets { Row }
import ./bytecode { Outbox }
import ./declarations { Channel, Declarations, Signature }
import ./mailbox { Mailbox, Ticket, row_of }
import ./matcher { Matcher }
import ./matches {
  has_match, has_queues, is_match, is_oldest_match, is_winner, matches_are_marked, messages_in,
  none_better_matches, old_matches_were_there, other_matches_were_there, waits_on,
}
import ./memos { Memos, Purpose, keep_tables }
import ./questions { Questions }
import ./queues { Queue, keep_indexes, only_gained_indexes }
import ./reports { Action, Expiry, Fault, Firing, PostError, Report, RunError, Stop }
import ./rulebook { CompiledRule, RuleId, Rulebook, declarations_of, rules_of }
import ./search { Choice, Frame }
import ./shortfalls { Waiting, explain }
import ./surveys { Survey, new_survey }
import ./timetable { Entry, Times, Timetable }

pub type Machine {
  known: Declarations,
  mailbox: Mailbox,
  timetable: Timetable = Timetable.new(),
  arrivals: Arrivals,
  agenda: Agenda,
  frame: Frame,
  // By channel.
  questions: List<Questions>,
  // These two go by rank, so the highest priority is first.
  rules: List<CompiledRule>,
  matchers: List<Matcher>,
}
  claim is_ranked(@rules) and @questions.size == @mailbox.queues.size
  claim identical(@arrivals.ranked, @rules) and @arrivals.can_search(@mailbox.queues, @frame)
  claim @matchers.size == @rules.size
    and are_provided(@matchers, @rules, @mailbox.queues, @frame.memos.purposes)
  claim @mailbox.labels.book == @known.label and @known.channels.size == @mailbox.queues.size
  claim every channel, queue in @mailbox.queues {
    queue.width == @known.channels[channel].fields.size
  }
  claim every rule in @rules {
    every layout in rule.slots { layout.channel.label == @known.label }
  }
  // None of the three has lost track of a match.
  claim @arrivals.keeps_up_with(@mailbox)
  claim every matcher in @matchers { matcher.keeps_up_with(@mailbox) }
  claim @agenda.is_for(@rules) and is_alert(@agenda, @rules, @mailbox)
  claim every method {
    identical(@rules, old @rules)
      and identical(@known, old @known)
      and @frame.max_tries == old @frame.max_tries
  }
  claim @timetable.is_for(@mailbox)
  // The labels never change, and a message keeps its fields and its times for as long as it's held
  // or waiting, except that `correct` changes its fields. The clock never goes back, and only
  // `run_to` moves it.
  claim every method except [correct] { @mailbox.follows(old @mailbox) }
  claim every method except [correct] { only_new_messages_came(old @mailbox, @mailbox) }
  claim every method { @timetable.follows(old @timetable, old @mailbox.next_stamp) }
  claim every method except [run_to, proceed, move_clock] { @now() == old @now() }

// Starts a machine with no messages. It keeps a copy of the book's rules as they are now. It
// takes no ticket from a machine with another label. With `max_tries`, a search that needs more
// tries than that gives up.
pub fn Machine.new(book: Rulebook, label: Int = 0, max_tries: Size? = none) -> Machine {
  claim is_permutation(result.rules, rules_of(book))
    and identical(result.known, declarations_of(book))
  claim result.now() == 0 and every ticket: Ticket { not result.mailbox.is_held_or_waiting(ticket) }
  claim result.mailbox.labels.machine == label and result.frame.max_tries == max_tries

  known = declarations_of(book)
  var rules = copy rules_of(book), mailbox = Mailbox.new(known, label)
  rules.sort_with((a, b) => a.priority > b.priority)
  var frame = Frame.new(rules, max_tries)
  questions = questions_of(rules, edit mailbox)
  (matchers, arrivals) = plan_searches(rules, edit frame.memos, edit mailbox)
  proof starts_idle(rules, mailbox)
  agenda = Agenda.new(rules, known.channels.size)
  Machine { known, mailbox, arrivals, agenda, frame, questions, rules, matchers }
}

// Adds a message, with a value for each of the channel's fields. No rule fires until `run`.
//
// The message is held until the clock reaches `from`, and expires when it reaches `until`.
pub inline fn Machine.post(
  edit self,
  channel: Channel,
  fields: [Int],
  from: Int? = none,
  until: Int? = none,
) -> ignorable Ticket fails PostError {
  spec times = Times { start: from, end: until }

  claim succeeds
    == (channel.label == @known.label
      and @known.channels.get(channel.number)?.fields.size == fields.size)
  claim if fails { identical(self, old self) }
  claim if succeeds { result.serial == old @mailbox.next_stamp }
  claim if succeeds {
    result.channel == channel and @mailbox.content(result) == fields
  }

  claim if succeeds { @has_admitted(result, times, old self) }

  if not @known.has(channel) { fail :foreign_channel }
  check_count(fields, @known.channels[channel.number])
  if from is none and until is none { return @deliver(channel, fields) }
  @admit(channel, fields, Times { start: from, end: until })
}

// Gives a held or waiting message a new value for each of its fields. It keeps its ticket, its
// times and its place in the queue, and no rule fires until `run`. Returns false if it was neither
// held nor waiting, whatever the values are.
pub fn Machine.correct(edit self, ticket: Ticket, fields: [Int]) -> Bool fails PostError {
  spec is_there = (old self).is_waiting(ticket) or (old self).is_held(ticket)

  claim fails == (is_there and fields.size != (old @mailbox).content(ticket).size)
  claim if succeeds { result == is_there }
  claim if fails or not is_there { identical(self, old self) }
  claim if succeeds and is_there { @mailbox.content(ticket) == fields }

  // Every other message is as it was. This one keeps its ticket, its times and its place, and is
  // waiting just if it was before.
  claim @mailbox.changed_only(ticket, old @mailbox) and identical(@timetable, old @timetable)
  claim @is_waiting(ticket) == (old self).is_waiting(ticket)
    and @is_held(ticket) == (old self).is_held(ticket)
    and @mailbox.age(ticket) == (old @mailbox).age(ticket)
  claim @mailbox.labels == old @mailbox.labels and @mailbox.next_stamp == old @mailbox.next_stamp

  if not @mailbox.is_held_or_waiting(ticket) { return false }
  channel = ticket.channel.number
  check_count(fields, @known.channels[channel])
  @mailbox.correct(ticket, fields)
  if @mailbox.is_held(ticket) {
    proof makes_no_match(old self, @mailbox)
    return true
  }

  @arrivals.note_correction(ticket, proof_only(old @mailbox), proof_only(@mailbox))
  @agenda.wake_watchers(channel)
  proof {
    need_no_telling_of_correction(old self, @arrivals, ticket, @mailbox)
    wakes_for_correction(old self, @agenda, ticket, @mailbox)
  }

  true
}

// Takes a message back, as when a driver signs out. Returns false if it was neither held nor
// waiting.
pub fn Machine.withdraw(edit self, ticket: Ticket) -> Bool {
  claim result == ((old self).is_waiting(ticket) or (old self).is_held(ticket))
  claim not @mailbox.is_held_or_waiting(ticket) and @mailbox.changed_only(ticket, old @mailbox)

  if not @mailbox.is_held_or_waiting(ticket) { return false }
  @discard(ticket)
  true
}

pub fn Machine.is_waiting(self, ticket: Ticket) -> Bool {
  // So a ticket with another label has no fields either, and can't be withdrawn.
  claim if result {
    ticket.label == @mailbox.labels.machine and ticket.channel.label == @known.label
  }

  @mailbox.is_waiting(ticket)
}

// Whether a message is still to start, or came after its end and is still to expire.
pub fn Machine.is_held(self, ticket: Ticket) -> Bool {
  claim if result {
    ticket.label == @mailbox.labels.machine and ticket.channel.label == @known.label
  }

  @mailbox.is_held(ticket)
}

// Returns a message's fields, or none if it has been taken or withdrawn, or has expired.
pub fn Machine.fields(self, ticket: Ticket) -> [Int]? {
  claim if @is_waiting(ticket) or @is_held(ticket) {
    result == @mailbox.content(ticket)
  } else {
    result is none
  }

  @mailbox.fields(ticket)
}

// Returns the clock's time. It starts at 0, and only `run_to` moves it.
pub fn Machine.now(self) -> Int { @timetable.now }

// Returns the next time at which a message starts or expires, if there is one.
pub fn Machine.next_moment(self) -> Int? {
  claim if result is some(time) { time >= @now() }

  @timetable.next_moment()
}

// Fires rules until none has a complete match, and leaves the clock where it is. Rules that send
// each other messages can go on forever, so give those a limit, and a later run carries on from
// there.
pub fn Machine.run(edit self, max_firings: Size? = none) -> Report {
  claim is_run(old self, old @now(), max_firings, result, self)

  @proceed(@now(), max_firings)
}

// Runs as `run` does, but whenever no rule has a match, it moves the clock on to the next moment,
// as far as `time`. If it stops short of idle, the clock stays where it had got to.
pub fn Machine.run_to(edit self, time: Int, max_firings: Size? = none) -> Report fails RunError {
  claim fails == (time < old @now())
  claim if fails { identical(self, old self) }
  claim if succeeds { is_run(old self, time, max_firings, result, self) }

  if time < @now() { fail :before_clock(time, @now()) }
  @proceed(time, max_firings)
}

// Works out what each message on a channel still lacks. It searches for every message, so it's for
// a display, and not for after each post. A channel that's newer than the machine, or has another
// label, has no messages, since `post` refuses them.
pub fn Machine.survey(self, channel: Channel) -> Survey {
  if not @known.has(channel) {
    no_messages = Answers { rows: [], marks: [], mark_count: 0 }
    return new_survey(channel, no_messages, [], @mailbox, @known)
  }

  questions = @questions[channel.number]
  answers = answer(questions, channel.number, @mailbox.queues, @rules, @frame.max_tries)
  new_survey(channel, answers, questions.roles, @mailbox, @known)
}

// Lists all that a survey says, oldest message first, as a value that can be kept. With many rules,
// making its lists and names takes far longer than the survey does.
pub fn Machine.waiting(self, channel: Channel) -> List<Waiting> {
  claim every ticket: Ticket {
    (any message in result { message.ticket == ticket })
      == (ticket.channel == channel and @is_waiting(ticket))
  }

  claim every message in result { message.fields == @mailbox.content(message.ticket) }
  claim every at in 1..result.size {
    @mailbox.age(result[at - 1].ticket) < @mailbox.age(result[at].ticket)
  }

  if not @known.has(channel) { return [] }
  questions = @questions[channel.number]
  answers = answer(questions, channel.number, @mailbox.queues, @rules, @frame.max_tries)
  explain(channel, answers, questions.roles, @mailbox, @known)
}
