// Runs random rules on a machine, and on a model that keeps one list of messages and tries every
// combination for every rule before each firing. The model's clock goes through every minute.

import joins { Channel, Machine, Report, Rule, RuleId, Rulebook, Ticket }
import random { Rng }
import ../bench/operator/network { Network }
import ../runtime/rulebook { declarations_of }
import ./drawing { draw_book, draw_edge, draw_fields, draw_moment, draw_shaped, draw_widths, pick }
import ./lettered { Lettered, draw_real_fields, in_letters }
import ./partial { expected_shortfalls }
import ./meaning { Effect, Message, effects_of, field_names, fits_ints, oldest_match }
import ./reading { read_survey }

type Model {
  rules: List<Rule>,
  overdue: Map<Int, Int>,
  now: Int = 0,
  held: List<Message> = [],
  waiting: List<Message> = [],
  posted: Int = 0,
  used_rules: Set<Int> = Set(),
}

// What a run did, in terms that a machine and the model share.
type Event =
  // The message, its fields, the time, and the overdue message.
  | expired(Int, List<Int>, Int, Int?)
  // The rule, its messages, and the time.
  | took(Int, List<Int>, Int)
  | acted(Effect)
  | sent(Int)
  | idle
  | paused
  | fault(Int, List<Int>)
  | undecided(Int)

fn Model.post(edit self, channel: Int, fields: [Int], start: Int? = none, end: Int? = none) -> Int {
  @posted += 1
  message = Message { serial: @posted, channel, fields, start, end }
  if @is_early(message) or @is_late(message) { @held.push(message) } else { @waiting.push(message) }
  @posted
}

fn Model.is_early(self, message: Message) -> Bool { message.start is some(start) and @now < start }

fn Model.is_late(self, message: Message) -> Bool { message.end is some(end) and @now >= end }

fn Model.find(self, serial: Int) -> Message? {
  (@held + @waiting).filter(message => message.serial == serial).first()
}

fn Model.remove(edit self, serial: Int) {
  @held.retain(message => message.serial != serial)
  @waiting.retain(message => message.serial != serial)
}

fn Model.correct(edit self, serial: Int, fields: [Int]) {
  for edit message in @held {
    if message.serial == serial { message.fields = fields }
  }

  for edit message in @waiting {
    if message.serial == serial { message.fields = fields }
  }
}

fn Model.next_moment(self) -> Int? {
  ends = (@held + @waiting).filter_map(message => message.end)
  starts = @held.filter_map(message => message.start)
  (ends + starts).min().map(time => max(time, @now))
}

// Expires and then starts all that's due, and returns the expiries.
fn Model.catch_up(edit self) -> List<Event> {
  var events = List<Event>()
  for message in (@held + @waiting).filter(each => @is_late(each)).sorted_by(each => each.serial) {
    @remove(message.serial)
    channel = copy @overdue.get(message.channel)
    overdue = channel.map(number => @post(number, message.fields))
    events.push(:expired(message.serial, message.fields, @now, overdue))
  }

  for message in @held.filter(each => not @is_early(each)) {
    @remove(message.serial)
    @waiting.push(message)
  }

  events
}

fn Model.winner(self) -> (Int, List<Message>)? {
  var best: (Int, List<Message>)? = none
  for number, rule in @rules {
    if best is some((other, _)) and @rules[other].priority >= rule.priority { continue }
    if oldest_match(rule, @waiting) is some(messages) { best = (number, messages) }
  }

  best
}

fn Model.has_better_match(self, than: Int) -> Bool {
  (number, _) = @winner() else return false
  (@rules[number].priority, -number) > (@rules[than].priority, -than)
}

// Lists the expiries first, since a report keeps them apart from the firings.
fn Model.run(edit self, limit: Int, time: Int) -> List<Event> {
  var expiries = List<Event>(), events = List<Event>(), fired = 0
  loop {
    expiries.append(@catch_up())
    (number, messages) = @winner() else {
      if @now == time { return expiries + events + [:idle] }
      @now += 1
      continue
    }

    if fired == limit { return expiries + events + [:paused] }
    serials = messages.map(message => message.serial)
    effects = effects_of(@rules[number].routine, messages.map(message => message.fields), @now)
    if not fits_ints(effects) { return expiries + events + [:fault(number, serials)] }

    fired += 1
    @used_rules.add(number)
    @waiting.retain(message => not messages.has(message))
    events.push(:took(number, serials, @now))
    for effect in effects.filter(each => each.is_action) { events.push(:acted(effect)) }
    for send in effects.filter(each => not each.is_action) {
      fields = send.values.map(value => Int(value))
      start = send.start.map(value => Int(value))
      events.push(:sent(@post(send.number, fields, start, send.end.map(value => Int(value)))))
    }
  }
}

fn Twins.events_in(self, report: Report) -> List<Event> {
  var events = List<Event>()
  for expiry in report.expiries {
    overdue = expiry.overdue.map(ticket => @number(ticket))
    events.push(:expired(@number(expiry.ticket), expiry.fields, expiry.time, overdue))
  }

  for firing in report.firings {
    events.push(:took(firing.rule.number, firing.taken.map(ticket => @number(ticket)), firing.time))
    for action in firing.actions {
      values = action.values.map(value => i128(value))
      events.push(:acted(Effect { is_action: true, number: action.kind.number, values }))
    }

    for ticket in firing.sent { events.push(:sent(@number(ticket))) }
  }

  events.push(match report.stop {
    :idle => :idle
    :paused => :paused
    :faulted(fault) => :fault(fault.rule.number, fault.messages.map(ticket => @number(ticket)))
    :undecided(rule) => :undecided(rule.number)
  })

  events
}

fn before_stop(events: [Event]) -> [Event] { events[..events.size - 1] }

// A machine and its model. `tickets` has every message that was ever posted or sent, in order.
type Twins {
  machine: Machine,
  model: Model,
  channels: List<Channel>,
  widths: List<Size>,
  ids: List<RuleId>,
  tickets: List<Ticket> = [],
  has_limit: Bool,
  has_times: Bool = false,
  has_corrections: Bool = false,
}

fn Twins.new(lettered: Lettered, max_tries: Size? = none) -> Twins {
  Twins {
    machine: Machine.new(lettered.book, max_tries: max_tries),
    has_limit: max_tries is not none,
    model: Model { rules: lettered.rules, overdue: lettered.overdue },
    channels: lettered.channels,
    widths: declarations_of(lettered.book).channels.map(channel => channel.fields.size),
    ids: lettered.ids,
  }
}

fn draw_twins(edit rng: Rng) -> Twins {
  rule_count = 1 + rng.below(4)
  Twins.new(draw_book(edit rng, [3, 3, 3], 3, rule_count))
}

// What the model calls a message. It's the ticket's serial too, unless messages have started.
fn Twins.number(self, ticket: Ticket) -> Int {
  at = @tickets.partition_point(each => each.serial < ticket.serial)
  expect @tickets[at] == ticket and (@has_times or ticket.serial == at + 1)
  at + 1
}

fn Twins.post(edit self, channel: Channel, fields: [Int], start: Int? = none, end: Int? = none) {
  ticket = @machine.post(channel, fields, start, end)
  @tickets.push(ticket)
  expect @number(ticket) == @model.post(channel.number, fields, start, end)
  expect @machine.next_moment() == @model.next_moment()
}

fn Twins.withdraw(edit self, serial: Int) {
  expect @machine.withdraw(@tickets[serial - 1]) == (@model.find(serial) is not none)
  @model.remove(serial)
}

fn Twins.correct(edit self, serial: Int, fields: [Int]) {
  ticket = @tickets[serial - 1]
  if @model.find(serial) is none {
    expect not @machine.correct(ticket, fields)
  } else if fields.size != @widths[ticket.channel.number] {
    expect @machine.correct(ticket, fields) fails :wrong_field_count(_, _, _)
  } else {
    expect @machine.correct(ticket, fields)
    @model.correct(serial, fields)
  }

  expect @machine.now() == @model.now and @machine.next_moment() == @model.next_moment()
}

// A few are for messages that have gone, or have too many values.
fn Twins.make_corrections(edit self, edit rng: Rng) {
  kept = @model.held + @model.waiting
  if kept.is_empty() { return }
  for _ in 0..pick(edit rng, [0, 1, 1, 2, 10]) {
    serial = if rng.below(8) == 0 {
      1 + rng.below(@tickets.size)
    } else {
      pick(edit rng, kept).serial
    }

    width = @widths[@tickets[serial - 1].channel.number]
    @correct(serial, draw_fields(edit rng, width + Int(rng.below(8) == 0)))
  }
}

fn Twins.run(edit self, limit: Size, minutes: Size = 0) {
  time = @model.now + minutes
  report = if minutes == 0 { @machine.run(limit) } else { @machine.run_to(time, limit) }
  sent = report.firings.flat_map(firing => firing.sent)
    + report.expiries.filter_map(expiry => expiry.overdue)
  @tickets.extend(sent.sorted_by(ticket => ticket.serial))
  events = @events_in(report)
  if @has_limit and report.stop is :undecided(rule) {
    expect @model.now <= @machine.now() <= time
    expect before_stop(events) == before_stop(@model.run(report.firings.size, @machine.now()))
    expect not @model.has_better_match(rule.number)
  } else {
    expect events == @model.run(limit, time)
  }

  expect @machine.now() == @model.now and @machine.next_moment() == @model.next_moment()
}

fn Twins.compare_messages(self) {
  for at, ticket in @tickets {
    expect @machine.fields(ticket) == @model.find(at + 1)?.fields
    expect @machine.is_held(ticket) == @model.held.any(each => each.serial == at + 1)
    expect @machine.is_waiting(ticket) == @model.waiting.any(each => each.serial == at + 1)
  }
}

// The model's search is exponential, so a message is withdrawn whenever more than this are waiting.
const crowd = 14

// Posts come in batches of any size, and short runs leave matches waiting for the next batch.
fn Twins.take_a_turn(edit self, edit rng: Rng) {
  for _ in 0..pick(edit rng, [0, 1, 1, 1, 2, 3, 6, 10]) {
    channel = pick(edit rng, @channels)
    fields = draw_fields(edit rng, @widths[channel.number])
    if @has_times {
      @post(channel, fields, draw_moment(edit rng, @model.now), draw_moment(edit rng, @model.now))
    } else {
      @post(channel, fields)
    }
  }

  if rng.below(4) == 0 and not @tickets.is_empty() { @withdraw(1 + rng.below(@tickets.size)) }
  while @model.waiting.size > crowd { @withdraw(pick(edit rng, @model.waiting).serial) }
  if @has_corrections { @make_corrections(edit rng) }
  limit = pick(edit rng, [0, 1, 1, 2, 6, 6])
  @run(limit, if @has_times { pick(edit rng, [0, 1, 1, 3, 9]) } else { 0 })
}

test "a machine fires what the model fires, and keeps what it keeps" (seed: u64) {
  set_time_limit(120s)
  var rng = random.new(seed), twins = draw_twins(edit rng)
  for _ in 0..40 { twins.take_a_turn(edit rng) }
  twins.compare_messages()
}

test "a machine agrees with the model as its clock moves, with or without a limit" (seed: u64) {
  set_time_limit(120s)
  var rng = random.new(seed)
  drawn = draw_book(edit rng, [3, 3, 3, 1], 3, rng.below(4), [1, 2, 2, 3], has_times: true)
  var twins = Twins.new(drawn, pick(edit rng, [none, none, some(rng.below(30))]))
  twins.has_times = true
  for turn in 0..30 {
    twins.take_a_turn(edit rng)
    if turn % 10 == 5 {
      twins.compare_messages()
      twins.compare_shortfalls()
    }
  }
}

test "a machine agrees with the model as its messages are corrected" (seed: u64) {
  set_time_limit(120s)
  var rng = random.new(seed)
  has_times = rng.below(2) == 0
  widths: List<Size> = [3, 3, 3, rng.below(3)]
  drawn = draw_book(edit rng, widths, 3, rng.below(4), [1, 2, 2, 3, 3], has_times: has_times)
  var twins = Twins.new(drawn, pick(edit rng, [none, none, some(rng.below(30))]))
  twins.has_times = has_times
  twins.has_corrections = true
  for turn in 0..30 {
    twins.take_a_turn(edit rng)
    if turn % 10 == 5 {
      twins.make_corrections(edit rng)
      twins.compare_messages()
      twins.compare_shortfalls()
    }
  }
}

test "a waiting message lacks what trying every partial combination says it does" (seed: u64) {
  set_time_limit(120s)
  var rng = random.new(seed), twins = draw_twins(edit rng)
  for _ in 0..=rng.below(12) { twins.take_a_turn(edit rng) }
  twins.compare_shortfalls()
}

test "a machine agrees with the model on channels of any width, with or without rules" (seed: u64) {
  set_time_limit(120s)
  var rng = random.new(seed)
  for rule_count in 0..4 {
    widths = draw_widths(edit rng)
    awaited = 1 + rng.below(widths.size)
    var twins = Twins.new(draw_book(edit rng, widths, awaited, rule_count))
    for _ in 0..=rng.below(12) { twins.take_a_turn(edit rng) }
    twins.compare_shortfalls()
  }
}

test "a limit on tries may cut a machine short, but it never disagrees with the model" (seed: u64) {
  set_time_limit(120s)
  var rng = random.new(seed)
  var twins = Twins.new(draw_book(edit rng, [3, 3, 3], 3, 3), rng.below(pick(edit rng, [6, 30])))
  for turn in 0..30 {
    twins.take_a_turn(edit rng)
    if turn % 10 == 5 { twins.compare_shortfalls() }
  }
}

// Few messages are posted, so that the model can afford it.
test "a machine agrees with the model on rules with five to eight slots" (seed: u64) {
  set_time_limit(120s)
  var rng = random.new(seed)
  var twins = Twins.new(draw_book(edit rng, List.filled(6, Size(3)), 6, 2, [5, 6, 7, 8]))
  for _ in 0..4 {
    for _ in 0..4 {
      twins.post(pick(edit rng, twins.channels), draw_fields(edit rng))
    }

    twins.compare_shortfalls()
    twins.run(1)
  }
}

// One rule, with a slot on each of `size` channels.
fn twins_for(size: Size, add_conditions: fn(edit Rule)) -> Twins {
  var book = Rulebook.new(), rule = Rule.new("rule")
  channels = List.filled_by(size, number => book.channel("channel {number}", field_names))
  for channel in channels { rule.wait_for(channel) }
  add_conditions(edit rule)
  Twins.new(Lettered { ids: [book.add(rule)], book, channels, rules: [rule] })
}

test "what a message lacks is right even at an Int's ends" (seed: u64) {
  set_time_limit(120s)
  var rng = random.new(seed)
  for _ in 0..5 {
    var twins = twins_for(2, (edit rule) => {
      for _ in 0..=rng.below(2) { rule.only_if(draw_shaped(edit rng, rule.slots)) }
    })

    for _ in 0..20 {
      twins.post(pick(edit rng, twins.channels), field_names.map(_ => draw_edge(edit rng)))
    }

    twins.compare_shortfalls()
  }
}

test "of two partners that rule each other out, the later is missing, however they're linked" {
  // Slot 3 depends on slot 1 by way of slot 2, and slot 4 does so directly.
  var twins = twins_for(5, (edit rule) => {
    values = rule.slots.map(slot => slot.field("a"))
    for (low, high) in [(1, 2), (2, 3), (4, 1)] { rule.only_if(values[low].below(values[high])) }
  })

  for (channel, value) in [(0, 0), (1, 1), (1, 9), (2, 2), (2, 10), (3, 3), (4, 5)] {
    twins.post(twins.channels[channel], [value, 0, 0])
  }

  [lead] = twins.machine.waiting(twins.channels[0]) else panic("one was posted")
  expect lead.shortfalls[0].missing.map(missing => missing.slot) == [4]
  twins.compare_shortfalls()
}

fn Twins.compare_shortfalls(self) {
  model = @model
  ranked = @ids.sorted_by(id => -model.rules[id.number].priority)
  for channel in @channels {
    listed = @machine.waiting(channel)
    expect read_survey(@machine, channel) == listed
    messages = model.waiting.filter(message => message.channel == channel.number)
    expect listed.map(each => (@number(each.ticket), each.fields))
      == messages.map(each => (each.serial, each.fields))

    for at, message in messages {
      expected = ranked.flat_map(
        id => expected_shortfalls(id, model.rules[id.number], message, model.waiting)
      )

      expect listed[at].shortfalls.size == expected.size
      for place, shortfall in listed[at].shortfalls {
        if @has_limit and shortfall.is_unknown() {
          expect shortfall.rule == expected[place].rule and shortfall.slot == expected[place].slot
          [stand_in] = shortfall.missing else panic("it mustn't read as lacking nothing")
          expect stand_in.slot >= model.rules[shortfall.rule.number].slots.size
            and not @channels.has(stand_in.channel)
        } else {
          expect shortfall == expected[place]
        }
      }
    }
  }
}

test "a machine agrees with the model on the large operator's rules" {
  set_time_limit(120s)
  operator = Network.new()
  var rng = random.new(1), twins = Twins.new(in_letters(operator))
  daily = [operator.duties, operator.drivers, operator.buses]
  for turn in 0..1500 {
    for _ in 0..pick(edit rng, [1, 1, 1, 1, 1, 2, 10]) {
      channel = if rng.below(8) == 0 {
        pick(edit rng, twins.channels)
      } else {
        pick(edit rng, daily)
      }

      twins.post(channel, draw_real_fields(edit rng, operator, channel))
    }

    while twins.model.waiting.size > 2 * crowd {
      twins.withdraw(pick(edit rng, twins.model.waiting).serial)
    }

    if turn % 20 == 0 { twins.compare_shortfalls() }
    twins.run(100)
  }

  expect twins.model.used_rules.size >= 20
}
