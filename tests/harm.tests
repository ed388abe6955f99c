// Looks for the harm that a depot would notice, over a long and busy day. It keeps its own books,
// and doesn't ask which match should have won.

import joins { Machine, Report, Rule, Rulebook, Ticket }
import random
import ./drawing { draw_book, draw_fields, draw_moment, draw_widths, pick }
import ./meaning { effects_of }
import ./reading { read_survey }

data Posted { ticket: Ticket, route: Int, time: Int, uses: Int = 0 }

test "nobody is sent twice, lost, sent on the wrong duty or left waiting needlessly" (seed: u64) {
  set_time_limit(120s)
  var book = Rulebook.new(), rng = random.new(seed)
  channels = ["duty", "driver", "bus"].map(name => book.channel(name, ["id", "route", "time"]))
  depart = book.action("depart", ["duty", "driver", "bus"])

  // Both rules want the same messages, and the better one only takes early duties.
  for priority, latest in [Int.max_value(), 3] {
    var rule = Rule.new("until {latest}", priority)
    slots = channels.map(channel => rule.wait_for(channel))
    rule.only_if(slots[0].field("time").at_most(:constant(latest)))
    for partner in slots[1..] {
      rule.only_if(partner.field("route").equals(slots[0].field("route")))
      rule.only_if(partner.field("time").at_least(slots[0].field("time")))
    }

    rule.act(depart, slots.map(slot => slot.field("id")))
    book.add(rule)
  }

  var machine = Machine.new(book), posted = List<Posted>()
  for _ in 0..20 {
    for _ in 0..rng.below(60) {
      route = rng.below(4)
      time = rng.below(10)
      ticket = machine.post(channels[rng.below(3)], [posted.size, route, time])
      posted.push(Posted { ticket, route, time })
      edit leaver = posted[rng.below(posted.size)]
      if rng.below(10) == 0 and machine.withdraw(leaver.ticket) { leaver.uses += 1 }
    }

    report = machine.run()
    expect report.stop == :idle
    for action in report.actions() {
      crew = action.values.map(id => posted[id])
      expect crew.map(each => each.ticket.channel) == channels
      expect crew.all(each => each.route == crew[0].route and each.time >= crew[0].time)
      for id in action.values { posted[id].uses += 1 }
    }

    expect posted.all(each => each.uses == Int(machine.fields(each.ticket) is none))
    left = posted.filter(each => each.uses == 0)
    for waiting in machine.waiting(channels[0]) {
      duty = posted[waiting.fields[0]]
      partners = left.filter(each => each.route == duty.route and each.time >= duty.time)
      lacking = channels.filter(channel => not partners.any(each => each.ticket.channel == channel))
      expect not lacking.is_empty()
      expect waiting.shortfalls[0].missing.map(missing => missing.channel) == lacking
    }
  }
}

// Unlike the model, this can afford rules with many slots.
test "with any rules and posts, nothing crashes and each message is accounted for" (seed: u64) {
  set_time_limit(120s)
  var rng = random.new(seed)
  for rule_count in 0..4 {
    widths = draw_widths(edit rng)
    awaited = 1 + rng.below(widths.size)
    var drawn = draw_book(edit rng, widths, awaited, rule_count, [1, 1, 2, 2, 3, 4, 5, 6, 7, 8])
    var machine = Machine.new(drawn.book), owed = List<(Ticket, List<Int>)>()
    late = List.filled_by(rng.below(3), number => drawn.book.channel("late {number}", []))
    for _ in 0..15 {
      for _ in 0..pick(edit rng, [0, 1, 1, 1, 2, 8, 9]) {
        channel = pick(edit rng, drawn.channels)
        fields = draw_fields(edit rng, widths[channel.number])
        owed.push((machine.post(channel, fields), fields))
      }

      while owed.size > 4 + rng.below(12) {
        expect machine.withdraw(owed.remove(rng.below(owed.size)).0)
      }

      for firing in machine.run(pick(edit rng, [0, 1, 6, 6])).firings {
        taken = firing.taken.map(ticket => {
          owed.remove(owed.find_where(each => each.0 == ticket) else panic("it wasn't waiting")).1
        })

        sends = effects_of(drawn.rules[firing.rule.number].routine, taken)
          .filter(effect => not effect.is_action)
        expect firing.sent.map(ticket => Int(ticket.channel.number))
          == sends.map(send => send.number)
        for at, send in sends {
          owed.push((firing.sent[at], send.values.map(value => Int(value))))
        }
      }

      for channel in drawn.channels + late {
        listed = machine.waiting(channel)
        expect read_survey(machine, channel) == listed
        expect listed.map(each => (each.ticket, each.fields))
          == owed.filter(each => each.0.channel == channel)
      }
    }
  }
}

// A message as the books have it. A routine's times may be any value that fits an Int.
data Owed { fields: List<Int>, start: i128?, end: i128? }

fn Owed.has_begun(self, time: Int) -> Bool { (@start else time) <= time }

fn Owed.is_over(self, time: Int) -> Bool { @end is some(end) and end <= time }

test "with any rules and times, nobody is taken early or late, lost or used twice" (seed: u64) {
  set_time_limit(120s)
  var rng = random.new(seed), owed = Map<Ticket, Owed>()
  drawn = draw_book(edit rng, [3, 3, 3, 3], 4, 3, [1, 2, 2, 3, 4, 7], has_times: true)
  var machine = Machine.new(drawn.book)
  for _ in 0..30 {
    before = machine.now()
    for _ in 0..pick(edit rng, [0, 1, 1, 2, 12]) {
      fields = draw_fields(edit rng)
      start = draw_moment(edit rng, before)
      end = draw_moment(edit rng, before)
      ticket = machine.post(pick(edit rng, drawn.channels), fields, start, end)
      owed[ticket] = Owed { fields, start: start.map(at => i128(at)), end: end.map(at => i128(at)) }
    }

    while owed.size > 10 + rng.below(20) {
      ticket = owed.key_at(rng.below(owed.size))
      expect machine.withdraw(ticket)
      owed.swap_remove(ticket)
    }

    report = machine.run_to(before + rng.below(6), 20)
    for expiry in report.expiries {
      ticket = expiry.overdue else continue
      owed[ticket] = Owed { fields: expiry.fields, start: none, end: none }
    }

    for firing in report.firings {
      taken = firing.taken.map(ticket => owed.swap_remove(ticket) else panic("it had gone"))
      expect taken.all(each => each.has_begun(firing.time) and not each.is_over(firing.time))
      routine = drawn.rules[firing.rule.number].routine
      effects = effects_of(routine, taken.map(each => each.fields), firing.time)
      for at, send in effects.filter(effect => not effect.is_action) {
        fields = send.values.map(value => Int(value))
        owed[firing.sent[at]] = Owed { fields, start: send.start, end: send.end }
      }
    }

    for expiry in report.expiries {
      expired = owed.swap_remove(expiry.ticket) else panic("it had gone")
      expect expired.is_over(expiry.time) and expired.fields == expiry.fields
    }

    for ticket, left in owed {
      expect machine.fields(ticket) == left.fields and not left.is_over(machine.now())
      expect machine.is_waiting(ticket) == left.has_begun(machine.now())
    }
  }
}

// The two machines differ only in when each message was given its right fields.
test "a mistake that's corrected before it matters leaves no trace" (seed: u64) {
  set_time_limit(120s)
  var rng = random.new(seed)
  drawn = draw_book(edit rng, [3, 3, 3, 3], 4, 3, [1, 2, 2, 3, 4, 7], has_times: true)
  var machine = Machine.new(drawn.book), faultless = Machine.new(drawn.book)
  for _ in 0..10 {
    var mistakes = List<(Ticket, List<Int>)>()
    for _ in 0..pick(edit rng, [1, 2, 3, 12]) {
      channel = pick(edit rng, drawn.channels)
      fields = draw_fields(edit rng)
      start = draw_moment(edit rng, machine.now())
      end = draw_moment(edit rng, machine.now() + 5)
      ticket = machine.post(channel, draw_fields(edit rng), start, end)
      expect ticket == faultless.post(channel, fields, start, end)
      mistakes.push((ticket, fields))
    }

    rng.shuffle(edit mistakes)
    for (ticket, fields) in mistakes { expect machine.correct(ticket, fields) }
    time = machine.now() + rng.below(6)
    expect machine.run_to(time, 5) == faultless.run_to(time, 5)
  }

  for channel in drawn.channels {
    expect machine.waiting(channel) == faultless.waiting(channel)
  }
}

// Runs by single firings as well as by short times, until a run stops as the whole one did.
fn run_in_steps(edit machine: Machine, edit rng: random.Rng, time: Int, limit: Size) -> Report {
  var whole = Report { firings: [], stop: :idle }
  loop {
    next = min(machine.now() + rng.below(3), time)
    step = machine.run_to(next, min(rng.below(3), limit - whole.firings.size))
    whole.firings.extend(step.firings)
    whole.expiries.extend(step.expiries)
    whole.stop = step.stop
    match step.stop {
      :idle => if next == time { return whole }
      :paused => if whole.firings.size == limit { return whole }
      :faulted(_) | :undecided(_) => return whole
    }
  }
}

test "running to a time in one go or in many steps gives the same report" (seed: u64) {
  set_time_limit(120s)
  var rng = random.new(seed)
  drawn = draw_book(edit rng, [3, 3, 3, 3], 4, 3, has_times: true)
  var machine = Machine.new(drawn.book), stepped = Machine.new(drawn.book)
  for _ in 0..4 {
    for _ in 0..pick(edit rng, [3, 20, 60]) {
      channel = pick(edit rng, drawn.channels)
      fields = draw_fields(edit rng)
      start = draw_moment(edit rng, machine.now())
      end = draw_moment(edit rng, machine.now() + 5)
      expect machine.post(channel, fields, start, end) == stepped.post(channel, fields, start, end)
    }

    time = machine.now() + rng.below(20)
    expect machine.run_to(time, 100) == run_in_steps(edit stepped, edit rng, time, 100)
    expect machine.now() == stepped.now()
  }
}
