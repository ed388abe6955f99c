// The loop of a run, and what happens as its clock moves: messages expire, and held ones start.

part of machine

fn Machine.proceed(edit self, time: Int, max_firings: Size?) -> Report {
  proved require time >= @now()
  claim is_run(old self, time, max_firings, result, self)

  var firings = List<Firing>(), expiries = List<Expiry>()
  loop {
    invariant is_record_of(firings, expiries, old self, self) and @now() <= time
    invariant if max_firings is some(limit) { firings.size <= limit }
    invariant has_passed_no_end(old self, self)
    invariant @timetable.follows(old @timetable, old @mailbox.next_stamp)

    spec then = self
    if @timetable.due() is some(entry) {
      if entry.alarm.is_start {
        @start(entry)
        proof adds_nothing(firings, expiries, old self, then, self)
      } else {
        expiry = @expire(entry.ticket)
        proof adds_an_expiry(firings, expiries, expiry, old self, then, self)
        expiries.push(expiry)
      }

      continue
    }

    prove @timetable.is_kept_by(@mailbox, @now())
    choice = @choose()
    proof adds_nothing(firings, expiries, old self, then, self)
    spec ready = self
    rank = match choice {
      :matched(best) => best
      :gave_up(stuck) => return Report { firings, expiries, stop: :undecided(@rules[stuck].id) }
      :no_match => {
        if @now() == time { return Report { firings, expiries, stop: :idle } }
        @move_clock(time)
        proof adds_nothing(firings, expiries, old self, ready, self)
        continue
      }
    }

    if max_firings == firings.size { return Report { firings, expiries, stop: :paused } }
    firing = @fire(rank) catch fault {
      proof adds_nothing(firings, expiries, old self, ready, self)
      return Report { firings, expiries, stop: :faulted(fault) }
    }

    proof adds_a_firing(firings, expiries, firing, old self, ready, self)
    firings.push(firing)
  }
}

// Moves the clock to the next moment, or to `limit` if that's sooner.
fn Machine.move_clock(edit self, limit: Int) {
  // The clock never moves while a complete match is waiting.
  proved require every rule in @rules { not has_match(rule, @mailbox.queues) }
  proved require limit >= @now() and @timetable.has_none_due()
  claim identical(@mailbox, old @mailbox) and @now() <= limit

  // It passes no message's end.
  claim every ticket: Ticket {
    if @mailbox.is_held_or_waiting(ticket) { not @timetable.times_of(ticket).are_over(@now() - 1) }
  }

  @timetable.advance(limit)
}

fn Machine.expire(edit self, ticket: Ticket) -> Expiry {
  proved require @mailbox.is_held_or_waiting(ticket)
  claim result.ticket == ticket and result.time == @now()
  claim result.fields == (old @mailbox).content(ticket)
  claim result.overdue?.channel == @known.overdue.get(ticket.channel)
  claim if result.overdue is some(overdue) {
    overdue.serial == old @mailbox.next_stamp
      and @is_waiting(overdue)
      and @mailbox.content(overdue) == result.fields
      and @timetable.times_of(overdue) == Times {}
  }

  claim every other: Ticket {
    @mailbox.is_held_or_waiting(other)
      == (((old @mailbox).is_held_or_waiting(other) and other != ticket) or result.overdue == other)
  }

  fields = copy (@fields(ticket) else panic("a message that has gone has no alarm"))
  @discard(ticket)
  var expiry = Expiry { ticket, fields, time: @now() }
  if @known.overdue.get(ticket.channel) is some(channel) {
    expiry.overdue = @deliver(channel, expiry.fields)
  }

  expiry
}

fn Machine.start(edit self, entry: Entry) {
  proved require @timetable.is_due(entry) and entry.alarm.is_start
  claim @mailbox.changed_only(entry.ticket, old @mailbox) and (old self).is_held(entry.ticket)
  claim @is_waiting(entry.ticket) and @mailbox.age(entry.ticket) == old @mailbox.next_stamp

  @agenda.wake_watchers(entry.ticket.channel.number)
  @mailbox.start(entry.ticket)
  @arrivals.note(entry.ticket, proof_only(old @mailbox), proof_only(@mailbox))
  @timetable.await_end(entry)
  proof {
    need_no_telling(old self, @arrivals, @mailbox)
    wakes_in_time(old self, @agenda, entry.ticket, @mailbox)
  }
}
