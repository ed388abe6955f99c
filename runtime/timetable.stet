// A machine's clock, and when each of its messages next starts or expires.
//
// A message with times has one *alarm*, for the next thing that will happen to it. The alarms are
// kept in order, so moving the clock looks at no message that isn't due.

import sorted { SortedMap }
import ./mailbox { Mailbox, Ticket }
import ./queues { Serial }

// A message waits from its start until just before its end.
pub data Times { start: Int? = none, end: Int? = none }

pub inline fn Times.include(self, time: Int) -> Bool {
  claim result == (@have_begun(time) and not @are_over(time))

  (@start else time) <= time and not (@end is some(end) and end <= time)
}

// Alarms go off in the order of these fields, so at each moment the expiries come first.
pub data Alarm { time: Int, is_start: Bool, serial: Serial }
Alarm is Ordered

pub data Entry { ticket: Ticket, alarm: Alarm, end: Int? }

pub type Timetable {
  pub readonly now: Int = 0,
  // By the serial of the message's ticket.
  entries: Map<Serial, Entry> = Map(),
  alarms: SortedMap<Alarm, ()> = SortedMap.new(),
  // The times that each message was given, even once it has gone.
  given: ProofOnly<SpecMap<Serial, Times>> = proof_only(SpecMap<Serial, Times>()),
}
  claim @alarms.is_valid()
  claim every serial, entry in @entries {
    entry.ticket.serial == serial
      and entry.alarm.serial == serial
      and entry.alarm.time >= @now
      and @alarms.has(entry.alarm)
  }
  claim every each in @alarms.entries() { @entries.get(each.key.serial)?.alarm == each.key }

pub fn Timetable.new() -> Timetable {
  claim result.now == 0 and result.entries.size == 0
  claim every serial: Serial { result.given.get(serial) is none }

  Timetable {}
}

pub inline fn Timetable.next_moment(self) -> Int? {
  claim if result is some(time) {
    time >= @now and any _, entry in @entries { entry.alarm.time == time }
  }

  claim every _, entry in @entries { result is some(time) and time <= entry.alarm.time }

  @alarms.first()?.key.time
}

// Returns the next message that has to start or expire before anything more fires.
pub inline fn Timetable.due(self) -> Entry? {
  claim if result is some(entry) { @is_due(entry) }

  claim every _, entry in @entries {
    if entry.alarm.time == @now { result is some(first) and first.alarm <= entry.alarm }
  }

  first = try @alarms.first()
  if first.key.time == @now { @entries[first.key.serial] } else { none }
}

// Moves the clock to the next moment, or to `limit` if that's sooner.
pub fn Timetable.advance(edit self, limit: Int) {
  proved require limit >= @now
  claim old @now <= @now <= limit and identical(self, Timetable { ..old self, now: @now })

  @now = min(@next_moment() else limit, limit)
}

// For a message that has just been posted or sent.
pub fn Timetable.add(edit self, ticket: Ticket, times: Times) {
  proved require not @entries.has(ticket.serial)
  claim @changed_only(ticket, old self) and @times_of(ticket) == times
  claim @tracks(ticket, is_waiting: times.include(@now))

  @given = proof_only(@given.with_entry(ticket.serial, times))
  if times.start is some(start) and start > @now and times.include(start) {
    @set(ticket, start, is_start: true, end: times.end)
  } else if times.end is some(end) {
    @set(ticket, max(end, @now), is_start: false, end: end)
  }
}

// For a message that has just started.
pub fn Timetable.await_end(edit self, entry: Entry) {
  proved require @is_due(entry) and entry.alarm.is_start
  proved require @tracks(entry.ticket, is_waiting: false)
  claim @changed_only(entry.ticket, old self) and identical(@given, old @given)
  claim @tracks(entry.ticket, is_waiting: true)

  @cancel(entry.ticket)
  if entry.end is some(end) { @set(entry.ticket, end, is_start: false, end: end) }
}

pub inline fn Timetable.cancel(edit self, ticket: Ticket) {
  claim @changed_only(ticket, old self) and identical(@given, old @given)
  claim not @entries.has(ticket.serial)

  if @entries.is_empty() { return }
  if @entries.swap_remove(ticket.serial) is some(entry) { _ = @alarms.remove(entry.alarm) }
}

fn Timetable.set(edit self, ticket: Ticket, time: Int, is_start: Bool, end: Int?) {
  proved require time >= @now and not @entries.has(ticket.serial)
  claim @changed_only(ticket, old self) and identical(@given, old @given)
  claim @entries.get(ticket.serial)
    == Entry { ticket, alarm: Alarm { time, is_start, serial: ticket.serial }, end }

  alarm = Alarm { time, is_start, serial: ticket.serial }
  @entries[ticket.serial] = Entry { ticket, alarm, end }
  _ = @alarms.put(alarm, ())
}

// The claims above, and those on a machine, are written in terms of these definitions.

pub spec fn Times.have_begun(self, time: Int) -> Bool {
  if @start is some(start) { start <= time }
}

pub spec fn Times.are_over(self, time: Int) -> Bool { @end is some(end) and end <= time }

pub spec fn Timetable.times_of(self, ticket: Ticket) -> Times {
  @given.get(ticket.serial) else Times {}
}

// These messages are as they should be at this time. None has reached its end, and just those that
// have reached their start are waiting. One with no start has been waiting since it came.
pub spec fn Timetable.is_kept_by(self, mailbox: Mailbox, time: Int) -> Bool {
  every ticket: Ticket {
    if mailbox.is_held_or_waiting(ticket) {
      not @times_of(ticket).are_over(time)
        and mailbox.is_waiting(ticket) == @times_of(ticket).have_begun(time)
        and if @times_of(ticket).start is none { mailbox.age(ticket) == ticket.serial }
    }
  }
}

// The clock hasn't gone back, and the messages before `horizon` have the times that they had.
pub spec fn Timetable.follows(self, before: Timetable, horizon: Int) -> Bool {
  @now >= before.now and every serial: Serial {
    if serial < horizon { @given.get(serial) == before.given.get(serial) }
  }
}

pub spec fn Timetable.is_due(self, entry: Entry) -> Bool {
  @entries.get(entry.ticket.serial) == entry and entry.alarm.time == @now
}

pub spec fn Timetable.has_none_due(self) -> Bool {
  every _, entry in @entries { entry.alarm.time > @now }
}

// Each of these messages has the alarm that it needs, and there are no others.
pub spec fn Timetable.is_for(self, mailbox: Mailbox) -> Bool {
  (every _, entry in @entries { mailbox.is_held_or_waiting(entry.ticket) })
    and (every serial: Serial {
      if serial >= mailbox.next_stamp { @given.get(serial) is none }
    })
    and every ticket: Ticket {
      if mailbox.is_held_or_waiting(ticket) {
        @tracks(ticket, mailbox.is_waiting(ticket))
          and if mailbox.is_waiting(ticket) and @times_of(ticket).start is none {
            mailbox.age(ticket) == ticket.serial
          }
      }
    }
}

pub spec fn Timetable.tracks(self, ticket: Ticket, is_waiting: Bool) -> Bool {
  times = @times_of(ticket)
  entry = @entries.get(ticket.serial)
    else return is_waiting and times.have_begun(@now) and times.end is none
  entry.ticket == ticket
    and entry.end == times.end
    and if entry.alarm.is_start {
      not is_waiting and times.start == entry.alarm.time and not times.are_over(entry.alarm.time)
    } else {
      times.end is some(end)
        and entry.alarm.time == max(end, @now)
        and if is_waiting {
          times.have_begun(@now)
        } else {
          end <= @now or (times.start is some(start) and start >= end)
        }
    }
}

pub spec fn Timetable.changed_only(self, ticket: Ticket, before: Timetable) -> Bool {
  @now == before.now and every serial: Serial {
    serial == ticket.serial
      or (@entries.get(serial) == before.entries.get(serial)
        and @given.get(serial) == before.given.get(serial))
  }
}
