// A machine's clock, and when each of its messages next starts or expires.
//
// A message with times has one *alarm*, for the next thing that will happen to it. The alarms are
// kept in order, so moving the clock looks at no message that isn't due.

import sorted { SortedMap }
import ./mailbox { Mailbox, Ticket }
import ./queues { Serial }

// A message waits from its start until just before its end.
pub data Times { start: Int? = none, end: Int? = none }

pub inline fn Times.include(self, time: Int) -> Bool {
  claim result == (@have_begun(time) and not @are_over(time))

  (@start else time) <= time and not (@end is some(end) and end <= time)
}

// Alarms go off in the order of these fields, so at each moment the expiries come first.
pub data Alarm { time: Int, is_start: Bool, serial: Serial }
Alarm is Ordered

pub data Entry { ticket: Ticket, alarm: Alarm, end: Int? }

pub type Timetable {
  pub readonly now: Int = 0,
  // By the serial of the message's ticket.
  entries: Map<Serial, Entry> = Map(),
  alarms: SortedMap<Alarm, ()> = SortedMap.new(),
  // The times that each message was given, even once it has gone.
  given: ProofOnly<SpecMap<Serial, Times>> = proof_only(SpecMap<Serial, Times>()),
}
  claim @alarms.is_valid()
  claim every serial, entry in @entries {
    entry.ticket.serial == serial
      and entry.alarm.serial == serial
      and entry.alarm.time >= @now
      and @alarms.has(entry.alarm)
  }
  claim every each in @alarms.entries() { @entries.get(each.key.serial)?.alarm == each.key }

pub fn Timetable.new() -> Timetable { Timetable {} }

pub inline fn Timetable.next_moment(self) -> Int? {
  claim if result is some(time) { time >= @now }

  @alarms.first()?.key.time
}

// Returns the next message that has to start or expire before anything more fires.
pub inline fn Timetable.due(self) -> Entry? {
  first = try @alarms.first()
  if first.key.time == @now { @entries[first.key.serial] } else { none }
}

pub fn Timetable.move_to(edit self, time: Int) {
  proved require time >= @now and if @next_moment() is some(next) { time <= next }

  @now = time
}

// For a message that has just been posted or sent.
pub fn Timetable.add(edit self, ticket: Ticket, times: Times) {
  @given = proof_only(@given.with_entry(ticket.serial, times))
  if times.start is some(start) and start > @now and times.include(start) {
    @set(ticket, start, is_start: true, end: times.end)
  } else if times.end is some(end) {
    @set(ticket, max(end, @now), is_start: false, end: end)
  }
}

// For a message that has just started.
pub fn Timetable.await_end(edit self, entry: Entry) {
  @cancel(entry.ticket)
  if entry.end is some(end) { @set(entry.ticket, end, is_start: false, end: end) }
}

pub inline fn Timetable.cancel(edit self, ticket: Ticket) {
  if @entries.is_empty() { return }
  if @entries.swap_remove(ticket.serial) is some(entry) { _ = @alarms.remove(entry.alarm) }
}

fn Timetable.set(edit self, ticket: Ticket, time: Int, is_start: Bool, end: Int?) {
  proved require time >= @now and not @entries.has(ticket.serial)

  alarm = Alarm { time, is_start, serial: ticket.serial }
  @entries[ticket.serial] = Entry { ticket, alarm, end }
  _ = @alarms.put(alarm, ())
}

// The claims above, and those on a machine, are written in terms of these definitions.

pub spec fn Times.have_begun(self, time: Int) -> Bool {
  if @start is some(start) { start <= time }
}

pub spec fn Times.are_over(self, time: Int) -> Bool { @end is some(end) and end <= time }

pub spec fn Timetable.times_of(self, ticket: Ticket) -> Times {
  @given.get(ticket.serial) else Times {}
}
