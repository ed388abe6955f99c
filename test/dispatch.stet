// Dispatch goes on while drivers are corrected, among thousands of duties that nobody suits.

import joins { Channel, Machine, Rule, Ticket }
import ../tests/depots { crew_depot }
import ./reports { check_taken }
import ./timing { check_growth }

const advised_limit = 100_000

data Backlog {
  machine: Machine,
  duties: Channel,
  drivers: Channel,
  crew_size: Size,
  // By number and by badge.
  duty_tickets: List<Ticket> = [],
  driver_tickets: List<Ticket> = [],
}

// The special rule has seven slots, and no special is ever posted.
fn Backlog.new(crew_size: Size, max_tries: Size?, has_special: Bool = false) -> Backlog {
  var depot = crew_depot(crew_size)
  if has_special {
    var special = Rule.new("special")
    special.wait_for(depot.specials)
    for _ in 0..6 { special.wait_for(depot.drivers) }
    depot.book.add(special)
  }

  machine = Machine.new(depot.book, max_tries: max_tries)
  Backlog { machine, duties: depot.duties, drivers: depot.drivers, crew_size }
}

fn Backlog.fill(edit self, count: Size, routes: Size) {
  for badge in 0..count {
    @driver_tickets.push(@machine.post(@drivers, [badge, badge % routes, 1100]))
    check_taken(@machine.run(), [])
  }

  for number in 0..count {
    @duty_tickets.push(@machine.post(@duties, [number, number % routes, 1200]))
    check_taken(@machine.run(), [])
  }
}

fn Backlog.set_time(edit self, ticket: Ticket, time: Int) {
  fields = @machine.fields(ticket) else panic("a message had gone")
  if not @machine.correct(ticket, [fields[0], fields[1], time]) { panic("it wasn't corrected") }
}

fn Backlog.shorten(edit self, badge: Size) { @set_time(@driver_tickets[badge], 1000) }

// Posts a duty and its crew on a route of their own. They have to leave within the minute.
fn Backlog.dispatch(edit self, minute: Int) {
  var posted: List<Ticket> = [@machine.post(@duties, [10_000 + minute, 9999, 1200])]
  for _ in 0..@crew_size {
    posted.push(@machine.post(@drivers, [10_000 + minute, 9999, 1300]))
  }

  check_taken(@machine.run_to(minute), [posted])
  if @machine.now() != minute { panic("the clock is behind") }
}

fn nine_a_minute(crew_size: Size, count: Size, routes: Size, later_count: Size = 9) {
  var backlog = Backlog.new(crew_size, advised_limit)
  backlog.fill(count, routes)
  for minute in 1..=200 {
    for badge in 0..if minute == 1 { 9 } else { later_count } { backlog.shorten(badge) }
    backlog.dispatch(minute)
  }
}

fn completed_crews(scale: Size, has_special: Bool) {
  routes = 20 * scale
  var backlog = Backlog.new(2, advised_limit, has_special)
  backlog.fill(2000 * scale, routes)
  duties = copy backlog.duty_tickets
  drivers = copy backlog.driver_tickets
  for badge in 0..9 { backlog.shorten(badge) }
  for place in [99, 2, 1] { backlog.set_time(drivers[place * routes + 7], 1200) }
  check_taken(backlog.machine.run(), [[duties[7], drivers[routes + 7], drivers[2 * routes + 7]]])

  backlog.set_time(duties[3], 1100)
  check_taken(backlog.machine.run(), [[duties[3], drivers[routes + 3], drivers[2 * routes + 3]]])
}

fn one_at_a_time(scale: Size) {
  var backlog = Backlog.new(2, none, has_special: true)
  backlog.fill(5000 * scale, 20 * scale)
  for badge in 0..5000 * scale {
    backlog.shorten(badge)
    check_taken(backlog.machine.run(), [])
  }
}

fn one_a_minute(scale: Size) {
  var backlog = Backlog.new(2, advised_limit, has_special: true)
  backlog.fill(2000 * scale, 20 * scale)
  for minute in 1..=200 {
    backlog.shorten(minute)
    backlog.dispatch(minute)
  }
}

fn two_on_each_of_two_routes(scale: Size) {
  routes = 20 * scale
  var backlog = Backlog.new(2, advised_limit, has_special: true)
  backlog.fill(5000 * scale, routes)
  for minute in 1..=200 {
    for badge in [0, 1, routes, routes + 1] { backlog.shorten(badge) }
    backlog.dispatch(minute)
  }
}

fn main() {
  check_growth("crews, nine a minute", scale => nine_a_minute(2, 2000 * scale, 20 * scale))
  check_growth("singles, nine a minute", scale => nine_a_minute(1, 5000 * scale, 250 * scale))
  check_growth(
    "singles, nine and then one",
    scale => nine_a_minute(1, 5000 * scale, 250 * scale, 1),
  )
  check_growth("completed crews", scale => completed_crews(scale, has_special: false))
  check_growth("completed crews, and a special", scale => completed_crews(scale, has_special: true))
  check_growth("a special, and a run after each", one_at_a_time)
  check_growth("a special, and one a minute", one_a_minute)
  check_growth("a special, and four a minute", two_on_each_of_two_routes)
}
