// Dispatch goes on while drivers are corrected, among thousands of duties that nobody suits.

import joins { Channel, Machine, Report, Rule, Rulebook, Ticket }
import ./timing { check_growth }

const advised_limit = 100_000

data Depot {
  machine: Machine,
  duties: Channel,
  drivers: Channel,
  crew_size: Size,
  // The backlog's tickets, by number and by badge.
  duty_tickets: List<Ticket> = [],
  driver_tickets: List<Ticket> = [],
}

// The special rule has seven slots, and no special is ever posted.
fn Depot.new(crew_size: Size, max_tries: Size?, has_special: Bool = false) -> Depot {
  var book = Rulebook.new(), rule = Rule.new("departure", priority: 1)
  duties = book.channel("duty", ["number", "route", "ends"])
  drivers = book.channel("driver", ["badge", "route", "until"])
  specials = book.channel("special", ["number"])
  duty = rule.wait_for(duties)
  for _ in 0..crew_size {
    driver = rule.wait_for(drivers)
    rule.only_if(driver.field("route").equals(duty.field("route")))
    rule.only_if(driver.field("until").at_least(duty.field("ends")))
  }

  book.add(rule)
  if has_special {
    var special = Rule.new("special")
    special.wait_for(specials)
    for _ in 0..6 { special.wait_for(drivers) }
    book.add(special)
  }

  Depot { machine: Machine.new(book, max_tries: max_tries), duties, drivers, crew_size }
}

fn check_taken(report: Report, expected: [List<Ticket>]) {
  if report.stop != :idle { panic("a run wasn't idle") }
  if report.firings.map(firing => firing.taken) != expected { panic("the wrong messages left") }
}

fn Depot.fill(edit self, count: Size, routes: Size) {
  for badge in 0..count {
    @driver_tickets.push(@machine.post(@drivers, [badge, badge % routes, 1100]))
    check_taken(@machine.run(), [])
  }

  for number in 0..count {
    @duty_tickets.push(@machine.post(@duties, [number, number % routes, 1200]))
    check_taken(@machine.run(), [])
  }
}

fn Depot.set_time(edit self, ticket: Ticket, time: Int) {
  fields = @machine.fields(ticket) else panic("a message had gone")
  if not @machine.correct(ticket, [fields[0], fields[1], time]) { panic("it wasn't corrected") }
}

fn Depot.shorten(edit self, badge: Size) { @set_time(@driver_tickets[badge], 1000) }

// Posts a duty and its crew on a route of their own. They have to leave within the minute.
fn Depot.dispatch(edit self, minute: Int) {
  var posted: List<Ticket> = [@machine.post(@duties, [10_000 + minute, 9999, 1200])]
  for _ in 0..@crew_size {
    posted.push(@machine.post(@drivers, [10_000 + minute, 9999, 1300]))
  }

  check_taken(@machine.run_to(minute), [posted])
  if @machine.now() != minute { panic("the clock is behind") }
}

fn nine_a_minute(crew_size: Size, count: Size, routes: Size, later_count: Size = 9) {
  var depot = Depot.new(crew_size, advised_limit)
  depot.fill(count, routes)
  for minute in 1..=200 {
    for badge in 0..if minute == 1 { 9 } else { later_count } { depot.shorten(badge) }
    depot.dispatch(minute)
  }
}

fn completed_crews(scale: Size, has_special: Bool) {
  routes = 20 * scale
  var depot = Depot.new(2, advised_limit, has_special)
  depot.fill(2000 * scale, routes)
  duties = copy depot.duty_tickets
  drivers = copy depot.driver_tickets
  for badge in 0..9 { depot.shorten(badge) }
  for place in [99, 2, 1] { depot.set_time(drivers[place * routes + 7], 1200) }
  check_taken(depot.machine.run(), [[duties[7], drivers[routes + 7], drivers[2 * routes + 7]]])

  depot.set_time(duties[3], 1100)
  check_taken(depot.machine.run(), [[duties[3], drivers[routes + 3], drivers[2 * routes + 3]]])
}

fn one_at_a_time(scale: Size) {
  var depot = Depot.new(2, none, has_special: true)
  depot.fill(5000 * scale, 20 * scale)
  for badge in 0..5000 * scale {
    depot.shorten(badge)
    check_taken(depot.machine.run(), [])
  }
}

fn one_a_minute(scale: Size) {
  var depot = Depot.new(2, advised_limit, has_special: true)
  depot.fill(2000 * scale, 20 * scale)
  for minute in 1..=200 {
    depot.shorten(minute)
    depot.dispatch(minute)
  }
}

fn two_on_each_of_two_routes(scale: Size) {
  routes = 20 * scale
  var depot = Depot.new(2, advised_limit, has_special: true)
  depot.fill(5000 * scale, routes)
  for minute in 1..=200 {
    for badge in [0, 1, routes, routes + 1] { depot.shorten(badge) }
    depot.dispatch(minute)
  }
}

fn main() {
  check_growth("crews, nine a minute", scale => nine_a_minute(2, 2000 * scale, 20 * scale))
  check_growth("singles, nine a minute", scale => nine_a_minute(1, 5000 * scale, 250 * scale))
  check_growth(
    "singles, nine and then one",
    scale => nine_a_minute(1, 5000 * scale, 250 * scale, 1),
  )
  check_growth("completed crews", scale => completed_crews(scale, has_special: false))
  check_growth("completed crews, and a special", scale => completed_crews(scale, has_special: true))
  check_growth("a special, and a run after each", one_at_a_time)
  check_growth("a special, and one a minute", one_a_minute)
  check_growth("a special, and four a minute", two_on_each_of_two_routes)
}
