// A morning whose duties are posted overnight, and left to the depot's clock. Here a time is a
// number of minutes since midnight.

import joins { Channel, Expr, Machine, Rule, Rulebook }

data Depot { book: Rulebook, duties: Channel, drivers: Channel, standbys: Channel }

fn at(hour: Int, minute: Int) -> Int { 60 * hour + minute }

fn on_the_clock(time: Int) -> Text { "{(time / 60).zero_pad(2)}:{(time % 60).zero_pad(2)}" }

fn new_depot() -> Depot {
  var book = Rulebook.new()
  duties = book.channel("duty", ["number", "length"])
  late_duties = book.channel("late duty", ["number", "length"])
  drivers = book.channel("driver", ["badge", "until"])
  standbys = book.channel("standby", ["badge"])
  depart = book.action("depart", ["duty", "driver", "back"])
  book.set_overdue(duties, late_duties)

  // The driver is free again after the duty and a break, until the shift ends.
  var departure = Rule.new("departure", priority: 1)
  duty = departure.wait_for(duties)
  driver = departure.wait_for(drivers)
  back = Expr.now.plus(duty.field("length"))
  departure.act(depart, [duty.field("number"), driver.field("badge"), back])
  departure.send(
    drivers,
    [driver.field("badge"), driver.field("until")],
    from: back.plus(:constant(30)),
    until: driver.field("until"),
  )
  book.add(departure)

  var cover = Rule.new("cover")
  late = cover.wait_for(late_duties)
  badge = cover.wait_for(standbys).field("badge")
  cover.act(depart, [late.field("number"), badge, Expr.now.plus(late.field("length"))])
  book.add(cover)

  Depot { book, duties, drivers, standbys }
}

fn dispatch(edit machine: Machine, time: Int) {
  report = machine.run_to(time)
  if report.stop != :idle { panic("the times are small, and the run had no limit") }

  var lines = report.expiries.map(expiry => {
    news = if expiry.overdue is none {
      "Driver {expiry.fields[0]}'s shift ends."
    } else {
      "Duty {expiry.fields[0]} is overdue."
    }

    (expiry.time, news)
  })

  for firing in report.firings {
    [duty, badge, back] = firing.actions[0].values else panic("each rule has one departure")
    lines.push((firing.time, "Duty {duty} leaves with driver {badge}, until {on_the_clock(back)}."))
  }

  lines.sort_by(line => line.0)
  for (moment, news) in lines { Console.print("  {on_the_clock(moment)} {news}") }

  next = machine.next_moment().map(moment => "Next is {on_the_clock(moment)}.")
  Console.print("It's {on_the_clock(machine.now())}. {next else "Nothing more is due."}")
}

pub fn run_morning() {
  depot = new_depot()
  var machine = Machine.new(depot.book)

  // Each duty may leave up to ten minutes late.
  duties = [(1, at(7, 30)), (2, at(5, 10)), (3, at(6, 0))].map(((number, start)) => {
    machine.post(depot.duties, [number, 115], from: start, until: start + 10)
  })

  machine.post(depot.drivers, [41, at(11, 0)], from: at(5, 0), until: at(11, 0))
  machine.post(depot.standbys, [90])
  held = duties.count(duty => machine.is_held(duty))
  Console.print("The next day's duties go up overnight, and {held} are held until they start.")
  for time in [at(5, 30), at(7, 0), at(12, 0)] { dispatch(edit machine, time) }
}
