// Messages that start and end, at a depot whose clock counts minutes.

import joins { Condition, Expiry, Expr, Machine, Report, Rule, Rulebook }
import ./depots { standby_depot }
import ./reading { lacks, nothing_fired }

// Each firing's action, whose last value has to be the firing's time.
fn actions(report: Report) -> List<Text> {
  report.firings.map(firing => {
    [action] = firing.actions else panic("each rule has one")
    expect action.values.last() == firing.time
    "{["depart", "cover"][action.kind.number]} {action.values}"
  })
}

test "a duty that's posted overnight doesn't take the driver of an earlier one" {
  depot = standby_depot()
  var machine = Machine.new(depot.book)
  late = machine.post(depot.duties, [1, 800], from: 450, until: 460)
  early = machine.post(depot.duties, [2, 700], from: 310, until: 320)
  machine.post(depot.drivers, [41])
  expect machine.run() == nothing_fired
  expect machine.now() == 0 and machine.next_moment() == 310
  expect [late, early].all(duty => machine.is_held(duty) and not machine.is_waiting(duty))
  expect machine.fields(late) == [1, 800]
  expect lacks(machine, depot.duties).is_empty()
  expect lacks(machine, depot.drivers) == ["[41] lacks [duty]"]

  report = machine.run_to(315)
  expect actions(report) == ["depart [2, 41, 310]"] and report.firings[0].taken[0] == early
  expect report.stop == :idle and machine.now() == 315 and machine.next_moment() == 450
}

test "a standby covers a duty that's overdue, in one run or in many" {
  depot = standby_depot()
  var machine = Machine.new(depot.book)
  late = machine.post(depot.duties, [1, 800], from: 450, until: 460)
  machine.post(depot.duties, [2, 700], from: 310, until: 320)
  machine.post(depot.drivers, [41])
  _ = machine.run_to(315)
  standby = machine.post(depot.standbys, [90])

  var report = nothing_fired
  for time in each(500, 316)..=500 {
    step = machine.run_to(time)
    expect step.stop == :idle
    report.firings.extend(step.firings)
    report.expiries.extend(step.expiries)
  }

  expect actions(report) == ["cover [1, 90, 460]"]
  [overdue, partner] = report.firings[0].taken else panic("the rule has two slots")
  expect report.expiries == [Expiry { ticket: late, fields: [1, 800], time: 460, overdue }]
  expect partner == standby and machine.now() == 500 and machine.next_moment() is none
  expect not machine.withdraw(late)
  expect machine.run_to(499) fails :before_clock(499, 500)
}

test "a driver whose shift ends as the duty starts doesn't take it" {
  depot = standby_depot()
  var machine = Machine.new(depot.book)
  driver = machine.post(depot.drivers, [41], until: 310)
  duty = machine.post(depot.duties, [1, 800], from: 310)
  report = machine.run_to(310)
  expect report.expiries == [Expiry { ticket: driver, fields: [41], time: 310 }]
  expect report.firings.is_empty() and machine.is_waiting(duty)
  expect lacks(machine, depot.duties) == ["[1, 800] lacks [driver]"]
}

test "a driver who stays a minute longer takes it, and never expires" {
  depot = standby_depot()
  var machine = Machine.new(depot.book)
  machine.post(depot.drivers, [41], until: 311)
  machine.post(depot.duties, [1, 800], from: 310)
  report = machine.run_to(310)
  expect actions(report) == ["depart [1, 41, 310]"] and report.expiries.is_empty()
  expect machine.next_moment() is none and machine.run_to(Int.max_value()).expiries.is_empty()
}

test "a duty's age counts from its start, and it keeps its ticket" {
  depot = standby_depot()
  var machine = Machine.new(depot.book)
  first = machine.post(depot.duties, [1, 800], from: 320)
  second = machine.post(depot.duties, [2, 800], from: 310)
  third = machine.post(depot.duties, [3, 800], from: 310)
  fourth = machine.post(depot.duties, [4, 800])
  expect machine.withdraw(machine.post(depot.duties, [5, 800], from: 300, until: 305))
  expect machine.run_to(330).expiries.is_empty()
  expect lacks(machine, depot.duties)
    == [4, 2, 3, 1].map(number => "[{number}, 800] lacks [driver]")
  expect machine.waiting(depot.duties).map(duty => duty.ticket) == [fourth, second, third, first]

  expect machine.withdraw(third)
  for badge in [41, 42, 43] { machine.post(depot.drivers, [badge]) }
  expect actions(machine.run())
    == ["depart [4, 41, 330]", "depart [2, 42, 330]", "depart [1, 43, 330]"]
}

test "a driver comes back after a duty, unless the shift ends first" {
  depot = standby_depot(drivers_return: true)
  var machine = Machine.new(depot.book)
  machine.post(depot.drivers, [41])
  machine.post(depot.duties, [1, 500], from: 300)
  machine.post(depot.duties, [2, 1200], from: 520)
  var stepped = copy machine
  report = machine.run_to(2000)
  expect actions(report) == ["depart [1, 41, 300]", "depart [2, 41, 530]"]
  driver = report.firings[1].sent[0]
  expect report.expiries == [Expiry { ticket: driver, fields: [41], time: 1130 }]
  expect stepped.run_to(1129).firings == report.firings and stepped.is_held(driver)
}

test "a start that overflows is a fault, and stops the clock" {
  depot = standby_depot(drivers_return: true)
  var machine = Machine.new(depot.book)
  driver = machine.post(depot.drivers, [41])
  duty = machine.post(depot.duties, [1, 9223372036854775807], from: 300, until: 310)
  report = machine.run_to(400)
  expect report.stop is :faulted(fault) and fault.messages == [duty, driver]
  expect report.firings.is_empty() and report.expiries.is_empty() and machine.now() == 300
  expect machine.is_waiting(duty) and machine.is_waiting(driver)
}

test "an end that overflows is a fault too" {
  depot = standby_depot(drivers_return: true)
  var machine = Machine.new(depot.book)
  machine.post(depot.drivers, [41])
  room = each(599, 600)
  machine.post(depot.duties, [1, 0], from: Int.max_value() - room)
  expect (machine.run_to(Int.max_value()).stop is :faulted(_)) == (room == 599)
}

test "a message that's sent after its end expires before anything more fires" {
  var depot = standby_depot(), rule = Rule.new("sign on", priority: 2)
  rule.wait_for(depot.standbys)
  rule.send(depot.drivers, [:constant(41)], until: :now)
  depot.book.add(rule)

  var machine = Machine.new(depot.book)
  machine.post(depot.duties, [1, 800])
  machine.post(depot.standbys, [41], from: 300)
  report = machine.run_to(400, max_firings: each(1, 2))
  expect report.firings.size == 1 and report.stop == :idle
  expect report.expiries == [Expiry { ticket: report.firings[0].sent[0], fields: [41], time: 300 }]
}

test "a timed send is checked as any other is, and its times count as parts" {
  var depot = standby_depot(), other = Rulebook.new(label: 1), rule = Rule.new("rule")
  rule.wait_for(depot.duties)
  var foreign = copy rule, short = copy rule
  foreign.send(other.channel("duty", []), [], from: :now)
  expect depot.book.add(foreign) fails :foreign_handle
  short.send(depot.drivers, [], from: :now)
  expect depot.book.add(short) fails :wrong_value_count("driver", 1, 0)

  for _ in 0..2500 { rule.send(depot.drivers, [:now], from: :now, until: :now) }
  var larger = copy rule
  larger.only_if(:all_of([]))
  expect depot.book.add(larger) fails :too_many_parts
  expect depot.book.add(rule) succeeds
}

test "a paused run carries on, and a duty that's posted too late never departs" {
  depot = standby_depot()
  var machine = Machine.new(depot.book)
  machine.post(depot.duties, [1, 800], from: 300, until: 305)
  second = machine.post(depot.duties, [2, 800], from: 400, until: 405)
  for badge in [41, 42] { machine.post(depot.drivers, [badge]) }
  paused = machine.run_to(500, max_firings: 1)
  expect actions(paused) == ["depart [1, 41, 300]"] and paused.stop == :paused
  expect machine.now() == 400 and machine.is_waiting(second)

  rest = machine.run_to(500)
  expect actions(rest) == ["depart [2, 42, 400]"] and rest.stop == :idle and machine.now() == 500

  driver = machine.post(depot.drivers, [43])
  machine.post(depot.standbys, [90])
  third = machine.post(depot.duties, [3, 900], until: 480)
  expect machine.is_held(third) and machine.next_moment() == 500
  report = machine.run()
  expect report.expiries.map(expiry => (expiry.ticket, expiry.time)) == [(third, 500)]
  expect actions(report) == ["cover [3, 90, 500]"] and machine.is_waiting(driver)
}

test "an overdue message is older than one that starts at that moment, and has no times" {
  depot = standby_depot()
  var machine = Machine.new(depot.book)
  machine.post(depot.late_duties, [1, 800], from: 300)
  machine.post(depot.duties, [2, 800], until: 300)
  _ = machine.run_to(300)
  expect lacks(machine, depot.late_duties)
    == ["[2, 800] lacks [standby]", "[1, 800] lacks [standby]"]
  expect machine.next_moment() is none
}

test "a channel gets one overdue channel, which is another of this book's with as many fields" {
  var depot = standby_depot(), other = Rulebook.new(label: 1)
  foreign = ["a", "b", "c", "d"].map(name => other.channel(name, ["badge"]))
  drivers = depot.drivers
  expect depot.book.set_overdue(drivers, drivers) fails :overdue_is_itself("driver")
  expect depot.book.set_overdue(drivers, depot.late_duties) fails :wrong_value_count(
    "late duty",
    2,
    1,
  )
  expect depot.book.set_overdue(drivers, foreign[3]) fails :foreign_handle
  expect depot.book.set_overdue(foreign[2], depot.standbys) fails :foreign_handle

  var earlier = Machine.new(depot.book)
  expect depot.book.set_overdue(drivers, depot.standbys) succeeds
  second = each(depot.standbys, depot.book.channel("resting", ["badge"]))
  expect depot.book.set_overdue(drivers, second) fails :overdue_already_set("driver")

  var later = Machine.new(depot.book)
  earlier.post(drivers, [41], until: 0)
  later.post(drivers, [41], until: 0)
  expect earlier.run().expiries[0].overdue is none
  expect later.run().expiries[0].overdue?.channel == depot.standbys
}

test "a rule's conditions can't use the time, but its branches can" {
  var depot = standby_depot(), picky = Rule.new("picky"), branching = Rule.new("branching")
  ends = picky.wait_for(depot.duties).field("ends")
  is_ahead = ends.above(:now)
  picky.only_if(
    each(
      is_ahead,
      ends.equals(:now),
      ends.below(ends.min(:now)),
      Condition.all_of([:any_of([:all_of([]), :opposite(is_ahead)])]),
    )
  )
  expect depot.book.add(picky) fails :time_in_condition

  branching.wait_for(depot.duties)
  branching.branch(is_ahead, [:send(depot.standbys, [:now])])
  depot.book.add(branching)
  var machine = Machine.new(depot.book)
  for start in [799, 800] { machine.post(depot.duties, [1, 800], from: start) }
  expect machine.run_to(900).firings.size == 2
  expect machine.waiting(depot.standbys).map(standby => standby.fields) == [[799]]
}

test "in arithmetic, the time counts as any field does" {
  var depot = standby_depot(), square = Rule.new("square"), cube = Rule.new("cube")
  square.wait_for(depot.duties)
  square.send(depot.standbys, [Expr.now.times(:now)])
  expect depot.book.add(square) succeeds

  cube.wait_for(depot.duties)
  cube.send(depot.standbys, [Expr.now.times(:now).times(:now)])
  expect depot.book.add(cube) fails :too_wide
}

test "a run to a time before the clock's is refused, and changes nothing" {
  depot = standby_depot()
  var machine = Machine.new(depot.book)
  expect machine.run_to(-1) fails :before_clock(-1, 0)
  _ = machine.run_to(500)
  machine.post(depot.duties, [1, 800])
  machine.post(depot.drivers, [41])
  stale = machine.post(depot.drivers, [42], until: 400)
  expect machine.run_to(499) fails :before_clock(499, 500)
  expect machine.now() == 500 and machine.is_held(stale)
  expect actions(machine.run_to(500)) == ["depart [1, 41, 500]"]
}

test "messages whose ends had already come expire in the order of posting" {
  depot = standby_depot()
  var machine = Machine.new(depot.book)
  _ = machine.run_to(500)
  tickets = [480, 500, Int.min_value()].map(end => machine.post(depot.drivers, [41], 900, end))
  expect machine.next_moment() == 500
  expect machine.run(0).expiries
    == tickets.map(ticket => Expiry { ticket, fields: [41], time: 500 })
}

test "a duty that doesn't start before its end is held until it expires" {
  depot = standby_depot()
  var machine = Machine.new(depot.book)
  machine.post(depot.drivers, [41])
  duty = machine.post(depot.duties, [1, 800], from: each(300, 301), until: 300)
  expect machine.next_moment() == 300
  report = machine.run_to(400)
  expect report.firings.is_empty() and report.expiries.map(expiry => expiry.ticket) == [duty]
}

test "an undecided run leaves the clock where it had got to" {
  depot = standby_depot()
  var machine = Machine.new(depot.book, max_tries: 0)
  machine.post(depot.drivers, [41])
  duty = machine.post(depot.duties, [1, 800], from: 300, until: 305)
  expect machine.run_to(400).stop is :undecided(_) and machine.now() == 300
  expect machine.withdraw(duty) and machine.run_to(400).stop == :idle and machine.now() == 400
}

test "a held ticket from a machine with another label isn't held here" {
  depot = standby_depot()
  var machine = Machine.new(depot.book, label: 1), other = Machine.new(depot.book, label: 2)
  own = machine.post(depot.duties, [1, 800], from: 300)
  foreign = other.post(depot.duties, [1, 800], from: 300)
  expect not machine.is_held(foreign) and machine.fields(foreign) is none
  expect not machine.withdraw(foreign) and machine.is_held(own) and machine.next_moment() == 300
}
