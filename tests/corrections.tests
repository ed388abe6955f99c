// Messages that are corrected where they stand.

import joins { Expiry, Machine, Rule, Rulebook }
import ./depots { crew_depot }
import ./reading { lacks, nothing_fired, values }

test "a driver whose badge is corrected still goes out first" {
  depot = crew_depot()
  var machine = Machine.new(depot.book)
  tickets = [[14, 12, 1300], [42, 12, 1400], [43, 12, 1400]].map(
    fields => machine.post(depot.drivers, fields)
  )

  for _ in 0..2 { expect machine.correct(tickets[0], [41, 12, 1300]) }
  expect machine.is_waiting(tickets[0]) and machine.fields(tickets[0]) == [41, 12, 1300]
  listed = machine.waiting(depot.drivers)
  expect listed.map(driver => driver.fields[0]) == [41, 42, 43]
  expect listed.map(driver => driver.ticket) == tickets

  duty = machine.post(depot.duties, [1, 12, 1200])
  report = machine.run()
  expect values(report) == [[1, 41, 1300]] and report.firings[0].taken == [duty, tickets[0]]
}

test "a driver who now has to leave early isn't sent" {
  depot = crew_depot()
  var machine = Machine.new(depot.book)
  early = machine.post(depot.drivers, [41, 12, 1400])
  machine.post(depot.drivers, [42, 12, 1400])
  expect machine.correct(early, [41, 12, 1000])
  machine.post(depot.duties, [1, 12, 1200])
  expect values(machine.run()) == [[1, 42, 1400]] and machine.is_waiting(early)
}

test "a duty that's diverted lacks a driver for its new route" {
  depot = crew_depot()
  var machine = Machine.new(depot.book)
  duty = machine.post(depot.duties, [1, 12, 1200])
  expect lacks(machine, depot.duties) == ["[1, 12, 1200] lacks [driver with route 12]"]
  expect machine.correct(duty, [1, 35, 1200])
  expect lacks(machine, depot.duties) == ["[1, 35, 1200] lacks [driver with route 35]"]
}

test "a duty keeps its times, and expires with its latest fields" {
  depot = crew_depot()
  var machine = Machine.new(depot.book)
  duty = machine.post(depot.duties, [1, 12, 1200], from: 300, until: 310)
  expect machine.correct(duty, [1, 35, 1250])
  expect machine.is_held(duty) and machine.now() == 0 and machine.next_moment() == 300
  expect machine.run_to(305) == nothing_fired and machine.fields(duty) == [1, 35, 1250]
  expect machine.correct(duty, [1, 35, 1260])

  report = machine.run_to(400)
  [late] = machine.waiting(depot.late_duties) else panic("one is overdue")
  expect report.expiries
    == [Expiry { ticket: duty, fields: [1, 35, 1260], time: 310, overdue: late.ticket }]
  expect late.fields == [1, 35, 1260]
  expect not machine.correct(duty, [1, 35, 1270])
  expect machine.correct(late.ticket, [1, 35, 1270])
  expect machine.fields(late.ticket) == [1, 35, 1270]
}

test "a correction that's refused, or whose ticket is foreign or has gone, changes nothing" {
  depot = crew_depot()
  var machine = Machine.new(depot.book)
  driver = machine.post(depot.drivers, [41, 12, 1400])
  expect machine.correct(driver, [41, 12]) fails :wrong_field_count("driver", 3, 2)
  expect machine.fields(driver) == [41, 12, 1400]

  (label, book_label) = each((1, 0), (0, 1))
  elsewhere = crew_depot(label: book_label)
  var other = Machine.new(elsewhere.book, label)
  foreign = other.post(elsewhere.drivers, [77, 12, 1400])
  expect not machine.correct(foreign, [78, 12, 1500]) and not machine.correct(foreign, [])
  expect machine.fields(driver) == [41, 12, 1400] and other.fields(foreign) == [77, 12, 1400]

  expect machine.withdraw(driver)
  expect not machine.correct(driver, [41, 12, 1500]) and not machine.correct(driver, [41, 12])
  expect lacks(machine, depot.drivers).is_empty()

  // This one reuses the memory of the one that has gone.
  next = machine.post(depot.drivers, [42, 12, 1400])
  expect not machine.correct(driver, [41, 12, 1500]) and machine.fields(next) == [42, 12, 1400]
}

test "a correction that completes a match fires at the next run, alone or in a batch" {
  depot = crew_depot()
  var machine = Machine.new(depot.book)
  duty = machine.post(depot.duties, [1, 12, 1200])
  drivers = List.filled_by(50, badge => machine.post(depot.drivers, [badge, 12, 1100]))
  misrouted = machine.post(depot.drivers, [50, 35, 1300])
  expect machine.run() == nothing_fired

  (ticket, fields, departure) = each(
    (duty, [1, 12, 1100], [1, 0, 1100]),
    (duty, [1, 35, 1200], [1, 50, 1300]),
    (drivers[7], [7, 12, 1200], [1, 7, 1200]),
    (misrouted, [50, 12, 1300], [1, 50, 1300]),
  )

  expect machine.correct(ticket, fields) and machine.is_waiting(ticket)
  for badge in 0..each(0, 20) { machine.post(depot.drivers, [badge, 99, 1300]) }
  expect values(machine.run()) == [departure]
}

test "a correction can undo the match that a run paused at" {
  depot = crew_depot()
  var machine = Machine.new(depot.book)
  machine.post(depot.duties, [1, 12, 1200])
  drivers = List.filled_by(each(1, 20), badge => machine.post(depot.drivers, [badge, 12, 1300]))
  expect machine.run(0).stop == :paused
  for badge, driver in drivers { expect machine.correct(driver, [badge, 35, 1300]) }
  expect machine.run() == nothing_fired
}

test "correcting a message that a routine sent clears the fault that it caused" {
  var book = Rulebook.new(), rule = Rule.new("double")
  counts = book.channel("count", ["n"])
  n = rule.wait_for(counts).field("n")
  rule.send(counts, [n.plus(n)])
  book.add(rule)

  var machine = Machine.new(book)
  machine.post(counts, [1 << 61])
  :faulted(fault) = machine.run().stop else panic("the second doubling doesn't fit")
  expect machine.correct(fault.messages[0], [3])
  [firing] = machine.run(1).firings else panic("the fault has gone")
  expect firing.taken == fault.messages and machine.fields(firing.sent[0]) == [6]
}
