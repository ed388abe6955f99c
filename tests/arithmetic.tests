// Which arithmetic a rulebook accepts.

import joins { Expr, Machine, Rule, Rulebook }

test "arithmetic that's far from needing 128 bits is accepted" {
  var book = Rulebook.new(), rule = Rule.new("sign out")
  drivers = book.channel("driver", ["hours", "rates"])
  pay = book.action("pay", ["pence"])
  driver = rule.wait_for(drivers)
  hours = driver.field("hours")
  rates = driver.field("rates")
  byte: Expr = :constant(255)

  // Each is 8 hours at 20 pence a minute.
  pence = each(
    hours.masked_by(byte).times(rates.masked_by(byte)).times(:constant(60)),
    hours.max(:constant(0)).min(:constant(24)).times(rates.masked_by(byte)).times(:constant(60)),
  )
  rule.act(pay, [pence])
  expect book.add(rule) succeeds

  var machine = Machine.new(book)
  machine.post(drivers, [8, 256 + 20])
  expect machine.run().actions().map(action => action.values[0]) == [9600]
}
