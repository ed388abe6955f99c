import ./declarations { Declarations }

test "a rule keeps its slots, conditions and statements in the order of the calls" {
  var known = Declarations.new(), rule = Rule.new("swap", priority: 3)
  drivers = known.add_channel("driver", ["hours"])
  tired = rule.wait_for(drivers)
  fresh = rule.wait_for(drivers)
  rule.only_if(tired.field("hours").above(fresh.field("hours")))
  rule.send(drivers, [:constant(0)])

  expect rule.slots == [tired, fresh] and tired.position == 0 and fresh.position == 1
  expect rule.conditions == [:compare(:less, :field(fresh, "hours"), :field(tired, "hours"))]
  expect rule.routine == [:send(drivers, [:constant(0)])]
}
