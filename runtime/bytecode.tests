import ./declarations { Declarations }

fn outcome(code: [Instruction], a: Int, b: Int) -> (Ending, List<Int>) {
  var registers: List<i128> = [a, b, 0], outbox = Outbox {}
  ending = execute(code, edit registers, edit outbox)
  (ending, outbox.values)
}

test outcome {
  [:subtract(2, 0, 1), :push(2)], 5, 7       => (:finished, [-2])
  [:bit_and(2, 0, 1), :push(2)], -2, 7       => (:finished, [6])
  [:skip_if_less(0, 1, 1), :reject], 5, 7    => (:finished, [])
  [:skip_if_less(0, 1, 1), :reject], 7, 7    => (:rejected, [])
  [:skip_if_at_most(0, 1, 1), :reject], 7, 7 => (:finished, [])
  [:skip(1), :push(0), :push(1)], 5, 7       => (:finished, [7])
}

test "a result may be too large for an Int along the way, but not when it's pushed" {
  big = Int.max_value()
  expect outcome([:add(2, 0, 1), :subtract(2, 2, 0), :push(2)], big, 9) == (:finished, [9])
  expect outcome([:add(2, 0, 1), :push(2)], big, 1) == (:out_of_range, [])
}

test "each output has the values that were pushed since the one before" {
  var known = Declarations.new(), registers: List<i128> = [5, 7], outbox = Outbox {}
  wash = known.add_action("wash", ["bus", "bay"])
  bells = known.add_channel("bell", [])
  buses = known.add_channel("bus", ["fleet"])
  _ = execute(
    [:push(0), :push(1), :act(wash), :send(bells), :push(0), :send(buses)],
    edit registers,
    edit outbox,
  )
  expect outbox.values == [5, 7, 5]
  expect outbox.outputs.map(output => (output.destination, output.end))
    == [(:action(wash), 2), (:channel(bells), 2), (:channel(buses), 3)]
}
