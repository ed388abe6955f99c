test "a small morning reads the same from a survey as from the list of what's waiting" {
  operator = Network.new()
  surveyed = replay(operator, 2, 200, machine => read_survey(machine, operator.duties))
  expect surveyed == replay(operator, 2, 200, machine => read_waiting(machine, operator.duties))
  expect surveyed.departures > 200 and surveyed.lacks > 0
}
