test "a name or a field can't be declared twice" {
  var known = Declarations.new()
  buses = known.add_channel("bus", ["fleet", "seats"])
  expect known.add_channel("bus", []) fails :duplicate_name("bus")
  expect known.add_action("wash", ["bay", "bay"]) fails :duplicate_name("bay")
  expect known.channels.size == 1 and known.actions.is_empty()
  expect known.channel(buses).fields == ["fleet", "seats"]
}

test "a handle that wasn't declared here is refused" {
  var other = Declarations.new()
  expect Declarations.new().channel(other.add_channel("bus", [])) fails :foreign_handle
  expect Declarations.new().action(other.add_action("wash", [])) fails :foreign_handle
}
