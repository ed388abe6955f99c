import ./shapes { Field }

test "equalities are grouped, even through a third field or inside an all_of" {
  var book = Rulebook.new(), rule = Rule.new("three")
  things = book.channel("thing", ["a", "b"])
  x = rule.wait_for(things)
  y = rule.wait_for(things)
  z = rule.wait_for(things)
  rule.only_if(x.field("a").equals(y.field("a")))
  rule.only_if(:all_of([z.field("a").equals(:constant(7)), x.field("b").below(z.field("b"))]))
  rule.only_if(z.field("a").equals(y.field("a")))
  book.add(rule)

  compiled = book.compiled[0]
  fields = List.filled_by(3, slot => Term { field: Field { slot, offset: 0 } })
  expect compiled.equalities == [fields + [Term { constant: 7 }]]
  expect compiled.filters.map(filter => filter.slots) == [[0, 2]]
}

test "a rule that's refused leaves the book as it was" {
  var book = Rulebook.new(), rule = Rule.new("wash")
  buses = book.channel("bus", ["fleet"])
  expect book.add(rule) fails :no_slots

  bus = rule.wait_for(buses)
  expect book.add(rule).number == 0
  expect book.add(rule) fails :duplicate_name("wash")

  var misspelled = Rule.new("fuel")
  misspelled.wait_for(buses)
  misspelled.only_if(bus.field("flete").equals(:constant(1)))
  expect book.add(misspelled) fails :unknown_field("bus", "flete")
  expect book.compiled.size == 1
}
