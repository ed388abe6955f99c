// A large operator's 20 channels and 40 rules. Times are minutes after midnight.

import joins { ActionKind, Channel, Rule, Rulebook, Slot }

// The kinds of duty.
pub const ordinary = 0
pub const school = 1
pub const express = 2

// The grades of driver.
pub const standby = 0
pub const regular = 1
pub const senior = 2

// These channels are usually empty.
const incident_names: List<Text> = [
  "road closure", "diversion", "flood warning", "ice warning", "rail replacement", "special event",
  "ticket inspector", "trainee", "wheelchair booking", "police escort", "passenger survey",
  "roadworks", "charter", "cancellation",
]

pub data Network {
  book: Rulebook,
  duties: Channel,
  drivers: Channel,
  parked_buses: Channel,
  faulty_buses: Channel,
  buses: Channel,
  mechanics: Channel,
  incidents: List<Channel>,
  depart: ActionKind,
  repair: ActionKind,
  cancel: ActionKind,
  rules: List<Rule> = [],
}

pub fn Network.new() -> Network {
  var book = Rulebook.new()
  bus_fields = ["fleet", "depot", "type", "model bit", "electric", "defects"]
  var network = Network {
    duties: book.channel("duty", [
      "number", "depot", "route", "route bit", "type", "starts", "ends", "kind",
    ]),
    drivers: book.channel("driver", [
      "badge", "depot", "routes", "models", "from", "until", "grade",
    ]),
    parked_buses: book.channel("parked bus", bus_fields),
    faulty_buses: book.channel("faulty bus", bus_fields[..5]),
    buses: book.channel("checked bus", bus_fields[..5]),
    mechanics: book.channel("mechanic", ["badge", "depot"]),
    incidents: incident_names.map(name => book.channel(name, ["depot", "route", "until"])),
    depart: book.action("depart", ["duty", "driver", "bus"]),
    repair: book.action("repair", ["bus", "mechanic"]),
    cancel: book.action("cancel", ["duty"]),
    book,
  }

  network.add_workshop_rules()
  network.add_daily_rules()
  network.add_incident_rules()
  for rule in network.rules { network.book.add(rule) }
  network
}

fn Network.add_workshop_rules(edit self) {
  for channel in [@parked_buses, @faulty_buses] {
    is_check = channel == @parked_buses
    var rule = Rule.new(if is_check { "check" } else { "repair" }, priority: 9)
    bus = rule.wait_for(channel)
    mechanic = rule.wait_for(@mechanics)
    require_same(edit rule, "depot", mechanic, bus)
    fields = ["fleet", "depot", "type", "model bit", "electric"].map(name => bus.field(name))
    if is_check {
      is_sound = bus.field("defects").equals(:constant(0))
      rule.branch(is_sound, [:send(@buses, fields)], [:send(@faulty_buses, fields)])
    } else {
      rule.act(@repair, [bus.field("fleet"), mechanic.field("badge")])
      rule.send(@buses, fields)
    }

    rule.send(@mechanics, [mechanic.field("badge"), mechanic.field("depot")])
    @rules.push(rule)
  }
}

fn Network.add_daily_rules(edit self) {
  duty_first = [@duties, @drivers, @buses]
  var school_run = @departure("school run", 5, duty_first, school)
  school_run.only_if(school_run.slots[1].field("grade").at_least(:constant(regular)))

  var trained = @departure("express", 4, duty_first, express)
  trained.only_if(trained.slots[1].field("models").has_bits(trained.slots[2].field("model bit")))

  var seniors = @departure("senior drivers first", 3, [@drivers, @buses, @duties], ordinary)
  seniors.only_if(seniors.slots[0].field("grade").equals(:constant(senior)))

  var electric = @departure("electric buses first", 3, [@buses, @drivers, @duties], ordinary)
  electric.only_if(electric.slots[0].field("electric").equals(:constant(1)))

  var usual = @departure("departure", 1, duty_first, ordinary)
  usual.only_if(usual.slots[1].field("grade").at_least(:constant(regular)))

  var cover = @departure("standby cover", 0, [@drivers, @buses, @duties], ordinary)
  cover.only_if(cover.slots[0].field("grade").equals(:constant(standby)))
  @rules.append([school_run, trained, seniors, electric, usual, cover])
}

fn Network.add_incident_rules(edit self) {
  for number in 0..32 {
    channel = @incidents[number % @incidents.size]
    name = "{incident_names[number % @incidents.size]} {number}"
    priority = 6 + number % 3
    var rule = Rule.new(name, priority)
    match number % 3 {
      0 => rule = @departure(name, priority, [@duties, channel, @drivers, @buses])
      1 => rule = @departure(name, priority, [@duties, @drivers, @buses, channel])
      else => {
        duty = rule.wait_for(@duties)
        rule.wait_for(channel)
        rule.act(@cancel, [duty.field("number")])
      }
    }

    incident = slot_on(rule, channel)
    require_same(edit rule, "depot", incident, rule.slots[0])
    if number % 2 == 0 { require_same(edit rule, "route", incident, rule.slots[0]) }
    rule.only_if(incident.field("until").at_least(rule.slots[0].field("starts")))
    @rules.push(rule)
  }
}

// With a kind, the rule takes only duties of that kind.
fn Network.departure(self, name: Str, priority: Int, order: [Channel], kind: Int? = none) -> Rule {
  var rule = Rule.new(name, priority)
  for channel in order { rule.wait_for(channel) }
  duty = slot_on(rule, @duties)
  driver = slot_on(rule, @drivers)
  bus = slot_on(rule, @buses)
  if kind is some(wanted) { rule.only_if(duty.field("kind").equals(:constant(wanted))) }
  require_same(edit rule, "depot", driver, duty)
  require_same(edit rule, "depot", bus, duty)
  require_same(edit rule, "type", bus, duty)
  rule.only_if(driver.field("routes").has_bits(duty.field("route bit")))
  rule.only_if(driver.field("from").plus(:constant(10)).at_most(duty.field("starts")))
  rule.only_if(driver.field("until").at_least(duty.field("ends")))
  rule.act(@depart, [duty.field("number"), driver.field("badge"), bus.field("fleet")])
  rule
}

fn slot_on(rule: Rule, channel: Channel) -> Slot {
  rule.slots.first_where(slot => slot.channel == channel) else panic("the rule waits on it")
}

fn require_same(edit rule: Rule, field: Str, a: Slot, b: Slot) {
  rule.only_if(a.field(field).equals(b.field(field)))
}
