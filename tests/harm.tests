// Looks for the harm that a depot would notice, over a long and busy day. It keeps its own books,
// and doesn't ask which match should have won.

import joins { Machine, Rule, Rulebook, Ticket }
import random

data Posted { ticket: Ticket, route: Int, time: Int, uses: Int = 0 }

test "nobody is sent twice, lost, sent on the wrong duty or left waiting needlessly" (seed: u64) {
  set_time_limit(120s)
  var book = Rulebook.new(), rng = random.new(seed)
  channels = ["duty", "driver", "bus"].map(name => book.channel(name, ["id", "route", "time"]))
  depart = book.action("depart", ["duty", "driver", "bus"])

  // Both rules want the same messages, and the better one only takes early duties.
  for priority, latest in [Int.max_value(), 3] {
    var rule = Rule.new("until {latest}", priority)
    slots = channels.map(channel => rule.wait_for(channel))
    rule.only_if(slots[0].field("time").at_most(:constant(latest)))
    for partner in slots[1..] {
      rule.only_if(partner.field("route").equals(slots[0].field("route")))
      rule.only_if(partner.field("time").at_least(slots[0].field("time")))
    }

    rule.act(depart, slots.map(slot => slot.field("id")))
    book.add(rule)
  }

  var machine = Machine.new(book), posted = List<Posted>()
  for _ in 0..20 {
    for _ in 0..rng.below(60) {
      route = rng.below(4)
      time = rng.below(10)
      ticket = machine.post(channels[rng.below(3)], [posted.size, route, time])
      posted.push(Posted { ticket, route, time })
      edit leaver = posted[rng.below(posted.size)]
      if rng.below(10) == 0 and machine.withdraw(leaver.ticket) { leaver.uses += 1 }
    }

    report = machine.run()
    expect report.stop == :idle
    for action in report.actions() {
      crew = action.values.map(id => posted[id])
      expect crew.map(each => each.ticket.channel) == channels
      expect crew.all(each => each.route == crew[0].route and each.time >= crew[0].time)
      for id in action.values { posted[id].uses += 1 }
    }

    expect posted.all(each => each.uses == Int(machine.fields(each.ticket) is none))
    left = posted.filter(each => each.uses == 0)
    for waiting in machine.waiting(channels[0]) {
      duty = posted[waiting.fields[0]]
      partners = left.filter(each => each.route == duty.route and each.time >= duty.time)
      lacking = channels.filter(channel => not partners.any(each => each.ticket.channel == channel))
      expect not lacking.is_empty()
      expect waiting.shortfalls[0].missing.map(missing => missing.channel) == lacking
    }
  }
}
