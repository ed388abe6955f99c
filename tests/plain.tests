// Compares a machine's runs and surveys with plain searches from scratch.
//
// The model can't cope with long queues or large rules, but these searches can, and
// runtime/search.tests compares them with trying every combination.

import joins { Channel, Expr, Firing, Machine, Rule, RuleId, Rulebook, Ticket }
import random
import ../runtime/machine { draw_long_scan, mailbox_of, prepare, ranked_rules }
import ../runtime/mailbox { Mailbox, row_of }
import ../runtime/rulebook { CompiledRule }
import ../runtime/search { Frame }
import ./drawing { draw_field, draw_fields, draw_pattern, pick }
import ./reading { nothing_fired }
import ./traffic { Traffic }

test "single posts and batches, in any mix, find what a search from scratch does" (seed: u64) {
  set_time_limit(120s)
  expect_plain_firings(seed, correction_counts: [0])
}

test "corrections, alone or in batches, find what a search from scratch does" (seed: u64) {
  set_time_limit(120s)
  expect_plain_firings(seed, correction_counts: [0, 0, 1, 1, 1, 2, 3, 20])
}

fn expect_plain_firings(seed: u64, correction_counts: [Int]) {
  var rng = random.new(seed), book = Rulebook.new()
  channels = ["w", "x", "y", "z"].map(name => book.channel(name, ["a", "b", "c"]))
  for number in 0..=rng.below(3) {
    _ = book.add(draw_pattern(edit rng, "rule {number}", channels)) catch :too_wide { continue }
  }

  if rng.below(5) == 0 {
    var large = Rule.new("large")
    for place in 0..7 { large.wait_for(channels[place % 2]) }
    book.add(large)
  }

  var machine = Machine.new(book), plain = Frame.new(ranked_rules(machine))
  draw_long_scan(edit machine, [1, 3], edit rng)
  rules = copy ranked_rules(machine)
  plans =
    rules.map(rule => prepare(edit machine, rule, List.filled_by(rule.slots.size, slot => slot)))

  post_counts = [1, 1, 1, 1, 2, 3, 8, 9, 20]
  var traffic = Traffic { channels, post_counts, correction_counts, crowd: (20, 79) }
  for _ in 0..200 {
    traffic.play_turn(edit machine, edit rng)
    for _ in 0..pick(edit rng, [1, 2, 100, 100, 100]) {
      rank = plans.find_where(plan => plain.fill(plan, 0, mailbox_of(machine).queues)) else {
        expect machine.run() == nothing_fired
        break
      }

      rule = rules[rank]
      taken = List.filled_by(
        rule.slots.size,
        slot => mailbox_of(machine).ticket(rule.slots[slot].channel, plain.rows[slot]),
      )
      expect machine.run(1).firings == [Firing { rule: rule.id, taken }]
    }
  }
}

// The plain way: plan each set of slots afresh, and search it for one message.
fn missing_slots(
  rule: CompiledRule,
  slot: Size,
  ticket: Ticket,
  edit mailbox: Mailbox,
) -> List<Size>? {
  var filled = List<Size>(), missing = List<Size>(), frame = Frame.new([rule])
  for next in [slot]
      + List.filled_by(rule.slots.size, other => other).filter(other => other != slot) {
    plan = mailbox.prepare(rule, filled + [next])
    if not frame.try_first(plan.steps[0], mailbox.queues, row_of(ticket)) { return none }
    if frame.fill_children(plan, 0, mailbox.queues) {
      filled.push(next)
    } else {
      missing.push(next)
    }
  }

  missing
}

test "in long queues and large rules, a message lacks what a plain search says" (seed: u64) {
  set_time_limit(120s)
  var rng = random.new(seed), book = Rulebook.new()
  channels = List.filled_by(7, number => book.channel("channel {number}", ["a", "b", "c"]))
  for number in 0..3 {
    var rule = draw_pattern(edit rng, "rule {number}", channels[..3])
    for channel in channels[pick(edit rng, [3, 7, 7])..] {
      other = draw_field(edit rng, rule.slots)
      added = rule.wait_for(channel)
      rule.only_if(added.field("a").equals(other))
      rule.only_if(added.field("b").equals(draw_field(edit rng, rule.slots)))
    }

    _ = book.add(rule) catch :too_wide { continue }
  }

  var machine = Machine.new(book)
  for channel in channels {
    for _ in 0..pick(edit rng, [0, 2, 9, 20]) { machine.post(channel, draw_fields(edit rng)) }
  }

  expect_plain_shortfalls(machine, channels[0])
}

// Few partners suit a lead, so its scans are long enough to be remembered.
test "where leads turn down most partners, a message lacks what a plain search says" (seed: u64) {
  set_time_limit(120s)
  var rng = random.new(seed), book = Rulebook.new()
  channels = List.filled_by(7, number => book.channel("channel {number}", ["a", "b", "c"]))
  for number in 0..3 {
    var rule = Rule.new("rule {number}"), order = copy channels
    rng.shuffle(edit order)
    lead = rule.wait_for(order[0])
    for channel in order[1..pick(edit rng, [3, 3, 4, 7])] {
      other = if rng.below(4) == 0 { pick(edit rng, rule.slots) } else { lead }
      added = rule.wait_for(channel)
      margin: Expr = :constant(rng.below(100))
      rule.only_if(draw_field(edit rng, [added]).above(draw_field(edit rng, [other]).plus(margin)))
    }

    book.add(rule)
  }

  var machine = Machine.new(book)
  for channel in channels {
    for _ in 0..pick(edit rng, [0, 3, 30, 30, 30]) {
      machine.post(channel, List.filled_by(3, _ => rng.below(100)))
    }
  }

  for channel in channels { expect_plain_shortfalls(machine, channel) }
}

fn expect_plain_shortfalls(machine: Machine, channel: Channel) {
  var mailbox = copy mailbox_of(machine)
  for message in machine.waiting(channel) {
    var expected = List<(RuleId, Size, List<Size>)>()
    for rule in ranked_rules(machine) {
      for slot, layout in rule.slots {
        if layout.channel != channel { continue }
        expected.push(
          (rule.id, slot, missing_slots(rule, slot, message.ticket, edit mailbox) else continue)
        )
      }
    }

    expect message.shortfalls.map(
      each => (each.rule, each.slot, each.missing.map(missing => missing.slot))
    ) == expected
  }
}
