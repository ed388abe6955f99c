import random
import ../tests/drawing { draw_fields, draw_pattern, pick }
import ./mailbox { Ticket }
import ./rulebook { Rulebook, declarations_of, rules_of }
import ./rules { Rule }

// The search from scratch is itself tested against trying every combination. It's quick enough for
// queues in which many sweeps overlap, and a channel that's scarce for a while lets leads pile up.
test "a matcher finds what a search from scratch does, in long queues" (seed: u64) {
  set_time_limit(120s)
  var rng = random.new(seed), book = Rulebook.new(), waiting = List<Ticket>()
  channels = ["x", "y", "z"].map(name => book.channel(name, ["a", "b", "c"]))
  _ = book.add(draw_pattern(edit rng, "rule", channels)) catch :too_wide { return }

  rule = rules_of(book)[0]
  var mailbox = Mailbox.new(declarations_of(book))
  var frame = Frame.new([rule])
  var plain = Frame.new([rule])
  var matcher = Matcher.new(rule, frame.memos.add_tables(rule), edit mailbox), busy = copy channels
  frame.long_scan = pick(edit rng, [1, 3, frame.long_scan])
  plain_plan = mailbox.prepare(rule, List.filled_by(rule.slots.size, slot => slot))
  for turn in 0..150 {
    if turn % 10 == 0 { busy = channels.map(_ => pick(edit rng, channels)) }
    for _ in 0..pick(edit rng, [1, 1, 2, 3, 8]) {
      waiting.push(mailbox.post(pick(edit rng, busy), draw_fields(edit rng)))
    }

    // Other rules and the caller take messages too.
    while waiting.size > 20 + rng.below(60) {
      mailbox.remove(waiting.swap_remove(rng.below(waiting.size)))
    }

    for _ in 0..pick(edit rng, [1, 2, 100, 100]) {
      is_found = matcher.find(mailbox, edit frame)
      expect is_found == plain.fill(plain_plan, 0, mailbox.queues)
      if not is_found { break }
      expect frame.rows == plain.rows
      if rng.below(8) == 0 { continue }

      for slot, layout in rule.slots {
        mailbox.remove(mailbox.ticket(layout.channel, frame.rows[slot]))
      }

      waiting.retain(ticket => mailbox.is_waiting(ticket))
    }
  }
}

test "sweeps don't pile up while search after search stops short of them" {
  var book = Rulebook.new(), rule = Rule.new("pair")
  (duties, drivers) = (book.channel("duty", ["key"]), book.channel("driver", ["key"]))
  rule.only_if(rule.wait_for(duties).field("key").equals(rule.wait_for(drivers).field("key")))
  book.add(rule)

  compiled = rules_of(book)[0]
  var mailbox = Mailbox.new(declarations_of(book)), frame = Frame.new([compiled])
  var matcher = Matcher.new(compiled, frame.memos.add_tables(compiled), edit mailbox)
  for key in 0..2 { _ = mailbox.post(duties, [key]) }
  expect not matcher.find(mailbox, edit frame)

  // The first duty's match is never taken, so no search gets as far as the second.
  tickets = [0, 1].map(key => mailbox.post(drivers, [key]))
  for _ in 0..100 {
    mailbox.correct(tickets[1], [1])
    expect matcher.find(mailbox, edit frame) and frame.rows == [0, 0]
    expect matcher.sweeps.size <= 8
  }
}
