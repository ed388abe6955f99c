// The limit on tries, with drawn rules and messages. convoy.tests has a worked example.

import joins { Channel, Machine, Rulebook }
import random
import ../runtime/machine { draw_long_scan, set_max_tries, tries, tries_to_survey }
import ./drawing { draw_book, draw_fields, pick }
import ./traffic { Traffic, make_calls }

fn machine_with(book: Rulebook, posts: [(Channel, List<Int>)], max_tries: Size?) -> Machine {
  var machine = Machine.new(book, max_tries: max_tries)
  for (channel, fields) in posts { machine.post(channel, fields) }
  machine
}

test "a search gives up just if it needs more tries than the limit, and goes no further" (
  seed: u64,
) {
  var rng = random.new(seed)
  for _ in 0..10 {
    drawn = draw_book(edit rng, [3, 3, 3], 3, 1, [1, 2, 3, 4, 5, 7])
    posts = List.filled_by(
      pick(edit rng, [4, 8, 16]),
      _ => (pick(edit rng, drawn.channels), draw_fields(edit rng)),
    )

    var free = machine_with(drawn.book, posts, none)
    stop = free.run(0).stop
    needed = tries(free)
    for limit in [0, rng.below(needed + 1), max(needed - 1, 0), needed] {
      var machine = machine_with(drawn.book, posts, limit)
      expect machine.run(0).stop == if limit < needed { :undecided(drawn.ids[0]) } else { stop }
      expect tries(machine) == min(needed, limit + 1)
    }
  }
}

// The limit changes from run to run, so a match that one search lost would be missed by the next.
test "in long queues, a search that gives up changes nothing that fires later" (seed: u64) {
  set_time_limit(120s)
  var rng = random.new(seed)
  drawn = draw_book(edit rng, [3, 3, 3, 3], 4, 3)
  var machine = Machine.new(drawn.book), free = Machine.new(drawn.book)
  draw_long_scan(edit machine, [1, 3], edit rng)
  var traffic = Traffic {
    channels: drawn.channels,
    post_counts: [0, 1, 1, 1, 2, 3, 8, 9, 20],
    correction_counts: [each(0, 2)],
    crowd: (20, 59),
  }

  for _ in 0..200 {
    make_calls(traffic.play_turn(edit machine, edit rng), edit free)
    limit = pick(edit rng, [none, some(rng.below(8)), some(rng.below(80))])
    set_max_tries(edit machine, limit)
    report = machine.run(20)
    traffic.note_sends(report)
    if report.stop is :undecided(_) {
      expect limit is not none
      expect report.firings == free.run(report.firings.size).firings
    } else {
      expect report == free.run(20)
    }
  }
}

// For each of a shortfall's other slots, a survey makes one pass through a queue and one search.
test "a survey keeps to the limit, and one that's high enough changes no answer" (seed: u64) {
  set_time_limit(120s)
  var rng = random.new(seed)
  drawn = draw_book(edit rng, [3, 3], 2, 1, [3, 4, 5, 7])
  posts = List.filled_by(10, _ => (pick(edit rng, drawn.channels), draw_fields(edit rng)))
  free = machine_with(drawn.book, posts, none)
  limit = rng.below(10)
  for channel in drawn.channels {
    listed = free.waiting(channel)
    expect machine_with(drawn.book, posts, tries_to_survey(free, channel)).waiting(channel)
      == listed

    pairs =
      drawn.rules.sum(rule => rule.slots.count(slot => slot.channel == channel) * rule.slots.size)
    expect tries_to_survey(machine_with(drawn.book, posts, limit), channel)
      <= listed.size * pairs * (posts.size + limit + 1)
  }
}
