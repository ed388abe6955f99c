// Draws rules whose messages all share a key, and a few messages for each key in any order. Keys
// have nothing to do with each other, so one run over them all has to take about as long as giving
// each few hundred a machine of their own.

import joins { Channel, Machine, Rule, Rulebook }
import random { Rng }
import ./reports { check_idle }
import ./timing { check_no_slower }

const key_count = 60_000
const few_keys = 300

data Post { channel: Channel, grade: Int }

// The keys take turns at the groups of posts.
data Load { book: Rulebook, groups: List<List<Post>> }

// Each rule takes two messages and sends at most one, so a run ends.
fn draw_load(edit rng: Rng) -> Load {
  var book = Rulebook.new()
  channels = ["x", "y"].map(name => book.channel(name, ["key", "grade"]))
  for number in 0..=rng.below(2) {
    var rule = Rule.new("rule {number}")
    (lead, partner) = (rule.wait_for(channels[rng.below(2)]), rule.wait_for(channels[rng.below(2)]))
    rule.only_if(lead.field("key").equals(partner.field("key")))
    rule.only_if(lead.field("grade").above(partner.field("grade")))
    if rng.below(2) == 0 {
      rule.send(channels[rng.below(2)], [lead.field("key"), :constant(rng.below(4))])
    }

    book.add(rule)
  }

  groups = List.filled_by(3, _ => {
    List.filled_by(1 + rng.below(4), _ => Post {
      channel: channels[rng.below(2)],
      grade: rng.below(4),
    })
  })

  Load { book, groups }
}

fn play(load: Load, keys_at_once: Size) {
  for first in 0..key_count by keys_at_once {
    var machine = Machine.new(load.book)
    for key in first..first + keys_at_once {
      for post in load.groups[key % load.groups.size] {
        machine.post(post.channel, [key, post.grade])
      }
    }

    check_idle(machine.run())
  }
}

fn main() {
  var rng = random.new(1)
  for number in 0..40 {
    load = draw_load(edit rng)
    check_no_slower("load {number}", () => play(load, key_count), than: () => play(load, few_keys))
  }
}
