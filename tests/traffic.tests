// A caller who posts, corrects and withdraws at random between runs, so that queues grow long.

import joins { Channel, Machine, Report, Ticket }
import random { Rng }
import ./drawing { draw_fields, pick }

pub data Traffic {
  channels: List<Channel>,
  // Each turn's numbers of posts and of corrections are picked from these.
  post_counts: List<Int>,
  correction_counts: List<Int>,
  // Withdrawals leave somewhere between these numbers of messages waiting.
  crowd: (Int, Int),
  // If so, posts favor some channels for 20 turns at a time, and the others run short.
  is_lopsided: Bool = true,
  turn: Int = 0,
  favored: List<Channel> = [],
  waiting: List<Ticket> = [],
}

pub type Call = post(Channel, List<Int>) | correct(Ticket, List<Int>) | withdraw(Ticket)

// Makes one turn's calls, and returns them.
pub fn Traffic.play_turn(edit self, edit machine: Machine, edit rng: Rng) -> ignorable List<Call> {
  if @turn % 20 == 0 {
    @favored = @channels.map(own => if @is_lopsided { pick(edit rng, @channels) } else { own })
  }

  @turn += 1
  var posts = List<Call>(), changes = List<Call>()
  for _ in 0..pick(edit rng, @post_counts) {
    (channel, fields) = (pick(edit rng, @favored), draw_fields(edit rng))
    @waiting.push(machine.post(channel, fields))
    posts.push(:post(channel, fields))
  }

  @waiting.retain(ticket => machine.is_waiting(ticket))
  for _ in 0..if @waiting.is_empty() { 0 } else { pick(edit rng, @correction_counts) } {
    changes.push(:correct(pick(edit rng, @waiting), draw_fields(edit rng)))
  }

  (fewest, most) = @crowd
  while @waiting.size > fewest + rng.below(most - fewest + 1) {
    changes.push(:withdraw(@waiting.swap_remove(rng.below(@waiting.size))))
  }

  make_calls(changes, edit machine)
  posts + changes
}

// A turn's calls can be made again on another machine that has the same messages.
pub fn make_calls(calls: [Call], edit machine: Machine) {
  for call in calls {
    match call {
      :post(channel, fields) => machine.post(channel, fields)
      :correct(ticket, fields) => expect machine.correct(ticket, fields)
      :withdraw(ticket) => expect machine.withdraw(ticket)
    }
  }
}

// Has later turns correct and withdraw the messages that a run sent, too.
pub fn Traffic.note_sends(edit self, report: Report) {
  for firing in report.firings { @waiting.extend(firing.sent) }
}
